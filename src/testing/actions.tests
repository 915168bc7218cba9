// What a person does in a scene, by calling the server as her page would.
import calls { Edit, Seen }
import server/scenarios { TestClient }
import ../../share/bowls { BowlWeight }
import ../../share/formulas { Formula, Line, Parts, Weight }
import ../../share/products { Name }
import ../blends { Details }
import ../pantry
import ../premixes
import ../recipes { Recipe }
import ../sharing { Term }
import ../visits
import ./people { id_of }
import ./samples { day }

// ## Blends

pub fn add_blend(maker: TestClient, name: Name, formula: Formula, is_closed: Bool) -> Text {
  maker.send(Server.blends.add(Details { name, formula }, is_closed))
}

// A line for the blend that this colorist is offered under that name.
pub fn use_blend(person: TestClient, name: Str, parts: Parts) -> Line {
  offered = person.send(Server.pantry.contents()).offered
  found = offered.first_where(label => label.name == name) else panic("{name} isn't offered")
  Line { ingredient: found.ingredient, parts }
}

pub fn version_of(maker: TestClient, name: Str) -> Text {
  :blend(id) = use_blend(maker, name, 1).ingredient else panic("that's a product")
  id
}

pub fn revise_blend(maker: TestClient, id: Str, formula: Formula) {
  saved = maker.send(Server.blends.one(id)).details
  _ = maker.send(Server.blends.revise(id, Edit.of(saved, Details { ..saved, formula })))
}

pub fn open_blend(maker: TestClient, id: Str) {
  maker.send(Server.blends.open(Seen.of(maker.send(Server.blends.one(id)).revision)))
}

// ## Recipes

pub fn amounts(recipe: Recipe) -> List<Text> {
  recipe.steps.map(step => "{step.label.name} {step.grams}")
}

// For a visit that has one bowl, as `gloss` makes.
pub fn lone_recipe(
  person: TestClient,
  visit: Str,
  weight: Weight? = none,
  as_outsider: Bool = false,
) -> Recipe {
  weights: List<BowlWeight> = if weight is some(grams) {
    [BowlWeight { bowl_id: 0, weight: grams }]
  } else {
    []
  }

  [lone] = person.send(Server.visits.recipe(visit, weights, as_outsider)).bowls
    else panic("it has several bowls")
  lone.recipe
}

pub fn read(person: TestClient, visit: Str, weight: Weight? = none) -> List<Text> {
  amounts(lone_recipe(person, visit, weight: weight))
}

// ## Shares and premixes

// A scene starts on 2027-03-01, just after 09:00 UTC.
pub fn share_with(
  client: TestClient,
  visit: Str,
  reader: TestClient,
  until: Str = "2027-03-31",
  time_zone: Str = "UTC",
) {
  client.send(Server.sharing.share(visit, time_zone, id_of(reader), day(until)))
}

// For a share that has share_with's usual date.
pub fn extend_share(client: TestClient, visit: Str, reader: TestClient, until: Str) {
  seen = Term { visit_id: visit, reader_id: id_of(reader), last_day: day("2027-03-31") }
  client.send(Server.sharing.change_date(Seen.of(seen), "UTC", day(until)))
}

// Returns the request's id.
pub fn ask(sender: TestClient, visit: Text?, version_id: Str) -> Text {
  sender.send(Server.premixes.request(visit, version_id, 40, "By Friday?"))
  copy sender.send(Server.premixes.list()).sent[0].id
}

// Recording a client's visit, and reading it back as a recipe.
part visits_proofs

import calls { Edit, Seen }
import time
import unicode
import server/backend { Now, Tx, User }
import server/private_rows { Private }
import ../share/bowls { Bowl, BowlWeight, Minutes, weight_of }
import ../share/formulas { Line, Weight, blends_in }
import ./access
import ./listings { Listing, Summary }
import ./needs
import ./recipes { Recipe, Step }
import ./state { State, Visit }
import ./visit_specs { have_own_names, is_recipe_for_bowl, is_sum_of }

pub type Details = state.VisitDetails

// ## Reading

pub data Shown {
  summary: Summary,
  details: Details,
  corrected_at: Moment?,
  may_correct: Bool,
  correctable_until: Moment?,  // by its colorist. It's none for anyone but the client.
  may_record: Bool,            // another visit for this client
}

export query mine(user: User, db: State, now: Now, page: Int = 1) -> Listing {
  claim if succeeds { listings.are_readable(db, user, now, result) }

  listings.newest_first(db, user, now, access.visits_of(db, user, now, user.id), page)
}

export query one(user: User, db: State, now: Now, id: Text) -> Shown {
  claim succeeds == (access.readable(db, user, now, id) is not none)

  // Rule 9, as the client is told it. Nobody else is.
  claim if succeeds {
    db.visits.row(id) is some(saved)
      and if saved.client_id == user.id
          and db.clients.has((saved.colorist_id, user.id))
          and now < saved.recorded_at + 24h * 7 {
            result.correctable_until == saved.recorded_at + 24h * 7
          } else {
            result.correctable_until is none
          }
  }

  readable = access.visit(db, user, now, id)
  Shown {
    summary: listings.summary(db, readable),
    details: readable.details,
    corrected_at: readable.visit.corrected_at,
    may_correct: access.correction_refusal(db, user, now, readable.visit) is none,
    correctable_until: access.correctable_until(db, user, now, readable.visit),
    may_record: access.is_client(db, user, readable.visit.client_id),
  }
}

// `mixed` is the weight that was mixed that day, and `recipe` has the one that was asked for.
pub data BowlRecipe { key id: Int, name: Text, mixed: Weight, minutes: Minutes?, recipe: Recipe }

// `needs` has each product and premix once, with its total for all the bowls.
pub data VisitRecipe { bowls: List<BowlRecipe>, needs: List<Step> }

// A bowl that isn't in `weights` has what was mixed at the visit.
export query recipe(
  user: User,
  db: State,
  now: Now,
  id: Text,
  weights: List<BowlWeight>,
  as_outsider: Bool,
) -> VisitRecipe {
  claim succeeds == (access.readable(db, user, now, id) is not none)
  claim if succeeds {
    access.readable(db, user, now, id) is some(found)
      and result.bowls.size == found.details.bowls.size
      and every at, bowl in found.details.bowls {
        is_recipe_for_bowl(result.bowls[at], db, user.id, as_outsider, bowl, weights)
      }
  }

  claim if succeeds {
    is_sum_of(result.needs, result.bowls.flat_map(bowl => bowl.recipe.steps))
      and result.needs.sum(need => need.grams.units)
        == result.bowls.sum(bowl => bowl.recipe.weight.units)
  }

  details = access.visit(db, user, now, id).details
  bowls = details.bowls.map(bowl => bowl_recipe(db, user, bowl, weights, as_outsider))
  proof steps_add_up(bowls)
  VisitRecipe { needs: needs.add_up(bowls.flat_map(bowl => bowl.recipe.steps)), bowls }
}

fn bowl_recipe(
  db: State,
  user: User,
  bowl: Bowl,
  weights: [BowlWeight],
  as_outsider: Bool,
) -> BowlRecipe {
  claim is_recipe_for_bowl(result, db, user.id, as_outsider, bowl, weights)

  weight = weight_of(weights, bowl.id) else bowl.weight
  BowlRecipe {
    id: bowl.id,
    name: bowl.name,
    mixed: bowl.weight,
    minutes: bowl.minutes,
    recipe: recipes.work_out(db, user, bowl.formula, weight, as_outsider),
  }
}

// ## Recording

export mutation record(
  user: User,
  edit db: State,
  edit tx: Tx,
  client_id: Text,
  details: Details,
) -> Text {
  access.check_client(db, user, client_id)
  keyed = with_keyed_lines(details)
  check_details(db, user, tx.now, keyed)
  id = tx.new_id()
  db.visits.insert(id, Visit {
    colorist_id: user.id,
    client_id,
    recorded_at: tx.now,
    details: Private(client_id, keyed),
  })

  id
}

export mutation correct(
  user: User,
  edit db: State,
  now: Now,
  id: Text,
  change: Edit<Details>,
) -> Details {
  saved = access.visit_to_correct(db, user, now, id)
  details = with_keyed_lines(change.over(saved.details))
  check_details(db, user, now, details)
  if details != saved.details {
    corrected = Private(saved.visit.client_id, details)
    db.visits.put(id, Visit { ..saved.visit, corrected_at: now, details: corrected })
  }

  details
}

export mutation delete(user: User, edit db: State, now: Now, id: Text, seen: Seen<Details>) {
  seen.check_unchanged(access.visit_to_correct(db, user, now, id).details)
  db.visits.remove(id)
  _ = db.shares.remove_range(:under(id))
}

// Gives each line its bowl's id, whatever was sent, since someone else's form may copy this visit.
fn with_keyed_lines(take details: Details) -> Details {
  for edit bowl in details.bowls {
    bowl.formula = bowl.formula.map(line => Line { ..line, bowl_id: bowl.id })
  }

  details
}

fn check_details(db: State, user: User, now: Moment, details: Details) {
  claim if succeeds {
    have_own_names(details.bowls)
      and details.bowls.all(bowl => blends_in(bowl.formula).all(id => db.may_mix(user.id, id)))
  }

  check_names(details.bowls)
  for at, bowl in details.bowls {
    access.check_may_mix(db, user, bowl.formula, field: "bowls[{at}].formula")
  }

  // No clock in the world is more than 14 hours ahead of UTC.
  if details.date > time.date(now + 14h) {
    fail calls.invalid("That day hasn't come yet.", field: "date")
  }
}

fn check_names(bowls: [Bowl]) {
  claim succeeds == have_own_names(bowls)

  if bowls.size == 1 { return }
  for at, bowl in bowls {
    name = unicode.name_key(bowl.name)
    field: Text = "bowls[{at}].name"
    if name.is_empty() {
      fail calls.invalid("Name this bowl, since there are several.", field: field)
    }

    if bowls[..at].any(earlier => unicode.name_key(earlier.name) == name) {
      fail calls.invalid("Another bowl has that name.", field: field)
    }
  }
}

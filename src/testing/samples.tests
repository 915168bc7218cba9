// Lines, bowls and visits to save. Nothing here calls the server.
import time
import ../../share/bowls { Bowl, Bowls, Minutes }
import ../../share/formulas { Formula, Line, Parts, Weight }
import ../../share/products { Product }
import ../visits { Details }

pub fn product(name: Str, parts: Parts) -> Line {
  Line { ingredient: :product(Product { name }), parts }
}

pub fn developer(name: Str, parts: Parts) -> Line {
  Line { ingredient: :product(Product { name, kind: :developer, swatch: :cream }), parts }
}

pub fn blend(id: Str, parts: Parts) -> Line { Line { ingredient: :blend(id), parts } }

pub fn day(text: Str) -> time.Date { time.Date.parse(text) else panic("that isn't a date") }

pub fn gloss(formula: Formula, weight: Weight = 60) -> Details {
  gloss_of([Bowl { formula, weight }])
}

// Each line has its bowl's id, as it does once it's saved.
pub fn gloss_of(bowls: Bowls) -> Details {
  keyed = bowls.map(bowl => Bowl {
    ..bowl,
    formula: bowl.formula.map(line => Line { ..line, bowl_id: bowl.id }),
  })

  Details { date: day("2027-02-20"), service: "Gloss", bowls: keyed }
}

// The same visit, with these minutes for its first bowl.
pub fn timed(take details: Details, minutes: Minutes) -> Details {
  details.bowls[0].minutes = minutes
  details
}

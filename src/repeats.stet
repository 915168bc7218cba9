// Starting a new visit from an earlier one, which may be another colorist's.
part repeats_proofs

import calls
import server/backend { Now, User }
import ../share/bowls { Bowl }
import ../share/formulas { Formula, Grams, Line, Parts, Weight, blends_in }
import ../share/labels { Label }
import ./access
import ./recipe_specs { adds_up_to, is_no_secret, is_recipe_for, shows_no_secret }
import ./recipes { Recipe }
import ./repeat_specs { is_copy_of_bowl, is_true_copy }
import ./state { State }
import ./true_shares { total_parts }
import ./visits { Details }

// What one bowl of a copy lacks. `unsupplied` has the premixes in its formula that the user has to
// request, or else replace. `left_out` has the ingredients that there was too little of to copy.
pub data Lack { bowl_id: Int, unsupplied: List<Label>, left_out: List<Label> }

// `lacks` has one for each bowl.
pub data Start { details: Details, lacks: List<Lack> }

export query start_from(user: User, db: State, now: Now, visit_id: Text?) -> Start? {
  claim if succeeds and result is some(start) {
    visit_id is some(id)
      and access.readable(db, user, now, id) is some(found)
      and start.details.bowls.size == found.details.bowls.size
      and start.lacks.size == found.details.bowls.size
      and every at, earlier in found.details.bowls {
        is_copy_of_bowl(db, user.id, earlier, start.details.bowls[at], start.lacks[at])
      }
  }

  earlier = access.visit(db, user, now, try visit_id).details
  copies = earlier.bowls.map(bowl => copy_bowl(db, user, bowl))
  start_with(earlier, copies)
}

fn start_with(earlier: Details, copies: [(Bowl, Lack)?]) -> Start {
  var bowls = List<Bowl>(), lacks = List<Lack>()
  for at, copied in copies {
    invariant bowls.size == at and lacks.size == at
    invariant every done in 0..at { identical(copies[done], some((bowls[done], lacks[done]))) }

    (bowl, lack) = copied else fail too_long(earlier.bowls[at].name.trim())
    bowls.push(bowl)
    lacks.push(lack)
  }

  Start { details: Details { ..earlier, bowls, notes: "" }, lacks }
}

fn too_long(bowl_name: Str) -> calls.CallError {
  subject: Text = if bowl_name.is_empty() { "That recipe" } else { "The bowl “{bowl_name}”" }
  calls.invalid("{subject} has too many ingredients to copy.")
}

// Returns none if the copy would have more lines than a formula may.
fn copy_bowl(db: State, user: User, earlier: Bowl) -> (Bowl, Lack)? {
  claim if result is some((copied, lack)) { is_copy_of_bowl(db, user.id, earlier, copied, lack) }

  can_copy = blends_in(earlier.formula).all(id => db.may_mix(user.id, id))
  (formula, left_out) = if can_copy {
    (earlier.formula, [])
  } else {
    try as_weighed(db, user, earlier)
  }

  unsupplied = blends_in(formula).filter(id => not db.may_mix(user.id, id))
  lack = Lack {
    bowl_id: earlier.id,
    unsupplied: unsupplied.map(id => recipes.label(db, :blend(id))),
    left_out,
  }

  (Bowl { ..earlier, formula }, lack)
}

// The recipe's grams as parts, and the ingredients that come to none.
fn as_weighed(db: State, user: User, earlier: Bowl) -> (Formula, List<Label>)? {
  claim if result is some((lines, left_out)) {
    is_true_copy(db, user.id, earlier.formula, lines, left_out)
  }

  claim if result is some((lines, _)) {
    every line in lines {
      is_no_secret(db, user.id, true, earlier.formula, line.ingredient)
    }
  }

  recipe = fine_recipe(db, user, earlier.formula, earlier.weight)
  lines = recipe.steps.filter(step => step.grams > 0).map(step => Line {
    ingredient: step.label.ingredient,
    parts: Parts.units(step.grams.units),
    bowl_id: earlier.id,
  })

  formula = try Formula.of(lines)
  left_out = recipe.steps.filter(step => step.grams == 0).map(step => step.label)
  proof fine_recipe_is_true_copy(recipe, db, user.id, earlier.formula, formula, left_out)
  (formula, left_out)
}

const least_fine_amount: Grams = 2
const largest_weight: Weight = 5_000

// Rounding to a tenth would change a small amount by much of itself, so this scales the recipe up
// until it has none, or can go no further. The user's own closed blends stay whole, or saving the
// new visit would show the client what's in them.
fn fine_recipe(db: State, user: User, formula: Formula, weight: Weight) -> Recipe {
  decreases largest_weight.units - weight.units
  claim adds_up_to(result, result.weight) and is_recipe_for(result, db, user.id, true, formula)
  claim shows_no_secret(result, db, user.id, true, formula)
  claim result.weight == 5_000 or every step in result.steps { step.grams >= 2 }

  recipe = recipes.work_out(db, user, formula, weight, as_outsider: true)
  if weight == largest_weight or recipe.steps.all(step => step.grams >= least_fine_amount) {
    return recipe
  }

  // allow(deep-input): The weight grows tenfold, so even 0.1 g is tried only six times.
  fine_recipe(db, user, formula, Weight.of(weight * 10) else largest_weight)
}

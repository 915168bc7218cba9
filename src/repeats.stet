// Starting a new visit from an earlier one, which may be another colorist's.
import calls
import server/backend { Now, User }
import ../share/bowls { Bowl }
import ../share/formulas { Formula, Grams, Line, Parts, Weight, blends_in }
import ../share/labels { Label }
import ./access
import ./recipe_specs {
  adds_up_to, is_copy_of_bowl, is_no_secret, is_recipe_for, is_true_copy, shows_no_secret,
}
import ./recipes { Recipe }
import ./state { State }
import ./visits { Details }

// What one bowl of a copy lacks. `unsupplied` has the premixes in its formula that the user has to
// request, or else replace. `left_out` has the ingredients that there was too little of to copy.
pub data Lack { bowl_id: Int, unsupplied: List<Label>, left_out: List<Label> }

// `lacks` has one for each bowl.
pub data Start { details: Details, lacks: List<Lack> }

export query start_from(user: User, db: State, now: Now, visit_id: Text?) -> Start? {
  claim if succeeds and result is some(start) {
    visit_id is some(id)
      and access.readable(db, user, now, id) is some(found)
      and start.details.bowls.size == found.details.bowls.size
      and start.lacks.size == found.details.bowls.size
      and every at, earlier in found.details.bowls {
        is_copy_of_bowl(db, user.id, earlier, start.details.bowls[at], start.lacks[at])
      }
  }

  earlier = access.visit(db, user, now, try visit_id).details
  copies = earlier.bowls.map(bowl => copy_bowl(db, user, bowl))
  (bowls, lacks) = (copies.map(it => it.0), copies.map(it => it.1))
  Start { details: Details { ..earlier, bowls, notes: "" }, lacks }
}

fn copy_bowl(db: State, user: User, earlier: Bowl) -> (Bowl, Lack) {
  claim if succeeds { is_copy_of_bowl(db, user.id, earlier, result.0, result.1) }

  can_copy = blends_in(earlier.formula).all(id => db.may_mix(user.id, id))
  (formula, left_out) = if can_copy { (earlier.formula, []) } else { as_weighed(db, user, earlier) }
  unsupplied = blends_in(formula).filter(id => not db.may_mix(user.id, id))
  lack = Lack {
    bowl_id: earlier.id,
    unsupplied: unsupplied.map(id => recipes.label(db, :blend(id))),
    left_out,
  }

  (Bowl { ..earlier, formula }, lack)
}

// The recipe's grams as parts, and the ingredients that come to none.
fn as_weighed(db: State, user: User, earlier: Bowl) -> (Formula, List<Label>) {
  claim if succeeds {
    is_true_copy(db, user.id, earlier.formula, result.0, result.1)
  }

  claim if succeeds {
    every line in result.0 {
      is_no_secret(db, user.id, true, earlier.formula, line.ingredient)
    }
  }

  recipe = fine_recipe(db, user, earlier.formula, earlier.weight)
  lines = recipe.steps.filter(step => step.grams > 0).map(step => Line {
    ingredient: step.label.ingredient,
    parts: Parts.units(step.grams.units),
    bowl_id: earlier.id,
  })

  subject: Text = if earlier.name.is_blank() {
    "That recipe"
  } else {
    "The bowl “{earlier.name.trim()}”"
  }

  formula = Formula.of(lines) else fail calls.invalid("{subject} has too many ingredients to copy.")
  left_out = recipe.steps.filter(step => step.grams == 0).map(step => step.label)
  proof recipe_specs.fine_recipe_is_true_copy(
    recipe, db, user.id, earlier.formula, formula, left_out,
  )
  (formula, left_out)
}

const least_fine_amount: Grams = 2
const largest_weight: Weight = 5_000

// Rounding to a tenth would change a small amount by much of itself, so this scales the recipe up
// until it has none, or can go no further. The user's own closed blends stay whole, or saving the
// new visit would show the client what's in them.
fn fine_recipe(db: State, user: User, formula: Formula, weight: Weight) -> Recipe {
  decreases largest_weight.units - weight.units
  claim adds_up_to(result, result.weight) and is_recipe_for(result, db, user.id, true, formula)
  claim shows_no_secret(result, db, user.id, true, formula)
  claim result.weight == 5_000 or every step in result.steps { step.grams >= 2 }

  recipe = recipes.work_out(db, user, formula, weight, as_outsider: true)
  if weight == largest_weight or recipe.steps.all(step => step.grams >= least_fine_amount) {
    return recipe
  }

  // allow(deep-input): The weight grows tenfold, so even 0.1 g is tried only six times.
  fine_recipe(db, user, formula, Weight.of(weight * 10) else largest_weight)
}

// For privacy.stet.
pub proof fn same_copies(a: State, b: State, user: User, bowls: List<Bowl>) {
  require recipes.look_alike(a, b, user.id, true), identical(a.requests, b.requests)
  claim every bowl in bowls { is_copied_alike(a, b, user, bowl) }

  prove every bowl in bowls { is_copied_alike(a, b, user, bowl) } by {
    same_fine_recipe(a, b, user, bowl.formula, bowl.weight)
  }
}

spec fn is_copied_alike(a: State, b: State, user: User, bowl: Bowl) -> Bool {
  (if copy_bowl(a, user, bowl) returns first {
    copy_bowl(b, user, bowl) returns second and identical(first, second)
  })
    and if copy_bowl(a, user, bowl) fails first {
      copy_bowl(b, user, bowl) fails second and identical(first, second)
    }
}

proof fn same_fine_recipe(a: State, b: State, user: User, formula: Formula, weight: Weight) {
  require recipes.look_alike(a, b, user.id, true)
  decreases largest_weight.units - weight.units
  claim if fine_recipe(a, user, formula, weight) returns first
      and fine_recipe(b, user, formula, weight) returns second {
    identical(first, second)
  }

  recipes.same_recipe(a, b, user, formula, weight, true)
  if weight < largest_weight {
    same_fine_recipe(a, b, user, formula, Weight.of(weight * 10) else largest_weight)
  }
}

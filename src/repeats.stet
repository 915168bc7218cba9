// Starting a new visit from an earlier one, which may be another colorist's.
import calls
import server/backend { Now, User }
import ../share/formulas { Formula, Line, Parts, blends_in }
import ../share/labels { Label }
import ./access
import ./recipe_specs { is_no_secret, is_true_copy }
import ./recipes
import ./state { State }
import ./visits { Details }

// `unsupplied` has the premixes in the formula that the user has to request, or else replace.
// `left_out` has the ingredients that there was too little of to copy.
pub data Start { details: Details, unsupplied: List<Label>, left_out: List<Label> }

export query start_from(user: User, db: State, now: Now, visit_id: Text?) -> Start? {
  // The client will read the copy, so nothing in it comes out of a closed blend, whoever made that.
  claim if succeeds and result is some(start) {
    visit_id is some(id)
      and access.readable(db, user, now, id) is some(found)
      and every line in start.details.formula {
        is_no_secret(db, user.id, true, found.details.formula, line.ingredient)
      }
  }

  // The copy makes the same color, and names anything that it lacks.
  claim if succeeds and result is some(start) {
    visit_id is some(id)
      and access.readable(db, user, now, id) is some(found)
      and start.details.weight == found.details.weight
      and ((identical(start.details.formula, found.details.formula) and start.left_out.is_empty())
        or is_true_copy(db, user.id, found.details.formula, start.details.formula, start.left_out))
  }

  earlier = access.visit(db, user, now, try visit_id).details
  can_copy = blends_in(earlier.formula).all(id => db.may_mix(user.id, id))
  formula = if can_copy { earlier.formula } else { as_weighed(db, user, earlier) }
  unsupplied = blends_in(formula).filter(id => not db.may_mix(user.id, id))
  Start {
    details: Details { ..earlier, formula, notes: "" },
    unsupplied: unsupplied.map(id => recipes.label(db, :blend(id))),
    left_out: [],
  }
}

// The recipe's grams, as parts. The user's own closed blends stay whole, or saving the new visit
// would show the client what's in them.
fn as_weighed(db: State, user: User, earlier: Details) -> Formula {
  recipe = recipes.work_out(db, user, earlier.formula, earlier.weight, as_outsider: true)
  weighed = recipe.steps.filter(step => step.grams > 0)
  lines = weighed.map(step => Line {
    ingredient: step.label.ingredient,
    parts: Parts.units(step.grams.units),
  })

  Formula.of(lines) else fail calls.invalid("That recipe has too many ingredients to copy.")
}

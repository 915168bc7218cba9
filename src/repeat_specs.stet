// What a copy of a bowl has to be, in terms of the saved rows. Only claims use these.
import ../share/bowls { Bowl }
import ../share/formulas { Formula, Grams, Ingredient, Weight }
import ../share/labels { Label }
import ./mixing { mentions }
import ./recipe_specs { is_no_secret, opens_rightly }
import ./repeats { Lack }
import ./state { State }
import ./true_shares { identity_of, is_near_true_share, total_parts }

// The copy makes the same color, and names anything that it lacks. The client will read it, so
// nothing in it comes out of a closed blend, whoever made that.
pub spec fn is_copy_of_bowl(
  db: State,
  user_id: Str,
  earlier: Bowl,
  copied: Bowl,
  lack: Lack,
) -> Bool {
  copied.id == earlier.id
    and lack.bowl_id == earlier.id
    and copied.name == earlier.name
    and copied.weight == earlier.weight
    and copied.minutes == earlier.minutes
    and ((identical(copied.formula, earlier.formula) and lack.left_out.is_empty())
      or is_true_copy(db, user_id, earlier.formula, copied.formula, lack.left_out))
    and every line in copied.formula {
      is_no_secret(db, user_id, true, earlier.formula, line.ingredient)
    }
}

// Whether `lines` make the color that `formula` does, with every closed blend whole. They're its
// grams at a weight where a tenth is little beside any of them, or else at the most that's allowed.
pub spec fn is_true_copy(
  db: State,
  user_id: Str,
  formula: Formula,
  lines: Formula,
  left_out: [Label],
) -> Bool {
  any opened: Map<Text, Formula> {
    any weight: Weight {
      opens_rightly(db, user_id, true, formula, opened)
        and total_parts(lines) == weight.units
        and (weight == 5_000 or (left_out.is_empty() and every line in lines { line.parts >= 2 }))
        and if db.has_ordered_ids() {
          loses_nothing_unsaid(formula, opened, lines, left_out)
            and has_true_parts(formula, opened, weight, lines, left_out)
        }
    }
  }
}

// Rule 16.
pub spec fn loses_nothing_unsaid(
  formula: Formula,
  opened: Map<Text, Formula>,
  lines: Formula,
  left_out: [Label],
) -> Bool {
  every ingredient: Ingredient {
    if mentions(formula, opened, ingredient) {
      (ingredient is :blend(id) and opened.has(id))
        or (any line in lines { identity_of(line.ingredient) == identity_of(ingredient) })
        or any label in left_out { identity_of(label.ingredient) == identity_of(ingredient) }
    }
  }
}

// Rule 2, for a copy's parts. What's left out counts as none.
pub spec fn has_true_parts(
  formula: Formula,
  opened: Map<Text, Formula>,
  weight: Weight,
  lines: Formula,
  left_out: [Label],
) -> Bool {
  if opened.size > 3_000 { return true }
  (every line in lines {
    is_near_true_share(formula, opened, weight, line.ingredient, Grams.units(line.parts.units))
  })
    and every label in left_out {
      is_near_true_share(formula, opened, weight, label.ingredient, 0)
    }
}

// What a recipe has to be, in terms of the saved rows. Only claims use these. All that they share
// with the code that they judge is `mixing.identity`, so that one slip can't change both.
import server/private_rows
import ../share/formulas { Formula, Ingredient, Weight }
import ../share/labels { LabeledLine }
import ./mixing { mentions }
import ./recipes { Recipe }
import ./state { State }
import ./true_shares { is_near_true_share }

// ## The amounts

// Rule 1.
pub spec fn adds_up_to(recipe: Recipe, weight: Weight) -> Bool {
  recipe.weight == weight
    and recipe.steps.sum(step => step.grams.units) == weight.units
    and every step in recipe.steps { step.grams >= 0 }
}

// Whether this is the formula, with just the right blends taken apart. State.invariants sees to it
// that saved ids are in order.
pub spec fn is_recipe_for(
  recipe: Recipe,
  db: State,
  user_id: Str,
  as_outsider: Bool,
  formula: Formula,
) -> Bool {
  any opened: Map<Text, Formula> {
    opens_rightly(db, user_id, as_outsider, formula, opened)
      and recipe.opened.map(blend => blend.version_id) == opened.keys()
      and (every step in recipe.steps { mentions(formula, opened, step.label.ingredient) })
      and if db.has_ordered_ids() { has_true_amounts(recipe, formula, opened) }
  }
}

// Rule 2. Beyond 3,000 blends, a Fraction's 15 places might not be enough.
pub spec fn has_true_amounts(recipe: Recipe, formula: Formula, opened: Map<Text, Formula>) -> Bool {
  mixing.lists_each_once(formula, opened, recipe.steps.map(step => step.label.ingredient))
    and if opened.size <= 3_000 {
      every step in recipe.steps {
        is_near_true_share(formula, opened, recipe.weight, step.label.ingredient, step.grams)
      }
    }
}

// ## Which blends are taken apart

pub spec fn is_open(db: State, version_id: Str) -> Bool {
  db.versions.row(version_id) is some(version)
    and db.blends.row(version.blend_id) is some(blend)
    and not blend.is_closed
}

pub spec fn is_made_by(db: State, user_id: Str, version_id: Str) -> Bool {
  db.versions.row(version_id) is some(version)
    and db.blends.row(version.blend_id) is some(blend)
    and blend.maker_id == user_id
}

pub spec fn may_open(db: State, user_id: Str, as_outsider: Bool, version_id: Str) -> Bool {
  is_open(db, version_id) or (is_made_by(db, user_id, version_id) and not as_outsider)
}

// Whether `opened` has the saved formula of each blend that this recipe comes to and may open, and
// has no others.
pub spec fn opens_rightly(
  db: State,
  user_id: Str,
  as_outsider: Bool,
  formula: Formula,
  opened: Map<Text, Formula>,
) -> Bool {
  (every id, lines in opened { is_saved_as(db, id, lines) }) and every id: Text {
    opened.has(id)
      == (mentions(formula, opened, :blend(id)) and may_open(db, user_id, as_outsider, id))
  }
}

pub spec fn is_saved_as(db: State, version_id: Str, formula: Formula) -> Bool {
  saved_formula(db, version_id) is some(saved) and identical(saved, formula)
}

pub spec fn saved_formula(db: State, version_id: Str) -> Formula? {
  version = try db.versions.row(version_id)
  version.formula.read(private_rows.read_as(version.formula.owner))
}

// ## What's shown

// Rule 3, for all three of a recipe's lists.
pub spec fn shows_no_secret(
  recipe: Recipe,
  db: State,
  user_id: Str,
  as_outsider: Bool,
  formula: Formula,
) -> Bool {
  spells_out(recipe.written, formula)
    and (every step in recipe.steps {
      is_no_secret(db, user_id, as_outsider, formula, step.label.ingredient)
    })
    and every blend in recipe.opened {
      may_open(db, user_id, as_outsider, blend.version_id)
        and saved_formula(db, blend.version_id) is some(lines)
        and spells_out(blend.lines, lines)
    }
}

pub spec fn spells_out(shown: [LabeledLine], formula: Formula) -> Bool {
  shown.size == formula.size and every i, line in formula {
    shown[i].label.ingredient == line.ingredient and shown[i].parts == line.parts
  }
}

// Whether this is written in the formula itself, or in a blend that the user may open.
pub spec fn is_no_secret(
  db: State,
  user_id: Str,
  as_outsider: Bool,
  formula: Formula,
  ingredient: Ingredient,
) -> Bool {
  mixing.holds(formula, ingredient) or any id: Text {
    may_open(db, user_id, as_outsider, id)
      and saved_formula(db, id) is some(lines)
      and mixing.holds(lines, ingredient)
  }
}

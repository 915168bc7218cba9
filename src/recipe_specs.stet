// What a recipe has to be, in terms of the saved rows. Only claims use these. All that they share
// with the code that they judge is `mixing.identity`, so that one slip can't change both.
import unicode
import server/private_rows
import ../share/bowls { Bowl, BowlWeight, Bowls }
import ../share/formulas { Formula, Grams, Ingredient, Weight }
import ../share/labels { Label, LabeledLine }
import ./mixing { Identity, mentions }
import ./recipes { Recipe, Step }
import ./repeats { Lack }
import ./state { State }
import ./true_shares { identity_of, is_near_true_share, total_parts }
import ./visits { BowlRecipe }

// ## The amounts

// Rule 1.
pub spec fn adds_up_to(recipe: Recipe, weight: Weight) -> Bool {
  recipe.weight == weight
    and recipe.steps.sum(step => step.grams.units) == weight.units
    and every step in recipe.steps { step.grams >= 0 }
}

// Whether this is the formula, with just the right blends taken apart. State.invariants sees to it
// that saved ids are in order.
pub spec fn is_recipe_for(
  recipe: Recipe,
  db: State,
  user_id: Str,
  as_outsider: Bool,
  formula: Formula,
) -> Bool {
  any opened: Map<Text, Formula> {
    opens_rightly(db, user_id, as_outsider, formula, opened)
      and recipe.opened.map(blend => blend.version_id) == opened.keys()
      and (every step in recipe.steps { mentions(formula, opened, step.label.ingredient) })
      and if db.has_ordered_ids() { has_true_amounts(recipe, formula, opened) }
  }
}

// Rule 2. Beyond 3,000 blends, a Fraction's 15 places might not be enough.
pub spec fn has_true_amounts(recipe: Recipe, formula: Formula, opened: Map<Text, Formula>) -> Bool {
  mixing.lists_each_once(formula, opened, recipe.steps.map(step => step.label.ingredient))
    and if opened.size <= 3_000 {
      every step in recipe.steps {
        is_near_true_share(formula, opened, recipe.weight, step.label.ingredient, step.grams)
      }
    }
}

// ## Which blends are taken apart

pub spec fn is_open(db: State, version_id: Str) -> Bool {
  db.versions.row(version_id) is some(version)
    and db.blends.row(version.blend_id) is some(blend)
    and not blend.is_closed
}

pub spec fn is_made_by(db: State, user_id: Str, version_id: Str) -> Bool {
  db.versions.row(version_id) is some(version)
    and db.blends.row(version.blend_id) is some(blend)
    and blend.maker_id == user_id
}

pub spec fn may_open(db: State, user_id: Str, as_outsider: Bool, version_id: Str) -> Bool {
  is_open(db, version_id) or (is_made_by(db, user_id, version_id) and not as_outsider)
}

// Whether `opened` has the saved formula of each blend that this recipe comes to and may open, and
// has no others.
pub spec fn opens_rightly(
  db: State,
  user_id: Str,
  as_outsider: Bool,
  formula: Formula,
  opened: Map<Text, Formula>,
) -> Bool {
  (every id, lines in opened { is_saved_as(db, id, lines) }) and every id: Text {
    opened.has(id)
      == (mentions(formula, opened, :blend(id)) and may_open(db, user_id, as_outsider, id))
  }
}

pub spec fn is_saved_as(db: State, version_id: Str, formula: Formula) -> Bool {
  saved_formula(db, version_id) is some(saved) and identical(saved, formula)
}

pub spec fn saved_formula(db: State, version_id: Str) -> Formula? {
  version = try db.versions.row(version_id)
  version.formula.read(private_rows.read_as(version.formula.owner))
}

// ## What's shown

// Rule 3, for all three of a recipe's lists.
pub spec fn shows_no_secret(
  recipe: Recipe,
  db: State,
  user_id: Str,
  as_outsider: Bool,
  formula: Formula,
) -> Bool {
  spells_out(recipe.written, formula)
    and (every step in recipe.steps {
      is_no_secret(db, user_id, as_outsider, formula, step.label.ingredient)
    })
    and every blend in recipe.opened {
      may_open(db, user_id, as_outsider, blend.version_id)
        and saved_formula(db, blend.version_id) is some(lines)
        and spells_out(blend.lines, lines)
    }
}

pub spec fn spells_out(shown: [LabeledLine], formula: Formula) -> Bool {
  shown.size == formula.size and every i, line in formula {
    shown[i].label.ingredient == line.ingredient and shown[i].parts == line.parts
  }
}

// Whether this is written in the formula itself, or in a blend that the user may open.
pub spec fn is_no_secret(
  db: State,
  user_id: Str,
  as_outsider: Bool,
  formula: Formula,
  ingredient: Ingredient,
) -> Bool {
  mixing.holds(formula, ingredient) or any id: Text {
    may_open(db, user_id, as_outsider, id)
      and saved_formula(db, id) is some(lines)
      and mixing.holds(lines, ingredient)
  }
}

// ## Bowls

// Rule 17.
pub spec fn have_own_names(bowls: [Bowl]) -> Bool {
  bowls.size == 1 or every at, bowl in bowls {
    unicode.name_key(bowl.name) != "" and every earlier in 0..at {
      unicode.name_key(bowls[earlier].name) != unicode.name_key(bowl.name)
    }
  }
}

// Rule 17. The weight is the first that was entered for this bowl, or else what was mixed that day.
pub spec fn is_recipe_for_bowl(
  shown: BowlRecipe,
  db: State,
  user_id: Str,
  as_outsider: Bool,
  bowl: Bowl,
  weights: [BowlWeight],
) -> Bool {
  weight = weights.first_where(it => it.bowl_id == bowl.id)?.weight else bowl.weight
  shown.id == bowl.id
    and shown.name == bowl.name
    and shown.mixed == bowl.weight
    and shown.minutes == bowl.minutes
    and adds_up_to(shown.recipe, weight)
    and is_recipe_for(shown.recipe, db, user_id, as_outsider, bowl.formula)
    and shows_no_secret(shown.recipe, db, user_id, as_outsider, bowl.formula)
}

// Rule 18. Each ingredient of the steps is listed once, with exactly what they use, and nothing
// else is listed.
pub spec fn is_sum_of(needs: [Step], steps: [Step]) -> Bool {
  needs.sum(need => need.grams.units) == steps.sum(step => step.grams.units)
    and needs.all_distinct(need => identity_of(need.label.ingredient))
    and (every need in needs {
      need.grams.units == tenths_of(identity_of(need.label.ingredient), steps)
        and any step in steps { step.label == need.label }
    })
    and every step in steps {
      any need in needs {
        identity_of(need.label.ingredient) == identity_of(step.label.ingredient)
      }
    }
}

pub spec fn tenths_of(wanted: Identity, steps: [Step]) -> Int {
  steps.sum(step => if identity_of(step.label.ingredient) == wanted { step.grams.units } else { 0 })
}

// ## Copies

// The copy makes the same color, and names anything that it lacks. The client will read it, so
// nothing in it comes out of a closed blend, whoever made that.
pub spec fn is_copy_of_bowl(
  db: State,
  user_id: Str,
  earlier: Bowl,
  copied: Bowl,
  lack: Lack,
) -> Bool {
  copied.id == earlier.id
    and lack.bowl_id == earlier.id
    and copied.name == earlier.name
    and copied.weight == earlier.weight
    and copied.minutes == earlier.minutes
    and ((identical(copied.formula, earlier.formula) and lack.left_out.is_empty())
      or is_true_copy(db, user_id, earlier.formula, copied.formula, lack.left_out))
    and every line in copied.formula {
      is_no_secret(db, user_id, true, earlier.formula, line.ingredient)
    }
}

// Whether `lines` make the color that `formula` does, with every closed blend whole. They're its
// grams at a weight where a tenth is little beside any of them, or else at the most that's allowed.
pub spec fn is_true_copy(
  db: State,
  user_id: Str,
  formula: Formula,
  lines: Formula,
  left_out: [Label],
) -> Bool {
  any opened: Map<Text, Formula> {
    any weight: Weight {
      opens_rightly(db, user_id, true, formula, opened)
        and total_parts(lines) == weight.units
        and (weight == 5_000 or (left_out.is_empty() and every line in lines { line.parts >= 2 }))
        and if db.has_ordered_ids() {
          loses_nothing_unsaid(formula, opened, lines, left_out)
            and has_true_parts(formula, opened, weight, lines, left_out)
        }
    }
  }
}

// Rule 16.
pub spec fn loses_nothing_unsaid(
  formula: Formula,
  opened: Map<Text, Formula>,
  lines: Formula,
  left_out: [Label],
) -> Bool {
  every ingredient: Ingredient {
    if mentions(formula, opened, ingredient) {
      (ingredient is :blend(id) and opened.has(id))
        or (any line in lines { identity_of(line.ingredient) == identity_of(ingredient) })
        or any label in left_out { identity_of(label.ingredient) == identity_of(ingredient) }
    }
  }
}

// Rule 2, for a copy's parts. What's left out counts as none.
pub spec fn has_true_parts(
  formula: Formula,
  opened: Map<Text, Formula>,
  weight: Weight,
  lines: Formula,
  left_out: [Label],
) -> Bool {
  if opened.size > 3_000 { return true }
  (every line in lines {
    is_near_true_share(formula, opened, weight, line.ingredient, Grams.units(line.parts.units))
  })
    and every label in left_out {
      is_near_true_share(formula, opened, weight, label.ingredient, 0)
    }
}

// ## Premixes

// Rule 14.
pub spec fn may_request(db: State, user_id: Str, now: Moment, version_id: Str) -> Bool {
  has_been_supplied(db, user_id, version_id) or any visit_id: Text {
    readable_bowls(db, user_id, now, visit_id) is some(bowls)
      and any bowl in bowls { lists_premix(db, user_id, bowl.formula, version_id) }
  }
}

pub spec fn has_been_supplied(db: State, user_id: Str, version_id: Str) -> Bool {
  any id: Text {
    db.requests.row(id) is some(request)
      and request.sender_id == user_id
      and request.version_id == version_id
      and request.status is :supplied
  }
}

// A visit's bowls, if the user may read it now.
pub spec fn readable_bowls(db: State, user_id: Str, now: Moment, visit_id: Text) -> Bowls? {
  visit = try db.visits.row(visit_id)
  is_shared = db.shares.row((visit_id, user_id)) is some(share) and now < share.ends_at
  if not (user_id == visit.client_id or user_id == visit.colorist_id or is_shared) { return none }
  visit.details.read(private_rows.read_as(visit.details.owner))?.bowls
}

// Whether the user's recipe for this formula comes to this blend, and has to leave it whole.
pub spec fn lists_premix(db: State, user_id: Str, formula: Formula, version_id: Str) -> Bool {
  not may_open(db, user_id, false, version_id) and any opened: Map<Text, Formula> {
    opens_rightly(db, user_id, false, formula, opened)
      and mentions(formula, opened, :blend(version_id))
  }
}

// A formula as one person may read it, scaled to a weight.
part recipes_proofs

import server/backend { User }
import ../share/formulas { Formula, Grams, Ingredient, Weight, blends_in }
import ../share/labels { Label, LabeledLine }
import ./access
import ./account
import ./mixing { mentions }
import ./recipe_specs {
  adds_up_to, is_open, is_recipe_for, is_saved_as, may_open, opens_rightly, shows_no_secret,
  spells_out,
}
import ./rounding { Amount }
import ./state { State }
import ./true_shares { is_layered }

// A product to weigh, or a blend that stays whole, which is a premix.
pub data Step { label: Label, grams: Grams, is_own_blend: Bool }

pub data OpenedBlend { version_id: Text, lines: List<LabeledLine> }

// `written` is the formula in parts, and `opened` has each blend that was taken apart.
pub data Recipe {
  weight: Weight,
  steps: List<Step>,
  written: List<LabeledLine>,
  opened: List<OpenedBlend>,
  opens_closed_blend: Bool,  // This is only ever true for that blend's maker.
}

// With `as_outsider`, the user's own closed blends stay whole too, as they do for everyone else.
pub fn work_out(
  db: State,
  user: User,
  formula: Formula,
  weight: Weight,
  as_outsider: Bool,
) -> Recipe {
  claim adds_up_to(result, weight) and is_recipe_for(result, db, user.id, as_outsider, formula)
  claim shows_no_secret(result, db, user.id, as_outsider, formula)

  // The page goes by this to take a recipe off the screen when she asks to keep her blends whole.
  claim result.opens_closed_blend
    == (any blend in result.opened { not is_open(db, blend.version_id) })
  claim terminates

  opened = open_blends(db, user, formula, as_outsider)
  prove if db.has_ordered_ids() { is_layered(opened) }
  prove mixing.all_are_mentioned(formula, opened)
  recipe = Recipe {
    weight,
    steps: steps_for(db, user, mixing.scale(formula, opened, weight)),
    written: labeled(db, formula),
    opened: spelled_out(db, opened),
    opens_closed_blend: opened.any((id, _) => is_closed(db, id)),
  }

  prove every step in recipe.steps { mentions(formula, opened, step.label.ingredient) }
  prove if db.has_ordered_ids() { recipe_specs.has_true_amounts(recipe, formula, opened) }
  recipe
}

// In the order in which they're weighed.
fn steps_for(db: State, user: User, amounts: [Amount]) -> List<Step> {
  claim result.sum(step => step.grams.units) == amounts.sum(amount => amount.grams.units)
  claim is_permutation(
    result.map(step => step.label.ingredient),
    amounts.map(amount => amount.ingredient),
  )
  claim every step in result {
    amounts.has(Amount { ingredient: step.label.ingredient, grams: step.grams })
  }

  var steps = amounts.map(amount => Step {
    label: label(db, amount.ingredient),
    grams: amount.grams,
    is_own_blend: amount.ingredient is :blend(id) and db.blend_of(id)?.maker_id == user.id,
  })

  spec unsorted = steps
  steps.sort_by(
    step => (place_in_bowl(step.label.ingredient), -step.grams.units, step.label.name[..])
  )

  proof permutation_map(steps, unsorted, step => step.label.ingredient)
  prove unsorted.map(step => step.label.ingredient) == amounts.map(amount => amount.ingredient)
  steps
}

fn spelled_out(db: State, opened: Map<Text, Formula>) -> List<OpenedBlend> {
  claim result.map(blend => blend.version_id) == opened.keys()
  claim every blend in result {
    opened.get(blend.version_id) is some(lines) and spells_out(blend.lines, lines)
  }

  opened.map((version_id, lines) => OpenedBlend { version_id, lines: labeled(db, lines) })
}

fn is_closed(db: State, version_id: Str) -> Bool { db.blend_of(version_id)?.is_closed == true }

// Finds the blends that the user can see inside. It stops at a closed one, so it never comes to
// what that holds, even a blend that's open.
fn open_blends(db: State, user: User, formula: Formula, as_outsider: Bool) -> Map<Text, Formula> {
  // Whatever it's nested in, another colorist's closed blend is never taken apart.
  claim opens_rightly(db, user.id, as_outsider, formula, result)
  claim terminates

  var opened = Map<Text, Formula>(), waiting = blends_in(formula)
  while waiting.pop() is some(id) {
    invariant every id, lines in opened {
      is_saved_as(db, id, lines) and may_open(db, user.id, as_outsider, id)
    }

    invariant every id: Text {
      if opened.has(id) or waiting.has(id) { mentions(formula, opened, :blend(id)) }
    }

    invariant every id: Text {
      if mentions(formula, opened, :blend(id)) and may_open(db, user.id, as_outsider, id) {
        opened.has(id) or waiting.has(id)
      }
    }

    decreases ((1 << 32) - opened.size, waiting.size)

    if opened.has(id) or (as_outsider and is_closed(db, id)) { continue }
    inside = access.inside(db, user, id) else continue
    waiting += blends_in(inside)
    opened[id] = inside
  }

  opened
}

// Premixes go in first, and developer last, since that starts the color working.
pub fn place_in_bowl(ingredient: Ingredient) -> Int {
  if ingredient is :product(product) { 1 + Int(product.kind) } else { 0 }
}

pub fn labeled(db: State, formula: Formula) -> List<LabeledLine> {
  claim spells_out(result, formula)

  formula.map(line => LabeledLine { label: label(db, line.ingredient), parts: line.parts })
}

pub fn label(db: State, ingredient: Ingredient) -> Label {
  match ingredient {
    :product(product) => Label.of_product(product)
    :blend(id) => {
      version = db.versions.get(id) else panic("a version is never removed")
      blend = db.blends.get(version.blend_id) else panic("a blend is never removed")
      detail: Text = "{account.name_of(db, blend.maker_id)} · version {version.number}"
      Label {
        ingredient,
        name: blend.name,
        detail,
        swatch: blend.swatch,
        is_closed: blend.is_closed,
      }
    }
  }
}

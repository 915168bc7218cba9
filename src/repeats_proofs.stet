// Why a copy is a true one, and for privacy.stet, why it hides a closed blend.
part of repeats

pub proof fn fine_recipe_is_true_copy(
  recipe: Recipe,
  db: State,
  user_id: Str,
  formula: Formula,
  lines: Formula,
  left_out: [Label],
) {
  require is_recipe_for(recipe, db, user_id, true, formula)
  require total_parts(lines) == recipe.weight.units
  require recipe.weight == 5_000 or every step in recipe.steps { step.grams >= 2 }
  require every line in lines {
    any step in recipe.steps {
      step.label.ingredient == line.ingredient and step.grams.units == line.parts.units
    }
  }

  require every label in left_out {
    any step in recipe.steps { step.label == label and step.grams == 0 }
  }

  require every step in recipe.steps {
    left_out.has(step.label) or any line in lines { line.ingredient == step.label.ingredient }
  }

  claim is_true_copy(db, user_id, formula, lines, left_out)
}

pub proof fn same_copies(a: State, b: State, user: User, bowls: List<Bowl>) {
  require recipes.look_alike(a, b, user.id, true), identical(a.requests, b.requests)
  claim every bowl in bowls {
    if copy_bowl(a, user, bowl) returns first and copy_bowl(b, user, bowl) returns second {
      identical(first, second)
    }
  }

  prove every bowl in bowls {
    if copy_bowl(a, user, bowl) returns first and copy_bowl(b, user, bowl) returns second {
      identical(first, second)
    }
  } by {
    same_copy(a, b, user, bowl)
  }
}

proof fn same_copy(a: State, b: State, user: User, bowl: Bowl) {
  require recipes.look_alike(a, b, user.id, true), identical(a.requests, b.requests)
  claim if copy_bowl(a, user, bowl) returns first and copy_bowl(b, user, bowl) returns second {
    identical(first, second)
  }

  same_fine_recipe(a, b, user, bowl.formula, bowl.weight)
  prove every id: Text { a.may_mix(user.id, id) == b.may_mix(user.id, id) }
  if copy_bowl(a, user, bowl) returns first and copy_bowl(b, user, bowl) returns second {
    prove identical(first?.0, second?.0)
    if first is some((copied, _)) {
      filter_same(
        blends_in(copied.formula),
        it => not a.may_mix(user.id, it),
        it => not b.may_mix(user.id, it),
      )
    }
  }
}

pub proof fn same_fine_recipe(a: State, b: State, user: User, formula: Formula, weight: Weight) {
  require recipes.look_alike(a, b, user.id, true)
  decreases largest_weight.units - weight.units
  claim if fine_recipe(a, user, formula, weight) returns first
      and fine_recipe(b, user, formula, weight) returns second {
    identical(first, second)
  }

  recipes.same_recipe(a, b, user, formula, weight, true)
  if weight < largest_weight {
    same_fine_recipe(a, b, user, formula, Weight.of(weight * 10) else largest_weight)
  }
}

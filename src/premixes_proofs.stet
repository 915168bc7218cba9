// Why a blend among a recipe's steps is a premix, and for privacy.stet, why asking for one can't
// show what's in a closed blend.
part of premixes

pub proof fn blend_step_is_premix(
  recipe: Recipe,
  db: State,
  user_id: Str,
  formula: Formula,
  version_id: Text,
) {
  require is_recipe_for(recipe, db, user_id, false, formula)
  claim if db.has_ordered_ids()
      and recipe.steps.map(step => step.label.ingredient).has(:blend(version_id)) {
    lists_premix(db, user_id, formula, version_id)
  }
}

pub proof fn same_premixes(a: State, b: State, user: User, bowls: List<Bowl>, version_id: Text) {
  require recipes.look_alike(a, b, user.id, false)
  claim every bowl in bowls {
    if is_premix_in_bowl(a, user, bowl, version_id) returns first
        and is_premix_in_bowl(b, user, bowl, version_id) returns second {
      first == second
    }
  }

  prove every bowl in bowls {
    if is_premix_in_bowl(a, user, bowl, version_id) returns first
        and is_premix_in_bowl(b, user, bowl, version_id) returns second {
      first == second
    }
  } by {
    recipes.same_recipe(a, b, user, bowl.formula, bowl.weight, false)
  }
}

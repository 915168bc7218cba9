// Why a visit's steps add up, and for privacy.stet, why its recipes hide a closed blend.
part of visits

proof fn steps_add_up(bowls: [BowlRecipe]) {
  require every bowl in bowls {
    bowl.recipe.steps.sum(step => step.grams.units) == bowl.recipe.weight.units
  }

  claim bowls.flat_map(bowl => bowl.recipe.steps).sum(step => step.grams.units)
    == bowls.sum(bowl => bowl.recipe.weight.units)

  if bowls.size > 0 { steps_add_up(bowls[..bowls.size - 1]) }
}

pub proof fn same_bowl_recipes(
  a: State,
  b: State,
  user: User,
  bowls: List<Bowl>,
  weights: List<BowlWeight>,
  as_outsider: Bool,
) {
  require recipes.look_alike(a, b, user.id, as_outsider)
  claim every bowl in bowls {
    if bowl_recipe(a, user, bowl, weights, as_outsider) returns first
        and bowl_recipe(b, user, bowl, weights, as_outsider) returns second {
      identical(first, second)
    }
  }

  prove every bowl in bowls {
    if bowl_recipe(a, user, bowl, weights, as_outsider) returns first
        and bowl_recipe(b, user, bowl, weights, as_outsider) returns second {
      identical(first, second)
    }
  } by {
    recipes.same_recipe(
      a,
      b,
      user,
      bowl.formula,
      weight_of(weights, bowl.id) else bowl.weight,
      as_outsider,
    )
  }
}

// What a whole visit needs of each product and premix.
import ./mixing { Identity, identity }
import ./recipe_specs { is_sum_of }
import ./recipes { Step }

// `steps` has every bowl's, in the bowls' order. They're already in whole tenths, so nothing is
// rounded here.
pub fn add_up(steps: [Step]) -> List<Step> {
  claim is_sum_of(result, steps)

  var totals = Map<Identity, Step>()
  for step in steps {
    key = identity(step.label.ingredient)
    totals.get_or_insert(key, Step { ..step, grams: 0 }).grams += step.grams
  }

  totals.values().sorted_by(place_in_list)
}

// This is a recipe's order, except that developers keep the order of their bowls (see NOTES.md).
fn place_in_list(need: Step) -> (Int, Int, Text) {
  place = recipes.place_in_bowl(need.label.ingredient)
  if need.label.ingredient is :product(product) and product.kind is :developer {
    return (place, 0, "")
  }

  (place, -need.grams.units, need.label.name)
}

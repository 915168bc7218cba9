// What a whole visit needs of each product and premix.
import ./mixing { Identity, identity }
import ./recipes { Step }
import ./true_shares { identity_of }
import ./visit_specs { is_sum_of, tenths_of }

// `steps` has every bowl's, in the bowls' order. They're already in whole tenths, so nothing is
// rounded here.
pub fn add_up(steps: [Step]) -> List<Step> {
  claim is_sum_of(result, steps)

  var totals = Map<Identity, Step>()
  for at, step in steps {
    invariant totals.values().sum(need => need.grams.units)
      == steps[..at].sum(done => done.grams.units)
    invariant every key: Identity {
      (totals.get(key)?.grams.units else 0) == tenths_of(key, steps[..at])
    }

    invariant every key, need in totals {
      key == identity_of(need.label.ingredient) and any done in steps { done.label == need.label }
    }

    invariant every done in steps[..at] { totals.has(identity_of(done.label.ingredient)) }

    key = identity(step.label.ingredient)
    prove key == identity_of(step.label.ingredient) by { unfold identity_of(step.label.ingredient) }
    totals.get_or_insert(key, Step { ..step, grams: 0 }).grams += step.grams
  }

  var needs = totals.values()
  spec unsorted = needs
  prove every i in 0..unsorted.size {
    identity_of(unsorted[i].label.ingredient) == totals.entry_list()[i].key
  }

  prove is_sum_of(unsorted, steps)
  needs.sort_by(place_in_list)
  proof permutation_distinct(needs, unsorted, need => identity_of(need.label.ingredient))
  needs
}

// This is a recipe's order, except that developers keep the order of their bowls (see NOTES.md).
fn place_in_list(need: Step) -> (Int, Int, Text) {
  place = recipes.place_in_bowl(need.label.ingredient)
  if need.label.ingredient is :product(product) and product.kind is :developer {
    return (place, 0, "")
  }

  (place, -need.grams.units, need.label.name)
}

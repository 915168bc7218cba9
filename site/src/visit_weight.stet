// Divides the weight for a whole visit among its bowls.
import ../../share/formulas { Grams, Weight }

// The first bowl that can't be mixed, and what it would get.
pub data Misfit { at: Size, grams: Grams }

// In proportion to what was `mixed` in each. The spare tenths go to the bowls that lost most, and
// on a tie to the earlier.
pub fn divide(total: Grams, mixed: [Weight]) -> List<Weight> fails Misfit {
  require not mixed.is_empty()

  // Rule 18, and each bowl is less than a tenth of a gram from its true share.
  claim if succeeds {
    result.size == mixed.size and result.sum(weight => weight.units) == total.units
  }

  claim if succeeds {
    every at, weight in result {
      (weight.units * mixed.sum(it => it.units) - total.units * mixed[at].units).abs()
        < mixed.sum(it => it.units)
    }
  }

  // It isn't refused if every bowl's true share is a weight that can be mixed.
  claim if every weight in mixed {
    mixed.sum(it => it.units) <= total.units * weight.units <= 50_000 * mixed.sum(it => it.units)
  } {
    succeeds
  }

  shares =
    total.split_by_weights(mixed.map(weight => weight.units)) else panic("a bowl has a weight")
  if shares.find_where(grams => Weight.of(grams) is none) is some(at) {
    fail Misfit { at, grams: shares[at] }
  }

  shares.map(grams => Weight.units(grams.units))
}

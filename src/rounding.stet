// Turns fractions of a bowl into whole tenths of a gram. `split_by_weights` gives the same amounts,
// but only claims that each is rounded up or down. That's too little for rule 2, since a true
// 50.0 g may come here as 49.999…, and rounding that down would be a whole tenth out.
part rounding_proofs

import ../share/formulas { Grams, Ingredient, Weight }

// A fraction of the whole bowl. It's far finer than any scale, so that an amount is rounded to a
// tenth of a gram only once, however deep its blend was.
pub type Fraction = Decimal(15)

pub const whole_bowl: Fraction = 1

pub data Portion { ingredient: Ingredient, fraction: Fraction }
pub data Amount { ingredient: Ingredient, grams: Grams }

// `lost` is what's left out of `tenths`, in units of which a tenth has `whole_bowl.units`.
data RoundedDown { portion: Portion, tenths: Size, lost: Size }

// Each amount is rounded down, and the spare tenths go to those that lost most.
pub fn round(portions: [Portion], weight: Weight) -> List<Amount> {
  proved require portions.sum(portion => portion.fraction.units) == whole_bowl.units
  proved require every portion in portions { portion.fraction >= 0 }
  claim result.sum(amount => amount.grams.units) == weight.units
  claim is_permutation(
    result.map(amount => amount.ingredient),
    portions.map(portion => portion.ingredient),
  )
  claim every amount in result {
    amount.grams >= 0
      and any portion in portions { is_rounded(amount, portion, portions.size, weight) }
  }

  claim never panics

  var rounded = portions.map(portion => round_down(portion, weight))
  spec unsorted = rounded
  rounded.sort_by(it => -it.lost)
  proof permutation_map(rounded, unsorted, it => it.portion.ingredient)
  prove unsorted.map(it => it.portion.ingredient) == portions.map(portion => portion.ingredient)
  prove every it in rounded { is_rounded_down(it, weight) }
  prove every it in rounded { portions.has(it.portion) }
  proof lost_adds_up(rounded, weight)
  add_spares(rounded, weight)
}

fn add_spares(rounded: [RoundedDown], weight: Weight) -> List<Amount> {
  proved require is_most_lost_first(rounded), every it in rounded { is_rounded_down(it, weight) }
  proved require rounded.sum(it => it.lost)
    == (weight.units - rounded.sum(it => it.tenths)) * whole_bowl.units
  claim result.sum(amount => amount.grams.units) == weight.units
  claim result.map(amount => amount.ingredient) == rounded.map(it => it.portion.ingredient)
  claim every i, amount in result {
    amount.grams >= 0 and is_rounded(amount, rounded[i].portion, rounded.size, weight)
  }

  proof sum_bounds(rounded, it => it.lost, 0, whole_bowl.units)
  spare = weight.units - rounded.sum(it => it.tenths)
  var amounts = List<Amount>()
  for i, it in rounded {
    invariant amounts.size == i
    invariant amounts.sum(amount => amount.grams.units)
      == rounded[..i].sum(done => done.tenths) + min(i, spare)
    invariant every j in 0..i {
      amounts[j].grams >= 0 and is_rounded(amounts[j], rounded[j].portion, rounded.size, weight)
    }

    proof spares_go_to_big_losses(rounded, spare, i)
    tenths = if i < spare { it.tenths + 1 } else { it.tenths }
    amounts.push(Amount { ingredient: it.portion.ingredient, grams: Grams.units(tenths) })
  }

  amounts
}

// Among `count` amounts, each is out by no more than 1 - 1 / `count` of a tenth.
pub spec fn is_rounded(amount: Amount, portion: Portion, count: Int, weight: Weight) -> Bool {
  error = amount.grams.units * whole_bowl.units - portion.fraction.units * weight.units
  amount.ingredient == portion.ingredient and error.abs() * count <= (count - 1) * whole_bowl.units
}

fn round_down(portion: Portion, weight: Weight) -> RoundedDown {
  proved require 0 <= portion.fraction <= whole_bowl
  claim result.portion == portion and is_rounded_down(result, weight)

  exact = i128(portion.fraction.units) * weight.units
  RoundedDown {
    portion,
    tenths: Size(exact / whole_bowl.units),
    lost: Size(exact % whole_bowl.units),
  }
}

spec fn is_rounded_down(it: RoundedDown, weight: Weight) -> Bool {
  it.tenths * whole_bowl.units + it.lost == it.portion.fraction.units * weight.units
    and 0 <= it.lost < whole_bowl.units
    and 0 <= it.tenths <= weight.units
}

spec fn is_most_lost_first(rounded: [RoundedDown]) -> Bool {
  every j in 0..rounded.size {
    every i in 0..j { rounded[i].lost >= rounded[j].lost }
  }
}

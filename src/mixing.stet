// Turns a formula into amounts to weigh. It knows nothing of who is asking: it opens the blends
// that it's given, and treats any other as one ingredient.
part mixing_proofs

import unicode
import ../share/formulas { Formula, Ingredient, Line, Weight }
import ../share/products { Product }
import ./rounding { Amount, Fraction, Portion, whole_bowl }
import ./true_shares { Gauge, gauge_for, identity_of, is_layered, is_near_true_share, total_parts }

// `opened` has the formulas of the blends to take apart, by id. An ingredient that comes from
// several of them gets one amount.
pub fn scale(formula: Formula, opened: Map<Text, Formula>, weight: Weight) -> List<Amount> {
  claim result.sum(amount => amount.grams.units) == weight.units
  claim every amount in result { amount.grams >= 0 }
  claim every amount in result { mentions(formula, opened, amount.ingredient) }
  claim if is_layered(opened) and opened.size <= 3_000 {
    every amount in result {
      is_near_true_share(formula, opened, weight, amount.ingredient, amount.grams)
    }
  }

  claim never panics

  portions = take_apart(formula, opened)
  amounts = rounding.round(portions, weight)
  prove every amount in amounts {
    every portion in portions {
      if is_layered(opened)
          and opened.size <= 3_000
          and rounding.is_rounded(amount, portion, portions.size, weight) {
        is_near_true_share(formula, opened, weight, amount.ingredient, amount.grams)
      }
    }
  } by {
    errors_add_up(formula, opened, weight, amount, portion, portions.size)
  }

  amounts
}

// A blend holds only blends with earlier ids. So going from the latest to the earliest opens each
// one once, after all that it's inside.
fn take_apart(formula: Formula, opened: Map<Text, Formula>) -> List<Portion> {
  // Nothing is lost or gained on the way, so there's always something to divide the weight among.
  claim result.sum(portion => portion.fraction.units) == whole_bowl.units
  claim every portion in result { portion.fraction >= 0 }
  claim every portion in result { mentions(formula, opened, portion.ingredient) }
  claim result.size <= 40 * (opened.size + 1)
  claim if is_layered(opened) {
    every portion in result { is_near_true_fraction(formula, opened, portion) }
  }

  var bowl = Map<Identity, Portion>()
  pour(edit bowl, formula, whole_bowl)
  ids = opened.keys().sorted()
  for at, id in reverse ids {
    invariant filled(bowl) == whole_bowl.units and none_negative(bowl)
    invariant is_keyed(bowl)
    invariant every _, portion in bowl { mentions(formula, opened, portion.ingredient) }
    invariant bowl.size <= 40 * (ids.size - at + 1)
    invariant if is_layered(opened) {
      every done in at..ids.size { not bowl.has(:blend(ids[done])) }
    }

    invariant every wanted: Identity {
      if is_layered(opened) {
        is_poured(
          gauge_for(opened, wanted),
          measured(bowl, gauge_for(opened, wanted)),
          formula,
          whole_bowl.units,
          ids.size - at + 1,
        )
      }
    }

    spec before = bowl
    portion = bowl.swap_remove(:blend(id)) else continue
    spec emptied = bowl
    pour(edit bowl, opened.get(id) else never, portion.fraction)
    prove every wanted: Identity {
      if is_layered(opened) {
        is_poured(
          gauge_for(opened, wanted),
          measured(bowl, gauge_for(opened, wanted)),
          formula,
          whole_bowl.units,
          ids.size - at + 1,
        )
      }
    } by {
      gauge = gauge_for(opened, wanted)
      true_shares.opened_blend(opened, wanted, id)
      prove measured(emptied, gauge)
        == measured(before, gauge) - portion.fraction.units * gauge.drops_of(:blend(id))
      one_more_pour(
        gauge,
        formula,
        ids.size - at,
        measured(before, gauge),
        measured(bowl, gauge) - measured(emptied, gauge),
        opened[id],
        portion.fraction.units,
        gauge.drops_of(:blend(id)),
      )
    }
  }

  prove every key, portion in bowl {
    if is_layered(opened) { is_near_true_fraction(formula, opened, portion) }
  } by {
    measures_one_portion(bowl, opened, key)
  }

  bowl.values()
}

// Adds `fraction` of the bowl, divided by the formula's parts.
fn pour(edit bowl: Map<Identity, Portion>, formula: Formula, fraction: Fraction) {
  proved require fraction >= 0 and none_negative(bowl)
  proved require filled(bowl) + fraction.units <= whole_bowl.units
  claim filled(bowl) == filled(old bowl) + fraction.units and none_negative(bowl)
  claim if is_keyed(old bowl) { is_keyed(bowl) }
  claim every key, portion in bowl {
    (old bowl).get(key)?.ingredient == portion.ingredient or holds(formula, portion.ingredient)
  }

  claim every key: Identity {
    bowl.has(key) == ((old bowl).has(key) or has_identity(formula, key))
  }

  claim bowl.size <= (old bowl).size + formula.size
  claim every gauge: Gauge {
    is_poured(gauge, measured(bowl, gauge) - measured(old bowl, gauge), formula, fraction.units, 1)
  }

  shares = fraction.split_by_weights(formula.map(line => line.parts.units))
    else panic("a formula has parts")

  for i, line in formula {
    invariant filled(bowl) == filled(old bowl) + shares[..i].sum(share => share.units)
    invariant none_negative(bowl) and bowl.size <= (old bowl).size + i
    invariant if is_keyed(old bowl) { is_keyed(bowl) }
    invariant every key, portion in bowl {
      (old bowl).get(key)?.ingredient == portion.ingredient or holds(formula, portion.ingredient)
    }

    invariant every key: Identity {
      bowl.has(key) == ((old bowl).has(key) or has_identity(formula[..i], key))
    }

    invariant every gauge: Gauge {
      measured(bowl, gauge)
        == measured(old bowl, gauge) + measured_shares(gauge, formula[..i], shares[..i])
    }

    prove filled(bowl) + shares[i].units <= whole_bowl.units
    prove every _, portion in bowl { portion.fraction.units <= filled(bowl) }
    spec before = bowl
    empty = Portion { ingredient: line.ingredient, fraction: 0 }
    key = identity(line.ingredient)
    prove key == identity_of(line.ingredient) by { unfold identity_of(line.ingredient) }
    bowl.get_or_insert(key, empty).fraction += shares[i]
    prove every gauge: Gauge {
      measured(bowl, gauge) == measured(before, gauge) + shares[i].units * gauge.drops_of(key)
    } by {
      one_portion_grows(gauge, before, bowl, key, shares[i].units)
    }
  }

  prove every gauge: Gauge {
    is_poured(gauge, measured_shares(gauge, formula, shares), formula, fraction.units, 1)
  } by {
    fair_shares(gauge, formula, shares, fraction.units, total_parts(formula))
  }
}

pub spec fn holds(formula: Formula, ingredient: Ingredient) -> Bool {
  any line in formula { line.ingredient == ingredient }
}

// Whether this is written in the formula, or in any of the opened blends.
pub spec fn mentions(formula: Formula, opened: Map<Text, Formula>, ingredient: Ingredient) -> Bool {
  holds(formula, ingredient) or any _, lines in opened { holds(lines, ingredient) }
}

// What makes two ingredients the same thing, even if two colorists typed it differently.
pub type Identity = product(brand: Text, name: Text) | blend(Text)

pub fn identity(ingredient: Ingredient) -> Identity {
  match ingredient {
    :product(product) => :product(unicode.name_key(product.brand), unicode.name_key(product.name))
    :blend(id) => :blend(id)
  }
}

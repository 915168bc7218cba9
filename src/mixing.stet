// Turns a formula into amounts to weigh. It knows nothing of who is asking: it opens the blends
// that it's given, and treats any other as one ingredient.
part mixing_proofs

import unicode
import ../share/formulas { Formula, Ingredient, Line, Weight }
import ../share/products { Kind, Product }
import ./rounding { Amount, Fraction, Portion, whole_bowl }
import ./true_shares { Gauge, gauge_for, identity_of, is_layered, is_near_true_share, total_parts }

// `opened` has the formulas of the blends to take apart, by id. An ingredient that comes from
// several of them gets one amount.
pub fn scale(formula: Formula, opened: Map<Text, Formula>, weight: Weight) -> List<Amount> {
  claim result.sum(amount => amount.grams.units) == weight.units
  claim every amount in result { amount.grams >= 0 }
  claim every amount in result { mentions(formula, opened, amount.ingredient) }
  claim if is_layered(opened) and all_are_mentioned(formula, opened) {
    lists_each_once(formula, opened, result.map(amount => amount.ingredient))
  }

  // Rule 2. Beyond 3,000 blends, a Fraction's 15 places might not be enough.
  claim if is_layered(opened) and opened.size <= 3_000 {
    every amount in result {
      is_near_true_share(formula, opened, weight, amount.ingredient, amount.grams)
    }
  }

  claim never panics

  portions = take_apart(formula, opened)
  amounts = rounding.round(portions, weight)
  prove every amount in amounts {
    every portion in portions {
      if is_layered(opened)
          and opened.size <= 3_000
          and rounding.is_rounded(amount, portion, portions.size, weight) {
        is_near_true_share(formula, opened, weight, amount.ingredient, amount.grams)
      }
    }
  } by {
    errors_add_up(formula, opened, weight, amount, portion, portions.size)
  }

  amounts
}

// A blend holds only blends with earlier ids. So going from the latest to the earliest opens each
// one once, after all that it's inside.
fn take_apart(formula: Formula, opened: Map<Text, Formula>) -> List<Portion> {
  // Nothing is lost or gained on the way, so there's always something to divide the weight among.
  claim result.sum(portion => portion.fraction.units) == whole_bowl.units
  claim every portion in result { portion.fraction >= 0 }
  claim every portion in result { mentions(formula, opened, portion.ingredient) }
  claim if is_layered(opened) and all_are_mentioned(formula, opened) {
    lists_each_once(formula, opened, result.map(portion => portion.ingredient))
  }

  claim result.size <= 40 * (opened.size + 1)
  claim if is_layered(opened) {
    every portion in result { is_near_true_fraction(formula, opened, portion) }
  }

  var bowl = Map<Identity, Portion>()
  pour(edit bowl, formula, whole_bowl)
  ids = opened.keys().sorted()
  for at, id in reverse ids {
    invariant filled(bowl) == whole_bowl.units and none_negative(bowl) and is_keyed(bowl)
    invariant every _, portion in bowl { mentions(formula, opened, portion.ingredient) }
    invariant bowl.size <= 40 * (ids.size - at + 1)
    invariant if is_layered(opened) {
      has_none_of(bowl, ids[at..]) and keeps_shares(bowl, formula, opened, ids.size - at + 1)
    }

    invariant if is_layered(opened) and all_are_mentioned(formula, opened) {
      has_the_rest(bowl, formula, opened, ids[at..])
    }

    spec before = bowl
    proof next_is_in_bowl(bowl, formula, opened, ids, at)
    portion = bowl.swap_remove(:blend(id)) else continue
    spec emptied = bowl
    pour(edit bowl, opened.get(id) else never, portion.fraction)
    proof shares_are_kept(before, emptied, bowl, formula, opened, id, ids.size - at)
    proof keys_move_on(before, bowl, formula, opened, ids, at)
  }

  proof ends_near_true_fractions(bowl, formula, opened, ids)
  proof ends_with_each_once(bowl, formula, opened, ids)
  bowl.values()
}

// Adds `fraction` of the bowl, divided by the formula's parts.
fn pour(edit bowl: Map<Identity, Portion>, formula: Formula, fraction: Fraction) {
  proved require fraction >= 0 and none_negative(bowl)
  proved require filled(bowl) + fraction.units <= whole_bowl.units
  claim filled(bowl) == filled(old bowl) + fraction.units and none_negative(bowl)
  claim if is_keyed(old bowl) { is_keyed(bowl) }
  claim every key, portion in bowl {
    (old bowl).get(key)?.ingredient == portion.ingredient or holds(formula, portion.ingredient)
  }

  claim every key: Identity {
    bowl.has(key) == ((old bowl).has(key) or has_identity(formula, key))
  }

  claim bowl.size <= (old bowl).size + formula.size
  claim was_poured(old bowl, bowl, formula, fraction)

  shares = fraction.split_by_weights(formula.map(line => line.parts.units))
    else panic("a formula has parts")

  for i, line in formula {
    invariant filled(bowl) == filled(old bowl) + shares[..i].sum(share => share.units)
    invariant none_negative(bowl) and bowl.size <= (old bowl).size + i
    invariant if is_keyed(old bowl) { is_keyed(bowl) }
    invariant every key, portion in bowl {
      (old bowl).get(key)?.ingredient == portion.ingredient or holds(formula, portion.ingredient)
    }

    invariant every key: Identity {
      bowl.has(key) == ((old bowl).has(key) or has_identity(formula[..i], key))
    }

    invariant every gauge: Gauge {
      measured(bowl, gauge)
        == measured(old bowl, gauge) + measured_shares(gauge, formula[..i], shares[..i])
    }

    prove filled(bowl) + shares[i].units <= whole_bowl.units
    prove every _, portion in bowl { portion.fraction.units <= filled(bowl) }
    spec before = bowl
    empty = Portion { ingredient: line.ingredient, fraction: 0 }
    key = identity(line.ingredient)
    prove key == identity_of(line.ingredient) by { unfold identity_of(line.ingredient) }
    bowl.get_or_insert(key, empty).fraction += shares[i]
    prove every gauge: Gauge {
      measured(bowl, gauge) == measured(before, gauge) + shares[i].units * gauge.drops_of(key)
    } by {
      one_portion_grows(gauge, before, bowl, key, shares[i].units)
    }
  }

  prove every gauge: Gauge {
    is_poured(gauge, measured_shares(gauge, formula, shares), formula, fraction.units, 1)
  } by {
    fair_shares(gauge, formula, shares, fraction.units, total_parts(formula))
  }
}

pub spec fn holds(formula: Formula, ingredient: Ingredient) -> Bool {
  any line in formula { line.ingredient == ingredient }
}

// Whether this is written in the formula, or in any of the opened blends.
pub spec fn mentions(formula: Formula, opened: Map<Text, Formula>, ingredient: Ingredient) -> Bool {
  holds(formula, ingredient) or any _, lines in opened { holds(lines, ingredient) }
}

pub spec fn all_are_mentioned(formula: Formula, opened: Map<Text, Formula>) -> Bool {
  every id, _ in opened { mentions(formula, opened, :blend(id)) }
}

// Whether these are all the ingredients that aren't taken apart, with none of them twice.
pub spec fn lists_each_once(
  formula: Formula,
  opened: Map<Text, Formula>,
  listed: [Ingredient],
) -> Bool {
  listed.all_distinct(it => identity_of(it))
    and (every id, _ in opened { not listed.has(:blend(id)) })
    and every ingredient: Ingredient {
      if mentions(formula, opened, ingredient) {
        (ingredient is :blend(id) and opened.has(id))
          or any it in listed { identity_of(it) == identity_of(ingredient) }
      }
    }
}

// What makes two ingredients the same thing, even if two colorists typed it differently. A
// brand may sell a lightener and its developer under one name, so the kind counts too.
pub type Identity = product(brand: Text, name: Text, kind: Kind) | blend(Text)

pub fn identity(ingredient: Ingredient) -> Identity {
  match ingredient {
    :product(product) =>
      :product(unicode.name_key(product.brand), unicode.name_key(product.name), product.kind)
    :blend(id) => :blend(id)
  }
}

// The claims above go by `identity` too, so this says what it may never do: have one product
// weighed out as another.
pub proof fn different_products_stay_apart(a: Product, b: Product) {
  claim if identity(:product(a)) returns first
      and identity(:product(b)) returns second
      and first == second {
    a.kind == b.kind
      and unicode.name_key(a.brand) == unicode.name_key(b.brand)
      and unicode.name_key(a.name) == unicode.name_key(b.name)
  }
}

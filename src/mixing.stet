// Turns a formula into amounts to weigh. It knows nothing of who is asking: it opens the blends
// that it's given, and treats any other as one ingredient.
import unicode
import ../share/formulas { Formula, Grams, Ingredient, Weight }
import ../share/products { Product }
import ./rounding { Amount, Fraction, Portion, whole_bowl }

// `opened` has the formulas of the blends to take apart, by id. An ingredient that comes from
// several of them gets one amount.
pub fn scale(formula: Formula, opened: Map<Text, Formula>, weight: Weight) -> List<Amount> {
  claim result.sum(amount => amount.grams.units) == weight.units
  claim every amount in result { amount.grams >= 0 }
  claim every amount in result { mentions(formula, opened, amount.ingredient) }
  claim never panics

  rounding.round(take_apart(formula, opened), weight)
}

// A blend holds only blends with earlier ids. So going from the latest to the earliest opens each
// one once, after all that it's inside.
fn take_apart(formula: Formula, opened: Map<Text, Formula>) -> List<Portion> {
  // Nothing is lost or gained on the way, so there's always something to divide the weight among.
  claim result.sum(portion => portion.fraction.units) == whole_bowl.units
  claim every portion in result { portion.fraction >= 0 }
  claim every portion in result { mentions(formula, opened, portion.ingredient) }

  var bowl = Map<Identity, Portion>()
  pour(edit bowl, formula, whole_bowl)
  for id in opened.keys().sorted().reversed() {
    invariant filled(bowl) == whole_bowl.units and none_negative(bowl)
    invariant every _, portion in bowl { mentions(formula, opened, portion.ingredient) }

    portion = bowl.swap_remove(:blend(id)) else continue
    pour(edit bowl, opened.get(id) else never, portion.fraction)
  }

  bowl.values()
}

// Adds `fraction` of the bowl, divided by the formula's parts.
fn pour(edit bowl: Map<Identity, Portion>, formula: Formula, fraction: Fraction) {
  proved require fraction >= 0 and none_negative(bowl)
  proved require filled(bowl) + fraction.units <= whole_bowl.units
  claim filled(bowl) == filled(old bowl) + fraction.units and none_negative(bowl)
  claim every key, portion in bowl {
    (old bowl).get(key)?.ingredient == portion.ingredient or holds(formula, portion.ingredient)
  }

  shares = fraction.split_by_weights(formula.map(line => line.parts.units))
    else panic("a formula has parts")

  for i, line in formula {
    invariant filled(bowl) == filled(old bowl) + shares[..i].sum(share => share.units)
    invariant none_negative(bowl)
    invariant every key, portion in bowl {
      (old bowl).get(key)?.ingredient == portion.ingredient or holds(formula, portion.ingredient)
    }

    prove filled(bowl) + shares[i].units <= whole_bowl.units
    prove every _, portion in bowl { portion.fraction.units <= filled(bowl) }
    empty = Portion { ingredient: line.ingredient, fraction: 0 }
    bowl.get_or_insert(identity(line.ingredient), empty).fraction += shares[i]
  }
}

pub spec fn holds(formula: Formula, ingredient: Ingredient) -> Bool {
  any line in formula { line.ingredient == ingredient }
}

// Whether this is written in the formula, or in any of the opened blends.
pub spec fn mentions(formula: Formula, opened: Map<Text, Formula>, ingredient: Ingredient) -> Bool {
  holds(formula, ingredient) or any _, lines in opened { holds(lines, ingredient) }
}

spec fn filled(bowl: Map<Identity, Portion>) -> Int {
  bowl.values().sum(portion => portion.fraction.units)
}

spec fn none_negative(bowl: Map<Identity, Portion>) -> Bool {
  every _, portion in bowl { portion.fraction >= 0 }
}

// What makes two ingredients the same thing, even if two colorists typed it differently.
pub type Identity = product(brand: Text, name: Text) | blend(Text)

pub fn identity(ingredient: Ingredient) -> Identity {
  match ingredient {
    :product(product) => :product(unicode.name_key(product.brand), unicode.name_key(product.name))
    :blend(id) => :blend(id)
  }
}

// Turns a formula into amounts to weigh. It knows nothing of who is asking: it opens the blends
// that it's given, and treats any other as one ingredient.
import unicode
import ../share/formulas { Formula, Grams, Ingredient, Weight }
import ../share/products { Product }

// A fraction of the whole bowl. It's far finer than any scale, so that an amount is rounded to a
// tenth of a gram only once, however deep its blend was.
type Fraction = Decimal(15)

pub data Amount { ingredient: Ingredient, grams: Grams }

data Portion { ingredient: Ingredient, fraction: Fraction }

// `opened` has the formulas of the blends to take apart, by id. An ingredient that comes from
// several of them gets one amount.
pub fn scale(formula: Formula, opened: Map<Text, Formula>, weight: Weight) -> List<Amount> {
  claim result.sum(amount => amount.grams.units) == weight.units
  claim every amount in result { amount.grams >= 0 }

  portions = take_apart(formula, opened)
  grams = Grams(weight).split_by_weights(portions.map(portion => portion.fraction.units))
    else panic("the fractions add up to one")

  List.filled_by(portions.size, i => Amount { ingredient: portions[i].ingredient, grams: grams[i] })
}

// A blend holds only blends with earlier ids. So going from the latest to the earliest opens each
// one once, after all that it's inside.
fn take_apart(formula: Formula, opened: Map<Text, Formula>) -> List<Portion> {
  var bowl = Map<Identity, Portion>()
  pour(edit bowl, formula, 1)
  for id in opened.keys().sorted().reversed() {
    portion = bowl.swap_remove(:blend(id)) else continue
    pour(edit bowl, opened.get(id) else never, portion.fraction)
  }

  bowl.values()
}

// Adds `fraction` of the bowl, divided by the formula's parts.
fn pour(edit bowl: Map<Identity, Portion>, formula: Formula, fraction: Fraction) {
  shares = fraction.split_by_weights(formula.map(line => line.parts.units))
    else panic("a formula has parts")

  for i, line in formula {
    empty = Portion { ingredient: line.ingredient, fraction: 0 }
    bowl.get_or_insert(identity(line.ingredient), empty).fraction += shares[i]
  }
}

// What makes two ingredients the same thing, even if two colorists typed it differently.
pub type Identity = product(brand: Text, name: Text) | blend(Text)

pub fn identity(ingredient: Ingredient) -> Identity {
  match ingredient {
    :product(product) => :product(unicode.name_key(product.brand), unicode.name_key(product.name))
    :blend(id) => :blend(id)
  }
}

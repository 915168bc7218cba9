import ../share/formulas { Parts }
import ./testing/samples { product }

type Counts = List<Parts> where it.size >= 1

test "the spare tenths go where the library would put them, even in a tie" (
  counts: Counts,
  weight: Weight,
) {
  fractions = whole_bowl.split_by_weights(counts.map(parts => parts.units)) else never
  portions = List.filled_by(fractions.size, i => Portion {
    ingredient: product("{i}", 1).ingredient,
    fraction: fractions[i],
  })

  expected = Grams(weight).split_by_weights(fractions.map(fraction => fraction.units)) else never
  amounts = round(portions, weight)
  expect amounts.size == portions.size
  for i, portion in portions {
    expect amounts.has(Amount { ingredient: portion.ingredient, grams: expected[i] })
  }
}

// Hands out the spare tenths one at a time, each to the bowl that lost most, or on a tie to the
// earlier.
fn by_hand(total: Int, mixed: [Int]) -> List<Int> {
  var tenths = mixed.map(it => total * it / mixed.sum())
  var lost = mixed.map(it => total * it % mixed.sum())
  while tenths.sum() < total {
    earliest = lost.find(lost.max() else never) else never
    tenths[earliest] += 1
    lost[earliest] = -1
  }

  tenths
}

fn expect_as_by_hand(total: Int, mixed: [Weight]) {
  tenths = by_hand(total, mixed.map(weight => weight.units))
  if tenths.find_where(it => it == 0 or it > 50_000) is some(first) {
    expect divide(Grams.units(total), mixed) fails misfit and misfit.at == first
  } else {
    expect divide(Grams.units(total), mixed).map(weight => weight.units) == tenths
  }
}

type Count = Int where 2 <= it <= 8
type Tenths = Int where 0 <= it <= 410_000

test "a whole weight is divided as it would be by hand" (
  total: Tenths,
  mixed: [Weight; 8],
  count: Count,
) {
  expect_as_by_hand(total, mixed[..count])
}

// Ties are common among so few.
type Few = Int where 1 <= it <= 4

test "ties and small weights are divided as they would be by hand" (mixed: [Few; 8], count: Count) {
  for total in 0..60 {
    expect_as_by_hand(total, mixed[..count].map(it => Weight.units(it * 100)))
  }
}

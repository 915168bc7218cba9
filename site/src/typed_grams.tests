test "a weight reads as itself, however it's usually written" (weight: Weight) {
  (whole, tenth) = (weight.units / 10, weight.units % 10)
  for digits in ["{whole}", whole.with_commas()] {
    expect read_weight("{digits}.{tenth}") == weight
    expect read_weight(" {digits}.{tenth}0 ") == weight
    if tenth == 0 { expect read_weight(digits) == weight }
  }

  expect read_weight("{whole},{tenth}") == weight
}

test "a whole visit's weight reads as itself too, up to that of eight full bowls" (
  bowls: [Weight; 8],
) {
  grams = Grams.units(bowls.sum(weight => weight.units))
  expect read_grams("{(grams.units / 10).with_commas()}.{grams.units % 10}") == grams
  expect read_grams("{grams.units / 10},{grams.units % 10}") == grams
}

expect read_grams("10,000") == 10_000
  and read_grams("10.000") is none
  and read_weight("10,000") is none

type Digit = Int where 0 <= it <= 9

test "a mark before three digits is never taken for a decimal point" (first: Digit, second: Digit) {
  for mark in [",", "."] {
    if read_weight("{first}{mark}{second}00") is some(weight) {
      expect mark == "," and first > 0 and weight.units == (first * 1_000 + second * 100) * 10
    }
  }
}

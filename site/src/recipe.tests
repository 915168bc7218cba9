test "a weight reads as itself, however it's usually written" (weight: Weight) {
  (whole, tenth) = (weight.units / 10, weight.units % 10)
  for digits in ["{whole}", whole.with_commas()] {
    expect read_weight("{digits}.{tenth}") == weight
    expect read_weight(" {digits}.{tenth}0 ") == weight
    if tenth == 0 { expect read_weight(digits) == weight }
  }

  expect read_weight("{whole},{tenth}") == weight
}

type Digit = Int where 0 <= it <= 9

test "a mark before three digits is never taken for a decimal point" (first: Digit, second: Digit) {
  for mark in [",", "."] {
    if read_weight("{first}{mark}{second}00") is some(weight) {
      expect mark == "," and first > 0 and weight.units == (first * 1_000 + second * 100) * 10
    }
  }
}

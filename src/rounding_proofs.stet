// Why the rounded amounts add up, and why each stays near its share.
part of rounding

proof fn lost_adds_up(rounded: [RoundedDown], weight: Weight) {
  require every it in rounded { is_rounded_down(it, weight) }
  claim rounded.sum(it => it.tenths) * whole_bowl.units + rounded.sum(it => it.lost)
    == rounded.sum(it => it.portion.fraction.units) * weight.units

  if rounded.size > 0 { lost_adds_up(rounded[..rounded.size - 1], weight) }
}

// An amount that gets a spare tenth had lost a fair part of one, and any other had kept a fair
// part.
proof fn spares_go_to_big_losses(rounded: [RoundedDown], spare: Int, at: Int) {
  spec (tenth, count) = (whole_bowl.units, rounded.size)

  require 0 <= at < count, 0 <= spare, rounded.sum(it => it.lost) == spare * tenth
  require every it in rounded { 0 <= it.lost < tenth }
  require is_most_lost_first(rounded)

  claim if at < spare {
    rounded[at].lost * count >= tenth
  } else {
    rounded[at].lost * count <= (count - 1) * tenth
  }

  lost = rounded[at].lost
  if at < spare {
    sum_bounds(rounded[..at], it => it.lost, 0, tenth)
    sum_bounds(rounded[at..], it => it.lost, 0, lost)
    prove lost * (count - at) >= tenth
  } else {
    sum_bounds(rounded[..at + 1], it => it.lost, lost, tenth)
    sum_bounds(rounded[at + 1..], it => it.lost, 0, tenth)
    prove lost * (at + 1) <= at * tenth
    prove (tenth - lost) * (at + 1) >= tenth
    prove (tenth - lost) * count >= tenth
  }
}

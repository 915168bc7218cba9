// Why scaling keeps rule 2. Taking a blend apart doesn't change how much of any ingredient is in
// the bowl, apart from less than one unit of a Fraction for each line that's poured.
part of mixing

spec fn filled(bowl: Map<Identity, Portion>) -> Int {
  bowl.values().sum(portion => portion.fraction.units)
}

spec fn none_negative(bowl: Map<Identity, Portion>) -> Bool {
  every _, portion in bowl { portion.fraction >= 0 }
}

spec fn is_keyed(bowl: Map<Identity, Portion>) -> Bool {
  every key, portion in bowl { key == identity_of(portion.ingredient) }
}

spec fn has_identity(lines: [Line], key: Identity) -> Bool {
  any line in lines { identity_of(line.ingredient) == key }
}

spec fn has_none_of(bowl: Map<Identity, Portion>, done: [Text]) -> Bool {
  every id in done { not bowl.has(:blend(id)) }
}

spec fn has_the_rest(
  bowl: Map<Identity, Portion>,
  formula: Formula,
  opened: Map<Text, Formula>,
  done: [Text],
) -> Bool {
  is_in_bowl(formula, bowl, done) and every id, lines in opened {
    if done.has(id) { is_in_bowl(lines, bowl, done) }
  }
}

spec fn are_in_order(opened: Map<Text, Formula>, ids: [Text]) -> Bool {
  (every id: Text { ids.has(id) == opened.has(id) }) and every j in 0..ids.size {
    every i in 0..j { ids[i] < ids[j] }
  }
}

spec fn keeps_shares(
  bowl: Map<Identity, Portion>,
  formula: Formula,
  opened: Map<Text, Formula>,
  pours: Int,
) -> Bool {
  every wanted: Identity {
    is_poured(
      gauge_for(opened, wanted),
      measured(bowl, gauge_for(opened, wanted)),
      formula,
      whole_bowl.units,
      pours,
    )
  }
}

spec fn was_poured(
  before: Map<Identity, Portion>,
  after: Map<Identity, Portion>,
  formula: Formula,
  fraction: Fraction,
) -> Bool {
  every gauge: Gauge {
    is_poured(gauge, measured(after, gauge) - measured(before, gauge), formula, fraction.units, 1)
  }
}

// Whether each line is in the bowl, unless it's one of the blends that have been taken apart.
spec fn is_in_bowl(lines: Formula, bowl: Map<Identity, Portion>, done: [Text]) -> Bool {
  every line in lines {
    bowl.has(identity_of(line.ingredient)) or (line.ingredient is :blend(id) and done.has(id))
  }
}

// The drops of the gauge's ingredient in the bowl, counting those in blends that are still whole.
spec fn measured(bowl: Map<Identity, Portion>, gauge: Gauge) -> Int {
  bowl.entry_list().sum(entry => entry.value.fraction.units * gauge.drops_of(entry.key))
}

spec fn measured_shares(gauge: Gauge, lines: [Line], shares: [Fraction]) -> Int {
  require shares.size == lines.size

  line = lines.last() else return 0
  last = lines.size - 1
  measured_shares(gauge, lines[..last], shares[..last])
    + shares[last].units * gauge.drops_of(identity_of(line.ingredient))
}

// Whether `drops` is what there is in `units` of the formula, give or take this many pours' errors.
spec fn is_poured(gauge: Gauge, drops: Int, formula: Formula, units: Int, pours: Int) -> Bool {
  error = drops * total_parts(formula) - units * gauge.drops_in(formula)
  error.abs() <= 40 * pours * gauge.drops() * total_parts(formula)
}

spec fn is_near_true_fraction(
  formula: Formula,
  opened: Map<Text, Formula>,
  portion: Portion,
) -> Bool {
  gauge = gauge_for(opened, identity_of(portion.ingredient))
  is_poured(
    gauge,
    portion.fraction.units * gauge.drops(),
    formula,
    whole_bowl.units,
    opened.size + 1,
  )
}

proof fn one_portion_grows(
  gauge: Gauge,
  before: Map<Identity, Portion>,
  after: Map<Identity, Portion>,
  key: Identity,
  units: Int,
) {
  require after.has(key),
    after[key].fraction.units == (before.get(key)?.fraction.units else 0) + units
  require identical(after.entry_list(), map_with_entry(before.entry_list(), key, after[key]))
  claim measured(after, gauge) == measured(before, gauge) + units * gauge.drops_of(key)

  map_sum_with(
    before.entry_list(),
    key,
    after[key],
    entry => entry.value.fraction.units * gauge.drops_of(entry.key),
  )
}

proof fn fair_shares(gauge: Gauge, lines: [Line], shares: [Fraction], units: Int, parts: Int) {
  require shares.size == lines.size, parts > 0
  require every i, line in lines {
    (shares[i].units * parts - units * line.parts.units).abs() <= parts
  }

  claim (measured_shares(gauge, lines, shares) * parts - units * gauge.drops_in(lines)).abs()
    <= lines.size * gauge.drops() * parts

  if lines.last() is some(line) {
    last = lines.size - 1
    source = identity_of(line.ingredient)
    fair_shares(gauge, lines[..last], shares[..last], units, parts)
    true_shares.at_most_all_of(gauge, source)
    product_is_within(
      shares[last].units * parts - units * line.parts.units,
      parts,
      gauge.drops_of(source),
      gauge.drops(),
    )
  }
}

proof fn product_is_within(error: Int, limit: Int, factor: Int, most: Int) {
  require error.abs() <= limit, 0 <= factor <= most
  claim (error * factor).abs() <= limit * most
}

// `units` of a blend leave the bowl, and its `lines` go in, which adds `added` drops.
proof fn one_more_pour(
  gauge: Gauge,
  formula: Formula,
  pours: Int,
  drops: Int,
  added: Int,
  lines: Formula,
  units: Int,
  in_blend: Int,
) {
  require is_poured(gauge, drops, formula, whole_bowl.units, pours),
    is_poured(gauge, added, lines, units, 1)
  require in_blend * total_parts(lines) == gauge.drops_in(lines)
  claim is_poured(gauge, drops - units * in_blend + added, formula, whole_bowl.units, pours + 1)

  error = added - units * in_blend
  prove (error * total_parts(lines)).abs() <= 40 * gauge.drops() * total_parts(lines)
  prove error.abs() <= 40 * gauge.drops()
  product_is_within(error, 40 * gauge.drops(), total_parts(formula), total_parts(formula))
}

// Once no opened blend is left in the bowl, an ingredient is only in its own portion.
proof fn measures_one_portion(
  bowl: Map<Identity, Portion>,
  opened: Map<Text, Formula>,
  wanted: Identity,
) {
  spec gauge = gauge_for(opened, wanted)

  require bowl.has(wanted), every id, _ in opened { not bowl.has(:blend(id)) }

  claim measured(bowl, gauge) == bowl[wanted].fraction.units * gauge.drops()

  prove every key, _ in bowl {
    gauge.drops_of(key) == if key == wanted { gauge.drops() } else { 0 }
  } by {
    true_shares.whole_ingredient(opened, wanted, key)
  }

  map_sum_without(
    bowl.entry_list(),
    wanted,
    entry => entry.value.fraction.units * gauge.drops_of(entry.key),
  )
}

// Rounding leaves 1 / `count` of a tenth to spare, and all the pours' errors come to less than
// that.
proof fn errors_add_up(
  formula: Formula,
  opened: Map<Text, Formula>,
  weight: Weight,
  amount: Amount,
  portion: Portion,
  count: Int,
) {
  require opened.size <= 3_000, 1 <= count <= 40 * (opened.size + 1)
  require is_near_true_fraction(formula, opened, portion),
    rounding.is_rounded(amount, portion, count, weight)
  claim is_near_true_share(formula, opened, weight, amount.ingredient, amount.grams)

  gauge = gauge_for(opened, identity_of(portion.ingredient))
  all = gauge.drops() * total_parts(formula)
  from_rounding = amount.grams.units * whole_bowl.units - portion.fraction.units * weight.units
  from_pouring = portion.fraction.units * all - whole_bowl.units * gauge.drops_in(formula)
  prove all > 0
  prove from_rounding.abs() <= whole_bowl.units - 8_000_000_000
  prove from_pouring.abs() <= 120_040 * all
  product_is_within(from_rounding, whole_bowl.units - 8_000_000_000, all, all)
  product_is_within(from_pouring, 120_040 * all, weight.units, 50_000)
}

proof fn next_is_in_bowl(
  bowl: Map<Identity, Portion>,
  formula: Formula,
  opened: Map<Text, Formula>,
  ids: List<Text>,
  at: Int,
) {
  require 0 <= at < ids.size, are_in_order(opened, ids)
  claim if is_layered(opened)
      and all_are_mentioned(formula, opened)
      and has_the_rest(bowl, formula, opened, ids[at + 1..]) {
    bowl.has(:blend(ids[at]))
  }

  prove not ids[at + 1..].has(ids[at]) and opened.has(ids[at])
  prove every id, lines in opened {
    if is_layered(opened) and holds(lines, :blend(ids[at])) {
      ids[at] < id and ids[at + 1..].has(id)
    }
  }
}

proof fn keys_move_on(
  before: Map<Identity, Portion>,
  after: Map<Identity, Portion>,
  formula: Formula,
  opened: Map<Text, Formula>,
  ids: List<Text>,
  at: Int,
) {
  require 0 <= at < ids.size, are_in_order(opened, ids), opened.has(ids[at])
  require every key: Identity {
    after.has(key)
      == ((before.has(key) and key != :blend(ids[at])) or has_identity(opened[ids[at]], key))
  }

  claim if is_layered(opened) and has_none_of(before, ids[at + 1..]) {
    has_none_of(after, ids[at..])
  }

  claim if has_the_rest(before, formula, opened, ids[at + 1..]) {
    has_the_rest(after, formula, opened, ids[at..])
  }

  prove every id: Text {
    ids[at..].has(id) == (id == ids[at] or ids[at + 1..].has(id))
  }

  prove every lines: Formula {
    if is_in_bowl(lines, before, ids[at + 1..]) { is_in_bowl(lines, after, ids[at..]) }
  }

  prove is_in_bowl(opened[ids[at]], after, ids[at..])
}

proof fn shares_are_kept(
  before: Map<Identity, Portion>,
  emptied: Map<Identity, Portion>,
  after: Map<Identity, Portion>,
  formula: Formula,
  opened: Map<Text, Formula>,
  id: Text,
  pours: Int,
) {
  require opened.has(id), before.has(:blend(id))
  require was_poured(emptied, after, opened[id], before[:blend(id)].fraction)
  require every gauge: Gauge {
    measured(emptied, gauge)
      == measured(before, gauge) - before[:blend(id)].fraction.units * gauge.drops_of(:blend(id))
  }

  claim if is_layered(opened) and keeps_shares(before, formula, opened, pours) {
    keeps_shares(after, formula, opened, pours + 1)
  }

  if is_layered(opened) and keeps_shares(before, formula, opened, pours) {
    prove every wanted: Identity {
      is_poured(
        gauge_for(opened, wanted),
        measured(after, gauge_for(opened, wanted)),
        formula,
        whole_bowl.units,
        pours + 1,
      )
    } by {
      gauge = gauge_for(opened, wanted)
      true_shares.opened_blend(opened, wanted, id)
      one_more_pour(
        gauge,
        formula,
        pours,
        measured(before, gauge),
        measured(after, gauge) - measured(emptied, gauge),
        opened[id],
        before[:blend(id)].fraction.units,
        gauge.drops_of(:blend(id)),
      )
    }
  }
}

proof fn ends_near_true_fractions(
  bowl: Map<Identity, Portion>,
  formula: Formula,
  opened: Map<Text, Formula>,
  ids: List<Text>,
) {
  require are_in_order(opened, ids), is_keyed(bowl)
  claim if has_none_of(bowl, ids) and keeps_shares(bowl, formula, opened, opened.size + 1) {
    every _, portion in bowl { is_near_true_fraction(formula, opened, portion) }
  }

  if has_none_of(bowl, ids) and keeps_shares(bowl, formula, opened, opened.size + 1) {
    prove every key, portion in bowl { is_near_true_fraction(formula, opened, portion) } by {
      measures_one_portion(bowl, opened, key)
    }
  }
}

proof fn ends_with_each_once(
  bowl: Map<Identity, Portion>,
  formula: Formula,
  opened: Map<Text, Formula>,
  ids: List<Text>,
) {
  spec listed = bowl.values().map(portion => portion.ingredient)

  require are_in_order(opened, ids), is_keyed(bowl)

  claim if has_none_of(bowl, ids) and has_the_rest(bowl, formula, opened, ids) {
    lists_each_once(formula, opened, listed)
  }

  prove listed.size == bowl.size
  prove every i in 0..listed.size { identity_of(listed[i]) == bowl.entry_list()[i].key }
  prove listed.all_distinct(it => identity_of(it))
  prove every key: Identity {
    bowl.has(key) == any it in listed { identity_of(it) == key }
  }
}

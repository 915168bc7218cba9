// Why counting drops gives the true share, and why no source has more drops than the whole.
part of true_shares

// These two say all that it means, without the recursion. A product or a premix is all itself, and
// an opened blend is the sum of its lines, each in proportion to its parts.
pub proof fn whole_ingredient(opened: Map<Text, Formula>, wanted: Identity, source: Identity) {
  spec gauge = gauge_for(opened, wanted)

  require not (source is :blend(id) and opened.has(id))

  claim gauge.drops_of(source) == if source == wanted { gauge.drops() } else { 0 }

  stays_whole(gauge, source)
}

pub proof fn opened_blend(opened: Map<Text, Formula>, wanted: Identity, id: Text) {
  spec gauge = gauge_for(opened, wanted)

  require is_layered(opened), opened.has(id)

  claim gauge.drops_of(:blend(id)) * total_parts(opened[id]) == gauge.drops_in(opened[id])

  is_sum_of_lines(gauge, id)
}

proof fn stays_whole(gauge: Gauge, source: Identity) {
  require not (source is :blend(id) and gauge.opened.has(id))
  decreases gauge.ids.size
  claim gauge.drops_of(source) == if source == gauge.wanted { gauge.drops() } else { 0 }

  if gauge.ids.size > 0 { stays_whole(gauge.earlier(), source) }
}

proof fn is_sum_of_lines(gauge: Gauge, id: Text) {
  require is_layered(gauge.opened), gauge.ids.has(id), gauge.opened.has(id)
  require every j in 0..gauge.ids.size {
    every i in 0..j { gauge.ids[i] < gauge.ids[j] }
  }

  decreases gauge.ids.size
  claim gauge.drops_of(:blend(id)) * total_parts(gauge.opened[id])
    == gauge.drops_in(gauge.opened[id])

  finer_drops(gauge, gauge.opened[id])
  if gauge.ids.last() != id { is_sum_of_lines(gauge.earlier(), id) }
}

proof fn finer_drops(gauge: Gauge, lines: [Line]) {
  require gauge.ids.size > 0
  require every line in lines {
    not (line.ingredient is :blend(id) and gauge.ids.last() == id)
  }

  decreases lines.size
  claim gauge.drops_in(lines)
    == (if gauge.opened.get(gauge.ids[gauge.ids.size - 1]) is some(latest) {
      total_parts(latest)
    } else {
      1
    }) * gauge.earlier().drops_in(lines)

  if lines.size > 0 { finer_drops(gauge, lines[..lines.size - 1]) }
}

pub proof fn at_most_all_of(gauge: Gauge, source: Identity) {
  decreases (gauge.ids.size, 0)
  claim 0 <= gauge.drops_of(source) <= gauge.drops()

  if gauge.ids.last() is some(latest) {
    at_most_all_of(gauge.earlier(), source)
    if gauge.opened.get(latest) is some(lines) { at_most_all_in(gauge.earlier(), lines) }
  }
}

proof fn at_most_all_in(gauge: Gauge, lines: [Line]) {
  decreases (gauge.ids.size, lines.size + 1)
  claim 0 <= gauge.drops_in(lines) <= total_parts(lines) * gauge.drops()

  if lines.last() is some(line) {
    at_most_all_of(gauge, identity_of(line.ingredient))
    at_most_all_in(gauge, lines[..lines.size - 1])
  }
}

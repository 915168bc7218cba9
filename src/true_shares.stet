// An ingredient's true share of a formula, as an exact fraction. Only claims use this. Proofs have
// just whole numbers, so each source is taken to be so many drops that nothing is ever left over.
import ../share/formulas { Formula, Grams, Ingredient, Line, Weight }
import ./mixing { Identity, identity }

// Whether `grams` is less than a tenth of a gram from this ingredient's true share of the weight.
pub spec fn is_near_true_share(
  formula: Formula,
  opened: Map<Text, Formula>,
  weight: Weight,
  ingredient: Ingredient,
  grams: Grams,
) -> Bool {
  gauge = gauge_for(opened, identity_of(ingredient))
  (wanted, all) = (gauge.drops_in(formula), gauge.drops() * total_parts(formula))
  (grams.units - 1) * all < weight.units * wanted < (grams.units + 1) * all
}

// Whether each blend holds only blends with earlier ids.
pub spec fn is_layered(opened: Map<Text, Formula>) -> Bool {
  every id, lines in opened {
    every line in lines {
      if line.ingredient is :blend(inner) { inner < id }
    }
  }
}

pub spec fn total_parts(lines: [Line]) -> Int { lines.sum(line => line.parts.units) }

// Measures how much of the `wanted` ingredient there is in things, once the blends in `ids` have
// been taken apart.
pub spec data Gauge { opened: Map<Text, Formula>, ids: [Text], wanted: Identity }

pub spec fn gauge_for(opened: Map<Text, Formula>, wanted: Identity) -> Gauge {
  Gauge { opened, ids: opened.keys().sorted(), wanted }
}

// The number of drops in one part of anything.
pub spec fn Gauge.drops(self) -> Int {
  opaque

  decreases @ids.size
  claim result > 0

  latest = @ids.last() else return 1
  lines = @opened.get(latest) else return @earlier().drops()
  total_parts(lines) * @earlier().drops()
}

// How many of the drops in one part of `source` are the wanted ingredient.
pub spec fn Gauge.drops_of(self, source: Identity) -> Int {
  opaque

  decreases (@ids.size, 0)

  latest = @ids.last() else return if source == @wanted { 1 } else { 0 }
  lines = @opened.get(latest) else return @earlier().drops_of(source)
  if source is :blend(id) and id == latest { return @earlier().drops_in(lines) }
  total_parts(lines) * @earlier().drops_of(source)
}

// The same, for all the parts in these lines.
pub spec fn Gauge.drops_in(self, lines: [Line]) -> Int {
  decreases (@ids.size, lines.size + 1)

  line = lines.last() else return 0
  @drops_in(lines[..lines.size - 1]) + line.parts.units * @drops_of(identity_of(line.ingredient))
}

spec fn Gauge.earlier(self) -> Gauge {
  require @ids.size > 0

  Gauge { ..self, ids: @ids[..@ids.size - 1] }
}

// ## Why that's the true share

// These two say all that it means, without the recursion. A product or a premix is all itself, and
// an opened blend is the sum of its lines, each in proportion to its parts.
pub proof fn whole_ingredient(opened: Map<Text, Formula>, wanted: Identity, source: Identity) {
  spec gauge = gauge_for(opened, wanted)

  require not (source is :blend(id) and opened.has(id))

  claim gauge.drops_of(source) == if source == wanted { gauge.drops() } else { 0 }

  stays_whole(gauge, source)
}

pub proof fn opened_blend(opened: Map<Text, Formula>, wanted: Identity, id: Text) {
  spec gauge = gauge_for(opened, wanted)

  require is_layered(opened), opened.has(id)

  claim gauge.drops_of(:blend(id)) * total_parts(opened[id]) == gauge.drops_in(opened[id])

  is_sum_of_lines(gauge, id)
}

proof fn stays_whole(gauge: Gauge, source: Identity) {
  require not (source is :blend(id) and gauge.opened.has(id))
  decreases gauge.ids.size
  claim gauge.drops_of(source) == if source == gauge.wanted { gauge.drops() } else { 0 }

  if gauge.ids.size > 0 { stays_whole(gauge.earlier(), source) }
}

proof fn is_sum_of_lines(gauge: Gauge, id: Text) {
  require is_layered(gauge.opened), gauge.ids.has(id), gauge.opened.has(id)
  require every j in 0..gauge.ids.size {
    every i in 0..j { gauge.ids[i] < gauge.ids[j] }
  }

  decreases gauge.ids.size
  claim gauge.drops_of(:blend(id)) * total_parts(gauge.opened[id])
    == gauge.drops_in(gauge.opened[id])

  finer_drops(gauge, gauge.opened[id])
  if gauge.ids.last() != id { is_sum_of_lines(gauge.earlier(), id) }
}

proof fn finer_drops(gauge: Gauge, lines: [Line]) {
  require gauge.ids.size > 0
  require every line in lines {
    not (line.ingredient is :blend(id) and gauge.ids.last() == id)
  }

  decreases lines.size
  claim gauge.drops_in(lines)
    == (if gauge.opened.get(gauge.ids[gauge.ids.size - 1]) is some(latest) {
      total_parts(latest)
    } else {
      1
    }) * gauge.earlier().drops_in(lines)

  if lines.size > 0 { finer_drops(gauge, lines[..lines.size - 1]) }
}

pub proof fn at_most_all_of(gauge: Gauge, source: Identity) {
  decreases (gauge.ids.size, 0)
  claim 0 <= gauge.drops_of(source) <= gauge.drops()

  if gauge.ids.last() is some(latest) {
    at_most_all_of(gauge.earlier(), source)
    if gauge.opened.get(latest) is some(lines) { at_most_all_in(gauge.earlier(), lines) }
  }
}

proof fn at_most_all_in(gauge: Gauge, lines: [Line]) {
  decreases (gauge.ids.size, lines.size + 1)
  claim 0 <= gauge.drops_in(lines) <= total_parts(lines) * gauge.drops()

  if lines.last() is some(line) {
    at_most_all_of(gauge, identity_of(line.ingredient))
    at_most_all_in(gauge, lines[..lines.size - 1])
  }
}

// This is `identity`, but a proof knows that it returns, even inside a recursion.
pub spec fn identity_of(ingredient: Ingredient) -> Identity {
  opaque

  claim if ingredient is :blend(id) { result == :blend(id) } else { result is :product(_, _, _) }

  if ingredient is :blend(id) { return :blend(id) }
  if identity(ingredient) returns _ and identity(ingredient) is :product(brand, name, kind) {
    :product(brand, name, kind)
  } else {
    :product("", "", :color)
  }
}

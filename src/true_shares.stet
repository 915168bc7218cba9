// An ingredient's true share of a formula, as an exact fraction. Only claims use this. Proofs have
// just whole numbers, so each source is taken to be so many drops that nothing is ever left over.
part true_shares_proofs

import ../share/formulas { Formula, Grams, Ingredient, Line, Weight }
import ./mixing { Identity, identity }

// Whether `grams` is less than a tenth of a gram from this ingredient's true share of the weight.
pub spec fn is_near_true_share(
  formula: Formula,
  opened: Map<Text, Formula>,
  weight: Weight,
  ingredient: Ingredient,
  grams: Grams,
) -> Bool {
  gauge = gauge_for(opened, identity_of(ingredient))
  (wanted, all) = (gauge.drops_in(formula), gauge.drops() * total_parts(formula))
  (grams.units - 1) * all < weight.units * wanted < (grams.units + 1) * all
}

// Whether each blend holds only blends with earlier ids.
pub spec fn is_layered(opened: Map<Text, Formula>) -> Bool {
  every id, lines in opened {
    every line in lines {
      if line.ingredient is :blend(inner) { inner < id }
    }
  }
}

pub spec fn total_parts(lines: [Line]) -> Int { lines.sum(line => line.parts.units) }

// Measures how much of the `wanted` ingredient there is in things, once the blends in `ids` have
// been taken apart.
pub spec data Gauge { opened: Map<Text, Formula>, ids: [Text], wanted: Identity }

pub spec fn gauge_for(opened: Map<Text, Formula>, wanted: Identity) -> Gauge {
  Gauge { opened, ids: opened.keys().sorted(), wanted }
}

// The number of drops in one part of anything.
pub spec fn Gauge.drops(self) -> Int {
  opaque

  decreases @ids.size
  claim result > 0

  latest = @ids.last() else return 1
  lines = @opened.get(latest) else return @earlier().drops()
  total_parts(lines) * @earlier().drops()
}

// How many of the drops in one part of `source` are the wanted ingredient.
pub spec fn Gauge.drops_of(self, source: Identity) -> Int {
  opaque

  decreases (@ids.size, 0)

  latest = @ids.last() else return if source == @wanted { 1 } else { 0 }
  lines = @opened.get(latest) else return @earlier().drops_of(source)
  if source is :blend(id) and id == latest { return @earlier().drops_in(lines) }
  total_parts(lines) * @earlier().drops_of(source)
}

// The same, for all the parts in these lines.
pub spec fn Gauge.drops_in(self, lines: [Line]) -> Int {
  decreases (@ids.size, lines.size + 1)

  line = lines.last() else return 0
  @drops_in(lines[..lines.size - 1]) + line.parts.units * @drops_of(identity_of(line.ingredient))
}

spec fn Gauge.earlier(self) -> Gauge {
  require @ids.size > 0

  Gauge { ..self, ids: @ids[..@ids.size - 1] }
}

// This is `identity`, but a proof knows that it returns, even inside a recursion.
pub spec fn identity_of(ingredient: Ingredient) -> Identity {
  opaque

  claim if ingredient is :blend(id) { result == :blend(id) } else { result is :product(_, _, _) }

  if ingredient is :blend(id) { return :blend(id) }
  if identity(ingredient) returns _ and identity(ingredient) is :product(brand, name, kind) {
    :product(brand, name, kind)
  } else {
    :product("", "", :color)
  }
}

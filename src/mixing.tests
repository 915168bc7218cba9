import ../share/formulas { Line, Parts }
import ../share/products { Kind, Swatch }
import ./testing/samples { blend, product }

fn name_of(ingredient: Ingredient) -> Text {
  match ingredient {
    :product(found) => found.name
    :blend(id) => "premix {id}"
  }
}

fn scaled(formula: Formula, weight: Weight, opened: [(Text, Formula)] = []) -> List<Text> {
  amounts = scale(formula, Map.of(opened, entry => entry), weight)
  amounts.map(amount => "{name_of(amount.ingredient)} {amount.grams}").sorted()
}

test "the tenth that's left over goes to whichever amount lost most to rounding" {
  expect scaled([product("a", 1), product("b", 1), product("c", 1)], 100)
    == ["a 33.4", "b 33.3", "c 33.3"]
  expect scaled([product("a", 1), product("b", 2)], 100) == ["a 33.3", "b 66.7"]
}

test "the smallest weight and the largest both add up" {
  lopsided: Formula = [product("a", 0.1), product("b", 5_000)]
  expect scaled(lopsided, 0.1) == ["a 0.0", "b 0.1"]
  expect scaled(lopsided, 5_000) == ["a 0.1", "b 4999.9"]
}

test "a blend is taken apart only if it's opened" {
  formula: Formula = [blend("2", 1), product("c", 1)]
  outer: Formula = [blend("1", 1), product("b", 3)]
  inner: Formula = [product("a", 7)]
  expect scaled(formula, 80) == ["c 40.0", "premix 2 40.0"]
  expect scaled(formula, 80, [("2", outer)]) == ["b 30.0", "c 40.0", "premix 1 10.0"]
  expect scaled(formula, 80, [("1", inner), ("2", outer)]) == ["a 10.0", "b 30.0", "c 40.0"]
}

test "a product that comes from several blends is added up first, and rounded once" {
  thirds: Formula = [product("A ", 1), product("b", 1), product("c", 1)]
  formula: Formula = [product("a", 1), blend("1", 1), blend("2", 1)]
  expect scaled(formula, 0.9, [("1", thirds), ("2", thirds)]) == ["a 0.5", "b 0.2", "c 0.2"]
}

test "blends that are nested 200 deep, each holding the two before it, take no time" {
  var opened = Map<Text, Formula>()
  for n in 0..2 { opened[n.zero_pad(3)] = [product("a", 1), product("b", 3)] }
  for n in 2..200 {
    opened[n.zero_pad(3)] = [blend((n - 1).zero_pad(3), 1), blend((n - 2).zero_pad(3), 2)]
  }

  expect scale([blend("199", 1)], opened, 100).map(amount => amount.grams).sorted() == [25, 75]
}

// ## Against a plain model

type Drawn = Int where 0 <= it <= 6
data DrawnBlend { is_open: Bool, first: Parts, lines: List<(Drawn, Variety, Parts)> }

// How products with one name can differ.
data Variety { kind: Kind, has_brand: Bool, in_capitals: Bool, swatch: Swatch }

fn drawn_product(choice: Drawn, variety: Variety) -> Product {
  Variety { kind, has_brand, in_capitals, swatch } = variety
  (shade, brand) = if in_capitals { ("SHADE", "LUMO") } else { ("Shade", "Lumo") }
  Product { name: "{shade} {choice}", brand: if has_brand { brand } else { "" }, kind, swatch }
}

// What a colorist would take from her shelf. Capitals and the swatch make no difference to that.
fn container_of(ingredient: Ingredient) -> Text {
  :product(it) = ingredient else return name_of(ingredient)
  "{it.title().lower_ascii()}, {it.kind.name}"
}

// Each line is one of the earlier blends, or else a product.
fn formula_of(drawn: DrawnBlend, earlier: Int) -> Formula {
  var lines: List<Line> = [product("base", drawn.first)]
  for (choice, variety, parts) in drawn.lines {
    bought = Line { ingredient: :product(drawn_product(choice, variety)), parts }
    line = if choice < earlier { blend("{choice}", parts) } else { bought }
    if lines.size < 40 and lines.all(other => other.ingredient != line.ingredient) {
      lines.push(line)
    }
  }

  lines
}

// Follows every path to each ingredient, and rounds nothing.
fn add_exact(
  edit exact: Map<Text, F64>,
  formula: Formula,
  opened: Map<Text, Formula>,
  tenths: F64,
) {
  whole = F64(formula.sum(line => line.parts.units))
  for line in formula {
    share = tenths * F64(line.parts.units) / whole
    if line.ingredient is :blend(id) and opened.get(id) is some(inner) {
      add_exact(edit exact, inner, opened, share)
    } else {
      exact.get_or_insert(container_of(line.ingredient), 0.0) += share
    }
  }
}

test "each amount is less than a tenth of a gram from its true share" (
  blends: [DrawnBlend; 5],
  top: DrawnBlend,
  weight: Weight,
) {
  var opened = Map<Text, Formula>(), exact = Map<Text, F64>()
  for n, drawn in blends {
    if drawn.is_open { opened["{n}"] = formula_of(drawn, n) }
  }

  formula = formula_of(top, blends.size)
  add_exact(edit exact, formula, opened, F64(weight.units))
  amounts = scale(formula, opened, weight)
  expect amounts.map(amount => container_of(amount.ingredient)).sorted() == exact.keys().sorted()
  expect amounts.sum(amount => amount.grams) == weight
  for amount in amounts {
    expect (F64(amount.grams.units) - (exact.get(container_of(amount.ingredient)) else never)).abs()
      < 1.0
  }
}

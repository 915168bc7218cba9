// What a colorist writes down: parts of products and blends.
import ./products { Product }

pub type Grams = Decimal(1)
pub type Weight = Grams where 0.1 <= it <= 5_000, "Enter a weight from 0.1 to 5,000 grams."

// The top limit is a Weight's, so that a recipe's grams can be written down as parts.
pub type Parts = Decimal(1) where 0.1 <= it <= 5_000, "Enter from 0.1 to 5,000 parts."

// A blend is named by the id of one of its versions, which never changes.
pub type Ingredient = product(Product) | blend(Text)

// A form needs a key for each line that no other in the form has, or it can't keep its draft. Two
// bowls may have the same ingredient, so a visit's line has its bowl's id too. A blend's has 0.
pub data Line { key ingredient: Ingredient, parts: Parts, key bowl_id: Int = 0 }

pub type Formula = List<Line>
  where 1 <= it.size <= 40 and has_no_repeats(it), "Add from 1 to 40 ingredients, each only once."

fn has_no_repeats(lines: [Line]) -> Bool {
  lines.all(line => lines.count(other => other.ingredient == line.ingredient) == 1)
}

// The ids of the blends that are written in these lines.
pub fn blends_in(lines: [Line]) -> List<Text> {
  lines.filter_map(line => if line.ingredient is :blend(id) { some(id) } else { none })
}

pub fn parts_text(parts: Parts) -> Text {
  if parts == 1 { "1 part" } else { "{parts.text().without_trailing_zeros()} parts" }
}

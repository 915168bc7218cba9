// Reads a weight as a person types it.
import ../../share/formulas { Grams, Weight }

pub fn read_weight(typed: Str) -> Weight? { Weight.of(try read_grams(typed)) }

// A comma is a decimal point, unless it marks the thousands. "1.000" could be either, so it's none.
pub fn read_grams(typed: Str) -> Grams? {
  text = typed.trim()
  plain = text.replace(",", if marks_thousands(text) { "" } else { "." })
  if plain.cut('.').1 is some(decimals) and decimals.size > 2 { return none }
  grams = try Grams.read(plain)
  if grams < 0 { none } else { grams }
}

fn marks_thousands(text: Str) -> Bool {
  (first, some(rest)) = text.cut('.').0.cut(',') else return false
  first.size <= 3 and first.bytes is ['1'..='9', ..] and rest.size == 3
}

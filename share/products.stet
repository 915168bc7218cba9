// What comes from a manufacturer's tube or bottle.
import fields

// These are in the order in which they go into a bowl.
pub table Kind | label: Str {
  color        | "Color"
  lightener    | "Lightener"
  additive     | "Additive"
  developer    | "Developer"
}

// The dot of color that helps someone to find a product or a blend on the screen.
pub table Swatch | label: Str | color: Literal {
  black          | "Black"    | "#221c1e"
  espresso       | "Espresso" | "#43291f"
  chestnut       | "Chestnut" | "#6f4129"
  caramel        | "Caramel"  | "#a26c3c"
  honey          | "Honey"    | "#d3a052"
  beige          | "Beige"    | "#d9bf99"
  platinum       | "Platinum" | "#ece2c8"
  ash            | "Ash"      | "#8f877e"
  silver         | "Silver"   | "#bfc2ca"
  copper         | "Copper"   | "#c4622d"
  red            | "Red"      | "#a52a2a"
  mahogany       | "Mahogany" | "#6b2434"
  rose           | "Rose"     | "#df93a2"
  violet         | "Violet"   | "#6d4a93"
  blue           | "Blue"     | "#4473a8"
  green          | "Green"    | "#4f8064"
  cream          | "Cream"    | "#f6f1e9"
}

pub type Name = Text
  where not it.is_blank() and it.char_count() <= 60, "Enter a name of up to 60 characters."

pub type Brand = Text where it.char_count() <= 60, "Keep the brand to 60 characters."

// A formula holds its own copy of a product, so it makes sense to a colorist with another shelf.
pub data Product { name: Name, brand: Brand = "", kind: Kind = :color, swatch: Swatch = :chestnut }
pub Product is fields.Fields

pub fn Product.title(self) -> Text { "{@brand} {@name}".trim() }

// How an ingredient is shown. Nothing on a blend's label depends on what's in it.
import ./formulas { Ingredient, Parts }
import ./products { Product, Swatch }

// `detail` is a product's brand and kind, or a blend's maker and version.
pub data Label {
  key ingredient: Ingredient,
  name: Text,
  detail: Text,
  swatch: Swatch,
  is_closed: Bool = false,
}

pub data LabeledLine { label: Label, parts: Parts }

// Just enough of a line to draw its color.
pub data Band { swatch: Swatch, is_closed: Bool, parts: Parts }

pub fn LabeledLine.band(self) -> Band {
  Band { swatch: @label.swatch, is_closed: @label.is_closed, parts: @parts }
}

pub fn Label.of_product(product: Product) -> Label {
  Label {
    ingredient: :product(product),
    name: product.name,
    detail: brand_and_kind(product),
    swatch: product.swatch,
  }
}

// Most products are colors, so only the other kinds are named.
fn brand_and_kind(product: Product) -> Text {
  if product.kind is :color { return product.brand }
  if product.brand.is_blank() { return product.kind.label }
  "{product.brand} · {product.kind.label}"
}

// The id of the blend's version, or none for a product.
pub fn Label.version_id(self) -> Text? {
  if @ingredient is :blend(id) { id } else { none }
}

// The products that a colorist keeps in stock, to pick from when she writes a formula.
import calls
import fields
import unicode
import server/backend { Tx, User }
import server/private_rows { Private }
import ../share/products { Product }
import ./access
import ./state { ShelfItem, State }

pub data Stocked { key id: Text, product: Product }
pub Stocked is fields.Fields

// Enough to write a first formula with, of no particular brand.
const basics: List<Product> = [
  Product { name: "4N Medium Brown", swatch: :espresso },
  Product { name: "6N Dark Blonde", swatch: :chestnut },
  Product { name: "8N Light Blonde", swatch: :beige },
  Product { name: "7G Golden Blonde", swatch: :honey },
  Product { name: "7C Copper", swatch: :copper },
  Product { name: "6R Red", swatch: :red },
  Product { name: "8A Ash Blonde", swatch: :ash },
  Product { name: "9V Violet Blonde", swatch: :violet },
  Product { name: "Powder Lightener", kind: :lightener, swatch: :blue },
  Product { name: "Clear Mixer", kind: :additive, swatch: :platinum },
  Product { name: "Developer 10 vol", kind: :developer, swatch: :cream },
  Product { name: "Developer 20 vol", kind: :developer, swatch: :cream },
]

export query list(user: User, db: State) -> List<Stocked> {
  access.check_colorist(db, user)
  access.shelf(db, user).map((id, product) => Stocked { id, product })
}

export mutation add(user: User, edit db: State, edit tx: Tx, product: Product) {
  access.check_colorist(db, user)
  if is_stocked(db, user, product) {
    fail calls.invalid("That's already on your shelf.", field: "name")
  }

  db.products.insert((user.id, tx.new_id()), Private(user.id, ShelfItem { product }))
}

export mutation add_basics(user: User, edit db: State, edit tx: Tx) {
  access.check_colorist(db, user)
  for product in basics.filter(basic => not is_stocked(db, user, basic)) {
    db.products.insert((user.id, tx.new_id()), Private(user.id, ShelfItem { product }))
  }
}

// The formulas that have this product keep it.
export mutation remove(user: User, edit db: State, id: Text) { db.products.remove((user.id, id)) }

// The kind doesn't count here, since it's easily left as Color when a product is entered again.
fn is_stocked(db: State, user: User, product: Product) -> Bool {
  wanted = spelling(product)
  access.shelf(db, user).any((_, other) => spelling(other) == wanted)
}

fn spelling(product: Product) -> (Text, Text) {
  (unicode.name_key(product.brand), unicode.name_key(product.name))
}

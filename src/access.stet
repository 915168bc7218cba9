// Who may see and do what. Queries and mutations get their rows from these functions, and don't
// test the user themselves.
import calls
import server/backend { User }
import server/private_rows { Private }
import ../share/products { Product }
import ./state { ShelfItem, State }

pub fn check_colorist(db: State, user: User) {
  if not db.colorists.has(user.id) {
    fail calls.forbidden("That's for colorists. If you are one, name your salon in your account.")
  }
}

// ## Clients

// The ids of those who have chosen the user as their colorist.
pub fn clients(db: State, user: User) -> List<Text> {
  db.clients.all().under(user.id).keys().map(key => key.1)
}

// The ids of the colorists whom the user has chosen.
pub fn colorists(db: State, user: User) -> List<Text> {
  db.clients.all_with_key(it => it.client, user.id).keys().map(key => key.0)
}

// Refuses unless this is a colorist whom the user could choose.
pub fn check_other_colorist(db: State, user: User, id: Str) {
  if id == user.id { fail calls.invalid("Choose a colorist other than yourself.") }
  if not db.colorists.has(id) { fail calls.not_found("There's no such colorist.") }
}

// ## Products

// The user's own products, by id.
pub fn shelf(db: State, user: User) -> Map<Text, Product> {
  var products = Map<Text, Product>()
  for row in db.products.all().under(user.id) {
    if product(user, row.value()) is some(own) { products[row.key().1] = own }
  }

  products
}

pub fn product(user: User, stored: Private<ShelfItem>) -> Product? {
  claim (result is not none) == (stored.owner == user.id)

  stored.read(private_rows.read_as(user.id))?.product
}

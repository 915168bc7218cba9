// Finds the visits that used a product or a blend.
import unicode
import server/backend { Now, User }
import ../share/formulas { Formula, Ingredient, Line, blends_in }
import ../share/products { Product }
import ./access { Entry }
import ./state { State }
import ./visits { Listing }

pub type Sought = Text where it.char_count() <= 200, "Search for up to 200 characters."

// Which of the user's visits are searched.
pub type Scope = book | my_color

// A bowl that has what was sought.
pub data Mark { visit_id: Text, bowl_id: Int }

// `marks` covers the visits on this page.
pub data Findings { sought: Text, listing: Listing, marks: List<Mark> }

export query by_ingredient(
  user: User,
  db: State,
  now: Now,
  scope: Scope,
  sought: Sought,
  page: Int = 1,
) -> Findings {
  entries = match scope {
    :book => access.visits_in_book(db, user, now)
    :my_color => access.visits_of(db, user, now, user.id)
  }

  var search = Search { wanted: unicode.name_key(sought) }, found = List<Entry>()
  for entry in entries {
    if not search.marks_in(db, user, now, entry.id).is_empty() { found.push(entry) }
  }

  listing = visits.newest_first(db, user, now, found, page)
  var marks = List<Mark>()
  for listed in listing.visits { marks += search.marks_in(db, user, now, listed.id) }
  Findings { sought, listing, marks }
}

// Many visits use the same blends, so `known` says of each version that has been looked at whether
// it is what's wanted, or has that somewhere inside.
type Search { wanted: Text, known: Map<Text, Bool> = Map() }

fn Search.marks_in(edit self, db: State, user: User, now: Moment, visit_id: Str) -> List<Mark> {
  visit = access.readable(db, user, now, visit_id) else panic("it was readable just now")
  var marks = List<Mark>()
  for bowl in visit.details.bowls {
    @look_into(db, user, bowl.formula)
    if @is_in(bowl.formula) { marks.push(Mark { visit_id, bowl_id: bowl.id }) }
  }

  marks
}

// Gets to know a formula's blends, each after those inside it. They may be thousands deep, so this
// doesn't recurse. Another colorist's closed blend counts as empty, or else a search would test a
// guess at what's in it.
fn Search.look_into(edit self, db: State, user: User, formula: Formula) {
  var waiting = blends_in(formula)
  while waiting.pop() is some(id) {
    if @known.has(id) { continue }
    lines: List<Line> = access.inside(db, user, id) else []
    unknown = blends_in(lines).filter(inner => not @known.has(inner))
    if unknown.is_empty() {
      blend = db.blend_of(id) else panic("a blend is never removed")
      @known[id] = unicode.name_key(blend.name) == @wanted or @is_in(lines)
    } else {
      waiting.push(id)
      waiting += unknown
    }
  }
}

fn Search.is_in(self, lines: [Line]) -> Bool {
  lines.any(line => match line.ingredient {
    :product(product) => is_called(product, @wanted)
    :blend(id) => @known.get(id) else panic("its blends have been looked into")
  })
}

// A brand or a name may have been saved with outer spaces of its own.
fn is_called(product: Product, wanted: Str) -> Bool {
  name = unicode.name_key(product.name)
  if not wanted.ends_with(name) { return false }  // This saves folding nearly every brand.
  wanted == name or wanted == "{unicode.name_key(product.brand)} {name}"
}

// Finds the visits that used a product or a blend.
part search_proofs

import unicode
import server/backend { Now, User }
import ../share/bowls { Bowl }
import ../share/formulas { Formula, Ingredient, Line, blends_in }
import ../share/products { Product }
import ./access { Entry }
import ./listings { Listing }
import ./recipe_specs { may_open, saved_formula }
import ./recipes { look_alike }
import ./search_specs {
  Depth, goes_by, has_match, is_searched, is_used_in, is_within, leads_to, lists_matches,
  matches_in, names_product,
}
import ./state { State }
import ./visit_specs { readable_bowls }

pub type Sought = Text where it.char_count() <= 200, "Search for up to 200 characters."

// Which of the user's visits are searched.
pub type Scope = book | my_color

// A bowl that has what was sought.
pub data Mark { visit_id: Text, bowl_id: Int }

// `marks` covers the visits on this page.
pub data Findings { sought: Text, listing: Listing, marks: List<Mark> }

export query by_ingredient(
  user: User,
  db: State,
  now: Now,
  scope: Scope,
  sought: Sought,
  page: Int = 1,
) -> Findings {
  spec wanted = search_key(sought)
  claim succeeds
    and listings.are_readable(db, user, now, result.listing)
    and lists_matches(result.listing, db, user.id, now, scope, wanted)
    and result.marks
      == result.listing.visits.flat_map(listed => matches_in(db, user.id, now, wanted, listed.id))

  var search = Search { wanted: search_key(sought) }
  found = search.narrow(db, user, now, searched(db, user, now, scope))
  listing = listings.newest_first(db, user, now, found, page)
  proof lists_what_was_found(listing, db, user.id, now, scope, wanted, found.map(entry => entry.id))
  Findings { sought, marks: search.marks_on(db, user, now, listing), listing }
}

fn searched(db: State, user: User, now: Moment, scope: Scope) -> List<Entry> {
  claim result.all_distinct(entry => entry.id)
  claim every id: Text {
    result.any(entry => entry.id == id) == is_searched(db, user.id, now, scope, id)
  }

  match scope {
    :book => access.visits_in_book(db, user, now)
    :my_color => access.visits_of(db, user, now, user.id)
  }
}

// Many visits use the same blends, so `known` says of each version that has been looked at whether
// it is what's wanted, or has that somewhere inside.
type Search { wanted: Text, known: Map<Text, Bool> = Map() }

spec fn Search.is_right(self, db: State, user_id: Str) -> Bool {
  every id, answer in @known { answer == leads_to(db, user_id, @wanted, :blend(id)) }
}

fn Search.narrow(edit self, db: State, user: User, now: Moment, entries: [Entry]) -> List<Entry> {
  proved require @is_right(db, user.id)
  claim @wanted == old @wanted and @is_right(db, user.id)
  claim identical(
    result,
    entries.filter(entry => has_match(db, user.id, now, old @wanted, entry.id)),
  )

  var found = List<Entry>()
  for at, entry in entries {
    invariant @wanted == old @wanted and @is_right(db, user.id)
    invariant identical(
      found,
      entries[..at].filter(done => has_match(db, user.id, now, old @wanted, done.id)),
    )

    if not @marks_in(db, user, now, entry.id).is_empty() { found.push(entry) }
  }

  found
}

fn Search.marks_on(edit self, db: State, user: User, now: Moment, listing: Listing) -> List<Mark> {
  proved require @is_right(db, user.id)
  claim identical(
    result,
    listing.visits.flat_map(listed => matches_in(db, user.id, now, old @wanted, listed.id)),
  )

  var marks = List<Mark>()
  for at, listed in listing.visits {
    invariant @wanted == old @wanted and @is_right(db, user.id)
    invariant identical(
      marks,
      listing.visits[..at].flat_map(done => matches_in(db, user.id, now, old @wanted, done.id)),
    )

    marks += @marks_in(db, user, now, listed.id)
  }

  marks
}

fn Search.marks_in(edit self, db: State, user: User, now: Moment, visit_id: Text) -> List<Mark> {
  proved require @is_right(db, user.id)
  claim @wanted == old @wanted and @is_right(db, user.id)
  claim identical(result, matches_in(db, user.id, now, old @wanted, visit_id))

  visit = access.readable(db, user, now, visit_id) else panic("it was readable just now")
  var marked = List<Bowl>()
  for at, bowl in visit.details.bowls {
    invariant @wanted == old @wanted and @is_right(db, user.id)
    invariant identical(
      marked,
      visit.details.bowls[..at].filter(done => is_used_in(db, user.id, old @wanted, done.formula)),
    )

    @look_into(db, user, bowl.formula)
    proof answers_rightly(self, db, user.id, bowl.formula)
    if @is_in(bowl.formula) { marked.push(bowl) }
  }

  marked.map(bowl => Mark { visit_id, bowl_id: bowl.id })
}

// Gets to know a formula's blends, each after those inside it. They may be thousands deep, so this
// doesn't recurse. Another colorist's closed blend counts as empty, or else a search would test a
// guess at what's in it.
fn Search.look_into(edit self, db: State, user: User, formula: Formula) {
  proved require @is_right(db, user.id)
  claim @wanted == old @wanted and @is_right(db, user.id)
  claim every id in blends_in(formula) { @known.has(id) }

  var waiting = blends_in(formula)
  while waiting.pop() is some(id) {
    invariant @wanted == old @wanted and @is_right(db, user.id)
    invariant every id in blends_in(formula) { @known.has(id) or waiting.has(id) }

    if @known.has(id) { continue }
    lines: List<Line> = access.inside(db, user, id) else []
    unknown = blends_in(lines).filter(inner => not @known.has(inner))
    if unknown.is_empty() {
      blend = db.blend_of(id) else panic("a blend is never removed")
      proof answers_rightly(self, db, user.id, lines)
      proof one_level_down(db, user.id, @wanted, :blend(id))
      @known[id] = search_key(blend.name) == @wanted or @is_in(lines)
    } else {
      waiting.push(id)
      waiting += unknown
    }
  }
}

fn Search.is_in(self, lines: [Line]) -> Bool {
  proved require every id in blends_in(lines) { @known.has(id) }
  claim result == lines.any(line => @counts(line.ingredient))

  lines.any(line => match line.ingredient {
    :product(product) => is_called(product, @wanted)
    :blend(id) => @known.get(id) == true
  })
}

// Phones and laptops type different apostrophes, and a page shows any run of spaces as one. Shelves
// and recipes don't use this.
pub fn search_key(name: Str) -> Text {
  key = unicode.name_key(name)
  if is_plain(key) { return key }  // Most are, and a search goes through every line of every visit.
  words = unicode.split_where(key, c => c.is_space()).filter(word => not word.is_empty())
  words.join(" ").replace("‘", "'").replace("’", "'")
}

fn is_plain(name: Str) -> Bool {
  for c in name.chars {
    if c is '‘' | '’' or (c.is_space() and c != ' ') { return false }
  }

  not name.contains("  ")
}

// A brand or a name may have been saved with outer spaces of its own.
fn is_called(product: Product, wanted: Str) -> Bool {
  claim result == names_product(wanted, product)

  name = search_key(product.name)
  if not wanted.ends_with(name) { return false }  // This saves folding nearly every brand.
  wanted == name or wanted == "{search_key(product.brand)} {name}"
}

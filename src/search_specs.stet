// What a search has to find, in terms of the saved rows. Only claims use these. `wanted` is the
// search key of what was typed. All that they share with the code is `search_key`, which
// model.tests judges.
import ../share/formulas { Ingredient, Line }
import ../share/products { Product }
import ./listings { Listing }
import ./recipe_specs { may_open, saved_formula }
import ./search { Mark, Scope, search_key }
import ./state { State }
import ./visit_specs { readable_bowls }

pub spec fn names_product(wanted: Str, product: Product) -> Bool {
  wanted == search_key(product.name)
    or wanted == "{search_key(product.brand)} {search_key(product.name)}"
}

pub spec fn goes_by(db: State, wanted: Text, ingredient: Ingredient) -> Bool {
  match ingredient {
    :product(product) => names_product(wanted, product)
    :blend(id) => db.versions.row(id) is some(version)
      and db.blends.row(version.blend_id) is some(blend)
      and wanted == search_key(blend.name)
  }
}

// Whether the user comes to what's wanted by opening at most `depth` blends, one inside another.
pub spec fn is_within(
  db: State,
  user_id: Str,
  wanted: Text,
  ingredient: Ingredient,
  depth: Int,
) -> Bool {
  goes_by(db, wanted, ingredient)
    or (depth > 0
      and ingredient is :blend(id)
      and may_open(db, user_id, false, id)
      and saved_formula(db, id) is some(lines)
      and any line in lines { is_within(db, user_id, wanted, line.ingredient, depth - 1) })
}

// An Int in spec data has no limit, so `any depth: Depth` covers every depth.
pub spec data Depth { levels: Int }

pub spec fn leads_to(db: State, user_id: Str, wanted: Text, ingredient: Ingredient) -> Bool {
  opaque

  any depth: Depth { is_within(db, user_id, wanted, ingredient, depth.levels) }
}

pub spec fn is_used_in(db: State, user_id: Str, wanted: Text, lines: [Line]) -> Bool {
  any line in lines { leads_to(db, user_id, wanted, line.ingredient) }
}

// The visit's bowls that have what's wanted, if the user may read it now.
pub spec fn matches_in(
  db: State,
  user_id: Str,
  now: Moment,
  wanted: Text,
  visit_id: Text,
) -> [Mark] {
  bowls = readable_bowls(db, user_id, now, visit_id) else return []
  bowls
    .filter(bowl => is_used_in(db, user_id, wanted, bowl.formula))
    .map(bowl => Mark { visit_id, bowl_id: bowl.id })
}

pub spec fn has_match(db: State, user_id: Str, now: Moment, wanted: Text, visit_id: Text) -> Bool {
  matches_in(db, user_id, now, wanted, visit_id).size > 0
}

pub spec fn is_searched(
  db: State,
  user_id: Str,
  now: Moment,
  scope: Scope,
  visit_id: Text,
) -> Bool {
  db.visits.row(visit_id) is some(visit)
    and readable_bowls(db, user_id, now, visit_id) is not none
    and match scope {
      :book => visit.colorist_id == user_id or db.shares.row((visit_id, user_id)) is not none
      :my_color => visit.client_id == user_id
    }
}

// Rules 10 and 19. The count is of just the visits that should be found, and the page has only
// those, each once.
pub spec fn lists_matches(
  listing: Listing,
  db: State,
  user_id: Str,
  now: Moment,
  scope: Scope,
  wanted: Text,
) -> Bool {
  any ids: List<Text> {
    ids.all_distinct(id => id)
      and (every id: Text {
        ids.has(id)
          == (is_searched(db, user_id, now, scope, id) and has_match(db, user_id, now, wanted, id))
      })
      and listing.total == ids.size
      and listing.visits.all_distinct(listed => listed.id)
      and every listed in listing.visits { ids.has(listed.id) }
  }
}

// Why a search finds what it should, and for privacy.stet, why it can't see into a closed blend.
part of search

spec fn Search.counts(self, ingredient: Ingredient) -> Bool {
  match ingredient {
    :product(product) => names_product(@wanted, product)
    :blend(id) => @known.get(id) == true
  }
}

proof fn answers_rightly(search: Search, db: State, user_id: Str, lines: [Line]) {
  require search.is_right(db, user_id)
  require every id in blends_in(lines) { search.known.has(id) }
  claim is_used_in(db, user_id, search.wanted, lines)
    == lines.any(line => search.counts(line.ingredient))

  prove every line in lines {
    leads_to(db, user_id, search.wanted, line.ingredient) == search.counts(line.ingredient)
  } by {
    one_level_down(db, user_id, search.wanted, line.ingredient)
    prove if line.ingredient is :blend(id) { blends_in(lines).has(id) }
  }
}

proof fn one_level_down(db: State, user_id: Str, wanted: Text, ingredient: Ingredient) {
  claim leads_to(db, user_id, wanted, ingredient)
    == (goes_by(db, wanted, ingredient)
      or (ingredient is :blend(id)
        and may_open(db, user_id, false, id)
        and saved_formula(db, id) is some(lines)
        and is_used_in(db, user_id, wanted, lines)))

  if goes_by(db, wanted, ingredient) { is_reached(db, user_id, wanted, ingredient, 0) }
  if ingredient is :blend(id)
      and may_open(db, user_id, false, id)
      and saved_formula(db, id) is some(lines) {
    prove every line in lines {
      every depth: Depth {
        if is_within(db, user_id, wanted, line.ingredient, depth.levels) {
          leads_to(db, user_id, wanted, ingredient)
        }
      }
    } by {
      is_reached(db, user_id, wanted, ingredient, max(depth.levels, 0) + 1)
    }

    prove every line in lines {
      every depth: Depth {
        if is_within(db, user_id, wanted, line.ingredient, depth.levels - 1) {
          leads_to(db, user_id, wanted, line.ingredient)
        }
      }
    } by {
      is_reached(db, user_id, wanted, line.ingredient, depth.levels - 1)
    }
  }
}

proof fn is_reached(db: State, user_id: Str, wanted: Text, ingredient: Ingredient, levels: Int) {
  require is_within(db, user_id, wanted, ingredient, levels)
  claim leads_to(db, user_id, wanted, ingredient)

  prove is_within(db, user_id, wanted, ingredient, Depth { levels }.levels)
}

proof fn lists_what_was_found(
  listing: Listing,
  db: State,
  user_id: Str,
  now: Moment,
  scope: Scope,
  wanted: Text,
  ids: List<Text>,
) {
  require ids.all_distinct(id => id), listing.total == ids.size
  require every id: Text {
    ids.has(id)
      == (is_searched(db, user_id, now, scope, id) and has_match(db, user_id, now, wanted, id))
  }

  require listing.visits.all_distinct(listed => listed.id)
  require every listed in listing.visits { ids.has(listed.id) }
  claim lists_matches(listing, db, user_id, now, scope, wanted)
}

pub proof fn same_findings(
  a: State,
  b: State,
  user: User,
  now: Now,
  scope: Scope,
  sought: Sought,
  page: Int,
) {
  require look_alike(a, b, user.id, false), identical(b, State { ..a, versions: b.versions })
  claim if by_ingredient(user, a, now, scope, sought, page) returns first
      and by_ingredient(user, b, now, scope, sought, page) returns second {
    identical(first, second)
  }

  wanted = search_key(sought)
  prove every id: Text {
    identical(matches_in(a, user.id, now, wanted, id), matches_in(b, user.id, now, wanted, id))
  } by {
    same_matches(a, b, user.id, now, wanted, id)
  }

  same_searched(a, b, user, now, scope)
  if searched(a, user, now, scope) returns entries {
    found = entries.filter(entry => has_match(a, user.id, now, wanted, entry.id))
    prove identical(found, entries.filter(entry => has_match(b, user.id, now, wanted, entry.id)))
    prove every some_entries: List<Entry> {
      if listings.newest_first(a, user, now, some_entries, page) returns first
          and listings.newest_first(b, user, now, some_entries, page) returns second {
        identical(first, second)
      }
    } by {
      listings.same_listing(a, b, user, now, some_entries, page)
    }
  }

  prove every listing: Listing {
    identical(
      listing.visits.flat_map(listed => matches_in(a, user.id, now, wanted, listed.id)),
      listing.visits.flat_map(listed => matches_in(b, user.id, now, wanted, listed.id)),
    )
  }
}

proof fn same_searched(a: State, b: State, user: User, now: Moment, scope: Scope) {
  require identical(b, State { ..a, versions: b.versions })
  claim if searched(a, user, now, scope) returns first
      and searched(b, user, now, scope) returns second {
    identical(first, second)
  }
}

proof fn same_matches(a: State, b: State, user_id: Str, now: Moment, wanted: Text, visit_id: Text) {
  require look_alike(a, b, user_id, false), identical(b, State { ..a, versions: b.versions })
  claim identical(
    matches_in(a, user_id, now, wanted, visit_id),
    matches_in(b, user_id, now, wanted, visit_id),
  )

  prove every ingredient: Ingredient {
    every depth: Depth {
      is_within(a, user_id, wanted, ingredient, depth.levels)
        == is_within(b, user_id, wanted, ingredient, depth.levels)
    }
  } by {
    same_within(a, b, user_id, wanted, ingredient, depth.levels)
  }

  prove every ingredient: Ingredient {
    leads_to(a, user_id, wanted, ingredient) == leads_to(b, user_id, wanted, ingredient)
  }
}

proof fn same_within(
  a: State,
  b: State,
  user_id: Str,
  wanted: Text,
  ingredient: Ingredient,
  levels: Int,
) {
  require look_alike(a, b, user_id, false)
  claim is_within(a, user_id, wanted, ingredient, levels)
    == is_within(b, user_id, wanted, ingredient, levels)

  if levels > 0 {
    prove every inner: Ingredient {
      is_within(a, user_id, wanted, inner, levels - 1)
        == is_within(b, user_id, wanted, inner, levels - 1)
    } by {
      same_within(a, b, user_id, wanted, inner, levels - 1)
    }
  }
}

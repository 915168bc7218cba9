// Visits as they're listed, a page at a time. Every list of visits comes from here.
part listings_proofs

import time
import server/backend { User }
import ../share/labels { Band }
import ./access { Entry, Readable, Standing }
import ./account
import ./colorists { Card }
import ./recipes
import ./state { State }

// A page may list 240 bowls, so this has only their colors. A blend is one band, whatever is in it.
pub data ListedBowl { key id: Int, name: Text, bands: List<Band> }

// A visit as it's listed.
pub data Summary {
  key id: Text,
  date: time.Date,
  service: Text,
  client_id: Text,
  client: Text,
  colorist: Card,
  bowls: List<ListedBowl>,
  standing: Standing,
}

// One page of a list of visits. `total` counts those on every page.
pub data Listing { visits: List<Summary>, total: Int, page: Int, page_count: Int }

pub fn summary(db: State, readable: Readable) -> Summary {
  Readable { id, visit, details, standing } = readable
  Summary {
    id,
    date: details.date,
    service: details.service,
    client_id: visit.client_id,
    client: account.name_of(db, visit.client_id),
    colorist: colorists.card(db, visit.colorist_id),
    bowls: details.bowls.map(bowl => ListedBowl {
      id: bowl.id,
      name: bowl.name,
      bands: recipes.labeled(db, bowl.formula).map(line => line.band()),
    }),
    standing,
  }
}

const page_size = 30

// If there's no such page, as when a share has just ended, this gives the nearest.
pub fn newest_first(db: State, user: User, now: Moment, entries: [Entry], page: Int) -> Listing {
  // Other people decide how many visits there are, so that mustn't decide how large a reply is.
  claim result.visits.size <= 30
  claim are_readable(db, user, now, result)
  claim result.total == entries.size
  claim every listed in result.visits {
    any entry in entries { entry.id == listed.id }
  }

  claim if entries.all_distinct(entry => entry.id) {
    result.visits.all_distinct(listed => listed.id)
  }

  page_count = max(1, entries.size.ceil_div(page_size))
  shown = page.clamp(1, page_count)
  sorted = entries.sorted_by(it => (it.date, it.id[..])).reversed()
  visits = sorted[(shown - 1) * page_size..min(shown * page_size, sorted.size)].map(entry => {
    summary(db, access.readable(db, user, now, entry.id) else panic("it was readable just now"))
  })

  Listing { visits, total: entries.size, page: shown, page_count }
}

// Rules 10 and 12, for a list.
pub spec fn are_readable(db: State, user: User, now: Moment, listing: Listing) -> Bool {
  every listed in listing.visits { access.readable(db, user, now, listed.id) is not none }
}

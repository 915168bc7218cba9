// Who is whose colorist. The client chooses, and that lets the colorist record her visits.
import calls
import fields
import time
import server/backend { Now, User }
import ./access
import ./account
import ./colorists { Card }
import ./state { State }
import ./visits { Listing }

// The figures cover only the visits that the user recorded.
pub data Client {
  key id: Text,
  name: Text,
  has_left: Bool,
  visit_count: Int = 0,
  last_visit: time.Date? = none,
}

pub Client is fields.Fields

pub data ClientPage { name: Text, is_client: Bool, listing: Listing }

// Someone who has left stays in the book if the user has recorded a visit of hers.
export query list(user: User, db: State, now: Now) -> List<Client> {
  var book = Map.of(access.clients(db, user), id => (id, new_entry(db, id, has_left: false)))
  for visit in access.visits_as_colorist(db, user, now) {
    (id, date) = (visit.client_id, visit.date)
    edit client = book.get_or_insert(id, new_entry(db, id, has_left: true))
    client.visit_count += 1
    client.last_visit = max(date, client.last_visit else date)
  }

  book.values()
}

fn new_entry(db: State, id: Str, has_left: Bool) -> Client {
  Client { id, name: account.name_of(db, id), has_left }
}

export query page(user: User, db: State, now: Now, id: Text, number: Int = 1) -> ClientPage {
  claim if succeeds { visits.are_readable(db, user, now, result.listing) }

  (readable, is_client) = (access.visits_of(db, user, now, id), access.is_client(db, user, id))
  if readable.is_empty() and not is_client {
    fail calls.not_found("That client isn't in your book.")
  }

  listing = visits.newest_first(db, user, now, readable, number)
  ClientPage { name: account.name_of(db, id), is_client, listing }
}

export query my_colorists(user: User, db: State) -> List<Card> {
  access.colorists(db, user).map(id => colorists.card(db, id))
}

export mutation choose(user: User, edit db: State, now: Now, colorist_id: Text) {
  access.check_other_colorist(db, user, colorist_id)
  key = (colorist_id, user.id)
  if not db.clients.has(key) { db.clients.insert(key, state.Client { since: now }) }
}

export mutation leave(user: User, edit db: State, colorist_id: Text) {
  db.clients.remove((colorist_id, user.id))
}

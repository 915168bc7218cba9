// Who is whose colorist. The client chooses, and that lets the colorist record her visits.
import calls
import fields
import time
import server/backend { Now, Tx, User }
import server/private_rows { Private }
import ./access
import ./account
import ./colorists { Card }
import ./listings { Listing }
import ./state { Contact, State }

// The figures cover only the visits that the user recorded.
pub data Client {
  key id: Text,
  name: Text,
  email: Text?,
  has_left: Bool,
  visit_count: Int = 0,
  last_visit: time.Date? = none,
}

pub Client is fields.Fields

pub data ClientPage { name: Text, email: Text?, is_client: Bool, listing: Listing }

// Someone who has left stays in the book if the user has recorded a visit of hers.
export query list(user: User, db: State, now: Now) -> List<Client> {
  claim if succeeds {
    every client in result { client.email == access.client_email(db, user, client.id) }
  }

  var book = Map.of(access.clients(db, user), id => (id, new_entry(db, user, id, has_left: false)))
  for visit in access.visits_as_colorist(db, user, now) {
    (id, date) = (visit.client_id, visit.date)
    edit client = book.get_or_insert(id, new_entry(db, user, id, has_left: true))
    client.visit_count += 1
    client.last_visit = max(date, client.last_visit else date)
  }

  book.values()
}

fn new_entry(db: State, user: User, id: Str, has_left: Bool) -> Client {
  Client { id, name: account.name_of(db, id), email: access.client_email(db, user, id), has_left }
}

export query page(user: User, db: State, now: Now, id: Text, number: Int = 1) -> ClientPage {
  claim if succeeds { listings.are_readable(db, user, now, result.listing) }
  claim if succeeds { result.email == access.client_email(db, user, id) }

  (readable, is_client) = (access.visits_of(db, user, now, id), access.is_client(db, user, id))
  if readable.is_empty() and not is_client {
    fail calls.not_found("That client isn't in your book.")
  }

  listing = listings.newest_first(db, user, now, readable, number)
  email = access.client_email(db, user, id)
  ClientPage { name: account.name_of(db, id), email, is_client, listing }
}

export query my_colorists(user: User, db: State) -> List<Card> {
  access.colorists(db, user).map(id => colorists.card(db, id))
}

// `was_told` says that her page told her that the colorist will see her address. A tab that has
// been open since an earlier release didn't, and leaves it out.
export mutation choose(
  user: User,
  edit db: State,
  edit tx: Tx,
  colorist_id: Text,
  was_told: Bool = false,
) {
  spec hers = (colorist_id, user.id)
  claim db.clients.differs_only_at(old db.clients, hers)
  claim if (old db).clients.has(hers) {
    identical(db.clients.row(hers), (old db).clients.row(hers))
  } else if succeeds {
    (db.clients.row(hers)?.contact is not none) == was_told
  }

  access.check_other_colorist(db, user, colorist_id)
  key = (colorist_id, user.id)
  if db.clients.has(key) { return }
  email = tx.members.get(user.id)?.name else panic("whoever is signed in has an account")
  contact = if was_told { some(Private(colorist_id, Contact { email })) } else { none }
  db.clients.insert(key, state.Client { since: tx.now, contact })
}

export mutation leave(user: User, edit db: State, colorist_id: Text) {
  claim succeeds and db.clients.row((colorist_id, user.id)) is none

  db.clients.remove((colorist_id, user.id))
}

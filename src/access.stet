// Who may see and do what. Queries and mutations get their rows from these functions, and don't
// test the user themselves.
import calls
import time
import server/backend { User }
import server/private_rows { Private }
import ../share/formulas { Formula, blends_in }
import ../share/products { Product }
import ./state { Blend, Contact, Request, Share, ShelfItem, State, Visit, VisitDetails }

pub fn check_colorist(db: State, user: User) {
  if not db.colorists.has(user.id) {
    fail calls.forbidden("That's for colorists. If you are one, name your salon in your account.")
  }
}

// ## Clients

// The ids of those who have chosen the user as their colorist.
pub fn clients(db: State, user: User) -> List<Text> {
  db.clients.all().under(user.id).keys().map(key => key.1)
}

// The ids of the colorists whom the user has chosen.
pub fn colorists(db: State, user: User) -> List<Text> {
  db.clients.all_with_key(it => it.client, user.id).keys().map(key => key.0)
}

// Refuses unless this is a colorist whom the user could choose.
pub fn check_other_colorist(db: State, user: User, id: Str) {
  if id == user.id { fail calls.invalid("Choose a colorist other than yourself.") }
  if not db.colorists.has(id) { fail calls.not_found("There's no such colorist.") }
}

pub fn is_client(db: State, user: User, id: Str) -> Bool { db.clients.has((user.id, id)) }

// Returns none unless this client has chosen the user, and gave her address when she did. This is
// the only way to the address in a choice.
pub fn client_email(db: State, user: User, id: Str) -> Text? {
  claim every email: Text {
    (result == email)
      == (db.clients.row((user.id, id))?.contact is some(given)
        and identical(given, Private(user.id, Contact { email })))
  }

  choice = try db.clients.get((user.id, id))
  choice.contact?.read(private_rows.read_as(user.id))?.email
}

pub fn check_client(db: State, user: User, id: Str) {
  if not is_client(db, user, id) {
    fail calls.forbidden(
      "You can record a visit only for someone who has chosen you as their colorist."
    )
  }
}

// ## Products

// The user's own products, by id.
pub fn shelf(db: State, user: User) -> Map<Text, Product> {
  var products = Map<Text, Product>()
  for row in db.products.all().under(user.id) {
    if own_product(user, row.value()) is some(own) { products[row.key().1] = own }
  }

  products
}

pub fn own_product(user: User, stored: Private<ShelfItem>) -> Product? {
  claim (result is not none) == (stored.owner == user.id)

  stored.read(private_rows.read_as(user.id))?.product
}

// ## Blends

pub fn own_blend(db: State, user: User, id: Str) -> Blend {
  if db.blends.get(id) is some(blend) and blend.maker_id == user.id { return blend }
  fail calls.not_found("That blend isn't in your book.")
}

// By id.
pub fn own_blends(db: State, user: User) -> Map<Text, Blend> {
  db.blends.all_with_key(it => it.maker, user.id).to_map()
}

// Returns what's in one version of a blend, or none if the user may have it only as a premix. This
// is the only way to a blend's ingredients, so it's asked afresh at each level of a formula.
pub fn inside(db: State, user: User, version_id: Str) -> Formula? {
  claim (result is not none)
    == (db.versions.row(version_id) is some(saved)
      and db.blends.row(saved.blend_id) is some(its_blend)
      and (not its_blend.is_closed or its_blend.maker_id == user.id))
  claim if result is some(formula) {
    db.versions.row(version_id) is some(saved)
      and identical(saved.formula, Private(saved.formula.owner, formula))
  }

  version = try db.versions.get(version_id)
  blend = try db.blends.get(version.blend_id)
  if blend.is_closed and blend.maker_id != user.id { return none }
  version.formula.read(private_rows.read_as(version.formula.owner))
}

pub fn check_may_mix(db: State, user: User, formula: Formula, field: Str? = none) {
  if blends_in(formula).any(id => not db.may_mix(user.id, id)) {
    fail calls.invalid(
      "You can only use your own blends, and premixes that you've been supplied.",
      field: field,
    )
  }
}

// ## Visits

// Why someone may read a visit.
pub type Standing = colorist | client | reader(last_day: time.Date)

pub data Readable { id: Text, visit: Visit, details: VisitDetails, standing: Standing }

// Returns none unless the user may read this visit now. This is the only way to a visit's details.
pub fn readable(db: State, user: User, now: Moment, id: Str) -> Readable? {
  claim (result is not none)
    == (db.visits.row(id) is some(saved)
      and (saved.client_id == user.id
        or saved.colorist_id == user.id
        or (db.shares.row((id, user.id)) is some(hers) and now < hers.ends_at)))
  claim if result is some(found) {
    db.visits.row(id) is some(saved)
      and identical(saved.details, Private(saved.details.owner, found.details))
  }

  visit = try db.visits.get(id)
  standing = try standing_of(db, user, now, id, visit)
  details = try visit.details.read(private_rows.read_as(visit.details.owner))
  Readable { id, visit, details, standing }
}

fn standing_of(db: State, user: User, now: Moment, id: Str, saved: Visit) -> Standing? {
  if saved.client_id == user.id { return :client }
  if saved.colorist_id == user.id { return :colorist }
  share = try db.shares.get((id, user.id))
  if now < share.ends_at { :reader(share.last_day) } else { none }
}

pub fn visit(db: State, user: User, now: Moment, id: Str) -> Readable {
  if readable(db, user, now, id) is some(found) { return found }
  if db.shares.has((id, user.id)) {
    fail calls.forbidden("That share has ended. Ask the client to share the visit again.")
  }

  fail calls.not_found(
    "That visit isn't in your book. It may have been deleted, or no longer be shared."
  )
}

const time_to_correct = 168h

// Returns why the user may not correct or delete a visit, or none if they may.
pub fn correction_refusal(db: State, user: User, now: Moment, saved: Visit) -> Str? {
  if saved.colorist_id != user.id {
    return "Only the colorist who recorded a visit can change it."
  }

  why_fixed(db, now, saved)
}

// When the visit's colorist can no longer correct or delete it, or none if she already can't. Only
// the client is told, since a reader could tell from this whether she has left that colorist.
pub fn correctable_until(db: State, user: User, now: Moment, saved: Visit) -> Moment? {
  if saved.client_id != user.id or why_fixed(db, now, saved) is not none { return none }
  saved.recorded_at + time_to_correct
}

// Returns why not even its colorist may change a visit, or none if she may.
fn why_fixed(db: State, now: Moment, saved: Visit) -> Str? {
  if now >= saved.recorded_at + time_to_correct {
    return "A visit can't be changed once seven days have passed."
  }

  if not db.clients.has((saved.colorist_id, saved.client_id)) {
    return "This client has left, so her visits stay as they are."
  }

  none
}

pub fn visit_to_correct(db: State, user: User, now: Moment, id: Str) -> Readable {
  found = visit(db, user, now, id)
  if correction_refusal(db, user, now, found.visit) is some(reason) { fail calls.forbidden(reason) }
  found
}

// Just enough of a visit to count it and sort it, since there may be too many to hold whole.
pub data Entry { id: Text, client_id: Text, date: time.Date }

// Those of these visits that the user may read.
fn entries(db: State, user: User, now: Moment, ids: [Text]) -> List<Entry> {
  claim if ids.all_distinct(id => id) { result.all_distinct(entry => entry.id) }
  claim every id: Text {
    result.any(entry => entry.id == id) == (ids.has(id) and readable(db, user, now, id) is not none)
  }

  var found = List<Entry>()
  for at, id in ids {
    invariant if ids.all_distinct(it => it) { found.all_distinct(entry => entry.id) }
    invariant every it: Text {
      found.any(entry => entry.id == it)
        == (ids[..at].has(it) and readable(db, user, now, it) is not none)
    }

    hers = readable(db, user, now, id) else continue
    found.push(Entry { id, client_id: hers.visit.client_id, date: hers.details.date })
  }

  found
}

pub fn visits_as_colorist(db: State, user: User, now: Moment) -> List<Entry> {
  entries(db, user, now, db.visits.all_with_key(it => it.colorist, user.id).keys())
}

// Those of one client's visits that the user may read.
pub fn visits_of(db: State, user: User, now: Moment, client_id: Str) -> List<Entry> {
  entries(db, user, now, db.visits.all_with_key(it => it.client, client_id).keys())
}

pub fn visits_as_reader(db: State, user: User, now: Moment) -> List<Entry> {
  keys = db.shares.all_with_key(it => it.reader, user.id).keys()
  entries(db, user, now, keys.map(key => key.0))
}

// The visits that the user recorded, and those that are shared with her.
pub fn visits_in_book(db: State, user: User, now: Moment) -> List<Entry> {
  entries(db, user, now, ids_in_book(db, user))
}

fn ids_in_book(db: State, user: User) -> List<Text> {
  claim result.all_distinct(id => id)
  claim every id: Text {
    result.has(id)
      == (db.visits.row(id)?.colorist_id == user.id or db.shares.row((id, user.id)) is not none)
  }

  recorded = db.visits.all_with_key(it => it.colorist, user.id).keys()
  keys = db.shares.all_with_key(it => it.reader, user.id).keys()
  prove every id: Text {
    recorded.has(id) == (db.visits.row(id)?.colorist_id == user.id)
  }

  prove every key in keys { key.1 == user.id and db.shares.row(key) is not none }
  prove every id: Text {
    keys.has((id, user.id)) == (db.shares.row((id, user.id)) is not none)
  }

  shared = keys.map(key => key.0)
  prove every id: Text { shared.has(id) == keys.has((id, user.id)) }
  Set.of(recorded + shared).keys()
}

// ## Shares

pub fn visit_to_share(db: State, user: User, now: Moment, id: Str) -> Visit {
  found = visit(db, user, now, id).visit
  if found.client_id != user.id {
    fail calls.forbidden("Only the client can share her visits.")
  }

  found
}

// By reader.
pub fn shares(db: State, user: User, now: Moment, visit_id: Str) -> Map<Text, Share> {
  _ = visit_to_share(db, user, now, visit_id)
  Map.of(db.shares.all().under(visit_id).to_list(), ((key, share)) => (key.1, share))
}

// ## Requests for premixes

// By id.
pub fn requests_sent(db: State, user: User) -> Map<Text, Request> {
  db.requests.all_with_key(it => it.sender, user.id).to_map()
}

// By id.
pub fn requests_received(db: State, user: User) -> Map<Text, Request> {
  db.requests.all_with_key(it => it.maker, user.id).to_map()
}

pub fn request_to_answer(db: State, user: User, id: Str) -> Request {
  if db.requests.get(id) is some(request) and request.maker_id == user.id { return request }
  fail calls.not_found("That request isn't there. It may have been withdrawn.")
}

pub fn request_to_withdraw(db: State, user: User, id: Str) -> Request {
  if db.requests.get(id) is some(request) and request.sender_id == user.id { return request }
  fail calls.not_found("That request isn't there. It may have been withdrawn.")
}

// Proofs that a reply doesn't depend on a secret. Each function makes a reply, changes the secret,
// and makes the reply again. Nothing calls them. access.tests covers the other routes.
import server/backend { Now, Tx, User }
import server/private_rows { Private }
import ../share/bowls { BowlWeight }
import ../share/formulas { Formula, Weight }
import ./access
import ./blends
import ./premixes
import ./recipes
import ./repeats
import ./search { Scope, Sought }
import ./state { Share, State, Version }
import ./visits

// A refusal could give a secret away too, so it's compared like any other reply.
type Outcome<T, E> = replied(T) | refused(E)

fn outcome<T, E>(call: fn() -> T fails E) -> Outcome<T, E> {
  :replied(call() catch failure { return :refused(failure) })
}

// ## What's in a closed blend

// Any other formula for any version of a blend.
pub data Swap { version_id: Text, formula: Formula }

// Makes the swap if that blend is closed, and is either another's or is to be shown as another's.
fn swap_secret(edit db: State, user: User, as_outsider: Bool, swap: Swap) {
  claim identical(db, State { ..old db, versions: db.versions })
  claim recipes.look_alike(old db, db, user.id, as_outsider)

  version = db.versions.get(swap.version_id) else return
  blend = db.blends.get(version.blend_id) else return
  if blend.is_closed and (as_outsider or blend.maker_id != user.id) {
    formula = Private(version.formula.owner, swap.formula)
    db.versions.put(swap.version_id, Version { ..version, formula })
  }
}

pub fn visit_hides_closed_blends(
  edit db: State,
  user: User,
  now: Now,
  id: Text,
  swap: Swap,
) -> ProofOnly<Bool> fails nothing {
  claim result

  before = outcome(() => visits.one(user, db, now, id))
  swap_secret(edit db, user, true, swap)
  after = outcome(() => visits.one(user, db, now, id))
  proof_only(identical(before, after))
}

pub fn recipe_hides_closed_blends(
  edit db: State,
  user: User,
  now: Now,
  id: Text,
  weights: List<BowlWeight>,
  as_outsider: Bool,
  swap: Swap,
) -> ProofOnly<Bool> fails nothing {
  claim result

  spec was = db
  before = outcome(() => visits.recipe(user, db, now, id, weights, as_outsider))
  swap_secret(edit db, user, as_outsider, swap)
  after = outcome(() => visits.recipe(user, db, now, id, weights, as_outsider))
  proof if access.readable(db, user, now, id) is some(found) {
    visits.same_bowl_recipes(was, db, user, found.details.bowls, weights, as_outsider)
  }

  proof_only(identical(before, after))
}

// The copy will be shown to the client, so this covers the user's own closed blends too.
pub fn copy_hides_closed_blends(
  edit db: State,
  user: User,
  now: Now,
  id: Text,
  swap: Swap,
) -> ProofOnly<Bool> fails nothing {
  claim result

  spec was = db
  before = outcome(() => repeats.start_from(user, db, now, id))
  swap_secret(edit db, user, true, swap)
  after = outcome(() => repeats.start_from(user, db, now, id))
  proof if access.readable(db, user, now, id) is some(found) {
    repeats.same_copies(was, db, user, found.details.bowls)
  }

  proof_only(identical(before, after))
}

// The user's own blend may hold a premix that she's been supplied.
pub fn batch_hides_closed_blends(
  edit db: State,
  user: User,
  id: Text,
  version: Int?,
  weight: Weight,
  as_outsider: Bool,
  swap: Swap,
) -> ProofOnly<Bool> fails nothing {
  claim result

  spec was = db
  before = outcome(() => blends.batch(user, db, id, version, weight, as_outsider))
  swap_secret(edit db, user, false, swap)
  after = outcome(() => blends.batch(user, db, id, version, weight, as_outsider))
  proof if db.blends.row(id) is some(blend)
      and blend.versions.get((version else blend.versions.size) - 1) is some(version_id)
      and access.inside(db, user, version_id) is some(formula) {
    recipes.same_recipe(was, db, user, formula, weight, as_outsider)
  }

  proof_only(identical(before, after))
}

// A search can't test a guess at what's in a closed blend.
pub fn search_hides_closed_blends(
  edit db: State,
  user: User,
  now: Now,
  scope: Scope,
  sought: Sought,
  page: Int,
  swap: Swap,
) -> ProofOnly<Bool> fails nothing {
  claim result

  spec was = db
  before = outcome(() => search.by_ingredient(user, db, now, scope, sought, page))
  swap_secret(edit db, user, false, swap)
  after = outcome(() => search.by_ingredient(user, db, now, scope, sought, page))
  proof search.same_findings(was, db, user, now, scope, sought, page)
  proof_only(identical(before, after))
}

// Asking for a premix can't show whether a closed blend holds it.
pub fn request_hides_closed_blends(
  edit db: State,
  user: User,
  edit tx: Tx,
  visit_id: Text?,
  version_id: Text,
  weight: Weight,
  note: premixes.Message,
  swap: Swap,
) -> ProofOnly<Bool> fails nothing {
  claim result

  spec was = db
  var first = copy db, first_tx = copy tx

  // allow(lost-edit): This is a dry run.
  before = outcome(
    () => premixes.request(user, edit first, edit first_tx, visit_id, version_id, weight, note)
  )
  swap_secret(edit db, user, false, swap)
  proof if visit_id is some(id) and access.readable(db, user, tx.now, id) is some(found) {
    premixes.same_premixes(was, db, user, found.details.bowls, version_id)
  }

  after =
    outcome(() => premixes.request(user, edit db, edit tx, visit_id, version_id, weight, note))
  proof_only(identical(before, after) and identical(first.requests, db.requests))
}

// ## Whom a visit is shared with

pub fn visit_hides_other_readers(
  edit db: State,
  user: User,
  now: Now,
  id: Text,
  weights: List<BowlWeight>,
  as_outsider: Bool,
  key: (Text, Text),
  share: Share?,
) -> ProofOnly<Bool> fails nothing {
  claim result

  if key.1 == user.id { return proof_only(true) }
  before = (
    outcome(() => visits.one(user, db, now, id)),
    outcome(() => visits.recipe(user, db, now, id, weights, as_outsider)),
  )
  if share is some(new_share) { db.shares.put(key, new_share) } else { db.shares.remove(key) }
  after = (
    outcome(() => visits.one(user, db, now, id)),
    outcome(() => visits.recipe(user, db, now, id, weights, as_outsider)),
  )
  proof_only(identical(before, after))
}

// ## Which visit a premix is for

// premixes.request claims that what it saves has nothing of the visit either.
pub fn requests_hide_visits(edit db: State, user: User, other: State) -> ProofOnly<Bool>
    fails nothing {
  claim result

  before = outcome(() => (premixes.list(user, db), premixes.count_waiting(user, db)))
  db.visits = copy other.visits
  db.shares = copy other.shares
  db.clients = copy other.clients
  after = outcome(() => (premixes.list(user, db), premixes.count_waiting(user, db)))
  proof_only(identical(before, after))
}

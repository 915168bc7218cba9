// These tests break each rule in rules.stet on purpose. The mutations never do, so nothing else
// would notice if a rule were weakened or removed.

// Ana and Bea are colorists, and Cleo is Ana's client.
fn sample() -> State {
  var db = State {}
  for id in ["ana", "bea"] {
    db.colorists.put(id, Colorist { salon: "Studio", email: "" })
  }

  db.clients.put(("ana", "cleo"), Client { since: Moment.epoch() })
  db
}

// Returns whether the rules let `user_id` make this edit to the sample.
fn is_allowed(user_id: Str, make_edit: fn(edit State)) -> Bool {
  before = sample()
  var after = copy before, tx = saved_state.fake_tx(user_id, Moment.epoch())
  make_edit(edit after)
  saved_state.run_rules(before, after, edit tx)
  tx.broken_rule is none
}

test "only they can change someone's name or salon" {
  moved = Colorist { salon: "Elsewhere", email: "" }
  user = each("ana", "bea")
  expect is_allowed(user, db => db.names.put("ana", "Ana")) == (user == "ana")
  expect is_allowed(user, db => db.colorists.put("ana", moved)) == (user == "ana")
}

test "only a client chooses her colorists" {
  (user, choice) = (each("cleo", "ana", "bea"), Client { since: Moment.epoch() })
  expect is_allowed(user, db => db.clients.put(("bea", "cleo"), choice)) == (user == "cleo")
  expect is_allowed(user, db => db.clients.remove(("ana", "cleo"))) == (user == "cleo")
}

test "only a colorist stocks her shelf" {
  (user, product) =
    (each("ana", "bea"), Private("ana", ShelfItem { product: Product { name: "6N" } }))
  expect is_allowed(user, db => db.products.put(("ana", "1"), product)) == (user == "ana")
}

// These tests break each rule in rules.stet on purpose. The mutations never do, so nothing else
// would notice if a rule were weakened or removed.
import ./mixing { blend, product }

// Ana and Bea are colorists, and Cleo is Ana's client. Ana has a closed blend.
fn sample() -> State {
  var db = State {}
  for id in ["ana", "bea"] {
    db.colorists.put(id, Colorist { salon: "Studio", email: "" })
  }

  db.clients.put(("ana", "cleo"), Client { since: Moment.epoch() })
  db.blends.put("ember", ember)
  db.versions.put("2", version("ana", [product("7C", 1)]))
  db
}

const ember = Blend {
  maker_id: "ana",
  name: "Ember",
  swatch: :red,
  is_closed: true,
  versions: ["2"],
}

fn version(owner: Str, formula: Formula, blend_id: Str = "ember") -> Version {
  Version { blend_id, number: 1, formula: Private(owner, formula) }
}

// Returns whether the rules let `user_id` make this edit to the sample.
fn is_allowed(user_id: Str, make_edit: fn(edit State)) -> Bool {
  before = sample()
  var after = copy before, tx = saved_state.fake_tx(user_id, Moment.epoch())
  make_edit(edit after)
  saved_state.run_rules(before, after, edit tx)
  tx.broken_rule is none
}

test "only they can change someone's name or salon" {
  moved = Colorist { salon: "Elsewhere", email: "" }
  user = each("ana", "bea")
  expect is_allowed(user, db => db.names.put("ana", "Ana")) == (user == "ana")
  expect is_allowed(user, db => db.colorists.put("ana", moved)) == (user == "ana")
}

test "only a client chooses her colorists" {
  (user, choice) = (each("cleo", "ana", "bea"), Client { since: Moment.epoch() })
  expect is_allowed(user, db => db.clients.put(("bea", "cleo"), choice)) == (user == "cleo")
  expect is_allowed(user, db => db.clients.remove(("ana", "cleo"))) == (user == "cleo")
}

test "only a colorist stocks her shelf" {
  (user, product) =
    (each("ana", "bea"), Private("ana", ShelfItem { product: Product { name: "6N" } }))
  expect is_allowed(user, db => db.products.put(("ana", "1"), product)) == (user == "ana")
}

test "only its maker can change, open or close a blend" {
  user = each("ana", "bea")
  opened = Blend { ..ember, is_closed: false }
  expect is_allowed(user, db => db.blends.put("ember", opened)) == (user == "ana")
  expect not is_allowed(user, db => db.blends.put("ember", Blend { ..ember, maker_id: "bea" }))
  expect not is_allowed(user, db => db.blends.remove("ember"))
}

test "a version of a blend never changes" {
  expect not is_allowed("ana", db => db.versions.put("2", version("ana", [product("7C", 2)])))
  expect not is_allowed("ana", db => db.versions.remove("2"))
}

test "a maker's blend holds only earlier blends that she may mix" {
  expect is_allowed("ana", db => db.versions.put("3", version("ana", [blend("2", 1)])))
  expect not is_allowed("ana", db => db.versions.put("1", version("ana", [blend("2", 1)])))
  expect not is_allowed("ana", db => db.versions.put("3", version("ana", [blend("3", 1)])))
  expect not is_allowed("bea", db => db.versions.put("3", version("bea", [product("7C", 1)])))
  expect not is_allowed("bea", db => {
    db.blends.put("copy", Blend { ..ember, maker_id: "bea", versions: ["3"] })
    db.versions.put("3", version("bea", [blend("2", 1)], blend_id: "copy"))
  })
}

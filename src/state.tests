// These tests break each rule in rules.stet on purpose. The mutations never do, so nothing else
// would notice if a rule were weakened or removed.
import ../share/formulas { Line }
import ./testing/samples { blend, gloss, gloss_of, product }

// Ana, Bea and Cy are colorists, and Cleo has chosen Ana and Cy. Ana has a closed blend, and has
// just recorded a visit, which Cleo has shared with Cy. Cy has asked for the blend twice.
fn sample() -> State {
  var db = State {}
  for id in ["ana", "bea", "cy"] {
    db.colorists.put(id, Colorist { salon: "Studio", email: "" })
  }

  db.clients.put(("ana", "cleo"), Client { since: Moment.epoch() })
  db.clients.put(("cy", "cleo"), Client { since: Moment.epoch() })
  db.blends.put("ember", ember)
  db.versions.put("2", version("ana", [product("7C", 1)]))
  db.visits.put("gloss", visit("ana", "cleo"))
  db.shares.put(("gloss", "cy"), until(24))
  db.requests.put("waiting", request)
  db.requests.put("declined", Request { ..request, status: :declined })
  db
}

const ember = Blend {
  maker_id: "ana",
  name: "Ember",
  swatch: :red,
  is_closed: true,
  versions: ["2"],
}

fn visit(colorist_id: Str, client_id: Str, line: Line = product("7C", 1)) -> Visit {
  Visit {
    colorist_id,
    client_id,
    recorded_at: Moment.epoch(),
    details: Private(client_id, gloss([line])),
  }
}

// Its last day is the one that ends, in UTC, after that many hours.
fn until(hours: Int) -> Share {
  ends_at = Moment.epoch() + 1h * hours
  Share { last_day: time.date(ends_at - 1h), ends_at }
}

const request = Request {
  sender_id: "cy",
  maker_id: "ana",
  version_id: "2",
  weight: 40,
  note: "",
  sent_at: Moment.epoch(),
}

fn version(owner: Str, formula: Formula, blend_id: Str = "ember") -> Version {
  Version { blend_id, number: 1, formula: Private(owner, formula) }
}

// Returns whether the rules let `user_id` make this edit to the sample.
fn is_allowed(
  user_id: Str,
  after_hours: Int = 0,
  before: State = sample(),
  make_edit: fn(edit State),
) -> Bool {
  var after = copy before, tx = saved_state.fake_tx(user_id, Moment.epoch() + 1h * after_hours)
  make_edit(edit after)
  saved_state.run_rules(before, after, edit tx)
  tx.broken_rule is none
}

fn delete_gloss(edit db: State) {
  db.visits.remove("gloss")
  db.shares.remove(("gloss", "cy"))
}

test "only they can change someone's name or salon" {
  moved = Colorist { salon: "Elsewhere", email: "" }
  user = each("ana", "bea")
  expect is_allowed(user, db => db.names.put("ana", "Ana")) == (user == "ana")
  expect is_allowed(user, db => db.colorists.put("ana", moved)) == (user == "ana")
}

test "only a client chooses her colorists" {
  (user, choice) = (each("cleo", "ana", "bea"), Client { since: Moment.epoch() })
  expect is_allowed(user, db => db.clients.put(("bea", "cleo"), choice)) == (user == "cleo")
  expect is_allowed(user, db => db.clients.remove(("ana", "cleo"))) == (user == "cleo")
}

test "only a colorist stocks her shelf" {
  (user, product) =
    (each("ana", "bea"), Private("ana", ShelfItem { product: Product { name: "6N" } }))
  expect is_allowed(user, db => db.products.put(("ana", "1"), product)) == (user == "ana")
}

test "only its maker can change, open or close a blend" {
  user = each("ana", "bea")
  opened = Blend { ..ember, is_closed: false }
  expect is_allowed(user, db => db.blends.put("ember", opened)) == (user == "ana")
  expect not is_allowed(user, db => db.blends.put("ember", Blend { ..ember, maker_id: "bea" }))
  expect not is_allowed(user, db => db.blends.remove("ember"))
}

test "a version of a blend never changes" {
  expect not is_allowed("ana", db => db.versions.put("2", version("ana", [product("7C", 2)])))
  expect not is_allowed("ana", db => db.versions.remove("2"))
}

test "a maker's blend holds only earlier blends that she may mix" {
  expect is_allowed("ana", db => db.versions.put("3", version("ana", [blend("2", 1)])))
  expect not is_allowed("ana", db => db.versions.put("3", version("ana", [blend("3", 1)])))
  expect not is_allowed("bea", db => db.versions.put("3", version("bea", [product("7C", 1)])))
  expect not is_allowed("bea", db => {
    db.blends.put("copy", Blend { ..ember, maker_id: "bea", versions: ["3"] })
    db.versions.put("3", version("bea", [blend("2", 1)], blend_id: "copy"))
  })
}

test "a blend's id sorts after those of the blends in it" {
  id = each("1", "3")
  expect is_allowed("ana", db => db.versions.put(id, version("ana", [blend("2", 1)])))
    == (id == "3")
}

test "a blend can't hold one that's saved in the same change" {
  expect not is_allowed("ana", db => {
    db.versions.put("3", version("ana", [product("7C", 1)]))
    db.versions.put("4", version("ana", [blend("3", 1)]))
  })
}

test "another's blend can be mixed once it's been supplied, but only that version of it" {
  (status, id) = (each(Status.waiting, Status.declined, Status.supplied), each("2", "3"))
  var before = sample()
  before.versions.put("3", version("ana", [product("6R", 1)]))
  before.requests.put("answered", Request { ..request, status })
  may_mix = status is :supplied and id == "2"

  in_visit = visit("cy", "cleo", line: blend(id, 1))
  expect is_allowed("cy", before: before, db => db.visits.put("new", in_visit)) == may_mix
  expect may_mix == is_allowed("cy", before: before, db => {
    db.blends.put("dusk", Blend { ..ember, maker_id: "cy", versions: ["4"] })
    db.versions.put("4", version("cy", [blend(id, 1)], blend_id: "dusk"))
  })
}

test "only a colorist whom the client has chosen writes her visits" {
  expect is_allowed("ana", db => db.visits.put("new", visit("ana", "cleo")))
  expect not is_allowed("bea", db => db.visits.put("new", visit(each("ana", "bea"), "cleo")))
  expect not is_allowed(each("cleo", "cy"), db => delete_gloss(edit db))
}

test "a visit is fixed after seven days, and never changes hands" {
  (hours, corrected) = (each(167, 168), visit("ana", "cleo", line: product("6N", 1)))
  expect is_allowed("ana", after_hours: hours, db => db.visits.put("gloss", corrected))
    == (hours < 168)
  expect is_allowed("ana", after_hours: hours, db => delete_gloss(edit db)) == (hours < 168)
  expect not is_allowed("ana", db => db.visits.put("gloss", visit("ana", "bea")))
  expect not is_allowed("ana", db => db.visits.put("gloss", visit("cy", "cleo")))
  postdated = Visit { ..corrected, recorded_at: Moment.epoch() + 1h }
  expect not is_allowed("ana", db => db.visits.put(each("gloss", "new"), postdated))
}

test "a visit's formula has only blends that its colorist may mix" {
  user = each("ana", "cy")
  with_ember = visit(user, "cleo", line: blend("2", 1))
  expect is_allowed(user, db => db.visits.put("new", with_ember)) == (user == "ana")
}

fn visit_of(colorist_id: Str, first: Bowl, second: Bowl) -> Visit {
  Visit { ..visit(colorist_id, "cleo"), details: Private("cleo", gloss_of([first, second])) }
}

const roots = Bowl { name: "Roots", formula: [product("7C", 1)], weight: 60 }

test "a later bowl has only blends that its colorist may mix too" {
  user = each("ana", "cy")
  toner = Bowl { id: 1, name: "Toner", formula: [blend("2", 1)], weight: 30 }
  expect is_allowed(user, db => db.visits.put("new", visit_of(user, roots, toner)))
    == (user == "ana")
}

test "each of several bowls has a name of its own" {
  name = each("Toner", " ROOTS", " ", "")
  both = visit_of("ana", roots, Bowl { ..roots, id: 1, name })
  expect is_allowed("ana", db => db.visits.put(each("new", "gloss"), both)) == (name == "Toner")
}

test "only the client shares her visits, and only with a colorist" {
  user = each("cleo", "ana", "bea", "cy")
  expect is_allowed(user, db => db.shares.put(("gloss", "bea"), until(24))) == (user == "cleo")
  expect is_allowed(user, db => db.shares.put(("gloss", "cy"), until(48))) == (user == "cleo")
  expect is_allowed(user, db => db.shares.remove(("gloss", "cy"))) == (user == "cleo")
  expect not is_allowed(user, db => db.shares.put(("gloss", "dara"), until(24)))
  expect not is_allowed(user, db => db.shares.put(("nothing", "bea"), until(24)))
}

test "a deleted visit takes its shares with it" {
  expect is_allowed("ana", db => delete_gloss(edit db))
  expect not is_allowed("ana", db => db.visits.remove("gloss"))
}

test "a share is saved with time left to run" {
  hours = each(23, 24)
  expect is_allowed("cleo", after_hours: hours, db => db.shares.put(("gloss", "bea"), until(24)))
    == (hours < 24)
}

test "a share ends as its last day does, somewhere in the world" {
  (past_midnight, is_near) =
    each((0s - 14h - 1ms, false), (0s - 14h, true), (12h, true), (12h + 1ms, false))
  share = Share { ..until(48), ends_at: Moment.epoch() + 48h + past_midnight }
  expect is_allowed("cleo", db => db.shares.put(("gloss", each("bea", "cy")), share)) == is_near
}

test "only a blend's maker answers a request, and only once" {
  (user, supplied) = (each("ana", "cy"), Request { ..request, status: :supplied })
  expect is_allowed(user, db => db.requests.put("new", request)) == (user == "cy")
  expect is_allowed(user, db => db.requests.remove("waiting")) == (user == "cy")
  expect is_allowed(user, db => db.requests.put("waiting", supplied)) == (user == "ana")
  expect not is_allowed(user, db => db.requests.put(each("new", "declined"), supplied))
  expect not is_allowed(user, db => db.requests.remove("declined"))
  expect not is_allowed(user, db => db.requests.put("new", Request { ..request, maker_id: "cy" }))
  expect not is_allowed(user, db => db.requests.put("waiting", Request { ..supplied, weight: 9 }))
}

test "a colorist requests only another's closed blend, or a refill" {
  sender = each("ana", "bea", "cleo")
  expect is_allowed(sender, db => db.requests.put("new", Request { ..request, sender_id: sender }))
    == (sender == "bea")

  var opened = sample()
  opened.blends.put("ember", Blend { ..ember, is_closed: false })
  expect not is_allowed("cy", before: opened, db => db.requests.put("new", request))
  opened.requests.put("supplied", Request { ..request, status: :supplied })
  expect is_allowed("cy", before: opened, db => db.requests.put("new", request))
}

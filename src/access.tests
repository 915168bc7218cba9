// These tests find each export by themselves, so they cover any that's added later.
import calls { Edit, Seen }
import server/access_test { Customer }
import server/request_search
import server/scenarios { Reply, TestClient, anonymous }
import server/two_worlds
import ../share/bowls { Bowl, BowlWeight }
import ../share/formulas { Line }
import ../share/products { Kind, Product }
import ./account
import ./blends { Details }
import ./clients
import ./main { play }
import ./premixes
import ./repeats
import ./search { Scope }
import ./sharing
import ./shelf
import ./visits
import ./testing/actions {
  add_blend, ask, extend_share, open_blend, read, revise_blend, share_with, use_blend, version_of,
}
import ./testing/people { choose, client_of, colorist, id_of, joined, reset_password }
import ./testing/samples { blend, day, gloss, gloss_of, product, timed }
import ./testing/stories { Story, story, taken_apart }

test "each route keeps one circle of people apart from another" with scenarios {
  set_time_limit(10m)
  access_test.run(play, set_up_circle, [
    :shared("/_calls/account/join"),
    :shared("/_calls/reset/*"),

    // A client may pick any colorist from the directory.
    :shared_reply("/_calls/colorists/search"),
    :shared_input("/_calls/clients/choose", "colorist_id"),
    :shared_input("/_calls/sharing/share", "reader_id"),
  ])
}

test "no request breaks a rule" (seed: request_search.Seed) with scenarios {
  set_time_limit(10m)
  request_search.run(play, seed, set_up_circle)
}

// A colorist, her client, and a reader whom the client has shared a visit with.
fn set_up_circle(name: Str) -> Customer {
  (maker, reader) = (colorist(name), colorist("reader-{name}"))
  (client, signed_out) = (client_of(maker, "client-{name}"), joined("old-{name}"))
  expect signed_out.post("/_calls/sign_out", "").status() == 204
  reset_password("old-{name}")
  _ = maker.send(Server.account.rename(Edit.of(name, "{name} Smith")))

  maker.send(Server.shelf.add(Product { name: "{name} red" }))
  _ = add_blend(maker, "{name} ember", [product("{name} red", 1)], true)
  ember = use_blend(maker, "{name} ember", 1)
  glow = add_blend(maker, "{name} glow", [ember], false)
  revise_blend(maker, glow, [ember, product("{name} gold", 1)])
  maker.send(Server.blends.close(glow))
  open_blend(maker, glow)
  first = gloss([ember, product("{name} gold", 2)])
  visit = maker.send(Server.visits.record(id_of(client), first))
  corrected = VisitDetails { ..timed(first, 35), service: "{name} gloss" }
  _ = maker.send(Server.visits.correct(visit, Edit.of(first, corrected)))
  share_with(client, visit, reader)
  client.send(Server.sharing.stop(visit, id_of(reader)))
  share_with(client, visit, reader)
  extend_share(client, visit, reader, "2027-04-30")
  _ = reader.send(Server.repeats.start_from(visit))
  reader.send(Server.premixes.withdraw(ask(reader, visit, version_of(maker, "{name} ember"))))
  _ = ask(reader, visit, version_of(maker, "{name} ember"))
  (bought, mixed) = (gloss([product("{name} gold", 1)]), gloss([ember]))
  mistake = maker.send(Server.visits.record(id_of(client), bought))
  for change in [Edit.of(bought, mixed), Edit.of(mixed, bought)] {
    _ = maker.send(Server.visits.correct(mistake, change))
  }

  maker.send(Server.visits.delete(mistake, Seen.of(bought)))

  // The test looks for leaks of what the first person sees, so she's a client and a reader too.
  for person in [copy maker, copy client] { choose(person, reader) }
  plain = VisitDetails { ..gloss([product("{name} ash", 1)]), service: "{name} toner" }
  hers = reader.send(Server.visits.record(id_of(maker), plain))
  share_with(maker, hers, colorist("next-{name}"))
  share_with(client, reader.send(Server.visits.record(id_of(client), plain)), maker)
  for scope in Scope.all {
    _ = maker.send(Server.search.by_ingredient(scope, "{name} ash"))
  }

  Customer { people: [maker, client, reader], refused: [(signed_out, "/_calls/account/me")] }
}

// The first test can't vary what a correction began from, since that has to match what's saved.
test "no form of correction by anyone else changes a visit, or tests a guess at it" with scenarios {
  play(() => {
    (Story { ana, cleo, visit, .. }, bea, di) = (story(), colorist("Bea"), colorist("Di"))
    share_with(cleo, visit, bea)
    for chosen in [copy bea, copy di] { choose(cleo, chosen) }
    saved = ana.send(Server.visits.one(visit)).details
    var guesses: List<VisitDetails> = [saved, timed(saved, 20), gloss([use_blend(ana, "Ember", 1)])]
    for kind in Kind.all {
      guesses.push(gloss([Line { ingredient: :product(Product { name: "7C", kind }), parts: 1 }]))
    }

    for (person, status) in [(cleo, 403), (bea, 403), (di, 404)] {
      var refusals = Set<(Int, Text)>()
      for was in guesses {
        for wanted in guesses {
          reply = person.post_call(Server.visits.correct(visit, Edit.of(was, wanted)))
          refusals.add((reply.status(), reply.body))
        }

        reply = person.post_call(Server.visits.delete(visit, Seen.of(was)))
        refusals.add((reply.status(), reply.body))
      }

      expect refusals.size == 1 and refusals.all(refusal => refusal.0 == status)
    }

    expect ana.send(Server.visits.one(visit)).details == saved
  })
}

// Each test below plays a scene twice, changing only a secret, and fails if any route then sends an
// outsider something different.

test "nobody else can tell what's in a closed blend that's inside an open one" with scenarios {
  set_time_limit(10m)
  two_worlds.run(play, worlds => {
    (ana, bea) = (colorist("Ana"), colorist("Bea"))
    cleo = client_of(ana, "Cleo")
    _ = add_blend(ana, "Base", [product("8N", 1), product("Clear", 2)], false)
    base = use_blend(ana, "Base", 3)
    _ = worlds.secretly_either(
      owner: ana,
      outsiders: [bea, cleo, anonymous()],
      () => ana.post_call(
        Server.blends.add(Details { name: "Ember", formula: [product("7C", 1)] }, true)
      ),
      () => ana.post_call(
        Server.blends.add(Details { name: "Ember", formula: [base, product("6R", 2)] }, true)
      ),
    )

    _ = add_blend(ana, "Glow", [use_blend(ana, "Ember", 1), product("8N", 3)], false)
    visit = ana.send(
      Server.visits.record(id_of(cleo), gloss([use_blend(ana, "Glow", 2), product("7C", 1)]))
    )
    share_with(cleo, visit, bea)

    // Bea gets the premix, and mixes a blend of her own with it.
    ana.send(Server.premixes.answer(ask(bea, visit, version_of(ana, "Ember")), true, ""))
    _ = add_blend(bea, "Dusk", [use_blend(bea, "Ember", 1), product("7C", 1)], false)
    guess_by_correcting(bea, cleo, visit, [version_of(ana, "Base"), version_of(ana, "Ember")])
    weigh_out(anonymous(), visit)
    guess_by_searching(anonymous())
    use_accounts([bea, cleo])
  })
}

test "nobody else can tell whether a closed blend holds what another bowl has" with scenarios {
  set_time_limit(10m)
  two_worlds.run(play, worlds => {
    (ana, bea) = (colorist("Ana"), colorist("Bea"))
    cleo = client_of(ana, "Cleo")
    _ = add_blend(ana, "Base", [product("8N", 1)], true)
    (base, violet) = (use_blend(ana, "Base", 3), product("9V", 1))
    _ = worlds.secretly_either(
      owner: ana,
      outsiders: [bea, cleo],
      () => ana.post_call(
        Server.blends.add(Details { name: "Ember", formula: [product("6R", 1)] }, true)
      ),
      () => ana.post_call(
        Server.blends.add(Details { name: "Ember", formula: [base, violet] }, true)
      ),
    )

    details = gloss_of([
      Bowl { id: 0, name: "Toner", formula: [base, violet], weight: 30 },
      Bowl { id: 1, name: "Lengths", formula: [use_blend(ana, "Ember", 1)], weight: 90 },
    ])

    visit = ana.send(Server.visits.record(id_of(cleo), details))
    share_with(cleo, visit, bea)
    _ = ask(bea, visit, version_of(ana, "Ember"))
    guess_by_correcting(bea, cleo, visit, [version_of(ana, "Base")])
    guess_by_revising(bea, version_of(ana, "Base"))
    use_accounts([bea, cleo])
  })
}

test "a visit's colorist and its other readers can't tell that it's been shared" with scenarios {
  set_time_limit(10m)
  two_worlds.run(play, worlds => {
    (Story { ana, cleo, visit, .. }, bea, di) = (story(), colorist("Bea"), colorist("Di"))
    share_with(cleo, visit, di)
    with_bea = Server.sharing.share(visit, "UTC", id_of(bea), day("2027-03-31"))
    _ = worlds.secretly(owner: cleo, outsiders: [ana, di], () => cleo.post_call(with_bea))
    guess_by_correcting(ana, cleo, visit, [version_of(ana, "Ember")])
    use_accounts([ana, di])
  })
}

test "a reader can't tell that the client has other visits" with scenarios {
  set_time_limit(10m)
  two_worlds.run(play, worlds => {
    (Story { ana, cleo, ember, visit, .. }, bea) = (story(), colorist("Bea"))
    share_with(cleo, visit, bea)
    choose(cleo, bea)
    another = Server.visits.record(id_of(cleo), gloss([product("6N", 1)]))
    hidden = worlds.secretly(owner: cleo, outsiders: [bea], () => ana.post_call(another))
    guess_by_correcting(bea, cleo, hidden.body.replace("\"", ""), [version_of(ana, "Ember")])
    _ = bea.post_call(Server.blends.batch(ember, none, 120, false))
    use_accounts([bea])
  })
}

test "a reader can't tell that the client has left the visit's colorist" with scenarios {
  set_time_limit(10m)
  two_worlds.run(play, worlds => {
    (Story { ana, cleo, visit, .. }, bea) = (story(), colorist("Bea"))
    share_with(cleo, visit, bea)
    leaving = Server.clients.leave(id_of(ana))
    _ = worlds.secretly(owner: cleo, outsiders: [bea], () => cleo.post_call(leaving))
    guess_by_correcting(bea, cleo, visit, [version_of(ana, "Ember")])
    use_accounts([bea])
  })
}

test "a reader and a colorist who has been left can't tell that a client gave her address"
    with scenarios {
  set_time_limit(10m)
  two_worlds.run(play, worlds => {
    (Story { ana, cleo, visit, .. }, bea, di) = (story(), colorist("Bea"), colorist("Di"))
    flo = colorist("Flo")
    (left, kept) = (id_of(bea), id_of(flo))
    _ = worlds.secretly_either(
      owner: flo,
      outsiders: [bea, di],
      () => choose_both(cleo, left, kept, was_told: true),
      () => choose_both(cleo, left, kept, was_told: false),
    )

    plain = gloss([product("6N", 1)])
    beas = bea.send(Server.visits.record(id_of(cleo), plain))
    for shared in [visit, beas] { share_with(cleo, shared, di) }
    cleo.send(Server.clients.leave(left))
    dara = joined("Dara")
    for outsider in [copy bea, copy di] {
      guess_by_correcting(outsider, dara, beas, [version_of(ana, "Ember")])
      _ = outsider.post_call(Server.visits.delete(beas, Seen.of(plain)))
    }

    use_accounts([bea, di])
  })
}

fn choose_both(client: TestClient, first: Str, second: Str, was_told: Bool) -> Reply {
  client.send(Server.clients.choose(first, was_told: was_told))
  client.post_call(Server.clients.choose(second, was_told: was_told))
}

test "a maker can't tell which client or visit a premix is requested for" with scenarios {
  set_time_limit(10m)
  two_worlds.run(play, worlds => {
    (Story { ana, cleo, visit, .. }, bea) = (story(), colorist("Bea"))
    (dara, ember) = (client_of(ana, "Dara"), version_of(ana, "Ember"))
    daras = ana.send(Server.visits.record(id_of(dara), gloss([blend(ember, 1)])))
    _ = worlds.secretly_either(
      owner: bea,
      outsiders: [ana],
      () => share_and_request(cleo, visit, bea, ember),
      () => share_and_request(dara, daras, bea, ember),
    )

    received = ana.send(Server.premixes.list()).received
    ana.send(Server.premixes.answer(received[0].id, true, "At the desk"))
    guess_by_correcting(ana, cleo, visit, [ember])
    use_accounts([ana])
  })
}

fn share_and_request(client: TestClient, visit: Str, reader: TestClient, version_id: Str) -> Reply {
  share_with(client, visit, reader)
  reader.post_call(Server.premixes.request(visit, version_id, 40, "By Friday?"))
}

test "those who have read an open blend can't tell how it's revised once it's closed"
    with scenarios {
  set_time_limit(10m)
  two_worlds.run(play, worlds => {
    (Story { ana, cleo, ember, glow, visit }, bea) = (story(), colorist("Bea"))
    share_with(cleo, visit, bea)
    ana.send(Server.premixes.answer(ask(bea, visit, version_of(ana, "Ember")), true, ""))
    open_blend(ana, ember)
    expect read(bea, visit) == taken_apart
    ana.send(Server.blends.close(ember))

    // In one world it keeps its ingredients, and in the other it holds the open blend that holds
    // it.
    saved = ana.send(Server.blends.one(ember)).details
    same = Details { ..saved, formula: [product("7C", 4), product("Secret red", 2)] }
    nested = Details { ..saved, formula: [use_blend(ana, "Glow", 1)] }
    _ = worlds.secretly_either(
      owner: ana,
      outsiders: [bea, cleo],
      () => ana.post_call(Server.blends.revise(ember, Edit.of(saved, same))),
      () => ana.post_call(Server.blends.revise(ember, Edit.of(saved, nested))),
    )

    old_glow = version_of(ana, "Glow")
    revise_blend(ana, glow, [use_blend(ana, "Ember", 1), product("8N", 2)])
    second = ana.send(Server.visits.record(id_of(cleo), gloss([use_blend(ana, "Glow", 1)])))
    share_with(cleo, second, bea)
    ana.send(Server.premixes.answer(ask(bea, second, version_of(ana, "Ember")), true, ""))
    guess_by_correcting(bea, cleo, second, [old_glow, version_of(ana, "Ember")])
    for outsider in [copy bea, copy cleo] {
      _ = outsider.post_call(Server.blends.batch(ember, 2, 120, false))
    }

    use_accounts([bea, cleo])
  })
}

test "nobody else can tell that a closed blend has been revised, until the new version is used"
    with scenarios {
  set_time_limit(10m)
  two_worlds.run(play, worlds => {
    (Story { ana, cleo, ember, visit, .. }, bea) = (story(), colorist("Bea"))
    share_with(cleo, visit, bea)
    first = version_of(ana, "Ember")
    ana.send(Server.premixes.answer(ask(bea, visit, first), true, ""))
    saved = ana.send(Server.blends.one(ember)).details
    revising =
      Server.blends.revise(ember, Edit.of(saved, Details { ..saved, formula: [product("5R", 1)] }))
    _ = worlds.secretly(owner: ana, outsiders: [bea], () => ana.post_call(revising))
    guess_by_correcting(bea, cleo, visit, [first])
    use_accounts([bea])
  })
}

test "a blend that was open leaves nothing of itself in a visit once it's closed" with scenarios {
  set_time_limit(10m)
  two_worlds.run(play, worlds => {
    (ana, bea) = (colorist("Ana"), colorist("Bea"))
    cleo = client_of(ana, "Cleo")
    _ = add_blend(ana, "Base", [product("8N", 1)], true)
    (base, plain) = (use_blend(ana, "Base", 3), product("7C", 1))
    _ = worlds.secretly_either(
      owner: ana,
      outsiders: [bea, cleo],
      () => ana.post_call(Server.blends.add(Details { name: "Ember", formula: [plain] }, false)),
      () => ana.post_call(Server.blends.add(Details { name: "Ember", formula: [base] }, false)),
    )

    // All of this is saved while it's open, and nobody else looks until it's closed.
    _ = add_blend(ana, "Glow", [use_blend(ana, "Ember", 1), plain], false)
    formula = [use_blend(ana, "Ember", 1), use_blend(ana, "Glow", 2)]
    visit = ana.send(Server.visits.record(id_of(cleo), gloss(formula)))
    share_with(cleo, visit, bea)
    ember = ana.send(Server.blends.list()).first_where(it => it.name == "Ember") else never
    ana.send(Server.blends.close(ember.id))

    _ = bea.post_call(Server.premixes.request(visit, version_of(ana, "Base"), 40, ""))
    _ = ask(bea, visit, version_of(ana, "Ember"))
    guess_by_correcting(bea, cleo, visit, [version_of(ana, "Base")])
    guess_by_revising(bea, version_of(ana, "Base"))
    use_accounts([bea, cleo])
  })
}

test "a maker can't tell that her premix is in another colorist's closed blend" with scenarios {
  set_time_limit(10m)
  two_worlds.run(play, worlds => {
    (Story { ana, cleo, visit, .. }, bea) = (story(), colorist("Bea"))
    share_with(cleo, visit, bea)
    ember = version_of(ana, "Ember")
    ana.send(Server.premixes.answer(ask(bea, visit, ember), true, ""))
    _ = worlds.secretly_either(
      owner: bea,
      outsiders: [ana],
      () => bea.post_call(
        Server.blends.add(Details { name: "Dusk", formula: [blend(ember, 1)] }, true)
      ),
      () => bea.post_call(
        Server.blends.add(Details { name: "Dusk", formula: [product("9V", 1)] }, true)
      ),
    )

    choose(cleo, bea)
    beas = bea.send(Server.visits.record(id_of(cleo), gloss([use_blend(bea, "Dusk", 1)])))
    share_with(cleo, beas, ana)
    bea.send(Server.premixes.answer(ask(ana, beas, version_of(bea, "Dusk")), true, ""))
    guess_by_correcting(ana, cleo, beas, [version_of(bea, "Dusk")])
    use_accounts([ana])
  })
}

// two_worlds can't make up arguments for the calls below, but it compares what they're answered.

// The outsider tries to correct the target with a right and a wrong guess at what it says. Then she
// corrects a visit of her own, to have each of these blends.
fn guess_by_correcting(outsider: TestClient, client: TestClient, target: Str, versions: [Text]) {
  weigh_out(outsider, target)
  plain = gloss([product("6N", 1)])
  longer = timed(plain, 20)
  _ = outsider.post_call(Server.visits.correct(target, Edit.of(plain, longer)))
  _ = outsider.post_call(Server.visits.correct(target, Edit.of(longer, plain)))

  choose(client, outsider)
  hers = outsider.send(Server.visits.record(id_of(client), plain))
  _ = outsider.send(Server.visits.correct(hers, Edit.of(plain, longer)))
  for id in versions {
    saved = outsider.send(Server.visits.one(hers)).details
    guess = timed(gloss([blend(id, 1)]), 20)
    _ = outsider.post_call(Server.visits.correct(hers, Edit.of(saved, guess)))
  }
}

fn guess_by_revising(outsider: TestClient, version_id: Str) {
  hers = add_blend(outsider, "Guess", [product("6N", 1)], true)
  revise_blend(outsider, hers, [product("6N", 2)])
  expect revise_blend(outsider, hers, [blend(version_id, 1)]) fails e and e.kind is :invalid
}

// These are the names that the scenes above keep secret.
fn guess_by_searching(outsider: TestClient) {
  for guess in "5R,6N,6R,7C,8N,9V,Clear,Secret red,Base,Ember,Glow".split(',') {
    for scope in Scope.all {
      _ = outsider.post_call(Server.search.by_ingredient(scope, guess))
    }
  }
}

// There are too many choices of bowls and weights for two_worlds to try them all.
fn weigh_out(outsider: TestClient, visit: Str) {
  entered = [BowlWeight { bowl_id: 0, weight: 5_000 }, BowlWeight { bowl_id: 1, weight: 77.7 }]
  for as_outsider in [false, true] {
    _ = outsider.post_call(Server.visits.recipe(visit, [], as_outsider))
    _ = outsider.post_call(Server.visits.recipe(visit, entered, as_outsider))
  }
}

fn use_accounts(outsiders: [TestClient]) {
  for outsider in outsiders {
    for listing in [outsider.send(Server.visits.mine()), outsider.send(Server.sharing.with_me())] {
      for visit in listing.visits { weigh_out(outsider, visit.id) }
    }

    guess_by_searching(outsider)
    name = outsider.send(Server.account.me()).name
    _ = outsider.send(Server.account.rename(Edit.of(name, "{name} Smith")))
  }

  _ = joined("Eve")
  reset_password("Eve")
}

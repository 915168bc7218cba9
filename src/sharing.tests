import calls { Edit, Seen }
import tasks
import test_tabs { css, open_blank_tab, role }
import server/scenarios { becomes_true, kill, move_clock, start, wait }
import ./clients
import ./main { play }
import ./visits { Details }
import ./testing/actions { extend_share, open_blend, read, share_with }
import ./testing/people { client_of, colorist, id_of, joined, sign_in_by_form }
import ./testing/samples { day, gloss, product, timed }
import ./testing/screens { open_visit, shown_steps }
import ./testing/stories { Appointment, Story, appointment, story, taken_apart, with_premix }

test "a reader gets the one visit that was shared, with its closed blend as a premix"
    with scenarios {
  play(() => {
    (Story { ana, cleo, ember, visit, .. }, bea) = (story(), colorist("Bea"))
    other = ana.send(Server.visits.record(id_of(cleo), gloss([product("6N", 1)])))
    share_with(cleo, visit, bea)
    expect read(bea, visit) == with_premix
    expect read(bea, other) fails e and e.kind is :not_found
    expect bea.send(Server.sharing.with_me()).visits.map(shared => shared.id) == [visit]
    expect bea.send(Server.clients.page(id_of(cleo))).listing.visits.map(shared => shared.id)
      == [visit]

    open_blend(ana, ember)
    expect read(bea, visit) == taken_apart
  })
}

test "only the client shares a visit, stops a share or sees who has it" with scenarios {
  play(() => {
    (Story { ana, cleo, visit, .. }, bea, di) = (story(), colorist("Bea"), colorist("Di"))
    share_with(cleo, visit, bea)
    for (person, kind) in [
      (ana, calls.CallErrorKind.forbidden),
      (copy bea, calls.CallErrorKind.forbidden),
      (copy di, calls.CallErrorKind.not_found),
    ] {
      expect share_with(person, visit, di) fails e and e.kind == kind
      expect share_with(person, visit, bea, until: "2030-01-01") fails e and e.kind == kind
      expect extend_share(person, visit, bea, "2030-01-01") fails e and e.kind == kind
      expect extend_share(person, visit, di, "2030-01-01") fails e and e.kind == kind
      expect person.send(Server.sharing.stop(visit, id_of(bea))) fails e and e.kind == kind
      expect person.send(Server.sharing.readers(visit)) fails e and e.kind == kind
    }

    expect cleo.send(Server.sharing.readers(visit)).map(it => "{it.colorist.name} {it.last_day}")
      == ["Bea 2027-03-31"]
    seen = Seen.of(bea.send(Server.visits.one(visit)).details)
    expect bea.send(Server.visits.delete(visit, seen)) fails e and e.kind is :forbidden
  })
}

test "a share lasts to the client's midnight, through a restart, and can be renewed"
    with scenarios {
  // The clocks in Los Angeles go forward on March 14.
  (time_zone, hours_left) = each(
    ("UTC", 327),
    ("America/Los_Angeles", 334),
    ("Asia/Tokyo", 318),
    ("Nowhere", 327),
    ("Pacific/Kiritimati", 313),
    ("Etc/GMT+12", 339),
  )
  play(() => {
    (Story { cleo, visit, .. }, bea) = (story(), colorist("Bea"))
    share_with(cleo, visit, bea, until: "2027-03-14", time_zone: time_zone)
    wait(1h * hours_left - 5m)
    kill()
    start([])
    expect read(bea, visit) == with_premix

    wait(5m)
    expect read(bea, visit) fails e and e.message.contains("That share has ended")
    expect bea.send(Server.visits.one(visit)) fails e and e.kind is :forbidden
    expect bea.send(Server.sharing.with_me()).visits.is_empty()
    expect bea.send(Server.clients.page(id_of(cleo))) fails e and e.kind is :not_found
    expect cleo.send(Server.sharing.readers(visit))[0].has_ended

    share_with(cleo, visit, bea)
    expect read(bea, visit) == with_premix
  })
}

// The rules would refuse a share whose end was outside these limits.
test "in every time zone, a day ends from 14 hours before it does in UTC to 12 hours after" {
  for last_day in ["2027-03-13", "2027-09-04", "2027-12-31", "2400-06-30", "9999-12-30"].map(
    text => day(text)
  ) {
    midnight = last_day.start_of_day() + 24h
    for name in tzdata.names() {
      expect end_of(last_day, name) is some(end) and midnight - 14h <= end <= midnight + 12h
    }
  }
}

test "a share needs another colorist, and a date that hasn't passed" with scenarios {
  play(() => {
    (Story { ana, cleo, visit, .. }, bea) = (story(), colorist("Bea"))
    expect share_with(cleo, visit, joined("Dara")) fails e and e.kind is :not_found
    expect share_with(cleo, visit, ana) fails e and e.field == "reader_id"
    expect share_with(cleo, visit, bea, until: "2027-02-28") fails e
      and e.message == "That date has passed."
    expect share_with(cleo, visit, bea, until: "0001-01-01") fails e
      and e.message == "That date has passed."
    expect share_with(cleo, visit, bea, until: "9999-12-31") fails e and e.field == "last_day"
    share_with(cleo, visit, bea, until: each("2027-03-01", "9999-12-30"))
    expect read(bea, visit) == with_premix
  })
}

test "a stopped share isn't brought back by a late copy of the request that made it"
    with scenarios {
  play(() => {
    (Story { cleo, visit, .. }, bea) = (story(), colorist("Bea"))
    same_call = cleo.with_header("idempotency-key", "first-share")
    share_with(same_call, visit, bea)
    cleo.send(Server.sharing.stop(visit, id_of(bea)))
    share_with(same_call, visit, bea)
    expect read(bea, visit) fails e and e.kind is :not_found
  })
}

test "a stopped share isn't brought back by setting the clock back" with scenarios {
  play(() => {
    (Story { cleo, visit, .. }, bea) = (story(), colorist("Bea"))
    share_with(cleo, visit, bea)
    wait(3h)
    cleo.send(Server.sharing.stop(visit, id_of(bea)))
    kill()
    move_clock(0s - 2h)
    start([])
    expect read(bea, visit) fails e and e.kind is :not_found
  })
}

test "a visit that's deleted while it's being shared leaves its reader nothing" with scenarios {
  play(() => {
    (Story { ana, cleo, visit, .. }, bea) = (story(), colorist("Bea"))
    deleting = Server.visits.delete(visit, Seen.of(ana.send(Server.visits.one(visit)).details))
    sharing_it = Server.sharing.share(visit, "UTC", id_of(bea), day("2027-03-31"))
    simulate(only: [], () => {
      replies = tasks.map_index(2, i => if i == 0 {
        ana.post_call(deleting)
      } else {
        cleo.post_call(sharing_it)
      })

      expect replies[0].status() == 200 and replies[1].status() is 200 | 404
    })

    expect read(bea, visit) fails e and e.kind is :not_found
    expect bea.send(Server.sharing.with_me()).visits.is_empty()
  })
}

// ## Through the page

test "a client shares a visit, its reader scales it, and she stops sharing"
    with scenarios, test_tabs {
  set_time_limit(2m)
  play(() => {
    (Story { cleo, visit, .. }, bea) = (story(), colorist("Bea", "Fern & Fox").open_tab("/"))
    hers = cleo.open_tab("/visits/{visit}")
    expect hers.is_visible("Only you and Ana.")
    hers.click("Share with a colorist")
    expect hers.value("Last day") == "2027-03-31"
    hers.type("Colorist", "fern")
    hers.click(role(:option, "Bea · Fern & Fox · bea@example.com"))
    hers.type("Last day", "2027-03-10")
    hers.click("Share")
    expect hers.texts(css(".sharing .person")) == ["Bea Through Mar 10, 2027"]

    expect becomes_true(5s, () => bea.is_visible("Shared with you through Mar 10, 2027"))
    wait(1s)
    bea.click("Cleo: Gloss, Feb 20, 2027")
    bea.type("Weight to mix", "100")
    expect shown_steps(bea) == ["Ember 8.3", "8N 25.0", "7C 16.7", "20 vol 50.0"]
    expect bea.texts(css(".totals div")) == ["Premix 8.3 g", "Color 41.7 g", "Developer 50.0 g"]
    expect not bea.received_text().contains("Secret red")
    expect not bea.is_visible("Share with a colorist") and not bea.is_visible("Correct")

    hers.click("Stop Bea's share")
    expect becomes_true(5s, () => bea.has_text(css("h1"), "That visit isn't in your book."))
    expect shown_steps(bea).is_empty()
  })
}

test "a recipe that's on the screen goes at the client's midnight" with scenarios, test_tabs {
  set_time_limit(2m)
  play(() => {
    (Story { cleo, visit, .. }, bea) = (story(), colorist("Bea"))
    share_with(cleo, visit, bea)
    tokyo = open_blank_tab()
    tokyo.set_time_zone("Asia/Tokyo")
    tokyo.visit("/visits/{visit}")
    sign_in_by_form(tokyo, "Cleo", "a-password")
    tokyo.click("Change date for Bea")
    tokyo.type("Last day", "2027-03-01")
    tokyo.click("Share")
    tokyo.close()

    // It's just after 18:00 in Tokyo.
    wait(5h + 58m)
    tab = bea.open_tab("/visits/{visit}")
    expect shown_steps(tab).size == 4
    wait(2m)
    expect becomes_true(10s, () => tab.has_text(css("h1"), "That share has ended."))
    expect cleo.open_tab("/visits/{visit}").texts(css(".sharing .person"))
      == ["Bea Ended Mar 1, 2027"]
  })
}

test "a share that has ended says so to its reader, until the client removes it"
    with scenarios, test_tabs {
  set_time_limit(2m)
  play(() => {
    Appointment { bea, cleo, visit, .. } = appointment()
    share_with(cleo, visit, bea, until: "2027-03-01")
    wait(24h)
    hers = open_visit(cleo, visit)
    expect hers.is_visible("Only you and Ana.")
    expect hers.texts(css(".sharing .person")) == ["Bea Ended Mar 1, 2027"]
    tab = open_visit(bea, visit)
    expect tab.has_text(css("h1"), "That share has ended.")

    hers.click("Remove Bea's share")
    expect hers.count(css(".sharing .person")) == 0
    tab.reload()
    expect tab.has_text(css("h1"), "That visit isn't in your book.")
  })
}

test "a reader whom the client hasn't chosen has that one visit, and can't record another"
    with scenarios, test_tabs {
  set_time_limit(2m)
  play(() => {
    (Appointment { ana, cleo, visit, .. }, di) = (appointment(), colorist("Di"))
    _ = ana.send(Server.visits.record(id_of(cleo), gloss([product("6N", 1)])))
    share_with(cleo, visit, di)
    tab = open_visit(di, visit)
    expect tab.count(css(".bowl-recipe")) == 3 and not tab.is_visible("Use for a new visit")

    tab.click("Cleo")
    expect tab.texts(css("hgroup > *"))
      == ["C Cleo", "You aren't one of her chosen colorists, so you can't record a visit."]
    expect tab.count(css(".visits h3")) == 1
    expect tab.texts(css(".visits .listed-bowl")) == ["Roots", "Lengths", "Toner"]
    expect not tab.is_visible("Record a visit") and not tab.received_text().contains("cleo@")
  })
}

test "a change of date that arrives late doesn't bring back a stopped share"
    with scenarios, test_tabs {
  set_time_limit(2m)
  play(() => {
    (Story { cleo, visit, .. }, bea) = (story(), colorist("Bea"))
    share_with(cleo, visit, bea)
    phone = cleo.open_tab("/visits/{visit}")
    phone.click("Change date for Bea")
    phone.type("Last day", "2027-06-30")
    phone.set_network(:offline)
    phone.click("Share")

    cleo.send(Server.sharing.stop(visit, id_of(bea)))
    phone.set_network(:ok)
    wait(45s)
    expect read(bea, visit) fails e and e.kind is :not_found
  })
}

type Meanwhile = nothing_else | stopped | shortened | lengthened

test "a change of date that's held up is saved only if nothing newer has been decided"
    with scenarios, test_tabs {
  set_time_limit(3m)
  (meanwhile, has_ended) = (Meanwhile.all[each(0..Meanwhile.all.size)], each(false, true))
  play(() => {
    (Story { cleo, visit, .. }, bea) = (story(), colorist("Bea"))
    share_with(cleo, visit, bea, until: if has_ended { "2027-03-01" } else { "2027-03-31" })
    wait(24h)
    phone = cleo.open_tab("/visits/{visit}")
    phone.click("Change date for Bea")
    phone.type("Last day", "2027-06-30")
    phone.set_network(:offline)
    phone.click("Share")

    match meanwhile {
      :nothing_else => {}
      :stopped => cleo.send(Server.sharing.stop(visit, id_of(bea)))
      :shortened => share_with(cleo, visit, bea, until: "2027-03-05")
      :lengthened => share_with(cleo, visit, bea, until: "2027-12-31")
    }

    last_days = cleo.send(Server.sharing.readers(visit)).map(reader => reader.last_day)
    phone.set_network(:ok)
    wait(45s)
    expected = if meanwhile is :nothing_else { [day("2027-06-30")] } else { last_days }
    expect cleo.send(Server.sharing.readers(visit)).map(reader => reader.last_day) == expected
  })
}

test "a long list of visits has each on one page, newest first, for all who list them"
    with scenarios, test_tabs {
  set_time_limit(3m)
  play(() => {
    (ana, bea) = (colorist("Ana"), colorist("Bea"))
    cleo = client_of(ana, "Cleo")

    // They're recorded out of order.
    for n in List.filled_by(61, i => i * 7 % 61) {
      date = day("2026-01-01").plus_days(n) else never
      details = Details { ..gloss([product("6N", 1)]), service: "Gloss {n}", date }
      share_with(cleo, ana.send(Server.visits.record(id_of(cleo), details)), bea)
    }

    for tab in [cleo.open_tab("/"), bea.open_tab("/"), ana.open_tab("/clients/{id_of(cleo)}")] {
      var services = List<Text>()
      for page in 1..=3 {
        if page > 1 { tab.click("Older") }
        expect tab.is_visible("Page {page} of 3") and tab.is_visible("Newer") == (page > 1)
        services += tab.texts(css(".visits h3")).map(title => title.replace("Cleo: ", ""))
      }

      expect services == List.filled_by(61, i => "Gloss {60 - i}") and not tab.is_visible("Older")
      tab.click("Newer")
      expect tab.is_visible("Page 2 of 3")
    }

    for (asked, given) in [(Int.min_value(), 1), (0, 1), (4, 3), (Int.max_value(), 3)] {
      listing = bea.send(Server.sharing.with_me(asked))
      expect listing.page == given and listing.total == 61
    }
  })
}

test "a client's list says who has each visit today" with scenarios, test_tabs {
  play(() => {
    (Story { ana, cleo, visit, .. }, bea, di) = (story(), colorist("Bea"), colorist("Di"))
    _ = ana.send(Server.visits.record(id_of(cleo), gloss([product("6N", 1)])))
    share_with(cleo, visit, bea)
    share_with(cleo, visit, di, until: "2027-03-01")
    wait(24h)
    tab = cleo.open_tab("/")
    expect tab.texts(css(".until")) == ["Bea has it through Mar 31, 2027"]
    expect tab.count(css(".visits li:last-child .until")) == 1
  })
}

const may_guess = "Ana isn't told. But Ana may guess if they ask her for a premix."

test "the Share dialog says that a premix request may give a share away, whatever the visit has"
    with scenarios, test_tabs {
  set_time_limit(2m)
  play(() => {
    Story { ana, cleo, visit, .. } = story()
    plain = ana.send(Server.visits.record(id_of(cleo), gloss([product("6N", 1)])))
    for id in [visit, plain] {
      tab = cleo.open_tab("/visits/{id}")
      tab.click("Share with a colorist")
      expect tab.has_text(css("dialog"), may_guess)
    }
  })
}

type Ending = leaving | seven_days

test "the Share dialog says until when the colorist can change the visit, while she can"
    with scenarios, test_tabs {
  set_time_limit(3m)
  (ending, button) =
    (each(Ending.leaving, Ending.seven_days), each("Share with a colorist", "Change date for Bea"))
  play(() => {
    (Story { ana, cleo, visit, .. }, bea) = (story(), colorist("Bea"))
    share_with(cleo, visit, bea)

    // A correction doesn't start the seven days again.
    wait(167h + 58m)
    saved = ana.send(Server.visits.one(visit)).details
    _ = ana.send(Server.visits.correct(visit, Edit.of(saved, timed(saved, 20))))

    tokyo = open_blank_tab()
    tokyo.set_time_zone("Asia/Tokyo")
    tokyo.visit("/visits/{visit}")
    sign_in_by_form(tokyo, "Cleo", "a-password")
    tokyo.click(button)
    expect tokyo.texts(css("dialog .alert")) == [
      "Ana can still correct or delete this visit until Mar 8, 2027, 6:00 PM, even if it's shared. She can't once you've left her.",
    ]

    if ending is :leaving { cleo.send(Server.clients.leave(id_of(ana))) } else { wait(2m) }
    expect becomes_true(5s, () => not tokyo.has_text(css("dialog"), "correct or delete"))
    expect tokyo.has_text(css("dialog"), may_guess)
    expect not ana.send(Server.visits.one(visit)).may_correct
  })
}

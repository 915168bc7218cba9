import tasks
import test_tabs { css }
import server/scenarios { TestClient, becomes_true }
import ./blends
import ./main { play }
import ./sharing
import ./visits
import ./testing/actions { add_blend, ask, read, revise_blend, share_with, use_blend, version_of }
import ./testing/people { choose, colorist, id_of }
import ./testing/samples { blend, gloss, product }
import ./testing/screens { shown_steps }
import ./testing/stories { Story, story }

// The story so far, once Cleo has shared her visit with Bea.
fn shared_story() -> (Story, TestClient) {
  (told, bea) = (story(), colorist("Bea"))
  share_with(told.cleo, told.visit, bea)
  (told, bea)
}

test "a premix can be used in a formula once it's supplied, and stays closed there" with scenarios {
  play(() => {
    (Story { ana, cleo, visit, .. }, bea) = shared_story()
    choose(cleo, bea)
    ember = version_of(ana, "Ember")
    request_id = ask(bea, visit, ember)
    expect add_blend(bea, "Dusk", [blend(ember, 1)], false) fails e and e.kind is :invalid

    ana.send(Server.premixes.answer(request_id, true, ""))
    _ = add_blend(bea, "Dusk", [use_blend(bea, "Ember", 1), product("Bea's violet", 1)], true)
    second = bea.send(
      Server.visits.record(id_of(cleo), gloss([use_blend(bea, "Dusk", 1), blend(ember, 2)]))
    )
    share_with(cleo, second, ana)

    // Each maker sees inside only her own blend, and Ana can't tell that hers is in Bea's.
    expect read(bea, second) == ["Ember 50.0", "Bea's violet 10.0"]
    expect read(ana, second) == ["Dusk 20.0", "7C 24.0", "Secret red 16.0"]
    expect read(cleo, second) == ["Ember 40.0", "Dusk 20.0"]
  })
}

test "a declined premix can't be used, but can be asked for again" with scenarios {
  play(() => {
    (Story { ana, visit, .. }, bea) = shared_story()
    ember = version_of(ana, "Ember")
    first = ask(bea, visit, ember)
    expect ask(bea, visit, ember) fails e and e.message.contains("already asked")
    ana.send(Server.premixes.answer(first, false, "I'm out of it."))
    expect ana.send(Server.premixes.answer(first, true, "")) fails e
      and e.message.contains("already been declined")
    expect add_blend(bea, "Dusk", [blend(ember, 1)], false) fails e and e.kind is :invalid
    expect ask(bea, none, ember) fails e and e.kind is :invalid
    expect ask(bea, visit, ember) != first
  })
}

test "only a premix that a colorist's own recipe lists can be requested" with scenarios {
  play(() => {
    (Story { ana, cleo, ember, glow, visit }, bea) = shared_story()
    (listed, open) = (version_of(ana, "Ember"), version_of(ana, "Glow"))
    revise_blend(ana, ember, [product("5R", 1)])
    expect ask(bea, visit, open) fails e and e.kind is :invalid
    expect ask(bea, visit, version_of(ana, "Ember")) fails e and e.kind is :invalid
    expect ask(ana, visit, listed) fails e and e.kind is :invalid
    expect ask(cleo, visit, listed) fails e and e.kind is :forbidden
    expect ask(colorist("Di"), visit, listed) fails e and e.kind is :not_found

    ana.send(Server.blends.close(glow))
    expect ask(bea, visit, listed) fails e and e.kind is :invalid
    cleo.send(Server.sharing.stop(visit, id_of(bea)))
    expect ask(bea, visit, open) fails e and e.kind is :not_found
  })
}

test "only its maker answers a request, and only its sender withdraws it" with scenarios {
  play(() => {
    (Story { ana, cleo, visit, .. }, bea) = shared_story()
    id = ask(bea, visit, version_of(ana, "Ember"))
    for person in [copy bea, copy cleo] {
      expect person.send(Server.premixes.answer(id, true, "")) fails e and e.kind is :not_found
    }

    for person in [ana, cleo] {
      expect person.send(Server.premixes.withdraw(id)) fails e and e.kind is :not_found
    }
  })
}

test "if a request is answered and withdrawn at once, just one of those happens" with scenarios {
  play(() => {
    (Story { ana, visit, .. }, bea) = shared_story()
    id = ask(bea, visit, version_of(ana, "Ember"))
    simulate(only: [], () => {
      worked = tasks.map_index(2, i => {
        reply = if i == 0 {
          ana.post_call(Server.premixes.answer(id, true, ""))
        } else {
          bea.post_call(Server.premixes.withdraw(id))
        }

        reply.status() == 200
      })

      left = bea.send(Server.premixes.list()).sent.map(sent => sent.status)
      expect (worked == [true, false] and left == [:supplied])
        or (worked == [false, true] and left.is_empty())
    })
  })
}

// ## Through the page

test "a reader requests what her recipe needs, and its maker mixes and supplies that"
    with scenarios, test_tabs {
  set_time_limit(2m)
  play(() => {
    (Story { ana, ember, visit, .. }, bea) = shared_story()
    revise_blend(ana, ember, [product("5R", 1)])
    reader = bea.open_tab("/visits/{visit}")
    reader.click("90 g")
    reader.click("Request Ember")
    expect reader.value("Grams") == "7.5"
    reader.type("Message", "By Friday?")
    reader.click("Send request")
    expect reader.is_visible("Requested") and not reader.is_visible("Request Ember")

    maker = ana.open_tab("/premixes")
    expect maker.texts(css("nav .count")) == ["1"]
    expect maker.texts(css(".received h3")) == ["7.5 g of Ember"]
      and maker.is_visible("“By Friday?”")
    expect maker.has_text(css(".received"), "For Bea, Studio Nine · bea@example.com")
    expect not maker.has_text(css("main"), "Cleo")
    maker.click("Mix it")
    expect shown_steps(maker) == ["7C 4.5", "Secret red 3.0"]
    maker.back()
    maker.type("Reply", "At the desk")
    maker.click("Mark supplied")
    expect maker.count(css("nav .count")) == 0

    expect becomes_true(5s, () => reader.is_visible("Supplied"))
    reader.click("Premixes")
    expect reader.has_text(css(".sent"), "Reply: At the desk")
    expect reader.has_text(css(".sent"), "From Ana, Studio Nine · ana@example.com")
  })
}

test "a request for more can be withdrawn, or declined" with scenarios, test_tabs {
  play(() => {
    (Story { ana, cleo, visit, .. }, bea) = shared_story()
    ana.send(Server.premixes.answer(ask(bea, visit, version_of(ana, "Ember")), true, ""))
    cleo.send(Server.sharing.stop(visit, id_of(bea)))
    tab = bea.open_tab("/premixes")
    tab.click("Request Ember")
    tab.click("Send request")
    expect tab.texts(css(".sent .badge")) == ["Requested", "Supplied"]

    is_withdrawn = each(true, false)
    if is_withdrawn {
      tab.click("Withdraw Ember")
    } else {
      ana.open_tab("/premixes").click("Decline")
    }

    expected: List<Text> = if is_withdrawn { ["Supplied"] } else { ["Declined", "Supplied"] }
    expect becomes_true(5s, () => tab.texts(css(".sent .badge")) == expected)
  })
}

test "neither the client nor its own maker is offered a premix to request"
    with scenarios, test_tabs {
  play(() => {
    Story { ana, cleo, visit, .. } = story()
    for person in [ana, cleo] {
      tab = person.open_tab("/visits/{visit}?whole=true")
      expect tab.count(css(".premix")) == 1 and not tab.is_visible("Request Ember")
    }
  })
}

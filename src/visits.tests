import test_tabs { css }
import server/scenarios { anonymous, becomes_true, kill, start, wait }
import ./blends
import ./clients
import ./main { play }
import ./shelf
import ./testing/actions { lone_recipe, open_blend, read, revise_blend, use_blend }
import ./testing/people { choose, client_of, colorist, id_of, sign_in_by_form }
import ./testing/samples { day, gloss, product }
import ./testing/screens { FormulaForm, add_ingredient, form_path, shown_steps, written }
import ./testing/stories { Story, story, taken_apart, with_premix }
import ./account

test "a closed blend inside an open one is a premix for the client, but not for its maker"
    with scenarios {
  play(() => {
    Story { ana, cleo, visit, .. } = story()
    kill()
    start([])
    expect read(ana, visit) == taken_apart and read(cleo, visit) == with_premix
    expect read(cleo, visit, weight: 100) == ["Ember 8.3", "8N 25.0", "7C 16.7", "20 vol 50.0"]

    // Ana's preview differs from what Cleo gets only in knowing that the premix is her own.
    var preview = lone_recipe(ana, visit, as_outsider: true)
    expect preview.steps[0].is_own_blend
    preview.steps[0].is_own_blend = false
    expect preview == lone_recipe(cleo, visit)
  })
}

test "opening and closing apply to earlier visits, and revising doesn't" with scenarios {
  play(() => {
    Story { ana, cleo, ember, glow, visit } = story()
    revise_blend(ana, ember, [product("5R", 1)])
    open_blend(ana, ember)
    expect read(cleo, visit) == taken_apart

    // Ember is still open, but that it's in Glow is now part of Glow's secret.
    ana.send(Server.blends.close(glow))
    expect read(cleo, visit) == ["Glow 20.0", "7C 10.0", "20 vol 30.0"]
    expect lone_recipe(cleo, visit).opened.is_empty()
  })
}

test "nobody else can read a visit, not even the client's other colorist" with scenarios {
  play(() => {
    (Story { cleo, visit, .. }, bea) = (story(), colorist("Bea"))
    choose(cleo, bea)
    expect read(bea, visit) fails e and e.kind is :not_found
    expect bea.send(Server.visits.one(visit)) fails e and e.kind is :not_found
    expect read(anonymous(), visit) fails e and e.kind is :signed_out
  })
}

test "a visit needs a client who has chosen the colorist, and a day that has come" with scenarios {
  play(() => {
    (Story { ana, cleo, .. }, bea) = (story(), colorist("Bea"))
    (cleo_id, details) = (id_of(cleo), gloss([product("7C", 1)]))
    expect bea.send(Server.visits.record(cleo_id, details)) fails e and e.kind is :forbidden
    tomorrow = Details { ..details, date: day("2027-03-02") }
    expect ana.send(Server.visits.record(cleo_id, tomorrow)) fails e and e.field == "date"
    cleo.send(Server.clients.leave(id_of(ana)))
    expect ana.send(Server.visits.record(cleo_id, details)) fails e and e.kind is :forbidden
  })
}

test "a visit can be corrected for seven days, by its colorist, unless the client has left"
    with scenarios {
  play(() => {
    Story { ana, cleo, visit, .. } = story()
    (first, second) = (ana.send(Server.visits.one(visit)).details, gloss([product("6N", 1)]))
    expect cleo.send(Server.visits.correct(visit, Edit.of(first, second))) fails e
      and e.kind is :forbidden
    expect cleo.send(Server.visits.delete(visit, Seen.of(first))) fails e and e.kind is :forbidden

    wait(167h)
    _ = ana.send(Server.visits.correct(visit, Edit.of(first, second)))
    expect ana.send(Server.visits.delete(visit, Seen.of(first))) fails e
      and e.code == "changed_elsewhere"

    if each(true, false) { wait(1h) } else { cleo.send(Server.clients.leave(id_of(ana))) }
    expect not ana.send(Server.visits.one(visit)).may_correct
    expect ana.send(Server.visits.correct(visit, Edit.of(second, first))) fails e
      and e.kind is :forbidden
    expect ana.send(Server.visits.delete(visit, Seen.of(second))) fails e and e.kind is :forbidden
    expect read(cleo, visit) == ["6N 60.0"] and read(ana, visit) == ["6N 60.0"]
  })
}

test "a visit is recorded once, even if the server crashes or its disk fails" with scenarios {
  set_time_limit(5m)
  play(() => {
    Story { ana, cleo, .. } = story()
    same_call = ana.with_header("idempotency-key", "second-visit")
    recording = Server.visits.record(id_of(cleo), gloss([use_blend(ana, "Ember", 1)]))
    _ = simulate(() => same_call.post_call(recording))
    id = same_call.send(recording)
    expect cleo.send(Server.visits.mine()).total == 2 and read(cleo, id) == ["Ember 60.0"]
  })
}

// ## Through the page

test "a client's page follows her colorist as she opens a blend, and isn't sent it before then"
    with scenarios, test_tabs {
  play(() => {
    Story { ana, cleo, ember, .. } = story()
    tab = cleo.open_tab("/")
    for i, tenths in [20, 10, 30] {
      style = tab.attribute(css(".strip span:nth-child({i + 1})"), "style") else ""
      expect style.contains("flex-grow: {tenths};")
    }

    tab.click("Gloss, Feb 20, 2027")
    expect shown_steps(tab) == with_premix
    expect tab.texts(css(".totals div")) == ["Premix 5.0 g", "Color 25.0 g", "Developer 30.0 g"]
    expect not tab.received_text().contains("Secret red")

    open_blend(ana, ember)
    expect becomes_true(5s, () => shown_steps(tab) == taken_apart)
  })
}

test "a colorist's book counts her own visits, and keeps a client who has left"
    with scenarios, test_tabs {
  play(() => {
    (Story { ana, cleo, .. }, bea) = (story(), colorist("Bea"))
    choose(cleo, bea)
    for (by, service, date) in [(copy ana, "Roots", "2027-01-05"), (bea, "Toner", "2027-02-27")] {
      details = Details { ..gloss([product("6N", 1)]), service, date: day(date) }
      _ = by.send(Server.visits.record(id_of(cleo), details))
    }

    cleo.send(Server.clients.leave(id_of(ana)))
    _ = client_of(ana, "Dara")
    tab = ana.open_tab("/")
    expect tab.texts(css(".clients tbody tr"))
      == ["C Cleo Left Feb 20, 2027 2", "D Dara dara@example.com None yet 0"]
    tab.click("Cleo")
    expect tab.texts(css(".visits h3")) == ["Gloss", "Roots"]
    expect cleo.open_tab("/").texts(css(".visits h3")) == ["Toner", "Gloss", "Roots"]
  })
}

test "a colorist records a visit, corrects it and deletes it" with scenarios, test_tabs {
  set_time_limit(2m)
  play(() => {
    Story { ana, cleo, .. } = story()
    ana.send(Server.shelf.add_basics())
    tab = ana.open_tab("/clients/{id_of(cleo)}")
    tab.click("Record a visit")
    tab.type("Service", "Roots")
    tab.type("Processing minutes", "35")
    tab.type("Notes", "Start at the crown.")
    add_ingredient(tab, "Ember", "1")
    add_ingredient(tab, "Developer 10 vol", "1.5")
    tab.click("Save visit")
    expect shown_steps(tab) == ["7C 14.4", "Secret red 9.6", "Developer 10 vol 36.0"]
    expect tab.texts(css("hgroup p")) == ["Cleo · March 1, 2027"]
    expect tab.texts(css(".facts dd")) == ["60.0 g", "35 min"]
      and tab.is_visible("Start at the crown.")

    tab.click("Correct")
    tab.type("Grams mixed", "50")
    tab.click("Save visit")
    expect shown_steps(tab) == ["7C 12.0", "Secret red 8.0", "Developer 10 vol 30.0"]
    expect tab.has_text(css("main"), "Corrected Mar 1, 2027")

    tab.click("Delete")
    tab.click("Delete it")
    expect tab.texts(css(".visits h3")) == ["Gloss"]
  })
}

test "a visit is repeated with its blends whole, and saved once if the reply is lost"
    with scenarios, test_tabs {
  set_time_limit(2m)
  play(() => {
    Story { ana, cleo, visit, .. } = story()
    tab = ana.open_tab("/visits/{visit}")
    tab.click("Use for a new visit")
    expect tab.value("Date") == "2027-03-01" and tab.value("Parts of Glow") == "2.0"
    tab.set_network(:lost_reply(1))
    tab.click("Save visit")
    wait(45s)
    hers = cleo.send(Server.visits.mine()).visits
    expect hers.size == 2 and hers[0].id != visit and read(cleo, hers[0].id) == with_premix
  })
}

test "every form keeps an unsaved formula, until it's canceled or its writer signs out"
    with scenarios, test_tabs {
  set_time_limit(3m)
  form = FormulaForm.all[each(0..FormulaForm.all.size)]
  play(() => {
    told = story()
    told.ana.send(Server.shelf.add_basics())
    path = form_path(form, told.ember, told.cleo, told.visit)
    tab = told.ana.open_tab(path)
    saved = written(tab)
    add_ingredient(tab, "6R Red", "2.5")
    tab.reload()
    expect written(tab) == saved + ["6R Red 2.5"]
    tab.click("Shelf")
    tab.back()
    expect written(tab) == saved + ["6R Red 2.5"]

    tab.click("Cancel")
    tab.visit(path)
    expect written(tab) == saved

    // A salon's tablet is shared, and this may be a closed blend.
    add_ingredient(tab, "6R Red", "2.5")
    wait(5s)
    tab.click("Sign out")
    sign_in_by_form(tab, "Ana", "a-password")
    tab.visit(path)
    expect written(tab) == saved and not tab.screen().contains("2.5")
  })
}

test "no screen is wider than a phone or a tablet" with scenarios, test_tabs {
  set_time_limit(3m)
  play(() => {
    Story { ana, glow, visit, .. } = story()
    _ = ana.send(
      Server.account.rename(Edit.of("Ana", "Anastasia Maria de los Ángeles Ruiz-Whitfield"))
    )
    tab = ana.open_tab("/")
    for path in ["/", "/visits/{visit}", "/visits/{visit}/correct", "/blends/{glow}"] {
      tab.visit(path)
      for width in [360, 700, 768, 880, 1_080] {
        tab.resize(width, 800)
        expect not tab.overflows_horizontally(css("html"))
      }
    }
  })
}

import calls { Edit }
import test_tabs { BrowserTab, css }
import server/scenarios { TestClient, becomes_true, wait }
import ../share/formulas { Weight }
import ./blends
import ./main { play }
import ./premixes
import ./sharing
import ./testing/actions { add_blend, ask, open_blend, read, share_with, use_blend, version_of }
import ./testing/people { choose, client_of, colorist, id_of }
import ./testing/samples { developer, gloss, gloss_of, product }
import ./testing/screens {
  bowl_part, expect_mistake_at, in_bowl, move_up, shown_steps, written, written_bowls,
}
import ./testing/stories { Appointment, Story, appointment, story, with_premix }

test "a new colorist carries a shared recipe on, once she has its premix"
    with scenarios, test_tabs {
  set_time_limit(2m)
  play(() => {
    (Story { ana, cleo, visit, .. }, bea) = (story(), colorist("Bea"))
    share_with(cleo, visit, bea)
    choose(cleo, bea)
    tab = bea.open_tab("/visits/{visit}")
    tab.click("Use for a new visit")
    expect tab.texts(css(".formula li .name")) == ["Ember", "8N", "7C", "20 vol"]
    expect tab.has_text(css(".formula"), "You haven't been supplied Ember")
    tab.click("Save visit")
    expect tab.has_text(css("form"), "premixes that you've been supplied")

    ana.send(Server.premixes.answer(ask(bea, visit, version_of(ana, "Ember")), true, ""))
    expect becomes_true(5s, () => not tab.has_text(css(".formula"), "You haven't been supplied"))
    wait(1s)
    tab.click("Save visit")
    expect shown_steps(tab) == with_premix

    // Her own record outlasts the share.
    cleo.send(Server.sharing.stop(visit, id_of(bea)))
    expect read(bea, cleo.send(Server.visits.mine()).visits[0].id) == with_premix
    expect bea.send(Server.repeats.start_from(visit)) fails e and e.kind is :not_found
  })
}

test "copying another colorist's recipe doesn't spell out the copier's own closed blend"
    with scenarios {
  play(() => {
    (Story { ana, cleo, visit, .. }, bea) = (story(), colorist("Bea"))
    share_with(cleo, visit, bea)
    choose(cleo, bea)
    ana.send(Server.premixes.answer(ask(bea, visit, version_of(ana, "Ember")), true, ""))
    _ = add_blend(bea, "Dusk", [use_blend(bea, "Ember", 1), product("9V", 2)], false)
    beas = bea.send(Server.visits.record(id_of(cleo), gloss([use_blend(bea, "Dusk", 1)])))

    share_with(cleo, beas, ana)
    start = ana.send(Server.repeats.start_from(beas)) else panic("there's a visit to start from")
    expect start.details.bowls[0].formula == [use_blend(ana, "Ember", 20), product("9V", 40)]
    expect start.lacks[0].unsupplied.is_empty()
  })
}

// ## Traces

type Toned { ana: TestClient, bea: TestClient, cleo: TestClient, tone: Text, visit: Text }

// Ana has mixed 1 part of her open blend Tone with developer. Cleo has chosen Bea too, and has
// shared that visit with her.
fn toned(violet: Parts, blue: Parts, weight: Weight, developer_parts: Parts = 2) -> Toned {
  (ana, bea) = (colorist("Ana"), colorist("Bea"))
  cleo = client_of(ana, "Cleo")
  tone = add_blend(ana, "Tone", [product("9V", violet), product("Blue", blue)], false)
  formula = [use_blend(ana, "Tone", 1), developer("10 vol", developer_parts)]
  visit = ana.send(Server.visits.record(id_of(cleo), gloss(formula, weight: weight)))
  choose(cleo, bea)
  share_with(cleo, visit, bea)
  Toned { ana, bea, cleo, tone, visit }
}

fn open_copy(reader: TestClient, visit: Str) -> BrowserTab {
  tab = reader.open_tab("/visits/{visit}")
  tab.click("Use for a new visit")
  tab
}

// Returns the new visit's id.
fn save_copy(tab: BrowserTab) -> Text {
  tab.click("Save visit")
  tab.address().cut_last('/').1 else panic("a visit's address ends with its id")
}

test "a copy has as much of a trace as the shared recipe does" with scenarios, test_tabs {
  set_time_limit(2m)
  play(() => {
    Toned { bea, visit, .. } = toned(30, 0.2, 20)
    tab = open_copy(bea, visit)
    expect written(tab) == ["9V 662.3", "Blue 4.4", "10 vol 1333.3"]
    expect tab.value("Grams mixed") == "20.0" and not tab.screen().contains("left out")
    for id in [visit, save_copy(tab)] {
      expect read(bea, id, weight: 120) == ["9V 39.7", "Blue 0.3", "10 vol 80.0"]
    }
  })
}

test "a copy keeps a trace that was too little to weigh that day" with scenarios, test_tabs {
  set_time_limit(2m)
  play(() => {
    Toned { bea, visit, .. } = toned(30, 0.1, 30)
    tab = open_copy(bea, visit)
    expect written(tab) == ["9V 996.7", "Blue 3.3", "10 vol 2000.0"]
    expect not tab.screen().contains("left out")
    expect read(bea, save_copy(tab), weight: 600) == ["9V 199.3", "Blue 0.7", "10 vol 400.0"]
  })
}

test "a copy's parts are that day's grams only if each is at least 2.0" with scenarios, test_tabs {
  set_time_limit(2m)
  (mixed, parts) =
    each((60, "9V 18.0, Blue 2.0, 10 vol 40.0"), (57, "9V 171.0, Blue 19.0, 10 vol 380.0"))
  play(() => {
    Toned { bea, visit, .. } = toned(9, 1, Weight.units(mixed * 10))
    tab = open_copy(bea, visit)
    expect written(tab).join(", ") == parts and tab.value("Grams mixed") == "{mixed}.0"
    expect not tab.screen().contains("left out")
  })
}

const lacks_blue = "Blue was left out of this copy, as too little to weigh even in 5,000 g."

test "a copy's form names what's too little to weigh even in 5,000 g" with scenarios, test_tabs {
  set_time_limit(2m)
  play(() => {
    Toned { bea, visit, .. } = toned(5_000, 0.1, 60, developer_parts: 4)
    tab = open_copy(bea, visit)
    expect written(tab) == ["9V 1000.0", "10 vol 4000.0"] and tab.is_visible(lacks_blue)

    // A draft of it comes back with that, and isn't left behind once it's saved.
    tab.type("Parts of 10 vol", "2000")
    tab.reload()
    expect tab.value("Parts of 10 vol") == "2000" and tab.is_visible(lacks_blue)
    expect read(bea, save_copy(tab)) == ["9V 20.0", "10 vol 40.0"]
    expect written(open_copy(bea, visit)) == ["9V 1000.0", "10 vol 4000.0"]
  })
}

test "the form names every trace that's left out, and a closed blend only as a whole"
    with scenarios, test_tabs {
  set_time_limit(2m)
  play(() => {
    Toned { ana, bea, cleo, .. } = toned(5_000, 0.1, 60)
    _ = add_blend(ana, "Ember", [product("Secret red", 1)], true)
    formula = ["6N", "7N", "8N"].map(name => product(name, 5_000))
      + [use_blend(ana, "Tone", 5_000), use_blend(ana, "Ember", 0.1)]
    visit = ana.send(Server.visits.record(id_of(cleo), gloss(formula)))
    share_with(cleo, visit, bea)
    tab = open_copy(bea, visit)
    expect tab.has_text(css(".left-out"), "Ember (Ana · version 1), Blue were left out")
    expect not tab.received_text().contains("Secret red")
  })
}

test "closing a blend reaches only new copies, and its maker is told so before she opens it"
    with scenarios, test_tabs {
  set_time_limit(2m)
  play(() => {
    Toned { ana, bea, tone, visit, .. } = toned(30, 0.2, 20)
    saved = save_copy(open_copy(bea, visit))
    ana.send(Server.blends.close(tone))
    expect read(bea, saved, weight: 120) == ["9V 39.7", "Blue 0.3", "10 vol 80.0"]
    expect written(open_copy(bea, visit)) == ["Tone 6.7", "10 vol 13.3"]

    tab = ana.open_tab("/blends/{tone}")
    tab.click("Open this blend")
    expect tab.has_text(
      css("dialog"),
      "Another colorist can copy its ingredients into her own book, and keeps them if you close it again.",
    )
  })
}

test "a copy may have 40 lines but no more, counting the traces that it keeps" with scenarios {
  play(() => {
    Toned { ana, bea, cleo, .. } = toned(30, 0.1, 60)
    for count in [38, 39] {
      formula = [use_blend(ana, "Tone", 1)] + List.filled_by(count, n => product("Shade {n}", 1))
      visit = ana.send(Server.visits.record(id_of(cleo), gloss(formula)))
      share_with(cleo, visit, bea)
      if count == 38 {
        expect bea.send(Server.repeats.start_from(visit))?.details.bowls[0].formula.size == 40
      } else {
        expect bea.send(Server.repeats.start_from(visit)) fails e
          and e.message == "That recipe has too many ingredients to copy."
      }
    }
  })
}

test "what the form calls left out stays true of its lines when the blend is closed or opened"
    with scenarios, test_tabs {
  set_time_limit(5m)
  (was_closed, has_begun) = (each(false, true), each(false, true))
  play(() => {
    Toned { ana, bea, tone, visit, .. } = toned(5_000, 0.1, 60, developer_parts: 4)
    if was_closed { ana.send(Server.blends.close(tone)) }
    tab = open_copy(bea, visit)
    if has_begun { tab.type("Parts of 10 vol", "50") }
    if was_closed { open_blend(ana, tone) } else { ana.send(Server.blends.close(tone)) }
    wait(5s)
    expect tab.is_visible("Parts of 9V") == (was_closed != has_begun)
    expect (tab.value("Parts of 10 vol") == "50") == has_begun
    expect tab.is_visible(lacks_blue) == tab.is_visible("Parts of 9V")

    // A draft of the other copy is only listed.
    tab.type("Notes", "Start at the crown.")
    tab.reload()
    expect not tab.is_visible("Continue here")
    expect tab.is_visible("Parts of 9V") == was_closed and tab.is_visible(lacks_blue) == was_closed
    expect if has_begun {
      tab.has_text(css("main"), "Start at the crown.")
    } else {
      tab.value("Notes") == "Start at the crown."
    }
  })
}

// ## Several bowls

fn supply_ember(told: Appointment) {
  asked = ask(told.bea, told.visit, version_of(told.ana, "Ember"))
  told.ana.send(Server.premixes.answer(asked, true, ""))
}

test "each bowl is copied by itself, as written or as grams" with scenarios, test_tabs {
  set_time_limit(3m)
  play(() => {
    told = appointment()
    early = open_copy(told.bea, told.visit)
    for place, count in [1, 1, 0] {
      expect early.count(bowl_part(place + 1, ".alert"), showing: "You haven't been supplied Ember")
        == count
    }

    move_up(early, 3, 2)
    expect_mistake_at(early, 2, "premixes that you've been supplied")
    early.click("Cancel")

    supply_ember(told)
    tab = open_copy(told.bea, told.visit)
    expect written_bowls(tab) == [
      "Roots/60.0/35: Ember 5.0, 8N 15.0, 7C 10.0, 20 vol 30.0",
      "Lengths/90.0/20: Ember 1.0, 8N 2.0, 10 vol 6.0",
      "Toner/30.0/: 9V 1.0, 10 vol 2.0",
    ]
    expect tab.count(css("form .alert")) == 0 and save_copy(tab) != told.visit
    expect shown_steps(tab, bowl: "Lengths") == ["Ember 10.0", "8N 20.0", "10 vol 60.0"]
    for secret in [`"6R"`, `"Gold"`] { expect not tab.received_text().contains(secret) }
  })
}

// Ana changes Toner to this formula.
fn retone(told: Appointment, formula: Formula) {
  var toned = copy told.details
  toned.bowls[2].formula = formula
  _ = told.ana.send(Server.visits.correct(told.visit, Edit.of(told.details, toned)))
}

fn bowls_that_lack_blue(tab: BrowserTab) -> List<Text> {
  places = List.filled_by(tab.count(css(".bowl-fields")), at => at + 1)
  expect tab.texts(css(".left-out")).all(text => text == lacks_blue)
  places
    .filter(place => tab.count(bowl_part(place, ".left-out")) > 0)
    .map(place => tab.value(in_bowl(place, "Bowl name")))
}

test "the form says what a bowl lacks at that bowl, however it's moved, renamed or replaced"
    with scenarios, test_tabs {
  set_time_limit(3m)
  play(() => {
    told = appointment()
    supply_ember(told)
    _ = add_blend(told.ana, "Tone", [product("9V", 5_000), product("Blue", 0.1)], false)
    retone(told, [use_blend(told.ana, "Tone", 1), developer("10 vol", 4)])
    tab = open_copy(told.bea, told.visit)
    expect written_bowls(tab)[2] == "Toner/30.0/: 9V 1000.0, 10 vol 4000.0"
    expect bowls_that_lack_blue(tab) == ["Toner"]

    move_up(tab, 3, 2)
    expect written_bowls(tab)[0].starts_with("Toner") and bowls_that_lack_blue(tab) == ["Toner"]
    tab.type(in_bowl(1, "Bowl name"), "Glaze")
    tab.type(in_bowl(1, "Parts of 10 vol"), "2000")
    tab.reload()
    expect written_bowls(tab)[0] == "Glaze/30.0/: 9V 1000.0, 10 vol 2000"
      and bowls_that_lack_blue(tab) == ["Glaze"]

    // Bea has begun, so Ana's correction changes neither her bowls nor what they lack.
    saved = told.ana.send(Server.visits.one(told.visit)).details
    _ = told.ana.send(
      Server.visits.correct(told.visit, Edit.of(saved, gloss_of(saved.bowls[..2].reversed())))
    )
    wait(5s)
    expect written_bowls(tab).size == 3 and bowls_that_lack_blue(tab) == ["Glaze"]

    tab.click("Remove bowl 1")
    tab.click("Add a bowl")
    expect bowls_that_lack_blue(tab).is_empty()
  })
}

test "a copy that isn't begun follows a correction, and its draft then comes back"
    with scenarios, test_tabs {
  set_time_limit(2m)
  play(() => {
    told = appointment()
    _ = add_blend(told.ana, "Tone", [product("9V", 5_000), product("Blue", 0.1)], false)
    tab = open_copy(told.bea, told.visit)
    retone(told, [use_blend(told.ana, "Tone", 1), developer("10 vol", 4)])
    expect becomes_true(5s, () => bowls_that_lack_blue(tab) == ["Toner"])

    saved = told.ana.send(Server.visits.one(told.visit)).details
    _ = told.ana.send(Server.visits.correct(told.visit, Edit.of(saved, gloss_of(saved.bowls[..2]))))
    expect becomes_true(5s, () => written_bowls(tab).size == 2)
    tab.type("Notes", "Start at the crown.")
    tab.reload()
    expect tab.value("Notes") == "Start at the crown." and bowls_that_lack_blue(tab).is_empty()
  })
}

test "if one bowl would pass 40 lines, the copy is refused and names it" with scenarios, test_tabs {
  set_time_limit(2m)
  count = each(38, 39)
  play(() => {
    told = appointment()
    retone(
      told,
      [use_blend(told.ana, "Glow", 1)] + List.filled_by(count, n => product("Shade {n}", 1)),
    )
    tab = open_copy(told.bea, told.visit)
    expect tab.is_visible("The bowl “Toner” has too many ingredients to copy.") == (count == 39)
    expect tab.count(bowl_part(3, ".formula li")) == if count == 39 { 0 } else { 40 }
  })
}

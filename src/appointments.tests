// Visits that have several bowls.
import calls { Edit }
import test_tabs { BrowserTab, css }
import server/scenarios { TestClient, becomes_true, wait }
import ../share/bowls { Bowl, BowlWeight }
import ../share/labels { Band }
import ./main { play }
import ./premixes
import ./sharing
import ./visits
import ./testing/actions { ask, revise_blend, use_blend, version_of }
import ./testing/people { client_of, colorist, id_of }
import ./testing/samples { developer, gloss_of, product }
import ./testing/screens { keep_whole, open_visit, shown_needs, shown_steps }
import ./testing/stories { Appointment, appointment }

// ## Saving

fn plain_bowl(id: Int, name: Str) -> Text {
  line = `{"ingredient":{"product":{"name":"6N"}},"parts":1}`
  "\{\"id\":{id},\"name\":\"{name}\",\"weight\":10,\"formula\":[{line}]}"
}

fn plain_bowls(names: [Str]) -> List<Text> {
  List.filled_by(names.size, i => plain_bowl(i, names[i]))
}

test "a visit has 1 to 8 bowls, and each of several has a name of its own" with scenarios {
  play(() => {
    ana = colorist("Ana")
    cleo = client_of(ana, "Cleo")
    nine: [Str] = ["a", "b", "c", "d", "e", "f", "g", "h", "i"]
    no_ingredients: Text = `{"id":2,"name":"c","weight":10,"formula":[]}`

    // The types can't hold most of these, so they're written out as a browser might send them.
    cases: List<(List<Text>, Text?)> = [
      (plain_bowls([]), "from 1 to 8 bowls"),
      (plain_bowls(nine), "from 1 to 8 bowls"),
      (plain_bowls(["Roots", " roots"]), "bowls[1].name"),
      (plain_bowls(["Écru", "Toner", "éCRU\u{a0}"]), "bowls[2].name"),
      (plain_bowls(["", "Toner"]), "bowls[0].name"),
      (plain_bowls(["Roots", "\u{3000}"]), "bowls[1].name"),
      (plain_bowls(["é".repeat(41)]), "40 characters"),
      (plain_bowls(["a", "b"]) + [no_ingredients], "bowls[2].formula"),
      ([plain_bowl(3, "a"), plain_bowl(3, "b")], "from 1 to 8 bowls"),
      (plain_bowls(nine[..8]), none),
      (plain_bowls([""]), none),
      (plain_bowls(["é".repeat(40)]), none),
    ]

    for (bowls, refusal) in cases {
      details: Text =
        "\{\"date\":\"2027-02-20\",\"service\":\"Gloss\",\"bowls\":[{bowls.join(",")}]}"
      before = cleo.send(Server.visits.mine()).total
      reply = ana.post(
        "/_calls/visits/record",
        "\{\"client_id\":\"{id_of(cleo)}\",\"details\":{details}}",
      )
      if refusal is some(words) {
        expect reply.status() == 400 and reply.contains(words)
      } else {
        expect ana.send(Server.visits.one(reply.body.replace("\"", ""))).details.bowls.size
          == bowls.size
      }

      expect cleo.send(Server.visits.mine()).total == before + if refusal is none { 1 } else { 0 }
    }
  })
}

test "any bowl with a blend that its writer may not mix stops a visit or a correction"
    with scenarios {
  play(() => {
    Appointment { bea, cleo, details, .. } = appointment()
    [roots, lengths, toner] = details.bowls else never
    allowed = gloss_of([toner, Bowl { ..roots, formula: toner.formula }])
    refused = gloss_of(allowed.bowls + [lengths])
    expect bea.send(Server.visits.record(id_of(cleo), refused)) fails e
      and e.field == "bowls[2].formula"

    hers = bea.send(Server.visits.record(id_of(cleo), allowed))
    expect bea.send(Server.visits.correct(hers, Edit.of(allowed, refused))) fails e
      and e.field == "bowls[2].formula"
    expect bea.send(Server.visits.one(hers)).details == allowed
  })
}

// ## Reading

test "a visit in a list shows each bowl's name and colors" with scenarios, test_tabs {
  play(() => {
    Appointment { bea, cleo, .. } = appointment()
    for person in [bea, cleo] {
      tab = person.open_tab("/")
      expect tab.texts(css(".visits .listed-bowl")) == ["Roots", "Lengths", "Toner"]
      expect tab.count(css(".strip")) == 3 and tab.count(css(".strip span")) == 8
      expect tab.count(css(".strip .is-closed")) == 1
    }

    expect cleo.send(Server.visits.mine()).visits[0].bowls[2].bands == [
      Band { swatch: :chestnut, is_closed: false, parts: 1 },
      Band { swatch: :cream, is_closed: false, parts: 2 },
    ]
  })
}

fn totals(tab: BrowserTab) -> Text { tab.texts(css(".recipe .total strong")).join(", ") }

test "each bowl has its own recipe, and only its maker is sent what's in a closed blend"
    with scenarios, test_tabs {
  set_time_limit(2m)
  play(() => {
    Appointment { ana, bea, cleo, visit, .. } = appointment()
    for person in [bea, cleo] {
      tab = open_visit(person, visit)
      expect tab.texts(css(".bowl-name")) == ["Roots", "Lengths", "Toner"]
      expect tab.texts(css(".facts dd")) == ["60.0 g", "35 min", "90.0 g", "20 min", "30.0 g"]
      expect shown_steps(tab, bowl: "Roots") == ["Ember 5.0", "8N 15.0", "7C 10.0", "20 vol 30.0"]
      expect shown_steps(tab, bowl: "Lengths") == ["Ember 10.0", "8N 20.0", "10 vol 60.0"]
      expect shown_steps(tab, bowl: "Toner") == ["9V 10.0", "10 vol 20.0"]
      expect tab.texts(css("[aria-label=Toner] .amount small"))
        == ["scale reads 10.0", "scale reads 30.0"]
      expect tab.texts(css("[aria-label=Toner] .totals div"))
        == ["Color 10.0 g", "Developer 20.0 g"]
      expect tab.texts(css("[aria-label=Toner] [role=treeitem]")) == ["9V 1 part", "10 vol 2 parts"]
      expect not tab.is_visible(keep_whole)
      for secret in [`"6R"`, `"Gold"`] { expect not tab.received_text().contains(secret) }
    }

    hers = open_visit(ana, visit)
    expect shown_steps(hers, bowl: "Roots")
      == ["8N 15.0", "7C 10.0", "6R 4.0", "Gold 1.0", "20 vol 30.0"]
    expect shown_steps(hers, bowl: "Lengths") == ["8N 20.0", "6R 8.0", "Gold 2.0", "10 vol 60.0"]
    expect hers.received_text().contains(`"6R"`)
    hers.click(keep_whole)
    expect shown_steps(hers, bowl: "Roots") == ["Ember 5.0", "8N 15.0", "7C 10.0", "20 vol 30.0"]
    expect shown_steps(hers, bowl: "Lengths") == ["Ember 10.0", "8N 20.0", "10 vol 60.0"]
  })
}

test "a bowl's weight leaves the others and their ticks alone, and stays with it"
    with scenarios, test_tabs {
  set_time_limit(2m)
  play(() => {
    Appointment { ana, bea, details, visit, .. } = appointment()
    tab = open_visit(bea, visit)
    tab.click("Weighed 9V for Toner")
    tab.click("Weighed 8N for Roots")
    tab.type("Weight to mix for Roots", "")
    expect totals(tab) == "90.0 g, 30.0 g"
      and tab.has_text(css("[aria-label=Roots]"), "Enter a weight")
    tab.set_network(:offline)
    tab.type("Weight to mix for Roots", "120")
    expect tab.count(css(".is-behind .steps")) == 1
      and tab.count(css("[aria-label=Roots] .is-behind .steps")) == 1
    tab.set_network(:ok)
    expect becomes_true(30s, () => totals(tab) == "120.0 g, 90.0 g, 30.0 g")
    expect shown_steps(tab, bowl: "Roots") == ["Ember 10.0", "8N 30.0", "7C 20.0", "20 vol 60.0"]
    expect tab.is_checked("Weighed 9V for Toner") and not tab.is_checked("Weighed 8N for Roots")

    tab.type("Weight to mix for Lengths", "45,5")
    _ = ana.send(Server.visits.correct(visit, Edit.of(details, gloss_of(details.bowls.reversed()))))
    expect becomes_true(5s, () => totals(tab) == "30.0 g, 45.5 g, 120.0 g")
    expect tab.is_checked("Weighed 9V for Toner")
    tab.reload()
    expect totals(tab) == "30.0 g, 45.5 g, 120.0 g"
      and tab.value("Weight to mix for Lengths") == "45.5"
  })
}

test "on a phone, a bowl's name stays in sight above its steps" with scenarios, test_tabs {
  set_time_limit(2m)
  play(() => {
    Appointment { ana, bea, details, visit, .. } = appointment()
    var long = copy details
    long.bowls[0].name = "W".repeat(40)
    long.bowls[1].formula = List.filled_by(40, n => product("Shade {n}", 1))
    _ = ana.send(Server.visits.correct(visit, Edit.of(details, long)))
    tab = open_visit(bea, visit)
    for width in [360, 768] {
      tab.resize(width, 640)
      tab.click("Weighed Shade 9 for Lengths")
      bar = tab.bounding_box(css(".shell > header"))
      name = tab.bounding_box(css("[aria-label=Lengths] .bowl-name"))
      expect bar.y + bar.height <= name.y < bar.y + bar.height + 50.0
      expect not tab.overflows_horizontally(css("html"))
    }

    form = ana.open_tab("/visits/{visit}/correct")
    form.resize(360, 640)
    expect not form.overflows_horizontally(css("html"))
  })
}

test "a bowl's weight reads back from an address as it was written" (entered: BowlWeight) {
  expect BowlWeight.read("{entered}") == entered
}

test "whatever ids a stranger gives her bowls, a reader's pages still work"
    with scenarios, test_tabs {
  set_time_limit(2m)
  play(() => {
    Appointment { ana, bea, details, visit, .. } = appointment()
    ids = [Int.max_value(), Int.max_value() - 1, Int.min_value()]
    odd = gloss_of(List.filled_by(3, at => Bowl { ..details.bowls[at], id: ids[at] }))
    _ = ana.send(Server.visits.correct(visit, Edit.of(details, odd)))
    tab = bea.open_tab("/")
    tab.click("Cleo: Gloss, Feb 20, 2027")
    tab.type("Weight to mix for Lengths", "45")
    tab.reload()
    expect totals(tab) == "60.0 g, 45.0 g, 30.0 g"
  })
}

test "a premix can be requested if it's only in a later bowl" with scenarios {
  play(() => {
    Appointment { ana, bea, details, visit, .. } = appointment()
    [_, lengths, toner] = details.bowls else never
    _ = ana.send(Server.visits.correct(visit, Edit.of(details, gloss_of([toner, lengths]))))
    _ = ask(bea, visit, version_of(ana, "Ember"))
    expect ask(bea, visit, version_of(ana, "Glow")) fails e and e.kind is :invalid
  })
}

// ## What you'll need

// What the request's dialog suggests, when it's opened from this part of the page.
fn suggested(tab: BrowserTab, part: Str) -> Text {
  tab.click(css("{part} .premix button"))
  grams = tab.value("Grams")
  tab.click("Cancel")
  grams
}

test "the list adds up the bowls, and a request suggests its total from anywhere"
    with scenarios, test_tabs {
  set_time_limit(2m)
  play(() => {
    Appointment { ana, bea, visit, .. } = appointment()
    hers = open_visit(ana, visit)
    expect shown_needs(hers)
      == ["8N 35.0", "6R 12.0", "7C 10.0", "9V 10.0", "Gold 3.0", "20 vol 30.0", "10 vol 80.0"]
    hers.click(keep_whole)
    tab = open_visit(bea, visit)
    for page in [hers, tab] {
      expect shown_needs(page)
        == ["Ember 15.0", "8N 35.0", "7C 10.0", "9V 10.0", "20 vol 30.0", "10 vol 80.0"]
      expect page.texts(css(".whole-visit .total strong")) == ["180.0 g"]
    }

    tab.type("Weight to mix for Roots", "lots")
    expect shown_needs(tab).is_empty()
    tab.set_network(:offline)
    tab.type("Weight to mix for Roots", "120")
    expect tab.count(css(".is-behind .needs")) == 1
    tab.set_network(:ok)
    expect becomes_true(30s, () => tab.count(css(".is-behind")) == 0)
    for part in ["[aria-label=Roots]", "[aria-label=Lengths]", ".needs"] {
      expect suggested(tab, part) == "20.0"
    }

    tab.click(css(".needs .premix button"))
    tab.click("Send request")
    expect tab.texts(css(".premix .warning")) == ["Requested", "Requested", "Requested"]
    asked = ana.post_call(Server.premixes.list())
    expect asked.contains("20.0") and not asked.contains("Roots") and not asked.contains("Lengths")
  })
}

test "a declined premix can be requested again, from each bowl that has it or from the list"
    with scenarios, test_tabs {
  set_time_limit(2m)
  play(() => {
    Appointment { ana, bea, visit, .. } = appointment()
    ana.send(Server.premixes.answer(ask(bea, visit, version_of(ana, "Ember")), false, ""))
    tab = open_visit(bea, visit)
    parts = ["[aria-label=Roots]", "[aria-label=Lengths]", ".needs"]
    for part in parts {
      expect tab.texts(css("{part} .premix > *")) == ["Premix", "Declined", "Request again"]
      expect suggested(tab, part) == "15.0"
    }

    tab.click(css(".needs .premix button"))
    tab.click("Send request")
    for part in parts {
      expect tab.texts(css("{part} .premix > *")) == ["Premix", "Requested"]
    }
  })
}

test "a request suggests from 0.1 to 5,000 g, however little or much is needed"
    with scenarios, test_tabs {
  set_time_limit(2m)
  play(() => {
    Appointment { ana, bea, details, visit, .. } = appointment()
    formula = [use_blend(ana, "Ember", 2), developer("10 vol", 3)]
    three = gloss_of(details.bowls.map(bowl => Bowl { ..bowl, formula }))
    _ = ana.send(Server.visits.correct(visit, Edit.of(details, three)))
    for (weight, needed, grams) in [("0.1", "0.0", "0.1"), ("5000", "6000.0", "5000.0")] {
      tab = bea.open_tab("/visits/{visit}?weight={weight}&weight=7:{weight}&weight=1:{weight}")
      expect shown_needs(tab) is [first, _, ..] and first == "Ember {needed}"
      expect suggested(tab, ".needs") == grams
    }
  })
}

// Three bowls of 10 g, each a third 6N, which the second spells another way.
fn thirds(ana: TestClient, cleo: TestClient) -> Text {
  spellings = ["6N", "6n", "6N"]
  bowls = List.filled_by(3, id => Bowl {
    id,
    name: "Bowl {id}",
    formula: [product(spellings[id], 1), developer("20 vol", 2)],
    weight: 10,
  })

  ana.send(Server.visits.record(id_of(cleo), gloss_of(bowls)))
}

test "the list isn't rounded afresh, and has two spellings of a product as one"
    with scenarios, test_tabs {
  play(() => {
    Appointment { ana, cleo, .. } = appointment()
    tab = open_visit(cleo, thirds(ana, cleo))
    expect shown_steps(tab)
      == ["6N 3.3", "20 vol 6.7", "6n 3.3", "20 vol 6.7", "6N 3.3", "20 vol 6.7"]
    expect shown_needs(tab) == ["6N 9.9", "20 vol 20.1"]
  })
}

test "two versions of a blend are two premixes, and one share covers every bowl"
    with scenarios, test_tabs {
  set_time_limit(2m)
  play(() => {
    Appointment { ana, bea, cleo, ember, details, visit } = appointment()
    revise_blend(ana, ember, [product("5R", 1)])
    [roots, lengths, toner] = details.bowls else never
    newer = Bowl {
      ..lengths,
      formula: [use_blend(ana, "Ember", 1), product("8N", 2), developer("10 vol", 6)],
    }

    _ = ana.send(Server.visits.correct(visit, Edit.of(details, gloss_of([toner, roots, newer]))))

    tab = open_visit(bea, visit)
    expect tab.texts(css(".bowl-name")) == ["Toner", "Roots", "Lengths"]
    expect shown_needs(tab) is ["Ember 10.0", "Ember 5.0", "8N 35.0", _, ..]
    expect tab.texts(css(".needs .named small"))[..2] == ["Ana · version 2", "Ana · version 1"]
    for place in 1..=2 {
      tab.click(css(".needs li:nth-child({place}) button"))
      tab.click("Send request")
      wait(1s)
    }

    expect ana.send(Server.premixes.list()).received.map(it => "{it.version}: {it.weight}")
      == ["1: 5.0", "2: 10.0"]
    cleo.send(Server.sharing.stop(visit, id_of(bea)))
    expect becomes_true(5s, () => tab.count(css(".bowl-recipe, .needs")) == 0)
    expect bea.send(Server.visits.recipe(visit, [], false)) fails e and e.kind is :not_found
    expect bea.send(Server.visits.one(visit)) fails e and e.kind is :not_found
  })
}

// ## The weight for the whole visit

const whole_field = "Weight for the whole visit"

test "the whole visit's weight is the bowls' sum, and entering it sets them all"
    with scenarios, test_tabs {
  set_time_limit(2m)
  play(() => {
    Appointment { ana, bea, cleo, visit, .. } = appointment()
    tab = open_visit(bea, visit)
    expect tab.value(whole_field) == "180"
    tab.type("Weight to mix for Roots", "120")
    expect tab.value(whole_field) == "240"
    tab.type("Weight to mix for Toner", "lots")
    expect tab.value(whole_field) == ""

    tab.type(whole_field, "200")
    for _ in 0..2 {
      expect totals(tab) == "66.7 g, 100.0 g, 33.3 g" and tab.value(whole_field) == "200"
      expect ["Roots", "Lengths", "Toner"].map(name => tab.value("Weight to mix for {name}"))
        == ["66.7", "100", "33.3"]
      expect shown_needs(tab)
        == ["Ember 16.7", "8N 38.9", "7C 11.1", "9V 11.1", "20 vol 33.3", "10 vol 88.9"]
      tab.reload()
    }

    equal = open_visit(cleo, thirds(ana, cleo))
    equal.type(whole_field, "100")
    expect totals(equal) == "33.4 g, 33.3 g, 33.3 g"
  })
}

test "a whole weight that a bowl can't take names that bowl, and no amounts are shown"
    with scenarios, test_tabs {
  set_time_limit(2m)
  play(() => {
    Appointment { bea, visit, .. } = appointment()
    tab = open_visit(bea, visit)
    for (typed, bowls, problem) in [
      ("0.4", "0.1 g, 0.2 g, 0.1 g", ""),
      ("0.3", "", "Toner would get 0.0 g."),
      ("10,000", "3333.3 g, 5000.0 g, 1666.7 g", ""),
      ("10000.1", "3333.4 g, 5000.0 g, 1666.7 g", ""),
      ("10000.2", "", "Lengths would get more than 5,000 g."),
      ("90,6", "30.2 g, 45.3 g, 15.1 g", ""),
      ("0", "", "Roots would get 0.0 g."),
      ("900000000000000", "", "Roots would get more than 5,000 g."),
      ("99999999999999999999", "", "Enter a weight in grams"),
      ("10.000", "", "Enter a weight in grams"),
      ("-180", "", "Enter a weight in grams"),
      ("", "", "Enter a weight in grams"),
    ] {
      tab.type(whole_field, typed)
      expect totals(tab) == bowls and tab.value(whole_field) == typed
      expect (tab.count(css(".amount, .total, .totals")) == 0) == (problem != "")
      expect tab.texts(css(".whole-visit .alert")).join("").starts_with(problem)
    }

    // A bowl's own weight puts it right too, and the others keep the last that they were given.
    tab.type(whole_field, "90,6")
    tab.type(whole_field, "")
    tab.type("Weight to mix for Toner", "20")
    expect totals(tab) == "30.2 g, 45.3 g, 20.0 g" and tab.value(whole_field) == "95.5"
  })
}

test "the whole weight follows a correction that removes a bowl" with scenarios, test_tabs {
  set_time_limit(2m)
  (typed, rest) = each(("360", "300"), ("0.3", "150"))
  play(() => {
    Appointment { ana, bea, details, visit, .. } = appointment()
    tab = open_visit(bea, visit)
    tab.type(whole_field, typed)
    _ = ana.send(Server.visits.correct(visit, Edit.of(details, gloss_of(details.bowls[..2]))))
    expect becomes_true(5s, () => tab.value(whole_field) == rest)
    expect tab.texts(css(".whole-visit .total strong")) == ["{rest}.0 g"]
  })
}

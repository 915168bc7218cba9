import calls { Edit }
import test_tabs { BrowserTab, css }
import server/scenarios { TestClient, anonymous, becomes_true, wait }
import ../share/bowls { Bowl, Bowls }
import ../share/formulas { Parts }
import ./blends
import ./main { play }
import ./premixes
import ./sharing
import ./shelf
import ./visits { Details }
import ./testing/actions {
  add_blend, ask, lone_recipe, open_blend, revise_blend, share_with, use_blend, version_of,
}
import ./testing/people { choose, client_of, colorist, id_of }
import ./testing/samples { day, developer, gloss_of, product }
import ./testing/stories { Story, story }

fn branded(brand: Str, name: Str, parts: Parts) -> Line {
  Line { ingredient: :product(Product { brand, name }), parts }
}

fn lone(formula: Formula) -> Bowls { [Bowl { formula, weight: 60 }] }

fn record(by: TestClient, client: TestClient, service: Str, date: Str, bowls: Bowls) -> Text {
  details = Details { ..gloss_of(bowls), service, date: day(date) }
  by.send(Server.visits.record(id_of(client), details))
}

type Salon {
  ana: TestClient,
  bea: TestClient,
  cleo: TestClient,
  dee: TestClient,
  honey: Text,
  full_head: Text,
}

// Ana has recorded three visits, and Cleo has shared Full head with Bea. Honey is inside Glow, and
// both are open.
fn salon() -> Salon {
  (ana, bea) = (colorist("Ana"), colorist("Bea"))
  (cleo, dee) = (client_of(ana, "Cleo"), client_of(ana, "Dee"))
  honey = add_blend(ana, "Honey", [branded("Acme", "8G", 1), product("8N", 1)], false)
  _ = add_blend(ana, "Glow", [use_blend(ana, "Honey", 1), product("7C", 3)], false)
  _ = record(ana, dee, "Gloss", "2027-02-20", lone([
    use_blend(ana, "Honey", 1),
    developer("20 vol", 1),
  ]))
  _ = record(ana, cleo, "Cover", "2027-01-10", lone([product("8N", 1), developer("20 vol", 2)]))
  full_head = record(ana, cleo, "Full head", "2027-02-10", [
    Bowl {
      id: 2,
      name: "Roots",
      formula: [use_blend(ana, "Glow", 1), developer("20 vol", 1)],
      weight: 60,
    },
    Bowl {
      id: 0,
      name: "Lengths",
      formula: [product("8NN", 1), developer("10 vol", 2)],
      weight: 60,
    },
    Bowl {
      id: 1,
      name: "Toner",
      formula: [branded("Zed", "8G", 1), developer("10 vol", 2)],
      weight: 60,
    },
  ])

  share_with(cleo, full_head, bea)
  Salon { ana, bea, cleo, dee, honey, full_head }
}

// Each visit's service, and then the names of its bowls that matched.
fn finds(person: TestClient, scope: Scope, sought: Sought) -> List<Text> {
  Findings { listing, marks, .. } = person.send(Server.search.by_ingredient(scope, sought))
  expect listing.total == listing.visits.size
  listing.visits.map(visit => {
    marked = visit.bowls.filter(bowl => marks.has(Mark { visit_id: visit.id, bowl_id: bowl.id }))
    expect not marked.is_empty()
    Text("{visit.service} {marked.map(bowl => bowl.name).join(", ")}".trim())
  })
}

test "a search finds a whole name in any bowl, however deep in its blends" with scenarios {
  play(() => {
    ana = salon().ana
    expect finds(ana, :book, " 8n ") == ["Gloss", "Full head Roots", "Cover"]
    expect finds(ana, :book, "8NN") == ["Full head Lengths"]
    expect finds(ana, :book, "10 VOL") == ["Full head Lengths, Toner"]
    for part in ["8", "N", "vol", "Hon", "8N 7C", "Roots", ""] {
      expect finds(ana, :book, part).is_empty()
    }
  })
}

test "a brand narrows a search, but finds nothing by itself" with scenarios {
  play(() => {
    Salon { ana, dee, .. } = salon()
    expect finds(ana, :book, "8G") == ["Gloss", "Full head Roots, Toner"]
    expect finds(ana, :book, "acme 8g") == ["Gloss", "Full head Roots"]
    expect finds(ana, :book, "Zed 8G") == ["Full head Toner"]
    for miss in ["Acme", "Acme8G", "cme 8G", "Acme 8N", "Ana Honey"] {
      expect finds(ana, :book, miss).is_empty()
    }

    // What was saved may have capitals and outer spaces too.
    _ = record(ana, dee, "Tint", "2027-02-21", lone([branded(" Éclat Pro ", " ÉCRU 2\u{a0}", 1)]))
    for sought in ["écru 2", "\u{3000}e\u{301}clat pro Écru 2"] {
      expect finds(ana, :book, sought) == ["Tint"]
    }
  })
}

test "a name is found however its apostrophes and spaces were typed" with scenarios {
  play(() => {
    ana = colorist("Ana")
    cleo = client_of(ana, "Cleo")
    _ = record(ana, cleo, "Curly", "2027-02-03", lone([branded("L’Oréal", "7.43", 1)]))
    _ = record(ana, cleo, "Straight", "2027-02-02", lone([branded("L'Oréal", "7.43", 1)]))
    _ = record(ana, cleo, "Spaced", "2027-02-01", lone([product("9N  Light", 1)]))
    for sought in ["L'Oréal 7.43", "l’oréal   7.43", "L‘ORÉAL\t7.43"] {
      expect finds(ana, :book, sought) == ["Curly", "Straight"]
    }

    for sought in ["9N Light", "9N\u{a0}Light"] { expect finds(ana, :book, sought) == ["Spaced"] }
    for miss in ["L'Oreal 7.43", "LOréal 7.43", "9NLight", "9N Lıght"] {
      expect finds(ana, :book, miss).is_empty()
    }

    _ = add_blend(ana, "Ana’s Gold", [branded("D’Or", "8G  Sun", 1)], true)
    _ = record(ana, cleo, "Gloss", "2027-02-04", lone([use_blend(ana, "Ana’s Gold", 1)]))
    expect finds(ana, :book, "ana's gold") == ["Gloss"]
    expect finds(cleo, :my_color, "ana's gold") == ["Gloss"]
    for hidden in ["D’Or 8G  Sun", "d'or 8g sun", "8G  Sun", "8G\u{a0}Sun"] {
      expect finds(ana, :book, hidden) == ["Gloss"] and finds(cleo, :my_color, hidden).is_empty()
    }
  })
}

test "names that a search takes for one are still two on a shelf and in a recipe" with scenarios {
  play(() => {
    ana = colorist("Ana")
    for brand in ["L’Oréal", "L'Oréal"] {
      for name in ["9N  Light", "9N Light"] { ana.send(Server.shelf.add(Product { brand, name })) }
    }

    lines = ana.send(Server.shelf.list()).map(it => branded(it.product.brand, it.product.name, 1))
    visit = record(ana, client_of(ana, "Cleo"), "Gloss", "2027-02-04", lone(lines))
    expect lone_recipe(ana, visit).steps.map(step => step.grams) == [15, 15, 15, 15]
  })
}

test "a blend is found by the name that it has today" with scenarios {
  play(() => {
    Salon { ana, honey, .. } = salon()
    expect finds(ana, :book, "Honey") == ["Gloss", "Full head Roots"]
    expect finds(ana, :book, "Glow") == ["Full head Roots"]

    saved = ana.send(Server.blends.one(honey)).details
    renamed = blends.Details { ..saved, name: "Amber" }
    _ = ana.send(Server.blends.revise(honey, Edit.of(saved, renamed)))
    expect finds(ana, :book, "Amber") == ["Gloss", "Full head Roots"]
    expect finds(ana, :book, "Honey").is_empty()
  })
}

test "a search covers her book or her own color, and a share only while it lasts" with scenarios {
  play(() => {
    Salon { ana, bea, cleo, full_head, .. } = salon()
    expect finds(cleo, :my_color, "8N") == ["Full head Roots", "Cover"]
    expect finds(ana, :my_color, "8N").is_empty() and finds(bea, :my_color, "8N").is_empty()
    expect finds(anonymous(), :book, "8N") fails e and e.kind is :signed_out

    // Bea's own color isn't in her book, and nor are her client's other visits.
    choose(bea, ana)
    choose(cleo, bea)
    _ = record(ana, bea, "Hers", "2027-02-21", lone([product("8N", 1)]))
    expect finds(bea, :my_color, "8N") == ["Hers"]

    share_with(cleo, full_head, bea, until: "2027-03-01")
    wait(14h)
    expect finds(bea, :book, "8N") == ["Full head Roots"]
    if each(true, false) { wait(1h) } else { cleo.send(Server.sharing.stop(full_head, id_of(bea))) }
    expect finds(bea, :book, "8N").is_empty()
  })
}

test "a search follows blends at the versions that were written" with scenarios {
  play(() => {
    Salon { ana, dee, honey, .. } = salon()
    revise_blend(ana, honey, [product("9G", 1)])
    _ = record(ana, dee, "Refresh", "2027-02-25", lone([use_blend(ana, "Honey", 1)]))
    expect finds(ana, :book, "9G") == ["Refresh"]
    expect finds(ana, :book, "8N") == ["Gloss", "Full head Roots", "Cover"]
    expect finds(ana, :book, "Honey") == ["Refresh", "Gloss", "Full head Roots"]
  })
}

test "only its maker finds a visit by what's inside a closed blend" with scenarios {
  play(() => {
    (Story { ana, cleo, ember, glow, visit }, bea) = (story(), colorist("Bea"))
    share_with(cleo, visit, bea)
    ana.send(Server.premixes.answer(ask(bea, visit, version_of(ana, "Ember")), true, ""))
    for (outsider, scope) in [(cleo, Scope.my_color), (bea, Scope.book)] {
      expect finds(ana, :book, "Secret red") == ["Gloss"]
      expect finds(outsider, scope, "Secret red").is_empty()
      expect finds(outsider, scope, "Ember") == ["Gloss"]
      open_blend(ana, ember)
      expect finds(outsider, scope, "Secret red") == ["Gloss"]

      // Ember is still open, but that it's in Glow is now part of Glow's secret.
      ana.send(Server.blends.close(glow))
      for hidden in ["Ember", "Secret red", "8N"] {
        expect finds(outsider, scope, hidden).is_empty()
      }

      for shown in ["Glow", "7C"] { expect finds(outsider, scope, shown) == ["Gloss"] }
      open_blend(ana, glow)
      ana.send(Server.blends.close(ember))
    }
  })
}

test "the server refuses a search of more than 200 characters" with scenarios {
  play(() => {
    ana = colorist("Ana")
    for (count, status) in [(200, 200), (201, 400)] {
      body: Text = "\{\"scope\":\"book\",\"sought\":\"{"é".repeat(count)}\"}"
      expect ana.post("/_calls/search/by_ingredient", body).status() == status
    }
  })
}

// ## Through the page

const field = "Find by ingredient"

fn titles(tab: BrowserTab) -> List<Text> { tab.texts(css(".visits h3")) }
fn count_line(tab: BrowserTab) -> Text { tab.texts(css(".findings [role=status]")).join("") }

test "a book counts and lists what's found, and marks the bowls that matched"
    with scenarios, test_tabs {
  set_time_limit(2m)
  play(() => {
    Salon { ana, full_head, .. } = salon()
    tab = ana.open_tab("/")
    tab.type(field, " 8n ")
    expect count_line(tab) == "3 visits found with “8n”" and not tab.is_visible("Your clients")
    expect titles(tab) == ["Dee: Gloss", "Cleo: Full head", "Cleo: Cover"]
    expect tab.texts(css(".listed-bowl")).filter(text => text != "")
      == ["Roots Match", "Lengths", "Toner"]

    tab.type(field, "8NN")
    expect count_line(tab) == "1 visit found with “8NN”" and titles(tab) == ["Cleo: Full head"]
    expect tab.texts(css(".marked strong")) == ["Lengths"]
    tab.type(field, "8")
    expect count_line(tab) == "No visits found with “8”" and titles(tab).is_empty()

    tab.type(field, "8G")
    expect tab.texts(css(".marked strong")) == ["Roots", "Toner"]
    tab.click("Cleo: Full head, Feb 10, 2027, found in Roots, Toner")
    expect tab.address() == "/visits/{full_head}"
    tab.back()
    expect tab.value(field) == "8G" and titles(tab) == ["Dee: Gloss", "Cleo: Full head"]
  })
}

test "My color searches her own visits, and a reader's search follows the share"
    with scenarios, test_tabs {
  set_time_limit(2m)
  play(() => {
    Salon { ana, bea, cleo, full_head, .. } = salon()
    (anas, beas, cleos) = (ana.open_tab("/my-color"), bea.open_tab("/"), cleo.open_tab("/"))
    for tab in [anas, beas, cleos] { tab.type(field, "8N") }
    expect count_line(anas) == "No visits found with “8N”" and titles(anas).is_empty()
    expect titles(cleos) == ["Full head", "Cover"]
    expect cleos.is_visible("Bea has it through Mar 31, 2027")
    expect cleos.has_text(css(".findings"), "Only its maker can search what's inside it.")
    expect count_line(beas) == "1 visit found with “8N”" and titles(beas) == ["Cleo: Full head"]

    cleo.send(Server.sharing.stop(full_head, id_of(bea)))
    expect becomes_true(5s, () => count_line(beas) == "No visits found with “8N”")
    expect titles(beas).is_empty()
  })
}

test "a search lasts through a reload and a change of page, and a new one starts at the first"
    with scenarios, test_tabs {
  set_time_limit(3m)
  play(() => {
    Salon { ana, dee, .. } = salon()
    trace = lone([product("Blue", 0.1), branded("R+Co & #1", "5N", 5_000)])
    for n in 1..=31 {
      _ = record(ana, dee, "Tint {n}", "2026-12-{n.zero_pad(2)}", trace)
    }

    (tab, heading) = (ana.open_tab("/"), "Dee: Tint")
    tab.type(field, "Blue")
    expect titles(tab) == List.filled_by(30, i => "{heading} {31 - i}")
    tab.click("Older")
    for _ in 0..2 {
      expect count_line(tab) == "31 visits found with “Blue”" and titles(tab) == ["{heading} 1"]
      expect tab.value(field) == "Blue" and tab.is_visible("Page 2 of 2")
      tab.reload()
    }

    tab.type(field, "Glow")
    expect titles(tab) == ["Cleo: Full head"]

    // An address gives these characters other meanings.
    tab.type(field, "r+co & #1 5n")
    expect tab.is_visible("Page 1 of 2")
    tab.click("Older")
    tab.reload()
    expect tab.value(field) == "r+co & #1 5n" and titles(tab) == ["{heading} 1"]

    // No key is lost while the first page is on its way.
    tab.set_network(:offline)
    tab.type(field, "B")
    for key in ["l", "u", "e"] { tab.press_in(field, key) }
    tab.set_network(:ok)
    expect becomes_true(30s, () => count_line(tab) == "31 visits found with “Blue”")
    expect tab.value(field) == "Blue" and tab.is_visible("Page 1 of 2")
  })
}

test "a search that's too long is refused at the field, and a blank one leaves the book as it was"
    with scenarios, test_tabs {
  set_time_limit(2m)
  play(() => {
    Salon { ana, bea, cleo, .. } = salon()
    choose(cleo, bea)
    share_with(cleo, record(bea, cleo, "Toner", "2027-02-21", lone([product("9V", 1)])), ana)
    tab = ana.open_tab("/")
    tab.click("Visits")
    book = tab.texts(css("main section"))
    expect book.size == 2

    tab.type(field, "é".repeat(200))
    expect count_line(tab).starts_with("No visits") and tab.count(css(".field-error")) == 0
    tab.type(field, "é".repeat(201))
    expect tab.texts(css("search .field-error")) == ["Search for up to 200 characters."]
    expect count_line(tab) == "" and tab.attribute(field, "aria-invalid") == "true"

    for blank in [" \u{a0}", ""] {
      tab.type(field, blank)
      expect tab.texts(css("main section")) == book and tab.is_visible("Your clients")
      expect count_line(tab) == "" and tab.count(css(".field-error")) == 0
    }

    expect tab.address() == "/"
  })
}

test "what was found is dimmed, and names its own search, while the next is out of reach"
    with scenarios, test_tabs {
  set_time_limit(2m)
  play(() => {
    tab = salon().ana.open_tab("/?find=8N")
    tab.set_network(:offline)
    tab.type(field, "8NN")
    expect tab.texts(css(".is-behind [role=status]")) == ["3 visits found with “8N”"]
    tab.set_network(:ok)
    expect becomes_true(30s, () => count_line(tab) == "1 visit found with “8NN”")
    expect tab.count(css(".is-behind")) == 0
  })
}

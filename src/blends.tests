import test_tabs { BrowserTab, css }
import server/scenarios { becomes_true, wait }
import ./main { play }
import ./shelf
import ./testing/actions { add_blend, open_blend, revise_blend }
import ./testing/people { colorist, joined }
import ./testing/samples { blend, product }
import ./testing/screens { add_ingredient, open_visit, shown_steps }
import ./testing/stories { Appointment, appointment }

test "a new formula makes a new version, but a new name doesn't" with scenarios {
  play(() => {
    ana = colorist("Ana")
    id = add_blend(ana, "Ember", [product("7C", 1)], true)
    saved = ana.send(Server.blends.one(id)).details
    _ = ana.send(Server.blends.revise(id, Edit.of(saved, Details { ..saved, name: "Embers" })))
    expect ana.send(Server.blends.one(id)).version_count == 1

    revise_blend(ana, id, [product("7C", 2), product("6R", 1)])
    revised = ana.send(Server.blends.one(id))
    expect revised.version_count == 2 and revised.is_closed and revised.details.name == "Embers"
    expect revised.details.formula == [product("7C", 2), product("6R", 1)]
  })
}

test "an Open that arrives late doesn't undo a newer Close" with scenarios {
  play(() => {
    ana = colorist("Ana")
    id = add_blend(ana, "Ember", [product("7C", 1)], true)
    late = Server.blends.open(Seen.of(ana.send(Server.blends.one(id)).revision))
    open_blend(ana, id)
    ana.send(Server.blends.close(id))
    expect ana.send(late) fails e and e.code == "changed_elsewhere"
    expect ana.send(Server.blends.one(id)).is_closed
  })
}

test "only its maker can look up or change a blend, even an open one" with scenarios {
  play(() => {
    (ana, bea) = (colorist("Ana"), colorist("Bea"))
    id = add_blend(ana, "Ember", [product("7C", 1)], each(true, false))
    OwnBlend { revision, details, .. } = ana.send(Server.blends.one(id))
    expect bea.send(Server.blends.one(id)) fails e and e.kind is :not_found
    expect bea.send(Server.blends.open(Seen.of(revision))) fails e and e.kind is :not_found
    expect bea.send(Server.blends.close(id)) fails e and e.kind is :not_found
    expect bea.send(Server.blends.set_retired(id, true)) fails e and e.kind is :not_found
    expect bea.send(Server.blends.revise(id, Edit.of(details, details))) fails e
      and e.kind is :not_found
  })
}

test "a blend needs a colorist, a name of its own and blends that exist" with scenarios {
  play(() => {
    (ana, lines) = (colorist("Ana"), [product("7C", 1)])
    _ = add_blend(ana, "Ember", lines, true)
    _ = add_blend(colorist("Bea"), "Ember", lines, true)
    expect add_blend(joined("Cleo"), "Mine", lines, true) fails e and e.kind is :forbidden
    expect add_blend(ana, " ember", lines, true) fails e and e.message.contains("with that name")
    expect add_blend(ana, "Ghost", [blend("nothing", 1)], true) fails e and e.kind is :invalid
  })
}

// ## Through the page

test "a colorist writes a blend, which starts closed, and then revises it"
    with scenarios, test_tabs {
  set_time_limit(2m)
  play(() => {
    ana = colorist("Ana")
    ana.send(Server.shelf.add_basics())
    tab = ana.open_tab("/blends")
    tab.click("New blend")
    tab.type("Name", "Ember")
    tab.click("Red swatch")
    add_ingredient(tab, "7C Copper", "2.5")
    add_ingredient(tab, "8A Ash Blonde", "9")
    tab.click("New product")
    tab.type("Name or shade", "Booster")
    tab.click("Add to shelf")
    expect tab.texts(css(".percent")) == ["20%", "72%", "8%"]
    tab.click("Remove 8A Ash Blonde")
    tab.click("Save blend")
    expect shown_steps(tab) == ["7C Copper 85.7", "Booster 34.3"] and tab.is_visible("Closed")
    expect ana.send(Server.blends.list())[0].swatch is :red

    tab.click("Revise")
    tab.type("Parts of Booster", "0.5")
    tab.click("Save blend")
    expect shown_steps(tab) == ["7C Copper 100.0", "Booster 20.0"]
    tab.click("Version 1")
    expect shown_steps(tab) == ["7C Copper 85.7", "Booster 34.3"]
  })
}

test "a formula's mistakes are explained, and what was typed stays" with scenarios, test_tabs {
  play(() => {
    ana = colorist("Ana")
    ana.send(Server.shelf.add_basics())
    tab = ana.open_tab("/new-blend")
    tab.type("Name", "Ember")
    tab.click("Save blend")
    expect tab.has_text(css("form"), "Add from 1 to 40 ingredients")
    add_ingredient(tab, "6R Red", "0")
    tab.click("Save blend")
    expect tab.is_visible("Enter from 0.1 to 5,000 parts.") and tab.value("Name") == "Ember"

    tab.type("Parts of 6R Red", "1")
    tab.click(css("[name=is_closed]"))
    tab.set_network(:lost_reply(1))
    tab.click("Save blend")
    wait(45s)
    expect ana.send(Server.blends.list()).map(saved => saved.is_closed) == [false]
  })
}

test "a blend that's half written is still there after a look at the shelf"
    with scenarios, test_tabs {
  set_time_limit(2m)
  play(() => {
    ana = colorist("Ana")
    ana.send(Server.shelf.add_basics())
    tab = ana.open_tab("/new-blend")
    tab.type("Name", "Ember")
    add_ingredient(tab, "7C Copper", "3")
    add_ingredient(tab, "6R Red", "1")
    tab.click("Shelf")
    tab.back()
    expect tab.texts(css(".formula li .name")) == ["7C Copper", "6R Red"]

    tab.click("Save blend")
    expect shown_steps(tab) == ["7C Copper 90.0", "6R Red 30.0"] and tab.is_visible("Closed")
  })
}

test "the form for a new blend warns about copies just while it would be saved as open"
    with scenarios, test_tabs {
  set_time_limit(2m)
  play(() => {
    ana = colorist("Ana")
    ana.send(Server.shelf.add_basics())
    (tab, switch) = (ana.open_tab("/new-blend"), css("[name=is_closed]"))
    warning = "Another colorist can copy its ingredients into her own book, and keeps them if you close it again."
    tab.type("Name", "Ember")
    add_ingredient(tab, "7C Copper", "3")
    for is_closed in [true, false, true] {
      expect tab.is_checked(switch) == is_closed and tab.is_visible(warning) != is_closed
      tab.click(switch)
    }

    // A draft comes back closed.
    tab.reload()
    expect tab.is_checked(switch) and not tab.is_visible(warning)
    tab.click("Save blend")
    expect tab.is_visible("Closed")
  })
}

fn offers_ember(tab: BrowserTab) -> Bool {
  tab.type("Add an ingredient", "Ember")
  tab.texts(css("[role=option] .name")).has("Ember")
}

test "a retired blend stays in its recipes, but isn't offered until it's brought back"
    with scenarios, test_tabs {
  set_time_limit(2m)
  play(() => {
    Appointment { ana, ember, visit, .. } = appointment()
    tab = ana.open_tab("/blends/{ember}")
    tab.click("Retire")
    expect not offers_ember(ana.open_tab("/new-blend"))
    expect shown_steps(open_visit(ana, visit), bowl: "Lengths")
      == ["8N 20.0", "6R 8.0", "Gold 2.0", "10 vol 60.0"]

    tab.click("Bring back")
    expect offers_ember(ana.open_tab("/new-blend"))
  })
}

test "the form that revises a blend warns about its readers only once it's open"
    with scenarios, test_tabs {
  set_time_limit(2m)
  play(() => {
    Appointment { ana, ember, .. } = appointment()
    tab = ana.open_tab("/blends/{ember}/revise")
    expect tab.is_visible("Revise Ember") and tab.count(css("form .alert")) == 0
    open_blend(ana, ember)
    warning = "This blend is open, so its readers will see the new formula too."
    expect becomes_true(5s, () => tab.texts(css("form .alert")) == [warning])
  })
}

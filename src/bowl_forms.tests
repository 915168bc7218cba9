// Writing several bowls in the forms for a visit.
import calls { Edit }
import test_tabs { css }
import server/scenarios { wait }
import ../share/bowls { Bowl }
import ./main { play }
import ./shelf
import ./visits
import ./testing/actions { revise_blend }
import ./testing/people { id_of }
import ./testing/samples { developer, gloss_of, product }
import ./testing/screens {
  add_ingredient, expect_mistake_at, in_bowl, move_up, shown_steps, written_bowls,
}
import ./testing/stories { Appointment, appointment }

test "a colorist adds, removes and reorders bowls, and her draft keeps them all"
    with scenarios, test_tabs {
  set_time_limit(3m)
  play(() => {
    Appointment { ana, cleo, .. } = appointment()
    ana.send(Server.shelf.add_basics())
    tab = ana.open_tab("/clients/{id_of(cleo)}/new-visit")
    tab.type("Service", "Full head")
    expect tab.count(css(".bowl-order")) == 0 and not tab.is_visible("Remove bowl 1")
    for place, name in ["Roots", "Spare", "Toner"] {
      if place > 0 { tab.click("Add a bowl") }
      tab.type(in_bowl(place + 1, "Bowl name"), name)
      tab.type(in_bowl(place + 1, "Grams mixed"), "{30 * (place + 1)}")
      add_ingredient(tab, "Developer 10 vol", "{place + 2}", bowl: place + 1)
    }

    tab.type(in_bowl(1, "Processing minutes"), "35")
    add_ingredient(tab, "Ember", "1", bowl: 1)
    tab.click(in_bowl(3, "New product"))
    tab.type("Name or shade", "Booster")
    tab.click("Add to shelf")
    tab.click("Remove bowl 2")
    move_up(tab, 2, 1)
    for _ in 0..2 {
      expect written_bowls(tab) == [
        "Toner/90/: Developer 10 vol 4, Booster 1.0",
        "Roots/30/35: Developer 10 vol 2, Ember 1",
      ]
      tab.reload()
    }

    tab.click("Save visit")
    expect tab.texts(css(".bowl-name")) == ["Toner", "Roots"]
    expect shown_steps(tab, bowl: "Toner") == ["Booster 18.0", "Developer 10 vol 72.0"]
    expect shown_steps(tab, bowl: "Roots") == ["6R 8.0", "Gold 2.0", "Developer 10 vol 20.0"]
  })
}

test "a mistake is shown at its bowl, wherever that's been moved, and nothing is saved"
    with scenarios, test_tabs {
  set_time_limit(3m)
  play(() => {
    Appointment { ana, details, visit, .. } = appointment()
    tab = ana.open_tab("/visits/{visit}/correct")
    move_up(tab, 3, 1)
    for (label, wrong, message) in [
      ("Bowl name", " roots", "Another bowl has that name."),
      ("Bowl name", " ", "Name this bowl"),
      ("Bowl name", "", ""),
      (
        "Bowl name",
        "Toner for the mid-lengths, ends and hairline",
        "Keep the name to 40 characters.",
      ),
      ("Grams mixed", "5000.1", "Enter a weight from 0.1 to 5,000 grams."),
      ("Processing minutes", "601", "Enter from 1 to 600 minutes."),
      ("Parts of 10 vol", "0", "Enter from 0.1 to 5,000 parts."),
    ] {
      right = tab.value(in_bowl(2, label))
      tab.type(in_bowl(2, label), wrong)
      expect_mistake_at(tab, 2, message)
      tab.type(in_bowl(2, label), right)
    }

    tab.click(in_bowl(2, "Remove 9V"))
    tab.click(in_bowl(2, "Remove 10 vol"))
    expect_mistake_at(tab, 2, "Add from 1 to 40 ingredients")
    expect ana.send(Server.visits.one(visit)).details == details

    for _ in 3..8 { tab.click("Add a bowl") }
    expect tab.count(css(".bowl-fields")) == 8 and not tab.is_visible("Add a bowl")
  })
}

test "a correction's draft keeps apart the lines that several bowls have"
    with scenarios, test_tabs {
  set_time_limit(3m)
  play(() => {
    Appointment { ana, ember, visit, .. } = appointment()
    revise_blend(ana, ember, [product("5R", 1)])
    tab = ana.open_tab("/visits/{visit}/correct")
    tab.type(in_bowl(3, "Parts of 10 vol"), "3")
    tab.click(in_bowl(2, "Remove Ember"))
    add_ingredient(tab, "Ember", "4", bowl: 2)
    add_ingredient(tab, "Ember", "2", bowl: 3)
    tab.click(in_bowl(1, "Remove Glow"))
    add_ingredient(tab, "Glow", "8", bowl: 2)
    move_up(tab, 3, 2)
    for _ in 0..2 {
      expect written_bowls(tab) == [
        "Toner/30.0/: 9V 1.0, 10 vol 3, Ember 2",
        "Roots/60.0/35: 7C 1.0, 20 vol 3.0",
        "Lengths/90.0/20: 8N 2.0, 10 vol 6.0, Ember 4, Glow 8",
      ]
      tab.reload()
    }

    tab.click("Save visit")
    expect shown_steps(tab, bowl: "Toner") == ["5R 10.0", "9V 5.0", "10 vol 15.0"]
    expect shown_steps(tab, bowl: "Lengths")
      == ["8N 36.0", "5R 18.0", "6R 7.2", "Gold 1.8", "10 vol 27.0"]
  })
}

type Meanwhile = changes_parts | removes_line | reorders

test "a correction from another device to one bowl's line doesn't reach the same line in another"
    with scenarios, test_tabs {
  set_time_limit(5m)
  (meanwhile, removes_own) = (Meanwhile.all[each(0..Meanwhile.all.size)], each(false, true))
  play(() => {
    Appointment { ana, details, visit, .. } = appointment()
    [roots, lengths, toner] = details.bowls else never
    tab = ana.open_tab("/visits/{visit}/correct")
    var own = Bowl { ..toner, formula: [product("9V", 1), developer("10 vol", 3)] }
    if removes_own {
      tab.click(in_bowl(3, "Remove 10 vol"))
      own.formula = [product("9V", 1)]
    } else {
      tab.type(in_bowl(3, "Parts of 10 vol"), "3")
    }

    other = match meanwhile {
      :changes_parts => gloss_of([
        roots,
        Bowl { ..lengths, formula: lengths.formula[..2] + [developer("10 vol", 5)] },
        toner,
      ])
      :removes_line => gloss_of([roots, Bowl { ..lengths, formula: lengths.formula[..2] }, toner])
      :reorders => gloss_of([toner, lengths, roots])
    }

    _ = ana.send(Server.visits.correct(visit, Edit.of(details, other)))

    // The first press is stopped, to show what has changed.
    for _ in 0..2 {
      wait(5s)
      tab.click("Save visit")
    }

    expect ana.send(Server.visits.one(visit)).details.bowls
      == gloss_of(other.bowls.map(bowl => if bowl.id == own.id { own } else { bowl })).bowls
  })
}

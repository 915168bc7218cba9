import test_tabs { BrowserTab, css }
import server/scenarios {
  TestClient, becomes_true, kill, move_clock, power_loss, send_sigterm, start, wait,
}
import ../share/formulas { Line }
import ../share/products { Product }
import ./blends
import ./main { play }
import ./pantry
import ./testing/actions { add_blend, amounts, revise_blend, use_blend }
import ./testing/people { colorist, signed_in_again }
import ./testing/samples { developer, product }
import ./testing/screens { keep_whole, shown_steps }

fn batch(
  maker: TestClient,
  id: Str,
  version: Int? = none,
  as_outsider: Bool = false,
) -> List<Text> {
  amounts(maker.send(Server.blends.batch(id, version, 120, as_outsider)).recipe)
}

test "a maker's closed blend is taken apart for her, unless she asks to keep it whole"
    with scenarios {
  play(() => {
    ana = colorist("Ana")
    _ = add_blend(ana, "Ember", [product("7C", 3), product("6R", 1)], true)
    glow = add_blend(ana, "Glow", [use_blend(ana, "Ember", 1), product("7C", 2)], false)
    expect batch(ana, glow) == ["7C 110.0", "6R 10.0"]
    expect batch(ana, glow, as_outsider: true) == ["Ember 40.0", "7C 80.0"]
  })
}

test "revising a blend leaves its old version, and what was made with that, as they were"
    with scenarios {
  play(() => {
    ana = colorist("Ana")
    ember = add_blend(ana, "Ember", [product("7C", 3), product("6R", 1)], true)
    glow = add_blend(ana, "Glow", [use_blend(ana, "Ember", 1)], false)
    revise_blend(ana, ember, [product("5R", 1)])
    expect batch(ana, ember) == ["5R 120.0"]
    expect batch(ana, ember, version: 1) == ["7C 90.0", "6R 30.0"]
    expect batch(ana, glow) == ["7C 90.0", "6R 30.0"]
    expect batch(ana, ember, version: each(Int.min_value(), 0, 3)) fails e and e.kind is :not_found
  })
}

test "a blend can be revised to hold a blend that holds its earlier version" with scenarios {
  play(() => {
    ana = colorist("Ana")
    ember = add_blend(ana, "Ember", [product("7C", 1)], true)
    _ = add_blend(ana, "Glow", [use_blend(ana, "Ember", 1), product("8N", 1)], false)
    revise_blend(ana, ember, [use_blend(ana, "Glow", 2), product("6R", 1)])
    expect batch(ana, ember) == ["6R 40.0", "7C 40.0", "8N 40.0"]
  })
}

type Restart = not_at_all | after_kill | after_power_loss | after_stop

test "blends still nest in order after the clock is set back, even across a restart"
    with scenarios {
  (step_back, restart) = (each(30s, 2h, 24h * 400), Restart.all[each(0..Restart.all.size)])
  play(() => {
    var ana = colorist("Ana")
    ember = add_blend(ana, "Ember", [product("7C", 3), product("6R", 1)], true)
    wait(1m)
    _ = add_blend(ana, "Glow", [use_blend(ana, "Ember", 1), product("8N", 1)], false)

    if restart is :after_kill { kill() }
    if restart is :after_power_loss { power_loss() }
    if restart is :after_stop { send_sigterm() }
    move_clock(0s - step_back)
    if restart is not :not_at_all { start([]) }

    ana = signed_in_again("Ana")  // A session that began far in the future is refused.
    revise_blend(ana, ember, [use_blend(ana, "Glow", 2), product("5R", 1)])
    dusk = add_blend(ana, "Dusk", [use_blend(ana, "Ember", 3), use_blend(ana, "Glow", 1)], true)
    expect batch(ana, dusk) == ["8N 45.0", "7C 33.8", "5R 30.0", "6R 11.2"]
  })
}

test "a colorist is offered only the latest versions of her own blends that aren't retired"
    with scenarios {
  play(() => {
    (ana, bea) = (colorist("Ana"), colorist("Bea"))
    revise_blend(ana, add_blend(ana, "Ember", [product("7C", 1)], false), [product("5R", 1)])
    ana.send(Server.blends.set_retired(add_blend(ana, "Old", [product("4N", 1)], true), true))
    offered = ana.send(Server.pantry.contents()).offered
    expect offered.map(label => "{label.name}, {label.detail}") == ["Ember, Ana · version 2"]

    expect bea.send(Server.pantry.contents()).offered.is_empty()
    expect add_blend(bea, "Mine", [use_blend(ana, "Ember", 1)], false) fails e
      and e.kind is :invalid
  })
}

// ## Through the page

// Opens a blend that's 1 part Ember, which is closed, 2 of 8N and 4 of developer.
fn open_glow_with_developer() -> BrowserTab {
  ana = colorist("Ana")
  _ = add_blend(ana, "Ember", [product("7C", 3), product("6R", 1)], true)
  lines = [developer("20 vol", 4), use_blend(ana, "Ember", 1), product("8N", 2)]
  ana.open_tab("/blends/{add_blend(ana, "Glow", lines, false)}")
}

test "the page shows each amount, what the scale reads, and the totals" with scenarios, test_tabs {
  play(() => {
    tab = open_glow_with_developer()
    tab.type("Weight to mix", "50,5")
    expect shown_steps(tab) == ["8N 14.4", "7C 5.4", "6R 1.8", "20 vol 28.9"]
    expect tab.texts(css(".amount small"))
      == ["14.4", "19.8", "21.6", "50.5"].map(n => "scale reads {n}")
    expect tab.texts(css(".total strong")) == ["50.5 g"]
    expect tab.texts(css(".totals div")) == ["Color 21.6 g", "Developer 28.9 g"]
    for i, grow in [144, 54, 18, 289] {
      expect (tab.attribute(css(".beaker span:nth-child({i + 1})"), "style") else "").contains(
        "flex-grow: {grow};"
      )
    }

    tab.click(keep_whole)
    expect shown_steps(tab) == ["Ember 7.2", "8N 14.4", "20 vol 28.9"]
    expect tab.texts(css(".totals div")) == ["Premix 7.2 g", "Color 14.4 g", "Developer 28.9 g"]
  })
}

test "the formula is shown as it was written, with a branch for each blend"
    with scenarios, test_tabs {
  play(() => {
    tab = open_glow_with_developer()
    expect tab.texts(css("[role=treeitem]"))
      == ["20 vol 4 parts", "Ember 1 part", "7C 3 parts", "6R 1 part", "8N 2 parts"]
    tab.click(css("[role=treeitem]", showing: "Ember"))
    expect tab.count(css("[role=treeitem]")) == 3
    tab.click(css("[role=treeitem]", showing: "Ember"))
    expect tab.count(css("[role=treeitem]")) == 5
  })
}

test "no amounts are shown for a weight that can't be mixed, and a trace is pointed out"
    with scenarios, test_tabs {
  play(() => {
    tab = open_glow_with_developer()
    for weight in ["", "0", "-5", "12.34", "5000.1", "lots"] {
      tab.type("Weight to mix", weight)
      expect shown_steps(tab).is_empty() and tab.has_text(css(".recipe"), "Enter a weight from 0.1")
    }

    tab.type("Weight to mix", "0.7")
    expect shown_steps(tab) == ["8N 0.2", "7C 0.1", "6R 0.0", "20 vol 0.4"]
    expect tab.is_visible("too little to weigh")
    tab.click("90 g")
    tab.reload()
    expect tab.value("Weight to mix") == "90" and tab.texts(css(".total strong")) == ["90.0 g"]
  })
}

test "ticks go when the weight changes, and old amounts are dimmed until the new ones come"
    with scenarios, test_tabs {
  play(() => {
    tab = open_glow_with_developer()
    tab.click("Weighed 8N")
    tab.set_network(:offline)
    tab.click("30 g")
    expect tab.count(css(".is-behind .steps")) == 1 and tab.count(css(".is-behind .totals")) == 1
    tab.set_network(:ok)
    expect becomes_true(30s, () => tab.texts(css(".total strong")) == ["30.0 g"])
    expect tab.count(css(".is-behind")) == 0 and not tab.is_checked("Weighed 8N")
  })
}

test "ticks are still there after a look at the shelf" with scenarios, test_tabs {
  play(() => {
    tab = open_glow_with_developer()
    tab.click("Weighed 8N")
    tab.click("Shelf")
    tab.back()
    expect tab.is_checked("Weighed 8N") and not tab.is_checked("Weighed 7C")
  })
}

test "a maker closes a blend at once, and is asked before she opens it" with scenarios, test_tabs {
  play(() => {
    tab = open_glow_with_developer()
    tab.click("Close this blend")
    tab.click("Open this blend")
    tab.click("Cancel")
    tab.click("Blends")
    expect tab.texts(css(".tile .row")) == ["Ember Closed", "Glow Closed"]

    tab.click("Ember")
    tab.click("Open this blend")
    tab.click("Open it")
    tab.click("Retire")
    tab.click("Blends")
    expect tab.texts(css(".retired .tile .row")) == ["Ember Open"]
  })
}

test "a lightener and a developer that share a name are weighed apart" with scenarios, test_tabs {
  play(() => {
    ana = colorist("Ana")
    powder = Product { name: "Freelift", brand: "Lumo", kind: :lightener }
    lines = [
      Line { ingredient: :product(powder), parts: 1 },
      Line { ingredient: :product(Product { ..powder, kind: :developer }), parts: 2 },
    ]

    tab = ana.open_tab("/blends/{add_blend(ana, "Balayage", lines, true)}")
    expect shown_steps(tab) == ["Freelift 40.0", "Freelift 80.0"]
    expect tab.texts(css(".totals div")) == ["Lightener 40.0 g", "Developer 80.0 g"]
    expect tab.texts(css(".steps .named small")) == ["Lumo · Lightener", "Lumo · Developer"]
  })
}

test "a weight that's typed as 1,000 is a thousand grams, as it is in a visit's form"
    with scenarios, test_tabs {
  play(() => {
    tab = open_glow_with_developer()
    tab.type("Weight to mix", "1,000")
    expect tab.texts(css(".total strong")) == ["1000.0 g"]
  })
}

fn open_revised_ember() -> BrowserTab {
  ana = colorist("Ana")
  ember = add_blend(ana, "Ember", [product("7C", 1)], true)
  revise_blend(ana, ember, [product("5R", 1)])
  ana.open_tab("/blends/{ember}")
}

test "Back to another version brings back the weight that it had" with scenarios, test_tabs {
  play(() => {
    tab = open_revised_ember()
    tab.type("Weight to mix", "50")
    tab.click("Version 1")
    tab.type("Weight to mix", "80")
    tab.back()
    expect shown_steps(tab) == ["5R 50.0"] and tab.value("Weight to mix") == "50"
  })
}

type Move = type_50 | type_80 | press_30 | other_version | back_and_forward

test "however she moves about, the amounts are for the weight in the field" (moves: [Move; 6])
    with scenarios, test_tabs {
  set_time_limit(3m)
  play(() => {
    tab = open_revised_ember()
    tab.click("Version 1")
    for move in moves {
      match move {
        :type_50 => tab.type("Weight to mix", "50")
        :type_80 => tab.type("Weight to mix", "80")
        :press_30 => tab.click("30 g")
        :other_version => tab.click(css(".versions a:not([aria-current])"))
        :back_and_forward => {
          tab.back()
          expect_weight_in_field(tab)
          tab.forward()
        }
      }

      expect_weight_in_field(tab)
    }
  })
}

fn expect_weight_in_field(tab: BrowserTab) {
  expect tab.texts(css(".total strong")) == ["{tab.value("Weight to mix")}.0 g"]
  expect tab.count(css(".is-behind")) == 0
}

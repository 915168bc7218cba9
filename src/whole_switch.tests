// "Keep my closed blends whole", which a maker turns on before she shows her screen to someone.
import test_tabs { BrowserTab, css }
import server/scenarios { TestClient, becomes_true, wait }
import ./main { play }
import ./visits
import ./testing/actions { add_blend, revise_blend, use_blend }
import ./testing/people { client_of, colorist, id_of }
import ./testing/samples { developer, gloss, product }
import ./testing/screens { keep_whole, shown_steps }
import ./testing/stories { Appointment, appointment }

const waiting = "Waiting for the recipe with your closed blends whole…"

fn maker_of_ember() -> TestClient {
  ana = colorist("Ana")
  _ = add_blend(ana, "Ember", [product("6R", 4), product("Gold", 1)], true)
  ana
}

// Both of its versions hold Ember.
fn open_revised_glow() -> BrowserTab {
  ana = maker_of_ember()
  glow = add_blend(ana, "Glow", [use_blend(ana, "Ember", 1), product("8N", 3)], false)
  revise_blend(ana, glow, [use_blend(ana, "Ember", 1), product("8N", 4)])
  ana.open_tab("/blends/{glow}")
}

fn shows_inside_ember(tab: BrowserTab) -> Bool {
  screen = tab.screen()
  screen.contains("6R") or screen.contains("Gold")
}

test "the switch stays on at another version" with scenarios, test_tabs {
  set_time_limit(2m)
  play(() => {
    tab = open_revised_glow()
    tab.click(keep_whole)
    expect shown_steps(tab) == ["Ember 24.0", "8N 96.0"] and not shows_inside_ember(tab)
    tab.click("Version 1")
    expect tab.is_checked(keep_whole) and not shows_inside_ember(tab)
    expect shown_steps(tab) == ["Ember 30.0", "8N 90.0"]
  })
}

test "with the network down, the switch hides a closed blend at once, and the page says that it's waiting"
    with scenarios, test_tabs {
  set_time_limit(2m)
  play(() => {
    ana = maker_of_ember()
    formula = [use_blend(ana, "Ember", 1), product("8N", 2), developer("20 vol", 3)]
    visit = ana.send(Server.visits.record(id_of(client_of(ana, "Cleo")), gloss(formula)))
    tab = ana.open_tab("/visits/{visit}")
    expect shown_steps(tab) == ["8N 20.0", "6R 8.0", "Gold 2.0", "20 vol 30.0"]
    tab.click("Weighed 8N")

    tab.set_network(:offline)
    tab.click(keep_whole)
    for _ in 0..2 {
      expect not shows_inside_ember(tab) and tab.is_visible(waiting)
      expect tab.count(css(".steps li, .totals, .beaker, [role=treeitem]")) == 0
      wait(1m)
    }

    tab.set_network(:ok)
    expect becomes_true(30s, () => not tab.is_visible(waiting))
    expect shown_steps(tab) == ["Ember 10.0", "8N 20.0", "20 vol 30.0"]
    expect tab.is_checked("Weighed 8N") and not shows_inside_ember(tab)
  })
}

test "the switch stays within reach if it's turned off while the network is down"
    with scenarios, test_tabs {
  set_time_limit(2m)
  play(() => {
    tab = open_revised_glow()
    tab.click(keep_whole)
    tab.set_network(:offline)
    for _ in 0..2 { tab.click(keep_whole) }
    tab.set_network(:ok)
    wait(15s)
    expect tab.is_checked(keep_whole) and shown_steps(tab) == ["Ember 24.0", "8N 96.0"]
  })
}

test "on a closed blend's own page, the switch keeps whole only the closed blends inside it"
    with scenarios, test_tabs {
  set_time_limit(2m)
  play(() => {
    Appointment { ana, ember, .. } = appointment()
    dusk = add_blend(ana, "Dusk", [use_blend(ana, "Ember", 1), product("9V", 3)], true)
    tab = ana.open_tab("/blends/{dusk}")
    expect shown_steps(tab) == ["9V 90.0", "6R 24.0", "Gold 6.0"]
    tab.click(keep_whole)
    expect shown_steps(tab) == ["Ember 30.0", "9V 90.0"]

    tab.click("Blends")
    tab.click(css("[href='/blends/{ember}']"))
    expect not tab.is_visible(keep_whole) and shown_steps(tab) == ["6R 96.0", "Gold 24.0"]
  })
}

test "a folded branch stays folded while the page waits" with scenarios, test_tabs {
  set_time_limit(2m)
  play(() => {
    ana = appointment().ana
    sun = add_blend(ana, "Sun", [use_blend(ana, "Glow", 1), product("9V", 1)], false)
    (tab, rows) = (ana.open_tab("/blends/{sun}"), css("[role=treeitem]"))
    expect tab.texts(rows) == ["Glow 1 part", "Ember 1 part", "8N 3 parts", "9V 1 part"]
    tab.click(css("[role=treeitem]", showing: "Glow"))
    expect tab.texts(rows) == ["Glow 1 part", "9V 1 part"]

    tab.set_network(:offline)
    tab.click(keep_whole)
    expect tab.count(rows) == 0
    tab.set_network(:ok)
    expect becomes_true(30s, () => not tab.is_visible(waiting))
    expect tab.texts(rows) == ["Glow 1 part", "9V 1 part"]
    expect shown_steps(tab) == ["Ember 15.0", "9V 60.0", "8N 45.0"]
  })
}

type Page = blend | one_bowl | several_bowls
type Move = flip | other_version | weigh | back | forward | reload | cut_or_mend_network

// `behind` and `ahead` are how many steps Back and Forward can take and stay on this page.
type Showing {
  tab: BrowserTab,
  is_on: Bool = false,
  is_offline: Bool = false,
  behind: Int = 0,
  ahead: Int = 0,
}

fn open_page(page: Page) -> BrowserTab {
  if page is :blend { return open_revised_glow() }
  Appointment { ana, cleo, details, visit, .. } = appointment()
  if page is :several_bowls { return ana.open_tab("/visits/{visit}") }
  roots = ana.send(Server.visits.record(id_of(cleo), gloss(details.bowls[0].formula)))
  ana.open_tab("/visits/{roots}")
}

fn Showing.make(edit self, move: Move) {
  match move {
    :flip => {
      @tab.click(keep_whole)
      @is_on = not @is_on
    }
    :other_version => if @tab.count(css(".versions")) > 0 {
      was = @tab.address()
      @tab.click(css(".versions a:not([aria-current])"))
      if @tab.address() != was { (@behind, @ahead) = (@behind + 1, 0) }
    }
    :weigh => @tab.type(css(".grams input[aria-label$='mix'], .whole-visit .grams input"), "75")
    :back => if @behind > 0 {
      @tab.back()
      (@behind, @ahead) = (@behind - 1, @ahead + 1)
    }
    :forward => if @ahead > 0 {
      @tab.forward()
      (@behind, @ahead) = (@behind + 1, @ahead - 1)
    }
    :reload => if not @is_offline { @tab.reload() }
    :cut_or_mend_network => {
      @is_offline = not @is_offline
      @tab.set_network(if @is_offline { :offline } else { :ok }, optional: true)
      if not @is_offline { wait(15s) }
    }
  }
}

test "whatever she and the network do, the switch is as she set it, and hides what it says" (
  page: Page,
  starts_offline: Bool,
  moves: [Move; 6],
) with scenarios, test_tabs {
  set_time_limit(5m)
  play(() => {
    var showing = Showing { tab: open_page(page) }
    showing.make(:other_version)
    if starts_offline { showing.make(:cut_or_mend_network) }
    opening: List<Move> = [:flip]
    for move in opening + moves[..] {
      showing.make(move)
      Showing { tab, is_on, is_offline, .. } = showing
      expect tab.is_checked(keep_whole) == is_on
      expect not (is_on and shows_inside_ember(tab))

      // Each recipe has its steps or says that it's waiting, which it does only with good reason.
      waits = tab.count(css(".recipe [role=status]", text: waiting))
      expect waits + tab.count(css(".recipe .total")) == tab.count(css(".recipe"))
      expect waits == 0 or (is_on and is_offline)
      if not is_offline { expect shows_inside_ember(tab) != is_on }
    }
  })
}

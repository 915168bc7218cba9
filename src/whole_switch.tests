// "Keep my closed blends whole", which a maker turns on before she shows her screen to someone.
import test_tabs { BrowserTab, css }
import server/scenarios { TestClient, becomes_true, wait }
import ./account { id_of }
import ./blends { add_blend, revise_blend, use_blend }
import ./clients { client_of }
import ./colorists { colorist }
import ./main { play }
import ./mixing { product }
import ./recipes { developer, shown_steps }
import ./visits { gloss }

const switch = "Keep my closed blends whole, as others see them"
const waiting = "Waiting for the recipe with your closed blends whole…"

fn maker_of_ember() -> TestClient {
  ana = colorist("Ana")
  _ = add_blend(ana, "Ember", [product("6R", 4), product("Gold", 1)], true)
  ana
}

// Both of its versions hold Ember.
fn open_glow() -> BrowserTab {
  ana = maker_of_ember()
  glow = add_blend(ana, "Glow", [use_blend(ana, "Ember", 1), product("8N", 3)], false)
  revise_blend(ana, glow, [use_blend(ana, "Ember", 1), product("8N", 4)])
  ana.open_tab("/blends/{glow}")
}

fn shows_inside_ember(tab: BrowserTab) -> Bool {
  screen = tab.screen()
  screen.contains("6R") or screen.contains("Gold")
}

test "the switch stays on at another version" with scenarios, test_tabs {
  set_time_limit(2m)
  play(() => {
    tab = open_glow()
    tab.click(switch)
    expect shown_steps(tab) == ["Ember 24.0 g", "8N 96.0 g"] and not shows_inside_ember(tab)
    tab.click("Version 1")
    expect tab.is_checked(switch) and not shows_inside_ember(tab)
    expect shown_steps(tab) == ["Ember 30.0 g", "8N 90.0 g"]
  })
}

test "with the network down, the switch hides a closed blend at once, and the page says that it's waiting"
    with scenarios, test_tabs {
  set_time_limit(2m)
  play(() => {
    ana = maker_of_ember()
    formula = [use_blend(ana, "Ember", 1), product("8N", 2), developer(3)]
    visit = ana.send(Server.visits.record(id_of(client_of(ana, "Cleo")), gloss(formula)))
    tab = ana.open_tab("/visits/{visit}")
    expect shown_steps(tab) == ["8N 20.0 g", "6R 8.0 g", "Gold 2.0 g", "20 vol 30.0 g"]
    tab.click("Weighed 8N")

    tab.set_network(:offline)
    tab.click(switch)
    for _ in 0..2 {
      expect not shows_inside_ember(tab) and tab.is_visible(waiting)
      expect tab.count(css(".steps li, .totals, .beaker, [role=treeitem]")) == 0
      wait(1m)
    }

    tab.set_network(:ok)
    expect becomes_true(30s, () => not tab.is_visible(waiting))
    expect shown_steps(tab) == ["Ember 10.0 g", "8N 20.0 g", "20 vol 30.0 g"]
    expect tab.is_checked("Weighed 8N") and not shows_inside_ember(tab)
  })
}

type Move = flip | other_version | weigh | back | forward | reload

// How many steps Back and Forward can take and stay at this blend.
type History { behind: Int = 0, ahead: Int = 0 }

fn History.make(edit self, tab: BrowserTab, move: Move) {
  match move {
    :flip => tab.click(switch)
    :other_version => {
      tab.click(css(".versions a:not([aria-current])"))
      self = History { behind: @behind + 1 }
    }
    :weigh => tab.click("60 g")
    :back => if @behind > 0 {
      tab.back()
      self = History { behind: @behind - 1, ahead: @ahead + 1 }
    }
    :forward => if @ahead > 0 {
      tab.forward()
      self = History { behind: @behind + 1, ahead: @ahead - 1 }
    }
    :reload => tab.reload()
  }
}

test "however she moves among a blend's versions, the switch is as she last set it" (
  moves: [Move; 6],
) with scenarios, test_tabs {
  set_time_limit(3m)
  play(() => {
    tab = open_glow()
    var history = History {}, is_on = false
    opening: List<Move> = [:other_version, :flip]
    for move in opening + moves[..] {
      history.make(tab, move)
      if move is :flip { is_on = not is_on }
      expect tab.is_checked(switch) == is_on and shows_inside_ember(tab) != is_on
    }
  })
}

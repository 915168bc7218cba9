// "Keep my closed blends whole", which a maker turns on before she shows her screen to someone.
import test_tabs { BrowserTab, css }
import server/scenarios { TestClient }
import ./blends { add_blend, revise_blend, use_blend }
import ./colorists { colorist }
import ./main { play }
import ./mixing { product }
import ./recipes { shown_steps }

const switch = "Keep my closed blends whole, as others see them"

fn maker_of_ember() -> TestClient {
  ana = colorist("Ana")
  _ = add_blend(ana, "Ember", [product("6R", 4), product("Gold", 1)], true)
  ana
}

// Both of its versions hold Ember.
fn open_glow() -> BrowserTab {
  ana = maker_of_ember()
  glow = add_blend(ana, "Glow", [use_blend(ana, "Ember", 1), product("8N", 3)], false)
  revise_blend(ana, glow, [use_blend(ana, "Ember", 1), product("8N", 4)])
  ana.open_tab("/blends/{glow}")
}

fn shows_inside_ember(tab: BrowserTab) -> Bool {
  screen = tab.screen()
  screen.contains("6R") or screen.contains("Gold")
}

test "the switch stays on at another version" with scenarios, test_tabs {
  set_time_limit(2m)
  play(() => {
    tab = open_glow()
    tab.click(switch)
    expect shown_steps(tab) == ["Ember 24.0 g", "8N 96.0 g"] and not shows_inside_ember(tab)
    tab.click("Version 1")
    expect tab.is_checked(switch) and not shows_inside_ember(tab)
    expect shown_steps(tab) == ["Ember 30.0 g", "8N 90.0 g"]
  })
}

type Move = flip | other_version | weigh | back | forward | reload

// How many steps Back and Forward can take and stay at this blend.
type History { behind: Int = 0, ahead: Int = 0 }

fn History.make(edit self, tab: BrowserTab, move: Move) {
  match move {
    :flip => tab.click(switch)
    :other_version => {
      tab.click(css(".versions a:not([aria-current])"))
      self = History { behind: @behind + 1 }
    }
    :weigh => tab.click("60 g")
    :back => if @behind > 0 {
      tab.back()
      self = History { behind: @behind - 1, ahead: @ahead + 1 }
    }
    :forward => if @ahead > 0 {
      tab.forward()
      self = History { behind: @behind + 1, ahead: @ahead - 1 }
    }
    :reload => tab.reload()
  }
}

test "however she moves among a blend's versions, the switch is as she last set it" (
  moves: [Move; 6],
) with scenarios, test_tabs {
  set_time_limit(3m)
  play(() => {
    tab = open_glow()
    var history = History {}, is_on = false
    opening: List<Move> = [:other_version, :flip]
    for move in opening + moves[..] {
      history.make(tab, move)
      if move is :flip { is_on = not is_on }
      expect tab.is_checked(switch) == is_on and shows_inside_ember(tab) != is_on
    }
  })
}

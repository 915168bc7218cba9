// "Add an ingredient", in every form that has a formula.
import test_tabs { BrowserTab, css }
import server/scenarios { wait }
import ./account { id_of }
import ./appointments { Appointment, appointment }
import ./blends { add_ingredient }
import ./bowl_forms { expect_mistake_at, in_bowl }
import ./clients { client_of }
import ./colorists { colorist }
import ./main { play }
import ./recipes { shown_steps }
import ./shelf
import ./visits { Story, story, timed, written }

const field = "Add an ingredient"
const refusal = "Add this ingredient, or clear the field, before you save."
const no_match = "Nothing matches that. If it isn't on your shelf yet, add it with “New product”."

test "an ingredient that isn't on the shelf holds up a visit until New product adds it"
    with scenarios, test_tabs {
  set_time_limit(2m)
  play(() => {
    ana = colorist("Ana")
    cleo = client_of(ana, "Cleo")
    ana.send(Server.shelf.add_basics())
    tab = ana.open_tab("/clients/{id_of(cleo)}/new-visit")
    tab.type("Service", "Roots")
    for typed in ["8N", "", "Developer 30"] {
      if typed != "" { tab.type(field, typed) }
      tab.press("enter")
      wait(1s)
      expect cleo.send(Server.visits.mine()).total == 0
      expect written(tab) == ["8N Light Blonde 1.0"]
    }

    expect tab.value(field) == "Developer 30" and tab.is_visible(no_match)
    expect_mistake_at(tab, 1, refusal)
    expect tab.is_focused(field) and cleo.send(Server.visits.mine()).total == 0

    tab.click("New product")
    tab.type("Name or shade", "Developer 30 vol")
    tab.type("Kind", "developer")
    tab.click("Add to shelf")
    expect tab.value(field) == "" and not tab.is_visible(no_match) and not tab.is_visible(refusal)
    tab.click("Save visit")
    expect shown_steps(tab) == ["8N Light Blonde 30.0 g", "Developer 30 vol 30.0 g"]
  })
}

test "a correction is refused at the bowl that has an ingredient waiting, but not for spaces"
    with scenarios, test_tabs {
  set_time_limit(2m)
  play(() => {
    Appointment { ana, details, visit, .. } = appointment()
    ana.send(Server.shelf.add_basics())
    tab = ana.open_tab("/visits/{visit}/correct")
    tab.type(in_bowl(2, field), "9V")
    tab.type(in_bowl(1, "Processing minutes"), "40")
    expect_mistake_at(tab, 2, refusal)
    expect tab.is_focused(in_bowl(2, field)) and not tab.is_visible(no_match)
    expect ana.send(Server.visits.one(visit)).details == details

    tab.type(in_bowl(2, field), " \u{a0} ")
    wait(1s)
    tab.click("Save visit")
    expect ana.send(Server.visits.one(visit)).details == timed(details, 40)
  })
}

test "an ingredient that's waiting makes no blend and no version" with scenarios, test_tabs {
  set_time_limit(2m)
  is_new = each(true, false)
  play(() => {
    Story { ana, ember, .. } = story()
    ana.send(Server.shelf.add_basics())
    saved = ana.send(Server.blends.list())
    tab = ana.open_tab(if is_new { "/new-blend" } else { "/blends/{ember}/revise" })
    tab.type("Name", "Dusk")
    add_ingredient(tab, "6R Red", "2")
    tab.type(field, "Booster")
    tab.press("enter")
    wait(1s)
    expect ana.send(Server.blends.list()) == saved and tab.is_visible(no_match)
    tab.click("Save blend")
    expect tab.texts(css(".field-error, .form-error")) == [refusal] and tab.is_focused(field)
    expect ana.send(Server.blends.list()) == saved and tab.value(field) == "Booster"
  })
}

// "Add an ingredient", in every form that has a formula.
import test_tabs { BrowserTab, css }
import server/scenarios { wait }
import ./blends
import ./main { play }
import ./shelf
import ./visits
import ./testing/people { client_of, colorist, id_of }
import ./testing/samples { timed }
import ./testing/screens {
  FormulaForm, add_ingredient, bowl_part, expect_mistake_at, form_path, in_bowl, move_up,
  shown_steps, written,
}
import ./testing/stories { Appointment, Story, appointment, story }

const field = "Add an ingredient"
const refusal = "Add this ingredient, or clear the field, before you save."
const no_match = "Nothing matches that. If it isn't on your shelf yet, add it with “New product”."

test "an ingredient that isn't on the shelf holds up a visit until New product adds it"
    with scenarios, test_tabs {
  set_time_limit(2m)
  play(() => {
    ana = colorist("Ana")
    cleo = client_of(ana, "Cleo")
    ana.send(Server.shelf.add_basics())
    tab = ana.open_tab("/clients/{id_of(cleo)}/new-visit")
    tab.type("Service", "Roots")
    for typed in ["8N", "", "Developer 30"] {
      if typed != "" { tab.type(field, typed) }
      tab.press("enter")
      wait(1s)
      expect cleo.send(Server.visits.mine()).total == 0
      expect written(tab) == ["8N Light Blonde 1.0"]
    }

    expect tab.value(field) == "Developer 30" and tab.is_visible(no_match)
    expect_mistake_at(tab, 1, refusal)
    expect tab.is_focused(field) and cleo.send(Server.visits.mine()).total == 0

    tab.click("New product")
    tab.type("Name or shade", "Developer 30 vol")
    tab.type("Kind", "developer")
    tab.click("Add to shelf")
    expect tab.value(field) == "" and not tab.is_visible(no_match) and not tab.is_visible(refusal)
    tab.click("Save visit")
    expect shown_steps(tab) == ["8N Light Blonde 30.0", "Developer 30 vol 30.0"]
  })
}

test "a correction is refused at the bowl that has an ingredient waiting, but not for spaces"
    with scenarios, test_tabs {
  set_time_limit(2m)
  play(() => {
    Appointment { ana, details, visit, .. } = appointment()
    ana.send(Server.shelf.add_basics())
    tab = ana.open_tab("/visits/{visit}/correct")
    tab.type(in_bowl(2, field), "9V")
    tab.type(in_bowl(1, "Processing minutes"), "40")
    expect_mistake_at(tab, 2, refusal)
    expect tab.is_focused(in_bowl(2, field)) and not tab.is_visible(no_match)
    expect ana.send(Server.visits.one(visit)).details == details

    tab.type(in_bowl(2, field), " \u{a0} ")
    wait(1s)
    tab.click("Save visit")
    expect ana.send(Server.visits.one(visit)).details == timed(details, 40)
  })
}

test "what's waiting in a bowl goes with that bowl, and stays in the one that takes its place"
    with scenarios, test_tabs {
  set_time_limit(2m)
  play(() => {
    Appointment { ana, details, visit, .. } = appointment()
    ana.send(Server.shelf.add_basics())
    tab = ana.open_tab("/visits/{visit}/correct")
    tab.type(in_bowl(2, field), "9V")
    tab.type(in_bowl(3, field), "Booster")
    tab.click("Remove bowl 2")
    expect_mistake_at(tab, 2, refusal)
    expect tab.value(in_bowl(2, "Bowl name")) == "Toner"
    expect tab.value(in_bowl(2, field)) == "Booster" and tab.is_focused(in_bowl(2, field))
    expect ana.send(Server.visits.one(visit)).details == details

    tab.click(in_bowl(2, "New product"))
    tab.type("Name or shade", "Booster")
    tab.click("Add to shelf")
    tab.click("Save visit")
    expect tab.texts(css(".bowl-name")) == ["Roots", "Toner"]
    expect shown_steps(tab, bowl: "Toner") == ["9V 7.5", "Booster 7.5", "10 vol 15.0"]
  })
}

test "an ingredient that's waiting makes no blend and no version" with scenarios, test_tabs {
  set_time_limit(2m)
  is_new = each(true, false)
  play(() => {
    Story { ana, ember, .. } = story()
    ana.send(Server.shelf.add_basics())
    saved = ana.send(Server.blends.list())
    tab = ana.open_tab(if is_new { "/new-blend" } else { "/blends/{ember}/revise" })
    tab.type("Name", "Dusk")
    add_ingredient(tab, "6R Red", "2")
    tab.type(field, "Booster")
    tab.press("enter")
    wait(1s)
    expect ana.send(Server.blends.list()) == saved and tab.is_visible(no_match)
    tab.click("Save blend")
    expect tab.texts(css(".field-error, .form-error")) == [refusal] and tab.is_focused(field)
    expect ana.send(Server.blends.list()) == saved and tab.value(field) == "Booster"
  })
}

test "after a look at the shelf, text that was waiting is back in a blend, and quoted for a visit"
    with scenarios, test_tabs {
  set_time_limit(2m)
  form = FormulaForm.all[each(0..FormulaForm.all.size)]
  play(() => {
    Story { ana, cleo, ember, visit, .. } = story()
    tab = ana.open_tab(form_path(form, ember, cleo, visit))
    tab.type(field, "Booster")
    tab.click("Shelf")
    tab.back()
    is_blend = form is :new_blend | :revised_blend
    expect tab.value(field) == if is_blend { "Booster" } else { "" }
    expect tab.screen().contains("You had typed: “Booster”") != is_blend
  })
}

// ## Whatever she presses

type Place = Int where 1 <= it <= 2

table Typed | text: Str       | is_waiting: Bool {
  stocked   | "Blonde"        | true
  unknown   | " Developer 30" | true
  spaces    | " \u{a0}"       | false
  nothing   | ""              | false
}

table Key     | keys: Str {
  enter       | "enter"
  shift_enter | "shift+enter"
  ctrl_enter  | "ctrl+enter"
  escape      | "escape"
}

type Move =
  | type_in(Place, Typed)
  | press(Place, Key)
  | new_product(Place, is_canceled: Bool)
  | swap_bowls
  | save(by_enter: Bool)

// An open form, and what each of its first formulas should have in its field.
type Writing { tab: BrowserTab, is_visit: Bool, typed: List<Typed>, products: Int = 0 }

fn begin(form: FormulaForm, told: Appointment) -> Writing {
  // A new visit starts as a copy, so that it has several bowls.
  path = form_path(form, told.ember, told.cleo, told.visit)
  tab = told.ana.open_tab(if form is :new_visit { "{path}?like={told.visit}" } else { path })
  is_visit = form is :new_visit | :corrected_visit
  writing = Writing {
    tab,
    is_visit,
    typed: List.filled(if is_visit { 2 } else { 1 }, Typed.nothing),
  }

  tab.type(writing.title_field(), "Dusk")
  if not is_visit { add_ingredient(tab, "Clear Mixer", "1") }
  writing
}

fn Writing.title_field(self) -> Str {
  if @is_visit { "Service" } else { "Name" }
}

fn Writing.control(self, at: Int, label: Str) -> Text {
  if @is_visit { in_bowl(at + 1, label) } else { label }
}

fn Writing.line_count(self, at: Int) -> Int {
  @tab.count(if @is_visit { bowl_part(at + 1, ".percent") } else { css(".percent") })
}

// Returns whether this should have saved the form.
fn Writing.make(edit self, move: Move) -> Bool {
  match move {
    :type_in(place, typed) => {
      at = min(place, @typed.size) - 1
      @tab.type(@control(at, field), typed.text)
      @typed[at] = typed
    }
    :press(place, key) => {
      at = min(place, @typed.size) - 1
      before = @line_count(at)
      @tab.press_in(@control(at, field), key.keys)
      if @line_count(at) > before { @typed[at] = :nothing }
    }
    :new_product(place, is_canceled) => {
      at = min(place, @typed.size) - 1
      @products += 1
      @tab.press_in(@control(at, "New product"), "enter")
      @tab.type("Name or shade", "Booster {@products}")
      if is_canceled {
        @tab.click(css("dialog button", text: "Cancel"))
      } else {
        @tab.click("Add to shelf")
        expect @tab.is_visible(@control(at, "Parts of Booster {@products}"))
        @typed[at] = :nothing
      }
    }
    :swap_bowls => if @is_visit {
      move_up(@tab, 2, 1)
      @typed.reverse()
    }
    :save(by_enter) => {
      @tab.press_in(if by_enter { @title_field() } else { css("footer .primary") }, "enter")
      first = @typed.find_where(typed => typed.is_waiting) else return true
      expect @tab.is_visible(refusal) and @tab.is_focused(@control(first, field))
    }
  }

  false
}

// The name of each of her blends, and the service of each of her client's visits.
fn saved_titles(told: Appointment) -> List<Text> {
  told.ana.send(Server.blends.list()).map(blend => blend.name)
    + told.cleo.send(Server.visits.mine()).visits.map(visit => visit.service)
}

test "a form is saved just when she asks and nothing is waiting, and never drops what she typed" (
  form: FormulaForm,
  first: Typed,
  moves: [Move; 6],
) with scenarios, test_tabs {
  set_time_limit(5m)
  play(() => {
    told = appointment()
    told.ana.send(Server.shelf.add_basics())
    var writing = begin(form, told)
    ending: List<Move> = [:save(false), :type_in(1, :nothing), :type_in(2, :spaces), :save(true)]
    opening: List<Move> = [:type_in(2, first)]
    for move in opening + moves[..] + ending {
      should_save = writing.make(move)
      wait(1s)
      expect saved_titles(told).has("Dusk") == should_save
      if should_save { return }
      for at, typed in writing.typed {
        expect writing.tab.value(writing.control(at, field)) == typed.text
      }
    }
  })
}

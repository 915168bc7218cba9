// Reading a recipe's page, and filling in a formula's form.
import test_tabs { BrowserTab, css, in_row }
import server/scenarios { TestClient, wait }
import ./people { id_of }

// ## Recipes

pub const keep_whole = "Keep my closed blends whole, as others see them"

pub fn open_visit(person: TestClient, visit: Str) -> BrowserTab {
  person.open_tab("/visits/{visit}")
}

// Each step's name and grams, as in "8N 15.0", in the bowl with this name or else in all of them.
pub fn shown_steps(tab: BrowserTab, bowl: Str? = none) -> List<Text> {
  amounts_in(tab, if bowl is some(name) { "[aria-label='{name}'] .steps" } else { ".steps" })
}

// Likewise for "What you'll need".
pub fn shown_needs(tab: BrowserTab) -> List<Text> { amounts_in(tab, ".needs") }

fn amounts_in(tab: BrowserTab, part: Str) -> List<Text> {
  (names, amounts) = (tab.texts(css("{part} .name")), tab.texts(css("{part} .amount strong")))
  List.filled_by(names.size, i => {
    grams = amounts[i].strip_suffix(" g") else panic("an amount is shown in grams")
    "{names[i]} {grams}"
  })
}

// ## Forms

pub type FormulaForm = new_blend | revised_blend | new_visit | corrected_visit

pub fn form_path(form: FormulaForm, blend: Str, client: TestClient, visit: Str) -> Text {
  match form {
    :new_blend => "/new-blend"
    :revised_blend => "/blends/{blend}/revise"
    :new_visit => "/clients/{id_of(client)}/new-visit"
    :corrected_visit => "/visits/{visit}/correct"
  }
}

// A control in the bowl that has this place, counting from 1. With none, it's anywhere in the form.
pub fn in_bowl(place: Int?, target: Str) -> Text {
  if place is some(number) { in_row("Bowl {number}", target) } else { target }
}

// Likewise for what a selector finds.
pub fn bowl_part(place: Int?, selector: Str) -> Text {
  css(if place is some(number) { "[aria-label='Bowl {number}'] {selector}" } else { selector })
}

pub fn add_ingredient(tab: BrowserTab, name: Str, parts: Str, bowl: Int? = none) {
  tab.type(in_bowl(bowl, "Add an ingredient"), name)
  tab.press("enter")
  tab.type(in_bowl(bowl, "Parts of {name}"), parts)
}

// Each line's name and parts, as the form has them.
pub fn written(tab: BrowserTab, bowl: Int? = none) -> List<Text> {
  tab.texts(bowl_part(bowl, ".formula li .name"))
    .map(name => "{name} {tab.value(in_bowl(bowl, "Parts of {name}"))}")
}

// Each bowl's name, grams and minutes, and then its lines.
pub fn written_bowls(tab: BrowserTab) -> List<Text> {
  List.filled_by(tab.count(css(".bowl-fields")), at => {
    facts = ["Bowl name", "Grams mixed", "Processing minutes"].map(
      label => tab.value(in_bowl(at + 1, label))
    )
    "{facts.join("/")}: {written(tab, bowl: at + 1).join(", ")}"
  })
}

pub fn move_up(tab: BrowserTab, place: Int, times: Int) {
  tab.press_in(css(".bowl-order li:nth-child({place}) button"), "space")
  for _ in 0..times { tab.press("up") }
  tab.press("space")
}

pub fn expect_mistake_at(tab: BrowserTab, place: Int, message: Str) {
  wait(1s)
  tab.click("Save visit")
  expect tab.count(css(".field-error, .form-error")) == 1
  expect tab.has_text(bowl_part(place, ".field-error"), message)
}

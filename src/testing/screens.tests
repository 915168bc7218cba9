// Reading a recipe's page, and filling in a formula's form.
import test_tabs { BrowserTab, css, in_row }
import server/scenarios { TestClient, wait }

// ## Recipes

pub fn open_visit(person: TestClient, visit: Str) -> BrowserTab {
  person.open_tab("/visits/{visit}")
}

// Each step's name and amount, as the page shows them.
pub fn shown_steps(tab: BrowserTab) -> List<Text> {
  (names, grams) = (tab.texts(css(".steps .name")), tab.texts(css(".steps .amount strong")))
  List.filled_by(names.size, i => "{names[i]} {grams[i]}")
}

// The names and amounts in the part of the page that this selector finds.
pub fn amounts_in(tab: BrowserTab, part: Str) -> Text {
  (names, grams) = (tab.texts(css("{part} .name")), tab.texts(css("{part} .amount strong")))
  List.filled_by(names.size, i => "{names[i]} {grams[i].replace(" g", "")}").join(", ")
}

pub fn steps_of(tab: BrowserTab, bowl: Str) -> Text {
  amounts_in(tab, "[aria-label='{bowl}'] .steps")
}

// ## Forms

pub type FormulaForm = new_blend | revised_blend | new_visit | corrected_visit

// A control in the bowl that has this place, counting from 1.
pub fn in_bowl(place: Int, target: Str) -> Text { in_row("Bowl {place}", target) }

pub fn bowl_part(place: Int, selector: Str) -> Text {
  css("[aria-label='Bowl {place}'] {selector}")
}

pub fn add_ingredient(tab: BrowserTab, name: Str, parts: Str) {
  tab.type("Add an ingredient", name)
  tab.press("enter")
  tab.type("Parts of {name}", parts)
}

pub fn add_to(tab: BrowserTab, place: Int, name: Str, parts: Str) {
  tab.type(in_bowl(place, "Add an ingredient"), name)
  tab.press("enter")
  tab.type(in_bowl(place, "Parts of {name}"), parts)
}

pub fn written(tab: BrowserTab) -> List<Text> {
  tab.texts(css(".formula li .name")).map(name => "{name} {tab.value("Parts of {name}")}")
}

// Each bowl's name, grams, minutes and lines, as the form has them.
pub fn written_bowls(tab: BrowserTab) -> List<Text> {
  List.filled_by(tab.count(css(".bowl-fields")), at => {
    facts = ["Bowl name", "Grams mixed", "Processing minutes"].map(
      label => tab.value(in_bowl(at + 1, label))
    )
    lines = tab.texts(bowl_part(at + 1, ".formula li .name"))
      .map(name => "{name} {tab.value(in_bowl(at + 1, "Parts of {name}"))}")
    "{facts.join("/")}: {lines.join(", ")}"
  })
}

pub fn move_up(tab: BrowserTab, place: Int, times: Int) {
  tab.press_in(css(".bowl-order li:nth-child({place}) button"), "space")
  for _ in 0..times { tab.press("up") }
  tab.press("space")
}

pub fn expect_mistake_at(tab: BrowserTab, place: Int, message: Str) {
  wait(1s)
  tab.click("Save visit")
  expect tab.count(css(".field-error, .form-error")) == 1
  expect tab.has_text(bowl_part(place, ".field-error"), message)
}

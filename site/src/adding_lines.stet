// Adding a line to a formula, which works in the same way in every form that has one.
import ../../share/formulas { Ingredient, Line }
import ./shelf_screen { NewProductDialog }

// One of a form's formulas: the blend's, or that of the bowl with this id.
pub type Slot = blend | bowl(Int)

// What's waiting to be added in a form. `on.add` puts a line in the form's draft.
pub helper line_adder(on.add: Line) {
  // What's in each "Add an ingredient". After Back, Stet enters text again if it went to a plain
  // var, but only quotes it if it went in a Map. So a blend's isn't in the Map.
  var blend_text = ""
  var bowl_texts = Map<Int, Text>()
  pub var stocking_for: Slot? = none  // while "New product" is open

  pub fn text_in(slot: Slot) -> Text {
    if slot is :bowl(id) { @bowl_texts.get(id) else "" } else { @blend_text }
  }

  pub fn enter(slot: Slot, text: Str) {
    if slot is :bowl(id) { @bowl_texts[id] = text } else { @blend_text = text }
  }

  // Rule 20. Nothing else empties the field for her, so what she typed goes only once it's added.
  pub fn add(slot: Slot, ingredient: Ingredient) {
    on.add(Line { ingredient, parts: 1, bowl_id: if slot is :bowl(id) { id } else { 0 } })
    enter(slot, "")
  }

  pub fn start_stocking(slot: Slot) { @stocking_for = slot }
  pub fn stop_stocking() { @stocking_for = none }
}

// The dialog has a form of its own, so this goes after the formula's form, and not inside it.
pub view Stocking(adder: line_adder) {
  if adder.stocking_for is some(slot) {
    <NewProductDialog on.add={adder.add(slot, :product(value))} on.close={adder.stop_stocking()}/>
  }
}

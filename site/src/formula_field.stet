// The part of a form where a formula is written, for a blend or for a visit.
import editing { Draft }
import icons { Icon }
import locale
import text_search
import unicode
import widgets/combobox
import ../../share/formulas { Formula, Ingredient, Line }
import ../../share/labels { Label, LabeledLine }
import ../../src/pantry { Pantry }
import ./adding_lines { Slot, line_adder }
import ./swatches { Named, Strip }

const max_options = 60

// `unsupplied` has any premixes that came with a copied formula, but can't be saved yet, and
// `left_out` has what the copy lacks. `name` is the formula's place in the form, for its messages.
pub view FormulaField(
  edit lines: Draft<Formula>,
  slot: Slot,
  adder: line_adder,
  pantry: Pantry,
  name: HtmlName = "formula",
  unsupplied: [Label] = [],
  left_out: [Label] = [],
) {
  live typed = adder.text_in(slot)
  live is_waiting = not unicode.trim(@typed).is_empty()
  live known = pantry.offered + pantry.earlier + unsupplied
  live written = @lines.filter_map(line => line.value())
  live all_parts = @written.sum(line => line.parts.units)
  live options = pantry.offered.filter(label => {
    text_search.contains("{label.detail} {label.name}", @typed.trim())
      and not @lines.any(line => line.ingredient.value() == label.ingredient)
  })

  <fieldset class="formula" name={name}>
    <div class="row"><h2>"Formula"</h2><span class="end muted">"in parts"</span></div>
    if @lines.is_empty() {
      <p class="muted">"Add each product or blend. Grams work as parts too."</p>
    } else {
      <Strip
        bands={@written.map(
          line => LabeledLine { label: label_of(@known, line.ingredient), parts: line.parts }.band()
        )}
      />
    }
    <ul>
      for i, line in @lines {
        label = label_of(@known, line.ingredient.value() else continue)
        <li>
          <Named label={label}/>
          if label.is_closed { <Icon name={icons.lock}/> }
          <span class="percent muted">
            if line.parts.value() is some(parts) and @all_parts > 0 {
              {locale.percent(F64(parts.units) / F64(@all_parts))}
            }
          </span>
          <div>
            <input
              inputmode="decimal"
              aria-label="Parts of {label.name}"
              value={edit @lines[i].parts}
              required
            />
          </div>
          <button
            type="button"
            class="ghost icon"
            aria-label="Remove {label.name}"
            on.click={_ = @lines.remove(i)}
          >
            <Icon name={icons.x}/>
          </button>
        </li>
      }
    </ul>
    for label in unsupplied if @written.any(line => line.ingredient == label.ingredient) {
      <p class="alert warning">
        "You haven't been supplied {label.name} yet. Request it from the shared recipe, or replace it with a mix of your own."
      </p>
    }
    if not left_out.is_empty() {
      <p class="alert warning left-out">
        "{left_out.map(full_name).join(", ")} "
        if left_out.size == 1 { "was" } else { "were" }
        " left out of this copy, as too little to weigh even in 5,000 g."
      </p>
    }
    <div class="adding">
      // An Enter that the list doesn't use would send the form, even with Shift.
      <div on.keydown={if event.key == "Enter" { event.prevent_default() }}>
        // The form heeds `form-problem` only if `form-part` ties the field to its draft.
        <combobox.Combobox
          form-part={edit @lines}
          form-problem={
            if @is_waiting { "Add this ingredient, or clear the field, before you save." }
          }
          aria-label="Add an ingredient"
          placeholder="Add a product or a blend…"
          data-never-store=""
          text={@typed}
          options={@options[..min(@options.size, max_options)]}
          mode={:auto_highlight}
          no_options=""
          on.input={adder.enter(slot, value)}
          on.pick={adder.add(slot, value.ingredient)}
        >
          view row(label) { <Named label={label}/> }
        </combobox.Combobox>
      </div>
      <button type="button" on.click={adder.start_stocking(slot)}>
        <Icon name={icons.plus}/>"New product"
      </button>
    </div>
    if @is_waiting and @options.is_empty() {
      <p class="alert warning" role="status">
        "Nothing matches that. If it isn't on your shelf yet, add it with “New product”."
      </p>
    }
  </fieldset>
}

pub fn add_line(edit lines: Draft<Formula>, added: Line) {
  if lines.any(line => line.ingredient.value() == added.ingredient) { return }
  lines.push(Draft.of(added))
}

fn full_name(label: Label) -> Text {
  if label.detail.is_blank() { label.name } else { "{label.name} ({label.detail})" }
}

fn label_of(known: [Label], ingredient: Ingredient) -> Label {
  if ingredient is :product(product) { return Label.of_product(product) }
  known.first_where(label => label.ingredient == ingredient)
    else Label { ingredient, name: "A blend that you can't use", detail: "", swatch: :ash }
}

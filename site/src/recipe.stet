// A recipe to measure out, at whatever weight the reader enters.
import icons { Icon }
import ../../share/formulas { Grams, Weight }
import ../../src/recipes { Recipe, Step }
import ./beaker { Beaker }
import ./formula_tree { FormulaTree }
import ./swatches { Named }

const usual_weights: List<Weight> = [30, 60, 90, 120]

// What was typed, and the weight that was in force after that.
pub data Entry { text: Text, weight: Weight }

// What a weight's field shows. The address can change the weight too, as Back does.
pub fn field_text(entry: Entry?, weight: Weight) -> Text {
  if entry is some(last) and last.weight == weight { return last.text }
  weight.text().without_trailing_zeros()
}

// A recipe by itself. `recipe` follows `weight` once the server has answered, and has its usual
// weight while that's none.
pub view RecipeView(
  recipe: Recipe,
  edit weight: Weight?,
  edit keeps_whole: Bool,
  children: view(),
) {
  var entry: Entry? = none

  fn enter(text: Str) {
    if read_weight(text) is some(entered) { @weight = entered }
    @entry = Entry { text, weight: @weight else recipe.weight }
  }

  <RecipePanels
    recipe={recipe}
    typed={field_text(@entry, @weight else recipe.weight)}
    is_withheld={@keeps_whole and recipe.opens_closed_blend}
    on.enter={enter(value)}
  >
    view under_weight() {
      if @keeps_whole or has_own_closed_blend(recipe) {
        <WholeSwitch keeps_whole={edit @keeps_whole}/>
      }
    }
    children()
  </RecipePanels>
}

// It may be taken apart, or still be whole just after the switch has been turned off.
pub fn has_own_closed_blend(recipe: Recipe) -> Bool {
  recipe.opens_closed_blend or recipe.steps.any(step => step.is_own_blend)
}

pub view WholeSwitch(edit keeps_whole: Bool) {
  <label>
    <input type="checkbox" role="switch" checked={edit @keeps_whole}/>
    "Keep my closed blends whole, as others see them"
  </label>
}

pub view Waiting() {
  <p class="muted" role="status">"Waiting for the recipe with your closed blends whole…"</p>
}

// `is_withheld` says that the recipe is from before the switch was turned on, and mustn't be seen.
// `typed` is what's in the weight's field, and `purpose` ends the controls' names, as " for Roots"
// does. `premix` is drawn under each premix, and `children` at the top of the side column.
pub view RecipePanels(
  recipe: Recipe,
  typed: Str,
  is_withheld: Bool,
  purpose: Str = "",
  hides_amounts: Bool = false,
  on.enter: Text,
  under_weight: view(),
  premix: view(Step),
  children: view(),
) {
  live wanted = read_weight(typed)

  <div class="panels">
    <section class="card stack recipe" aria-label="Recipe{purpose}">
      <WeightField typed={typed} purpose={purpose} on.enter={on.enter(value)}/>
      under_weight()
      if is_withheld { <Waiting/> }
      if @wanted is none {
        <p class="alert warning" role="alert">
          "Enter a weight from 0.1 to 5,000 grams, with at most one decimal."
        </p>
      } else if not hides_amounts {
        // Amounts for another weight mustn't be mixed by mistake, as when the network is down.
        <div class="stack" class.is-behind={@wanted != recipe.weight} hidden={is_withheld}>
          <Steps steps={recipe.steps} is_withheld={is_withheld} purpose={purpose} premix={premix}/>
          if not is_withheld { <Total steps={recipe.steps}/> }
        </div>
      }
    </section>
    <div class="stack beside">
      children()
      if @wanted is not none and not hides_amounts and not is_withheld {
        <div class.is-behind={@wanted != recipe.weight}><Beaker steps={recipe.steps}/></div>
      }
    </div>
    <FormulaTree recipe={recipe} is_withheld={is_withheld}/>
  </div>
}

pub fn read_weight(typed: Str) -> Weight? { Weight.of(try read_grams(typed)) }

// A comma is a decimal point, unless it marks the thousands. "1.000" could be either, so it's none.
pub fn read_grams(typed: Str) -> Grams? {
  text = typed.trim()
  plain = text.replace(",", if marks_thousands(text) { "" } else { "." })
  if plain.cut('.').1 is some(decimals) and decimals.size > 2 { return none }
  grams = try Grams.read(plain)
  if grams < 0 { none } else { grams }
}

fn marks_thousands(text: Str) -> Bool {
  (first, some(rest)) = text.cut('.').0.cut(',') else return false
  first.size <= 3 and first.bytes is ['1'..='9', ..] and rest.size == 3
}

pub view GramsField(label: Str, purpose: Str = "", typed: Str, on.enter: Text) {
  <label>
    {label}
    <span class="input grams">
      <input
        inputmode="decimal"
        aria-label="{label}{purpose}"
        data-never-store=""
        value={typed}
        on.input={on.enter(value)}
      />
      <span>"g"</span>
    </span>
  </label>
}

view WeightField(typed: Str, purpose: Str, on.enter: Text) {
  <div class="weight">
    <GramsField label="Weight to mix" purpose={purpose} typed={typed} on.enter={on.enter(value)}/>
    <div class="segmented">
      for usual in usual_weights key usual.units {
        text = usual.text().without_trailing_zeros()
        <button aria-pressed={read_weight(typed) == usual} on.click={on.enter(text)}>
          "{text} g"
        </button>
      }
    </div>
  </div>
}

// Colorists weigh everything into one bowl, so each step says what the scale should then read.
// A step's tick goes if its amount changes, but not just because it's withheld for a while.
view Steps(steps: [Step], is_withheld: Bool, purpose: Str, premix: view(Step)) {
  <ol class="steps">
    for i, step in steps key (step.label.ingredient, step.grams.units) {
      <StepRow
        step={step}
        reading={steps[..i + 1].sum(added => added.grams)}
        is_withheld={is_withheld}
        purpose={purpose}
        premix={premix}
      />
    }
  </ol>
}

view StepRow(step: Step, reading: Grams, is_withheld: Bool, purpose: Str, premix: view(Step)) {
  var is_weighed = false

  if is_withheld { return }
  <li>
    <label>
      <input
        type="checkbox"
        data-never-store=""
        aria-label="Weighed {step.label.name}{purpose}"
        checked={edit @is_weighed}
      />
      <Named label={step.label}/>
      <span class="amount">
        <strong>"{step.grams} g"</strong>
        if step.grams == 0 {
          <small class="warning">"too little to weigh"</small>
        } else {
          <small>"scale reads {reading}"</small>
        }
      </span>
    </label>
    <PremixNote step={step} premix={premix}/>
  </li>
}

// What to fetch before starting. Nothing is weighed from this, so it has no ticks.
pub view Needs(needs: [Step], premix: view(Step)) {
  <ul class="needs">
    for need in needs key need.label.ingredient {
      <li>
        <div class="need">
          <Named label={need.label}/>
          <span class="amount">
            <strong>"{need.grams} g"</strong>
            if need.grams == 0 { <small class="warning">"too little to weigh"</small> }
          </span>
        </div>
        <PremixNote step={need} premix={premix}/>
      </li>
    }
  </ul>
  <Total steps={needs}/>
}

view PremixNote(step: Step, premix: view(Step)) {
  if step.label.version_id() is not none {
    <div class="premix">
      <span class="badge"><Icon name={icons.lock}/>"Premix"</span>
      premix(step)
    </div>
  }
}

view Total(steps: [Step]) {
  <p class="total"><span>"Total"</span><strong>"{steps.sum(step => step.grams)} g"</strong></p>
}

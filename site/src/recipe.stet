// A recipe to measure out, at whatever weight the reader enters.
import icons { Icon }
import ../../share/bowls { BowlWeight }
import ../../share/formulas { Grams, Weight }
import ../../src/recipes { Recipe, Step }
import ./beaker { Beaker }
import ./formula_tree { FormulaTree }
import ./swatches { Named }
import ./typed_grams { read_weight }
import ./weight_fields { WeightField, typed_weights }

// A recipe by itself. `recipe` follows `weight` once the server has answered, and has its usual
// weight while that's none.
pub view RecipeView(
  recipe: Recipe,
  edit weight: Weight?,
  edit keeps_whole: Bool,
  children: view(),
) {
  live in_force = BowlWeight { bowl_id: 0, weight: @weight else recipe.weight }
  live typed = typed_weights([@in_force], on.change: @weight = value.weight)

  <RecipePanels
    recipe={recipe}
    typed={@typed.texts[0]}
    is_withheld={@keeps_whole and recipe.opens_closed_blend}
    on.enter={@typed.enter(0, value)}
  >
    view under_weight() {
      if @keeps_whole or has_own_closed_blend(recipe) {
        <WholeSwitch keeps_whole={edit @keeps_whole}/>
      }
    }
    children()
  </RecipePanels>
}

// It may be taken apart, or still be whole just after the switch has been turned off.
pub fn has_own_closed_blend(recipe: Recipe) -> Bool {
  recipe.opens_closed_blend or recipe.steps.any(step => step.is_own_blend)
}

pub view WholeSwitch(edit keeps_whole: Bool) {
  <label>
    <input type="checkbox" role="switch" checked={edit @keeps_whole}/>
    "Keep my closed blends whole, as others see them"
  </label>
}

pub view Waiting() {
  <p class="muted" role="status">"Waiting for the recipe with your closed blends whole…"</p>
}

// `is_withheld` says that the recipe is from before the switch was turned on, and mustn't be seen.
// `typed` is what's in the weight's field, and `purpose` ends the controls' names, as " for Roots"
// does. `premix` is drawn under each premix, and `children` at the top of the side column.
pub view RecipePanels(
  recipe: Recipe,
  typed: Str,
  is_withheld: Bool,
  purpose: Str = "",
  hides_amounts: Bool = false,
  on.enter: Text,
  under_weight: view(),
  premix: view(Step),
  children: view(),
) {
  live wanted = read_weight(typed)

  <div class="panels">
    <section class="card stack recipe" aria-label="Recipe{purpose}">
      <WeightField typed={typed} purpose={purpose} on.enter={on.enter(value)}/>
      under_weight()
      if is_withheld { <Waiting/> }
      if @wanted is none {
        <p class="alert warning" role="alert">
          "Enter a weight from 0.1 to 5,000 grams, with at most one decimal."
        </p>
      } else if not hides_amounts {
        // Amounts for another weight mustn't be mixed by mistake, as when the network is down.
        <div class="stack" class.is-behind={@wanted != recipe.weight} hidden={is_withheld}>
          <Steps steps={recipe.steps} is_withheld={is_withheld} purpose={purpose} premix={premix}/>
          if not is_withheld { <Total steps={recipe.steps}/> }
        </div>
      }
    </section>
    <div class="stack beside">
      children()
      if @wanted is not none and not hides_amounts and not is_withheld {
        <div class.is-behind={@wanted != recipe.weight}><Beaker steps={recipe.steps}/></div>
      }
    </div>
    <FormulaTree recipe={recipe} is_withheld={is_withheld}/>
  </div>
}

// Colorists weigh everything into one bowl, so each step says what the scale should then read.
// A step's tick goes if its amount changes, but not just because it's withheld for a while.
view Steps(steps: [Step], is_withheld: Bool, purpose: Str, premix: view(Step)) {
  <ol class="steps">
    for i, step in steps key (step.label.ingredient, step.grams.units) {
      <StepRow
        step={step}
        reading={steps[..i + 1].sum(added => added.grams)}
        is_withheld={is_withheld}
        purpose={purpose}
        premix={premix}
      />
    }
  </ol>
}

view StepRow(step: Step, reading: Grams, is_withheld: Bool, purpose: Str, premix: view(Step)) {
  var is_weighed = false

  if is_withheld { return }
  <li>
    <label>
      <input
        type="checkbox"
        data-never-store=""
        aria-label="Weighed {step.label.name}{purpose}"
        checked={edit @is_weighed}
      />
      <Named label={step.label}/>
      <span class="amount">
        <strong>"{step.grams} g"</strong>
        if step.grams == 0 {
          <small class="warning">"too little to weigh"</small>
        } else {
          <small>"scale reads {reading}"</small>
        }
      </span>
    </label>
    <PremixNote step={step} premix={premix}/>
  </li>
}

// What to fetch before starting. Nothing is weighed from this, so it has no ticks.
pub view Needs(needs: [Step], premix: view(Step)) {
  <ul class="needs">
    for need in needs key need.label.ingredient {
      <li>
        <div class="need">
          <Named label={need.label}/>
          <span class="amount">
            <strong>"{need.grams} g"</strong>
            if need.grams == 0 { <small class="warning">"too little to weigh"</small> }
          </span>
        </div>
        <PremixNote step={need} premix={premix}/>
      </li>
    }
  </ul>
  <Total steps={needs}/>
}

view PremixNote(step: Step, premix: view(Step)) {
  if step.label.version_id() is not none {
    <div class="premix">
      <span class="badge"><Icon name={icons.lock}/>"Premix"</span>
      premix(step)
    </div>
  }
}

view Total(steps: [Step]) {
  <p class="total"><span>"Total"</span><strong>"{steps.sum(step => step.grams)} g"</strong></p>
}

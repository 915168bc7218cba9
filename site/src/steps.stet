// The lists of amounts: a recipe's steps, and what a whole visit needs.
import icons { Icon }
import ../../share/formulas { Grams }
import ../../src/recipes { Step }
import ./swatches { Named }

// Colorists weigh everything into one bowl, so each step says what the scale should then read.
// A step's tick goes if its amount changes, but lasts through `is_hidden`.
pub view Steps(steps: [Step], is_hidden: Bool, purpose: Str, premix: view(Step)) {
  <ol class="steps">
    for i, step in steps key (step.label.ingredient, step.grams.units) {
      <StepRow
        step={step}
        reading={steps[..i + 1].sum(added => added.grams)}
        is_hidden={is_hidden}
        purpose={purpose}
        premix={premix}
      />
    }
  </ol>
  if not is_hidden { <Total steps={steps}/> }
}

view StepRow(step: Step, reading: Grams, is_hidden: Bool, purpose: Str, premix: view(Step)) {
  // After Back, Stet ticks a box again only if it's tied to a plain var. So each row has its own,
  // and a hidden row draws nothing instead of being removed.
  var is_weighed = false

  if is_hidden { return }
  <li>
    <label>
      <input
        type="checkbox"
        data-never-store=""
        aria-label="Weighed {step.label.name}{purpose}"
        checked={edit @is_weighed}
      />
      <Named label={step.label}/>
      <span class="amount">
        <strong>"{step.grams} g"</strong>
        if step.grams == 0 {
          <small class="warning">"too little to weigh"</small>
        } else {
          <small>"scale reads {reading}"</small>
        }
      </span>
    </label>
    <PremixNote step={step} premix={premix}/>
  </li>
}

// What to fetch before starting. Nothing is weighed from this, so it has no ticks.
pub view Needs(needs: [Step], premix: view(Step)) {
  <ul class="needs">
    for need in needs key need.label.ingredient {
      <li>
        <div class="need">
          <Named label={need.label}/>
          <span class="amount">
            <strong>"{need.grams} g"</strong>
            if need.grams == 0 { <small class="warning">"too little to weigh"</small> }
          </span>
        </div>
        <PremixNote step={need} premix={premix}/>
      </li>
    }
  </ul>
  <Total steps={needs}/>
}

view PremixNote(step: Step, premix: view(Step)) {
  if step.label.version_id() is not none {
    <div class="premix">
      <span class="badge"><Icon name={icons.lock}/>"Premix"</span>
      premix(step)
    </div>
  }
}

view Total(steps: [Step]) {
  <p class="total"><span>"Total"</span><strong>"{steps.sum(step => step.grams)} g"</strong></p>
}

// "Keep my closed blends whole", which a maker turns on before she shows her screen to someone. A
// page has one switch for all of its recipes.
import ../../src/recipes { Recipe }

// Rule 21. A recipe that takes a closed blend apart is from before the switch was turned on. Until
// the next comes, nothing is shown of any recipe on the page.
pub fn withholds(keeps_whole: Bool, recipes: [Recipe]) -> Bool {
  keeps_whole and recipes.any(recipe => recipe.opens_closed_blend)
}

pub view Waiting() {
  <p class="muted" role="status">"Waiting for the recipe with your closed blends whole…"</p>
}

// It's drawn only while it's on, or there's a blend of her own for it to keep whole.
pub view WholeSwitch(edit keeps_whole: Bool, recipes: [Recipe]) {
  if @keeps_whole or recipes.any(has_own_closed_blend) {
    <label>
      <input type="checkbox" role="switch" checked={edit @keeps_whole}/>
      "Keep my closed blends whole, as others see them"
    </label>
  }
}

// It may be taken apart, or still be whole just after the switch has been turned off.
fn has_own_closed_blend(recipe: Recipe) -> Bool {
  recipe.opens_closed_blend or recipe.steps.any(step => step.is_own_blend)
}

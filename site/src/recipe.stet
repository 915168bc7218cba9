// A recipe to measure out, at whatever weight the reader enters.
import ../../share/bowls { BowlWeight }
import ../../share/formulas { Weight }
import ../../src/recipes { Recipe, Step }
import ./beaker { Beaker }
import ./formula_tree { FormulaTree, top_branches }
import ./steps { Steps }
import ./typed_grams { read_weight }
import ./weight_fields { WeightField, typed_weights }
import ./whole_switch { Waiting, WholeSwitch, withholds }

// What becomes of a recipe's amounts, which are its steps, their total and the beaker. Those for
// another weight are dimmed, so that they aren't mixed by mistake when the network is down.
table Amounts | are_shown: Bool | are_dimmed: Bool | keep_ticks: Bool {
  no_weight   | false           | false            | false
  withheld    | false           | false            | true
  behind      | true            | true             | true
  current     | true            | false            | true
}

table amounts_for(has_weight: Bool, is_withheld: Bool, is_for_that_weight: Bool) -> Amounts {
  false | _     | _     => :no_weight
  true  | true  | _     => :withheld
  true  | false | false => :behind
  true  | false | true  => :current
}

// `typed` is what's in the weight's field, and `purpose` ends the controls' names, as " for Roots"
// does. `is_withheld` comes from `withholds`, and hides "As written" too. `premix` is drawn under
// each premix, and `children` at the top of the side column.
pub view RecipePanels(
  recipe: Recipe,
  typed: Str,
  is_withheld: Bool,
  is_visit_weight_refused: Bool = false,
  purpose: Str = "",
  on.enter: Text,
  under_weight: view(),
  premix: view(Step),
  children: view(),
) {
  var open_branches = top_branches(recipe)  // This is here to outlast a withheld tree.
  live weight = read_weight(typed)
  live has_weight = @weight is not none and not is_visit_weight_refused
  live amounts = amounts_for(@has_weight, is_withheld, @weight == recipe.weight)

  <div class="panels">
    <section class="card stack recipe" aria-label="Recipe{purpose}">
      <WeightField typed={typed} purpose={purpose} on.enter={on.enter(value)}/>
      under_weight()
      if is_withheld { <Waiting/> }
      if @weight is none {
        <p class="alert warning" role="alert">
          "Enter a weight from 0.1 to 5,000 grams, with at most one decimal."
        </p>
      }
      if @amounts.keep_ticks {
        <div class="stack" class.is-behind={@amounts.are_dimmed} hidden={not @amounts.are_shown}>
          <Steps
            steps={recipe.steps}
            is_hidden={not @amounts.are_shown}
            purpose={purpose}
            premix={premix}
          />
        </div>
      }
    </section>
    <div class="stack beside">
      children()
      if @amounts.are_shown {
        <div class.is-behind={@amounts.are_dimmed}><Beaker steps={recipe.steps}/></div>
      }
    </div>
    if not is_withheld {
      <FormulaTree recipe={recipe} open={edit @open_branches}/>
    }
  </div>
}

// A recipe by itself. `recipe` follows `weight` once the server has answered, and has its usual
// weight while that's none.
pub view RecipeView(
  recipe: Recipe,
  edit weight: Weight?,
  edit keeps_whole: Bool,
  children: view(),
) {
  live recipes = [recipe]
  live in_force = BowlWeight { bowl_id: 0, weight: @weight else recipe.weight }
  live typed = typed_weights([@in_force], on.change: @weight = value.weight)

  <RecipePanels
    recipe={recipe}
    typed={@typed.texts[0]}
    is_withheld={withholds(@keeps_whole, @recipes)}
    on.enter={@typed.enter(0, value)}
  >
    view under_weight() {
      <WholeSwitch keeps_whole={edit @keeps_whole} recipes={@recipes}/>
    }
    children()
  </RecipePanels>
}

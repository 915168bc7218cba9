// A visit's bowls, each with its own recipe and weight.
import ../../share/bowls { BowlWeight, weight_of }
import ../../share/formulas { Grams }
import ../../src/recipes { Step }
import ../../src/visits { BowlRecipe, VisitRecipe }
import ./recipe { RecipePanels }
import ./steps { Needs }
import ./typed_grams { read_grams, read_weight }
import ./visit_weight
import ./weight_fields { GramsField, typed_weights }
import ./whole_switch { Waiting, WholeSwitch, withholds }

// What was typed for the whole visit, what's wrong with that, and the bowls' weights after it.
data VisitEntry { text: Text, problem: Text?, weights: List<BowlWeight> }

// `recipe` follows `weights` once the server has answered. `premix` is drawn under each premix, and
// is given what the whole visit needs of it. `children` is at the top of the first side column.
pub view BowlRecipes(
  recipe: VisitRecipe,
  edit weights: List<BowlWeight>,
  edit keeps_whole: Bool,
  premix: view(Step),
  children: view(),
) {
  var visit_entry: VisitEntry? = none
  live has_several = recipe.bowls.size > 1
  live recipes = recipe.bowls.map(bowl => bowl.recipe)
  live is_withheld = withholds(@keeps_whole, @recipes)
  live in_force = recipe.bowls.map(bowl => BowlWeight {
    bowl_id: bowl.id,
    weight: weight_of(@weights, bowl.id) else bowl.mixed,
  })

  live typed = typed_weights(@in_force, on.change: set_weight(value))
  live has_all_weights = @typed.texts.all(text => read_weight(text) is not none)
  live is_behind = @in_force.map(it => it.weight) != @recipes.map(it => it.weight)

  // The address or a correction can change the bowls' weights too, and then the field has their
  // sum.
  live visit_field = if @visit_entry is some(last) and last.weights == @in_force {
    last
  } else {
    sum = Grams.units(@in_force.sum(it => it.weight.units)).text().without_trailing_zeros()
    VisitEntry { text: if @has_all_weights { sum } else { "" }, problem: none, weights: @in_force }
  }

  fn set_weight(entered: BowlWeight) {
    @weights.retain(it => it.bowl_id != entered.bowl_id)
    @weights.push(entered)
  }

  fn enter_for_bowl(at: Size, text: Str) {
    @typed.enter(at, text)
    @visit_entry = none
  }

  fn enter_for_visit(text: Str) {
    divided = divide_typed(text, recipe.bowls) catch refusal {
      @visit_entry = VisitEntry { text, problem: refusal.message, weights: @in_force }
      return
    }

    @weights = divided
    @typed.forget()
    @visit_entry = VisitEntry { text, problem: none, weights: divided }
  }

  <div class="stack bowls">
    if @has_several {
      <div class="panels">
        <section class="card stack whole-visit" aria-label="The whole visit">
          <GramsField
            label="Weight for the whole visit"
            typed={@visit_field.text}
            on.enter={enter_for_visit(value)}
          />
          <WholeSwitch keeps_whole={edit @keeps_whole} recipes={@recipes}/>
          if @visit_field.problem is some(problem) {
            <p class="alert warning" role="alert">{problem}</p>
          } else if @is_withheld {
            <Waiting/>
          } else if @has_all_weights {
            <div class="stack" class.is-behind={@is_behind}>
              <h2>"What you'll need"</h2>
              <Needs needs={recipe.needs} premix={premix}/>
            </div>
          } else {
            <p class="muted">"Enter a weight for each bowl, to see what you'll need."</p>
          }
        </section>
        <div class="stack">children()</div>
      </div>
    }
    for at, bowl in recipe.bowls {
      <section class="bowl-recipe" aria-label={if not bowl.name.is_blank() { bowl.name }}>
        if not bowl.name.is_blank() {
          <header>
            <h2>
              if @has_several { <span class="place">"{at + 1}"</span> }
              <span class="bowl-name">{bowl.name}</span>
            </h2>
            <BowlFacts bowl={bowl}/>
          </header>
        }
        <RecipePanels
          recipe={bowl.recipe}
          typed={@typed.texts[at]}
          is_withheld={@is_withheld}
          is_visit_weight_refused={@visit_field.problem is not none}
          purpose={if @has_several { " for {bowl.name.trim()}" } else { "" }}
          on.enter={enter_for_bowl(at, value)}
        >
          view under_weight() {
            if not @has_several {
              <WholeSwitch keeps_whole={edit @keeps_whole} recipes={@recipes}/>
            }
          }
          view premix(step) {
            for need in recipe.needs
                if need.label.ingredient == step.label.ingredient
                key need.label.ingredient {
              premix(need)
            }
          }
          if not @has_several { children() }
        </RecipePanels>
      </section>
    }
  </div>
}

data Refusal { message: Text }

fn divide_typed(text: Str, bowls: [BowlRecipe]) -> List<BowlWeight> fails Refusal {
  grams = read_grams(text)
    else fail Refusal { message: "Enter a weight in grams, with at most one decimal." }
  divided = visit_weight.divide(grams, bowls.map(bowl => bowl.mixed)) catch misfit {
    share = if misfit.grams == 0 { "0.0 g" } else { "more than 5,000 g" }
    fail Refusal {
      message: "{bowls[misfit.at].name.trim()} would get {share}. Each bowl needs from 0.1 to 5,000 grams.",
    }
  }

  List.filled_by(bowls.size, at => BowlWeight { bowl_id: bowls[at].id, weight: divided[at] })
}

pub view BowlFacts(bowl: BowlRecipe) {
  <dl class="facts">
    <div><dt>"Mixed that day"</dt><dd>"{bowl.mixed} g"</dd></div>
    if bowl.minutes is some(minutes) {
      <div><dt>"Processing"</dt><dd>"{minutes} min"</dd></div>
    }
  </dl>
}

// A visit's bowls, each with its own recipe and weight.
import ../../share/bowls { BowlWeight, weight_of }
import ../../src/recipes { Step }
import ../../src/visits { BowlRecipe, VisitRecipe }
import ./recipe { Entry, Needs, RecipePanels, WholeSwitch, field_text, read_weight }

// `recipe` follows `weights` once the server has answered. `premix` is drawn under each premix, and
// is given what the whole visit needs of it. `children` is at the top of the first side column.
pub view BowlRecipes(
  recipe: VisitRecipe,
  edit weights: List<BowlWeight>,
  edit keeps_whole: Bool,
  premix: view(Step),
  children: view(),
) {
  var entries = Map<Int, Entry>()  // by bowl
  live has_several = recipe.bowls.size > 1
  live has_switch = @keeps_whole or recipe.bowls.any(bowl => bowl.recipe.opens_closed_blend)
  live typed = recipe.bowls.map(bowl => {
    field_text(@entries.get(bowl.id), weight_of(@weights, bowl.id) else bowl.mixed)
  })

  live wanted = @typed.filter_map(text => read_weight(text))
  live has_all_weights = @wanted.size == recipe.bowls.size
  live is_behind = @wanted != recipe.bowls.map(bowl => bowl.recipe.weight)

  fn enter(bowl: BowlRecipe, text: Str) {
    if read_weight(text) is some(weight) {
      @weights.retain(it => it.bowl_id != bowl.id)
      @weights.push(BowlWeight { bowl_id: bowl.id, weight })
    }

    @entries[bowl.id] = Entry { text, weight: weight_of(@weights, bowl.id) else bowl.mixed }
  }

  <div class="stack bowls">
    if @has_several {
      <div class="panels">
        <section class="card stack whole-visit" aria-label="The whole visit">
          if @has_switch { <WholeSwitch keeps_whole={edit @keeps_whole}/> }
          if @has_all_weights {
            <div class="stack" class.is-behind={@is_behind}>
              <h2>"What you'll need"</h2>
              <Needs needs={recipe.needs} premix={premix}/>
            </div>
          } else {
            <p class="muted">"Enter a weight for each bowl, to see what you'll need."</p>
          }
        </section>
        <div class="stack">children()</div>
      </div>
    }
    for at, bowl in recipe.bowls {
      <section class="bowl-recipe" aria-label={if not bowl.name.is_blank() { bowl.name }}>
        if not bowl.name.is_blank() {
          <header>
            <h2>
              if @has_several { <span class="place">"{at + 1}"</span> }
              <span class="bowl-name">{bowl.name}</span>
            </h2>
            <BowlFacts bowl={bowl}/>
          </header>
        }
        <RecipePanels
          recipe={bowl.recipe}
          typed={@typed[at]}
          purpose={if @has_several { " for {bowl.name.trim()}" } else { "" }}
          on.enter={enter(bowl, value)}
        >
          view under_weight() {
            if @has_switch and not @has_several { <WholeSwitch keeps_whole={edit @keeps_whole}/> }
          }
          view premix(step) {
            for need in recipe.needs
                if need.label.ingredient == step.label.ingredient
                key need.label.ingredient {
              premix(need)
            }
          }
          if not @has_several { children() }
        </RecipePanels>
      </section>
    }
  </div>
}

pub view BowlFacts(bowl: BowlRecipe) {
  <dl class="facts">
    <div><dt>"Mixed that day"</dt><dd>"{bowl.mixed} g"</dd></div>
    if bowl.minutes is some(minutes) {
      <div><dt>"Processing"</dt><dd>"{minutes} min"</dd></div>
    }
  </dl>
}

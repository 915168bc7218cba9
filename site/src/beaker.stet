// A picture of a recipe, beside its totals for each kind of ingredient.
import ../../share/formulas { Grams }
import ../../src/recipes { Step }

pub view Beaker(steps: [Step]) {
  <section class="card stack" aria-label="Totals">
    <h2>"In the bowl"</h2>
    <div class="bowl">
      <div class="beaker" aria-hidden="true">
        for step in steps key step.label.ingredient {
          <span
            class.is-closed={step.label.is_closed}
            style.flex-grow="{step.grams.units}"
            style.background-color={step.label.swatch.color}
          ></span>
        }
      </div>
      <dl class="totals">
        for group, grams in totals(steps) {
          <div><dt>{group}</dt><dd>"{grams} g"</dd></div>
        }
      </dl>
    </div>
  </section>
}

// A premix counts only as a premix, whatever is in it.
fn totals(steps: [Step]) -> Map<Text, Grams> {
  var by_group = Map<Text, Grams>()
  for step in steps {
    group = if step.label.ingredient is :product(product) { product.kind.label } else { "Premix" }
    by_group.get_or_insert(group, 0) += step.grams
  }

  by_group
}

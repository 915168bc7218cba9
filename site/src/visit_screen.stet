// A visit's recipe, for its client, its colorist or whoever it's shared with.
import locale
import ../../share/formulas { Weight }
import ../../src/visits { Shown }
import ./colorists_screen { Person }
import ./layout { Shell }
import ./recipe { RecipeView }

view VisitScreen(
  id: Text,
  edit weight: Weight? = none,
  edit whole: Bool = false,
) at "/visits/{id}" in Shell {
  live visit = await Server.visits.one(id)
  live recipe = await Server.visits.recipe(id, @weight, @whole)
  live summary = @visit.summary

  <title>"{@summary.service} for {@summary.client}"</title>
  <header>
    <hgroup>
      <h1>{@summary.service}</h1>
      <p>
        if @visit.standing is :colorist {
          <a href="/clients/{@summary.client_id}">{@summary.client}</a>
        } else {
          {@summary.client}
        }
        " · {locale.date(@summary.date, style: :long)}"
      </p>
    </hgroup>
  </header>
  <RecipeView recipe={@recipe} weight={edit @weight} keeps_whole={edit @whole}>
    <About visit={@visit}/>
  </RecipeView>
}

view About(visit: Shown) {
  live details = visit.details

  <section class="card stack" aria-label="About this visit">
    <div class="row by"><Person colorist={visit.summary.colorist}/></div>
    <dl class="facts">
      <div><dt>"Mixed that day"</dt><dd>"{@details.weight} g"</dd></div>
      if @details.minutes is some(minutes) {
        <div><dt>"Processing"</dt><dd>"{minutes} min"</dd></div>
      }
    </dl>
    if not @details.notes.is_blank() { <p class="notes">{@details.notes}</p> }
    if visit.corrected_at is some(at) {
      <small class="muted">"Corrected {locale.date_time(at)}"</small>
    }
  </section>
}

// A visit's recipe, for its client, its colorist or whoever it's shared with.
import calls
import icons { Icon }
import locale
import router
import widgets/dialog
import ../../share/bowls { BowlWeight }
import ../../src/account
import ../../src/listings { Summary }
import ../../src/premixes
import ../../src/visits { Shown }
import ./bowl_recipes { BowlFacts, BowlRecipes }
import ./colorists_screen { Person }
import ./layout { Shell }
import ./premix_request { RequestButton }
import ./share_panel { ShareButton, SharePanel }
import ./visit_list { SharedUntil }

// `whole` is "Keep my closed blends whole". Addresses have these names, so they can't change.
view VisitScreen(
  id: Text,
  edit weight: List<BowlWeight> = [],
  edit whole: Bool = false,
) at "/visits/{id}" in Shell {
  live visit = await Server.visits.one(id)
  live recipe = await Server.visits.recipe(id, @weight, @whole)
  live me = await Server.account.me()
  live requests = await Server.premixes.list()
  live summary = @visit.summary

  <title>"{@summary.service} for {@summary.client}"</title>
  <header>
    <hgroup>
      <h1>{@summary.service}</h1>
      <p>
        <span>
          if @summary.standing is not :client {
            <a href="/clients/{@summary.client_id}">{@summary.client}</a>
          } else {
            {@summary.client}
          }
          " · {locale.date(@summary.date, style: :long)}"
        </span>
        <SharedUntil visit={@summary}/>
      </p>
    </hgroup>
    if @summary.standing is :client { <ShareButton visit={@visit}/> }
    if @visit.may_correct {
      <DeleteButton visit={@visit}/>
      <a class="button ghost" href="/visits/{id}/correct">"Correct"</a>
    }
    if @visit.may_record {
      <a class="button" href="/clients/{@summary.client_id}/new-visit?like={id}">
        <Icon name={icons.repeat}/>"Use for a new visit"
      </a>
    }
  </header>
  <BowlRecipes recipe={@recipe} weights={edit @weight} keeps_whole={edit @whole}>
    view premix(step) {
      if @me.salon is none {
        <small class="muted">"A colorist can request this from its maker."</small>
      } else if not step.is_own_blend {
        <RequestButton label={step.label} grams={step.grams} visit_id={id} sent={@requests.sent}/>
      }
    }
    if @summary.standing is :client { <SharePanel visit={@visit}/> }
    <About visit={@visit}>
      // A bowl with a name has these in its heading.
      if @recipe.bowls is [lone] and lone.name.is_blank() { <BowlFacts bowl={lone}/> }
    </About>
  </BowlRecipes>
}

view DeleteButton(visit: Shown) {
  live decision = calls.deciding_on(visit.details)

  fn delete() {
    Summary { id, client, client_id, .. } = copy visit.summary
    detail = "{client} will lose this formula too."
    if await dialog.confirm(
      "Delete this visit?",
      detail: detail,
      accept: "Delete it",
      is_destructive: true,
    ) {
      await Server.visits.delete(id, @decision.seen)
      router.replace("/clients/{client_id}")
    }
  }

  <button class="ghost" on.click={await delete()}>"Delete"</button>
}

view About(visit: Shown, children: view()) {
  live details = visit.details

  <section class="card stack" aria-label="About this visit">
    <div class="row by"><Person colorist={visit.summary.colorist}/></div>
    children()
    if not @details.notes.is_blank() { <p class="notes">{@details.notes}</p> }
    if visit.corrected_at is some(at) {
      <small class="muted">"Corrected {locale.date_time(at)}"</small>
    }
  </section>
}

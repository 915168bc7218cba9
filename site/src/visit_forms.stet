// Recording a visit, and correcting one.
import drafts
import editing { Draft }
import locale
import router
import ../../share/labels { Label }
import ../../src/clients
import ../../src/pantry { Pantry }
import ../../src/repeats
import ../../src/visits { Details }
import ./adding_lines { Stocking, line_adder }
import ./bowl_fields { BowlFields, BowlOrder, add_bowl, add_line_to_bowl }
import ./layout { Field, FormFooter, Shell }
import ./visit_copy { copy_lacks }

// `like` is an earlier visit to start from.
view NewVisitScreen(id: Text, like: Text? = none) at "/clients/{id}/new-visit" in Shell {
  live client = await Server.clients.page(id)
  live stock = await Server.pantry.contents()
  live earlier = await Server.repeats.start_from(like)
  var today = locale.local_date(Clock.now())
  var draft = Draft<Details>.blank().preset((edit new) => {
    if @earlier is some(start) { new.set(start.details) } else { add_bowl(edit new.bowls, 0) }
    if @today is some(date) { new.date.set(date) }
  })

  live adder = line_adder(on.add: add_line_to_bowl(edit @draft.bowls, value))
  live lacks = copy_lacks(@earlier, @draft.bowls)

  <title>"New visit"</title>
  <header>
    <hgroup>
      <h1>"New visit for {@client.name}"</h1>
      if @client.email is some(email) { <p class="email">{email}</p> }
    </hgroup>
  </header>
  <form
    edits={edit @draft}
    key={like else ""}
    on.submit={
      visit_id = await Server.visits.record(id, form)
      form.reset()
      router.replace("/visits/{visit_id}")
    }
  >
    <drafts.Autosave name="bowls {like else ""}{@lacks.draft_suffix}"/>
    <VisitFields
      draft={edit @draft}
      adder={@adder}
      stock={@stock}
      unsupplied={@lacks.unsupplied}
      left_out={@lacks.left_out}
    />
    <FormFooter save="Save visit" back="/clients/{id}"/>
  </form>
  <Stocking adder={@adder}/>
}

view CorrectVisitScreen(id: Text) at "/visits/{id}/correct" in Shell {
  live stock = await Server.pantry.contents()
  live visit = await Server.visits.one(id)
  var draft = Draft.of(@visit.details)
  live adder = line_adder(on.add: add_line_to_bowl(edit @draft.bowls, value))

  <title>"Correct a visit"</title>
  <header>
    <hgroup>
      <h1>"Correct {@visit.summary.client}'s visit"</h1>
      <p>"You can correct a visit for seven days after you record it."</p>
    </hgroup>
  </header>
  <form
    edits={edit @draft}
    key={id}
    on.submit={
      await Server.visits.correct(id, form)
      router.replace("/visits/{id}")
    }
  >
    <drafts.Autosave name="corrected bowls"/>
    <VisitFields draft={edit @draft} adder={@adder} stock={@stock}/>
    <FormFooter save="Save visit" back="/visits/{id}"/>
  </form>
  <Stocking adder={@adder}/>
}

view VisitFields(
  edit draft: Draft<Details>,
  adder: line_adder,
  stock: Pantry,
  unsupplied: [Label] = [],
  left_out: Map<Int, List<Label>> = Map(),
) {
  <div class="panels">
    <div class="stack">
      <div class="card stack">
        <Field label="Service" value={edit @draft.service} placeholder="Root touch-up" required/>
        <Field label="Date" type="date" value={edit @draft.date} required/>
        <label>
          "Notes"
          <textarea aria-label="Notes" rows="3" value={edit @draft.notes}></textarea>
          <small>
            "The client sees these, and so does anyone she shares with. Keep blend secrets out."
          </small>
        </label>
      </div>
      <BowlOrder bowls={edit @draft.bowls}/>
    </div>
    <BowlFields
      bowls={edit @draft.bowls}
      adder={adder}
      stock={stock}
      unsupplied={unsupplied}
      left_out={left_out}
    />
  </div>
}

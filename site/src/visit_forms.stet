// Recording a visit, and correcting one.
import drafts
import editing { Draft }
import locale
import router
import ../../share/labels { Label }
import ../../src/clients
import ../../src/pantry { Pantry }
import ../../src/repeats
import ../../src/visits { Details }
import ./adding_lines { Stocking, line_adder }
import ./bowl_fields { BowlFields, BowlOrder, add_bowl, add_line_to_bowl }
import ./layout { Field, FormFooter, Shell }

// `like` is an earlier visit to start from.
view NewVisitScreen(id: Text, like: Text? = none) at "/clients/{id}/new-visit" in Shell {
  live client = await Server.clients.page(id)
  live stock = await Server.pantry.contents()
  live earlier = await Server.repeats.start_from(like)
  var today = locale.local_date(Clock.now())
  var draft = Draft<Details>.blank().preset((edit new) => {
    if @earlier is some(start) { new.set(start.details) } else { add_bowl(edit new.bowls, 0) }
    if @today is some(date) { new.date.set(date) }
  })

  var left_out = Map.of(@earlier?.lacks else [], lack => (lack.bowl_id, lack.left_out))  // by bowl
  live adder = line_adder(on.add: add_line_to_bowl(edit @draft.bowls, value))

  live unsupplied = Map
    .of(
      (@earlier?.lacks else []).flat_map(lack => lack.unsupplied),
      label => (label.ingredient, label),
    )
    .values()

  // A stored draft comes back only to a form that names the same ingredients as left out of the
  // same bowls.
  live draft_name = "bowls {like else ""}"
    + @left_out
      .map((bowl_id, labels) => labels.map(label => " {bowl_id} {label.name}").join(""))
      .sorted()
      .join("")

  // A draft that has been begun keeps its lines when the copy changes, as when a blend is closed.
  // So what's left out of a bowl follows the copy only while the bowl has the copy's lines.
  task follow_copy {
    restart on @earlier, @draft

    start = @earlier else {
      @left_out.clear()
      return
    }

    @left_out.retain((bowl_id, _) => {
      start.lacks.any(lack => lack.bowl_id == bowl_id)
        or @draft.bowls.any(bowl => bowl.id.value() == bowl_id)
    })

    for at, copied in start.details.bowls {
      if @draft.bowls.any(
        bowl => bowl.id.value() == copied.id and bowl.formula.value() == copied.formula
      ) {
        @left_out[copied.id] = start.lacks[at].left_out
      }
    }
  }

  <title>"New visit"</title>
  <header>
    <hgroup>
      <h1>"New visit for {@client.name}"</h1>
      if @client.email is some(email) { <p class="email">{email}</p> }
    </hgroup>
  </header>
  <form
    edits={edit @draft}
    key={like else ""}
    on.submit={
      visit_id = await Server.visits.record(id, form)
      form.reset()
      router.replace("/visits/{visit_id}")
    }
  >
    <drafts.Autosave name={@draft_name}/>
    <VisitFields
      draft={edit @draft}
      adder={@adder}
      stock={@stock}
      unsupplied={@unsupplied}
      left_out={@left_out}
    />
    <FormFooter save="Save visit" back="/clients/{id}"/>
  </form>
  <Stocking adder={@adder}/>
}

view CorrectVisitScreen(id: Text) at "/visits/{id}/correct" in Shell {
  live stock = await Server.pantry.contents()
  live visit = await Server.visits.one(id)
  var draft = Draft.of(@visit.details)
  live adder = line_adder(on.add: add_line_to_bowl(edit @draft.bowls, value))

  <title>"Correct a visit"</title>
  <header>
    <hgroup>
      <h1>"Correct {@visit.summary.client}'s visit"</h1>
      <p>"You can correct a visit for seven days after you record it."</p>
    </hgroup>
  </header>
  <form
    edits={edit @draft}
    key={id}
    on.submit={
      await Server.visits.correct(id, form)
      router.replace("/visits/{id}")
    }
  >
    <drafts.Autosave name="corrected bowls"/>
    <VisitFields draft={edit @draft} adder={@adder} stock={@stock}/>
    <FormFooter save="Save visit" back="/visits/{id}"/>
  </form>
  <Stocking adder={@adder}/>
}

view VisitFields(
  edit draft: Draft<Details>,
  adder: line_adder,
  stock: Pantry,
  unsupplied: [Label] = [],
  left_out: Map<Int, List<Label>> = Map(),
) {
  <div class="panels">
    <div class="stack">
      <div class="card stack">
        <Field label="Service" value={edit @draft.service} placeholder="Root touch-up" required/>
        <Field label="Date" type="date" value={edit @draft.date} required/>
        <label>
          "Notes"
          <textarea aria-label="Notes" rows="3" value={edit @draft.notes}></textarea>
          <small>
            "The client sees these, and so does anyone she shares with. Keep blend secrets out."
          </small>
        </label>
      </div>
      <BowlOrder bowls={edit @draft.bowls}/>
    </div>
    <BowlFields
      bowls={edit @draft.bowls}
      adder={adder}
      stock={stock}
      unsupplied={unsupplied}
      left_out={left_out}
    />
  </div>
}

// Recording a visit, and correcting one.
import drafts
import editing { Draft }
import locale
import router
import ../../share/labels { Label }
import ../../src/clients
import ../../src/pantry { Pantry }
import ../../src/repeats
import ../../src/visits { Details }
import ./bowl_fields { BowlFields, BowlOrder, add_bowl, add_product }
import ./layout { Field, Shell }
import ./shelf_screen { NewProductDialog }

// `like` is an earlier visit to start from.
view NewVisitScreen(id: Text, like: Text? = none) at "/clients/{id}/new-visit" in Shell {
  live client = await Server.clients.page(id)
  live stock = await Server.pantry.contents()
  live earlier = await Server.repeats.start_from(like)
  var today = locale.local_date(Clock.now())
  var draft = Draft<Details>.blank().preset((edit new) => {
    if @earlier is some(start) { new.set(start.details) } else { add_bowl(edit new.bowls, 0) }
    if @today is some(date) { new.date.set(date) }
  })

  var left_out = Map.of(@earlier?.lacks else [], lack => (lack.bowl_id, lack.left_out))  // by bowl
  var typed = Map<Int, Text>()  // in each bowl's "Add an ingredient"
  var stocking_for: Int? = none  // the bowl that a new product will go in

  live unsupplied = Map
    .of(
      (@earlier?.lacks else []).flat_map(lack => lack.unsupplied),
      label => (label.ingredient, label),
    )
    .values()

  // A stored draft comes back only to a form that names the same ingredients as left out of the
  // same bowls.
  live draft_name = "bowls {like else ""}"
    + @left_out
      .map((bowl_id, labels) => labels.map(label => " {bowl_id} {label.name}").join(""))
      .sorted()
      .join("")

  // A draft that has been begun keeps its lines when the copy changes, as when a blend is closed.
  // So what's left out of a bowl follows the copy only while the bowl has the copy's lines.
  task follow_copy {
    restart on @earlier, @draft

    start = @earlier else {
      @left_out.clear()
      return
    }

    @left_out.retain((bowl_id, _) => {
      start.lacks.any(lack => lack.bowl_id == bowl_id)
        or @draft.bowls.any(bowl => bowl.id.value() == bowl_id)
    })

    for at, copied in start.details.bowls {
      if @draft.bowls.any(
        bowl => bowl.id.value() == copied.id and bowl.formula.value() == copied.formula
      ) {
        @left_out[copied.id] = start.lacks[at].left_out
      }
    }
  }

  <title>"New visit"</title>
  <header>
    <hgroup>
      <h1>"New visit for {@client.name}"</h1>
      if @client.email is some(email) { <p class="email">{email}</p> }
    </hgroup>
  </header>
  <form
    edits={edit @draft}
    key={like else ""}
    on.submit={
      visit_id = await Server.visits.record(id, form)
      form.reset()
      router.replace("/visits/{visit_id}")
    }
  >
    <drafts.Autosave name={@draft_name}/>
    <VisitFields
      draft={edit @draft}
      typed={edit @typed}
      stock={@stock}
      unsupplied={@unsupplied}
      left_out={@left_out}
      on.new_product={@stocking_for = value}
    />
    <footer>
      <button
        type="button"
        on.click={
          form.reset()
          router.push("/clients/{id}")
        }
      >
        "Cancel"
      </button>
      <button class="primary">"Save visit"</button>
    </footer>
  </form>
  if @stocking_for is some(bowl_id) {
    <NewProductDialog
      on.add={add_product(edit @draft.bowls, edit @typed, bowl_id, value)}
      on.close={@stocking_for = none}
    />
  }
}

view CorrectVisitScreen(id: Text) at "/visits/{id}/correct" in Shell {
  live stock = await Server.pantry.contents()
  live visit = await Server.visits.one(id)
  var draft = Draft.of(@visit.details)
  var typed = Map<Int, Text>()   // in each bowl's "Add an ingredient"
  var stocking_for: Int? = none  // the bowl that a new product will go in

  <title>"Correct a visit"</title>
  <header>
    <hgroup>
      <h1>"Correct {@visit.summary.client}'s visit"</h1>
      <p>"You can correct a visit for seven days after you record it."</p>
    </hgroup>
  </header>
  <form
    edits={edit @draft}
    key={id}
    on.submit={
      await Server.visits.correct(id, form)
      router.replace("/visits/{id}")
    }
  >
    <drafts.Autosave name="corrected bowls"/>
    <VisitFields
      draft={edit @draft}
      typed={edit @typed}
      stock={@stock}
      on.new_product={@stocking_for = value}
    />
    <footer>
      <button
        type="button"
        on.click={
          form.reset()
          router.push("/visits/{id}")
        }
      >
        "Cancel"
      </button>
      <button class="primary">"Save visit"</button>
    </footer>
  </form>
  if @stocking_for is some(bowl_id) {
    <NewProductDialog
      on.add={add_product(edit @draft.bowls, edit @typed, bowl_id, value)}
      on.close={@stocking_for = none}
    />
  }
}

view VisitFields(
  edit draft: Draft<Details>,
  edit typed: Map<Int, Text>,
  stock: Pantry,
  unsupplied: [Label] = [],
  left_out: Map<Int, List<Label>> = Map(),
  on.new_product: Int,
) {
  <div class="panels">
    <div class="stack">
      <div class="card stack">
        <Field label="Service" value={edit @draft.service} placeholder="Root touch-up" required/>
        <Field label="Date" type="date" value={edit @draft.date} required/>
        <label>
          "Notes"
          <textarea aria-label="Notes" rows="3" value={edit @draft.notes}></textarea>
          <small>
            "The client sees these, and so does anyone she shares with. Keep blend secrets out."
          </small>
        </label>
      </div>
      <BowlOrder bowls={edit @draft.bowls}/>
    </div>
    <BowlFields
      bowls={edit @draft.bowls}
      typed={edit @typed}
      stock={stock}
      unsupplied={unsupplied}
      left_out={left_out}
      on.new_product={on.new_product(value)}
    />
  </div>
}

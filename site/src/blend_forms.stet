// Writing a new blend, and revising one.
import drafts
import editing { Draft }
import router
import ../../src/blends { Details }
import ../../src/pantry { Pantry }
import ./adding_lines { Stocking, line_adder }
import ./blend_screen { copy_warning }
import ./formula_field { FormulaField, add_line }
import ./layout { Field, FormFooter, Shell }
import ./swatches { SwatchField }

view NewBlendScreen() at "/new-blend" in Shell {
  live stock = await Server.pantry.contents()
  var draft = Draft<Details>.blank()
  var is_closed = true
  live adder = line_adder(on.add: add_line(edit @draft.formula, value))

  <title>"New blend"</title>
  <h1>"New blend"</h1>
  <form
    edits={edit @draft}
    key={1}
    on.submit={
      id = await Server.blends.add(form)
      form.reset()
      router.replace("/blends/{id}")
    }
  >
    <drafts.Autosave name="blend"/>
    <BlendFields draft={edit @draft} adder={@adder} stock={@stock}>
      <label>
        <input type="checkbox" role="switch" name="is_closed" checked={edit @is_closed}/>
        <span>
          "Keep it closed" <small>"Others see only its name, as a premix to request."</small>
        </span>
      </label>
      if not @is_closed { <p class="alert warning" role="status">{copy_warning}</p> }
    </BlendFields>
    <FormFooter save="Save blend" back="/blends"/>
  </form>
  <Stocking adder={@adder}/>
}

view ReviseBlendScreen(id: Text) at "/blends/{id}/revise" in Shell {
  live stock = await Server.pantry.contents()
  live blend = await Server.blends.one(id)
  var draft = Draft.of(@blend.details)
  live adder = line_adder(on.add: add_line(edit @draft.formula, value))

  <title>"Revise {@blend.details.name}"</title>
  <header>
    <hgroup>
      <h1>"Revise {@blend.details.name}"</h1>
      <p>
        "A new formula is saved as version {@blend.version_count + 1}. Visits and blends that have an earlier version keep it."
      </p>
    </hgroup>
  </header>
  <form
    edits={edit @draft}
    key={id}
    on.submit={
      await Server.blends.revise(id, form)
      router.replace("/blends/{id}")
    }
  >
    <drafts.Autosave name="blend"/>
    <BlendFields draft={edit @draft} adder={@adder} stock={@stock}>
      if not @blend.is_closed {
        <p class="alert">"This blend is open, so its readers will see the new formula too."</p>
      }
    </BlendFields>
    <FormFooter save="Save blend" back="/blends/{id}"/>
  </form>
  <Stocking adder={@adder}/>
}

view BlendFields(edit draft: Draft<Details>, adder: line_adder, stock: Pantry, children: view()) {
  <div class="panels">
    <div class="card stack">
      <Field label="Name" value={edit @draft.name} placeholder="Autumn Ember" required/>
      <SwatchField value={edit @draft.swatch}/>
      children()
    </div>
    <div class="card">
      <FormulaField lines={edit @draft.formula} slot={:blend} adder={adder} pantry={stock}/>
    </div>
  </div>
}

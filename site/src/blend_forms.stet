// Writing a new blend, and revising one.
import drafts
import editing { Draft }
import router
import ../../src/blends { Details }
import ../../src/pantry { Pantry }
import ./blend_screen { copy_warning }
import ./formula_field { FormulaField, add_line }
import ./layout { Field, Shell }
import ./shelf_screen { NewProductDialog }
import ./swatches { SwatchField }

view NewBlendScreen() at "/new-blend" in Shell {
  live stock = await Server.pantry.contents()
  var draft = Draft<Details>.blank()
  var is_closed = true
  var typed = ""  // in "Add an ingredient"
  var is_adding_product = false

  <title>"New blend"</title>
  <h1>"New blend"</h1>
  <form
    edits={edit @draft}
    key={1}
    on.submit={
      id = await Server.blends.add(form)
      form.reset()
      router.replace("/blends/{id}")
    }
  >
    <drafts.Autosave name="blend"/>
    <BlendFields
      draft={edit @draft}
      typed={edit @typed}
      stock={@stock}
      on.new_product={@is_adding_product = true}
    >
      <label>
        <input type="checkbox" role="switch" name="is_closed" checked={edit @is_closed}/>
        <span>
          "Keep it closed" <small>"Others see only its name, as a premix to request."</small>
        </span>
      </label>
      if not @is_closed { <p class="alert warning" role="status">{copy_warning}</p> }
    </BlendFields>
    <footer>
      <button
        type="button"
        on.click={
          form.reset()
          router.push("/blends")
        }
      >
        "Cancel"
      </button>
      <button class="primary">"Save blend"</button>
    </footer>
  </form>
  if @is_adding_product {
    <NewProductDialog
      on.add={
        add_line(edit @draft.formula, :product(value))
        @typed = ""
      }
      on.close={@is_adding_product = false}
    />
  }
}

view ReviseBlendScreen(id: Text) at "/blends/{id}/revise" in Shell {
  live stock = await Server.pantry.contents()
  live blend = await Server.blends.one(id)
  var draft = Draft.of(@blend.details)
  var typed = ""  // in "Add an ingredient"
  var is_adding_product = false

  <title>"Revise {@blend.details.name}"</title>
  <header>
    <hgroup>
      <h1>"Revise {@blend.details.name}"</h1>
      <p>
        "A new formula is saved as version {@blend.version_count + 1}. Visits and blends that have an earlier version keep it."
      </p>
    </hgroup>
  </header>
  <form
    edits={edit @draft}
    key={id}
    on.submit={
      await Server.blends.revise(id, form)
      router.replace("/blends/{id}")
    }
  >
    <drafts.Autosave name="blend"/>
    <BlendFields
      draft={edit @draft}
      typed={edit @typed}
      stock={@stock}
      on.new_product={@is_adding_product = true}
    >
      if not @blend.is_closed {
        <p class="alert">"This blend is open, so its readers will see the new formula too."</p>
      }
    </BlendFields>
    <footer>
      <button
        type="button"
        on.click={
          form.reset()
          router.push("/blends/{id}")
        }
      >
        "Cancel"
      </button>
      <button class="primary">"Save blend"</button>
    </footer>
  </form>
  if @is_adding_product {
    <NewProductDialog
      on.add={
        add_line(edit @draft.formula, :product(value))
        @typed = ""
      }
      on.close={@is_adding_product = false}
    />
  }
}

view BlendFields(
  edit draft: Draft<Details>,
  edit typed: Text,
  stock: Pantry,
  on.new_product,
  children: view(),
) {
  <div class="panels">
    <div class="card stack">
      <Field label="Name" value={edit @draft.name} placeholder="Autumn Ember" required/>
      <SwatchField value={edit @draft.swatch}/>
      children()
    </div>
    <div class="card">
      <FormulaField
        lines={edit @draft.formula}
        typed={@typed}
        pantry={stock}
        on.type={@typed = value}
        on.new_product={on.new_product()}
      />
    </div>
  </div>
}

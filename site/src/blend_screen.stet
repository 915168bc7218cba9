// One of a colorist's own blends, to mix a batch of, and to open or close.
import calls
import widgets/dialog
import ../../share/formulas { Weight }
import ../../src/blends { OwnBlend }
import ./blends_screen { Visibility }
import ./layout { Shell }
import ./recipe { RecipeView }
import ./swatches { Dot }

const usual_batch: Weight = 120

pub const copy_warning = "Another colorist can copy its ingredients into her own book, and keeps them if you close it again."

view BlendScreen(
  id: Text,
  version: Int? = none,
  edit weight: Weight? = none,
  edit whole: Bool = false,
) at "/blends/{id}" in Shell {
  live blend = await Server.blends.one(id)
  live batch = await Server.blends.batch(id, version, @weight else usual_batch, @whole)
  live details = @blend.details
  var keeps_whole = @whole

  // Back can bring an address from before she set the switch, so it's the address that gives way.
  task follow_switch {
    restart on @keeps_whole, @whole

    @whole = @keeps_whole
  }

  <title>{@details.name}</title>
  <header>
    <hgroup>
      <h1 class="named"><Dot swatch={@details.swatch}/>{@details.name}</h1>
      <p>
        "Version {@batch.version} of {@blend.version_count}"
        if @blend.is_retired { " · Retired" }
      </p>
    </hgroup>
    <button class="ghost" on.click={await Server.blends.set_retired(id, not @blend.is_retired)}>
      if @blend.is_retired { "Bring back" } else { "Retire" }
    </button>
    <a class="button" href="/blends/{id}/revise">"Revise"</a>
  </header>
  if @blend.version_count > 1 {
    <nav class="row versions" aria-label="Versions">
      for number in 1..=@blend.version_count {
        <a
          class="button small"
          href="/blends/{id}?version={number}&weight={@batch.recipe.weight.text()}&whole={@keeps_whole}"
          aria-current={if number == @batch.version { "page" }}
        >
          "Version {number}"
        </a>
      }
    </nav>
  }
  <RecipeView recipe={@batch.recipe} weight={edit @weight} keeps_whole={edit @keeps_whole}>
    <Privacy blend={@blend}/>
  </RecipeView>
}

view Privacy(blend: OwnBlend) {
  live decision = calls.deciding_on(blend.revision)

  action open() {
    skip if running

    detail = "Everyone who can read a formula with this blend will see what's in it, in every version. {copy_warning} Any closed blend inside it stays closed."
    if await dialog.confirm("Open {blend.details.name}?", detail: detail, accept: "Open it") {
      await Server.blends.open(@decision.seen)
    }
  }

  <section class="card stack" aria-label="Who sees inside">
    <div class="row"><h2>"Who sees inside"</h2><Visibility is_closed={blend.is_closed}/></div>
    if blend.is_closed {
      <p class="muted">
        "Only you. Clients and other colorists see its name, as a premix to request."
      </p>
      <button on.click={open()}>"Open this blend"</button>
    } else {
      <p class="muted">"Anyone who can read a formula that has this blend in it."</p>
      <button on.click={await Server.blends.close(blend.revision.id)}>"Close this blend"</button>
    }
  </section>
}

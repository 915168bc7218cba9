// Where a client sees who can read a visit, and changes that.
import calls
import icons { Icon }
import locale
import time
import widgets/combobox { Option }
import widgets/dialog
import widgets/toasts
import ../../src/colorists { Card, Words }
import ../../src/sharing { Reader, Term }
import ../../src/visits { Shown }
import ./layout { Field }

const usual_days = 30

data Choice { reader_id: Text, last_day: time.Date }

fn time_zone() -> Text { locale.zone_name() else "UTC" }

pub view ShareButton(visit: Shown) {
  var is_sharing = false

  <button class="primary" on.click={@is_sharing = true}>
    <Icon name={icons.share_2}/>"Share with a colorist"
  </button>
  if @is_sharing {
    <ShareDialog
      visit={visit}
      renewing={none}
      on.share={
        await Server.sharing.share(visit.summary.id, time_zone(), value.reader_id, value.last_day)
      }
      on.close={@is_sharing = false}
    />
  }
}

pub view SharePanel(visit: Shown) {
  live readers = Server.sharing.readers(visit.summary.id)

  <section class="card stack sharing" aria-label="Sharing">
    <h2>"Who can see this"</h2>
    if @readers is some(all) {
      <p class="muted">
        if all.any(reader => not reader.has_ended) {
          "You, {visit.summary.colorist.name}, and those you've shared it with."
        } else {
          "Only you and {visit.summary.colorist.name}."
        }
      </p>
      <ul class="list">
        for reader in all key reader.colorist.id {
          <ReaderRow visit={visit} reader={reader}/>
        }
      </ul>
    }
  </section>
}

// The dialog is part of the row, so that it follows the share, and goes if that's stopped.
view ReaderRow(visit: Shown, reader: Reader) {
  var is_renewing = false
  live name = reader.colorist.name
  live decision = calls.deciding_on(Term {
    visit_id: visit.summary.id,
    reader_id: reader.colorist.id,
    last_day: reader.last_day,
  })

  <li>
    <div class="person">
      <strong>{@name}</strong>
      <small>
        if reader.has_ended { "Ended " } else { "Through " }
        {locale.date(reader.last_day)}
      </small>
    </div>
    <button class="ghost small" aria-label="Change date for {@name}" on.click={@is_renewing = true}>
      "Change date"
    </button>
    verb = if reader.has_ended { "Remove" } else { "Stop" }
    <button
      class="small"
      aria-label="{verb} {@name}'s share"
      on.click={await Server.sharing.stop(reader.visit_id, reader.colorist.id)}
    >
      {verb}
    </button>
    if @is_renewing {
      <ShareDialog
        visit={visit}
        renewing={reader}
        on.share={await Server.sharing.change_date(@decision.seen, time_zone(), value.last_day)}
        on.close={@is_renewing = false}
      />
    }
  </li>
}

view ShareDialog(visit: Shown, renewing: Reader?, on.share: Choice, on.close) {
  var today = locale.local_date(Clock.now())
  live colorist = visit.summary.colorist

  fn share(choice: Choice) {
    await on.share(choice)
    toasts.show("Shared through {locale.date(choice.last_day)}.", kind: :success)
    await on.close()
  }

  <dialog.Dialog aria-label="Share this visit" on.close={on.close()}>
    // allow(unchecked-edit): The date is only a suggestion, and never starts from the saved one.
    <form on.submit={await share(form)}>
      <h2>"Share this visit"</h2>
      <p class="muted">
        "They'll see this one visit, with its notes, and can scale its recipe. They can't pass it on, and {@colorist.name} isn't told. But {@colorist.name} may guess if they ask her for a premix."
      </p>
      if visit.correctable_until is some(end) {
        <p class="alert warning">
          "{@colorist.name} can still correct or delete this visit until {locale.date_time(end)}, even if it's shared. She can't once you've left her."
        </p>
      }
      if renewing is some(reader) {
        <p><strong>{option_for(reader.colorist).label}</strong></p>
        <input type="hidden" name="reader_id" value={reader.colorist.id}/>
      } else {
        <ColoristField except_id={@colorist.id}/>
      }
      <Field
        label="Last day"
        name="last_day"
        type="date"
        min={@today}
        value={@today?.plus_days(usual_days)}
        required
      />
      <footer>
        <button type="button" on.click={on.close()}>"Cancel"</button>
        <button class="primary">"Share"</button>
      </footer>
    </form>
  </dialog.Dialog>
}

view ColoristField(except_id: Str) {
  var words: Words = ""
  live found = Server.colorists.search(@words)
  live options = @found?.colorists.filter(colorist => colorist.id != except_id).map(option_for)

  <div class="colorist-field">
    <label for="reader">"Colorist"</label>
    <combobox.SearchableSelect
      id="reader"
      name="reader_id"
      placeholder="Search by name, salon or email"
      options={@options}
      no_options="No colorist matches. They need to join Swatchbook first."
      not_an_option="Choose a colorist from the list."
      on.search={if Words.of(value) is some(typed) { @words = typed }}
      required
    />
  </div>
}

// The address tells apart two colorists with one name.
fn option_for(colorist: Card) -> Option {
  Option { value: colorist.id, label: "{colorist.name} · {colorist.salon} · {colorist.email}" }
}

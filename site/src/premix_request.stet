// Asking a blend's maker for a premix.
import widgets/dialog
import widgets/toasts
import ../../share/formulas { Grams }
import ../../share/labels { Label }
import ../../src/premixes { Listed }
import ./layout { Field }
import ./swatches { Named }

// `sent` is all that the user has asked for, newest first. `visit_id` is the recipe that lists this
// premix, if there is one. `grams` is what's needed, which may be more or less than can be asked
// for.
pub view RequestButton(label: Label, grams: Grams, visit_id: Text?, sent: [Listed]) {
  live last = sent.first_where(request => request.label.ingredient == label.ingredient)
  var is_asking = false

  if @last is some(request) and visit_id is not none { <StatusBadge request={request}/> }
  if @last?.status != :waiting {
    <button class="small" aria-label="Request {label.name}" on.click={@is_asking = true}>
      if @last is none { "Request" } else { "Request again" }
    </button>
  }
  if @is_asking {
    <RequestDialog label={label} grams={grams} visit_id={visit_id} on.close={@is_asking = false}/>
  }
}

view RequestDialog(label: Label, grams: Grams, visit_id: Text?, on.close) {
  <dialog.Dialog aria-label="Request a premix" on.close={on.close()}>
    // allow(unchecked-edit): This adds a request, and only suggests its weight.
    <form
      on.submit={
        await Server.premixes.request(visit_id, label.version_id() else "", form)
        toasts.show("Sent. The answer will be under Premixes.", kind: :success)
        await on.close()
      }
    >
      <h2>"Request a premix"</h2>
      <Named label={label}/>
      <Field
        label="Grams"
        name="weight"
        inputmode="decimal"
        value={grams.clamp(0.1, 5_000).text()}
        required
      />
      <label>
        "Message"
        <textarea
          name="note"
          aria-label="Message"
          rows="2"
          placeholder="When you need it, and how you'll collect it"
        ></textarea>
        <small>"Its maker sees your name and this message, but not which client it's for."</small>
      </label>
      <footer>
        <button type="button" on.click={on.close()}>"Cancel"</button>
        <button class="primary">"Send request"</button>
      </footer>
    </form>
  </dialog.Dialog>
}

pub view StatusBadge(request: Listed) {
  match request.status {
    :waiting => <span class="badge warning">"Requested"</span>
    :supplied => <span class="badge success">"Supplied"</span>
    :declined => <span class="badge danger">"Declined"</span>
  }
}

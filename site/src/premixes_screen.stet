// The requests for premixes that a colorist has received and sent.
import locale
import ../../src/premixes { Listed }
import ./layout { Shell }
import ./premix_request { RequestButton, StatusBadge }
import ./swatches { Dot }

view PremixesScreen() at "/premixes" in Shell {
  live requests = await Server.premixes.list()

  <title>"Premixes"</title>
  <header>
    <hgroup>
      <h1>"Premixes"</h1>
      <p>"A closed blend travels ready mixed, so its formula never has to."</p>
    </hgroup>
  </header>
  <div class="columns requests">
    <div class="stack received">
      <h2>"Asked of you"</h2>
      if @requests.received.is_empty() {
        <p class="empty">"Nobody has asked for one of your blends."</p>
      }
      for request in @requests.received.sorted_by(it => it.status is not :waiting) {
        <RequestCard request={request} preposition="For">
          if request.status is :waiting { <AnswerForm request={request}/> }
        </RequestCard>
      }
    </div>
    <div class="stack sent">
      <h2>"Your requests"</h2>
      if @requests.sent.is_empty() {
        <p class="empty">"When a shared recipe lists a premix, request it from there."</p>
      }
      for request in @requests.sent {
        <RequestCard request={request} preposition="From">
          if request.status is :waiting {
            <button
              class="small"
              aria-label="Withdraw {request.label.name}"
              on.click={await Server.premixes.withdraw(request.id)}
            >
              "Withdraw"
            </button>
          } else if request.status is :supplied {
            <RequestButton
              label={request.label}
              grams={request.weight}
              visit_id={none}
              sent={@requests.sent}
            />
          }
        </RequestCard>
      }
    </div>
  </div>
}

view RequestCard(request: Listed, preposition: Str, children: view()) {
  live other = request.other

  <article class="card stack">
    <div class="row">
      <Dot swatch={request.label.swatch}/>
      <h3>"{request.weight} g of {request.label.name}"</h3>
      <span class="end"><StatusBadge request={request}/></span>
    </div>
    <p class="muted">
      "{preposition} {@other.name}, {@other.salon} · "
      <a href="mailto:{@other.email}">{@other.email}</a>
      <br/>
      "Version {request.version} · asked {locale.moment_date(request.sent_at)}"
    </p>
    if not request.note.is_blank() { <p class="notes">"“{request.note}”"</p> }
    if not request.reply.is_blank() {
      <p class="notes"><strong>"Reply: "</strong>{request.reply}</p>
    }
    children()
  </article>
}

view AnswerForm(request: Listed) {
  <form on.submit={await Server.premixes.answer(request.id, form)}>
    <label>
      "Reply"
      <textarea
        name="reply"
        aria-label="Reply"
        rows="1"
        placeholder="It's at the front desk"
      ></textarea>
    </label>
    <div class="row">
      <a
        class="button"
        href="/blends/{request.blend_id}?version={request.version}&weight={request.weight.text()}"
      >
        "Mix it"
      </a>
      <button class="ghost end" name="is_supplied" value="false">"Decline"</button>
      <button class="primary" name="is_supplied" value="true">"Mark supplied"</button>
    </div>
  </form>
}

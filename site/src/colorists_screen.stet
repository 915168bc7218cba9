// The directory of colorists.
import avatar { Avatar }
import ../../src/clients
import ../../src/colorists { Card, Words }
import ./layout { Shell }

view ColoristsScreen(edit search: Words = "") at "/colorists" in Shell {
  live found = await Server.colorists.search(@search)
  live chosen = await Server.clients.my_colorists()

  <title>"Colorists"</title>
  <header>
    <hgroup>
      <h1>"Colorists"</h1>
      <p>
        "A colorist you choose will see your email address until you leave them, and can record your visits. They see no other visits unless you share them."
      </p>
    </hgroup>
  </header>
  <input
    type="search"
    class="directory-search"
    aria-label="Search colorists"
    placeholder="Search by name, salon or email"
    value={edit @search}
  />
  if @found.colorists.is_empty() {
    <p class="empty">
      if @search.is_blank() { "No colorist has joined yet." } else { "No colorist matches that." }
    </p>
  }
  <ul class="tiles directory">
    for colorist in @found.colorists {
      <li class="card">
        <Person colorist={colorist}/>
        if @chosen.any(mine => mine.id == colorist.id) {
          <span class="badge success">"Your colorist"</span>
        } else {
          <button
            aria-label="Choose {colorist.name}"
            on.click={await Server.clients.choose(colorist.id, was_told: true)}
          >
            "Choose"
          </button>
        }
      </li>
    }
  </ul>
  if @found.has_more {
    <p class="muted">"There are more. Search to narrow the list."</p>
  }
}

pub view Person(colorist: Card) {
  <Avatar name={colorist.name}/>
  <div class="person">
    <strong>{colorist.name}</strong>
    <small>"{colorist.salon} · {colorist.email}"</small>
  </div>
}

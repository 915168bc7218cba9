// The directory of colorists.
import avatar { Avatar }
import ../../src/colorists { Card }
import ./layout { Shell }

view ColoristsScreen(edit search: Text = "") at "/colorists" in Shell {
  live found = await Server.colorists.search(@search)

  <title>"Colorists"</title>
  <header>
    <hgroup>
      <h1>"Colorists"</h1>
    </hgroup>
  </header>
  <input
    type="search"
    aria-label="Search colorists"
    placeholder="Search by name, salon or email"
    value={edit @search}
  />
  if @found.colorists.is_empty() {
    <p class="empty">
      if @search.is_blank() { "No colorist has joined yet." } else { "No colorist matches that." }
    </p>
  }
  <ul class="list">
    for colorist in @found.colorists { <li><Person colorist={colorist}/></li> }
  </ul>
  if @found.has_more {
    <p class="muted">"There are more. Search to narrow the list."</p>
  }
}

pub view Person(colorist: Card) {
  <Avatar name={colorist.name}/>
  <div class="person">
    <strong>{colorist.name}</strong>
    <small>"{colorist.salon} · {colorist.email}"</small>
  </div>
}

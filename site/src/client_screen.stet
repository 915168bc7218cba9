// One client's page in a colorist's book.
import avatar { Avatar }
import icons { Icon }
import ../../src/clients
import ./layout { Shell }
import ./visit_list { VisitList }

view ClientScreen(id: Text) at "/clients/{id}" in Shell {
  live page = await Server.clients.page(id)

  <title>{@page.name}</title>
  <header>
    <hgroup>
      <h1 class="named"><Avatar name={@page.name}/>{@page.name}</h1>
      <p>
        if not @page.is_client {
          "You aren't one of her chosen colorists, so you can't record a visit."
        } else {
          {@page.visits.size.with_noun("visit", "visits")}
        }
      </p>
    </hgroup>
    if @page.is_client {
      <a class="button primary" href="/clients/{id}/new-visit">
        <Icon name={icons.plus}/>"Record a visit"
      </a>
    }
  </header>
  if @page.visits.is_empty() {
    <p class="empty">"No visits yet. Record one, and its formula will be here next time."</p>
  } else {
    <VisitList visits={@page.visits}/>
  }
}

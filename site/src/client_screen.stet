// One client's page in a colorist's book.
import avatar { Avatar }
import icons { Icon }
import ../../src/clients
import ./layout { Shell }
import ./visit_list { VisitList }

view ClientScreen(id: Text, page: Int = 1) at "/clients/{id}" in Shell {
  live client = await Server.clients.page(id, page)

  <title>{@client.name}</title>
  <header>
    <hgroup>
      <h1 class="named"><Avatar name={@client.name}/>{@client.name}</h1>
      if @client.email is some(email) { <p class="email">{email}</p> }
      <p>
        if not @client.is_client {
          "You aren't one of her chosen colorists, so you can't record a visit."
        } else {
          {@client.listing.total.with_noun("visit", "visits")}
        }
      </p>
    </hgroup>
    if @client.is_client {
      <a class="button primary" href="/clients/{id}/new-visit">
        <Icon name={icons.plus}/>"Record a visit"
      </a>
    }
  </header>
  if @client.listing.total == 0 {
    <p class="empty">"No visits yet. Record one, and its formula will be here next time."</p>
  } else {
    <VisitList listing={@client.listing}/>
  }
}

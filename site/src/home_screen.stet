// The first screen is a colorist's book, and anyone else's own color.
import ../../src/account
import ../../src/clients
import ../../src/sharing
import ../../src/visits
import ./book { Book }
import ./layout { Shell }
import ./my_color { MyColor }

view HomeScreen(edit find: Text = "", edit page: Int = 1) at "/" in Shell {
  live me = await Server.account.me()
  live my_clients = await Server.clients.list()
  live my_colorists = await Server.clients.my_colorists()
  live my_visits = await Server.visits.mine(@page)
  live shared = await Server.sharing.with_me(@page)

  if @me.salon is some(salon) {
    <Book
      id={@me.id}
      salon={salon}
      my_clients={@my_clients}
      shared={@shared}
      find={edit @find}
      page={edit @page}
    />
  } else {
    <MyColor
      my_visits={@my_visits}
      my_colorists={@my_colorists}
      find={edit @find}
      page={edit @page}
    />
    <p class="muted">"Are you a colorist? " <a href="/account">"Open your formula book"</a></p>
  }
}

// Colorists have their hair colored too.
view MyColorScreen(edit find: Text = "", edit page: Int = 1) at "/my-color" in Shell {
  live my_colorists = await Server.clients.my_colorists()
  live my_visits = await Server.visits.mine(@page)

  <MyColor my_visits={@my_visits} my_colorists={@my_colorists} find={edit @find} page={edit @page}/>
}

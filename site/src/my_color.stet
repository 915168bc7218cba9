// A client's own visits and colorists.
import widgets/dialog
import ../../src/clients
import ../../src/colorists { Card }
import ../../src/listings { Listing }
import ../../src/sharing
import ./colorists_screen { Person }
import ./ingredient_search { IngredientSearch, is_searching }
import ./visit_list { VisitList }

pub view MyColor(my_visits: Listing, my_colorists: [Card], edit find: Text, edit page: Int) {
  live readers = Server.sharing.current_readers()

  <title>"My color"</title>
  <header>
    <hgroup>
      <h1>"My color"</h1>
      <p>"Each visit's formula, yours to share with another colorist."</p>
    </hgroup>
  </header>
  <div class="panels">
    <div class="stack">
      <IngredientSearch
        scope={:my_color}
        find={edit @find}
        page={edit @page}
        readers={@readers else []}
      />
      if not is_searching(@find) {
        if my_visits.total == 0 {
          <p class="empty">"When your colorist records a visit, its formula will be here."</p>
        } else {
          <VisitList listing={my_visits} readers={@readers else []}/>
        }
      }
    </div>
    <MyColorists my_colorists={my_colorists}/>
  </div>
}

view MyColorists(my_colorists: [Card]) {
  action leave(colorist: Card) {
    skip if running

    detail =
      "They won't be able to record new visits for you. Your past visits stay yours to share."
    if await dialog.confirm("Leave {colorist.name}?", detail: detail, accept: "Leave") {
      await Server.clients.leave(colorist.id)
    }
  }

  <aside class="card stack">
    <h2>"My colorists"</h2>
    if my_colorists.is_empty() {
      <p class="muted">"Choose your colorist, so that they can record your visits."</p>
    } else {
      <ul class="list">
        for colorist in my_colorists {
          <li>
            <Person colorist={colorist}/>
            <button
              class="ghost small"
              aria-label="Leave {colorist.name}"
              on.click={leave(colorist)}
            >
              "Leave"
            </button>
          </li>
        }
      </ul>
    }
    <a class="button" class.primary={my_colorists.is_empty()} href="/colorists">
      "Find a colorist"
    </a>
  </aside>
}

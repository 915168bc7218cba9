// A colorist's first screen.
import avatar { Avatar }
import browser
import icons { Icon }
import locale
import extra/data_table
import widgets/toasts
import ../../src/clients { Client }
import ../../src/listings { Listing }
import ./ingredient_search { IngredientSearch, is_searching }
import ./visit_list { VisitList }

pub view Book(
  id: Str,
  salon: Str,
  my_clients: List<Client>,
  shared: Listing,
  edit find: Text,
  edit page: Int,
) {
  action copy_link() {
    skip if running

    link: Text = "{browser.window.location.origin}/colorists?search={id}"
    if await Clipboard.write(link) {
      toasts.show("Copied. Clients who open it can choose you as their colorist.", kind: :success)
    } else {
      toasts.show("Send your clients this link: {link}", duration: 0s)
    }
  }

  <title>"Formula book"</title>
  <header>
    <hgroup>
      <h1>"Formula book"</h1>
      <p>{salon}</p>
    </hgroup>
    <button on.click={copy_link()}><Icon name={icons.link}/>"Copy my link"</button>
  </header>
  <IngredientSearch scope={:book} find={edit @find} page={edit @page}/>
  if shared.total > 0 and not is_searching(@find) {
    <section>
      <h2>"Shared with you"</h2>
      <VisitList listing={shared} names_client={true}/>
    </section>
  }

  // A hidden table keeps the order that she gave it.
  <section class="clients" hidden={is_searching(@find)}>
    <h2>"Your clients"</h2>
    <ClientTable my_clients={my_clients}/>
  </section>
}

view ClientTable(my_clients: List<Client>) {
  live columns = [
    data_table.column("name", "Client"),
    data_table.column("last_visit", "Last visit"),
    data_table.column("visit_count", "Visits"),
  ]
  live table = data_table.table(my_clients, client => client.id, @columns, default_sort: "name")

  if my_clients.is_empty() {
    <div class="empty">
      <p>"Nobody has chosen you as their colorist yet."</p>
      <p>"Send your clients your link. Once they've chosen you, you can record their visits."</p>
    </div>
  } else {
    <data_table.DataTable table={@table} label="Clients">
      view cell(client, field) {
        match field {
          "name" => <span class="named">
            <Avatar name={client.name}/>
            <span class="person">
              <a class="row-link" href="/clients/{client.id}">{client.name}</a>
              if client.email is some(email) { <small>{email}</small> }
            </span>
            if client.has_left { <span class="badge">"Left"</span> }
          </span>
          "last_visit" => if client.last_visit is some(date) {
            {locale.date(date)}
          } else {
            "None yet"
          }
          else => "{@table.cell_text(client, field)}"
        }
      }
    </data_table.DataTable>
  }
}

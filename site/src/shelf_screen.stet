// A colorist's products.
import editing { Draft }
import icons { Icon }
import extra/data_table { FilterOption }
import widgets/dialog
import ../../share/products { Kind, Product }
import ../../src/shelf { Stocked }
import ./layout { Field, Shell }
import ./swatches { Dot, SwatchField }

view ShelfScreen() at "/shelf" in Shell {
  live stock = await Server.shelf.list()
  var is_adding = false

  <title>"Shelf"</title>
  <header>
    <hgroup>
      <h1>"Shelf"</h1>
      <p>"The products that you mix with. Only you see this list."</p>
    </hgroup>
    <button class="primary" on.click={@is_adding = true}>
      <Icon name={icons.plus}/>"Add a product"
    </button>
  </header>
  if @stock.is_empty() {
    <div class="empty">
      <p>"Your shelf is empty."</p>
      <button on.click={await Server.shelf.add_basics()}>"Start with a dozen basics"</button>
    </div>
  } else {
    <ShelfTable stock={@stock}/>
  }
  if @is_adding { <NewProductDialog on.close={@is_adding = false}/> }
}

view ShelfTable(stock: List<Stocked>) {
  live kinds = Kind.all.map(kind => FilterOption { value: kind.name, label: kind.label })
  live columns = [
    data_table.column("product.name", "Product"),
    data_table.column("product.brand", "Brand"),
    data_table.column("product.kind", "Kind", options: @kinds),
    data_table.actions_column("Remove"),
  ]
  live table =
    data_table.table(stock, row => row.id, @columns, default_sort: "product.kind,product.name")

  <data_table.DataTable table={@table} label="Products">
    view cell(row, field) {
      match field {
        "product.name" => <span class="named">
          <Dot swatch={row.product.swatch}/>{row.product.name}
        </span>
        "actions" => <RemoveButton row={row}/>
        else => "{@table.cell_text(row, field)}"
      }
    }
  </data_table.DataTable>
}

view RemoveButton(row: Stocked) {
  live title = row.product.title()

  action remove() {
    skip if running

    detail = "The formulas that have it stay as they are."
    if await dialog.confirm("Remove {@title}?", detail: detail, accept: "Remove") {
      await Server.shelf.remove(row.id)
    }
  }

  <button class="ghost icon small" aria-label="Remove {@title}" on.click={remove()}>
    <Icon name={icons.trash_2}/>
  </button>
}

pub view NewProductDialog(on.add: Product, on.close) {
  var draft = Draft<Product>.blank()

  fn add(product: Product) {
    await Server.shelf.add(product)
    await on.add(product)
    await on.close()
  }

  <dialog.Dialog aria-label="New product" on.close={on.close()}>
    <form edits={edit @draft} key={1} on.submit={await add(form)}>
      <h2>"New product"</h2>
      <Field
        label="Name or shade"
        value={edit @draft.name}
        placeholder="7/43 Copper Gold"
        required
        autofocus
      />
      <Field label="Brand" value={edit @draft.brand}/>
      <label>
        "Kind"
        <select value={edit @draft.kind}>
          for kind in Kind.all { <option value={kind}>{kind.label}</option> }
        </select>
      </label>
      <SwatchField value={edit @draft.swatch}/>
      <footer>
        <button type="button" on.click={on.close()}>"Cancel"</button>
        <button class="primary">"Add to shelf"</button>
      </footer>
    </form>
  </dialog.Dialog>
}

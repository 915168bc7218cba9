// The part of a visit's form where its bowls are written and put in order.
import editing { Draft }
import icons { Icon }
import extra/sortable { Sortable }
import ../../share/bowls { Bowls, max_bowls }
import ../../share/formulas { Line }
import ../../share/labels { Label }
import ../../src/pantry { Pantry }
import ./adding_lines { line_adder }
import ./formula_field { FormulaField, add_line }
import ./layout { Field }

// `left_out` has what a copy lacks, by the id of its bowl.
pub view BowlFields(
  edit bowls: Draft<Bowls>,
  adder: line_adder,
  stock: Pantry,
  unsupplied: [Label],
  left_out: Map<Int, List<Label>>,
) {
  live has_several = @bowls.size > 1

  <div class="stack" tabindex="-1">
    for at, bowl in @bowls {
      id = bowl.id.value() else continue
      <fieldset class="card stack bowl-fields" aria-label="Bowl {at + 1}">
        <div class="row">
          <h2>
            if @has_several { "Bowl {at + 1}" } else { "Bowl" }
          </h2>
          if @has_several {
            <button
              type="button"
              class="ghost small end"
              aria-label="Remove bowl {at + 1}"
              on.click={_ = @bowls.remove(at)}
            >
              "Remove"
            </button>
          }
        </div>
        <Field
          label="Bowl name"
          value={edit @bowls[at].name}
          placeholder={if @has_several { "Roots, lengths, toner…" } else { "Optional" }}
          required={@has_several}
        />
        <div class="pair">
          <Field label="Grams mixed" inputmode="decimal" value={edit @bowls[at].weight} required/>
          <Field label="Processing minutes" inputmode="numeric" value={edit @bowls[at].minutes}/>
        </div>
        <FormulaField
          lines={edit @bowls[at].formula}
          slot={:bowl(id)}
          adder={adder}
          pantry={stock}
          name="bowls[{at}].formula"
          unsupplied={unsupplied}
          left_out={left_out.get(id) else []}
        />
      </fieldset>
    }
    if @bowls.size < max_bowls {
      // A draft matches bowls by id, so a new one mustn't have that of one that was removed.
      <button type="button" on.click={add_bowl(edit @bowls, 1 + Random.below(1 << 40))}>
        <Icon name={icons.plus}/>"Add a bowl"
      </button>
    }
  </div>
}

data Placed { id: Int, name: Text }

// Only the names are dragged, since a bowl's fields can be taller than a phone.
pub view BowlOrder(edit bowls: Draft<Bowls>) {
  live placed = List.filled_by(@bowls.size, at => {
    name = @bowls[at].name.text().trim()
    Placed {
      id: @bowls[at].id.value() else panic("a bowl is added with its id"),
      name: if name.is_empty() { "Bowl {at + 1}" } else { name },
    }
  })

  fn move(from: Size, to: Size) {
    moved = @bowls.remove(from)
    @bowls.insert(to, moved)
  }

  if @bowls.size > 1 {
    <section class="card stack bowl-order" aria-label="Order">
      <hgroup>
        <h2>"Order"</h2>
        <p>"The first goes on first. Drag a bowl, or tap its handle and then its new place."</p>
      </hgroup>
      <Sortable
        items={@placed}
        id={bowl => bowl.id}
        name={bowl => bowl.name}
        label="Bowls"
        on.move={move(value.from.index, value.to.index)}
      >
        view row(bowl) { <span class="placed">{bowl.name}</span> }
      </Sortable>
    </section>
  }
}

pub fn add_bowl(edit bowls: Draft<Bowls>, id: Int) {
  edit bowl = bowls.add()
  bowl.id.set(id)
  bowl.weight.set(60)
}

pub fn add_line_to_bowl(edit bowls: Draft<Bowls>, added: Line) {
  for edit bowl in bowls {
    if bowl.id.value() == added.bowl_id { add_line(edit bowl.formula, added) }
  }
}

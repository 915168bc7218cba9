// A formula as its colorist wrote it, in parts, with the blends that can be opened as branches.
import icons { Icon }
import extra/tree_view { Item }
import ../../share/formulas { parts_text }
import ../../share/labels { LabeledLine }
import ../../src/recipes { Recipe }
import ./swatches { Dot }

// A row's id is its path of positions, as in "2/0/", since one blend may be in several places.
pub fn top_branches(recipe: Recipe) -> List<Text> {
  List.filled_by(recipe.written.size, i => "{i}/")
}

// `open` has the ids of the branches that aren't folded.
pub view FormulaTree(recipe: Recipe, edit open: List<Text>) {
  <section class="card stack written" aria-label="As written">
    <h2>"As written"</h2>
    <tree_view.Tree
      items={items(recipe, recipe.written, "", @open)}
      label="Formula"
      open={@open}
      on.open={@open = value}
    >
      view text(row) {
        line = line_at(recipe, row.id) else return
        <Dot swatch={line.label.swatch}/>
        if line.label.is_closed { <Icon name={icons.lock}/> }
        <tree_view.Label row={row}/>
      }
    </tree_view.Tree>
  </section>
}

// Only open branches are filled in, since blends that share blends can make a vast tree.
fn items(recipe: Recipe, lines: [LabeledLine], parent: Str, open: [Text]) -> List<Item> {
  List.filled_by(lines.size, i => {
    (id, inner) = ("{parent}{i}/", lines_inside(recipe, lines[i]))
    Item {
      id,
      label: lines[i].label.name,
      detail: parts_text(lines[i].parts),
      is_branch: not inner.is_empty(),
      children: if open.has(id) { items(recipe, inner, id, open) } else { [] },
    }
  })
}

fn lines_inside(recipe: Recipe, line: LabeledLine) -> List<LabeledLine> {
  recipe.opened.first_where(blend => line.label.version_id() == blend.version_id)?.lines else []
}

fn line_at(recipe: Recipe, path: Str) -> LabeledLine? {
  var lines = copy recipe.written, found: LabeledLine? = none
  for position in path.split('/').list().filter_map(text => text.to_int()) {
    line = copy (try lines.get(position))
    lines = lines_inside(recipe, line)
    found = line
  }

  found
}

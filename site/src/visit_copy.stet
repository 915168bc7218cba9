// What a new visit's form has to say about the earlier visit that it's a copy of.
import editing { Draft }
import ../../share/bowls { Bowls }
import ../../share/labels { Label }
import ../../src/repeats { Start }

// `earlier` is the copy as the server would make it now, or none if the form isn't a copy. `bowls`
// are the form's own.
pub helper copy_lacks(earlier: Start?, bowls: Draft<Bowls>) {
  // By bowl, the ingredients that there was too little of to copy.
  pub var left_out: Map<Int, List<Label>> =
    Map.of(earlier?.lacks else [], lack => (lack.bowl_id, lack.left_out))

  // The premixes that she has to request or replace, each once.
  pub live unsupplied: List<Label> = Map
    .of(
      (earlier?.lacks else []).flat_map(lack => lack.unsupplied),
      label => (label.ingredient, label),
    )
    .values()

  // This ends the draft's name, so that a stored draft comes back only to a form that names the
  // same ingredients as left out of the same bowls.
  pub live draft_suffix: Text = @left_out
    .map((bowl_id, labels) => labels.map(label => " {bowl_id} {label.name}").join(""))
    .sorted()
    .join("")

  // A draft that has been begun keeps its lines when the copy changes, as when a blend is closed.
  // So what's left out of a bowl follows the copy only while the bowl has the copy's lines.
  task follow_copy {
    restart on earlier, bowls

    start = earlier else {
      @left_out.clear()
      return
    }

    @left_out.retain((bowl_id, _) => {
      start.lacks.any(lack => lack.bowl_id == bowl_id)
        or bowls.any(bowl => bowl.id.value() == bowl_id)
    })

    for at, copied in start.details.bowls {
      if bowls.any(
        bowl => bowl.id.value() == copied.id and bowl.formula.value() == copied.formula
      ) {
        @left_out[copied.id] = start.lacks[at].left_out
      }
    }
  }
}

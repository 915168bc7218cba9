// Dots of color, and the field that chooses one.
import editing { Draft }
import ../../share/products { Swatch }

pub view Dot(swatch: Swatch, ...span) {
  <span class="dot" style.background-color={swatch.color} aria-hidden="true" ...></span>
}

pub view SwatchField(edit value: Draft<Swatch>) {
  <fieldset class="swatches">
    <legend>"Swatch"</legend>
    for swatch in Swatch.all {
      <input
        type="radio"
        value={swatch}
        checked={edit @value}
        aria-label="{swatch.label} swatch"
        title={swatch.label}
        style.background-color={swatch.color}
      />
    }
  </fieldset>
}

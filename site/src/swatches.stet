// The colors of products and blends, and the field that chooses one.
import editing { Draft }
import ../../share/labels { Band, Label }
import ../../share/products { Swatch }

pub view Dot(swatch: Swatch, ...span) {
  <span class="dot" style.background-color={swatch.color} aria-hidden="true" ...></span>
}

pub view Named(label: Label) {
  <span class="named">
    <Dot swatch={label.swatch}/>
    <span>
      <span class="name">{label.name}</span>
      if not label.detail.is_blank() { <small>{label.detail}</small> }
    </span>
  </span>
}

// A formula at a glance, with a band for each line that's as wide as its parts.
pub view Strip(bands: [Band]) {
  <span class="strip" aria-hidden="true">
    for i, band in bands key i {
      <span
        class.is-closed={band.is_closed}
        style.flex-grow="{band.parts.units}"
        style.background-color={band.swatch.color}
      ></span>
    }
  </span>
}

pub view SwatchField(edit value: Draft<Swatch>) {
  <fieldset class="swatches">
    <legend>"Swatch"</legend>
    for swatch in Swatch.all {
      <input
        type="radio"
        value={swatch}
        checked={edit @value}
        aria-label="{swatch.label} swatch"
        title={swatch.label}
        style.background-color={swatch.color}
      />
    }
  </fieldset>
}

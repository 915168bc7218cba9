// The fields where a reader enters a weight, and what they remember of her typing.
import ../../share/bowls { BowlWeight }
import ../../share/formulas { Weight }
import ./typed_grams { read_weight }

const usual_weights: List<Weight> = [30, 60, 90, 120]

// What was typed, and the weight that was in force after that.
data Entry { text: Text, weight: Weight }

// The text in each bowl's field, which is kept as she typed it. `on.change` gets a weight whenever
// that reads as one.
pub helper typed_weights(in_force: [BowlWeight], on.change: BowlWeight) {
  var entries = Map<Int, Entry>()  // by bowl

  // The address can change a weight too, as Back does, and then the field shows that.
  pub live texts: List<Text> = in_force.map(it => {
    if @entries.get(it.bowl_id) is some(last) and last.weight == it.weight { return last.text }
    it.weight.text().without_trailing_zeros()
  })

  pub fn enter(at: Size, text: Str) {
    BowlWeight { bowl_id, weight } = copy in_force[at]
    entered = read_weight(text)
    @entries[bowl_id] = Entry { text, weight: entered else weight }
    if entered is some(new) { on.change(BowlWeight { bowl_id, weight: new }) }
  }

  pub fn forget() { @entries.clear() }
}

pub view GramsField(label: Str, purpose: Str = "", typed: Str, on.enter: Text) {
  <label>
    {label}
    <span class="input grams">
      <input
        inputmode="decimal"
        aria-label="{label}{purpose}"
        data-never-store=""
        value={typed}
        on.input={on.enter(value)}
      />
      <span>"g"</span>
    </span>
  </label>
}

pub view WeightField(typed: Str, purpose: Str, on.enter: Text) {
  <div class="weight">
    <GramsField label="Weight to mix" purpose={purpose} typed={typed} on.enter={on.enter(value)}/>
    <div class="segmented">
      for usual in usual_weights key usual.units {
        text = usual.text().without_trailing_zeros()
        <button aria-pressed={read_weight(typed) == usual} on.click={on.enter(text)}>
          "{text} g"
        </button>
      }
    </div>
  </div>
}

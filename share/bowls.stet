// A visit's bowls, each of which is mixed by itself.
import ./formulas { Formula, Grams, Weight }

pub type BowlName = Text where it.char_count() <= 40, "Keep the name to 40 characters."
pub type Minutes = Int where 1 <= it <= 600, "Enter from 1 to 600 minutes."

// `id` tells a bowl from the others in its visit, however it's renamed or moved.
pub data Bowl {
  key id: Int = 0,
  name: BowlName = "",
  formula: Formula,
  weight: Weight,
  minutes: Minutes? = none,
}

pub const max_bowls = 8

// In the order that they go on.
pub type Bowls = List<Bowl>
  where 1 <= it.size <= max_bowls and have_own_ids(it), "A visit has from 1 to 8 bowls."

fn have_own_ids(bowls: [Bowl]) -> Bool {
  bowls.all(bowl => bowls.count(other => other.id == bowl.id) == 1)
}

// A weight that a reader has entered for one bowl.
pub data BowlWeight { bowl_id: Int, weight: Weight }

// In an address it's "7:120.0". A visit's original bowl has the id 0, and is just "120.0".
pub BowlWeight is Shown {
  fn text(self) -> Text {
    if @bowl_id == 0 { "{@weight}" } else { "{@bowl_id}:{@weight}" }
  }
}

pub BowlWeight is FromText {
  fn read(text: Str) -> BowlWeight? {
    (id, grams) = if text.cut(':') is (before, some(after)) { (before, after) } else { ("0", text) }
    BowlWeight { bowl_id: try id.to_int(), weight: try Weight.of(try Grams.read(grams)) }
  }
}

pub fn weight_of(weights: [BowlWeight], bowl_id: Int) -> Weight? {
  weights.first_where(it => it.bowl_id == bowl_id)?.weight
}

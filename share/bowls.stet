// A visit's bowls, each of which is mixed by itself.
import ./formulas { Formula, Weight }

pub type BowlName = Text where it.char_count() <= 40, "Keep the name to 40 characters."
pub type Minutes = Int where 1 <= it <= 600, "Enter from 1 to 600 minutes."

// `id` tells a bowl from the others in its visit, however it's renamed or moved.
pub data Bowl {
  key id: Int = 0,
  name: BowlName = "",
  formula: Formula,
  weight: Weight,
  minutes: Minutes? = none,
}

pub const max_bowls = 8

// In the order that they go on.
pub type Bowls = List<Bowl>
  where 1 <= it.size <= max_bowls and have_own_ids(it), "A visit has from 1 to 8 bowls."

fn have_own_ids(bowls: [Bowl]) -> Bool {
  bowls.all(bowl => bowls.count(other => other.id == bowl.id) == 1)
}

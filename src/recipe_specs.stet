// What a recipe has to be, in terms of the saved rows. Only claims use these. They call none of the
// code that they judge, so that one slip can't change both.
import server/private_rows
import ../share/formulas { Formula, Ingredient }
import ./mixing { mentions }
import ./state { State }

pub spec fn is_open(db: State, version_id: Str) -> Bool {
  db.versions.row(version_id) is some(version)
    and db.blends.row(version.blend_id) is some(blend)
    and not blend.is_closed
}

pub spec fn is_made_by(db: State, user_id: Str, version_id: Str) -> Bool {
  db.versions.row(version_id) is some(version)
    and db.blends.row(version.blend_id) is some(blend)
    and blend.maker_id == user_id
}

pub spec fn may_open(db: State, user_id: Str, as_outsider: Bool, version_id: Str) -> Bool {
  is_open(db, version_id) or (is_made_by(db, user_id, version_id) and not as_outsider)
}

// Whether `opened` has the saved formula of each blend that this recipe comes to and may open, and
// has no others.
pub spec fn opens_rightly(
  db: State,
  user_id: Str,
  as_outsider: Bool,
  formula: Formula,
  opened: Map<Text, Formula>,
) -> Bool {
  (every id, lines in opened { is_saved_as(db, id, lines) }) and every id: Text {
    opened.has(id)
      == (mentions(formula, opened, :blend(id)) and may_open(db, user_id, as_outsider, id))
  }
}

pub spec fn is_saved_as(db: State, version_id: Str, formula: Formula) -> Bool {
  saved_formula(db, version_id) is some(saved) and identical(saved, formula)
}

pub spec fn saved_formula(db: State, version_id: Str) -> Formula? {
  version = try db.versions.row(version_id)
  version.formula.read(private_rows.read_as(version.formula.owner))
}

// Whether this is written in the formula itself, or in a blend that the user may open.
pub spec fn is_no_secret(
  db: State,
  user_id: Str,
  as_outsider: Bool,
  formula: Formula,
  ingredient: Ingredient,
) -> Bool {
  mixing.holds(formula, ingredient) or any id: Text {
    may_open(db, user_id, as_outsider, id)
      and saved_formula(db, id) is some(lines)
      and mixing.holds(lines, ingredient)
  }
}

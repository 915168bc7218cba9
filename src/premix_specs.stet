// Which premixes a colorist may request, in terms of the saved rows. Only claims use these.
import ../share/formulas { Formula }
import ./mixing { mentions }
import ./recipe_specs { may_open, opens_rightly }
import ./state { State }
import ./visit_specs { readable_bowls }

// Rule 14.
pub spec fn may_request(db: State, user_id: Str, now: Moment, version_id: Str) -> Bool {
  has_been_supplied(db, user_id, version_id) or any visit_id: Text {
    readable_bowls(db, user_id, now, visit_id) is some(bowls)
      and any bowl in bowls { lists_premix(db, user_id, bowl.formula, version_id) }
  }
}

pub spec fn has_been_supplied(db: State, user_id: Str, version_id: Str) -> Bool {
  any id: Text {
    db.requests.row(id) is some(request)
      and request.sender_id == user_id
      and request.version_id == version_id
      and request.status is :supplied
  }
}

// Whether the user's recipe for this formula comes to this blend, and has to leave it whole.
pub spec fn lists_premix(db: State, user_id: Str, formula: Formula, version_id: Str) -> Bool {
  not may_open(db, user_id, false, version_id) and any opened: Map<Text, Formula> {
    opens_rightly(db, user_id, false, formula, opened)
      and mentions(formula, opened, :blend(version_id))
  }
}

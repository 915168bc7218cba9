// A colorist asks a closed blend's maker for some of it, ready mixed. The maker isn't told which
// bowl, visit or client it's for.
part premixes_proofs

import calls
import server/backend { Now, Tx, User }
import ../share/bowls { Bowl }
import ../share/formulas { Formula, Weight }
import ../share/labels { Label }
import ./access
import ./colorists { Card }
import ./premix_specs { lists_premix }
import ./recipe_specs { is_recipe_for }
import ./recipes { Recipe }
import ./state { Request, State }
import ./visit_specs { readable_bowls }

pub type Message = state.Message
pub type Status = state.Status

// `other` is the maker of a request that the user sent, and the sender of one that she received.
pub data Listed {
  key id: Text,
  label: Label,
  blend_id: Text,
  version: Int,
  other: Card,
  weight: Weight,
  note: Text,
  sent_at: Moment,
  status: Status,
  reply: Text,
}

// Each list has the newest first.
pub data Requests { received: List<Listed>, sent: List<Listed> }

export query list(user: User, db: State) -> Requests {
  Requests {
    received: access.requests_received(db, user)
      .map((id, it) => listed(db, id, it, it.sender_id))
      .reversed(),
    sent: access.requests_sent(db, user)
      .map((id, it) => listed(db, id, it, it.maker_id))
      .reversed(),
  }
}

fn listed(db: State, id: Str, saved: Request, other_id: Str) -> Listed {
  Request { version_id, weight, note, sent_at, status, reply, .. } = saved
  version = db.versions.get(version_id) else panic("a version is never removed")
  Listed {
    id,
    label: recipes.label(db, :blend(version_id)),
    blend_id: version.blend_id,
    version: version.number,
    other: colorists.card(db, other_id),
    weight,
    note,
    sent_at,
    status,
    reply,
  }
}

export query count_waiting(user: User, db: State) -> Int {
  access.requests_received(db, user).count((_, received) => received.status is :waiting)
}

// `visit_id` is the recipe that lists this premix. It's none to ask for more of one that's been
// supplied.
export mutation request(
  user: User,
  edit db: State,
  edit tx: Tx,
  visit_id: Text?,
  version_id: Text,
  weight: Weight,
  note: Message,
) {
  // All that's saved is one request, and nothing in that comes from the visit but its sender's
  // choices.
  claim identical(db, State { ..old db, requests: db.requests })
  claim if succeeds {
    any id: Text {
      db.requests.differs_only_at(old db.requests, id)
        and db.blend_of(version_id) is some(blend)
        and db.requests.row(id) == Request {
          sender_id: user.id,
          maker_id: blend.maker_id,
          version_id,
          weight,
          note,
          sent_at: old tx.now,
        }
    }
  }

  access.check_colorist(db, user)
  if not (db.was_supplied(user.id, version_id)
      or is_premix_in(db, user, tx.now, visit_id, version_id)) {
    fail calls.invalid("That isn't a premix in this recipe. Its maker may have just opened it.")
  }

  if access.requests_sent(db, user)
      .any((_, sent) => sent.version_id == version_id and sent.status is :waiting) {
    fail calls.invalid("You've already asked for this premix, and its maker hasn't answered yet.")
  }

  maker_id = db.blend_of(version_id)?.maker_id else panic("a premix is a saved blend")
  db.requests.insert(tx.new_id(), Request {
    sender_id: user.id,
    maker_id,
    version_id,
    weight,
    note,
    sent_at: tx.now,
  })
}

// This goes by the user's own recipe, so asking can't show whether one closed blend holds another.
fn is_premix_in(db: State, user: User, now: Moment, visit_id: Text?, version_id: Str) -> Bool {
  claim if succeeds and result and db.has_ordered_ids() {
    visit_id is some(id)
      and readable_bowls(db, user.id, now, id) is some(bowls)
      and any bowl in bowls { lists_premix(db, user.id, bowl.formula, version_id) }
  }

  details = access.visit(db, user, now, visit_id else return false).details
  details.bowls.any(bowl => is_premix_in_bowl(db, user, bowl, version_id))
}

fn is_premix_in_bowl(db: State, user: User, bowl: Bowl, version_id: Str) -> Bool {
  claim if result and db.has_ordered_ids() { lists_premix(db, user.id, bowl.formula, version_id) }

  recipe = recipes.work_out(db, user, bowl.formula, bowl.weight, as_outsider: false)
  proof blend_step_is_premix(recipe, db, user.id, bowl.formula, version_id)
  recipe.steps.any(step => step.label.version_id() == version_id)
}

export mutation answer(user: User, edit db: State, id: Text, is_supplied: Bool, reply: Message) {
  saved = access.request_to_answer(db, user, id)
  check_is_waiting(saved)
  db.requests.put(id, Request {
    ..saved,
    status: if is_supplied { :supplied } else { :declined },
    reply,
  })
}

export mutation withdraw(user: User, edit db: State, id: Text) {
  check_is_waiting(access.request_to_withdraw(db, user, id))
  db.requests.remove(id)
}

fn check_is_waiting(saved: Request) {
  if saved.status is not :waiting {
    fail calls.invalid("That request has already been {saved.status.name}.")
  }
}

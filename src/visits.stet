// Recording a client's visit, and reading it back as a recipe.
import calls { Edit, Seen }
import time
import server/backend { Now, Tx, User }
import server/private_rows { Private }
import ../share/formulas { Weight }
import ../share/labels { LabeledLine }
import ./access { Readable, Standing }
import ./account
import ./colorists { Card }
import ./recipe_specs { adds_up_to, is_recipe_for, shows_no_secret }
import ./recipes { Recipe }
import ./state { State, Visit }

pub type Details = state.VisitDetails

// A visit as it's listed. `lines` names its blends, and has nothing of what's in them.
pub data Summary {
  key id: Text,
  date: time.Date,
  service: Text,
  client_id: Text,
  client: Text,
  colorist: Card,
  lines: List<LabeledLine>,
  standing: Standing,
}

pub data Shown {
  summary: Summary,
  details: Details,
  corrected_at: Moment?,
  may_correct: Bool,
  may_record: Bool,  // another visit for this client
}

pub fn summary(db: State, readable: Readable) -> Summary {
  Readable { id, visit, details, standing } = readable
  Summary {
    id,
    date: details.date,
    service: details.service,
    client_id: visit.client_id,
    client: account.name_of(db, visit.client_id),
    colorist: colorists.card(db, visit.colorist_id),
    lines: recipes.labeled(db, details.formula),
    standing,
  }
}

pub fn newest_first(db: State, visits: [Readable]) -> List<Summary> {
  // Other people decide how many visits there are, so that mustn't decide how large a reply is.
  claim result.size <= 30

  visits.map(visit => summary(db, visit)).sorted_by(it => (it.date, it.id[..])).reversed()
}

export query mine(user: User, db: State, now: Now) -> List<Summary> {
  newest_first(db, access.visits_of(db, user, now, user.id))
}

export query one(user: User, db: State, now: Now, id: Text) -> Shown {
  readable = access.visit(db, user, now, id)
  Shown {
    summary: summary(db, readable),
    details: readable.details,
    corrected_at: readable.visit.corrected_at,
    may_correct: access.correction_refusal(db, user, now, readable.visit) is none,
    may_record: access.is_client(db, user, readable.visit.client_id),
  }
}

// With no `weight`, this gives what was mixed at the visit.
export query recipe(
  user: User,
  db: State,
  now: Now,
  id: Text,
  weight: Weight?,
  as_outsider: Bool,
) -> Recipe {
  claim succeeds == (access.readable(db, user, now, id) is not none)
  claim if succeeds {
    access.readable(db, user, now, id) is some(found)
      and adds_up_to(result, weight else found.details.weight)
      and is_recipe_for(result, db, user.id, as_outsider, found.details.formula)
      and shows_no_secret(result, db, user.id, as_outsider, found.details.formula)
  }

  details = access.visit(db, user, now, id).details
  recipes.work_out(db, user, details.formula, weight else details.weight, as_outsider)
}

export mutation record(
  user: User,
  edit db: State,
  edit tx: Tx,
  client_id: Text,
  details: Details,
) -> Text {
  access.check_client(db, user, client_id)
  check_details(db, user, tx.now, details)
  id = tx.new_id()
  db.visits.insert(id, Visit {
    colorist_id: user.id,
    client_id,
    recorded_at: tx.now,
    details: Private(client_id, details),
  })

  id
}

export mutation correct(
  user: User,
  edit db: State,
  now: Now,
  id: Text,
  change: Edit<Details>,
) -> Details {
  saved = access.visit_to_correct(db, user, now, id)
  details = change.over(saved.details)
  check_details(db, user, now, details)
  if details != saved.details {
    corrected = Private(saved.visit.client_id, details)
    db.visits.put(id, Visit { ..saved.visit, corrected_at: now, details: corrected })
  }

  details
}

export mutation delete(user: User, edit db: State, now: Now, id: Text, seen: Seen<Details>) {
  seen.check_unchanged(access.visit_to_correct(db, user, now, id).details)
  db.visits.remove(id)
  for key in db.shares.keys_in(:under(id)) { db.shares.remove(key) }
}

fn check_details(db: State, user: User, now: Moment, details: Details) {
  access.check_may_mix(db, user, details.formula)

  // No clock in the world is more than 14 hours ahead of UTC.
  if details.date > time.date(now + 14h) {
    fail calls.invalid("That day hasn't come yet.", field: "date")
  }
}

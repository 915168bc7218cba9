// A client lets another colorist read one of her visits, until a day that she chooses.
import calls { Seen }
import time
import tzdata
import zone { Zone }
import server/backend { Now, User }
import ./access
import ./colorists { Card }
import ./listings { Listing }
import ./state { Share, State }

pub data Reader { visit_id: Text, colorist: Card, last_day: time.Date, has_ended: Bool }

// What a client saw of a share when she chose another date for it.
pub data Term { visit_id: Text, reader_id: Text, last_day: time.Date }

export query readers(user: User, db: State, now: Now, visit_id: Text) -> List<Reader> {
  claim succeeds == (db.visits.row(visit_id)?.client_id == user.id)

  readers_of(db, user, now, visit_id)
}

// Everyone who can read one of the user's own visits today.
export query current_readers(user: User, db: State, now: Now) -> List<Reader> {
  claim if succeeds {
    every reader in result { db.visits.row(reader.visit_id)?.client_id == user.id }
  }

  all = access.visits_of(db, user, now, user.id)
    .flat_map(hers => readers_of(db, user, now, hers.id))
  all.filter(reader => not reader.has_ended)
}

fn readers_of(db: State, user: User, now: Moment, visit_id: Str) -> List<Reader> {
  claim succeeds == (db.visits.row(visit_id)?.client_id == user.id)
  claim if succeeds {
    every reader in result { reader.visit_id == visit_id }
  }

  access.shares(db, user, now, visit_id).map((id, share) => Reader {
    visit_id,
    colorist: colorists.card(db, id),
    last_day: share.last_day,
    has_ended: now >= share.ends_at,
  })
}

export query with_me(user: User, db: State, now: Now, page: Int = 1) -> Listing {
  claim if succeeds { listings.are_readable(db, user, now, result) }

  listings.newest_first(db, user, now, access.visits_as_reader(db, user, now), page)
}

// Sharing with the same colorist again replaces the date. `time_zone` is the client's.
export mutation share(
  user: User,
  edit db: State,
  now: Now,
  visit_id: Text,
  time_zone: Text,
  reader_id: Text,
  last_day: time.Date,
) {
  // Rule 12. The library says nothing of the very first and last years.
  claim if succeeds {
    db.shares.row((visit_id, reader_id)) is some(saved)
      and saved.last_day == last_day
      and if 0 < last_day.year < 9998 {
        ends_with_its_day(saved, tzdata.load(time_zone) else Zone.new_utc())
      }
  }

  claim db.shares.differs_only_at(old db.shares, (visit_id, reader_id))

  visit = access.visit_to_share(db, user, now, visit_id)
  access.check_other_colorist(db, user, reader_id)
  if reader_id == visit.colorist_id {
    fail calls.invalid("They recorded this visit, so they already have it.", field: "reader_id")
  }

  ends_at = end_of(last_day, time_zone)
    else fail calls.invalid("Choose an earlier date.", field: "last_day")
  if ends_at <= now {
    fail calls.invalid("That date has passed.", field: "last_day")
  }

  db.shares.put((visit_id, reader_id), Share { last_day, ends_at })
}

// This may arrive late, so it's refused if the share has been stopped or changed since she saw it.
export mutation change_date(
  user: User,
  edit db: State,
  now: Now,
  seen: Seen<Term>,
  time_zone: Text,
  last_day: time.Date,
) {
  spec key = (seen.value.visit_id, seen.value.reader_id)
  claim if succeeds {
    (old db).shares.row(key)?.last_day == seen.value.last_day
      and db.shares.row(key) is some(changed)
      and changed.last_day == last_day
      and if 0 < last_day.year < 9998 {
        ends_with_its_day(changed, tzdata.load(time_zone) else Zone.new_utc())
      }
  }

  claim db.shares.differs_only_at(old db.shares, key)

  Term { visit_id, reader_id, .. } = seen.value
  _ = access.visit_to_share(db, user, now, visit_id)
  saved = db.shares.get((visit_id, reader_id))
    else fail calls.not_found("That share has been stopped, so its date wasn't changed.")
  seen.check_unchanged(Term { visit_id, reader_id, last_day: saved.last_day })
  share(user, edit db, now, visit_id, time_zone, reader_id, last_day)
}

export mutation stop(user: User, edit db: State, now: Now, visit_id: Text, reader_id: Text) {
  claim succeeds == ((old db).visits.row(visit_id)?.client_id == user.id)
  claim if succeeds { db.shares.row((visit_id, reader_id)) is none }
  claim db.shares.differs_only_at(old db.shares, (visit_id, reader_id))

  _ = access.visit_to_share(db, user, now, visit_id)
  db.shares.remove((visit_id, reader_id))
}

// The midnight that ends `day`. A zone that's newer than this build is taken to be UTC.
fn end_of(day: time.Date, time_zone: Str) -> Moment? {
  (tzdata.load(time_zone) else Zone.new_utc()).start_of_day(try day.plus_days(1))
}

// Whether the share ends at the first moment when the date in that zone is past its last day.
spec fn ends_with_its_day(saved: Share, clients_zone: Zone) -> Bool {
  clients_zone.to_local(saved.ends_at).date.is_after(saved.last_day) and every moment: Moment {
    if moment < saved.ends_at {
      not clients_zone.to_local(moment).date.is_after(saved.last_day)
    }
  }
}

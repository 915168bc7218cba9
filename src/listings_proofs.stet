// Why a list doesn't depend on what's in a closed blend, for search_proofs.stet.
part of listings

pub proof fn same_listing(
  a: State,
  b: State,
  user: User,
  now: Moment,
  entries: List<Entry>,
  page: Int,
) {
  require recipes.look_alike(a, b, user.id, false),
    identical(b, State { ..a, versions: b.versions })
  claim if newest_first(a, user, now, entries, page) returns first
      and newest_first(b, user, now, entries, page) returns second {
    identical(first, second)
  }

  prove every readable: Readable {
    if summary(a, readable) returns first and summary(b, readable) returns second {
      identical(first, second)
    }
  } by {
    same_summary(a, b, user, readable)
  }
}

proof fn same_summary(a: State, b: State, user: User, readable: Readable) {
  require recipes.look_alike(a, b, user.id, false),
    identical(b, State { ..a, versions: b.versions })
  claim if summary(a, readable) returns first and summary(b, readable) returns second {
    identical(first, second)
  }
}

// Who may see and do what. Queries and mutations get their rows from these functions, and don't
// test the user themselves.
import calls
import server/backend { User }
import ./state { State }

pub fn check_colorist(db: State, user: User) {
  if not db.colorists.has(user.id) {
    fail calls.forbidden("That's for colorists. If you are one, name your salon in your account.")
  }
}

// ## Clients

// The ids of those who have chosen the user as their colorist.
pub fn clients(db: State, user: User) -> List<Text> {
  db.clients.all().under(user.id).keys().map(key => key.1)
}

// The ids of the colorists whom the user has chosen.
pub fn colorists(db: State, user: User) -> List<Text> {
  db.clients.all_with_key(it => it.client, user.id).keys().map(key => key.0)
}

// Refuses unless this is a colorist whom the user could choose.
pub fn check_other_colorist(db: State, user: User, id: Str) {
  if id == user.id { fail calls.invalid("Choose a colorist other than yourself.") }
  if not db.colorists.has(id) { fail calls.not_found("There's no such colorist.") }
}

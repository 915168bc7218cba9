// The directory of colorists, and how someone gets into it.
import calls { Edit }
import text_search
import unicode
import server/backend { Tx, User }
import ./account
import ./state { Colorist, State }

pub type Salon = state.Salon

// What anyone may know about a colorist.
pub data Card { key id: Text, name: Text, salon: Text, email: Text }

// `has_more` says that a longer search would find others.
pub data Found { colorists: List<Card>, has_more: Bool }

// Each word is looked for in each colorist. A name, a salon and an address all fit in this.
pub type Words = Text where it.char_count() <= 500, "Search for up to 500 characters."

const max_found = 30

pub fn card(db: State, id: Str) -> Card {
  colorist = db.colorists.get(id) else panic("a colorist is never removed")
  Card { id, name: account.name_of(db, id), salon: colorist.salon, email: colorist.email }
}

// Finds the other colorists whose name, salon or address has every word of the search. A
// colorist's own link searches for her id. That or her whole address finds only her, since anyone
// can put those in a name.
export query search(user: User, db: State, words: Words) -> Found {
  (all, wanted) = (db.colorists.all().keys().map(id => card(db, id)), unicode.name_key(words))
  var found =
    all.filter(colorist => colorist.id == words or unicode.name_key(colorist.email) == wanted)
  if found.is_empty() { found = all.filter(colorist => colorist.matches(words)) }
  found.retain(colorist => colorist.id != user.id)
  found.sort_by(colorist => text_search.fold(colorist.name))
  has_more = found.size > max_found
  found.truncate(max_found)
  Found { colorists: found, has_more }
}

fn Card.matches(self, words: Words) -> Bool {
  text: Text = "{@name} {@salon} {@email}"
  words.words().list().all(word => text_search.contains(text, word))
}

// Makes the user a colorist, or moves them to another salon.
export mutation set_salon(user: User, edit db: State, edit tx: Tx, change: Edit<Salon?>) -> Salon? {
  salon = change.over(db.colorists.get(user.id)?.salon) else fail calls.invalid("Name your salon.")
  email = tx.members.get(user.id)?.name else panic("whoever is signed in has an account")
  db.colorists.put(user.id, Colorist { salon, email })
  salon
}

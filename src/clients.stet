// Who is whose colorist. The client chooses, and that lets the colorist record her visits.
import fields
import server/backend { Now, User }
import ./access
import ./account
import ./colorists { Card }
import ./state { State }

pub data Client { key id: Text, name: Text }
pub Client is fields.Fields

export query list(user: User, db: State) -> List<Client> {
  access.clients(db, user).map(id => Client { id, name: account.name_of(db, id) })
}

export query my_colorists(user: User, db: State) -> List<Card> {
  access.colorists(db, user).map(id => colorists.card(db, id))
}

export mutation choose(user: User, edit db: State, now: Now, colorist_id: Text) {
  access.check_other_colorist(db, user, colorist_id)
  key = (colorist_id, user.id)
  if not db.clients.has(key) { db.clients.insert(key, state.Client { since: now }) }
}

export mutation leave(user: User, edit db: State, colorist_id: Text) {
  db.clients.remove((colorist_id, user.id))
}

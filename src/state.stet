// What the server saves. Rows are held in memory, and each change is synced to a log on disk before
// the reply is sent. rules.stet has what every change has to follow.
part rules

import server/members
import server/private_rows { Private }
import server/saved_state
import server/store
import ../share/products { Product }

// A form shows the message that follows each `where`.
pub type UserName = Text
  where not it.is_blank() and it.char_count() <= 100, "Enter a name of up to 100 characters."

pub type Salon = Text
  where not it.is_blank() and it.char_count() <= 100, "Name your salon, in up to 100 characters."

// Everyone who has joined can see these, in the directory.
pub data Colorist { salon: Salon, email: Text }

// A client's choice of a colorist.
pub data Client { since: Moment }

pub data ClientIndexes { client: store.Index<Text> }

pub ClientIndexes is store.Indexes<(Text, Text), Client> {
  fn add_keys(edit self, key: (Text, Text), _row: Client) { @client.add(key.1) }
}

pub data ShelfItem { product: Product }

pub type State {
  pub names: store.Table<Text, UserName> = store.Table(),      // by user id
  pub colorists: store.Table<Text, Colorist> = store.Table(),  // by user id

  // By colorist and client.
  pub clients: store.Table<(Text, Text), Client, store.InMemory, ClientIndexes> = store.Table(),

  // By colorist and id. A shelf is private, since it would hint at what's in a closed blend.
  pub products: store.Table<(Text, Text), Private<ShelfItem>> = store.Table(),
}

pub State is store.Tables

pub const database = saved_state.Database<State>.new()

// Users sign in with an email address that they've shown is theirs. Their session is in a cookie.
pub const store_options: saved_state.Options = saved_state.Options {
  members: members.Options { token_transport: :cookie, names: :confirmed_emails },
}

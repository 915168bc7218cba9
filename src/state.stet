// What the server saves. Rows are held in memory, and each change is synced to a log on disk before
// the reply is sent. rules.stet has what every change has to follow.
part rules

import time
import unicode
import server/members
import server/private_rows { Private }
import server/saved_state
import server/store
import ../share/bowls { Bowl, Bowls, Minutes }
import ../share/formulas { Formula, Weight, blends_in }
import ../share/products { Name, Product, Swatch }
import ./premix_specs { has_been_supplied }
import ./recipe_specs { is_made_by }
import ./visit_specs

// A form shows the message that follows each `where`.
pub type UserName = Text
  where not it.is_blank() and it.char_count() <= 100, "Enter a name of up to 100 characters."

pub type Salon = Text
  where not it.is_blank() and it.char_count() <= 100, "Name your salon, in up to 100 characters."

// Everyone who has joined can see these, in the directory.
pub data Colorist { salon: Salon, email: Text }

pub data Contact { email: Text }

// A client's choice of a colorist, who alone can read `contact`. That's none unless the client was
// told of it before she chose.
pub data Client { since: Moment, contact: Private<Contact>? = none }

pub data ClientIndexes { client: store.Index<Text> }

pub ClientIndexes is store.Indexes<(Text, Text), Client> {
  fn add_keys(edit self, key: (Text, Text), _row: Client) { @client.add(key.1) }
}

pub data ShelfItem { product: Product }

// A house blend. `is_closed` covers all of its versions, and `revision` goes up with each change.
pub data Blend {
  maker_id: Text,
  name: Name,
  swatch: Swatch,
  is_closed: Bool,
  versions: List<Text>,  // their ids, oldest first
  is_retired: Bool = false,
  revision: Int = 1,
}

pub fn Blend.latest(self) -> Text {
  @versions.last() else panic("a blend is saved with a version")
}

pub data BlendIndexes { maker: store.Index<Text> }

pub BlendIndexes is store.Indexes<Text, Blend> {
  fn add_keys(edit self, _id: Text, blend: Blend) { @maker.add(blend.maker_id) }
}

// What was in a blend at one time.
pub data Version { blend_id: Text, number: Int, formula: Private<Formula> }

pub type Service = Text
  where not it.is_blank() and it.char_count() <= 80, "Say what was done, in up to 80 characters."

pub type Notes = Text where it.char_count() <= 2_000, "Keep the notes to 2,000 characters."

// What a colorist writes about a visit. All of it is shown to whoever may read that.
pub data VisitDetails { date: time.Date, service: Service, bowls: Bowls, notes: Notes = "" }

pub VisitDetails is store.Row {
  version = 2

  fn upgrade(take old: VisitDetailsV1) -> VisitDetails {
    bowl = Bowl { formula: old.formula, weight: old.weight, minutes: old.minutes }
    VisitDetails { date: old.date, service: old.service, bowls: [bowl], notes: old.notes }
  }
}

// A visit as it was saved before there were bowls.
data VisitDetailsV1 {
  date: time.Date,
  service: Service,
  formula: Formula,
  weight: Weight,
  minutes: Minutes? = none,
  notes: Notes = "",
}

pub VisitDetailsV1 is store.Row

pub data Visit {
  colorist_id: Text,
  client_id: Text,
  recorded_at: Moment,
  corrected_at: Moment? = none,
  details: Private<VisitDetails>,
}

pub data VisitIndexes { colorist: store.Index<Text>, client: store.Index<Text> }

pub VisitIndexes is store.Indexes<Text, Visit> {
  fn add_keys(edit self, _id: Text, visit: Visit) {
    @colorist.add(visit.colorist_id)
    @client.add(visit.client_id)
  }
}

// `ends_at` is the midnight after `last_day`, where the client was when she chose it.
pub data Share { last_day: time.Date, ends_at: Moment }

pub data ShareIndexes { reader: store.Index<Text> }

pub ShareIndexes is store.Indexes<(Text, Text), Share> {
  fn add_keys(edit self, key: (Text, Text), _share: Share) { @reader.add(key.1) }
}

pub type Message = Text where it.char_count() <= 500, "Keep the message to 500 characters."
pub type Status = waiting | supplied | declined

// A request for one version of a blend, as a premix.
pub data Request {
  sender_id: Text,
  maker_id: Text,
  version_id: Text,
  weight: Weight,
  note: Message,
  sent_at: Moment,
  status: Status = :waiting,
  reply: Message = "",
}

pub data RequestIndexes {
  sender: store.Index<Text>,
  maker: store.Index<Text>,
  supplied: store.Index<(Text, Text)>,  // by sender and version
}

pub RequestIndexes is store.Indexes<Text, Request> {
  fn add_keys(edit self, _id: Text, request: Request) {
    @sender.add(request.sender_id)
    @maker.add(request.maker_id)
    if request.status is :supplied { @supplied.add((request.sender_id, request.version_id)) }
  }
}

pub type State {
  pub names: store.Table<Text, UserName> = store.Table(),      // by user id
  pub colorists: store.Table<Text, Colorist> = store.Table(),  // by user id

  // By colorist and client.
  pub clients: store.Table<(Text, Text), Client, store.InMemory, ClientIndexes> = store.Table(),

  // By colorist and id. A shelf is private, since it would hint at what's in a closed blend.
  pub products: store.Table<(Text, Text), Private<ShelfItem>> = store.Table(),

  pub blends: store.Table<Text, Blend, store.InMemory, BlendIndexes> = store.Table(),
  pub versions: store.Table<Text, Version> = store.Table(),
  pub visits: store.Table<Text, Visit, store.InMemory, VisitIndexes> = store.Table(),

  // By visit and reader.
  pub shares: store.Table<(Text, Text), Share, store.InMemory, ShareIndexes> = store.Table(),
  pub requests: store.Table<Text, Request, store.InMemory, RequestIndexes> = store.Table(),
}

pub State is store.Tables

// The blend that this is a version of.
pub fn State.blend_of(self, version_id: Str) -> Blend? {
  @blends.get((try @versions.get(version_id)).blend_id)
}

// Whether a colorist may write this version of a blend in a formula.
pub fn State.may_mix(self, colorist_id: Str, version_id: Str) -> Bool {
  claim result
    == (@blend_of(version_id) is not none
      and (is_made_by(self, colorist_id, version_id)
        or has_been_supplied(self, colorist_id, version_id)))

  blend = @blend_of(version_id) else return false
  blend.maker_id == colorist_id or @was_supplied(colorist_id, version_id)
}

pub fn State.was_supplied(self, colorist_id: Str, version_id: Str) -> Bool {
  claim result == has_been_supplied(self, colorist_id, version_id)

  @requests.count_by(it => it.supplied, (colorist_id, version_id)) > 0
}

pub const database = saved_state.Database<State>.new()

// Users sign in with an email address that they've shown is theirs. Their session is in a cookie.
pub const store_options: saved_state.Options = saved_state.Options {
  members: members.Options { token_transport: :cookie, names: :confirmed_emails },
}

// The people in a scene: joining, signing in, and who is whose colorist.
import calls { Edit }
import test_tabs { BrowserTab, css }
import server/scenarios {
  Checkpoint, Reply, TestClient, anonymous, as_user, becomes_true, checkpoint, last_as_reply,
}
import ../account
import ../clients
import ../colorists { Salon }
import ../reset

// `Server.FILE.NAME(…)` makes the call that the page would. A client's `send` sends it and returns
// the result, or fails as it would on the page. `post_call` returns the whole reply.
pub fn joined(name: Str) -> TestClient {
  since = checkpoint()
  _ = post_join(name, none)
  as_user(name).with_login(post_join(name, mailed_code(name, since)))
}

pub fn signed_in_again(name: Str) -> TestClient {
  signing_in = Server.account.sign_in(email_of(name), "a-password")
  as_user(name).with_login(anonymous().post_call(signing_in))
}

// This signs them out everywhere.
pub fn reset_password(name: Str) {
  since = checkpoint()
  anonymous().send(Server.reset.send_link(email_of(name)))
  anonymous().send(Server.reset.set_password(mailed_code(name, since), "a-password"))
}

fn email_of(name: Str) -> Text { "{name.lower_ascii().replace(" ", ".")}@example.com" }

pub fn post_join(name: Str, code: Text?) -> Reply {
  anonymous().post_call(Server.account.join(name, email_of(name), "a-password", code))
}

// Returns the code in the newest mail to them, which starts with that or with a link that ends in
// it.
pub fn mailed_code(name: Str, since: Checkpoint) -> Text {
  to_them: Text = "MAIL {email_of(name)}"
  expect becomes_true(20s, () => not since.outgoing_calls(to_them).is_empty())
  line = copy last_as_reply(since.outgoing_calls(to_them)).body.lines()[0]
  Text(line.cut('#').1 else line)
}

pub fn id_of(person: TestClient) -> Text { person.send(Server.account.me()).id }

pub fn colorist(name: Str, salon: Salon = "Studio Nine") -> TestClient {
  person = joined(name)
  _ = person.send(Server.colorists.set_salon(Edit.of(none, some(salon))))
  person
}

// As the directory does it. Only a tab that's still on an earlier release leaves out `was_told`.
pub fn choose(client: TestClient, chosen: TestClient) {
  client.send(Server.clients.choose(id_of(chosen), was_told: true))
}

pub fn client_of(chosen: TestClient, name: Str) -> TestClient {
  client = joined(name)
  choose(client, chosen)
  client
}

// ## Through the page

pub fn join_by_form(tab: BrowserTab, name: Str) {
  tab.click("Create an account")
  tab.type("Email", email_of(name))
  tab.type("Name", name)
  tab.type("Password", "a-password")
  since = checkpoint()
  tab.click("Join")
  tab.type("Code", mailed_code(name, since))
  tab.click("Join")
}

pub fn sign_in_by_form(tab: BrowserTab, name: Str, password: Str) {
  tab.type("Email", email_of(name))
  tab.type("Password", password)
  tab.click("Sign in")
}

pub fn choose_in_directory(client: TestClient, name: Str) {
  tab = client.open_tab("/colorists")
  expect tab.has_text(css("hgroup"), "A colorist you choose will see your email address")
  tab.click("Choose {name}")
  tab.close()
}

// Gets a scene its users. Each goes by a short name, such as "ann" for ann@example.com.
import test_tabs { BrowserTab }
import server/scenarios {
  Checkpoint, TestClient, anonymous, as_user, becomes_true, checkpoint, last_as_reply,
}
import ../account
import ../people
import ../reset
import ../roles { Role }

// The settings in `play` add a curator, Cora Vance, who is `signed_in("curator")`.
//
// `Server.FILE.NAME(…)` makes the call that the page would. A client's `send` sends it and returns
// the result, or fails as it would on the page. `post_call` returns the whole reply.
pub fn signed_in(name: Str) -> TestClient {
  signing_in = Server.account.sign_in("{name}@example.com", "a-password")
  as_user(name).with_login(anonymous().post_call(signing_in))
}

pub fn sign_in_by_form(tab: BrowserTab, name: Str, password: Str) {
  tab.type("Email", "{name}@example.com")
  tab.type("Password", password)
  tab.click("Sign in")
}

// Returns someone who has accepted the first curator's invitation, and their account's id.
pub fn invited(name: Str, role: Role = :reader, shown_as: Str? = none) -> (TestClient, Text) {
  curator = signed_in("curator")

  // access.tests' search replays these calls, and reaches fewer routes if the id is read last.
  (code, id) = (invite(curator, name, role, shown_as), id_of(curator, name))
  accept(code)
  (signed_in(name), id)
}

// Leaves an invitation waiting, and returns its code. Others see them as `shown_as`, or else as
// `name`.
pub fn invite(sender: TestClient, name: Str, role: Role = :reader, shown_as: Str? = none) -> Text {
  since = checkpoint()
  sender.send(Server.people.invite(shown_as else name, "{name}@example.com", role))
  mailed_code(name, since)
}

pub fn accept(code: Str) {
  anonymous().send(Server.reset.set_password(code, "a-password"))
}

// Returns the code in the newest mail to them, which starts with a link that ends in it.
pub fn mailed_code(name: Str, since: Checkpoint) -> Text {
  to_them: Text = "MAIL {name.lower_ascii()}@example.com"
  expect becomes_true(20s, () => not since.outgoing_calls(to_them).is_empty())
  line = copy last_as_reply(since.outgoing_calls(to_them)).body.lines()[0]
  Text(line.cut('#').1 else panic("that's no link"))
}

pub fn id_of(staff: TestClient, name: Str) -> Text {
  everyone = staff.send(Server.people.list())
  copy (everyone.first_where(it => it.email == "{name}@example.com") else panic("not listed")).id
}

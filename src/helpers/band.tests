// Gets the scenes their people. Each goes by a name, such as "ann" for ann@example.com.
import calls { Seen }
import test_tabs { BrowserTab }
import server/scenarios {
  Checkpoint, Reply, TestClient, anonymous, as_user, becomes_true, checkpoint, last_as_reply,
}
import ../account
import ../people { Person, Status }
import ../reset
import ../roles { Role }

// ## Joining and signing in

// `Server.FILE.NAME(…)` makes the call that the page would. A client's `send` sends it and returns
// the result, or fails as it would on the page. `post_call` returns the whole reply.
pub fn joined(name: Str) -> TestClient {
  since = checkpoint()
  _ = post_join(name, none)
  as_user(name).with_login(post_join(name, mailed_code(name, since)))
}

pub fn post_join(name: Str, code: Text?) -> Reply {
  anonymous().post_call(Server.account.join(name, "{name}@example.com", "a-password", code))
}

// Returns the code in the newest mail to them, which starts with that or with a link that ends in
// it.
pub fn mailed_code(name: Str, since: Checkpoint) -> Text {
  code_mailed_to("{name.lower_ascii()}@example.com", since)
}

pub fn code_mailed_to(email: Str, since: Checkpoint) -> Text {
  to_them: Text = "MAIL {email}"
  expect becomes_true(20s, () => not since.outgoing_calls(to_them).is_empty())
  line = copy last_as_reply(since.outgoing_calls(to_them)).body.lines()[0]
  Text(line.cut('#').1 else line)
}

// The settings in `play` add an arranger, who is `signed_in("arranger")`.
pub fn signed_in(name: Str) -> TestClient {
  signing_in = Server.account.sign_in("{name}@example.com", "a-password")
  as_user(name).with_login(anonymous().post_call(signing_in))
}

pub fn join_by_form(tab: BrowserTab, name: Str) {
  tab.click("Create an account")
  tab.type("Email", "{name}@example.com")
  tab.type("Name", name)
  tab.type("Password", "a-password")
  since = checkpoint()
  tab.click("Join")
  tab.type("Code", mailed_code(name, since))
  tab.click("Join")
}

pub fn sign_in_by_form(tab: BrowserTab, name: Str, password: Str) {
  tab.type("Email", "{name}@example.com")
  tab.type("Password", password)
  tab.click("Sign in")
}

// ## Invitations

// Someone whom the first arranger has invited, and who has accepted and signed in.
pub fn invited(name: Str, role: Role = :player) -> TestClient {
  arranger = signed_in("arranger")
  code = send_invitation(arranger, name, role)

  // Without this call to the list, the search in access.tests never gets a password saved.
  expect person_called(arranger, name).is_invited
  expect link_works(code)
  signed_in(name)
}

pub fn leader(name: Str) -> TestClient { invited(name, :leader) }

// Returns the code in the link.
pub fn send_invitation(sender: TestClient, name: Str, role: Role) -> Text {
  since = checkpoint()
  sender.send(Server.people.invite(name, "{name}@example.com", role))
  mailed_code(name, since)
}

// Whether inviting them is refused because their invitation is for another role.
pub fn is_refused_as(sender: TestClient, name: Str, role: Role) -> Bool {
  sender.send(Server.people.invite(name, "{name}@example.com", role)) catch refusal {
    expect refusal.kind is :invalid and refusal.message.contains("already invited")
    return true
  }

  false
}

// Chooses a password with it, and so accepts the invitation.
pub fn link_works(code: Str) -> Bool {
  anonymous().send(Server.reset.set_password(code, "a-password")) catch refusal {
    expect refusal.code == "bad-link"
    return false
  }

  true
}

// ## What an arranger sees and decides

pub fn names_listed() -> List<Text> {
  signed_in("arranger").send(Server.people.list()).map(person => person.name).sorted()
}

pub fn person_called(arranger: TestClient, name: Str) -> Person {
  everyone = arranger.send(Server.people.list())
  everyone.first_where(it => it.email == "{name}@example.com") else panic("not listed")
}

// What a screen that's up to date would send with a decision about them.
pub fn as_seen(arranger: TestClient, name: Str) -> Seen<Status> {
  Person { id, role, is_disabled, .. } = person_called(arranger, name)
  Seen.of(Status { id, role, is_disabled })
}

pub fn give_role(arranger: TestClient, name: Str, role: Role) {
  _ = arranger.send(Server.people.set_role(as_seen(arranger, name), role))
}

pub fn disable(arranger: TestClient, name: Str) {
  _ = arranger.send(Server.people.set_disabled(as_seen(arranger, name), true))
}

pub fn enable(arranger: TestClient, name: Str) {
  _ = arranger.send(Server.people.set_disabled(as_seen(arranger, name), false))
}

import tasks
import test_tabs { css }
import server/scenarios { TestClient, anonymous, checkpoint }
import ./account { joined, mailed_code, signed_in }
import ./main { play }
import ./people
import ./reset
import ./roles { Role }

// Returns someone whom the arranger has invited, and their account's id.
pub fn invited(name: Str, role: Role = :player) -> (TestClient, Text) {
  (id, code) = pending_invitation(name, role)
  expect link_works(code)
  (signed_in(name), id)
}

// Returns the id of someone who has been invited and hasn't accepted, and the code in their link.
fn pending_invitation(name: Str, role: Role = :player) -> (Text, Text) {
  arranger = signed_in("arranger")
  code = send_invitation(arranger, name, role)
  (person_called(arranger, name).id, code)
}

// Returns the code in the link.
pub fn send_invitation(sender: TestClient, name: Str, role: Role) -> Text {
  since = checkpoint()
  sender.send(Server.people.invite(name, "{name}@example.com", role))
  mailed_code(name, since)
}

// Whether inviting them is refused because their invitation is for another role.
pub fn is_refused_as(sender: TestClient, name: Str, role: Role) -> Bool {
  sender.send(Server.people.invite(name, "{name}@example.com", role)) catch refusal {
    expect refusal.kind is :invalid and refusal.message.contains("already invited")
    return true
  }

  false
}

// Chooses a password with it, and so accepts the invitation.
pub fn link_works(code: Str) -> Bool {
  anonymous().send(Server.reset.set_password(code, "a-password")) catch refusal {
    expect refusal.code == "bad-link"
    return false
  }

  true
}

pub fn person_called(arranger: TestClient, name: Str) -> Person {
  everyone = arranger.send(Server.people.list())
  everyone.first_where(it => it.email == "{name}@example.com") else panic("not listed")
}

// What a screen that's up to date would send with a decision about them.
pub fn as_seen(arranger: TestClient, name: Str) -> Seen<Status> {
  Person { id, role, is_disabled, .. } = person_called(arranger, name)
  Seen.of(Status { id, role, is_disabled })
}

pub fn give_role(arranger: TestClient, name: Str, role: Role) {
  _ = arranger.send(Server.people.set_role(as_seen(arranger, name), role))
}

pub fn disable(arranger: TestClient, name: Str) {
  _ = arranger.send(Server.people.set_disabled(as_seen(arranger, name), true))
}

pub fn enable(arranger: TestClient, name: Str) {
  _ = arranger.send(Server.people.set_disabled(as_seen(arranger, name), false))
}

test "an arranger invites another, demotes them, and disables them" with scenarios, test_tabs {
  play(() => {
    (office, since) = (signed_in("arranger").open_tab("/"), checkpoint())
    office.click("Band")
    office.type("Their name", "ann")
    office.type("Their email", "ann@example.com")
    office.type("Their role", "arranger")
    office.click("Invite")
    anonymous().send(Server.reset.set_password(mailed_code("ann", since), "a-password"))

    ann = signed_in("ann")
    expect ann.send(Server.people.list()).size == 2
    office.click("Change ann@example.com")
    office.click("Make player")
    expect ann.send(Server.people.list()) fails e and e.kind is :forbidden
    office.click("Change ann@example.com")
    office.click("Disable")
    expect ann.send(Server.people.list()) fails e and e.kind is :signed_out
  })
}

test "nobody but an arranger gives a role, invites, withdraws or disables" with scenarios {
  play(() => {
    (ann, _) = invited("ann", each(Role.waiting, Role.player, Role.leader))
    _ = (invited("bo", :waiting), pending_invitation("di"))
    arranger = signed_in("arranger")
    for call in [
      Server.people.withdraw(as_seen(arranger, "di")),
      Server.people.invite("cy", "cy@example.com", :player),
    ] {
      expect ann.send(call) fails e and e.kind is :forbidden
    }

    for call in [
      Server.people.set_role(as_seen(arranger, "ann"), :arranger),
      Server.people.set_role(as_seen(arranger, "bo"), :player),
      Server.people.set_disabled(as_seen(arranger, "bo"), true),
    ] {
      expect ann.send(call) fails e and e.kind is :forbidden
    }
  })
}

test "an arranger can disable another, even the first, but not disable or demote themselves"
    with scenarios {
  play(() => {
    ((ann, _), first) = (invited("ann", :arranger), signed_in("arranger"))
    _ = ann.send(Server.people.set_disabled(as_seen(ann, "arranger"), true))
    expect first.send(Server.people.list()) fails e and e.kind is :signed_out
    expect ann.send(Server.people.set_disabled(as_seen(ann, "ann"), true)) fails e
      and e.kind is :forbidden
    expect ann.send(Server.people.set_role(as_seen(ann, "ann"), :player)) fails e
      and e.kind is :forbidden
  })
}

test "newcomers wait until they're let in or turned away" with scenarios, test_tabs {
  play(() => {
    (ann, mal, _) = (joined("ann"), joined("mal"), joined("zed"))
    tab = signed_in("arranger").open_tab("/band")
    tab.click("Let ann@example.com in as leader")
    tab.click("Turn mal@example.com away")
    expect tab.texts(css(".waiting li small")) == ["zed@example.com"]
    expect tab.texts(css("tbody tr > :nth-child(3)")) == ["Section leader", "Disabled", "Arranger"]
    expect ann.send(Server.account.me()).may_rate
    expect mal.send(Server.account.me()) fails e and e.kind is :signed_out
  })
}

// ## Withdrawing an invitation

pub fn names_listed() -> List<Text> {
  signed_in("arranger").send(Server.people.list()).map(person => person.name).sorted()
}

test "withdrawing an invitation ends its link and frees its address, and leaves the others"
    with scenarios, test_tabs {
  play(() => {
    ((_, anns_code), (_, bos_code)) =
      (pending_invitation("ann", :arranger), pending_invitation("bo"))
    tab = signed_in("arranger").open_tab("/band")
    tab.click("Change ann@example.com")
    tab.click("Withdraw invitation")
    expect not tab.is_visible("ann@example.com") and names_listed() == ["The arranger", "bo"]
    expect anonymous().send(Server.reset.set_password(anns_code, "a-password")) fails _
    expect anonymous().send(Server.reset.set_password(bos_code, "a-password")) succeeds

    // The role went with the invitation.
    expect joined("ann").send(Server.account.me()).role == :waiting
  })
}

test "someone who has accepted, or joined by themselves, isn't withdrawn" with scenarios {
  play(() => {
    (ann, arranger) =
      (if each(true, false) { invited("ann").0 } else { joined("ann") }, signed_in("arranger"))
    expect arranger.send(Server.people.withdraw(as_seen(arranger, "ann"))) fails e
      and e.code == "in_use"
    expect ann.send(Server.account.me()).name == "ann"
  })
}

test "if an invitation is accepted and withdrawn at the same moment, just one of those happens"
    with scenarios {
  play(() => {
    (_, code) = pending_invitation("ann")
    people = [anonymous(), signed_in("arranger")]
    race = [
      Server.reset.set_password(code, "a-password"),
      Server.people.withdraw(as_seen(people[1], "ann")),
    ]
    worked =
      simulate(only: [], () => tasks.map_index(2, i => people[i].post_call(race[i]).status() < 300))
    expect worked[0] != worked[1] and names_listed().has("ann") == worked[0]
  })
}

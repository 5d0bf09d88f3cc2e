import test_tabs { css }
import server/scenarios { TestClient, anonymous, checkpoint }
import ./account { joined, mailed_code, signed_in }
import ./main { play }
import ./people
import ./reset
import ./roles { Role }

// Returns someone whom the arranger has invited, and their account's id.
pub fn invited(name: Str, role: Role = :player) -> (TestClient, Text) {
  (arranger, since) = (signed_in("arranger"), checkpoint())
  arranger.send(Server.people.invite(name, "{name}@example.com", role))
  anonymous().send(Server.reset.set_password(mailed_code(name, since), "a-password"))
  (signed_in(name), id_of(arranger, name))
}

fn id_of(arranger: TestClient, name: Str) -> Text {
  everyone = arranger.send(Server.people.list())
  copy (everyone.first_where(it => it.email == "{name}@example.com") else panic("not listed")).id
}

test "an arranger invites another, demotes them, and disables them" with scenarios, test_tabs {
  play(() => {
    (office, since) = (signed_in("arranger").open_tab("/"), checkpoint())
    office.click("Band")
    office.type("Their name", "ann")
    office.type("Their email", "ann@example.com")
    office.type("Their role", "arranger")
    office.click("Invite")
    anonymous().send(Server.reset.set_password(mailed_code("ann", since), "a-password"))

    ann = signed_in("ann")
    expect ann.send(Server.people.list()).size == 2
    office.click("Change ann@example.com")
    office.click("Make player")
    expect ann.send(Server.people.list()) fails e and e.kind is :forbidden
    office.click("Change ann@example.com")
    office.click("Disable")
    expect ann.send(Server.people.list()) fails e and e.kind is :signed_out
  })
}

test "nobody but an arranger gives a role, invites or disables" with scenarios {
  play(() => {
    (ann, ann_id) = invited("ann", each(Role.waiting, Role.player, Role.leader))
    (_, bo_id) = invited("bo", :waiting)
    for call in [
      Server.people.invite("cy", "cy@example.com", :player),
      Server.people.set_role(ann_id, :arranger),
      Server.people.set_role(bo_id, :player),
      Server.people.set_disabled(bo_id, true),
    ] {
      expect ann.send(call) fails e and e.kind is :forbidden
    }
  })
}

test "an arranger can disable another, even the first, but not themselves" with scenarios {
  play(() => {
    ((ann, ann_id), first) = (invited("ann", :arranger), signed_in("arranger"))
    ann.send(Server.people.set_disabled(id_of(ann, "arranger"), true))
    expect first.send(Server.people.list()) fails e and e.kind is :signed_out
    expect ann.send(Server.people.set_disabled(ann_id, true)) fails e and e.kind is :forbidden
  })
}

test "newcomers wait until they're let in or turned away" with scenarios, test_tabs {
  play(() => {
    (ann, mal, _) = (joined("ann"), joined("mal"), joined("zed"))
    tab = signed_in("arranger").open_tab("/band")
    tab.click("Let ann@example.com in as leader")
    tab.click("Turn mal@example.com away")
    expect tab.texts(css(".waiting li small")) == ["zed@example.com"]
    expect tab.texts(css("tbody tr > :nth-child(3)")) == ["Section leader", "Disabled", "Arranger"]
    expect ann.send(Server.account.me()).may_rate
    expect mal.send(Server.account.me()) fails e and e.kind is :signed_out
  })
}

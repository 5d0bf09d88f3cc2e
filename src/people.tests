import test_tabs { css }
import server/scenarios { anonymous, checkpoint }
import ./main { play }
import ./people
import ./reset
import ./roles { Role }
import ./helpers/band { as_seen, invited, joined, mailed_code, send_invitation, signed_in }

test "an arranger invites another, demotes them, and disables them" with scenarios, test_tabs {
  play(() => {
    (office, since) = (signed_in("arranger").open_tab("/"), checkpoint())
    office.click("Band")
    office.type("Their name", "ann")
    office.type("Their email", "ann@example.com")
    office.type("Their role", "arranger")
    office.click("Invite")
    anonymous().send(Server.reset.set_password(mailed_code("ann", since), "a-password"))

    ann = signed_in("ann")
    expect ann.send(Server.people.list()).size == 2
    office.click("Change ann@example.com")
    office.click("Make player")
    expect ann.send(Server.people.list()) fails e and e.kind is :forbidden
    office.click("Change ann@example.com")
    office.click("Disable")
    expect ann.send(Server.people.list()) fails e and e.kind is :signed_out
  })
}

test "nobody but an arranger gives a role, invites, withdraws or disables" with scenarios {
  play(() => {
    ann = invited("ann", each(Role.waiting, Role.player, Role.leader))
    arranger = signed_in("arranger")
    _ = (invited("bo", :waiting), send_invitation(arranger, "di", :player))
    for call in [
      Server.people.withdraw(as_seen(arranger, "di")),
      Server.people.invite("cy", "cy@example.com", :player),
    ] {
      expect ann.send(call) fails e and e.kind is :forbidden
    }

    for call in [
      Server.people.set_role(as_seen(arranger, "ann"), :arranger),
      Server.people.set_role(as_seen(arranger, "bo"), :player),
      Server.people.set_disabled(as_seen(arranger, "bo"), true),
    ] {
      expect ann.send(call) fails e and e.kind is :forbidden
    }
  })
}

test "an arranger can disable another, even the first, but not disable or demote themselves"
    with scenarios {
  play(() => {
    (ann, first) = (invited("ann", :arranger), signed_in("arranger"))
    _ = ann.send(Server.people.set_disabled(as_seen(ann, "arranger"), true))
    expect first.send(Server.people.list()) fails e and e.kind is :signed_out
    expect ann.send(Server.people.set_disabled(as_seen(ann, "ann"), true)) fails e
      and e.kind is :forbidden
    expect ann.send(Server.people.set_role(as_seen(ann, "ann"), :player)) fails e
      and e.kind is :forbidden
  })
}

test "newcomers wait until they're let in or turned away" with scenarios, test_tabs {
  play(() => {
    (ann, mal, _) = (joined("ann"), joined("mal"), joined("zed"))
    tab = signed_in("arranger").open_tab("/band")
    tab.click("Let ann@example.com in as leader")
    tab.click("Turn mal@example.com away")
    expect tab.texts(css(".waiting li small")) == ["zed@example.com"]
    expect tab.texts(css("tbody tr > :nth-child(3)")) == ["Section leader", "Disabled", "Arranger"]
    expect ann.send(Server.account.me()).may_rate
    expect mal.send(Server.account.me()) fails e and e.kind is :signed_out
  })
}

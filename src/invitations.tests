// When an invitation ends, and what sending it again does.
import tasks
import test_tabs { css }
import server/members
import server/password_reset
import server/rules
import server/saved_state
import server/scenarios {
  TestClient, anonymous, checkpoint, consistently, kill, run_command, start, wait,
}
import ./account
import ./main { play, play_with_tool }
import ./people
import ./reset
import ./roles { Role }
import ./state { database }
import ./helpers/band {
  as_seen, disable, give_role, invited, is_refused_as, joined, link_works, mailed_code,
  names_listed, person_called, send_invitation, signed_in,
}

with scenarios, test_tabs

fn two_arrangers() -> (TestClient, TestClient) {
  (invited("ann", :arranger), invited("bo", :arranger))
}

fn can_sign_in(name: Str) -> Bool {
  anonymous().post_call(Server.account.sign_in("{name}@example.com", "a-password")).status() < 300
}

test "disabling an arranger ends their invitations, and nobody else's" {
  play(() => {
    (ann, bo) = two_arrangers()
    (cys_link, dis_link) =
      (send_invitation(bo, "cy", :arranger), send_invitation(bo, "di", :player))
    eds_link = send_invitation(ann, "ed", :leader)
    disable(ann, "bo")
    expect not link_works(cys_link) and not link_works(dis_link)
    expect names_listed() == ["The arranger", "ann", "bo", "ed"]
    expect link_works(eds_link) and signed_in("ed").send(Server.account.me()).role == :leader
  })
}

test "asking for a new password doesn't revive an invitation that has ended" {
  play(() => {
    (ann, bo) = two_arrangers()
    _ = (send_invitation(bo, "cy", :arranger), send_invitation(ann, "ed", :leader))
    disable(ann, "bo")

    wait(11m)  // A link is mailed at most every ten minutes.
    since = checkpoint()
    for name in ["cy", "ed"] {
      anonymous().send(Server.reset.send_link("{name}@example.com"))
    }

    expect link_works(mailed_code("ed", since))
    expect consistently(20s, () => since.outgoing_calls("MAIL cy@example.com").is_empty())
    expect not can_sign_in("cy")
  })
}

test "making the sender an arranger again brings no invitation back, and whoever accepted stays" {
  play(() => {
    (ann, bo) = two_arrangers()
    expect link_works(send_invitation(bo, "cy", :leader))
    dis_link = send_invitation(bo, "di", :leader)
    give_role(ann, "bo", :player)
    give_role(ann, "bo", :arranger)
    expect signed_in("cy").send(Server.account.me()).role == :leader
    expect not link_works(dis_link)
    expect joined("di").send(Server.account.me()).role == :waiting
  })
}

test "an invitation belongs to the arranger who last sent it" (is_anns: Bool) {
  play(() => {
    (ann, bo) = two_arrangers()
    first_link = send_invitation(if is_anns { bo } else { ann }, "cy", :leader)
    second_link = send_invitation(if is_anns { ann } else { bo }, "cy", :leader)
    disable(ann, "bo")
    expect not link_works(first_link) and link_works(second_link) == is_anns
  })
}

test "someone who accepts just as the sender is disabled is either in the band or out of it" {
  play(() => {
    (ann, bo) = two_arrangers()
    link = send_invitation(bo, "cy", :leader)
    disabling = Server.people.set_disabled(as_seen(ann, "bo"), true)
    (is_accepted, _) =
      simulate(only: [], () => tasks.all(() => link_works(link), () => ann.send(disabling)))
    expect names_listed().has("cy") == is_accepted and can_sign_in("cy") == is_accepted
  })
}

test "an invitation that's sent just as the sender is disabled doesn't outlast them" {
  play(() => {
    (ann, bo) = two_arrangers()
    inviting = Server.people.invite("cy", "cy@example.com", :arranger)
    disabling = Server.people.set_disabled(as_seen(ann, "bo"), true)
    _ = simulate(only: [], () => tasks.all(() => bo.post_call(inviting), () => ann.send(disabling)))
    expect not names_listed().has("cy")
  })
}

test "Band lists the invitations that a change ended, even if its reply is lost" (is_lost: Bool) {
  play(() => {
    (ann, bo) = two_arrangers()
    _ = (send_invitation(bo, "cy", :arranger), send_invitation(bo, "di", :player))
    _ = (
      send_invitation(ann, "ed", :leader),
      send_invitation(signed_in("arranger"), "flo", :leader),
    )
    expect link_works(send_invitation(bo, "gus", :player))

    tab = ann.open_tab("/band")
    tab.click("Change gus@example.com")
    tab.click("Disable")
    expect not tab.is_visible(css(".ended"))

    if is_lost { tab.set_network(:lost_reply(1)) }
    tab.click("Change bo@example.com")
    tab.click(each("Disable", "Make leader"))
    wait(5s)
    expect tab.is_visible("That ended 2 invitations. See the list at the top of Band.")
    expect tab.texts(css(".ended li")) == ["cy cy@example.com Arranger", "di di@example.com Player"]
    expect tab.texts(css("tbody tr > :first-child"))
      == ["ann", "bo", "ed", "flo", "gus", "The arranger"]

    // The list grows until it's cleared.
    tab.click("Change arranger@example.com")
    tab.click("Disable")
    for screen in ["Tunes", "Band"] { tab.click(screen) }
    expect tab.texts(css(".ended small")) == ["cy@example.com", "di@example.com", "flo@example.com"]
    tab.click("Clear this list")
    expect not tab.is_visible(css(".ended"))
  })
}

// Saves an invitation as releases did before they kept its sender.
pub fn invite_cy_with_no_sender() {
  with saved_state.Store = database.open(state.store_options) {
    database.change(rules.no_caller(), (_, tx) => {
      cy = password_reset.invite(edit tx, "cy@example.com", members.allowed_by_app(), database)
      members.set_role(edit tx, cy.id, Role.player.rank(), members.allowed_by_app(), database)
    })
  }
}

test "an invitation with no saved sender outlasts any arranger, until it's sent again" (
  is_sent_again: Bool,
) {
  play_with_tool(
    () => invite_cy_with_no_sender() catch e { panic("{e}") },
    () => {
      ((ann, bo), since) = (two_arrangers(), checkpoint())
      dis_link = send_invitation(bo, "di", :player)
      kill()
      _ = run_command("", program: "tool")
      start([])
      old_link = mailed_code("cy", since)
      link = if is_sent_again { send_invitation(bo, "cy", :player) } else { old_link }
      for name in ["bo", "arranger"] { disable(ann, name) }
      expect link_works(link) == not is_sent_again and not link_works(dis_link)
    },
  )
}

// ## Sending one again

test "inviting someone again in another role is refused, and changes nothing" {
  play(() => {
    (di, ed) = (invited("di", :arranger), invited("ed", :arranger))
    link = send_invitation(di, "fay", :player)
    (tab, since) = (ed.open_tab("/band"), checkpoint())
    tab.type("Their name", "Faye")
    tab.type("Their email", "FAY@example.com")
    tab.click("Invite")
    expect tab.is_visible(
      "They're already invited as a player, so nothing was sent. To change their role, use their menu."
    )
    expect consistently(20s, () => since.outgoing_calls("MAIL").is_empty())
    expect person_called(di, "fay").name == "fay"
    disable(di, "ed")
    expect link_works(link) and signed_in("fay").send(Server.account.me()).role == :player
  })
}

test "someone who has accepted, or who is disabled, can't be invited again" {
  play(() => {
    (arranger, _) = (signed_in("arranger"), invited("gus", :player))
    _ = send_invitation(arranger, "fay", :leader)
    disable(arranger, "fay")
    for name in ["gus", "fay"] {
      tab = arranger.open_tab("/band")
      tab.type("Their name", "New {name}")
      tab.type("Their email", "{name}@example.com")
      tab.type("Their role", "leader")
      tab.click("Invite")
      expect tab.is_visible("That name or email address already has an account.")
      tab.close()
    }

    tab = arranger.open_tab("/band")
    expect tab.texts(css("tbody tr > :first-child")) == ["fay", "gus", "The arranger"]
    expect tab.texts(css("tbody tr > :nth-child(3)"))
      == ["Section leader, disabled", "Player", "Arranger"]

    // Each row has a menu, apart from the arranger's own.
    expect tab.is_visible("Change fay@example.com") and tab.is_visible("Change gus@example.com")
    expect not tab.is_visible("Change arranger@example.com")
  })
}

test "an invitation is sent again in the role that the person's menu has given it" {
  play(() => {
    di = invited("di", :arranger)
    first_link = send_invitation(di, "fay", :player)
    give_role(di, "fay", :leader)
    expect is_refused_as(di, "fay", :player)
    second_link = send_invitation(di, "fay", :leader)
    expect not link_works(first_link) and link_works(second_link)
    expect signed_in("fay").send(Server.account.me()).role == :leader
  })
}

test "of two invitations for one address in different roles at the same moment, just one is sent" {
  play(() => {
    (ann, bo) = two_arrangers()
    (anns_is_refused, bos_is_refused) = simulate(
      only: [],
      () => tasks.all(
        () => is_refused_as(ann, "cy", :player),
        () => is_refused_as(bo, "cy", :leader),
      ),
    )
    expect anns_is_refused != bos_is_refused
    expect person_called(ann, "cy").role == if anns_is_refused { Role.leader } else { Role.player }
  })
}

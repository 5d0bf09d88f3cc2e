// An invitation's life. people_model.tests also mixes invitations with other comings and goings.
import random
import tasks
import test_tabs { css, in_row }
import server/rules
import server/saved_state
import server/scenarios {
  TestClient, anonymous, checkpoint, consistently, kill, run_command, start, wait,
}
import ./account
import ./main { play, play_with_tool, restart }
import ./people
import ./reset
import ./helpers/band {
  as_seen, disable, enable, give_role, invited, is_refused_as, joined, link_works, mailed_code,
  names_listed, person_called, send_invitation, signed_in,
}

with scenarios, test_tabs

fn two_arrangers() -> (TestClient, TestClient) {
  (invited("ann", :arranger), invited("bo", :arranger))
}

fn can_sign_in(name: Str) -> Bool {
  anonymous().post_call(Server.account.sign_in("{name}@example.com", "a-password")).status() < 300
}

// ## Sending one again

test "inviting someone again in another role is refused, and changes nothing" {
  play(() => {
    (di, ed) = (invited("di", :arranger), invited("ed", :arranger))
    link = send_invitation(di, "fay", :player)
    (tab, since) = (ed.open_tab("/band"), checkpoint())
    tab.type("Their name", "Faye")
    tab.type("Their email", "FAY@example.com")
    tab.click("Invite")
    expect tab.is_visible(
      "They're already invited as a player, so nothing was sent. To change their role, use their menu."
    )
    expect consistently(20s, () => since.outgoing_calls("MAIL").is_empty())
    expect person_called(di, "fay").name == "fay"
    disable(di, "ed")
    expect link_works(link) and signed_in("fay").send(Server.account.me()).role == :player
  })
}

test "someone who has accepted, or who is disabled, can't be invited again" {
  play(() => {
    (arranger, _) = (signed_in("arranger"), invited("gus", :player))
    _ = send_invitation(arranger, "fay", :leader)
    disable(arranger, "fay")
    for name in ["gus", "fay"] {
      tab = arranger.open_tab("/band")
      tab.type("Their name", "New {name}")
      tab.type("Their email", "{name}@example.com")
      tab.type("Their role", "leader")
      tab.click("Invite")
      expect tab.is_visible("That name or email address already has an account.")
      tab.close()
    }

    tab = arranger.open_tab("/band")
    expect tab.texts(css("tbody tr > :first-child")) == ["fay", "gus", "The arranger"]
    expect tab.texts(css("tbody tr > :nth-child(3)"))
      == ["Section leader, disabled", "Player", "Arranger"]

    // Each row has a menu, apart from the arranger's own.
    expect tab.is_visible("Change fay@example.com") and tab.is_visible("Change gus@example.com")
    expect not tab.is_visible("Change arranger@example.com")
  })
}

test "an invitation is sent again in the role that the person's menu has given it" {
  play(() => {
    di = invited("di", :arranger)
    first_link = send_invitation(di, "fay", :player)
    give_role(di, "fay", :leader)
    expect is_refused_as(di, "fay", :player)
    second_link = send_invitation(di, "fay", :leader)
    expect not link_works(first_link) and link_works(second_link)
    expect signed_in("fay").send(Server.account.me()).role == :leader
  })
}

test "of two invitations for one address in different roles at the same moment, just one is sent" {
  play(() => {
    (ann, bo) = two_arrangers()
    (anns_is_refused, bos_is_refused) = simulate(
      only: [],
      () => tasks.all(
        () => is_refused_as(ann, "cy", :player),
        () => is_refused_as(bo, "cy", :leader),
      ),
    )
    expect anns_is_refused != bos_is_refused
    expect person_called(ann, "cy").role == if anns_is_refused { Role.leader } else { Role.player }
  })
}

// ## Withdrawing one

test "withdrawing an invitation ends its link and frees its address, and leaves the others" {
  play(() => {
    arranger = signed_in("arranger")
    anns_code = send_invitation(arranger, "ann", :arranger)
    bos_code = send_invitation(arranger, "bo", :player)
    tab = arranger.open_tab("/band")
    tab.click("Change ann@example.com")
    tab.click("Withdraw invitation")
    expect not tab.is_visible("ann@example.com") and names_listed() == ["The arranger", "bo"]
    expect anonymous().send(Server.reset.set_password(anns_code, "a-password")) fails _
    expect anonymous().send(Server.reset.set_password(bos_code, "a-password")) succeeds

    // The role went with the invitation.
    expect joined("ann").send(Server.account.me()).role == :waiting
  })
}

test "someone who has accepted, or joined by themselves, isn't withdrawn" {
  play(() => {
    (ann, arranger) =
      (if each(true, false) { invited("ann") } else { joined("ann") }, signed_in("arranger"))
    expect arranger.send(Server.people.withdraw(as_seen(arranger, "ann"))) fails e
      and e.code == "in_use"
    expect ann.send(Server.account.me()).name == "ann"
  })
}

test "if an invitation is accepted and withdrawn at the same moment, just one of those happens" {
  play(() => {
    people = [anonymous(), signed_in("arranger")]
    code = send_invitation(people[1], "ann", :player)
    race = [
      Server.reset.set_password(code, "a-password"),
      Server.people.withdraw(as_seen(people[1], "ann")),
    ]
    worked =
      simulate(only: [], () => tasks.map_index(2, i => people[i].post_call(race[i]).status() < 300))
    expect worked[0] != worked[1] and names_listed().has("ann") == worked[0]
  })
}

// ## When its sender is no longer an arranger

test "disabling an arranger ends their invitations, and nobody else's" {
  play(() => {
    (ann, bo) = two_arrangers()
    (cys_link, dis_link) =
      (send_invitation(bo, "cy", :arranger), send_invitation(bo, "di", :player))
    eds_link = send_invitation(ann, "ed", :leader)
    disable(ann, "bo")
    expect not link_works(cys_link) and not link_works(dis_link)
    expect names_listed() == ["The arranger", "ann", "bo", "ed"]
    expect link_works(eds_link) and signed_in("ed").send(Server.account.me()).role == :leader
  })
}

test "asking for a new password doesn't revive an invitation that has ended" {
  play(() => {
    (ann, bo) = two_arrangers()
    _ = (send_invitation(bo, "cy", :arranger), send_invitation(ann, "ed", :leader))
    disable(ann, "bo")

    wait(11m)  // A link is mailed at most every ten minutes.
    since = checkpoint()
    for name in ["cy", "ed"] {
      anonymous().send(Server.reset.send_link("{name}@example.com"))
    }

    expect link_works(mailed_code("ed", since))
    expect consistently(20s, () => since.outgoing_calls("MAIL cy@example.com").is_empty())
    expect not can_sign_in("cy")
  })
}

test "making the sender an arranger again brings no invitation back, and whoever accepted stays" {
  play(() => {
    (ann, bo) = two_arrangers()
    expect link_works(send_invitation(bo, "cy", :leader))
    dis_link = send_invitation(bo, "di", :leader)
    give_role(ann, "bo", :player)
    give_role(ann, "bo", :arranger)
    expect signed_in("cy").send(Server.account.me()).role == :leader
    expect not link_works(dis_link)
    expect joined("di").send(Server.account.me()).role == :waiting
  })
}

test "an invitation belongs to the arranger who last sent it" (is_anns: Bool) {
  play(() => {
    (ann, bo) = two_arrangers()
    first_link = send_invitation(if is_anns { bo } else { ann }, "cy", :leader)
    second_link = send_invitation(if is_anns { ann } else { bo }, "cy", :leader)
    disable(ann, "bo")
    expect not link_works(first_link) and link_works(second_link) == is_anns
  })
}

test "someone who accepts just as the sender is disabled is either in the band or out of it" {
  play(() => {
    (ann, bo) = two_arrangers()
    link = send_invitation(bo, "cy", :leader)
    disabling = Server.people.set_disabled(as_seen(ann, "bo"), true)
    (is_accepted, _) =
      simulate(only: [], () => tasks.all(() => link_works(link), () => ann.send(disabling)))
    expect names_listed().has("cy") == is_accepted and can_sign_in("cy") == is_accepted
  })
}

test "an invitation that's sent just as the sender is disabled doesn't outlast them" {
  play(() => {
    (ann, bo) = two_arrangers()
    inviting = Server.people.invite("cy", "cy@example.com", :arranger)
    disabling = Server.people.set_disabled(as_seen(ann, "bo"), true)
    _ = simulate(only: [], () => tasks.all(() => bo.post_call(inviting), () => ann.send(disabling)))
    expect not names_listed().has("cy")
  })
}

test "Band lists the invitations that a change ended, even if its reply is lost" (is_lost: Bool) {
  play(() => {
    (ann, bo) = two_arrangers()
    _ = (send_invitation(bo, "cy", :arranger), send_invitation(bo, "di", :player))
    _ = (
      send_invitation(ann, "ed", :leader),
      send_invitation(signed_in("arranger"), "flo", :leader),
    )
    expect link_works(send_invitation(bo, "gus", :player))

    tab = ann.open_tab("/band")
    tab.click("Change gus@example.com")
    tab.click("Disable")
    expect not tab.is_visible(css(".ended"))

    if is_lost { tab.set_network(:lost_reply(1)) }
    tab.click("Change bo@example.com")
    tab.click(each("Disable", "Make leader"))
    wait(5s)
    expect tab.is_visible("That ended 2 invitations. See the list at the top of Band.")
    expect tab.texts(css(".ended li")) == ["cy cy@example.com Arranger", "di di@example.com Player"]
    expect tab.texts(css("tbody tr > :first-child"))
      == ["ann", "bo", "ed", "flo", "gus", "The arranger"]

    // The list grows until it's cleared.
    tab.click("Change arranger@example.com")
    tab.click("Disable")
    for screen in ["Tunes", "Band"] { tab.click(screen) }
    expect tab.texts(css(".ended small")) == ["cy@example.com", "di@example.com", "flo@example.com"]
    tab.click("Clear this list")
    expect not tab.is_visible(css(".ended"))
  })
}

// ## When its link is dead

const day = 24h
const open = "Section leader, invited"
const marked = "Section leader, invitation needs sending again"

// What Band says of their role.
fn shown(arranger: TestClient, name: Str) -> Text {
  tab = arranger.open_tab("/band")
  role = tab.texts(in_row("{name}@example.com", css("td:nth-child(3)"))).join("")
  tab.close()
  role
}

test "an invitation is marked after a week, until it's sent again" {
  play(() => {
    di = invited("di", :arranger)
    _ = send_invitation(di, "fay", :leader)
    expect link_works(send_invitation(di, "gus", :leader))
    wait(day * 6)
    expect shown(di, "fay") == open and shown(di, "gus") == "Section leader"
    wait(day * 2)
    expect shown(di, "fay") == marked and shown(di, "gus") == "Section leader"
    restart()
    expect is_refused_as(di, "fay", :player)
    expect shown(di, "fay") == marked and shown(di, "gus") == "Section leader"

    link = send_invitation(di, "fay", :leader)
    expect shown(di, "fay") == open
    wait(day * 6)
    expect shown(di, "fay") == open and link_works(link)
  })
}

test "an invitation is marked once they've been disabled and enabled, unless they've accepted" {
  play(() => {
    di = invited("di", :arranger)
    link = send_invitation(di, "fay", :leader)
    disable(di, "fay")
    enable(di, "fay")
    expect shown(di, "fay") == marked and not link_works(link)

    new_link = send_invitation(di, "fay", :leader)
    expect shown(di, "fay") == open and link_works(new_link)
    disable(di, "fay")
    enable(di, "fay")
    expect shown(di, "fay") == "Section leader"
  })
}

type Event =
  | days_pass
  | send_again
  | refused_again
  | shut_out
  | enable
  | new_role
  | new_link
  | restart

fn bring_about(arranger: TestClient, event: Event) {
  match event {
    :days_pass => wait(day * 4)
    :send_again => _ = send_invitation(arranger, "fay", :leader)
    :refused_again => expect is_refused_as(arranger, "fay", :player)
    :shut_out => {
      disable(arranger, "fay")
      enable(arranger, "fay")
    }
    :enable => enable(arranger, "fay")
    :new_role => for role in [Role.player, Role.leader] { give_role(arranger, "fay", role) }
    :new_link => anonymous().send(Server.reset.send_link("fay@example.com"))
    :restart => restart()
  }

  wait(11m)  // A link is mailed at most every ten minutes.
}

// This has no rule of its own for when a link dies, but tries the link.
test "Band marks an invitation exactly when its newest link doesn't work" (seed: u32) {
  set_time_limit(2m)
  play(() => {
    (arranger, since) = (signed_in("arranger"), checkpoint())
    _ = send_invitation(arranger, "fay", :leader)
    var rng = random.new(seed)
    events = [Event.days_pass, Event.days_pass][..] + Event.all
    for _ in 0..6 { bring_about(arranger, events[rng.below(events.size)]) }
    role = shown(arranger, "fay")
    expect role == if link_works(mailed_code("fay", since)) { open } else { marked }
    expect role == marked or shown(arranger, "fay") == "Section leader"
  })
}

test "the mark comes as the link dies, on a screen that's already open" (is_over: Bool) {
  play(() => {
    arranger = signed_in("arranger")
    link = send_invitation(arranger, "fay", :leader)
    wait(day * 7 - 2m)
    tab = arranger.open_tab("/band")
    wait(if is_over { 3m } else { 1m })
    expect tab.is_visible(if is_over { marked } else { open }) and link_works(link) == not is_over
  })
}

test "someone who is disabled is only shown as that, since they can't be invited again yet" {
  play(() => {
    arranger = signed_in("arranger")
    _ = send_invitation(arranger, "fay", :leader)
    disable(arranger, "fay")
    wait(day * 8)
    expect shown(arranger, "fay") == "Section leader, disabled"
  })
}

// ## One from an older release

// Saves an invitation as releases did before they kept its sender.
fn invite_cy_with_no_sender() {
  with saved_state.Store = database.open(state.store_options) {
    database.change(rules.no_caller(), (_, tx) => {
      cy = password_reset.invite(edit tx, "cy@example.com", members.allowed_by_app(), database)
      members.set_role(edit tx, cy.id, Role.player.rank(), members.allowed_by_app(), database)
    })
  }
}

// A scene that can call `add_old_invitation`.
fn play_with_old_release(scene: fn()) {
  play_with_tool(() => invite_cy_with_no_sender() catch e { panic("{e}") }, scene)
}

fn add_old_invitation() {
  kill()
  _ = run_command("", program: "tool")
  start([])
}

test "an invitation with no saved sender outlasts any arranger, until it's sent again" (
  is_sent_again: Bool,
) {
  play_with_old_release(() => {
    ((ann, bo), since) = (two_arrangers(), checkpoint())
    dis_link = send_invitation(bo, "di", :player)
    add_old_invitation()
    old_link = mailed_code("cy", since)
    link = if is_sent_again { send_invitation(bo, "cy", :player) } else { old_link }
    for name in ["bo", "arranger"] { disable(ann, name) }
    expect link_works(link) == not is_sent_again and not link_works(dis_link)
  })
}

test "an invitation from before times were saved is only marked once more is known" (
  is_sent_again: Bool,
) {
  play_with_old_release(() => {
    arranger = signed_in("arranger")
    add_old_invitation()
    wait(day * 8)
    expect shown(arranger, "cy") == "Player, invited"
    if is_sent_again {
      _ = send_invitation(arranger, "cy", :player)
      wait(day * 8)
    } else {
      disable(arranger, "cy")
      enable(arranger, "cy")
    }

    expect shown(arranger, "cy") == "Player, invitation needs sending again"
  })
}

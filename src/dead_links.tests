// Band marks an invitation whose link no longer works.
import random
import test_tabs { css, in_row }
import server/scenarios { TestClient, anonymous, checkpoint, kill, run_command, start, wait }
import ./invitations { invite_cy_with_no_sender }
import ./main { play, play_with_tool, restart }
import ./reset
import ./roles { Role }
import ./helpers/band {
  disable, enable, give_role, invited, is_refused_as, link_works, mailed_code, send_invitation,
  signed_in,
}

with scenarios, test_tabs

const day = 24h
const open = "Section leader, invited"
const marked = "Section leader, invitation needs sending again"

// What Band says of their role.
fn shown(arranger: TestClient, name: Str) -> Text {
  tab = arranger.open_tab("/band")
  role = tab.texts(in_row("{name}@example.com", css("td:nth-child(3)"))).join("")
  tab.close()
  role
}

test "an invitation is marked after a week, until it's sent again" {
  play(() => {
    di = invited("di", :arranger)
    _ = send_invitation(di, "fay", :leader)
    expect link_works(send_invitation(di, "gus", :leader))
    wait(day * 6)
    expect shown(di, "fay") == open and shown(di, "gus") == "Section leader"
    wait(day * 2)
    expect shown(di, "fay") == marked and shown(di, "gus") == "Section leader"
    restart()
    expect is_refused_as(di, "fay", :player)
    expect shown(di, "fay") == marked and shown(di, "gus") == "Section leader"

    link = send_invitation(di, "fay", :leader)
    expect shown(di, "fay") == open
    wait(day * 6)
    expect shown(di, "fay") == open and link_works(link)
  })
}

test "an invitation is marked once they've been disabled and enabled, unless they've accepted" {
  play(() => {
    di = invited("di", :arranger)
    link = send_invitation(di, "fay", :leader)
    disable(di, "fay")
    enable(di, "fay")
    expect shown(di, "fay") == marked and not link_works(link)

    new_link = send_invitation(di, "fay", :leader)
    expect shown(di, "fay") == open and link_works(new_link)
    disable(di, "fay")
    enable(di, "fay")
    expect shown(di, "fay") == "Section leader"
  })
}

// ## Whatever has happened

type Event =
  | days_pass
  | send_again
  | refused_again
  | shut_out
  | enable
  | new_role
  | new_link
  | restart

fn bring_about(arranger: TestClient, event: Event) {
  match event {
    :days_pass => wait(day * 4)
    :send_again => _ = send_invitation(arranger, "fay", :leader)
    :refused_again => expect is_refused_as(arranger, "fay", :player)
    :shut_out => {
      disable(arranger, "fay")
      enable(arranger, "fay")
    }
    :enable => enable(arranger, "fay")
    :new_role => for role in [Role.player, Role.leader] { give_role(arranger, "fay", role) }
    :new_link => anonymous().send(Server.reset.send_link("fay@example.com"))
    :restart => restart()
  }

  wait(11m)  // A link is mailed at most every ten minutes.
}

// This has no rule of its own for when a link dies, but tries the link.
test "Band marks an invitation exactly when its newest link doesn't work" (seed: u32) {
  set_time_limit(2m)
  play(() => {
    (arranger, since) = (signed_in("arranger"), checkpoint())
    _ = send_invitation(arranger, "fay", :leader)
    var rng = random.new(seed)
    events = [Event.days_pass, Event.days_pass][..] + Event.all
    for _ in 0..6 { bring_about(arranger, events[rng.below(events.size)]) }
    role = shown(arranger, "fay")
    expect role == if link_works(mailed_code("fay", since)) { open } else { marked }
    expect role == marked or shown(arranger, "fay") == "Section leader"
  })
}

test "the mark comes as the link dies, on a screen that's already open" (is_over: Bool) {
  play(() => {
    arranger = signed_in("arranger")
    link = send_invitation(arranger, "fay", :leader)
    wait(day * 7 - 2m)
    tab = arranger.open_tab("/band")
    wait(if is_over { 3m } else { 1m })
    expect tab.is_visible(if is_over { marked } else { open }) and link_works(link) == not is_over
  })
}

test "someone who is disabled is only shown as that, since they can't be invited again yet" {
  play(() => {
    arranger = signed_in("arranger")
    _ = send_invitation(arranger, "fay", :leader)
    disable(arranger, "fay")
    wait(day * 8)
    expect shown(arranger, "fay") == "Section leader, disabled"
  })
}

test "an invitation from before times were saved is only marked once more is known" (
  is_sent_again: Bool,
) {
  play_with_tool(
    () => invite_cy_with_no_sender() catch e { panic("{e}") },
    () => {
      arranger = signed_in("arranger")
      kill()
      _ = run_command("", program: "tool")
      start([])
      wait(day * 8)
      expect shown(arranger, "cy") == "Player, invited"
      if is_sent_again {
        _ = send_invitation(arranger, "cy", :player)
        wait(day * 8)
      } else {
        disable(arranger, "cy")
        enable(arranger, "cy")
      }

      expect shown(arranger, "cy") == "Player, invitation needs sending again"
    },
  )
}

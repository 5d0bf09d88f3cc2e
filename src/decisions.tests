// Two arrangers have Band open, and decide about the same people.
import calls { Edit }
import tasks
import test_tabs { BrowserTab, css }
import server/scenarios { TestClient, wait }
import ./account
import ./main { play }
import ./people
import ./roles { Role }
import ./helpers/band {
  as_seen, disable, enable, give_role, invited, joined, link_works, person_called, send_invitation,
  signed_in,
}
import ./helpers/rehearsal { Rehearsal }

with scenarios, test_tabs

const changed = "That person's role, or whether they're disabled, has changed since you saw it. Nothing was saved. Check the list, and decide again."

// Band as it is now, on a screen that hears of no change until it's reconnected.
fn old_screen(arranger: TestClient) -> BrowserTab {
  tab = arranger.open_tab("/band")
  tab.set_network(:offline)
  tab
}

// What was pressed meanwhile now reaches the server.
fn reconnect(tab: BrowserTab) {
  tab.set_network(:ok)
  wait(3s)
}

test "a late \"Turn away\" doesn't disable someone who has just been let in" {
  play(() => {
    (band, wes) = (Rehearsal(["Intro: Bells"]), joined("wes"))
    tab = old_screen(invited("bo", :arranger))
    give_role(band.arranger, "wes", :leader)
    tab.click("Turn wes@example.com away")
    reconnect(tab)
    expect not person_called(band.arranger, "wes").is_disabled
    band.rate(wes, ["Bells: 4"])
    expect tab.is_visible(changed)
    expect tab.texts(css("tbody tr > :nth-child(3)")) == ["Arranger", "Arranger", "Section leader"]

    tab.click("Change wes@example.com")
    tab.click("Disable")
    expect person_called(band.arranger, "wes").is_disabled
  })
}

test "a late \"Let in\" gives no role to someone who has just been turned away" {
  play(() => {
    (ann, _) = (signed_in("arranger"), joined("wes"))
    tab = old_screen(invited("bo", :arranger))
    disable(ann, "wes")
    tab.click("Let wes@example.com in as leader")
    reconnect(tab)
    enable(ann, "wes")
    expect person_called(ann, "wes").is_waiting
  })
}

test "a new name, or a change to someone else, refuses nothing" (is_following: Bool) {
  play(() => {
    (wes, _, bo) = (joined("wes"), joined("zed"), invited("bo", :arranger))
    tab = if is_following { bo.open_tab("/band") } else { old_screen(bo) }
    _ = wes.send(Server.account.rename(Edit.of("wes", "Wesley")))
    give_role(signed_in("arranger"), "zed", :player)
    wait(5s)
    expect tab.count(css(".waiting li")) == if is_following { 1 } else { 2 }
    tab.click("Let wes@example.com in as player")
    reconnect(tab)
    expect wes.send(Server.account.me()).role == :player
  })
}

test "a refused decision ends no invitation, and the arranger can then decide again" {
  play(() => {
    (ann, bo, cy) = (signed_in("arranger"), invited("bo", :arranger), invited("cy", :leader))
    (tab, button) = (old_screen(bo), each("Make player", "Disable"))
    give_role(ann, "cy", :arranger)
    link = send_invitation(cy, "di", :player)
    tab.click("Change cy@example.com")
    tab.click(button)
    reconnect(tab)
    expect tab.is_visible(changed) and place_of(ann, "cy") == (Role.arranger, false)
    expect person_called(ann, "di").is_invited

    tab.click("Change cy@example.com")
    tab.click(button)
    expect not tab.is_visible(changed) and not link_works(link)
  })
}

test "a screen that has followed a change shows it, and stops the next press once" {
  play(() => {
    (ann, bo, _) = (signed_in("arranger"), invited("bo", :arranger), invited("cy"))
    disable(ann, "cy")
    tab = bo.open_tab("/band")
    give_role(ann, "cy", :arranger)
    wait(5s)
    expect tab.is_visible("Arranger, disabled")
    for is_still_disabled in [true, false] {
      tab.click("Change cy@example.com")
      tab.click("Enable")
      expect person_called(ann, "cy").is_disabled == is_still_disabled
    }
  })
}

test "a decision about someone whose invitation has ended is refused" {
  play(() => {
    (ann, bo) = (signed_in("arranger"), invited("bo", :arranger))
    _ = send_invitation(bo, "cy", :player)
    seen = as_seen(ann, "cy")
    disable(ann, "bo")
    _ = joined("cy")
    expect ann.send(Server.people.set_role(seen, :arranger)) fails e and e.kind is :not_found
  })
}

test "of two decisions about one person at the same moment, just one takes effect" {
  play(() => {
    (arrangers, _) = ([signed_in("arranger"), invited("bo", :arranger)], joined("wes"))
    seen = as_seen(arrangers[0], "wes")
    race = [Server.people.set_role(seen, :leader), Server.people.set_disabled(seen, true)]
    worked = simulate(
      only: [],
      () => tasks.map_index(2, i => arrangers[i].post_call(race[i]).status() < 300),
    )
    expect worked[0] != worked[1]
    expect place_of(arrangers[0], "wes")
      == if worked[0] { (Role.leader, false) } else { (Role.waiting, true) }
  })
}

// ## Every button, after every change

// A role, and whether they're disabled.
type Place = (Role, Bool)

fn place_of(arranger: TestClient, name: Str) -> Place? {
  person = try arranger.send(Server.people.list()).first_where(it => it.name == name)
  (person.role, person.is_disabled)
}

// Wes is only invited, so that he can be withdrawn too.
fn put_wes(arranger: TestClient, place: Place) {
  if place_of(arranger, "wes") is none { _ = send_invitation(arranger, "wes", place.0) }
  give_role(arranger, "wes", place.0)
  if place.1 { disable(arranger, "wes") } else { enable(arranger, "wes") }
}

// What Band offers for Wes, each with where it should leave him.
fn choices(shown: Place) -> List<(Text, Place?)> {
  (role, is_disabled) = shown
  if role is :waiting and not is_disabled {
    return [
      ("Let wes@example.com in as player", (:player, false)),
      ("Let wes@example.com in as leader", (:leader, false)),
      ("Turn wes@example.com away", (:waiting, true)),
    ]
  }

  var found: List<(Text, Place?)> = [
    (if is_disabled { "Enable" } else { "Disable" }, (role, not is_disabled)),
    ("Withdraw invitation", none),
  ]

  for other in [Role.player, Role.leader, Role.arranger].filter(it => it != role) {
    found.push(("Make {other.name}", (other, is_disabled)))
  }

  found
}

test "a decision takes effect exactly when the person is as its screen showed them" {
  set_time_limit(5m)
  play(() => {
    shown: Place = (each(Role.waiting, Role.player, Role.leader, Role.arranger), each(false, true))
    (ann, bo) = (signed_in("arranger"), invited("bo", :arranger))
    for now in Role.all.flat_map(role => [(role, false), (role, true)]) {
      for (button, outcome) in choices(shown) {
        put_wes(ann, shown)
        tab = old_screen(bo)
        put_wes(ann, now)
        if not tab.is_visible(button) { tab.click("Change wes@example.com") }
        tab.click(button)
        reconnect(tab)
        expect place_of(ann, "wes") == if now == shown { outcome } else { now }
        expect tab.is_visible(changed) == (now != shown)
        tab.close()
      }
    }
  })
}

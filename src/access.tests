import calls { Edit, Seen }
import server/access_test { Customer }
import server/request_search
import server/scenarios { TestClient, anonymous }
import server/two_worlds
import ./arranging
import ./main { play }
import ./people { Status }
import ./ratings
import ./roles { Role }
import ./helpers/band {
  as_seen, disable, enable, give_role, invited, joined, person_called, send_invitation, signed_in,
}
import ./helpers/rehearsal { Rehearsal, typed }

// This finds each export by itself, and fails if a role can use one that isn't listed for it below.
// The whole band works on the same tunes, so no route keeps its members apart.
test "each role is refused the routes that aren't for it" with scenarios {
  set_time_limit(5m)
  access_test.run(play, set_up_users, [:shared("/*")])
}

test "no request breaks a rule or gets a 500" (seed: request_search.Seed) with scenarios {
  set_time_limit(5m)
  request_search.run(play, seed, set_up_users)
}

// Each test below plays a scene twice, changing only a secret, and fails if any route then sends an
// outsider something different.
test "only an arranger can tell what a member's email address is" with scenarios {
  set_time_limit(5m)
  two_worlds.run(play, worlds => {
    (arranger, bo) = (signed_in("arranger"), invited("bo", :leader))
    _ = worlds.secretly_either(
      owner: arranger,
      outsiders: [bo, anonymous()],
      () => arranger.post_call(Server.people.invite("Ann", "ann@example.com", :player)),
      () => arranger.post_call(Server.people.invite("Ann", "amy@example.com", :player)),
    )

    // The test can't make up these calls by itself.
    band = Rehearsal(["Intro: Bells"])
    band.rate(bo, ["Bells: 4"])
    _ = bo.send(Server.ratings.remark(band.subject("Bells"), Edit.of("", "Sweet.")))
    bells = band.version("Bells").id
    renaming = Server.arranging.rename_section(
      band.tune_id,
      band.section("Intro").id,
      Edit.of("Intro", "Start"),
    )
    for outsider in [copy bo, anonymous()] {
      expect outsider.send(renaming) fails _
      expect outsider.send(
        Server.arranging.rename_version(bells, Edit.of("Bells", "Chimes"))
      ) fails _
      try_to_decide(outsider, as_seen(arranger, "bo"))
    }
  })
}

test "nobody outside the band can tell how a tune is rated, or that there is one" with scenarios {
  set_time_limit(5m)
  two_worlds.run(play, worlds => {
    (band, ann, rival) = (Rehearsal(["Intro: Bells"]), invited("ann", :leader), joined("rival"))
    rating = Server.ratings.rate(Seen.of(band.subject("Bells")), 5)
    _ = worlds.secretly(owner: band.arranger, outsiders: [rival, anonymous()], () => {
      ann.send(rating)
      band.arranger.post_call(Server.arranging.add_tune("Pan in A Minor"))
    })

    expect rival.send(rating) fails e and e.kind is :forbidden
    for outsider in [copy rival, anonymous()] {
      try_to_decide(outsider, as_seen(band.arranger, "ann"))
    }
  })
}

test "no player or other leader can tell what a remark says" with scenarios {
  set_time_limit(5m)
  two_worlds.run(play, worlds => {
    (band, ann) = (Rehearsal(["Intro: Bells"]), invited("ann", :leader))
    (bells, bo, cy) = (band.subject("Bells"), invited("bo", :leader), invited("cy"))
    band.rate(ann, ["Bells: 2"])
    _ = worlds.secretly_either(
      owner: ann,
      outsiders: [copy bo, copy cy],
      () => ann.post_call(Server.ratings.remark(bells, Edit.of("", "The basses drag."))),
      () => ann.post_call(Server.ratings.remark(bells, Edit.of("", "The tenors rush."))),
    )

    band.rate(bo, ["Bells: 4"])

    // The test can't make up these calls by itself.
    (minute, untimed, intro) = (typed("1:00"), typed(""), band.section("Intro").id)
    for outsider in [copy bo, copy cy] {
      expect outsider.send(
        Server.arranging.set_limit(band.tune_id, Edit.of(untimed, minute))
      ) fails _
      expect outsider.send(
        Server.arranging.set_length(bells.first, Edit.of(untimed, minute))
      ) fails _
      expect outsider.send(
        Server.arranging.rewrite_version(Seen.of(band.version("Bells")), "", minute)
      ) fails _
      for renaming in [
        Server.arranging.rename_tune(band.tune_id, Edit.of("Savannah Grass", "Mine")),
        Server.arranging.rename_section(band.tune_id, intro, Edit.of("Intro", "Start")),
        Server.arranging.rename_version(bells.first.id, Edit.of("Bells", "Chimes")),
      ] {
        expect outsider.send(renaming) fails _
      }
    }
  })
}

fn try_to_decide(outsider: TestClient, seen: Seen<Status>) {
  expect outsider.send(Server.people.set_role(seen, :player)) fails _
  expect outsider.send(Server.people.set_disabled(seen, true)) fails _
  expect outsider.send(Server.people.withdraw(seen)) fails _
}

// What a role may use comes after `except`, so that a route that's added later is refused too.
const not_for_waiting = """
  /_calls/* except /_calls/account/* /_calls/reset/* /_calls/session /_calls/sign_out
  /_calls/tunes/list
  """
const not_for_players = not_for_waiting + " /_calls/standings/*"
const not_for_leaders = not_for_players + " /_calls/ratings/*"

fn set_up_users(name: Str) -> Customer {
  (arranger, waiting, signed_out) = (signed_in("arranger"), joined(name), joined("old-{name}"))
  expect signed_out.post("/_calls/sign_out", "").status() == 204
  (leader, player) = (invited("leader-{name}", :leader), invited("player-{name}", :player))
  band = Rehearsal(["Intro: Bells, Rumble", "Verse: Plain"], name: "{name}'s tune")
  band.rate(leader, ["Bells: 4", "Bells → Plain: 3"])
  listed = band.run_through(["Bells", "Bells → Plain", "Plain"])
  _ = leader.send(Server.ratings.rate_run_through(listed, 5))
  _ = leader.send(Server.ratings.remark(band.subject("Bells"), Edit.of("", "{name}'s remark")))
  change_and_remove(Rehearsal(["Intro: Bells, Rumble"], name: "{name}'s old tune"), leader)
  decide_about(arranger, "old-{name}")
  Customer {
    people: [copy leader, copy player, copy waiting],
    staff: [arranger],
    staff_only: ["/_calls/people/*", "/_calls/arranging/*"],
    refused: [
      (signed_out, "/_calls/account/me /_calls/tunes/*"),
      (waiting, not_for_waiting),
      (player, not_for_players),
      (leader, not_for_leaders),
    ],
  }
}

// The tests can't make up these calls by themselves, but they vary those that they've seen work.
fn change_and_remove(band: Rehearsal, leader: TestClient) {
  (arranger, tune, intro) = (band.arranger, band.tune_id, band.section("Intro").id)
  band.rate(leader, ["Bells: 2", "Rumble: 5"])
  _ = arranger.send(Server.arranging.rename_section(tune, intro, Edit.of("Intro", "Start")))
  _ = arranger.send(Server.arranging.rename_tune(tune, Edit.of(band.outline().name, "Dropped")))
  band.set_limit("8:00")
  band.time(["Bells: 1:00"])
  bells = band.version("Bells").id
  _ = arranger.send(Server.arranging.rename_version(bells, Edit.of("Bells", "Chimes")))
  arranger.send(Server.arranging.remove_version(Seen.of(band.version("Chimes"))))
  arranger.send(Server.arranging.remove_section(tune, Seen.of(band.section("Start"))))
  arranger.send(Server.arranging.remove_tune(Seen.of(band.outline())))
}

fn decide_about(arranger: TestClient, name: Str) {
  // These leave them as they were, so that the tests can send each call again.
  was = person_called(arranger, name).role
  for role in Role.all[..] + [was] { give_role(arranger, name, role) }
  disable(arranger, name)
  enable(arranger, name)

  _ = send_invitation(arranger, "friend-of-{name}", :player)
  arranger.send(Server.people.withdraw(as_seen(arranger, "friend-of-{name}")))
}

import calls { Edit }
import server/access_test { Customer }
import server/scenarios { anonymous }
import server/two_worlds
import ./account { joined, signed_in }
import ./main { play }
import ./people { invited }
import ./rehearsal { Rehearsal }
import ./arranging
import ./ratings

// This finds each export by itself, and fails if a role can use one that isn't listed for it below.
// The whole band works on the same tunes, so no route keeps its members apart.
test "each role is refused the routes that aren't for it" with scenarios {
  set_time_limit(5m)
  access_test.run(play, set_up_users, [:shared("/*")])
}

// Each test below plays a scene twice, changing only a secret, and fails if any route then sends an
// outsider something different.
test "only an arranger can tell what a member's email address is" with scenarios {
  set_time_limit(5m)
  two_worlds.run(play, worlds => {
    (arranger, (bo, _)) = (signed_in("arranger"), invited("bo", :leader))
    _ = worlds.secretly_either(
      owner: arranger,
      outsiders: [bo, anonymous()],
      () => arranger.post_call(Server.people.invite("Ann", "ann@example.com", :player)),
      () => arranger.post_call(Server.people.invite("Ann", "amy@example.com", :player)),
    )
  })
}

test "nobody outside the band can tell that it has a tune" with scenarios {
  set_time_limit(5m)
  two_worlds.run(play, worlds => {
    arranger = signed_in("arranger")
    _ = worlds.secretly(
      owner: arranger,
      outsiders: [joined("rival"), anonymous()],
      () => arranger.post_call(Server.arranging.add_tune("Savannah Grass")),
    )
  })
}

// What a role may use comes after `except`, so that a route that's added later is refused too.
const not_for_waiting = """
  /_calls/* except /_calls/account/* /_calls/reset/* /_calls/session /_calls/sign_out
  /_calls/tunes/list
  """
const not_for_players = not_for_waiting
const not_for_leaders = not_for_players + " /_calls/ratings/*"

fn set_up_users(name: Str) -> Customer {
  (arranger, waiting, signed_out) = (signed_in("arranger"), joined(name), joined("old-{name}"))
  expect signed_out.post("/_calls/sign_out", "").status() == 204
  (leader, player) = (invited("leader-{name}", :leader).0, invited("player-{name}", :player).0)
  band = Rehearsal(["Intro: Bells, Rumble", "Verse: Plain"], name: "{name}'s tune")
  band.rate(leader, ["Bells: 4", "Bells → Plain: 3"])
  _ = leader.send(Server.ratings.remark(band.subject("Bells"), Edit.of("", "{name}'s remark")))
  Customer {
    people: [copy leader, copy player, copy waiting],
    staff: [arranger],
    staff_only: ["/_calls/people/*", "/_calls/arranging/*"],
    refused: [
      (signed_out, "/_calls/account/me /_calls/tunes/*"),
      (waiting, not_for_waiting),
      (player, not_for_players),
      (leader, not_for_leaders),
    ],
  }
}

// Rating a whole run-through at once. These start from `timed_example`, which Ann has rated.
import calls { Edit, Seen }
import tasks
import server/scenarios
import ../share/scores { Stars }
import ./arranging
import ./main { play }
import ./ratings
import ./roles { Role }
import ./helpers/band { invited, leader, signed_in }
import ./helpers/examples { Upset, longest_tune, strongest_way, timed_example, upset_the_ending }
import ./helpers/rehearsal { own_stars, scores_of }

with scenarios

test "nobody but a section leader rates a run-through, even an empty one" {
  play(() => {
    band = timed_example()
    bo = invited("bo", each(Role.waiting, Role.player, Role.arranger))
    for listed in [band.run_through(strongest_way), band.run_through([])] {
      expect bo.send(Server.ratings.rate_run_through(listed, 5)) fails e and e.kind is :forbidden
    }
  })
}

test "a run-through that's saved again rates nothing, and what's listed twice counts once" {
  play(() => {
    (band, bo) = (timed_example(), leader("bo"))
    listed = band.run_through(strongest_way + strongest_way)
    expect bo.send(Server.ratings.rate_run_through(listed, 4)) == 5
    expect bo.send(Server.ratings.rate_run_through(listed, 1)) == 0
    expect own_stars(band, bo) == [4, 4, 4, 4, 4]
  })
}

test "nothing is rated if the arranger has changed part of the way" {
  play(() => {
    (band, bo) = (timed_example(), leader("bo"))
    saving = Server.ratings.rate_run_through(band.run_through(strongest_way), 4)
    (upset, reason) = each(
      (Upset.rewrite, "Roll has been rewritten"),
      (Upset.removal, "has been removed"),
      (Upset.move, "no join to rate"),
    )

    upset_the_ending(band, upset)
    before = scores_of(band)
    expect bo.send(saving) fails e and e.message.contains(reason)
    expect scores_of(band) == before
  })
}

test "a new name, length or limit, or a change outside the way, refuses nothing" {
  play(() => {
    (band, bo) = (timed_example(), leader("bo"))
    saving = Server.ratings.rate_run_through(band.run_through(strongest_way), 4)
    runs = band.version("Runs").id
    _ = band.arranger.send(Server.arranging.rename_version(runs, Edit.of("Runs", "Scales")))
    _ = band.arranger.send(Server.arranging.add_section(band.tune_id, "Coda"))
    band.time(["Roll: 3:30"])
    band.set_limit("1:00")
    band.rewrite("Plain")
    expect bo.send(saving) == 5
  })
}

test "whatever the order, a leader's own tap stands, and two of their devices don't both rate" {
  play(() => {
    (band, bo, cy) = (timed_example(), leader("bo"), leader("cy"))
    (listed, runs) = (band.run_through(strongest_way), Seen.of(band.subject("Runs")))
    (people, given) = ([copy bo, signed_in("bo"), copy cy], [Stars(2), 3, 4])
    (counts, _) = simulate(
      only: [],
      () => tasks.all(
        () => tasks.map_index(3, i => {
          people[i].send(Server.ratings.rate_run_through(listed, given[i]))
        }),
        () => bo.send(Server.ratings.rate(runs, 1)),
      ),
    )

    expect (counts[0], counts[1]) is (4 | 5, 0) | (0, 4 | 5)
    stars = if counts[0] > 0 { 2 } else { 3 }
    expect own_stars(band, bo) == [stars, stars, 1, stars, stars]
    expect counts[2] == 5 and own_stars(band, cy) == [4, 4, 4, 4, 4]
  })
}

test "a run-through that races a rewrite rates all of the old way or none, and never the new take" {
  play(() => {
    (band, bo) = (timed_example(), leader("bo"))
    saving = Server.ratings.rate_run_through(band.run_through(strongest_way), 4)
    rewriting = Server.arranging.rewrite_version(Seen.of(band.version("Roll")), "Faster.")
    (reply, _) = simulate(only: [], () => {
      tasks.all(() => bo.post_call(saving), () => band.arranger.send(rewriting))
    })

    expect own_stars(band, bo) == if reply.status() == 200 { [4, 4, 4] } else { [] }
  })
}

test "30 sections are saved whole or not at all, even if the server crashes or its disk fails" {
  set_time_limit(5m)
  play(() => {
    ((band, titles), bo) = (longest_tune(), leader("bo"))
    saving = Server.ratings.rate_run_through(band.run_through(titles), 4)
    reply = simulate(() => bo.post_call(saving))
    stars = own_stars(band, bo)
    expect stars == List.filled(59, 4) or (stars.is_empty() and reply.end is not :status(200))
  })
}

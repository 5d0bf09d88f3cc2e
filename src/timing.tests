// Setting lengths and limits.
import calls { Edit, Seen }
import tasks
import server/scenarios { kill, start }
import ./arranging
import ./main { play }
import ./outlines { Version }
import ./people { invited }
import ./rehearsal { Rehearsal, timed_example, typed }
import ./standings { scores_of }

with scenarios

test "a length or a limit is set, changed and cleared, and keeps every rating and take" {
  play(() => {
    band = timed_example()
    (scores, runs) = (scores_of(band), band.version("Runs"))
    for length in ["0:01", "15:00", "", "4:01"] {
      band.time(["Runs: {length}"])
      band.set_limit(length)
      kill()
      start([])
      expect band.version("Runs") == Version { ..runs, length: typed(length) }
      expect band.outline().limit == typed(length) and scores_of(band) == scores
    }
  })
}

test "a new take has the length that it's given, and never the old take's" {
  play(() => {
    band = Rehearsal(["Intro: Bells"])
    intro = band.section("Intro").id
    adding = Server.arranging.add_version(band.tune_id, intro, "Rumble", "", typed("2:00"))
    _ = band.arranger.send(adding)
    expect band.version("Bells").length is none and band.version("Rumble").length == typed("2:00")
    for length in ["2:30", ""] {
      band.rewrite("Rumble", length)
      expect band.version("Rumble").length == typed(length)
    }
  })
}

test "a length isn't saved for a take that has been rewritten, even to the same length" {
  play(() => {
    band = timed_example()
    timing = Server.arranging.set_length(band.heard("Runs"), Edit.of(typed("4:00"), typed("3:30")))
    band.rewrite("Runs", "4:00")
    expect invited("bo", :arranger).0.send(timing) fails e
      and e.message.starts_with("Runs has been rewritten")
    expect band.version("Runs").length == typed("4:00")
  })
}

test "a change from a screen that showed an older length or limit is refused" {
  play(() => {
    band = timed_example()
    (tune, verse, runs) = (band.outline(), band.section("Verse"), band.version("Runs"))
    band.set_limit("8:00")
    limiting = Server.arranging.set_limit(tune.id, Edit.of(tune.limit, typed("7:00")))
    expect band.arranger.send(limiting) fails e and e.code == "changed_elsewhere"
    expect band.arranger.send(Server.arranging.remove_tune(Seen.of(tune))) fails e
      and e.code == "changed_elsewhere"

    band.time(["Runs: 4:10"])
    timing =
      Server.arranging.set_length(band.heard("Runs"), Edit.of(runs.length, typed(each("3:30", ""))))
    expect band.arranger.send(timing) fails e and e.code == "changed_elsewhere"
    for call in [
      Server.arranging.rewrite_version(Seen.of(runs), "Mine.", runs.length),
      Server.arranging.remove_version(Seen.of(runs)),
      Server.arranging.remove_section(tune.id, Seen.of(verse)),
    ] {
      expect band.arranger.send(call) fails e and e.code == "changed_elsewhere"
    }

    expect band.outline().limit == typed("8:00") and band.version("Runs").length == typed("4:10")
  })
}

test "of two arrangers who time a version while a third rewrites it, just one gets their way" {
  play(() => {
    band = timed_example()
    people = [copy band.arranger, invited("bo", :arranger).0, invited("cy", :arranger).0]
    (runs, heard, lengths) = (band.version("Runs"), band.heard("Runs"), ["3:30", "3:45", "4:00"])
    statuses = simulate(only: [], () => tasks.map_index(3, i => {
      length = typed(lengths[i])
      reply = if i == 2 {
        people[i].post_call(Server.arranging.rewrite_version(Seen.of(runs), "Faster.", length))
      } else {
        people[i].post_call(Server.arranging.set_length(heard, Edit.of(runs.length, length)))
      }

      reply.status()
    }))

    expect statuses.count(status => status < 300) == 1
    winner = statuses.find_where(status => status < 300) else return
    expect band.version("Runs").length == typed(lengths[winner])
    expect band.version("Runs").revision == if winner == 2 { 2 } else { 1 }
  })
}

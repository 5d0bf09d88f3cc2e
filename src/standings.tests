import calls { Edit, Seen }
import tasks
import server/scenarios { anonymous }
import ./arranging
import ./main { play, restart }
import ./ratings
import ./helpers/band { invited, joined, leader }
import ./helpers/rehearsal { Rehearsal, scores_of, standings_of }

with scenarios

test "each leader counts once, with their latest stars" {
  play(() => {
    (band, ann, bo) = (Rehearsal(["Intro: Bells", "Verse: Plain"]), leader("ann"), leader("bo"))
    band.rate(ann, ["Bells: 1", "Bells: 5", "Bells → Plain: 2", "Bells → Plain: 3"])
    band.rate(bo, ["Bells: 4", "Bells → Plain: 1"])
    expect scores_of(band) == ["Bells: 4.5 from 2", "Bells → Plain: 2.0 from 2"]

    bo.send(Server.ratings.rate(Seen.of(band.subject("Bells → Plain")), none))
    expect scores_of(band) == ["Bells: 4.5 from 2", "Bells → Plain: 3.0 from 1"]
    expect standings_of(band, bo).best == Way { picks: [0, 0], total: 75 }
  })
}

// Every version and join has a rating, and the best way takes Plain.
fn fully_rated() -> Rehearsal {
  band = Rehearsal(["Intro: Bells", "Verse: Plain, Runs", "Jam: Iron"])
  band.rate(leader("ann"), ["Bells: 3", "Plain: 5", "Runs: 2", "Iron: 4", "Bells → Plain: 5"])
  band.rate(leader("bo"), ["Plain: 4", "Plain → Iron: 5", "Bells → Runs: 1", "Runs → Iron: 2"])
  band
}

test "rewriting or removing a version clears its ratings and its joins', and no others" {
  play(() => {
    band = fully_rated()
    expect standings_of(band, band.arranger).best == Way { picks: [0, 0, 0], total: 215 }
    if each(true, false) {
      band.rewrite("Plain")
    } else {
      band.arranger.send(Server.arranging.remove_version(Seen.of(band.version("Plain"))))
    }

    expect scores_of(band) == [
      "Bells: 3.0 from 1",
      "Bells → Runs: 1.0 from 1",
      "Runs: 2.0 from 1",
      "Runs → Iron: 2.0 from 1",
      "Iron: 4.0 from 1",
    ]
    expect standings_of(band, band.arranger).best?.total == 120
  })
}

test "a rewrite that keeps the description is still a new take, with no ratings" {
  play(() => {
    band = Rehearsal(["Intro: Bells", "Verse: Plain"])
    band.rate(leader("ann"), ["Bells: 3", "Plain: 5", "Bells → Plain: 5"])
    plain = band.version("Plain")
    band.arranger.send(Server.arranging.rewrite_version(Seen.of(plain), plain.notes))
    expect band.version("Plain") == Version { ..plain, take_number: 2 }
    expect scores_of(band) == ["Bells: 3.0 from 1"]
  })
}

test "a take's number is still sent as its revision, which open pages and scripts go by" {
  play(() => {
    band = Rehearsal(["Intro: Bells"])
    band.rewrite("Bells")
    reply = band.arranger.post_call(Server.standings.of_tune(band.tune_id))
    expect reply.int_at("sections.0.versions.0.version.revision") == 2
    expect reply.int_at("sections.0.versions.0.tally.subject.first.revision") == 2
  })
}

test "renaming, and a restart, keep every rating" {
  play(() => {
    band = fully_rated()
    before = scores_of(band)
    renaming = Server.arranging.rename_version(band.version("Runs").id, Edit.of("Runs", "Sixths"))
    _ = band.arranger.send(renaming)
    restart()
    expect scores_of(band) == before.map(line => line.replace("Runs", "Sixths"))
  })
}

test "a join counts only while its sections are neighbours, and a rewrite clears it even then" {
  play(() => {
    band = fully_rated()
    band.move("Intro", none)
    expect standings_of(band, band.arranger).best is none
    expect not scores_of(band).any(line => line.starts_with("Bells →"))

    band.rewrite("Plain")
    band.move("Intro", "Verse")
    expect scores_of(band).filter(line => line.starts_with("Bells →"))
      == ["Bells → Runs: 1.0 from 1"]
  })
}

test "removing a section leaves a gap, and removing a tune leaves the others alone" {
  play(() => {
    (band, other) = (fully_rated(), Rehearsal(["Intro: Bells"]))
    other.rate(leader("cy"), ["Bells: 2"])
    band.arranger.send(
      Server.arranging.remove_section(band.tune_id, Seen.of(band.section("Verse")))
    )
    left = standings_of(band, band.arranger)
    expect left.best is none and left.gaps == [Join { section: 1, from: 0, to: 0 }]

    band.arranger.send(Server.arranging.remove_tune(Seen.of(band.outline())))
    expect standings_of(band, band.arranger) fails e and e.kind is :not_found
    expect scores_of(other) == ["Bells: 2.0 from 1"]
  })
}

test "a leader reads their own rating, the arranger everyone's, and a player only the score" {
  play(() => {
    (band, ann, bo) = (Rehearsal(["Intro: Bells"]), leader("ann"), leader("bo"))
    for person in [copy ann, bo] { band.rate(person, ["Bells: 4"]) }
    for (person, readable) in [(ann, "ann"), (copy band.arranger, "ann bo"), (invited("cy"), "")] {
      bells = standings_of(band, person).sections[0].versions[0].tally
      expect bells.count == 2
      expect bells.opinions.map(opinion => opinion.leader).sorted().join(" ") == readable
    }

    expect standings_of(band, joined("rival")) fails e and e.kind is :forbidden
    expect standings_of(band, anonymous()) fails e and e.kind is :signed_out
  })
}

test "leaders who rate at the same moment all count, and one who rates twice counts once" {
  play(() => {
    (band, ann) = (Rehearsal(["Intro: Bells"]), leader("ann"))
    (people, bells) = ([copy ann, ann, leader("bo"), leader("cy")], band.subject("Bells"))
    given: List<Stars> = [5, 5, 4, 2]
    _ = simulate(only: [], () => {
      tasks.map_index(4, i => people[i].post_call(Server.ratings.rate(Seen.of(bells), given[i])))
    })

    expect scores_of(band) == ["Bells: 3.7 from 3"]
  })
}

test "no rating of the old take survives a race with its rewrite" {
  play(() => {
    band = Rehearsal(["Intro: Bells", "Verse: Plain"])
    people = [leader("ann"), copy band.arranger, leader("bo")]
    race = [
      Server.ratings.rate(Seen.of(band.subject("Plain")), 5),
      Server.arranging.rewrite_version(Seen.of(band.version("Plain")), "Faster."),
      Server.ratings.rate(Seen.of(band.subject("Bells → Plain")), 5),
    ]

    _ = simulate(only: [], () => tasks.map_index(3, i => people[i].post_call(race[i])))
    expect band.version("Plain").take_number == 2 and scores_of(band).is_empty()
  })
}

test "a rewrite and its clearing are saved together, even if the server crashes or its disk fails" {
  play(() => {
    band = fully_rated()
    rewriting = Server.arranging.rewrite_version(Seen.of(band.version("Plain")), "Faster.")
    _ = simulate(() => band.arranger.post_call(rewriting))
    expect (band.version("Plain").take_number, scores_of(band).size) is (1, 8) | (2, 5)
  })
}

// How the arranger sets a version's length and a tune's limit.
import calls { Edit, Seen }
import tasks
import test_tabs { BrowserTab, css }
import server/scenarios { wait }
import ./arranging
import ./main { play, restart }
import ./outlines { Version }
import ./helpers/band { invited }
import ./helpers/examples { timed_example }
import ./helpers/rehearsal { Rehearsal, scores_of, typed }
import ./helpers/screens { catch_up_time, let_screens_catch_up }

with scenarios

test "a length or a limit is set, changed and cleared, and keeps every rating and take" {
  play(() => {
    band = timed_example()
    (scores, runs) = (scores_of(band), band.version("Runs"))
    for length in ["0:01", "15:00", "", "4:01"] {
      band.time(["Runs: {length}"])
      band.set_limit(length)
      restart()
      expect band.version("Runs") == Version { ..runs, length: typed(length) }
      expect band.outline().limit == typed(length) and scores_of(band) == scores
    }
  })
}

test "a new take has the length that it's given, and never the old take's" {
  play(() => {
    band = Rehearsal(["Intro: Bells"])
    intro = band.section("Intro").id
    adding = Server.arranging.add_version(band.tune_id, intro, "Rumble", "", typed("2:00"))
    _ = band.arranger.send(adding)
    expect band.version("Bells").length is none and band.version("Rumble").length == typed("2:00")
    for length in ["2:30", ""] {
      band.rewrite("Rumble", length)
      expect band.version("Rumble").length == typed(length)
    }
  })
}

test "a length isn't saved for a take that has been rewritten, even to the same length" {
  play(() => {
    band = timed_example()
    timing =
      Server.arranging.set_length(band.take_of("Runs"), Edit.of(typed("4:00"), typed("3:30")))
    band.rewrite("Runs", "4:00")
    expect invited("bo", :arranger).send(timing) fails e
      and e.message.starts_with("Runs has been rewritten")
    expect band.version("Runs").length == typed("4:00")
  })
}

test "a change from a screen that showed an older length or limit is refused" {
  play(() => {
    band = timed_example()
    (tune, verse, runs) = (band.outline(), band.section("Verse"), band.version("Runs"))
    band.set_limit("8:00")
    limiting = Server.arranging.set_limit(tune.id, Edit.of(tune.limit, typed("7:00")))
    expect band.arranger.send(limiting) fails e and e.code == "changed_elsewhere"
    expect band.arranger.send(Server.arranging.remove_tune(Seen.of(tune))) fails e
      and e.code == "changed_elsewhere"

    band.time(["Runs: 4:10"])
    timing = Server.arranging.set_length(
      band.take_of("Runs"),
      Edit.of(runs.length, typed(each("3:30", "4:00", ""))),
    )
    expect band.arranger.send(timing) fails e and e.code == "changed_elsewhere"
    for call in [
      Server.arranging.rewrite_version(Seen.of(runs), "Mine.", runs.length),
      Server.arranging.remove_version(Seen.of(runs)),
      Server.arranging.remove_section(tune.id, Seen.of(verse)),
    ] {
      expect band.arranger.send(call) fails e and e.code == "changed_elsewhere"
    }

    expect band.outline().limit == typed("8:00") and band.version("Runs").length == typed("4:10")
  })
}

test "of two arrangers who time a version while a third rewrites it, just one gets their way" {
  play(() => {
    band = timed_example()
    people = [copy band.arranger, invited("bo", :arranger), invited("cy", :arranger)]
    (runs, timed, lengths) = (band.version("Runs"), band.take_of("Runs"), ["3:30", "3:45", "4:00"])
    statuses = simulate(only: [], () => tasks.map_index(3, i => {
      length = typed(lengths[i])
      reply = if i == 2 {
        people[i].post_call(Server.arranging.rewrite_version(Seen.of(runs), "Faster.", length))
      } else {
        people[i].post_call(Server.arranging.set_length(timed, Edit.of(runs.length, length)))
      }

      reply.status()
    }))

    expect statuses.count(status => status < 300) == 1
    winner = statuses.find_where(status => status < 300) else return
    expect band.version("Runs").length == typed(lengths[winner])
    expect band.version("Runs").take_number == if winner == 2 { 2 } else { 1 }
  })
}

// ## Through the page

fn save(tab: BrowserTab, button: Str, field: Str, text: Str) {
  tab.click(button)
  tab.type(field, text)
  tab.click("Save")
}

test "the arranger types a length and a limit, and clears them" with test_tabs {
  play(() => {
    band = Rehearsal(["Intro: Bells, Rumble"])
    tab = band.open(band.arranger, "/arrange")
    save(tab, "Time Bells", "Length", "0:01")
    save(tab, "Set a limit", "Time limit", "0:01")
    expect tab.texts(css(".length")) == ["0:01", "Untimed"] and tab.is_visible("Time limit 0:01")

    tab.click("Time Bells")
    expect tab.value("Length") == "0:01"
    tab.click("Cancel")
    save(tab, "Time Bells", "Length", "15:00")
    save(tab, "Change limit", "Time limit", "15:00")
    expect tab.texts(css(".length")) == ["15:00", "Untimed"] and tab.is_visible("Time limit 15:00")

    save(tab, "Time Bells", "Length", "")
    save(tab, "Change limit", "Time limit", "")
    expect tab.texts(css(".length")) == ["Untimed", "Untimed"] and tab.is_visible("No time limit")
  })
}

test "every form says why it refuses a time that's mistyped or out of range" with test_tabs {
  play(() => {
    band = Rehearsal(["Intro: Bells"])
    (tab, before) = (band.open(band.arranger, "/arrange"), band.outline())
    for (opener, field, button) in [
      ("Time Bells", "Length", "Save"),
      ("Set a limit", "Time limit", "Save"),
      ("Rewrite Bells", "Length of the new take", "Rewrite and clear ratings"),
      ("Add a version of Intro", "Length", "Add version"),
    ] {
      tab.click(opener)
      if tab.is_visible("Name") { tab.type("Name", "Rumble") }
      for text in ["0:00", "15:01", "1:60", "1:5", "90", "-1:00"] {
        tab.type(field, text)
        tab.click(button)
        expect tab.texts(css(".field-error"))
          == ["This must be minutes and two digits of seconds, from 0:01 to 15:00."]
      }

      tab.click("Cancel")
    }

    expect band.outline() == before
  })
}

test "the server refuses such a time too" {
  play(() => {
    band = Rehearsal(["Intro: Bells"])
    place = "\"tune_id\":\"{band.tune_id}\",\"section_id\":\"{band.section("Intro").id}\""
    for text in ["0:00", "15:01", "1:60", "1:5", "90", "-1:00", "15:00"] {
      body = "\{{place},\"name\":\"Rumble\",\"notes\":\"\",\"length\":\"{text}\"}"
      reply = band.arranger.post("/_calls/arranging/add_version", body)
      expect (reply.status() == 200) == (text == "15:00")
      expect reply.contains("from 0:01 to 15:00") == (text != "15:00")
    }
  })
}

test "adding and rewriting ask for a length, and a blank leaves it untimed" with test_tabs {
  play(() => {
    band = Rehearsal(["Intro"])
    tab = band.open(band.arranger, "/arrange")
    for (name, length) in [("Bells", "1:00"), ("Rumble", "")] {
      tab.click("Add a version of Intro")
      tab.type("Name", name)
      tab.type("Length", length)
      tab.click("Add version")
    }

    expect tab.texts(css(".length")) == ["1:00", "Untimed"]
    tab.click("Rewrite Bells")
    tab.click("Rewrite and clear ratings")
    tab.click("Rewrite Rumble")
    tab.type("Length of the new take", "2:05")
    tab.click("Rewrite and clear ratings")
    expect tab.texts(css(".length")) == ["Untimed", "2:05"]
  })
}

test "a reading of the old take is refused, whether or not the screen has caught up"
    with test_tabs {
  play(() => {
    band = timed_example()
    bo = band.open(invited("bo", :arranger), "/arrange")
    bo.click("Time Runs")
    bo.type("Length", "3:30")
    band.rewrite("Runs", "4:00")
    wait(each(0s, catch_up_time))
    for _ in 0..2 {
      bo.click("Save")
      expect bo.has_text(css("dialog"), "Runs has been rewritten, so this wasn't saved.")
      expect band.version("Runs").length == typed("4:00")
    }

    bo.click("Cancel")
    let_screens_catch_up()
    bo.click("Time Runs")
    expect bo.value("Length") == "4:00"
    bo.type("Length", "3:50")
    bo.click("Save")
    expect band.version("Runs").length == typed("3:50")
  })
}

test "a form doesn't save over a length or a limit that has changed under it" with test_tabs {
  play(() => {
    band = timed_example()
    bo = band.open(invited("bo", :arranger), "/arrange")
    (opener, field) = each(("Time Runs", "Length"), ("Set a limit", "Time limit"))
    bo.click(opener)
    bo.type(field, "3:30")
    band.time(["Runs: 4:10"])
    band.set_limit("4:10")
    wait(each(0s, catch_up_time))
    bo.click("Save")
    expect bo.has_text(css("dialog"), "4:10")
    expect band.version("Runs").length == typed("4:10") and band.outline().limit == typed("4:10")
  })
}

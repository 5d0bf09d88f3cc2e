// What the band sees of a time limit. The answers were worked out by hand, from `timed_example`.
import calls { Seen }
import test_tabs { BrowserTab, css }
import server/scenarios
import ./arranging
import ./main { play, restart }
import ./helpers/band { invited, leader, signed_in }
import ./helpers/examples { timed_example }
import ./helpers/rehearsal { Rehearsal, scores_of }
import ./helpers/screens { best, let_screens_catch_up, read }

with scenarios, test_tabs

// A player's screen, which stays open and follows each change.
fn watch(band: Rehearsal) -> BrowserTab { band.open(invited("cy")) }

fn limited(limit: Str) -> Rehearsal {
  band = timed_example()
  band.set_limit(limit)
  band
}

fn standing(tab: BrowserTab, version: Str) -> Text {
  tab.click("Open {version}")
  said = read(tab, ".standing")
  tab.click("Close")
  said
}

const kept_out = "Time alone keeps this out. Rated joins make a complete way with it, but none that fits the limit."
const overrun_steps = "Intro Rumble 2:00, Verse Runs 4:00, Ending Roll 3:00"

test "a limit changes the best way and the joins to try, and clearing it brings them back" {
  play(() => {
    band = timed_example()
    tab = watch(band)
    expect best(tab) == "Rumble, Runs, Roll: 24.0" and read(tab, ".whole-length") == "Lasts 9:00."
    expect tab.count(css(".join-name, .overrun, .limit-line")) == 0
    at_first = tab.screen()

    band.set_limit("8:00")
    let_screens_catch_up()
    expect best(tab) == "Bells, Runs, Roll: 21.0"
    expect read(tab, ".whole-length") == "Lasts 8:00, with no time to spare."
    expect read(tab, ".step-time")
      == "1:00 Starts at 0:00, 4:00 Starts at 1:00, 3:00 Starts at 5:00"
    expect read(tab, ".limit-line") == "The time limit is 8:00."
    expect read(tab, ".map-version .length") == "1:00, 2:00, 3:00, 4:00, 2:00, 3:00"
    expect read(tab, ".overrun h2") == "Not the best way: 1:00 over the limit"
    expect read(tab, ".overrun-total")
      == "If it could be cut to fit, this would total 24.0, which is 3.0 more. It lasts 9:00."
    expect read(tab, ".overrun li") == overrun_steps
    expect read(tab, ".join-name strong") == "Runs → Stop, Rumble → Plain"
    expect tab.texts(css(".needs"))
      == ["Wins with 3.1. Could reach 23.0.", "Wins with 4.1. Could reach 22.0."]
    expect standing(tab, "Plain")
      == "The best way that fits and uses this totals 20.0, which is 1.0 behind."
    expect standing(tab, "Rumble")
      == "{kept_out} It's in the strongest timed way, which is 1:00 over."
    expect standing(tab, "Stop")
      == "No complete way uses this yet. That takes rated joins from start to end."

    band.set_limit("")
    let_screens_catch_up()
    expect tab.screen() == at_first
  })
}

test "a second less leaves only a pair to try" {
  play(() => {
    tab = watch(limited("7:59"))
    expect best(tab) == "Bells, Plain, Roll: 20.0"
    expect read(tab, ".whole-length") == "Lasts 7:00, with 0:59 to spare."
    expect read(tab, ".join-name strong") == "Rumble → Plain, Plain → Stop"
    expect read(tab, ".needs") == "Together they win with 4.6 each. Could reach 21.0."
  })
}

test "with no way through, only a join that could fit is listed, and none if nothing could" {
  play(() => {
    band = limited("6:30")
    tab = watch(band)
    expect best(tab) == "" and read(tab, ".join-name strong") == "Plain → Stop"
    expect read(tab, ".verdict p")
      == "Rate 1 more join, and the tune can be played from start to end within the limit."
    expect read(tab, ".overrun h2") == "Not the best way: 2:30 over the limit"
    expect read(tab, ".overrun-total")
      == "If it could be cut to fit, this would total 24.0. It lasts 9:00."
    expect read(tab, ".overrun li") == overrun_steps
    expect standing(tab, "Runs") == "{kept_out} Even the shortest way with it is 0:30 over."

    band.rate(signed_in("ann"), ["Plain → Stop: 2"])
    let_screens_catch_up()
    expect best(tab) == "Bells, Plain, Stop: 16.0"
    expect read(tab, ".whole-length") == "Lasts 6:00, with 0:30 to spare."
    expect tab.is_visible(
      "As the scores stand, no untried join would beat the best way within the limit."
    )

    band.set_limit("5:59")
    let_screens_catch_up()
    expect best(tab) == "" and tab.count(css(".join-name")) == 0
    expect read(tab, ".verdict p") == "The shortest possible is 6:00, which is 0:01 over."
    expect tab.is_visible("There's no join to try until some way fits the limit.")
  })
}

test "a tie goes to the version that's listed first, though the other way is shorter" {
  play(() => {
    band = limited("8:00")
    band.rate(signed_in("ann"), ["Rumble → Plain: 4"])
    band.time(["Bells: 0:30"])
    tab = watch(band)
    expect best(tab) == "Rumble, Plain, Roll: 21.0" and read(tab, ".whole-length strong") == "8:00"
    expect standing(tab, "Bells") == "A way that uses this ties with the best, at 21.0."
  })
}

test "a new take is left out until it's timed, and correcting its length keeps its ratings" {
  play(() => {
    band = limited("8:00")
    band.rewrite("Runs")
    band.rate(signed_in("ann"), ["Runs: 5", "Bells → Runs: 5", "Runs → Roll: 5"])
    tab = watch(band)
    expect best(tab) == "Bells, Plain, Roll: 20.0" and tab.count(css(".overrun")) == 0
    expect tab.has_text(css(".untimed-versions"), "Still to time: Runs in Verse.")
    expect standing(tab, "Runs") == "{kept_out} It's still to time."

    band.time(["Runs: 4:00"])
    let_screens_catch_up()
    expect best(tab) == "Bells, Runs Take 2, Roll: 24.0"
    expect tab.count(css(".untimed-versions, .overrun")) == 0

    rated = scores_of(band)
    band.time(["Runs: 4:01"])
    let_screens_catch_up()
    expect band.version("Runs").take_number == 2 and scores_of(band) == rated
    expect best(tab) == "Bells, Plain, Roll: 20.0"
    expect read(tab, ".overrun li") == "Intro Bells 1:00, Verse Runs Take 2 4:01, Ending Roll 3:00"
    expect read(tab, ".overrun h2") == "Not the best way: 0:01 over the limit"
    expect tab.has_text(css(".overrun-total"), "would total 24.0")
  })
}

test "a section with no timed version is named, and with no limit that only hides the whole length" {
  play(() => {
    (band, is_restarted) = (limited("8:00"), each(false, true))
    band.time(["Stop:", "Roll:"])
    if is_restarted { restart() }
    tab = watch(band)
    expect best(tab) == "" and tab.count(css(".join-name, .overrun")) == 0
    expect read(tab, ".verdict p") == "Ending has no timed version."
    expect tab.has_text(css(".untimed-versions"), "Still to time: Stop, Roll in Ending.")

    band.set_limit("")
    if is_restarted { restart() }
    tab.reload()
    expect best(tab) == "Rumble, Runs, Roll: 24.0"
      and read(tab, ".step-time") == "2:00, 4:00, Untimed"
    expect tab.count(css(".whole-length, .untimed-versions")) == 0
  })
}

test "an empty section is reported before any that's untimed" {
  play(() => {
    band = Rehearsal(["Intro: Bells", "Verse", "Jam: Iron"])
    band.set_limit("8:00")
    tab = watch(band)
    expect read(tab, ".verdict p") == "Still waiting for a version: Verse."
    band.arranger.send(
      Server.arranging.remove_section(band.tune_id, Seen.of(band.section("Verse")))
    )
    let_screens_catch_up()
    expect read(tab, ".verdict p") == "Intro, Jam have no timed version."
  })
}

test "a way that runs over isn't shown if it only ties with the best" {
  play(() => {
    band = Rehearsal(["Intro: Long, Short"])
    band.time(["Long: 2:00", "Short: 1:00"])
    band.rate(leader("ann"), ["Long: 4", "Short: 4"])
    band.set_limit("1:30")
    tab = watch(band)
    expect best(tab) == "Short: 4.0" and tab.count(css(".overrun")) == 0
  })
}

test "the list of tunes has the best way's whole length, and the limit" {
  play(() => {
    band = timed_example()
    tab = invited("cy").open_tab("/")
    for (limit, way, time) in [
      ("", "Rumble → Runs → Roll", "Lasts 9:00"),
      ("7:59", "Bells → Plain → Roll", "Lasts 7:00, Limit 7:59"),
      ("6:30", "No way through yet", "Limit 6:30"),
    ] {
      band.set_limit(limit)
      let_screens_catch_up()
      expect read(tab, ".tune-way") == way and read(tab, ".tune-time > *") == time
    }
  })
}

test "a printout has the times, and says that the way which runs over isn't the best" {
  play(() => {
    tab = watch(limited("8:00"))
    tab.set_printing(true)
    expect tab.is_visible("Lasts 8:00, with no time to spare.")
    expect tab.is_visible("Not the best way: 1:00 over the limit")
    expect not tab.is_visible("Every way through")
  })
}

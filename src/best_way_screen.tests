import calls { Seen }
import test_tabs { BrowserTab, css }
import server/scenarios { becomes_true }
import ./main { play }
import ./ratings { Subject }
import ./helpers/band { invited, leader, signed_in }
import ./helpers/examples { worked_example }
import ./helpers/rehearsal { Rehearsal }
import ./helpers/screens { catch_up_time, let_screens_catch_up }

with scenarios, test_tabs

test "a player sees the best way, with scores that add up to its total" {
  play(() => {
    tab = worked_example().open(invited("cy"))
    expect tab.texts(css(".step small")) == ["Intro", "Verse", "Jam"]
    expect tab.texts(css(".step strong")) == ["Bells", "Plain", "Iron"]
    expect tab.texts(css(".best-way .score")) == ["4.5", "5.0", "3.0", "3.0", "4.0"]
    expect tab.texts(css(".total")) == ["19.5 of a possible 25.0"]
    expect not tab.is_visible("Arrange")
  })
}

test "the joins to try say what they need, and the best way follows when one gets it" {
  play(() => {
    band = worked_example()
    tab = band.open(band.arranger)
    expect tab.texts(css(".join-name strong")) == ["Rumble → Runs", "Bells → Hush", "Hush → Iron"]
    expect tab.texts(css(".join-name small"))
      == ["Intro into Verse", "Intro into Verse", "Verse into Jam"]
    expect tab.texts(css(".needs"))
      == ["Wins with 3.6. Could reach 21.0.", "Together they win with 3.6 each. Could reach 22.5."]

    band.rate(signed_in("bo"), ["Rumble → Runs: 4"])
    expect becomes_true(
      catch_up_time,
      () => tab.texts(css(".step strong")) == ["Rumble", "Runs", "Iron"],
    )
    expect tab.texts(css(".total strong")) == ["20.0"]
    expect tab.texts(css(".needs")) == ["Together they win with 3.8 each. Could reach 22.5."]
  })
}

test "two favourites that only sound well together have their joins in and out listed" {
  play(() => {
    band = Rehearsal(["Intro: Bells", "Verse: Plain, Runs", "Chorus: Sweet, Minor", "Jam: Iron"])
    ann = leader("ann")
    band.rate(ann, ["Bells: 3", "Plain: 2", "Runs: 5", "Sweet: 2", "Minor: 5", "Iron: 3"])
    band.rate(ann, ["Bells → Plain: 4", "Plain → Sweet: 5", "Sweet → Iron: 4"])
    band.rate(ann, ["Runs → Minor: 5", "Runs → Sweet: 1", "Plain → Minor: 1"])

    // Neither untried join could make more than 23.0 alone. The way with both has 21.0 already.
    tab = band.open(band.arranger)
    expect tab.texts(css(".total strong")) == ["23.0"]
    expect tab.texts(css(".join-name strong")) == ["Bells → Runs", "Minor → Iron"]
    expect tab.texts(css(".needs")) == ["Together they win with 1.1 each. Could reach 31.0."]
    expect tab.count(css(".map-joins path.promising")) == 2
  })
}

test "a pair of joins that would win with one star each says so" {
  play(() => {
    (band, ann) = (Rehearsal(["Intro: Bells", "Verse: Plain, Runs", "Jam: Iron"]), leader("ann"))
    band.rate(ann, ["Bells: 3", "Plain: 1", "Runs: 5", "Iron: 3"])
    band.rate(ann, ["Bells → Plain: 1", "Plain → Iron: 1"])
    tab = band.open(band.arranger)
    expect tab.texts(css(".step strong")) == ["Bells", "Plain", "Iron"]
    expect tab.texts(css(".total strong")) == ["9.0"]
    expect tab.texts(css(".join-name strong")) == ["Bells → Runs", "Runs → Iron"]
    expect tab.texts(css(".needs")) == ["Together they win with any rating. Could reach 21.0."]
  })
}

test "a rewrite that breaks every way through leaves no suggestion, but the joins to mend it" {
  play(() => {
    band = worked_example()
    band.rewrite("Iron")
    tab = band.open(band.arranger)
    expect tab.count(css(".step")) == 0
    expect tab.is_visible("Rate 1 more join, and the tune can be played from start to end.")
    expect tab.texts(css(".join-name strong")) == ["Plain → Iron"]

    band.rate(signed_in("bo"), ["Plain → Iron: 2"])
    expect becomes_true(catch_up_time, () => tab.texts(css(".total strong")) == ["14.5"])
    expect tab.texts(css(".step strong")) == ["Bells", "Plain", "Iron Take 2"]
    expect tab.texts(css(".step .score")) == ["4.5", "3.0", "Unrated"]
    expect tab.has_text(css(".unrated-versions"), "Still to hear: Iron in Jam.")
  })
}

fn still_to_hear(tab: BrowserTab) -> Text? {
  Text(try (try tab.texts(css(".unrated-versions")).first()).cut_text("Still to hear: ").1)
}

test "a version that's still to hear is named with its section" {
  play(() => {
    band = Rehearsal(["Intro: A, B", "Verse: A, B"])
    band.rate(leader("ann"), ["A: 3"])
    expect still_to_hear(band.open(band.arranger)) == "B in Intro; A, B in Verse."
  })
}

test "whichever versions are unrated, the list says just which, though they share names" {
  set_time_limit(2m)
  play(() => {
    (band, ann) = (Rehearsal(["Intro: A, B", "Verse: A, B"]), leader("ann"))
    var to_hear = List<Text>()
    for section in band.outline().sections {
      unrated = each("", "A", "B", "A, B")
      if not unrated.is_empty() { to_hear.push("{unrated} in {section.name}") }
      for version in section.versions {
        if unrated.contains(version.name) { continue }
        heard = version.current_take()
        ann.send(Server.ratings.rate(Seen.of(Subject { first: heard, last: heard }), 3))
      }
    }

    expected: Text? = if to_hear.is_empty() { none } else { "{to_hear.join("; ")}." }
    expect still_to_hear(band.open(band.arranger)) == expected
  })
}

test "only the five easiest joins are listed, until all are asked for" {
  play(() => {
    band = Rehearsal(["Intro: A, B, C", "Verse: X, Y, Z"])
    band.rate(leader("ann"), ["A → X: 1", "C: 5"])
    tab = band.open(band.arranger)
    expect tab.texts(css(".join-name strong")) == ["C → X", "C → Y", "C → Z", "A → Y", "A → Z"]
    expect tab.texts(css(".needs"))[0] == "Wins with any rating. Could reach 10.0."
    tab.click("Show all 8")
    expect tab.count(css(".join-name")) == 8
    tab.click("Show fewer")
    expect tab.count(css(".join-name")) == 5 and tab.is_visible("Show all 8")
  })
}

test "a tune that isn't all written says what's missing" {
  play(() => {
    (bare, patchy) = (Rehearsal([]), Rehearsal(["Intro", "Verse: Plain", "Jam"]))
    expect bare.open(bare.arranger)
      .is_visible("The arranger hasn't divided this tune into sections yet.")
    expect patchy.open(patchy.arranger).is_visible("Still waiting for a version: Intro, Jam.")
  })
}

test "a printout is the running order, with what each version plays" {
  play(() => {
    band = Rehearsal(["Intro: Bells"])
    band.rewrite("Bells")
    tab = band.open(band.arranger)
    expect not tab.is_visible("Rewritten.")
    tab.set_printing(true)
    expect tab.is_visible("Rewritten.") and not tab.is_visible("Every way through")
  })
}

// ## The map

// A line from one row to the next, by how far across each end is.
fn line(kind: Str, from: F64, to: F64) -> Text {
  css(".map-joins path.{kind}[d='M {from} 0 C {from} 55, {to} 45, {to} 100']")
}

test "the map draws each version, and each rated or promising join between its own two" {
  play(() => {
    band = worked_example()
    tab = band.open(band.arranger)
    expect tab.texts(css(".map-version .score")) == ["4.5", "3.0", "5.0", "3.0", "4.0", "4.0"]
    expect tab.texts(css(".map-version.best strong")) == ["Bells", "Plain", "Iron"]
    expect tab.texts(css(".map-label .score")) == ["5.0", "3.0"]

    (bells, rumble, iron) = (25.0, 75.0, 50.0)
    (runs, plain, hush) = (50.0 / 3.0, 50.0, 250.0 / 3.0)
    expect tab.count(css(".map-joins > svg path")) == 7
    expect tab.attribute(line("rated", bells, runs), "stroke-width") == "1.5"
    for drawn in [
      line("best", bells, plain),
      line("best", plain, iron),
      line("rated", runs, iron),
      line("promising", rumble, runs),
      line("promising", bells, hush),
      line("promising", hush, iron),
    ] {
      expect tab.count(drawn) == 1
    }
  })
}

test "a version says how close it comes to the best way" {
  play(() => {
    band = worked_example()
    tab = band.open(band.arranger)
    for (name, standing) in [
      ("Plain", "This is in the best way."),
      ("Runs", "The best way that uses this totals 19.0, which is 0.5 behind."),
      ("Hush", "No complete way uses this yet. That takes rated joins from start to end."),
    ] {
      tab.click("Open {name}")
      expect tab.texts(css(".standing")) == [standing]
      tab.click("Close")
    }

    band.rate(signed_in("ann"), ["Bells → Runs: 2"])
    tab.click("Open Runs")
    expect becomes_true(catch_up_time, () => tab.is_visible("This is in the best way."))
    tab.click("Close")
    tab.click("Open Plain")
    expect tab.is_visible("A way that uses this ties with the best, at 19.5.")
  })
}

test "the arranger sees who gave what to a version and its joins, and a player doesn't" {
  play(() => {
    band = worked_example()
    (arranger, player) = (band.open(band.arranger), band.open(invited("cy")))
    for tab in [arranger, player] {
      tab.click("Open Runs")
      expect tab.texts(css("dialog h3"))
        == ["On its own", "Bells → Runs", "Rumble → Runs", "Runs → Iron"]
      expect tab.texts(css("dialog .score")) == ["5.0", "1.5", "Unrated", "4.0"]
    }

    expect arranger.texts(css(".opinion")) == ["ann gave 5", "ann gave 1", "bo gave 2", "bo gave 4"]
    expect player.count(css(".opinion")) == 0
  })
}

test "a leader rates a join to try, and it stays in view for the next leader" {
  play(() => {
    band = worked_example()
    (ann, bo) = (band.open(signed_in("ann")), band.open(signed_in("bo")))
    for tab in [ann, bo] { tab.click(css(".join-name strong", text: "Rumble → Runs")) }
    ann.click("5 stars for Rumble → Runs")
    let_screens_catch_up()
    bo.click("4 stars for Rumble → Runs")
    bo.click("Close")
    expect bo.texts(css(".total strong")) == ["20.5"]
  })
}

import test_tabs { css }
import server/scenarios { becomes_true }
import ./account { signed_in }
import ./main { play }
import ./people { invited }
import ./rehearsal { Rehearsal, leader, worked_example }

with scenarios, test_tabs

test "a player sees the best way, with scores that add up to its total" {
  play(() => {
    tab = worked_example().open(invited("cy").0)
    expect tab.texts(css(".step small")) == ["Intro", "Verse", "Jam"]
    expect tab.texts(css(".step strong")) == ["Bells", "Plain", "Iron"]
    expect tab.texts(css(".best-way .score")) == ["4.5", "5.0", "3.0", "3.0", "4.0"]
    expect tab.texts(css(".total")) == ["19.5 of a possible 25.0"]
    expect not tab.is_visible("Arrange")
  })
}

test "the joins to try say what they need, and the best way follows when one gets it" {
  play(() => {
    band = worked_example()
    tab = band.open(band.arranger)
    expect tab.texts(css(".join-name strong")) == ["Rumble → Runs", "Bells → Hush", "Hush → Iron"]
    expect tab.texts(css(".join-name small"))
      == ["Intro into Verse", "Intro into Verse", "Verse into Jam"]
    expect tab.texts(css(".needs"))
      == ["Wins with 3.6. Could reach 21.0.", "Together they win with 3.6 each. Could reach 22.5."]

    band.rate(signed_in("bo"), ["Rumble → Runs: 4"])
    expect becomes_true(15s, () => tab.texts(css(".step strong")) == ["Rumble", "Runs", "Iron"])
    expect tab.texts(css(".total strong")) == ["20.0"]
    expect tab.texts(css(".needs")) == ["Together they win with 3.8 each. Could reach 22.5."]
  })
}

test "a rewrite that breaks every way through leaves no suggestion, but the joins to mend it" {
  play(() => {
    band = worked_example()
    band.rewrite("Iron")
    tab = band.open(band.arranger)
    expect tab.count(css(".step")) == 0
    expect tab.is_visible("Rate 1 more join, and the tune can be played from start to end.")
    expect tab.texts(css(".join-name strong")) == ["Plain → Iron"]

    band.rate(signed_in("bo"), ["Plain → Iron: 2"])
    expect becomes_true(15s, () => tab.texts(css(".total strong")) == ["14.5"])
    expect tab.texts(css(".step strong")) == ["Bells", "Plain", "Iron Take 2"]
    expect tab.texts(css(".step .score")) == ["4.5", "3.0", "Unrated"]
  })
}

test "only the five easiest joins are listed, until all are asked for" {
  play(() => {
    band = Rehearsal(["Intro: A, B, C", "Verse: X, Y, Z"])
    band.rate(leader("ann"), ["A → X: 1", "C: 5"])
    tab = band.open(band.arranger)
    expect tab.texts(css(".join-name strong")) == ["C → X", "C → Y", "C → Z", "A → Y", "A → Z"]
    expect tab.texts(css(".needs"))[0] == "Wins with any rating. Could reach 10.0."
    tab.click("Show all 8")
    expect tab.count(css(".join-name")) == 8
  })
}

test "a tune that isn't all written says what's missing" {
  play(() => {
    (bare, patchy) = (Rehearsal([]), Rehearsal(["Intro", "Verse: Plain", "Jam"]))
    expect bare.open(bare.arranger)
      .is_visible("The arranger hasn't divided this tune into sections yet.")
    expect patchy.open(patchy.arranger).is_visible("Still waiting for a version: Intro, Jam.")
  })
}

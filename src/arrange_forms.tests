// Leaving the arranger's forms without saving.
import random
import test_tabs { BrowserTab, css }
import server/scenarios { wait }
import ./arranging
import ./main { play }
import ./helpers/examples { timed_example }
import ./helpers/rehearsal { Rehearsal, typed }
import ./helpers/screens { let_screens_catch_up }

with scenarios, test_tabs

const question = "Throw away what you've typed?"

fn escape_and_answer(tab: BrowserTab, closes: Bool) {
  tab.press("escape")
  expect tab.is_visible(question)
  tab.click(if closes { "Throw it away" } else { "Keep editing" })
}

test "Escape asks before it throws away a rewrite" {
  play(() => {
    band = timed_example()
    (runs, tab) = (band.version("Runs"), band.open(band.arranger, "/arrange"))
    tab.click("Rewrite Runs")
    tab.press("escape")
    expect tab.count(css("dialog")) == 0

    tab.click("Rewrite Runs")
    tab.type("What's played now", "Tenors take the melody")
    tab.type("Length of the new take", "3:50")
    escape_and_answer(tab, false)
    expect tab.value("What's played now") == "Tenors take the melody"
    expect tab.value("Length of the new take") == "3:50"
    escape_and_answer(tab, true)
    expect tab.count(css("dialog")) == 0 and band.version("Runs") == runs
    tab.click("Best way")
    expect tab.texts(css(".total strong")) == ["24.0"]
  })
}

test "Escape asks once a new version's name, description or length has been typed" {
  play(() => {
    band = timed_example()
    tab = band.open(band.arranger, "/arrange")
    tab.click("Add a version of Verse")
    field = each("Name", "What's played", "Length")
    tab.type(field, "3")
    escape_and_answer(tab, false)
    expect tab.value(field) == "3"
  })
}

test "Escape closes Time, the limit's form and Rename without asking, and saves nothing" {
  play(() => {
    band = timed_example()
    (before, tab) = (band.outline(), band.open(band.arranger, "/arrange"))
    others: List<(List<Text>, Text, Text)> = [
      (["Time Runs"], "Length", "3:30"),
      (["Set a limit"], "Time limit", "8:00"),
      (["More for Runs", "Rename"], "Name", "Scales"),
    ]

    for (openers, field, text) in others {
      for opener in openers { tab.click(opener) }
      tab.type(field, text)
      tab.press("escape")
      expect tab.count(css("dialog")) == 0
    }

    expect band.outline() == before and band.version("Runs").length == typed("4:00")
    expect tab.is_visible("No time limit")
  })
}

// ## Any typing, under Rewrite or Add a version

// Each field has its label, and the text that it opens with.
data Form { opener: Text, button: Text, fields: List<(Text, Text)> }

const forms: List<Form> = [
  Form {
    opener: "Rewrite Runs",
    button: "Rewrite and clear ratings",
    fields: [("What's played now", "Rewritten."), ("Length of the new take", "")],
  },
  Form {
    opener: "Add a version of Verse",
    button: "Add version",
    fields: [("Name", ""), ("What's played", ""), ("Length", "")],
  },
]

test "Escape asks exactly when a field has been changed, and Cancel never does" (seed: u32) {
  set_time_limit(2m)
  play(() => {
    band = Rehearsal(["Verse: Runs"])
    band.rewrite("Runs")
    (before, tab) = (band.outline(), band.open(band.arranger, "/arrange"))
    var rng = random.new(seed)
    for _ in 0..8 {
      form = forms[rng.below(forms.size)]
      tab.click(form.opener)
      var shown = copy form.fields
      for _ in 0..rng.below(4) {
        at = rng.below(shown.size)
        texts: List<Text> = ["", " ", "3:50", "Rewritten.", copy form.fields[at].1]
        shown[at].1 = texts[rng.below(texts.size)]
        tab.type(shown[at].0, shown[at].1)
        if shown != form.fields and rng.below(2) == 0 { escape_and_answer(tab, false) }
      }

      for (label, text) in shown { expect tab.value(label) == text }
      if rng.below(3) == 0 {
        tab.click("Cancel")
      } else if shown == form.fields {
        tab.press("escape")
      } else {
        escape_and_answer(tab, true)
      }

      expect tab.count(css("dialog")) == 0 and band.outline() == before
    }
  })
}

type Setback = misfit | refusal | no_signal

test "a description whose save didn't work is still asked about, however often Escape is pressed" (
  setback: Setback,
) {
  play(() => {
    (band, form) = (Rehearsal(["Verse: Runs"]), forms[each(0, 1)])
    tab = band.open(band.arranger, "/arrange")
    tab.click(form.opener)
    tab.type(css("dialog textarea"), "Tenors take the melody")
    if tab.is_visible("Name") { tab.type("Name", "Scales") }
    match setback {
      :misfit => tab.type(css(".length-field input"), "soon")
      :refusal => {
        // Another arranger gets there first, with the rewrite and with the name.
        band.rewrite("Runs")
        _ = band.arranger.send(
          Server.arranging.add_version(band.tune_id, band.section("Verse").id, "Scales", "")
        )
        let_screens_catch_up()
      }
      :no_signal => tab.set_network(:offline)
    }

    tab.click(form.button)
    wait(1m)
    for _ in 0..4 { tab.press("escape") }
    escape_and_answer(tab, false)
    expect tab.value(css("dialog textarea")) == "Tenors take the melody"
  })
}

test "someone else's rewrite doesn't make an untouched form ask" {
  play(() => {
    band = Rehearsal(["Verse: Runs"])
    tab = band.open(band.arranger, "/arrange")
    tab.click("Rewrite Runs")
    band.rewrite("Runs")
    let_screens_catch_up()
    tab.press("escape")
    expect tab.count(css("dialog")) == 0
  })
}

test "a tap beside either form loses nothing, and nor does a move of its section" {
  play(() => {
    band = Rehearsal(["Intro: Bells", "Verse: Runs"])
    tab = band.open(band.arranger, "/arrange")
    tab.click(forms[each(0, 1)].opener)
    tab.type(css("dialog textarea"), "Tenors take the melody")
    tab.finger_down(css("dialog"), -50.0, 0.0)
    tab.finger_up()
    band.move("Verse", "Intro")
    let_screens_catch_up()
    escape_and_answer(tab, false)
    expect tab.value(css("dialog textarea")) == "Tenors take the melody"
  })
}

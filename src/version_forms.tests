// Leaving the forms in which the arranger describes a version.
import test_tabs { BrowserTab, css }
import server/scenarios
import ./main { play }
import ./rehearsal { timed_example }

with scenarios, test_tabs

const question = "Throw away what you've typed?"

fn escape_and_answer(tab: BrowserTab, closes: Bool) {
  tab.press("escape")
  expect tab.is_visible(question)
  tab.click(if closes { "Throw it away" } else { "Keep editing" })
}

test "Escape asks before it throws away a rewrite" {
  play(() => {
    band = timed_example()
    (runs, tab) = (band.version("Runs"), band.open(band.arranger, "/arrange"))
    tab.click("Rewrite Runs")
    tab.press("escape")
    expect tab.count(css("dialog")) == 0

    tab.click("Rewrite Runs")
    tab.type("What's played now", "Tenors take the melody")
    tab.type("Length of the new take", "3:50")
    escape_and_answer(tab, false)
    expect tab.value("What's played now") == "Tenors take the melody"
    expect tab.value("Length of the new take") == "3:50"
    escape_and_answer(tab, true)
    expect tab.count(css("dialog")) == 0 and band.version("Runs") == runs
    tab.click("Best way")
    expect tab.texts(css(".total strong")) == ["24.0"]
  })
}

test "Escape asks once a new version's name, description or length has been typed" {
  play(() => {
    band = timed_example()
    tab = band.open(band.arranger, "/arrange")
    tab.click("Add a version of Verse")
    field = each("Name", "What's played", "Length")
    tab.type(field, "3")
    escape_and_answer(tab, false)
    expect tab.value(field) == "3"
  })
}

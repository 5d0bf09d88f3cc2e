// The form for rating a run-through. The answers were worked out by hand, from `timed_example`,
// which time_limit.tests sets out.
import calls { Edit }
import test_tabs { BrowserTab, css }
import server/scenarios { kill, start, wait }
import ./account { signed_in }
import ./main { play }
import ./people { invited }
import ./ratings
import ./rehearsal { Rehearsal, leader, timed_example }
import ./run_through { longest_tune, own_stars, strongest }
import ./standings { scores_of }

with scenarios, test_tabs

const opener = "Rate a run-through"

fn open_form(band: Rehearsal, name: Str, screen: Str = "") -> BrowserTab {
  tab = band.open(leader(name), screen)
  tab.click(opener)
  tab
}

fn listed(tab: BrowserTab) -> List<Text> { tab.texts(css(".run-through .played")) }

fn marks(tab: BrowserTab) -> Text { tab.texts(css(".own-stars")).join(", ") }

fn pick(tab: BrowserTab, stars: Int) {
  tab.click("{stars.with_noun("star", "stars")} for the run-through")
}

fn save(tab: BrowserTab, stars: Int) {
  pick(tab, stars)
  tab.click("Save")
}

fn was_told(tab: BrowserTab, count: Int) -> Bool {
  tab.has_text(css(".toast"), "You rated {count} versions and joins.")
    and tab.count(css("dialog")) == 0
}

// As in "Bells, Runs, Roll: 21.0".
fn best(tab: BrowserTab) -> Text {
  "{tab.texts(css(".step strong")).join(", ")}: {tab.texts(css(".total strong")).join("")}"
}

// ## The ticket's cases

test "a leader rates the best way's versions and joins at once, from either screen" {
  play(() => {
    band = timed_example()
    bo = open_form(band, "bo", each("", "/rehearse"))
    expect listed(bo) == strongest and marks(bo) == "To rate, To rate, To rate, To rate, To rate"
    expect bo.texts(css(".run-through li small")) == ["Intro", "Verse", "Ending"]
    expect bo.is_disabled("Save")
    pick(bo, 2)
    expect own_stars(band, signed_in("bo")).is_empty()
    save(bo, 4)
    expect was_told(bo, 5)

    if each(false, true) {
      kill()
      start([])
    }

    tab = band.open(band.arranger)
    expect best(tab) == "Rumble, Runs, Roll: 22.0"
    expect tab.texts(css(".best-way .score")) == ["4.5", "4.5", "4.5", "4.0", "4.5"]
    tab.click("Feedback")
    column = [1, 3, 4, 5].map(number => tab.texts(css("tbody tr > :nth-child({number})")))
    rows = List.filled_by(column[0].size, at => column.map(cells => copy cells[at]).join("|"))
    expect rows.filter(row => row.contains("|bo|")) == strongest.map(title => "{title}|bo|★★★★|")
  })
}

test "a leader's own stars and remark stay, and the new ratings can be withdrawn one by one" {
  play(() => {
    (band, bo) = (timed_example(), leader("bo"))
    band.rate(bo, ["Runs: 2"])
    _ = bo.send(Server.ratings.remark(band.subject("Runs"), Edit.of("", "Muddy")))
    tab = band.open(bo)
    tab.click(opener)
    expect marks(tab) == "To rate, To rate, ★★, To rate, To rate"
    expect tab.is_visible("Your stars go to the 4 that you haven't rated.")
    save(tab, 5)
    expect was_told(tab, 4) and best(tab) == "Rumble, Runs, Roll: 23.0"
    expect own_stars(band, bo) == [5, 5, 2, 5, 5]

    tab.click("Open Runs")
    expect tab.texts(css("q")) == ["Muddy"]
    tab.click("Withdraw your rating of Runs → Roll")
    tab.click("Close")
    expect best(tab) == "Rumble, Runs, Roll: 22.5"
  })
}

test "a leader who has rated them all is told so, and has nothing to save" {
  play(() => {
    band = timed_example()
    (before, tab) = (scores_of(band), band.open(signed_in("ann")))
    tab.click(opener)
    expect marks(tab) == "★★★★★, ★★★★★, ★★★★★, ★★★★, ★★★★★"
    expect tab.is_visible("You've rated them all, so there's nothing to save.")
    expect tab.texts(css("dialog button")) == ["Close"]
    tab.click("Close")
    expect tab.count(css("dialog")) == 0 and scores_of(band) == before
  })
}

test "the form keeps to its way when another becomes the best, even through a reload" {
  play(() => {
    band = timed_example()
    (bo, cy) = (open_form(band, "bo"), open_form(band, "cy", each("", "/rehearse")))
    save(bo, 1)
    expect best(bo) == "Bells, Plain, Roll: 18.0"
    wait(15s)
    if each(false, true) { cy.reload() }
    expect listed(cy) == strongest
    save(cy, 5)
    expect was_told(cy, 5)
    expect own_stars(band, signed_in("cy")) == [5, 5, 5, 5, 5]
    expect scores_of(band).has("Bells: 4.0 from 1") and scores_of(band).has("Plain: 3.0 from 1")

    wait(15s)
    expect best(bo) == "Bells, Plain, Roll: 18.7"
    bo.click("Open Rumble")
    expect bo.has_text(css(".standing"), "which is 0.6 behind.")
    bo.click("Close")
    bo.click(opener)
    expect listed(bo) == ["Bells", "Bells → Plain", "Plain", "Plain → Roll", "Roll"]
  })
}

test "the form lists the way that fits, and spares what's rated on another device meanwhile" {
  play(() => {
    band = timed_example()
    band.set_limit("8:00")
    (tab, other_device) = (open_form(band, "bo"), signed_in("bo"))
    expect listed(tab) == ["Bells", "Bells → Runs", "Runs", "Runs → Roll", "Roll"]
    pick(tab, 3)
    if each(false, true) {
      band.rate(other_device, ["Roll: 5"])
      wait(15s)
      expect marks(tab) == "To rate, To rate, To rate, To rate, ★★★★★"
      tab.click("Save")
    } else {
      tab.set_network(:late_request(2s))
      tab.click("Save")
      band.rate(other_device, ["Roll: 5"])
      tab.set_network(:ok)
      wait(4s)
    }

    expect was_told(tab, 4) and own_stars(band, other_device) == [3, 3, 3, 3, 5]
    expect best(tab) == "Bells, Plain, Roll: 19.5"
  })
}

test "only a leader has the button, and only while there's a best way" {
  play(() => {
    (band, screen) = (timed_example(), each("", "/rehearse"))
    bo = band.open(leader("bo"), screen)
    for other in [copy band.arranger, invited("di").0] {
      expect not band.open(other, screen).is_visible(opener)
    }

    expect bo.is_visible(opener)
    band.set_limit("6:30")
    wait(15s)
    expect not bo.is_visible(opener)
  })
}

test "30 sections are rated at once" {
  set_time_limit(2m)
  play(() => {
    (band, titles) = longest_tune()
    bo = band.open(leader("bo"))
    expect best(bo).ends_with(": 87.0")
    bo.click(opener)
    expect listed(bo) == titles
    save(bo, 4)
    expect was_told(bo, 59) and best(bo).ends_with(": 221.5")
  })
}

test "the button isn't printed" {
  play(() => {
    tab = timed_example().open(leader("bo"), each("", "/rehearse"))
    expect tab.is_visible(opener)
    tab.set_printing(true)
    expect not tab.is_visible(opener)
  })
}

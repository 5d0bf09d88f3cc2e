// The form for rating a run-through. The answers were worked out by hand, from `timed_example`.
import calls { Edit, Seen }
import test_tabs { BoundingBox, BrowserTab, css }
import server/scenarios { becomes_true, wait }
import ./arranging
import ./main { play, restart }
import ./outlines { Name }
import ./ratings
import ./helpers/band { give_role, invited, leader, signed_in }
import ./helpers/examples { Upset, longest_tune, strongest_way, timed_example, upset_the_ending }
import ./helpers/rehearsal { Rehearsal, own_stars, scores_of }
import ./helpers/screens { best, let_screens_catch_up }

with scenarios, test_tabs

const opener = "Rate a run-through"

fn open_form(band: Rehearsal, name: Str, screen: Str = "") -> BrowserTab {
  tab = band.open(leader(name), screen)
  tab.click(opener)
  tab
}

fn listed(tab: BrowserTab) -> List<Text> { tab.texts(css(".run-through .played")) }

fn marks(tab: BrowserTab) -> Text { tab.texts(css(".own-stars")).join(", ") }

fn pick(tab: BrowserTab, stars: Int) {
  tab.click("{stars.with_noun("star", "stars")} for the run-through")
}

fn save(tab: BrowserTab, stars: Int) {
  pick(tab, stars)
  tab.click("Save")
}

fn was_told(tab: BrowserTab, count: Int) -> Bool {
  tab.has_text(css(".toast"), "You rated {count} versions and joins.")
    and tab.count(css("dialog")) == 0
}

// ## Opening and saving it

test "a leader rates the best way's versions and joins at once, from either screen" {
  play(() => {
    band = timed_example()
    bo = open_form(band, "bo", each("", "/rehearse"))
    expect listed(bo) == strongest_way
      and marks(bo) == "To rate, To rate, To rate, To rate, To rate"
    expect bo.texts(css(".run-through li small")) == ["Intro", "Verse", "Ending"]
    expect bo.is_disabled("Save")
    pick(bo, 2)
    expect own_stars(band, signed_in("bo")).is_empty()
    save(bo, 4)
    expect was_told(bo, 5)

    if each(false, true) { restart() }

    tab = band.open(band.arranger)
    expect best(tab) == "Rumble, Runs, Roll: 22.0"
    expect tab.texts(css(".best-way .score")) == ["4.5", "4.5", "4.5", "4.0", "4.5"]
    tab.click("Feedback")
    column = [1, 3, 4, 5].map(number => tab.texts(css("tbody tr > :nth-child({number})")))
    rows = List.filled_by(column[0].size, at => column.map(cells => copy cells[at]).join("|"))
    expect rows.filter(row => row.contains("|bo|"))
      == strongest_way.map(title => "{title}|bo|★★★★|")
  })
}

test "a leader's own stars and remark stay, and the new ratings can be withdrawn one by one" {
  play(() => {
    (band, bo) = (timed_example(), leader("bo"))
    band.rate(bo, ["Runs: 2"])
    _ = bo.send(Server.ratings.remark(band.subject("Runs"), Edit.of("", "Muddy")))
    tab = band.open(bo)
    tab.click(opener)
    expect marks(tab) == "To rate, To rate, ★★, To rate, To rate"
    expect tab.is_visible("Your stars go to the 4 that you haven't rated.")
    save(tab, 5)
    expect was_told(tab, 4) and best(tab) == "Rumble, Runs, Roll: 23.0"
    expect own_stars(band, bo) == [5, 5, 2, 5, 5]

    tab.click("Open Runs")
    expect tab.texts(css("q")) == ["Muddy"]
    tab.click("Withdraw your rating of Runs → Roll")
    tab.click("Close")
    expect best(tab) == "Rumble, Runs, Roll: 22.5"
  })
}

test "a leader who has rated them all is told so, and has nothing to save" {
  play(() => {
    band = timed_example()
    (before, tab) = (scores_of(band), band.open(signed_in("ann")))
    tab.click(opener)
    expect marks(tab) == "★★★★★, ★★★★★, ★★★★★, ★★★★, ★★★★★"
    expect tab.is_visible("You've rated them all, so there's nothing to save.")
    expect tab.texts(css("dialog button")) == ["Close"]
    tab.click("Close")
    expect tab.count(css("dialog")) == 0 and scores_of(band) == before
  })
}

test "the form keeps to its way when another becomes the best, even through a reload" {
  play(() => {
    band = timed_example()
    (bo, cy) = (open_form(band, "bo"), open_form(band, "cy", each("", "/rehearse")))
    save(bo, 1)
    expect best(bo) == "Bells, Plain, Roll: 18.0"
    let_screens_catch_up()
    if each(false, true) { cy.reload() }
    expect listed(cy) == strongest_way
    save(cy, 5)
    expect was_told(cy, 5)
    expect own_stars(band, signed_in("cy")) == [5, 5, 5, 5, 5]
    expect scores_of(band).has("Bells: 4.0 from 1") and scores_of(band).has("Plain: 3.0 from 1")

    let_screens_catch_up()
    expect best(bo) == "Bells, Plain, Roll: 18.7"
    bo.click("Open Rumble")
    expect bo.has_text(css(".standing"), "which is 0.6 behind.")
    bo.click("Close")
    bo.click(opener)
    expect listed(bo) == ["Bells", "Bells → Plain", "Plain", "Plain → Roll", "Roll"]
  })
}

test "the form lists the way that fits, and spares what's rated on another device meanwhile" {
  play(() => {
    band = timed_example()
    band.set_limit("8:00")
    (tab, other_device) = (open_form(band, "bo"), signed_in("bo"))
    expect listed(tab) == ["Bells", "Bells → Runs", "Runs", "Runs → Roll", "Roll"]
    pick(tab, 3)
    if each(false, true) {
      band.rate(other_device, ["Roll: 5"])
      let_screens_catch_up()
      expect marks(tab) == "To rate, To rate, To rate, To rate, ★★★★★"
      tab.click("Save")
    } else {
      tab.set_network(:late_request(2s))
      tab.click("Save")
      band.rate(other_device, ["Roll: 5"])
      tab.set_network(:ok)
      wait(4s)
    }

    expect was_told(tab, 4) and own_stars(band, other_device) == [3, 3, 3, 3, 5]
    expect best(tab) == "Bells, Plain, Roll: 19.5"
  })
}

test "only a leader has the button, and only while there's a best way" {
  play(() => {
    (band, screen) = (timed_example(), each("", "/rehearse"))
    bo = band.open(leader("bo"), screen)
    for other in [copy band.arranger, invited("di")] {
      expect not band.open(other, screen).is_visible(opener)
    }

    expect bo.is_visible(opener)
    band.set_limit("6:30")
    let_screens_catch_up()
    expect not bo.is_visible(opener)
  })
}

test "30 sections are rated at once" {
  set_time_limit(2m)
  play(() => {
    (band, titles) = longest_tune()
    bo = band.open(leader("bo"))
    expect best(bo).ends_with(": 87.0")
    bo.click(opener)
    expect listed(bo) == titles
    save(bo, 4)
    expect was_told(bo, 59) and best(bo).ends_with(": 221.5")
  })
}

// ## While the form is open

test "a form whose way the arranger has changed says so, and saves nothing" {
  play(() => {
    (band, upset) = (timed_example(), each(Upset.rewrite, Upset.removal, Upset.move))
    tab = open_form(band, "bo")
    pick(tab, 4)
    if each(false, true) {
      tab.set_network(:late_request(2s))
      tab.click("Save")
    }

    upset_the_ending(band, upset)
    tab.set_network(:ok)
    let_screens_catch_up()
    expect tab.has_text(css("dialog"), "so none of it can be saved here.")
    expect not tab.is_visible("Save") and own_stars(band, signed_in("bo")).is_empty()
    last_mark = if upset is :move { "To rate" } else { "Changed" }
    expect marks(tab) == "To rate, To rate, To rate, Changed, {last_mark}"
    expect listed(tab)[4] == if upset is :removal { "A removed version" } else { "Roll" }
  })
}

test "a form outlasts the best way and a locked phone, and follows a new name" {
  play(() => {
    band = timed_example()
    tab = open_form(band, "bo", each("", "/rehearse"))
    tab.hide()
    band.set_limit("6:30")
    runs = band.version("Runs").id
    _ = band.arranger.send(Server.arranging.rename_version(runs, Edit.of("Runs", "Scales")))
    wait(9m)
    tab.show()
    wait(2s)
    expect listed(tab) == ["Rumble", "Rumble → Scales", "Scales", "Scales → Roll", "Roll"]
    save(tab, 4)
    expect was_told(tab, 5) and not tab.is_visible(opener)
  })
}

test "a later take is shown as such, and is the one that's rated" {
  play(() => {
    band = timed_example()
    band.rewrite("Roll")
    band.rate(signed_in("ann"), ["Runs → Roll: 4"])
    tab = open_form(band, "bo")
    expect listed(tab)[3..] == ["Runs → Roll Take 2", "Roll Take 2"]
    save(tab, 2)
    expect was_told(tab, 5) and scores_of(band).has("Roll: 2.0 from 1")
  })
}

test "a rating that's withdrawn while the form is open gets the run-through's stars" {
  play(() => {
    (band, ann) = (timed_example(), signed_in("ann"))
    tab = band.open(ann)
    tab.click(opener)
    ann.send(Server.ratings.rate(Seen.of(band.subject("Runs")), none))
    let_screens_catch_up()
    save(tab, 2)
    expect tab.has_text(css(".toast"), "You rated 1 version or join.")
    expect scores_of(band).has("Runs: 2.0 from 1")
  })
}

test "a save that another device has beaten says that nothing was saved" {
  play(() => {
    band = timed_example()
    (tab, other_device) = (open_form(band, "bo"), signed_in("bo"))
    tab.set_network(:late_request(2s))
    save(tab, 2)
    _ = other_device.send(Server.ratings.rate_run_through(band.run_through(strongest_way), 5))
    tab.set_network(:ok)
    wait(4s)
    expect tab.has_text(css(".toast"), "You had rated them all, so nothing was saved.")
    expect own_stars(band, other_device) == [5, 5, 5, 5, 5]
  })
}

test "the leader is told the true count, whatever the network does to the save" {
  play(() => {
    band = timed_example()
    tab = open_form(band, "bo")
    tab.set_network(each(:lost_request(1), :lost_reply(1), :repeat(1s)))
    save(tab, 4)
    expect becomes_true(20s, () => was_told(tab, 5))
    wait(5s)
    expect own_stars(band, signed_in("bo")) == [4, 4, 4, 4, 4]
  })
}

test "with no signal the form keeps its stars, and can be saved later" {
  play(() => {
    tab = open_form(timed_example(), "bo")
    tab.set_network(:offline)
    save(tab, 4)
    wait(1m)
    expect tab.has_text(css("dialog"), "The server can't be reached")
    tab.set_network(:ok)
    let_screens_catch_up()
    tab.click("Save")
    expect was_told(tab, 5)
  })
}

test "Cancel saves nothing, and the next form starts with no stars" {
  play(() => {
    band = timed_example()
    tab = open_form(band, "bo")
    pick(tab, 4)
    tab.click("Cancel")
    expect tab.address() == "/tunes/{band.tune_id}"
    tab.click(opener)
    expect tab.is_disabled("Save") and own_stars(band, signed_in("bo")).is_empty()
  })
}

test "a leader who becomes a player loses the form" {
  play(() => {
    band = timed_example()
    tab = open_form(band, "bo")
    give_role(band.arranger, "bo", :player)
    let_screens_catch_up()
    expect tab.count(css("dialog")) == 0 and not tab.is_visible(opener)
  })
}

test "a mangled address has nothing to save" {
  play(() => {
    query = each("played=", "played=x", "played=x.y", "played=x.1", "played=x.1&".repeat(31))
    tab = timed_example().open(leader("bo"), "?{query}")
    expect best(tab) == "Rumble, Runs, Roll: 24.0" and not tab.is_visible("Save")
  })
}

// ## Closing it by accident

const question = "Close without rating this run-through?"
const not_the_best = "This is no longer the best way. You can still rate it."

// The form is along the right edge of a wide screen.
fn tap_beside(tab: BrowserTab) {
  tab.finger_down(css(".run-through"), -100.0, 200.0)
  tab.finger_up()
}

fn answer(tab: BrowserTab, closes: Bool) {
  expect tab.is_visible(question)
  tab.click(if closes { "Close without rating" } else { "Keep it open" })
}

test "a tap beside the form or Escape asks first, and no keeps the way that was played" {
  play(() => {
    band = timed_example()
    bo = open_form(band, "bo", each("", "/rehearse"))
    pick(bo, 5)
    expect not bo.is_visible(not_the_best)
    band.rate(leader("cy"), ["Rumble: 1", "Rumble → Runs: 1", "Runs: 1", "Runs → Roll: 1"])
    let_screens_catch_up()
    tap_beside(bo)
    answer(bo, false)
    bo.press("escape")
    answer(bo, false)
    expect bo.is_visible(not_the_best) and listed(bo) == strongest_way
    expect bo.attribute("5 stars for the run-through", "aria-pressed") == "true"

    bo.click("Save")
    expect was_told(bo, 5) and best(band.open(band.arranger)) == "Bells, Plain, Roll: 20.0"
    expect scores_of(band).has("Rumble: 3.7 from 3") and scores_of(band).has("Runs: 3.7 from 3")
  })
}

test "the form says when there's no best way, and only Escape with something to save asks" {
  play(() => {
    band = timed_example()
    bo = open_form(band, "bo")
    for limit in ["6:30", ""] {
      band.set_limit(limit)
      let_screens_catch_up()
      expect bo.is_visible(not_the_best) == (limit != "")
    }

    bo.press("escape")
    answer(bo, true)
    expect bo.count(css("dialog")) == 0 and own_stars(band, signed_in("bo")).is_empty()
    bo.click(opener)
    bo.click("Cancel")
    expect bo.count(css("dialog")) == 0

    ann = band.open(signed_in("ann"))
    ann.click(opener)
    ann.press("escape")
    expect ann.count(css("dialog")) == 0
  })
}

// What may happen while Bo's form is open on Rumble, Runs and Roll.
table Meanwhile    | can_save: Bool | is_still_best: Bool {
  nothing          | true           | true
  rival_removed    | true           | true
  he_rates_some    | true           | true
  shorter_way_wins | true           | false
  nothing_fits     | true           | false
  way_grows        | true           | false
  he_rates_all     | false          | false
  rewrite          | false          | false
  move             | false          | false
}

fn bring_about(band: Rehearsal, change: Meanwhile) {
  match change {
    :nothing => {}
    :rival_removed =>
      band.arranger.send(Server.arranging.remove_version(Seen.of(band.version("Bells"))))
    :he_rates_some => band.rate(signed_in("bo"), ["Runs: 5", "Roll: 5"])
    :shorter_way_wins => band.set_limit("8:00")
    :nothing_fits => band.set_limit("6:30")
    :way_grows => {
      coda = band.arranger.send(Server.arranging.add_section(band.tune_id, "Coda"))
      _ = band.arranger.send(Server.arranging.add_version(band.tune_id, coda, "Crash", ""))
      band.rate(signed_in("ann"), ["Roll → Crash: 3"])
    }
    :he_rates_all =>
      band.rate(signed_in("bo"), strongest_way.map(title => "{title}: 1").map(it => it[..]))
    :rewrite => upset_the_ending(band, :rewrite)
    :move => upset_the_ending(band, :move)
  }
}

// Every way out of a sheet, apart from its buttons. A second Escape declines the question, and a
// browser is readier to close a dialog by itself at a third.
type Slip = escape | three_escapes | tap | double_tap | click | swipe

fn make_slip(tab: BrowserTab, slip: Slip) {
  match slip {
    :escape => tab.press("escape")
    :three_escapes => for _ in 0..3 { tab.press("escape") }
    :tap => tap_beside(tab)
    :double_tap => {
      tap_beside(tab)
      if tab.is_visible(question) {
        tab.finger_down(css("dialog.confirm"), -100.0, 0.0)
        tab.finger_up()
      }
    }
    :click => {
      tab.point_at(css(".run-through"), -100.0, 200.0)
      tab.pointer_down()
      tab.pointer_up()
    }
    :swipe => {
      tab.finger_down(css(".run-through h2"), 10.0, 10.0)
      tab.finger_move(css(".run-through h2"), 400.0, 10.0)
      tab.finger_up()
    }
  }

  wait(1s)
}

test "whatever has happened, no slip closes a form that could be saved, and any closes one that can't" (
  change: Meanwhile,
) {
  set_time_limit(5m)
  play(() => {
    band = timed_example()
    tab = open_form(band, "bo")
    address = tab.address()
    bring_about(band, change)
    let_screens_catch_up()
    for slip in Slip.all {
      expect tab.is_visible("Save") == change.can_save
      expect tab.is_visible(not_the_best) == (change.can_save and not change.is_still_best)
      place = tab.bounding_box(css(".run-through"))
      make_slip(tab, slip)
      if change.can_save {
        answer(tab, false)
        expect listed(tab) == strongest_way and tab.bounding_box(css(".run-through")) == place
      } else {
        expect tab.count(css("dialog")) == 0
        tab.visit(address)
        wait(1s)
      }
    }
  })
}

// ## On a phone and on paper

test "on a small phone, the stars and Save are big enough and need no scrolling with 30 sections" {
  set_time_limit(2m)
  play(() => {
    band = longest_tune().0
    long_name = Edit.of("v0", Name("W".repeat(60)))
    _ = band.arranger.send(Server.arranging.rename_version(band.version("v0").id, long_name))
    tab = band.open(leader("bo"))
    tab.resize(320, 568)
    expect tab.bounding_box(opener).height >= 44.0
    tab.click(opener)
    tab.reload()
    expect listed(tab).size == 59 and not tab.overflows_horizontally(css("dialog, dialog ol"))
    for target in ["1 star for the run-through", "5 stars for the run-through", "Save"] {
      BoundingBox { x, y, width, height } = tab.bounding_box(target)
      expect width >= 44.0 and height >= 44.0
      expect 0.0 <= x <= 320.0 - width and 0.0 <= y <= 568.0 - height
    }
  })
}

test "the button isn't printed" {
  play(() => {
    tab = timed_example().open(leader("bo"), each("", "/rehearse"))
    expect tab.is_visible(opener)
    tab.set_printing(true)
    expect not tab.is_visible(opener)
  })
}

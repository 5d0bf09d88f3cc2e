// Screens stay open through a whole rehearsal, while the arranger changes the tune under them.
import calls { Seen }
import random
import test_tabs { css }
import server/scenarios { wait }
import ./arranging
import ./main { play }
import ./helpers/band { disable, enable, give_role, leader, sign_in_by_form, signed_in }
import ./helpers/examples { worked_example }
import ./helpers/rehearsal { Rehearsal }
import ./helpers/screens { let_screens_catch_up }

with scenarios, test_tabs

test "every open screen follows as sections move and parts are removed" {
  play(() => {
    (band, ann) = (worked_example(), signed_in("ann"))
    sheet = band.open(ann, "?version={band.version("Hush").id}")
    last_section = band.open(ann, "/rehearse?section={band.section("Jam").id}")
    feedback = band.open(band.arranger, "/feedback")

    band.arranger.send(Server.arranging.remove_version(Seen.of(band.version("Runs"))))
    let_screens_catch_up()
    expect sheet.texts(css("dialog h3"))
      == ["On its own", "Bells → Hush", "Rumble → Hush", "Hush → Iron"]

    band.move("Jam", "Intro")
    let_screens_catch_up()
    expect last_section.texts(css("h2")) == ["Versions of Jam", "Joins into Intro"]

    for name in ["Verse", "Jam"] {
      band.arranger.send(Server.arranging.remove_section(band.tune_id, Seen.of(band.section(name))))
    }

    let_screens_catch_up()
    expect sheet.count(css("dialog")) == 0 and sheet.texts(css(".total strong")) == ["4.5"]
    expect last_section.texts(css("h3")) == ["Bells", "Rumble"]
    expect feedback.count(css("tbody tr")) == 3

    band.arranger.send(Server.arranging.remove_tune(Seen.of(band.outline())))
    let_screens_catch_up()
    for tab in [sheet, last_section, feedback] {
      expect tab.is_visible("That tune isn't here. It may have been removed.")
    }
  })
}

test "a leader who is rating the first section stays on it when another is moved before it" {
  play(() => {
    band = Rehearsal(["Intro: A, B", "Verse: A, B"])
    tab = band.open(leader("ann"))
    tab.click("Rehearse")
    band.move("Verse", "Intro")
    let_screens_catch_up()
    expect tab.texts(css("h2")) == ["Versions of Intro"]

    tab.back()
    expect tab.address() == "/tunes/{band.tune_id}"
  })
}

test "however it was opened, a rehearsal screen only leaves a section that's removed" (seed: u32) {
  set_time_limit(2m)
  play(() => {
    (band, ann) = (Rehearsal(["1: A", "2: A", "3: A", "4: A", "5: A"]), leader("ann"))
    tabs = ["", "?section=gone", "?section={band.section("3").id}"].map(
      query => band.open(ann, "/rehearse{query}")
    )

    var rng = random.new(seed)
    for _ in 0..4 {
      shown = tabs.map(tab => copy tab.texts(css("h2"))[0])
      sections = band.outline().sections
      (section, other) = (sections[rng.below(sections.size)], sections[rng.below(sections.size)])
      is_removed = rng.below(3) == 0
      if is_removed {
        band.arranger.send(Server.arranging.remove_section(band.tune_id, Seen.of(section)))
      } else {
        band.move(section.name, other.name)
      }

      wait(5s)
      for i, tab in tabs {
        has_gone = is_removed and shown[i] == "Versions of {section.name}"
        expect (tab.texts(css("h2"))[0] != shown[i]) == has_gone
      }
    }
  })
}

test "a leader who becomes a player loses the stars, but their ratings still count" {
  play(() => {
    band = worked_example()
    tab = band.open(signed_in("bo"), "/rehearse")
    give_role(band.arranger, "bo", :player)
    let_screens_catch_up()
    expect tab.count(css(".star-picker")) == 0
    expect tab.texts(css(".tally-score"))[0] == "4.5 from 2 leaders"
  })
}

test "a disabled leader's screen is hidden, and has his half-typed remark when he signs in again" {
  play(() => {
    band = Rehearsal(["Intro: Bells"])
    tab = band.open(leader("bo"), "/rehearse")
    tab.click("4 stars for Bells")
    tab.click("Remark on Bells")
    tab.type("Remark", "The basses drag")
    disable(band.arranger, "bo")
    let_screens_catch_up()
    expect tab.is_visible("Your session has ended.")
    expect not tab.is_visible("Savannah Grass") and not tab.is_visible("Bells")

    enable(band.arranger, "bo")
    sign_in_by_form(tab, "bo", "a-password")
    expect not tab.is_visible("Your session has ended.") and tab.is_visible("Savannah Grass")
    expect tab.value("Remark") == "The basses drag"
  })
}

test "a rewrite that someone else has beaten is stopped, and keeps what was typed" {
  play(() => {
    band = worked_example()
    tab = band.open(band.arranger, "/arrange")
    tab.click("Rewrite Bells")
    tab.type("What's played now", "Slower.")
    band.rewrite("Bells")
    let_screens_catch_up()
    tab.click("Rewrite and clear ratings")
    expect tab.has_text(css("dialog"), "changed since") and band.version("Bells").take_number == 2
    tab.click("Rewrite and clear ratings")
    expect band.version("Bells").notes == "Slower."
  })
}

test "no screen breaks under random presses" {
  set_time_limit(3m)
  play(() => {
    band = worked_example()
    (name, screen) = each(("ann", ""), ("ann", "/rehearse"), ("arranger", "/arrange"))
    band.open(signed_in(name), screen).run_random_steps(60)
  })
}

import test_tabs { css }
import server/scenarios { wait }
import ./main { play }
import ./roles { Role }
import ./helpers/band { invited }
import ./helpers/examples { timed_example }
import ./helpers/rehearsal { Rehearsal, typed }

with scenarios

test "a section moves to just before another, or to the end" {
  play(() => {
    band = Rehearsal(["Intro: Bells", "Verse: Plain, Runs", "Jam: Iron"])
    band.move("Jam", "Verse")
    expect band.plan() == ["Intro: Bells", "Jam: Iron", "Verse: Plain, Runs"]
    band.move("Intro", none)
    band.move("Verse", "Verse")
    expect band.plan() == ["Jam: Iron", "Verse: Plain, Runs", "Intro: Bells"]
  })
}

test "two sections can't share a name, and nor can two versions of one section" {
  play(() => {
    band = Rehearsal(["Intro: Plain, Bells", "Verse: Plain"])
    (arranger, tune, intro) = (band.arranger, band.tune_id, band.section("Intro").id)
    expect arranger.send(Server.arranging.add_section(tune, " INTRO")) fails e
      and e.message == "This tune already has a section with that name."
    expect arranger.send(
      Server.arranging.rename_section(tune, intro, Edit.of("Intro", "verse"))
    ) fails e and e.kind is :invalid
    expect arranger.send(Server.arranging.add_version(tune, intro, "bells", "")) fails e
      and e.message == "This section already has a version with that name."

    bells = band.version("Bells").id
    expect arranger.send(Server.arranging.rename_version(bells, Edit.of("Bells", "Plain"))) fails e
      and e.kind is :invalid
    _ = arranger.send(Server.arranging.rename_version(bells, Edit.of("Bells", "BELLS")))
    expect band.plan() == ["Intro: Plain, BELLS", "Verse: Plain"]
  })
}

test "a tune takes 30 sections, and a section 6 versions" with test_tabs {
  play(() => {
    band = Rehearsal(["1: a, b, c, d, e, f"])
    (arranger, tune) = (band.arranger, band.tune_id)
    expect arranger.send(Server.arranging.add_version(tune, band.section("1").id, "g", "")) fails e
      and e.message == "A section can have up to 6 versions."
    for number in 2..=30 {
      _ = arranger.send(Server.arranging.add_section(tune, "{number}"))
    }

    expect arranger.send(Server.arranging.add_section(tune, "31")) fails e
      and e.message == "A tune can have up to 30 sections."

    tab = band.open(arranger, "/arrange")
    expect tab.is_visible("A tune can have up to 30 sections.")
      and not tab.is_visible("Add section")
    expect tab.is_visible("A section can have up to 6 versions.")
  })
}

test "a version can't be added to a section of another tune, or to one that has gone" {
  play(() => {
    (band, other) = (Rehearsal(["Intro: Bells"]), Rehearsal(["Verse: Plain"]))
    intro = band.section("Intro")
    expect band.arranger.send(
      Server.arranging.add_version(other.tune_id, intro.id, "New", "")
    ) fails e and e.kind is :not_found
    band.arranger.send(Server.arranging.remove_section(band.tune_id, Seen.of(intro)))
    expect band.arranger.send(
      Server.arranging.add_version(band.tune_id, intro.id, "New", "")
    ) fails e and e.message == "That section has been removed."
  })
}

test "nothing is rewritten or removed from a screen that's out of date" {
  play(() => {
    band = Rehearsal(["Intro: Bells"])
    (tune, intro, bells) = (band.outline(), band.section("Intro"), band.version("Bells"))
    band.rewrite("Bells")
    for call in [
      Server.arranging.rewrite_version(Seen.of(bells), "Mine."),
      Server.arranging.remove_version(Seen.of(bells)),
      Server.arranging.remove_section(tune.id, Seen.of(intro)),
      Server.arranging.remove_tune(Seen.of(tune)),
    ] {
      expect band.arranger.send(call) fails e and e.code == "changed_elsewhere"
    }

    expect band.version("Bells") == Version { ..bells, notes: "Rewritten.", take_number: 2 }
  })
}

test "nobody but an arranger changes a tune" {
  play(() => {
    band = Rehearsal(["Intro: Bells", "Verse: Plain"])
    ann = invited("ann", each(Role.waiting, Role.player, Role.leader))
    (tune, intro, bells) = (band.outline(), band.section("Intro"), band.version("Bells"))
    for reply in [
      ann.post_call(Server.arranging.rename_tune(tune.id, Edit.of(tune.name, "Mine"))),
      ann.post_call(Server.arranging.set_limit(tune.id, Edit.of(tune.limit, typed("8:00")))),
      ann.post_call(
        Server.arranging.set_length(band.take_of("Bells"), Edit.of(bells.length, typed("1:00")))
      ),
      ann.post_call(Server.arranging.remove_tune(Seen.of(tune))),
      ann.post_call(Server.arranging.add_section(tune.id, "Mine")),
      ann.post_call(Server.arranging.rename_section(tune.id, intro.id, Edit.of("Intro", "Mine"))),
      ann.post_call(Server.arranging.move_section(tune.id, intro.id, none)),
      ann.post_call(Server.arranging.remove_section(tune.id, Seen.of(intro))),
      ann.post_call(Server.arranging.add_version(tune.id, intro.id, "Mine", "")),
      ann.post_call(Server.arranging.rename_version(bells.id, Edit.of("Bells", "Mine"))),
      ann.post_call(Server.arranging.rewrite_version(Seen.of(bells), "Mine.")),
      ann.post_call(Server.arranging.remove_version(Seen.of(bells))),
    ] {
      expect reply.status() == 403
    }

    expect band.outline() == tune
  })
}

// ## Through the page

test "the arranger writes a tune, and is told of a mistake" with test_tabs {
  play(() => {
    band = Rehearsal([])
    tab = band.open(band.arranger, "/arrange")
    for name in ["Intro", "Verse", "verse"] {
      tab.type("New section", name)
      tab.click("Add section")
    }

    expect tab.is_visible("This tune already has a section with that name.")
    tab.click("Add a version of Verse")
    tab.type("Name", "Runs")
    tab.type("What's played", "Tenors run up in sixths.")
    tab.click("Add version")
    expect band.plan() == ["Intro: ", "Verse: Runs"] and tab.is_visible("Tenors run up in sixths.")

    tab.click("Rewrite Runs")
    expect tab.value("What's played now") == "Tenors run up in sixths."
    tab.type("What's played now", "Tenors run down.")
    tab.click("Rewrite and clear ratings")
    expect tab.texts(css("h3")) == ["Runs Take 2"] and tab.is_visible("Tenors run down.")
  })
}

test "the arranger renames and removes a version, a section and a tune" with test_tabs {
  play(() => {
    band = Rehearsal(["Intro: Bells, Rumble", "Verse: Plain"])
    tab = band.open(band.arranger, "/arrange")
    for name in ["Bells", "Verse", "Savannah Grass"] {
      tab.click("More for {name}")
      tab.click("Rename")
      tab.type("Name", "New {name}")
      tab.click("Save")
    }

    expect band.plan() == ["Intro: New Bells, Rumble", "New Verse: Plain"]
    for name in ["Rumble", "New Verse"] {
      tab.click("More for {name}")
      tab.click("Remove")
      tab.click("Remove")
    }

    expect band.plan() == ["Intro: New Bells"]
    tab.click("More for New Savannah Grass")
    tab.click("Remove")
    tab.click("Remove")
    expect tab.address() == "/" and tab.is_visible("There are no tunes yet.")
  })
}

test "Remove says what would go, and Cancel keeps it all" with test_tabs {
  play(() => {
    band = timed_example()
    (before, tab) = (band.outline(), band.open(band.arranger, "/arrange"))
    for (name, loss) in [
      ("Runs", "Its ratings and those of its joins go with it."),
      ("Verse", "Its versions and their ratings go with it."),
      ("Savannah Grass", "All of its sections, versions and ratings go with it."),
    ] {
      tab.click("More for {name}")
      tab.click("Remove")
      expect tab.is_visible("Remove {name}?") and tab.is_visible(loss)
      tab.click("Cancel")
    }

    expect band.outline() == before
    tab.click("Best way")
    expect tab.texts(css(".total strong")) == ["24.0"]
  })
}

test "a section that's moved stays put while that's being saved" with test_tabs {
  play(() => {
    band = Rehearsal(["Intro: Bells", "Verse: Plain", "Jam: Iron"])
    tab = band.open(band.arranger, "/arrange")
    tab.set_network(:late_request(2s))
    tab.focus(css(".running-order li:first-child button"))
    for key in ["space", "down", "space"] { tab.press(key) }
    expect tab.texts(css(".running-order li")) == ["Verse", "Intro", "Jam"]
    wait(10s)
    expect tab.texts(css(".section-card h2")) == ["Verse", "Intro", "Jam"]
  })
}

test "a version is rewritten once, whatever the network does" with test_tabs {
  play(() => {
    band = Rehearsal(["Intro: Bells"])
    tab = band.open(band.arranger, "/arrange")
    tab.click("Rewrite Bells")
    tab.set_network(each(:lost_request(1), :lost_reply(1), :repeat(5s)))
    tab.click("Rewrite and clear ratings")
    wait(45s)
    expect band.version("Bells").take_number == 2 and not tab.is_visible("Cancel")
  })
}

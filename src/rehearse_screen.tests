import test_tabs { BrowserTab, css }
import server/scenarios { becomes_true, wait }
import ./main { play }
import ./helpers/band { invited, leader, signed_in }
import ./helpers/examples { worked_example }
import ./helpers/rehearsal { Rehearsal, scores_of }

with scenarios, test_tabs

fn lit_stars(tab: BrowserTab) -> Int { tab.count(css(".lit")) }

test "a leader rates a version and a join, changes their mind, and withdraws" {
  play(() => {
    band = Rehearsal(["Intro: Bells", "Verse: Plain, Runs"])
    tab = band.open(leader("ann"))
    tab.click("Rehearse")
    for choice in ["2 stars for Bells", "4 stars for Bells", "1 star for Bells → Runs"] {
      tab.click(choice)
    }

    expect scores_of(band) == ["Bells: 4.0 from 1", "Bells → Runs: 1.0 from 1"]
    expect lit_stars(tab) == 5 and tab.texts(css("[role=tab]")) == ["Intro 2/3", "Verse 0/2"]
    tab.click("Withdraw your rating of Bells")
    expect scores_of(band) == ["Bells → Runs: 1.0 from 1"] and lit_stars(tab) == 1
  })
}

test "the words under the stars say what the leader's rating means" {
  play(() => {
    tab = Rehearsal(["Intro: Bells"]).open(leader("bo"), "/rehearse")
    words = css(".star-picker small")
    expect tab.texts(words) == ["Not rated by you"]
    for at, meaning in ["Doesn't work", "Rough", "Will do", "Strong", "Sweet pan!"] {
      tab.click("{(at + 1).with_noun("star", "stars")} for Bells")
      expect tab.texts(words) == [meaning]
    }

    tab.click("Withdraw your rating of Bells")
    expect tab.texts(words) == ["Not rated by you"]
  })
}

test "a leader is told when a section has no version, or a tune no section" {
  play(() => {
    (band, bo) = (Rehearsal(["Intro: Bells", "Verse"]), leader("bo"))
    tab = band.open(bo, "/rehearse")
    expect tab.texts(css("[role=tab]")) == ["Intro 0/1", "Verse 0/0"]
    expect tab.is_visible("Both sections need a version first.")
    tab.click("Verse 0/0")
    expect tab.is_visible("The arranger hasn't written one yet.")

    tab.click("Best way")
    expect tab.has_text(css(".joins-to-try"), "These will appear when every section has a version.")
    expect tab.texts(css(".map-row > p")) == ["No version yet"]

    bare = Rehearsal([]).open(bo, "/rehearse")
    expect bare.is_visible("There's nothing to rehearse until the arranger adds a section.")
  })
}

test "a leader sees the band's scores beside their own stars, and which joins to try" {
  play(() => {
    tab = worked_example().open(signed_in("bo"), "/rehearse")
    expect tab.texts(css("[role=tab]")) == ["Intro 2/8", "Verse 1/6", "Jam 0/1"]
    expect tab.texts(css(".tally-score"))[..5] == [
      "4.5 from 2 leaders", "3.0 from 1 leader", "1.5 from 2 leaders", "5.0 from 1 leader",
      "Unrated",
    ]
    expect lit_stars(tab) == 4 + 2
    expect tab.texts(css("h3:has(+ .promising)")) == ["Bells → Hush", "Rumble → Runs"]
    expect tab.texts(css("h3:has(+ .best)")) == ["Bells", "Bells → Plain"]

    tab.click("Verse 1/6")
    tab.reload()
    expect tab.texts(css("h3"))
      == ["Runs", "Plain", "Hush", "Runs → Iron", "Plain → Iron", "Hush → Iron"]
  })
}

test "a remark stays when the stars change, and goes with the rating" {
  play(() => {
    band = Rehearsal(["Intro: Bells"])
    tab = band.open(leader("ann"), "/rehearse")
    tab.click("2 stars for Bells")
    tab.click("Remark on Bells")
    tab.type("Remark", "x".repeat(301))
    tab.click("Save")
    expect tab.is_visible("Keep the remark to 300 characters.")
    tab.type("Remark", "The basses drag.")
    tab.click("Save")
    tab.click("3 stars for Bells")
    expect tab.texts(css("q")) == ["The basses drag."]

    tab.click("Withdraw your rating of Bells")
    tab.click("5 stars for Bells")
    expect tab.count(css("q")) == 0
  })
}

test "stars that are overtaken by a rewrite go back, and the leader is told why" {
  play(() => {
    band = Rehearsal(["Intro: Bells"])
    tab = band.open(leader("ann"), "/rehearse")
    tab.set_network(:late_request(2s))
    tab.click("5 stars for Bells")
    expect lit_stars(tab) == 5
    band.rewrite("Bells")
    expect becomes_true(10s, () => tab.has_text(css("body"), "Bells has been rewritten."))
    expect lit_stars(tab) == 0 and scores_of(band).is_empty()
  })
}

test "stars for a join that was just played don't count for a take that has arrived since" {
  play(() => {
    band = Rehearsal(["Intro: Bells", "Verse: Plain"])
    tab = band.open(leader("ann"), "/rehearse")
    if each(false, true) { tab.hide() }  // as when the phone is locked while they play
    band.rewrite("Plain")
    wait(5s)
    tab.show()
    wait(2s)
    tab.click("5 stars for Bells → Plain")
    wait(5s)
    expect scores_of(band).is_empty() and lit_stars(tab) == 0
    expect tab.has_text(css("body"), "changed since")
    expect tab.texts(css("h3")) == ["Bells", "Bells → Plain Take 2"]
  })
}

const all_titles: List<Text> = [
  "Bells", "Plain", "Runs", "Iron", "Bells → Plain", "Bells → Runs", "Plain → Iron", "Runs → Iron",
]

// This taps every row of stars on each screen that has any.
test "after a rewrite, just the rows that play it stop a first tap, and each takes a second" {
  set_time_limit(2m)
  play(() => {
    (band, ann) = (Rehearsal(["Intro: Bells", "Verse: Plain, Runs", "Jam: Iron"]), leader("ann"))
    if each(true, false) {
      band.rate(ann, ["Plain: 2", "Bells → Plain: 2", "Plain → Iron: 2"])
    }

    screen = each(
      "/rehearse",
      "/rehearse?section={band.section("Verse").id}",
      "?version={band.version("Plain").id}",
    )

    (tab, rewritten) = (band.open(ann, screen), each("Bells", "Plain", "Iron"))
    titles = all_titles.filter(title => tab.is_visible("5 stars for {title}"))
    expect titles.size == tab.count(css(".star-picker")) >= 3
    band.rewrite(rewritten)
    wait(5s)
    for title in titles {
      for tap in 1..=2 {
        tab.click("5 stars for {title}")
        wait(2s)
        is_counted = scores_of(band).has("{title}: 5.0 from 1")
        expect is_counted == (tap == 2 or not title.contains(rewritten))
      }
    }
  })
}

test "the stars that were tapped last are kept, whatever the network does to the first" {
  play(() => {
    band = Rehearsal(["Intro: Bells"])
    tab = band.open(leader("ann"), "/rehearse")
    tab.set_network(each(:lost_request(1), :lost_reply(1), :late_request(5s), :repeat(5s)))
    tab.click("2 stars for Bells")
    tab.set_network(:ok)
    tab.click("4 stars for Bells")
    wait(45s)
    expect scores_of(band) == ["Bells: 4.0 from 1"] and lit_stars(tab) == 4
  })
}

test "stars go back if the panyard has no signal" {
  play(() => {
    tab = Rehearsal(["Intro: Bells"]).open(leader("ann"), "/rehearse")
    tab.set_network(:offline)
    tab.click("4 stars for Bells")
    wait(1m)
    expect lit_stars(tab) == 0 and tab.has_text(css("body"), "The server can't be reached")
  })
}

test "a player is offered no stars, even at the leaders' address" {
  play(() => {
    tab = Rehearsal(["Intro: Bells"]).open(invited("cy"), "/rehearse")
    expect tab.is_visible("Only section leaders can rate.") and not tab.is_visible("Rehearse")
    expect tab.count(css(".star-picker")) == 0
  })
}

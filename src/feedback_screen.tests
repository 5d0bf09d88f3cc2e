import calls { Edit }
import test_tabs { BrowserTab, css }
import server/scenarios
import ./main { play }
import ./ratings
import ./rehearsal { Rehearsal, leader }

with scenarios, test_tabs

fn column(tab: BrowserTab, number: Int) -> List<Text> {
  tab.texts(css("tbody tr > :nth-child({number})"))
}

test "the arranger reads every rating, with the remarks first, and a leader only their own" {
  play(() => {
    (band, ann, bo) = (Rehearsal(["Intro: Bells", "Verse: Plain"]), leader("ann"), leader("bo"))
    band.rate(ann, ["Plain: 3", "Bells: 5"])
    band.rate(bo, ["Bells → Plain: 2", "Plain: 1"])
    _ = bo.send(Server.ratings.remark(band.subject("Bells → Plain"), Edit.of("", "Too sudden.")))

    tab = band.open(band.arranger)
    tab.click("Feedback")
    expect column(tab, 1) == ["Bells → Plain", "Bells", "Plain", "Plain"]
    expect column(tab, 2) == ["Intro", "Intro", "Verse", "Verse"]
    expect column(tab, 3) == ["bo", "ann", "ann", "bo"]
    expect column(tab, 4) == ["★★", "★★★★★", "★★★", "★"]
    expect tab.is_visible("Too sudden.")

    anns = band.open(ann, "/feedback")
    expect column(anns, 3) == ["ann", "ann"] and not anns.received_text().contains("Too sudden.")
  })
}

test "a tune with no ratings says so" {
  play(() => {
    band = Rehearsal(["Intro: Bells"])
    expect band.open(band.arranger, "/feedback").is_visible("No ratings yet.")
  })
}

import calls { Edit, Seen }
import test_tabs { BrowserTab, css }
import server/scenarios
import ./main { play }
import ./ratings
import ./helpers/band { leader }
import ./helpers/rehearsal { Rehearsal }
import ./helpers/screens { let_screens_catch_up }

with scenarios, test_tabs

fn column(tab: BrowserTab, number: Int) -> List<Text> {
  tab.texts(css("tbody tr > :nth-child({number})"))
}

test "the arranger reads every rating, with the remarks first, and a leader only their own" {
  play(() => {
    (band, ann, bo) = (Rehearsal(["Intro: Bells", "Verse: Plain"]), leader("ann"), leader("bo"))
    band.rate(ann, ["Plain: 3", "Bells: 5"])
    band.rate(bo, ["Bells → Plain: 2", "Plain: 1"])
    _ = bo.send(Server.ratings.remark(band.subject("Bells → Plain"), Edit.of("", "Too sudden.")))

    tab = band.open(band.arranger)
    tab.click("Feedback")
    expect column(tab, 1) == ["Bells → Plain", "Bells", "Plain", "Plain"]
    expect column(tab, 2) == ["Intro", "Intro", "Verse", "Verse"]
    expect column(tab, 3) == ["bo", "ann", "ann", "bo"]
    expect column(tab, 4) == ["★★", "★★★★★", "★★★", "★"]
    expect tab.is_visible("Too sudden.")

    anns = band.open(ann, "/feedback")
    expect column(anns, 3) == ["ann", "ann"] and not anns.received_text().contains("Too sudden.")
  })
}

test "two ratings of one version keep their own rows as they're sorted and changed" {
  play(() => {
    (band, ann, bo) = (Rehearsal(["Intro: Bells"]), leader("ann"), leader("bo"))
    band.rate(ann, ["Bells: 3"])
    band.rate(bo, ["Bells: 1"])
    tab = band.open(band.arranger, "/feedback")
    tab.click(css("th button", text: "Stars"))
    expect column(tab, 3) == ["bo", "ann"] and column(tab, 4) == ["★", "★★★"]

    band.rate(bo, ["Bells: 5"])
    let_screens_catch_up()
    expect column(tab, 3) == ["ann", "bo"] and column(tab, 4) == ["★★★", "★★★★★"]

    ann.send(Server.ratings.rate(Seen.of(band.subject("Bells")), none))
    let_screens_catch_up()
    expect column(tab, 3) == ["bo"] and column(tab, 4) == ["★★★★★"]
  })
}

test "a tune with no ratings says so" {
  play(() => {
    band = Rehearsal(["Intro: Bells"])
    expect band.open(band.arranger, "/feedback").is_visible("No ratings yet.")
  })
}

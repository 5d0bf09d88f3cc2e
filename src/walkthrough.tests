// Follows the steps under "Trying it" in README.md. Keep the two alike.
import test_tabs { css, open_tab }
import server/scenarios { checkpoint }
import ./main { play }
import ./helpers/band { mailed_code, sign_in_by_form }
import ./helpers/screens { best, read }

test "a new band gets from an invitation to a best way" with scenarios, test_tabs {
  play(() => {
    (office, since) = (open_tab("/"), checkpoint())
    sign_in_by_form(office, "arranger", "a-password")
    office.click("Band")
    office.type("Their name", "Ann")
    office.type("Their email", "ann@example.com")
    office.click("Invite")

    office.click("Tunes")
    office.type("New tune", "Savannah Grass")
    office.click("Add tune")
    for section in ["Intro", "Verse"] {
      office.type("New section", section)
      office.click("Add section")
    }

    for (section, version) in [("Intro", "Bells"), ("Intro", "Rumble"), ("Verse", "Runs")] {
      office.click("Add a version of {section}")
      office.type("Name", version)
      office.click("Add version")
    }

    ann = open_tab("/reset#{mailed_code("ann", since)}", browser: "private window")
    ann.type("Password", "anns-password")
    ann.click("Set password")
    ann.click("Sign in with it")
    sign_in_by_form(ann, "ann", "anns-password")

    ann.click("Rehearse Savannah Grass")
    for choice in ["5 stars for Bells", "4 stars for Rumble", "1 star for Bells → Runs"] {
      ann.click(choice)
    }

    ann.click("Verse 0/1")
    ann.click("5 stars for Runs")

    ann.click("Best way")
    expect best(ann) == "Bells, Runs: 11.0" and read(ann, ".join-name strong") == "Rumble → Runs"
    expect read(ann, ".needs") == "Wins with 2.1. Could reach 14.0."

    ann.click(css(".join-name"))
    ann.click("4 stars for Rumble → Runs")
    ann.click("Close")
    expect best(ann) == "Rumble, Runs: 13.0" and read(ann, ".total") == "13.0 of a possible 15.0"
  })
}

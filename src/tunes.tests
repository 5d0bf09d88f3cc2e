import test_tabs { css, open_tab }
import server/scenarios { anonymous, becomes_true }
import ./arranging
import ./main { play }
import ./roles { Role }
import ./helpers/band { invited, join_by_form, signed_in }
import ./helpers/examples { worked_example }
import ./helpers/rehearsal { Rehearsal }
import ./helpers/screens { catch_up_time }

test "the arranger adds tunes, and the newest is listed first" with scenarios, test_tabs {
  play(() => {
    tab = signed_in("arranger").open_tab("/")
    expect tab.is_visible("There are no tunes yet.")
    for name in ["Savannah Grass", "Pan in A Minor"] {
      tab.type("New tune", name)
      tab.click("Add tune")
      expect tab.texts(css("h1")) == [name]
      tab.click("Tunes")
    }

    expect tab.texts(css(".tunes h2")) == ["Pan in A Minor", "Savannah Grass"]
  })
}

test "a newcomer sees no tune until the arranger lets them in" with scenarios, test_tabs {
  play(() => {
    arranger = signed_in("arranger")
    _ = arranger.send(Server.arranging.add_tune("Savannah Grass"))
    tab = open_tab("/")
    join_by_form(tab, "ann")
    expect tab.is_visible("Nearly in, ann") and not tab.received_text().contains("Savannah")

    office = arranger.open_tab("/")
    office.click("1 person is waiting to be let in.")
    office.click("Let ann@example.com in as player")
    expect becomes_true(catch_up_time, () => tab.is_visible("Savannah Grass"))
    expect not tab.is_visible("Add tune")
  })
}

test "nobody but an arranger adds a tune" with scenarios {
  play(() => {
    ann = invited("ann", each(Role.waiting, Role.player, Role.leader))
    expect ann.send(Server.arranging.add_tune("Mine")) fails e and e.kind is :forbidden
    expect anonymous().send(Server.arranging.add_tune("Mine")) fails e and e.kind is :signed_out
  })
}

test "each tune is listed with its own best way, and how many joins are rated"
    with scenarios, test_tabs {
  play(() => {
    _ = (worked_example(), Rehearsal(["Intro: One, Two", "Verse: Three"], name: "Pan in A Minor"))
    tab = signed_in("ann").open_tab("/")
    expect tab.texts(css(".tune-way")) == ["No way through yet", "Bells → Plain → Iron"]
    expect tab.texts(css(".tune-total")) == ["Total 19.5"]
    expect tab.texts(css(".tunes small"))
      == ["2 sections · 0 of 2 joins rated", "3 sections · 4 of 9 joins rated"]
    bar = css(".tunes li:last-child progress")
    expect tab.value(bar) == "4" and tab.attribute(bar, "max") == "9"
    tab.click("Rehearse Savannah Grass")
    expect tab.is_visible("Versions of Intro")
  })
}

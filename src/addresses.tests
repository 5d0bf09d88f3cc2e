// Anyone can choose any name, so Band has to show each address whole.
import test_tabs { BrowserTab, css }
import server/scenarios { anonymous, checkpoint }
import ./account { UserName }
import ./main { play }
import ./people
import ./helpers/band { code_mailed_to, invited, signed_in }

with scenarios, test_tabs

fn ask_to_join(name: UserName, email: Str) {
  since = checkpoint()
  anonymous().send(Server.account.join(name, email, "a-password", none))
  anonymous().send(Server.account.join(name, email, "a-password", code_mailed_to(email, since)))
}

// Bo invites them, and the arranger at `tab` then disables him.
fn end_an_invitation(tab: BrowserTab, name: UserName, email: Str) {
  invited("bo", :arranger).send(Server.people.invite(name, email, :leader))
  tab.reload()
  tab.click("Change bo@example.com")
  tab.click("Disable")
}

const email_cell = "td:nth-child(2)"

// The address is in `place`, which is all within the window and cuts nothing off.
fn expect_whole(tab: BrowserTab, width: Int, place: Str, email: Str) {
  tab.resize(width, 800)
  box = tab.bounding_box(css(place, showing: email))
  expect 0.0 <= box.x and box.x + box.width <= F64(width)
  expect not tab.overflows_horizontally(css("html, main, .card, .card li, .data-table, {place}"))
}

test "on a phone, two people with one name can be told apart by their addresses" {
  play(() => {
    emails = ["com", "net", "org"].map(it => "keisha.mohammed.doubleseconds.savannah@example.{it}")
    for email in emails[..2] { ask_to_join("Keisha Mohammed", email) }
    (tab, width) = (signed_in("arranger").open_tab("/band"), each(320, 360))
    for email in emails[..2] { expect_whole(tab, width, "li small", email) }
    for email in emails[..2] { tab.click("Let {email} in as player") }
    for email in emails[..2] { expect_whole(tab, width, email_cell, email) }
    end_an_invitation(tab, "Keisha Mohammed", emails[2])
    expect_whole(tab, width, "li small", emails[2])
  })
}

// The first has the most letters that an address may have, and the widest.
const odd_addresses: List<Text> = [
  "{"w".repeat(64)}@{"w".repeat(63)}.{"w".repeat(63)}.{"w".repeat(57)}.com",
  "{"pan-".repeat(12)}yard@steel-band.example.com",
  "a@b.tt",
]

test "every list on Band shows any address whole, beside any name, at any width" {
  set_time_limit(3m)
  play(() => {
    (email, name) = (odd_addresses[each(0..3)], UserName(each("K", "W".repeat(100))))
    [waiting, listed, ended] = ["x", "y", "z"].map(it => it + email[1..]) else panic("not three")
    arranger = signed_in("arranger")
    ask_to_join(name, waiting)
    arranger.send(Server.people.invite(name, listed, :leader))
    tab = arranger.open_tab("/band")
    for choice in ["Disable", "Enable"] {  // which gives the role its longest words
      tab.click("Change {listed}")
      tab.click(choice)
    }

    end_an_invitation(tab, name, ended)
    for width in [320, 360, 480, 640, 768, 800, 1024, 1440] {
      expect_whole(tab, width, ".waiting small", waiting)
      expect_whole(tab, width, email_cell, listed)
      expect_whole(tab, width, ".ended small", ended)
    }
  })
}

// Band marks an invitation whose link no longer works.
import test_tabs { css, in_row }
import server/scenarios { TestClient, kill, start, wait }
import ./main { play }
import ./people { disable, enable, invited, is_refused_as, link_works, send_invitation }

with scenarios, test_tabs

const day = 24h
const open = "Section leader, invited"
const marked = "Section leader, invitation needs sending again"

// What Band says of their role.
fn shown(arranger: TestClient, name: Str) -> Text {
  tab = arranger.open_tab("/band")
  role = tab.texts(in_row("{name}@example.com", css("td:nth-child(3)"))).join("")
  tab.close()
  role
}

test "an invitation is marked after a week, until it's sent again" {
  play(() => {
    di = invited("di", :arranger).0
    _ = send_invitation(di, "fay", :leader)
    expect link_works(send_invitation(di, "gus", :leader))
    wait(day * 6)
    expect shown(di, "fay") == open and shown(di, "gus") == "Section leader"
    wait(day * 2)
    expect shown(di, "fay") == marked and shown(di, "gus") == "Section leader"
    kill()
    start([])
    expect is_refused_as(di, "fay", :player)
    expect shown(di, "fay") == marked and shown(di, "gus") == "Section leader"

    link = send_invitation(di, "fay", :leader)
    expect shown(di, "fay") == open
    wait(day * 6)
    expect shown(di, "fay") == open and link_works(link)
  })
}

test "an invitation is marked once they've been disabled and enabled, unless they've accepted" {
  play(() => {
    di = invited("di", :arranger).0
    link = send_invitation(di, "fay", :leader)
    disable(di, "fay")
    enable(di, "fay")
    expect shown(di, "fay") == marked and not link_works(link)

    new_link = send_invitation(di, "fay", :leader)
    expect shown(di, "fay") == open and link_works(new_link)
    disable(di, "fay")
    enable(di, "fay")
    expect shown(di, "fay") == "Section leader"
  })
}

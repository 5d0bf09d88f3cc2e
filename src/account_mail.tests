import server/scenarios { anonymous, checkpoint, last_as_reply, wait }
import ./main { play }
import ./reset
import ./helpers/band { joined, link_works, mailed_code, send_invitation, signed_in }

with scenarios

test "an invitation's link works for the week that its mail says" (is_over: Bool) {
  play(() => {
    since = checkpoint()
    link = send_invitation(signed_in("arranger"), "ann", :player)
    expect last_as_reply(since.outgoing_calls("MAIL")).contains("within a week of being invited.")
    wait(if is_over { 168h + 1m } else { 168h - 1m })
    expect link_works(link) == not is_over
  })
}

test "a link for a new password works for the hour that its mail says" (is_over: Bool) {
  play(() => {
    (_, since) = (joined("ann"), checkpoint())
    anonymous().send(Server.reset.send_link("ann@example.com"))
    link = mailed_code("ann", since)
    expect last_as_reply(since.outgoing_calls("MAIL")).contains("within an hour.")
    wait(if is_over { 61m } else { 59m })
    expect link_works(link) == not is_over
  })
}

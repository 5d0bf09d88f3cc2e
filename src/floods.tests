// One account can't keep the server busy.
import calls { Edit, ExportCall }
import tasks
import server/scenarios { TestClient, wait }
import ./account { joined }
import ./main { play }
import ./rehearsal { Rehearsal, leader }
import ./standings { scores_of }

with scenarios

// Each device sends the call as fast as it can. Returns the replies' statuses.
fn flood<T: Owned>(devices: [TestClient], call: ExportCall<T>, time: Duration) -> List<Int> {
  end = Clock.now() + time
  by_device = tasks.map_index(devices.size, i => {
    var statuses = List<Int>()
    while Clock.now() < end { statuses.push(devices[i].post_call(call).status()) }
    statuses
  })

  by_device.flat_map(statuses => statuses)
}

test "someone who keeps saving their name is slowed down, and a leader isn't" {
  set_time_limit(3m)
  play(() => {
    versions = List.filled_by(20, n => Text("v{n}"))
    band =
      Rehearsal(versions.chunks(5).map(five => "{five[0]}s: {five.join(", ")}").map(it => it[..]))
    (wes, ann) = (joined("wes"), leader("ann"))
    (statuses, _) = tasks.all(
      () => flood(List.filled(3, wes), Server.account.rename(Edit.of("wes", "wes")), 10s),
      () => for version in versions {
        band.rate(ann, ["{version}: 4"])
        wait(500ms)
      },
    )

    expect 1_000 <= statuses.count(it => it == 200) <= 2_000
    expect scores_of(band) == versions.map(version => "{version}: 4.0 from 1")

    wait(10s)
    expect wes.send(Server.account.rename(Edit.of("wes", "Wes"))) == "Wes"
  })
}

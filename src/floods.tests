// One account can't keep the server busy.
import calls { Edit, ExportCall }
import tasks
import test_tabs
import server/scenarios { TestClient, anonymous, wait }
import ./account
import ./arranging
import ./main { play }
import ./standings
import ./tunes
import ./helpers/band { invited, joined, leader, signed_in }
import ./helpers/rehearsal { Rehearsal, scores_of }

with scenarios, test_tabs

// Each device sends the call as fast as it can. Returns the replies' statuses.
fn flood<T: Owned>(devices: [TestClient], call: ExportCall<T>, time: Duration) -> List<Int> {
  end = Clock.now() + time
  by_device = tasks.map_index(devices.size, i => {
    var statuses = List<Int>()
    while Clock.now() < end { statuses.push(devices[i].post_call(call).status()) }
    statuses
  })

  by_device.flat_map(statuses => statuses)
}

test "someone who keeps saving their name is slowed down, and a leader isn't" {
  set_time_limit(3m)
  play(() => {
    versions = List.filled_by(20, n => Text("v{n}"))
    band =
      Rehearsal(versions.chunks(5).map(five => "{five[0]}s: {five.join(", ")}").map(it => it[..]))
    (wes, ann) = (joined("wes"), leader("ann"))
    (statuses, _) = tasks.all(
      () => flood(List.filled(3, wes), Server.account.rename(Edit.of("wes", "wes")), 10s),
      () => for version in versions {
        band.rate(ann, ["{version}: 4"])
        wait(500ms)
      },
    )

    expect 1_000 <= statuses.count(it => it == 200) <= 2_000
    expect scores_of(band) == versions.map(version => "{version}: 4.0 from 1")

    wait(10s)
    expect wes.send(Server.account.rename(Edit.of("wes", "Wes"))) == "Wes"
  })
}

type Flood = reading | saving | being_refused | signing_in

test "whatever an account sends, from however many devices, it gets 100 calls a second after 500" {
  set_time_limit(3m)
  play(() => {
    kind = each(Flood.reading, Flood.saving, Flood.being_refused, Flood.signing_in)
    ann = invited("ann")
    devices = List.filled_by(8, _ => signed_in("arranger"))
    wait(10s)

    signing_in = Server.account.sign_in("arranger@example.com", "a-password")
    statuses = match kind {
      :reading => flood(devices, Server.tunes.list(), 2s)
      :saving => flood(devices, Server.arranging.add_tune("Again"), 2s)
      :being_refused => flood(devices, Server.standings.of_tune("nothing"), 2s)
      :signing_in => flood(List.filled(8, anonymous()), signing_in, 2s)
    }

    served = statuses.count(status => status != 429)
    expect 680 <= served <= 720

    // Ann is served meanwhile, and sees that no call over the limit was saved.
    expect ann.send(Server.tunes.list()).size == if kind is :saving { served } else { 0 }
    expect signed_in("ann").send(Server.account.me()).name == "ann"
  })
}

test "sign-ins are counted however the address is spelled, and not against anyone else" {
  set_time_limit(3m)
  play(() => {
    (_, devices) = (joined("wes"), List.filled(8, anonymous()))
    _ = flood(devices, Server.account.sign_in("wes@example.com", "a-password"), 1s)
    spelling = each("WES@example.com", " wes@example.com ")
    statuses = flood(devices, Server.account.sign_in(spelling, "a-password"), 1s)
    expect statuses.count(status => status == 200) <= 120

    statuses_of_other =
      flood(devices, Server.account.sign_in("arranger@example.com", "a-password"), 200ms)
    expect statuses_of_other.all(status => status == 200)
  })
}

test "a leader whose screens all follow a flood of saves can still rate" {
  set_time_limit(3m)
  play(() => {
    (band, wes, ann) = (Rehearsal(["Intro: Bells"]), joined("wes"), leader("ann"))
    tabs = ["/rehearse", "", "", ""].map(screen => band.open(ann, screen))
    _ = tasks.all(
      () => for _ in 0..1_000 {
        _ = wes.post_call(Server.account.rename(Edit.of("wes", "Wes")))
        _ = wes.post_call(Server.account.rename(Edit.of("Wes", "wes")))
      },
      () => for tap in 0..20 {
        stars = 2 + tap % 4
        tabs[0].click("{stars} stars for Bells")
        expect scores_of(band) == ["Bells: {stars}.0 from 1"]
        wait(500ms)
      },
    )
  })
}

// The tunes that several files' tests start from.
import calls { Seen }
import ../arranging
import ./band { leader }
import ./rehearsal { Rehearsal }

// A tune in which the favourites don't make the best way, worked out by hand:
// - Bells 4.5 → 1.5 → Runs 5.0 → 4.0 → Iron 4.0 totals 19.0.
// - Bells 4.5 → 5.0 → Plain 3.0 → 3.0 → Iron 4.0 totals 19.5, and is the best.
// - Rumble 3.0 → Runs is untried. The rest of that way totals 16.0, so it needs 3.6.
// - Rumble → Plain is untried too, but five stars would only make 18.0.
// - Hush 4.0 has no rated join. The rest of its way totals 12.5, so its two need 3.6 each.
pub fn worked_example() -> Rehearsal {
  band = Rehearsal(["Intro: Bells, Rumble", "Verse: Runs, Plain, Hush", "Jam: Iron"])
  (ann, bo) = (leader("ann"), leader("bo"))
  band.rate(ann, ["Bells: 5", "Rumble: 3", "Runs: 5", "Plain: 3", "Hush: 4", "Iron: 4"])
  band.rate(ann, ["Bells → Runs: 1", "Bells → Plain: 5", "Plain → Iron: 3"])
  band.rate(bo, ["Bells: 4", "Bells → Runs: 2", "Runs → Iron: 4"])
  band
}

// A tune whose strongest way, Rumble, Runs and Roll, totals 24.0 and takes 9:00. It has no limit.
//
//   Intro    Bells 4.0 in 1:00    Rumble 5.0 in 2:00
//   Verse    Plain 3.0 in 3:00    Runs   5.0 in 4:00
//   Ending   Stop  3.0 in 2:00    Roll   5.0 in 3:00
//
// The joins are Bells → Plain 4, Bells → Runs 3, Rumble → Runs 5, Plain → Roll 4 and Runs → Roll 4.
pub fn timed_example() -> Rehearsal {
  band = Rehearsal(["Intro: Bells, Rumble", "Verse: Plain, Runs", "Ending: Stop, Roll"])
  ann = leader("ann")
  band.time(["Bells: 1:00", "Plain: 3:00", "Stop: 2:00"])
  band.time(["Rumble: 2:00", "Runs: 4:00", "Roll: 3:00"])
  band.rate(ann, ["Bells: 4", "Rumble: 5", "Plain: 3", "Runs: 5", "Stop: 3", "Roll: 5"])
  band.rate(ann, ["Bells → Plain: 4", "Bells → Runs: 3", "Rumble → Runs: 5"])
  band.rate(ann, ["Plain → Roll: 4", "Runs → Roll: 4"])
  band
}

// The versions and joins of that way.
pub const strongest_way: List<Text> = ["Rumble", "Rumble → Runs", "Runs", "Runs → Roll", "Roll"]

// Each of these leaves the start of the strongest way alone, and spoils its end.
pub type Upset = rewrite | removal | move

pub fn upset_the_ending(band: Rehearsal, upset: Upset) {
  match upset {
    :rewrite => band.rewrite("Roll")
    :removal => band.arranger.send(Server.arranging.remove_version(Seen.of(band.version("Roll"))))
    :move => band.move("Ending", "Intro")
  }
}

// 30 sections of one version each, whose joins Ann has given 3 stars. It comes with the titles of
// its only way.
pub fn longest_tune() -> (Rehearsal, List<Text>) {
  plan = List.filled_by(30, at => Text("s{at}: v{at}"))
  (band, ann) = (Rehearsal(plan.map(line => line[..])), leader("ann"))
  var titles: List<Text> = ["v0"]
  for at in 1..30 {
    band.rate(ann, ["v{at - 1} → v{at}: 3"])
    titles.extend(["v{at - 1} → v{at}", "v{at}"])
  }

  (band, titles)
}

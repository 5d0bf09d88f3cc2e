// What the scenes share: an arranger with a tune, whose parts can be found by their names.
import calls { Edit, Seen }
import test_tabs { BrowserTab }
import server/scenarios { TestClient }
import ../share/lengths { Length }
import ../share/scores { Stars }
import ./account { signed_in }
import ./arranging
import ./outlines { Name, Outline, Section, Version }
import ./people { invited }
import ./ratings { Heard, RunThrough, Subject }

pub data Rehearsal { arranger: TestClient, tune_id: Text }

// Each line of `plan` is a section, as in "Intro: Bells, Rumble".
pub fn Rehearsal.new(plan: [Str], name: Name = "Savannah Grass") -> Rehearsal {
  arranger = signed_in("arranger")
  tune_id = arranger.send(Server.arranging.add_tune(name))
  for line in plan {
    (section, versions) = line.cut(':')
    section_id = arranger.send(Server.arranging.add_section(tune_id, Text(section)))
    for version in (versions else continue).split(',') {
      _ = arranger.send(Server.arranging.add_version(tune_id, section_id, Text(version.trim()), ""))
    }
  }

  Rehearsal { arranger, tune_id }
}

pub fn Rehearsal.outline(self) -> Outline { @arranger.send(Server.arranging.outline(@tune_id)) }

// The tune as it is now, in the form that `new` takes.
pub fn Rehearsal.plan(self) -> List<Text> {
  @outline().sections.map(it => "{it.name}: {it.versions.map(version => version.name).join(", ")}")
}

pub fn Rehearsal.section(self, name: Str) -> Section {
  @outline().sections.first_where(it => it.name == name) else panic("no such section")
}

pub fn Rehearsal.version(self, name: Str) -> Version {
  versions = @outline().sections.flat_map(section => section.versions)
  versions.first_where(it => it.name == name) else panic("no such version")
}

pub fn Rehearsal.rewrite(self, name: Str, length: Str = "") {
  seen = Seen.of(@version(name))
  @arranger.send(Server.arranging.rewrite_version(seen, "Rewritten.", typed(length)))
}

// A length as it's typed, or none if it's blank.
pub fn typed(text: Str) -> Length? {
  if text.is_blank() { none } else { Length.read(text) else panic("that isn't a length") }
}

// Each length is written as in "Bells: 1:00", and "Bells:" clears one.
pub fn Rehearsal.time(self, lengths: [Str]) {
  for line in lengths {
    (name, length) = line.cut(':')
    change = Edit.of(@version(name).length, typed(length else ""))
    _ = @arranger.send(Server.arranging.set_length(@heard(name), change))
  }
}

pub fn Rehearsal.set_limit(self, limit: Str) {
  _ = @arranger.send(Server.arranging.set_limit(@tune_id, Edit.of(@outline().limit, typed(limit))))
}

pub fn Rehearsal.move(self, name: Str, before: Str?) {
  before_id = before.map(other => @section(other).id)
  @arranger.send(Server.arranging.move_section(@tune_id, @section(name).id, before_id))
}

// Opens one of the tune's screens, such as "/arrange".
pub fn Rehearsal.open(self, person: TestClient, screen: Str = "") -> BrowserTab {
  person.open_tab("/tunes/{@tune_id}{screen}")
}

// A version, as in "Bells", or a join, as in "Bells → Plain".
pub fn Rehearsal.subject(self, title: Str) -> Subject {
  (first, last) = title.cut_text(" → ")
  Subject { first: @heard(first), last: @heard(last else first) }
}

pub fn Rehearsal.run_through(self, titles: [Text]) -> RunThrough {
  RunThrough(titles.map(title => @subject(title)))
}

pub fn Rehearsal.heard(self, name: Str) -> Heard {
  version = @version(name)
  Heard { id: version.id, revision: version.revision }
}

// Each rating is written as in "Bells → Plain: 4".
pub fn Rehearsal.rate(self, leader: TestClient, ratings: [Str]) {
  for rating in ratings {
    (title, stars) = rating.cut(':')
    leader.send(Server.ratings.rate(Seen.of(@subject(title)), Stars(stars?.trim().to_int() else 0)))
  }
}

pub fn leader(name: Str) -> TestClient { invited(name, :leader).0 }

// A tune in which the favourites don't make the best way, worked out by hand:
// - Bells 4.5 → 1.5 → Runs 5.0 → 4.0 → Iron 4.0 totals 19.0.
// - Bells 4.5 → 5.0 → Plain 3.0 → 3.0 → Iron 4.0 totals 19.5, and is the best.
// - Rumble 3.0 → Runs is untried. The rest of that way totals 16.0, so it needs 3.6.
// - Rumble → Plain is untried too, but five stars would only make 18.0.
// - Hush 4.0 has no rated join. The rest of its way totals 12.5, so its two need 3.6 each.
pub fn worked_example() -> Rehearsal {
  band = Rehearsal(["Intro: Bells, Rumble", "Verse: Runs, Plain, Hush", "Jam: Iron"])
  (ann, bo) = (leader("ann"), leader("bo"))
  band.rate(ann, ["Bells: 5", "Rumble: 3", "Runs: 5", "Plain: 3", "Hush: 4", "Iron: 4"])
  band.rate(ann, ["Bells → Runs: 1", "Bells → Plain: 5", "Plain → Iron: 3"])
  band.rate(bo, ["Bells: 4", "Bells → Runs: 2", "Runs → Iron: 4"])
  band
}

// A tune whose strongest way, Rumble, Runs and Roll, totals 24.0 and takes 9:00. It has no limit.
pub fn timed_example() -> Rehearsal {
  band = Rehearsal(["Intro: Bells, Rumble", "Verse: Plain, Runs", "Ending: Stop, Roll"])
  ann = leader("ann")
  band.time(["Bells: 1:00", "Plain: 3:00", "Stop: 2:00"])
  band.time(["Rumble: 2:00", "Runs: 4:00", "Roll: 3:00"])
  band.rate(ann, ["Bells: 4", "Rumble: 5", "Plain: 3", "Runs: 5", "Stop: 3", "Roll: 5"])
  band.rate(ann, ["Bells → Plain: 4", "Bells → Runs: 3", "Rumble → Runs: 5"])
  band.rate(ann, ["Plain → Roll: 4", "Runs → Roll: 4"])
  band
}

// What the scenes share: an arranger with a tune, whose parts can be found by their names.
import calls { Edit, Seen }
import test_tabs { BrowserTab }
import server/scenarios { TestClient }
import ../../share/lengths { Length }
import ../../share/scores
import ../../share/scores { Stars }
import ../arranging
import ../outlines { Name, Outline, Section, Take, Version }
import ../ratings { RunThrough, Subject }
import ../standings { Standings, Tally }
import ./band { signed_in }

pub data Rehearsal { arranger: TestClient, tune_id: Text }

// Each line of `plan` is a section, as in "Intro: Bells, Rumble".
pub fn Rehearsal.new(plan: [Str], name: Name = "Savannah Grass") -> Rehearsal {
  arranger = signed_in("arranger")
  tune_id = arranger.send(Server.arranging.add_tune(name))
  for line in plan {
    (section, versions) = line.cut(':')
    section_id = arranger.send(Server.arranging.add_section(tune_id, Text(section)))
    for version in (versions else continue).split(',') {
      _ = arranger.send(Server.arranging.add_version(tune_id, section_id, Text(version.trim()), ""))
    }
  }

  Rehearsal { arranger, tune_id }
}

pub fn Rehearsal.outline(self) -> Outline { @arranger.send(Server.arranging.outline(@tune_id)) }

// The tune as it is now, in the form that `new` takes.
pub fn Rehearsal.plan(self) -> List<Text> {
  @outline().sections.map(it => "{it.name}: {it.versions.map(version => version.name).join(", ")}")
}

pub fn Rehearsal.section(self, name: Str) -> Section {
  @outline().sections.first_where(it => it.name == name) else panic("no such section")
}

pub fn Rehearsal.version(self, name: Str) -> Version {
  versions = @outline().sections.flat_map(section => section.versions)
  versions.first_where(it => it.name == name) else panic("no such version")
}

pub fn Rehearsal.rewrite(self, name: Str, length: Str = "") {
  seen = Seen.of(@version(name))
  @arranger.send(Server.arranging.rewrite_version(seen, "Rewritten.", typed(length)))
}

// A length as it's typed, or none if it's blank.
pub fn typed(text: Str) -> Length? {
  if text.is_blank() { none } else { Length.read(text) else panic("that isn't a length") }
}

// Each length is written as in "Bells: 1:00", and "Bells:" clears one.
pub fn Rehearsal.time(self, lengths: [Str]) {
  for line in lengths {
    (name, length) = line.cut(':')
    change = Edit.of(@version(name).length, typed(length else ""))
    _ = @arranger.send(Server.arranging.set_length(@take_of(name), change))
  }
}

pub fn Rehearsal.set_limit(self, limit: Str) {
  _ = @arranger.send(Server.arranging.set_limit(@tune_id, Edit.of(@outline().limit, typed(limit))))
}

pub fn Rehearsal.move(self, name: Str, before: Str?) {
  before_id = before.map(other => @section(other).id)
  @arranger.send(Server.arranging.move_section(@tune_id, @section(name).id, before_id))
}

// Opens one of the tune's screens, such as "/arrange".
pub fn Rehearsal.open(self, person: TestClient, screen: Str = "") -> BrowserTab {
  person.open_tab("/tunes/{@tune_id}{screen}")
}

// A version, as in "Bells", or a join, as in "Bells → Plain".
pub fn Rehearsal.subject(self, title: Str) -> Subject {
  (first, last) = title.cut_text(" → ")
  Subject { first: @take_of(first), last: @take_of(last else first) }
}

pub fn Rehearsal.run_through(self, titles: [Text]) -> RunThrough {
  RunThrough(titles.map(title => @subject(title)))
}

pub fn Rehearsal.take_of(self, name: Str) -> Take { @version(name).current_take() }

// Each rating is written as in "Bells → Plain: 4".
pub fn Rehearsal.rate(self, leader: TestClient, ratings: [Str]) {
  for rating in ratings {
    (title, stars) = rating.cut(':')
    leader.send(Server.ratings.rate(Seen.of(@subject(title)), Stars(stars?.trim().to_int() else 0)))
  }
}

// ## Reading back

pub fn standings_of(band: Rehearsal, person: TestClient) -> Standings {
  person.send(Server.standings.of_tune(band.tune_id))
}

// Each rated version and join, as in "Bells → Plain: 4.5 from 2".
pub fn scores_of(band: Rehearsal) -> List<Text> {
  sections = standings_of(band, band.arranger).sections
  var lines = List<Text>()
  for at, section in sections {
    for rated in section.versions {
      for from, join in rated.joins {
        title = "{sections[at - 1].versions[from].version.name} → {rated.version.name}"
        if described(title, join) is some(line) { lines.push(line) }
      }

      if described(rated.version.name, rated.tally) is some(line) { lines.push(line) }
    }
  }

  lines
}

fn described(title: Str, ratings: Tally) -> Text? {
  "{title}: {scores.shown(try ratings.score)} from {ratings.count}"
}

// A leader's own stars, with the joins into each version just before it.
pub fn own_stars(band: Rehearsal, person: TestClient) -> List<Int> {
  versions = standings_of(band, person).sections.flat_map(it => it.versions)
  opinions = versions.flat_map(it => it.joins + [it.tally]).flat_map(tally => tally.opinions)
  opinions.map(opinion => Int(opinion.stars))
}

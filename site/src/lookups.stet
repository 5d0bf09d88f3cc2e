// The server names versions and joins by their positions. These find them in a tune's standings.
import ../../src/outlines { Take, Version }
import ../../src/prospects { Join }
import ../../src/standings { Opinion, RatedVersion, Standings, Tally }

pub fn join_ends(tune: Standings, join: Join) -> (Version, Version) {
  from = tune.sections[join.section - 1].versions[join.from].version
  to = tune.sections[join.section].versions[join.to].version
  (from, to)
}

pub fn join_title(tune: Standings, join: Join) -> Text {
  (from, to) = join_ends(tune, join)
  "{from.name} → {to.name}"
}

// Where in the tune a join comes, as in "Verse into Chorus".
pub fn join_place(tune: Standings, join: Join) -> Text {
  "{tune.sections[join.section - 1].name} into {tune.sections[join.section].name}"
}

pub fn join_tally(tune: Standings, join: Join) -> read Tally {
  tune.sections[join.section].versions[join.to].joins[join.from]
}

// The signed-in leader's own rating, if they've given one.
pub fn own_rating(tally: Tally) -> read Opinion? { tally.opinions.first_where(it => it.is_mine) }

// Every join that leads into a section. The first section has none, and nor has one past the end.
pub fn joins_into(tune: Standings, section: Size) -> List<Join> {
  var joins = List<Join>()
  if not (0 < section < tune.sections.size) { return joins }
  for from in 0..tune.sections[section - 1].versions.size {
    for to in 0..tune.sections[section].versions.size { joins.push(Join { section, from, to }) }
  }

  joins
}

// As in "Bells, Rumble in Intro; Runs in Verse", since two sections' versions may have the same
// names.
pub fn versions_by_section(tune: Standings, is_listed: fn(RatedVersion) -> Bool) -> Text {
  var groups = List<Text>()
  for section in tune.sections {
    names = section.versions.filter(is_listed).map(it => it.version.name)
    if not names.is_empty() { groups.push("{names.join(", ")} in {section.name}") }
  }

  groups.join("; ")
}

// The positions of a version's section, and of the version within it.
pub fn place_of(tune: Standings, version_id: Str) -> (Size, Size)? {
  for at, section in tune.sections {
    if section.versions.find_where(it => it.version.id == version_id) is some(position) {
      return (at, position)
    }
  }

  none
}

// The server's method of this name doesn't reach the page.
pub fn current_take(version: Version) -> Take {
  Take { id: version.id, number: version.take_number }
}

pub fn is_picked(tune: Standings, section: Size, version: Size) -> Bool {
  tune.best is some(way) and way.picks[section] == version
}

// What a join is to the arranger, from least to most important.
pub type JoinKind = untried | rated | promising | best

pub fn join_kind(tune: Standings, join: Join) -> JoinKind {
  if is_picked(tune, join.section - 1, join.from) and is_picked(tune, join.section, join.to) {
    :best
  } else if tune.gaps.has(join) or tune.leads.any(lead => lead.joins.has(join)) {
    :promising
  } else if join_tally(tune, join).score is none {
    :untried
  } else {
    :rated
  }
}

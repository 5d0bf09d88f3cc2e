// Finds the best way through a tune. This knows nothing of names or leaders: a tune here is a
// chart, which has a list of choices for each section, and a version is its position in that list.

// A version's score, and the scores of the joins that lead into it, from each version of the
// section before. A join that nobody has rated is none.
pub data Choice { score: Int, joins: List<Int?> = [] }

pub type Chart = List<List<Choice>>

// `picks` has the version that's taken in each section, from the first on.
pub data Way { picks: List<Size>, total: Int }

pub fn Choice.join_from(self, before: Size) -> Int? {
  claim result == if before < @joins.size { @joins[before] } else { none }

  try @joins.get(before)
}

// ## What the brief asks for

// Each pick is a version of its own section, and each join between two picks has been rated.
pub spec fn is_playable(chart: Chart, picks: [Size]) -> Bool {
  picks.size <= chart.size
    and (every i in 0..picks.size { picks[i] < chart[i].size })
    and (every i in 1..picks.size { chart[i][picks[i]].join_from(picks[i - 1]) is not none })
}

pub spec fn is_complete(chart: Chart, picks: [Size]) -> Bool {
  picks.size == chart.size and picks.size > 0 and is_playable(chart, picks)
}

// The scores of the versions that are picked, and of the joins between them.
pub spec fn total_of(chart: Chart, picks: [Size]) -> Int {
  require is_playable(chart, picks)
  decreases picks.size

  if picks.is_empty() { return 0 }
  last = picks.size - 1
  choice = chart[last][picks[last]]
  join = if last == 0 { 0 } else { choice.join_from(picks[last - 1]) else 0 }
  total_of(chart, picks[..last]) + join + choice.score
}

// In the last section where two sequences differ, `picks` has the version that's listed first.
spec fn wins_tie(picks: [Size], other: [Size]) -> Bool {
  picks.size == other.size and every i in 0..picks.size {
    picks[i] <= other[i] or any later in i + 1..picks.size { picks[later] != other[later] }
  }
}

// `way` has a higher total than `other`, or the same total and wins the tie.
spec fn is_preferred(chart: Chart, way: Way, other: [Size]) -> Bool {
  require is_playable(chart, other)

  way.total > total_of(chart, other)
    or (way.total == total_of(chart, other) and wins_tie(way.picks, other))
}

// `found` is the complete sequence that's preferred to every other, or none if there isn't any.
pub spec fn is_best(chart: Chart, found: Way?) -> Bool {
  (if found is some(way) {
    is_complete(chart, way.picks) and way.total == total_of(chart, way.picks)
  })
    and every other: [Size] {
      if is_complete(chart, other) { found is some(way) and is_preferred(chart, way, other) }
    }
}

// ## Finding it

// Returns none only if no complete sequence can be played.
pub fn best_way(chart: Chart) -> Way? {
  claim if result is some(way) {
    is_complete(chart, way.picks) and way.total == total_of(chart, way.picks)
  }

  claim every other: [Size] {
    if is_complete(chart, other) { result is some(way) and way.total >= total_of(chart, other) }
  }

  claim is_best(chart, result)

  if chart.is_empty() { return none }
  highest(best_endings(chart, chart.size - 1))
}

// Whether `picks` is a playable sequence from the start to this version of this section.
spec fn ends_at(chart: Chart, picks: [Size], section: Int, version: Int) -> Bool {
  section >= 0
    and picks.size == section + 1
    and picks[section] == version
    and is_playable(chart, picks)
}

// `found` is the best sequence that ends there, or none if there isn't any.
pub spec fn is_best_ending(chart: Chart, section: Int, version: Int, found: Way?) -> Bool {
  (if found is some(way) {
    ends_at(chart, way.picks, section, version) and way.total == total_of(chart, way.picks)
  })
    and every other: [Size] {
      if ends_at(chart, other, section, version) {
        found is some(way) and is_preferred(chart, way, other)
      }
    }
}

spec fn are_best_endings(chart: Chart, section: Int, found: [Way?]) -> Bool {
  0 <= section < chart.size
    and found.size == chart[section].size
    and every version in 0..found.size { is_best_ending(chart, section, version, found[version]) }
}

// Returns the best way from the start to each version of a section. The best way to a version goes
// on from the best way to one in the section before, so the sequences needn't all be tried.
pub fn best_endings(chart: Chart, section: Size) -> List<Way?> {
  require section < chart.size
  claim are_best_endings(chart, section, result)
  decreases section

  choices = chart[section]
  if section == 0 {
    return List.filled_by(choices.size, at => some(Way { picks: [at], total: choices[at].score }))
  }

  // allow(deep-input): it goes one level deep for each section, and share/limits.stet caps those.
  earlier = best_endings(chart, section - 1)
  List.filled_by(choices.size, version => best_ending(chart, section, version, earlier))
}

fn best_ending(chart: Chart, section: Size, version: Size, earlier: [Way?]) -> Way? {
  require 0 < section < chart.size and version < chart[section].size
  proved require are_best_endings(chart, section - 1, earlier)
  claim is_best_ending(chart, section, version, result)

  // Any sequence that ends here came through some version of the section before.
  prove every other: [Size] {
    if ends_at(chart, other, section, version) {
      ends_at(chart, other[..section], section - 1, other[section - 1])
    }
  }

  choice = chart[section][version]
  highest(List.filled_by(earlier.size, before => go_on(earlier[before], before, choice, version)))
}

fn go_on(so_far: Way?, before: Size, choice: Choice, version: Size) -> Way? {
  way = try so_far
  join = try choice.join_from(before)
  Way { picks: way.picks + [version], total: way.total + join + choice.score }
}

// Of those that tie, this returns the first.
fn highest(ways: [Way?]) -> Way? {
  claim if result is some(way) {
    any i in 0..ways.size {
      ways[i] == result and every j in 0..i {
        if ways[j] is some(other) { other.total < way.total }
      }
    }
  }

  claim every i in 0..ways.size {
    if ways[i] is some(other) { result is some(way) and way.total >= other.total }
  }

  var best: Way? = none
  for candidate in ways {
    if candidate is some(way) and (best is not some(leader) or way.total > leader.total) {
      best = way
    }
  }

  best
}

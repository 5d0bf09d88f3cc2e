// Finds the best way through a tune. This knows nothing of names or leaders: a tune here is a
// chart, which has a list of choices for each section, and a version is its position in that list.
part ways_lemmas

import ../share/lengths { Length }

// A version's score, and the scores of the joins that lead into it, from each version of the
// section before. A join that nobody has rated is none.
pub data Choice { score: Int, joins: List<Int?> = [], length: Length? = none }

pub type Chart = List<List<Choice>>

// `picks` has the version that's taken in each section, from the first on.
pub data Way { picks: List<Size>, total: Int }

// Which sequences count: all of them, those whose versions are all timed, or those that are timed
// and no longer than this.
pub type Limit = unlimited | only_timed | at_most(Length)

pub fn Limit.of_tune(limit: Length?) -> Limit {
  if limit is some(length) { :at_most(length) } else { :unlimited }
}

pub fn Choice.join_from(self, before: Size) -> Int? {
  claim result == if before < @joins.size { @joins[before] } else { none }

  try @joins.get(before)
}

// ## What the brief asks for

// Each pick is a version of its own section, and each join between two picks has been rated.
pub spec fn is_playable(chart: Chart, picks: [Size]) -> Bool {
  picks.size <= chart.size
    and (every i in 0..picks.size { picks[i] < chart[i].size })
    and (every i in 1..picks.size { chart[i][picks[i]].join_from(picks[i - 1]) is not none })
}

pub spec fn is_complete(chart: Chart, picks: [Size]) -> Bool {
  picks.size == chart.size and picks.size > 0 and is_playable(chart, picks)
}

// The scores of the versions that are picked, and of the joins between them.
pub spec fn total_of(chart: Chart, picks: [Size]) -> Int {
  require is_playable(chart, picks)
  decreases picks.size

  if picks.is_empty() { return 0 }
  last = picks.size - 1
  choice = chart[last][picks[last]]
  join = if last == 0 { 0 } else { choice.join_from(picks[last - 1]) else 0 }
  total_of(chart, picks[..last]) + join + choice.score
}

pub spec fn length_at(chart: Chart, section: Int, version: Int) -> Length? {
  if 0 <= section < chart.size and 0 <= version < chart[section].size {
    chart[section][version].length
  } else {
    none
  }
}

// The sum of the picks' lengths in seconds, or none if any is untimed. Joins take no time.
pub spec fn length_of(chart: Chart, picks: [Size]) -> Int? {
  decreases picks.size

  if picks.is_empty() { return 0 }
  last = picks.size - 1
  (try length_of(chart, picks[..last])) + (try length_at(chart, last, picks[last])).seconds
}

pub spec fn fits(chart: Chart, limit: Limit, picks: [Size]) -> Bool {
  match limit {
    :unlimited => true
    :only_timed => length_of(chart, picks) is not none
    :at_most(most) => length_of(chart, picks) is some(seconds) and seconds <= most.seconds
  }
}

// In the last section where two sequences differ, `picks` has the version that's listed first.
spec fn wins_tie(picks: [Size], other: [Size]) -> Bool {
  picks.size == other.size and every i in 0..picks.size {
    picks[i] <= other[i] or any later in i + 1..picks.size { picks[later] != other[later] }
  }
}

// `way` has a higher total than `other`, or the same total and wins the tie.
spec fn is_preferred(chart: Chart, way: Way, other: [Size]) -> Bool {
  require is_playable(chart, other)

  way.total > total_of(chart, other)
    or (way.total == total_of(chart, other) and wins_tie(way.picks, other))
}

// Of the complete sequences that fit, `found` is preferred to every other. It's none if there
// aren't any.
pub spec fn is_best(chart: Chart, limit: Limit, found: Way?) -> Bool {
  (if found is some(way) {
    is_complete(chart, way.picks)
      and fits(chart, limit, way.picks)
      and way.total == total_of(chart, way.picks)
  })
    and every other: [Size] {
      if is_complete(chart, other) and fits(chart, limit, other) {
        found is some(way) and is_preferred(chart, way, other)
      }
    }
}

// ## Counting time
// Under any limit, a sequence fits just when what its versions are charged is within an allowance.

pub fn Limit.allowance(self) -> Size {
  if self is :at_most(length) { length.seconds } else { 0 }
}

pub fn Limit.charge(self, length: Length?) -> Size {
  match (self, length) {
    (:unlimited, _) | (:only_timed, some(_)) => 0
    (:at_most(_), some(timed)) => timed.seconds
    (_, none) => @allowance() + 1
  }
}

pub spec fn charge_at(chart: Chart, limit: Limit, section: Int, version: Int) -> Int {
  limit.charge(length_at(chart, section, version))
}

// What's charged for a pick in each of some sections in a row, of which the first is `start`.
pub spec fn time_of(chart: Chart, limit: Limit, start: Int, picks: [Size]) -> Int {
  claim result >= 0
  decreases picks.size

  if picks.is_empty() { return 0 }
  last = picks.size - 1
  time_of(chart, limit, start, picks[..last]) + charge_at(chart, limit, start + last, picks[last])
}

// ## Finding it

// Returns none only if no complete sequence that fits can be played.
pub fn best_way(chart: Chart, limit: Limit) -> Way? {
  claim is_best(chart, limit, result)

  if chart.is_empty() { return none }
  prove every picks: [Size] {
    fits(chart, limit, picks) == (time_of(chart, limit, 0, picks) <= limit.allowance())
  } by {
    fits_allowance(chart, limit, picks)
  }

  (totals, last) = (best_totals(chart, limit), chart.size - 1)
  endings = List.filled_by(chart[last].size, version => {
    best_ending(chart, limit, totals, last, version, limit.allowance())
  })

  // Any complete sequence that fits ends at some version of the last section.
  prove every other: [Size] {
    if is_complete(chart, other) and fits(chart, limit, other) {
      endings[other[last]] is some(way) and is_preferred(chart, way, other)
    }
  }

  highest(endings)
}

// Whether `picks` is a playable sequence from the start to this version, within `time`.
spec fn ends_at(
  chart: Chart,
  limit: Limit,
  picks: [Size],
  section: Int,
  version: Int,
  time: Int,
) -> Bool {
  section >= 0
    and picks.size == section + 1
    and picks[section] == version
    and is_playable(chart, picks)
    and time_of(chart, limit, 0, picks) <= time
}

// `found` is the highest total of the sequences that end there, or none if there aren't any.
pub spec fn is_best_total(
  chart: Chart,
  limit: Limit,
  section: Int,
  version: Int,
  time: Int,
  found: Int?,
) -> Bool {
  (if found is some(total) { has_total(chart, limit, section, version, time, total) })
    and every other: [Size] {
      if ends_at(chart, limit, other, section, version, time) {
        found is some(total) and total >= total_of(chart, other)
      }
    }
}

pub spec fn are_best_totals(chart: Chart, limit: Limit, section: Int, found: [List<Int?>]) -> Bool {
  0 <= section < chart.size
    and found.size == chart[section].size
    and every version in 0..found.size {
      found[version].size == limit.allowance() + 1 and every time in 0..found[version].size {
        is_best_total(chart, limit, section, version, time, found[version][time])
      }
    }
}

// For each section, each of its versions, and each time from 0 to the limit's allowance.
pub type Totals = List<List<List<Int?>>>

// Returns the highest total from the start up to each version, within each time. The best way to a
// version goes on from the best way to one in the section before, in the time that's left, so the
// sequences needn't all be tried.
pub fn best_totals(chart: Chart, limit: Limit) -> Totals {
  claim result.size == chart.size
  claim every section in 0..chart.size { are_best_totals(chart, limit, section, result[section]) }

  var totals = Totals()
  for section, choices in chart {
    // Each section's totals rest on those of the one before.
    invariant every done in 0..section { are_best_totals(chart, limit, done, totals[done]) }

    row = List.filled_by(choices.size, version => List.filled_by(limit.allowance() + 1, time => {
      best_total(chart, limit, totals, section, version, time)
    }))

    totals.push(row)
  }

  totals
}

// `totals` only has to have the sections before this one.
fn best_total(
  chart: Chart,
  limit: Limit,
  totals: Totals,
  section: Size,
  version: Size,
  time: Size,
) -> Int? {
  proved require section < chart.size
    and version < chart[section].size
    and time <= limit.allowance()
  proved require section == 0
    or (section <= totals.size and are_best_totals(chart, limit, section - 1, totals[section - 1]))
  claim is_best_total(chart, limit, section, version, time, result)

  choice = chart[section][version]
  left = time - limit.charge(choice.length)
  if left < 0 { return none }
  proof if section == 0 { has_ending(chart, limit, [version], section, version, time) }
  if section == 0 { return choice.score }
  step = best_step(choice, totals[section - 1], left)
  proof step_is_best(chart, limit, totals[section - 1], section, version, time, step)
  step?.total
}

spec fn has_total(
  chart: Chart,
  limit: Limit,
  section: Int,
  version: Int,
  time: Int,
  total: Int,
) -> Bool {
  any picks: [Size] {
    ends_at(chart, limit, picks, section, version, time) and total_of(chart, picks) == total
  }
}

// The version of the section before that a way comes from, and its total with this choice.
data Step { before: Size, total: Int }

spec fn total_from(choice: Choice, earlier: [List<Int?>], before: Size, time: Int) -> Int? {
  if not (before < earlier.size and 0 <= time < earlier[before].size) { return none }
  (try earlier[before][time]) + (try choice.join_from(before)) + choice.score
}

// `found` has the highest total, and of those that tie it's the first.
spec fn is_best_step(choice: Choice, earlier: [List<Int?>], time: Int, found: Step?) -> Bool {
  (if found is some(step) { total_from(choice, earlier, step.before, time) == step.total })
    and every before in 0..earlier.size {
      if total_from(choice, earlier, before, time) is some(total) {
        found is some(step)
          and (step.total > total or (step.total == total and step.before <= before))
      }
    }
}

fn best_step(choice: Choice, earlier: [List<Int?>], time: Size) -> Step? {
  claim is_best_step(choice, earlier, time, result)

  var best: Step? = none
  for before, totals in earlier {
    so_far = totals[time] else continue
    join = choice.join_from(before) else continue
    total = so_far + join + choice.score
    if best is not some(leader) or total > leader.total { best = Step { before, total } }
  }

  best
}

// `found` is the best sequence that ends there, or none if there isn't any.
spec fn is_best_ending(
  chart: Chart,
  limit: Limit,
  section: Int,
  version: Int,
  time: Int,
  found: Way?,
) -> Bool {
  (if found is some(way) {
    ends_at(chart, limit, way.picks, section, version, time)
      and way.total == total_of(chart, way.picks)
  })
    and every other: [Size] {
      if ends_at(chart, limit, other, section, version, time) {
        found is some(way) and is_preferred(chart, way, other)
      }
    }
}

// Works back from a version through `totals`, to find the picks that gave it its total.
fn best_ending(
  chart: Chart,
  limit: Limit,
  totals: Totals,
  section: Size,
  version: Size,
  time: Size,
) -> Way? {
  proved require section < chart.size
    and version < chart[section].size
    and time <= limit.allowance()
  proved require totals.size == chart.size
  proved require every at in 0..chart.size { are_best_totals(chart, limit, at, totals[at]) }
  claim is_best_ending(chart, limit, section, version, time, result)
  decreases section

  choice = chart[section][version]
  left = time - limit.charge(choice.length)
  if left < 0 { return none }
  if section == 0 { return Way { picks: [version], total: choice.score } }

  // Any sequence that ends here came through some version of the section before.
  prove every other: [Size] {
    if ends_at(chart, limit, other, section, version, time) {
      ends_at(chart, limit, other[..section], section - 1, other[section - 1], left)
        and total_from(choice, totals[section - 1], other[section - 1], left) is some(total)
        and total >= total_of(chart, other)
    }
  }

  step = try best_step(choice, totals[section - 1], left)

  // allow(deep-input): it goes one level deep for each section, and share/limits.stet caps those.
  earlier = try best_ending(chart, limit, totals, section - 1, step.before, left)
  Way { picks: earlier.picks + [version], total: step.total }
}

// Of those that tie, this returns the first.
fn highest(ways: [Way?]) -> Way? {
  claim if result is some(way) {
    any i in 0..ways.size {
      ways[i] == result and every j in 0..i {
        if ways[j] is some(other) { other.total < way.total }
      }
    }
  }

  claim every i in 0..ways.size {
    if ways[i] is some(other) { result is some(way) and way.total >= other.total }
  }

  var best: Way? = none
  for candidate in ways {
    if candidate is some(way) and (best is not some(leader) or way.total > leader.total) {
      best = way
    }
  }

  best
}

// The proofs of prospects.stet's claims. Most rest on one idea: a sequence can be cut at a version,
// and the best that passes through it is the best head joined to the best tail, for some way of
// sharing the time between them.
part of prospects

// ## Passages

// The best way's claims and these count in the same way.
proof fn totals_agree(chart: Chart, picks: [Size]) {
  claim ways.is_playable(chart, picks) == is_rated(chart, 0, picks)
  claim if ways.is_playable(chart, picks) {
    ways.total_of(chart, picks) == rated_total(chart, 0, picks)
  }

  decreases picks.size

  if picks.size > 0 { totals_agree(chart, picks[..picks.size - 1]) }
}

proof fn total_splits(chart: Chart, start: Int, picks: [Size], cut: Int) {
  require 0 < cut < picks.size
  claim rated_total(chart, start, picks)
    == rated_total(chart, start, picks[..cut])
      + (join_score(chart, start + cut, picks[cut - 1], picks[cut]) else 0)
      + rated_total(chart, start + cut, picks[cut..])
  decreases picks.size

  last = picks.size - 1
  if cut < last { total_splits(chart, start, picks[..last], cut) }
}

proof fn time_splits(chart: Chart, limit: Limit, start: Int, picks: [Size], cut: Int) {
  require 0 < cut < picks.size
  claim ways.time_of(chart, limit, start, picks)
    == ways.time_of(chart, limit, start, picks[..cut])
      + ways.time_of(chart, limit, start + cut, picks[cut..])
  decreases picks.size

  last = picks.size - 1
  if cut < last { time_splits(chart, limit, start, picks[..last], cut) }
}

proof fn total_is_head(
  chart: Chart,
  limit: Limit,
  section: Int,
  version: Int,
  time: Int,
  found: Int?,
) {
  require ways.is_best_total(chart, limit, section, version, time, found)
  claim is_best_head(chart, limit, section, version, time, found)

  prove every picks: [Size] {
    ways.is_playable(chart, picks) == is_rated(chart, 0, picks)
      and if ways.is_playable(chart, picks) {
        ways.total_of(chart, picks) == rated_total(chart, 0, picks)
      }
  } by {
    totals_agree(chart, picks)  // The two modules' specs count a passage alike.
  }
}

proof fn totals_are_heads(chart: Chart, limit: Limit, totals: Totals) {
  require totals.size == chart.size
  require every section in 0..chart.size {
    ways.are_best_totals(chart, limit, section, totals[section])
  }

  claim are_best_heads(chart, limit, totals)

  prove every section in 0..chart.size {
    every version in 0..chart[section].size {
      every time in 0..=limit.allowance() {
        is_best_head(chart, limit, section, version, time, totals[section][version][time])
      }
    }
  } by {
    total_is_head(chart, limit, section, version, time, totals[section][version][time])
  }
}

// ## Backwards

spec fn is_reverse(a: [Size], b: [Size]) -> Bool {
  a.size == b.size and every i in 0..a.size { a[i] == b[a.size - 1 - i] }
}

proof fn turned_total(chart: Chart, turned: Chart, head: [Size], tail: [Size]) {
  require is_backwards(chart, turned), is_reverse(head, tail), head.size <= chart.size
  require every i in 0..head.size { head[i] < turned[i].size }
  claim rated_total(turned, 0, head) == rated_total(chart, chart.size - tail.size, tail)
  decreases head.size

  last = head.size - 1
  if last > 0 {
    turned_total(chart, turned, head[..last], tail[1..])
    total_splits(chart, chart.size - tail.size, tail, 1)
  }
}

proof fn turned_time(chart: Chart, limit: Limit, turned: Chart, head: [Size], tail: [Size]) {
  require is_backwards(chart, turned), is_reverse(head, tail), head.size <= chart.size
  require every i in 0..head.size { head[i] < turned[i].size }
  claim ways.time_of(turned, limit, 0, head)
    == ways.time_of(chart, limit, chart.size - tail.size, tail)
  decreases head.size

  last = head.size - 1
  if last > 0 {
    turned_time(chart, limit, turned, head[..last], tail[1..])
    time_splits(chart, limit, chart.size - tail.size, tail, 1)
  }
}

proof fn turned_passage(chart: Chart, turned: Chart, head: [Size], tail: [Size]) {
  require is_backwards(chart, turned), is_reverse(head, tail), head.size <= chart.size
  claim is_rated(turned, 0, head) == is_rated(chart, chart.size - tail.size, tail)
}

proof fn turned_head_is_tail(
  chart: Chart,
  limit: Limit,
  turned: Chart,
  section: Int,
  version: Int,
  time: Int,
  found: Int?,
) {
  require is_backwards(chart, turned), 0 <= section < chart.size
  require is_best_head(turned, limit, chart.size - 1 - section, version, time, found)
  claim is_best_tail(chart, limit, section, version, time, found)

  at = chart.size - 1 - section
  prove every head: [Size] {
    if is_head(turned, limit, at, version, time, head) {
      any tail: [Size] {
        is_tail(chart, limit, section, version, time, tail)
          and rated_total(chart, section, tail) == rated_total(turned, 0, head)
      }
    }
  } by {
    turned_total(chart, turned, head, head.reversed())
    turned_time(chart, limit, turned, head, head.reversed())
  }

  prove every tail: [Size] {
    if is_tail(chart, limit, section, version, time, tail) {
      found is some(total) and total >= rated_total(chart, section, tail)
    }
  } by {
    turned_passage(chart, turned, tail.reversed(), tail)
  }
}

proof fn turned_heads_are_tails(
  chart: Chart,
  limit: Limit,
  turned: Chart,
  heads: Totals,
  tails: Totals,
) {
  require is_backwards(chart, turned), are_best_heads(turned, limit, heads)
  require tails.size == chart.size
  require every section in 0..chart.size { tails[section] == heads[chart.size - 1 - section] }
  claim are_best_tails(chart, limit, tails)

  prove every section in 0..chart.size {
    every version in 0..chart[section].size {
      every time in 0..=limit.allowance() {
        is_best_tail(chart, limit, section, version, time, tails[section][version][time])
      }
    }
  } by {
    turned_head_is_tail(chart, limit, turned, section, version, time, tails[section][version][time])
  }
}

// ## Through a version

proof fn cut_at_version(chart: Chart, limit: Limit, picks: [Size], section: Int) {
  require 0 <= section < picks.size
  claim rated_total(chart, 0, picks)
    == rated_total(chart, 0, picks[..section + 1])
      + rated_total(chart, section, picks[section..])
      - version_score(chart, section, picks[section])
  claim ways.time_of(chart, limit, 0, picks)
    == ways.time_of(chart, limit, 0, picks[..section + 1])
      + ways.time_of(chart, limit, section, picks[section..])
      - ways.charge_at(chart, limit, section, picks[section])
}

proof fn best_through(
  chart: Chart,
  limit: Limit,
  section: Int,
  version: Int,
  heads: [Int?],
  tails: [Int?],
  both: Int?,
) {
  require are_heads_to(chart, limit, section, version, heads),
    are_tails_from(chart, limit, section, version, tails)
  require is_best_split(
    heads,
    tails,
    limit.allowance() + ways.charge_at(chart, limit, section, version),
    both,
  )
  require chart.size <= Size.max_items()
  claim if both is some(total) {
    is_best_with(chart, limit, section, version, total - version_score(chart, section, version))
  } else {
    is_best_with(chart, limit, section, version, none)
  }

  time = limit.allowance() + ways.charge_at(chart, limit, section, version)
  own = version_score(chart, section, version)
  prove every picks: [Size] {
    if is_way_with(chart, limit, section, version, picks) {
      both is some(total) and total - own >= rated_total(chart, 0, picks)
    }
  } by {
    way_is_split(chart, limit, section, version, picks)
  }

  prove every spent in 0..heads.size {
    if split_total(heads, tails, time, spent) is some(total) {
      has_way_with(chart, limit, section, version, total - own)
    }
  } by {
    prove every head: [Size] {
      every tail: [Size] {
        if is_head(chart, limit, section, version, spent, head)
            and is_tail(chart, limit, section, version, time - spent, tail) {
          has_way_with(
            chart,
            limit,
            section,
            version,
            rated_total(chart, 0, head) + rated_total(chart, section, tail) - own,
          )
        }
      }
    } by {
      joined_at_version(chart, limit, section, version, spent, head, tail)
    }
  }
}

proof fn way_is_split(chart: Chart, limit: Limit, section: Int, version: Int, picks: [Size]) {
  require is_way_with(chart, limit, section, version, picks)

  spec spent = ways.time_of(chart, limit, 0, picks[..section + 1])
  spec left = limit.allowance() + ways.charge_at(chart, limit, section, version) - spent
  claim spent <= limit.allowance() and 0 <= left <= limit.allowance()
  claim is_head(chart, limit, section, version, spent, picks[..section + 1])
  claim is_tail(chart, limit, section, version, left, picks[section..])
  claim rated_total(chart, 0, picks)
    == rated_total(chart, 0, picks[..section + 1])
      + rated_total(chart, section, picks[section..])
      - version_score(chart, section, version)

  ways.fits_allowance(chart, limit, picks)
  cut_at_version(chart, limit, picks, section)
}

proof fn joined_at_version(
  chart: Chart,
  limit: Limit,
  section: Int,
  version: Int,
  spent: Int,
  head: [Size],
  tail: [Size],
) {
  require is_head(chart, limit, section, version, spent, head)
  require is_tail(
    chart,
    limit,
    section,
    version,
    limit.allowance() + ways.charge_at(chart, limit, section, version) - spent,
    tail,
  )
  require chart.size <= Size.max_items()
  claim has_way_with(
    chart,
    limit,
    section,
    version,
    rated_total(chart, 0, head)
      + rated_total(chart, section, tail)
      - version_score(chart, section, version),
  )

  picks = head[..section] + tail
  cut_at_version(chart, limit, picks, section)
  ways.fits_allowance(chart, limit, picks)
}

// ## Across untried joins

// The score of the version between a pair.
spec fn score_between(chart: Chart, joins: [Join]) -> Int {
  if joins.size == 2 { version_score(chart, joins[0].section, joins[0].to) } else { 0 }
}

spec fn time_between(chart: Chart, limit: Limit, joins: [Join]) -> Int {
  if joins.size == 2 { ways.charge_at(chart, limit, joins[0].section, joins[0].to) } else { 0 }
}

proof fn cut_at_joins(chart: Chart, limit: Limit, picks: [Size], joins: [Join]) {
  require are_untried(chart, joins), has_just_untried(chart, picks, joins)

  spec first = joins[0]
  spec last = joins[joins.size - 1]
  spec head = picks[..first.section]
  spec tail = picks[last.section..]
  claim is_head(
    chart,
    limit,
    first.section - 1,
    first.from,
    ways.time_of(chart, limit, 0, head),
    head,
  )
  claim is_tail(
    chart,
    limit,
    last.section,
    last.to,
    ways.time_of(chart, limit, last.section, tail),
    tail,
  )
  claim rated_total(chart, 0, picks)
    == rated_total(chart, 0, head)
      + score_between(chart, joins)
      + rated_total(chart, last.section, tail)
  claim ways.time_of(chart, limit, 0, picks)
    == ways.time_of(chart, limit, 0, head)
      + time_between(chart, limit, joins)
      + ways.time_of(chart, limit, last.section, tail)

  // The total and the time are both cut where the tail begins.
  total_splits(chart, 0, picks, last.section)
  time_splits(chart, limit, 0, picks, last.section)
}

proof fn joined_across(
  chart: Chart,
  limit: Limit,
  joins: [Join],
  spent: Int,
  head: [Size],
  tail: [Size],
) {
  require are_untried(chart, joins), chart.size <= Size.max_items()
  require is_head(chart, limit, joins[0].section - 1, joins[0].from, spent, head)
  require is_tail(
    chart,
    limit,
    joins[joins.size - 1].section,
    joins[joins.size - 1].to,
    limit.allowance() - time_between(chart, limit, joins) - spent,
    tail,
  )
  claim has_sequence_trying(
    chart,
    limit,
    joins,
    rated_total(chart, 0, head)
      + score_between(chart, joins)
      + rated_total(chart, joins[joins.size - 1].section, tail),
  )

  picks = if joins.size == 2 { head + [joins[0].to] + tail } else { head + tail }

  cut_at_joins(chart, limit, picks, joins)
  ways.fits_allowance(chart, limit, picks)
}

proof fn best_across(
  chart: Chart,
  limit: Limit,
  joins: [Join],
  heads: [Int?],
  tails: [Int?],
  both: Int?,
) {
  require are_untried(chart, joins), chart.size <= Size.max_items()
  require are_heads_to(chart, limit, joins[0].section - 1, joins[0].from, heads)
  require are_tails_from(
    chart,
    limit,
    joins[joins.size - 1].section,
    joins[joins.size - 1].to,
    tails,
  )
  require is_best_split(heads, tails, limit.allowance() - time_between(chart, limit, joins), both)
  claim if both is some(total) {
    is_best_trying(chart, limit, joins, total + score_between(chart, joins))
  } else {
    is_best_trying(chart, limit, joins, none)
  }

  (first, last) = (joins[0], joins[joins.size - 1])
  (time, between) =
    (limit.allowance() - time_between(chart, limit, joins), score_between(chart, joins))
  prove every picks: [Size] {
    if tries_just(chart, limit, picks, joins) {
      both is some(total) and total + between >= rated_total(chart, 0, picks)
    }
  } by {
    cut_at_joins(chart, limit, picks, joins)
    ways.fits_allowance(chart, limit, picks)
    spent = ways.time_of(chart, limit, 0, picks[..first.section])
    prove is_tail(chart, limit, last.section, last.to, time - spent, picks[last.section..])
  }

  prove every spent in 0..heads.size {
    if split_total(heads, tails, time, spent) is some(total) {
      has_sequence_trying(chart, limit, joins, total + between)
    }
  } by {
    prove every head: [Size] {
      every tail: [Size] {
        if is_head(chart, limit, first.section - 1, first.from, spent, head)
            and is_tail(chart, limit, last.section, last.to, time - spent, tail) {
          has_sequence_trying(
            chart,
            limit,
            joins,
            rated_total(chart, 0, head) + between + rated_total(chart, last.section, tail),
          )
        }
      }
    } by {
      joined_across(chart, limit, joins, spent, head, tail)
    }
  }
}

// ## Supposing a score for the untried joins

spec fn is_bridged(chart: Chart, score: Int, bridged: Chart) -> Bool {
  bridged.size == chart.size and every section in 0..chart.size {
    is_bridged_section(chart, section, score, bridged[section])
  }
}

proof fn bridged_total(chart: Chart, score: Int, bridged: Chart, picks: [Size]) {
  require is_bridged(chart, score, bridged), picks.size <= chart.size
  require every at in 0..picks.size { picks[at] < chart[at].size }
  claim rated_total(bridged, 0, picks) == total_with(chart, picks, score)
  claim ways.length_of(bridged, picks) == ways.length_of(chart, picks)
  decreases picks.size

  if picks.size > 0 {
    bridged_total(chart, score, bridged, picks[..picks.size - 1])
  }
}

proof fn bridged_best(chart: Chart, limit: Limit, score: Int, bridged: Chart, found: Way?) {
  require is_bridged(chart, score, bridged), ways.is_best(bridged, limit, found)
  claim is_best_bridged(chart, limit, score, found)

  if found is some(way) { bridged_total(chart, score, bridged, way.picks) }

  // Every sequence can be played on the bridged chart, and has the supposed total there.
  prove every other: [Size] {
    if other.size > 0 and is_fitting_sequence(chart, limit, other) {
      found is some(way) and way.total >= total_with(chart, other, score)
    }
  } by {
    totals_agree(bridged, other)
    bridged_total(chart, score, bridged, other)
  }
}

// ## Gaps

proof fn total_is_bounded(chart: Chart, picks: [Size]) {
  require has_star_scores(chart)
  claim 0 <= rated_total(chart, 0, picks) <= 100 * picks.size
  decreases picks.size

  if picks.size > 0 { total_is_bounded(chart, picks[..picks.size - 1]) }
}

proof fn penalized_best_is_nearest(chart: Chart, limit: Limit, found: Way?) {
  require is_best_bridged(chart, limit, -untried_penalty, found)
  require has_star_scores(chart), 0 < chart.size < sections_per_penalty
  claim if found is some(way) {
    is_fitting_sequence(chart, limit, way.picks) and is_nearest(chart, limit, way.picks)
  } else {
    every picks: [Size] { not is_fitting_sequence(chart, limit, picks) }
  }

  // No difference between two totals makes up for one penalty.
  if found is some(way) { total_is_bounded(chart, way.picks) }
}

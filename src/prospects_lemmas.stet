// The proofs of prospects.stet's claims. Most rest on one idea: a sequence can be cut at a version,
// and the best that passes through it is the best head joined to the best tail.
part of prospects

// ## Passages

// The best way's claims and these count in the same way.
proof fn totals_agree(chart: Chart, picks: [Size]) {
  claim ways.is_playable(chart, picks) == is_rated(chart, 0, picks)
  claim if ways.is_playable(chart, picks) {
    ways.total_of(chart, picks) == rated_total(chart, 0, picks)
  }

  decreases picks.size

  if picks.size > 0 { totals_agree(chart, picks[..picks.size - 1]) }
}

proof fn total_splits(chart: Chart, start: Int, picks: [Size], cut: Int) {
  require 0 < cut < picks.size
  claim rated_total(chart, start, picks)
    == rated_total(chart, start, picks[..cut])
      + (join_score(chart, start + cut, picks[cut - 1], picks[cut]) else 0)
      + rated_total(chart, start + cut, picks[cut..])
  decreases picks.size

  last = picks.size - 1
  if cut < last { total_splits(chart, start, picks[..last], cut) }
}

proof fn ending_is_head(chart: Chart, section: Int, version: Int, found: Int?) {
  require ways.is_best_total(chart, :unlimited, section, version, 0, found)
  claim is_best_head(chart, section, version, found)

  prove every picks: [Size] {
    if is_head(chart, section, version, picks) {
      found is some(total) and total >= rated_total(chart, 0, picks)
    }
  } by {
    totals_agree(chart, picks)
  }
}

// ## Backwards

spec fn is_reverse(a: [Size], b: [Size]) -> Bool {
  a.size == b.size and every i in 0..a.size { a[i] == b[a.size - 1 - i] }
}

proof fn turned_total(chart: Chart, turned: Chart, head: [Size], tail: [Size]) {
  require is_backwards(chart, turned), is_reverse(head, tail), head.size <= chart.size
  require every i in 0..head.size { head[i] < turned[i].size }
  claim rated_total(turned, 0, head) == rated_total(chart, chart.size - tail.size, tail)
  decreases head.size

  last = head.size - 1
  if last > 0 {
    turned_total(chart, turned, head[..last], tail[1..])
    total_splits(chart, chart.size - tail.size, tail, 1)
  }
}

proof fn turned_passage(chart: Chart, turned: Chart, head: [Size], tail: [Size]) {
  require is_backwards(chart, turned), is_reverse(head, tail), head.size <= chart.size
  claim is_rated(turned, 0, head) == is_rated(chart, chart.size - tail.size, tail)
}

proof fn turned_head_is_tail(chart: Chart, turned: Chart, section: Int, version: Int, found: Int?) {
  require is_backwards(chart, turned), 0 <= section < chart.size
  require is_best_head(turned, chart.size - 1 - section, version, found)
  claim is_best_tail(chart, section, version, found)

  at = chart.size - 1 - section
  prove every head: [Size] {
    if is_head(turned, at, version, head) {
      any tail: [Size] {
        is_tail(chart, section, version, tail)
          and rated_total(chart, section, tail) == rated_total(turned, 0, head)
      }
    }
  } by {
    turned_total(chart, turned, head, head.reversed())
  }

  prove every tail: [Size] {
    if is_tail(chart, section, version, tail) {
      found is some(total) and total >= rated_total(chart, section, tail)
    }
  } by {
    turned_passage(chart, turned, tail.reversed(), tail)
  }
}

// ## Through a version

proof fn cut_at_version(chart: Chart, picks: [Size], section: Int) {
  require 0 <= section < picks.size
  claim rated_total(chart, 0, picks)
    == rated_total(chart, 0, picks[..section + 1])
      + rated_total(chart, section, picks[section..])
      - version_score(chart, section, picks[section])
}

proof fn best_through(
  chart: Chart,
  section: Int,
  version: Int,
  up_to: Int?,
  on_from: Int?,
  found: Int?,
) {
  require is_best_head(chart, section, version, up_to),
    is_best_tail(chart, section, version, on_from)
  require chart.size <= Size.max_items()
  require if up_to is some(a) and on_from is some(b) {
    found is some(total) and total == a + b - version_score(chart, section, version)
  } else {
    found is none
  }

  claim is_best_with(chart, section, version, found)

  prove every picks: [Size] {
    if is_way_with(chart, section, version, picks) {
      found is some(total) and total >= rated_total(chart, 0, picks)
    }
  } by {
    cut_at_version(chart, picks, section)
  }

  prove every head: [Size] {
    every tail: [Size] {
      if is_head(chart, section, version, head) and is_tail(chart, section, version, tail) {
        has_way_with(
          chart,
          section,
          version,
          rated_total(chart, 0, head)
            + rated_total(chart, section, tail)
            - version_score(chart, section, version),
        )
      }
    }
  } by {
    joined_at_version(chart, section, version, head, tail)
  }
}

proof fn joined_at_version(chart: Chart, section: Int, version: Int, head: [Size], tail: [Size]) {
  require is_head(chart, section, version, head), is_tail(chart, section, version, tail)
  require chart.size <= Size.max_items()
  claim has_way_with(
    chart,
    section,
    version,
    rated_total(chart, 0, head)
      + rated_total(chart, section, tail)
      - version_score(chart, section, version),
  )

  picks = head[..section] + tail
  cut_at_version(chart, picks, section)
}

// ## Across untried joins

spec fn are_untried(chart: Chart, joins: [Join]) -> Bool {
  (joins.size == 1 or is_pair(joins)) and every join in joins { is_untried(chart, join) }
}

// The score of the version between a pair.
spec fn score_between(chart: Chart, joins: [Join]) -> Int {
  if joins.size == 2 { version_score(chart, joins[0].section, joins[0].to) } else { 0 }
}

proof fn cut_at_joins(chart: Chart, picks: [Size], joins: [Join]) {
  require are_untried(chart, joins), tries_just(chart, picks, joins)
  claim is_head(chart, joins[0].section - 1, joins[0].from, picks[..joins[0].section])
  claim is_tail(
    chart,
    joins[joins.size - 1].section,
    joins[joins.size - 1].to,
    picks[joins[joins.size - 1].section..],
  )
  claim rated_total(chart, 0, picks)
    == rated_total(chart, 0, picks[..joins[0].section])
      + score_between(chart, joins)
      + rated_total(chart, joins[joins.size - 1].section, picks[joins[joins.size - 1].section..])
}

proof fn joined_across(chart: Chart, joins: [Join], head: [Size], tail: [Size]) {
  require are_untried(chart, joins), chart.size <= Size.max_items()
  require is_head(chart, joins[0].section - 1, joins[0].from, head)
  require is_tail(chart, joins[joins.size - 1].section, joins[joins.size - 1].to, tail)
  claim has_sequence_trying(
    chart,
    joins,
    rated_total(chart, 0, head)
      + score_between(chart, joins)
      + rated_total(chart, joins[joins.size - 1].section, tail),
  )

  picks = if joins.size == 2 { head + [joins[0].to] + tail } else { head + tail }

  cut_at_joins(chart, picks, joins)
}

proof fn best_across(chart: Chart, joins: [Join], up_to: Int?, on_from: Int?, known: Int?) {
  require are_untried(chart, joins), chart.size <= Size.max_items()
  require is_best_head(chart, joins[0].section - 1, joins[0].from, up_to)
  require is_best_tail(chart, joins[joins.size - 1].section, joins[joins.size - 1].to, on_from)
  require if up_to is some(a) and on_from is some(b) {
    known is some(total) and total == a + score_between(chart, joins) + b
  } else {
    known is none
  }

  claim is_best_trying(chart, joins, known)

  (first, last) = (joins[0], joins[joins.size - 1])
  prove every picks: [Size] {
    if tries_just(chart, picks, joins) {
      known is some(total) and total >= rated_total(chart, 0, picks)
    }
  } by {
    cut_at_joins(chart, picks, joins)
  }

  prove every head: [Size] {
    every tail: [Size] {
      if is_head(chart, first.section - 1, first.from, head)
          and is_tail(chart, last.section, last.to, tail) {
        has_sequence_trying(
          chart,
          joins,
          rated_total(chart, 0, head)
            + score_between(chart, joins)
            + rated_total(chart, last.section, tail),
        )
      }
    }
  } by {
    joined_across(chart, joins, head, tail)
  }
}

// ## Listing the leads

spec fn are_all_untried(chart: Chart, joins: [Join]) -> Bool {
  every join: Join { joins.has(join) == is_untried(chart, join) }
}

spec fn is_listed_pair(chart: Chart, best: Int, singles: [Lead], lead: Lead) -> Bool {
  is_lead(chart, best, lead)
    and lead.joins.size == 2
    and not has_lead_alone(singles, lead.joins[0].section, lead.joins[0].to)
}

// ## Supposing a score for the untried joins

spec fn is_bridged(chart: Chart, score: Int, bridged: Chart) -> Bool {
  bridged.size == chart.size and every section in 0..chart.size {
    is_bridged_section(chart, section, score, bridged[section])
  }
}

spec fn is_bridged_section(chart: Chart, section: Int, score: Int, choices: [Choice]) -> Bool {
  0 <= section < chart.size
    and choices.size == chart[section].size
    and every to, choice in choices {
      choice.score == chart[section][to].score
        and choice.joins.size == (if section == 0 { 0 } else { chart[section - 1].size })
        and every from, join in choice.joins {
          join is some(given) and given == (join_score(chart, section, from, to) else score)
        }
    }
}

// `found` has the highest total of any sequence, if each untried join gets `score`.
spec fn is_best_bridged(chart: Chart, score: Int, found: Way?) -> Bool {
  (if found is some(way) {
    is_sequence(chart, way.picks) and way.total == total_with(chart, way.picks, score)
  })
    and every other: [Size] {
      if other.size > 0 and is_sequence(chart, other) {
        found is some(way) and way.total >= total_with(chart, other, score)
      }
    }
}

proof fn bridged_total(chart: Chart, score: Int, bridged: Chart, picks: [Size]) {
  require is_bridged(chart, score, bridged), picks.size <= chart.size
  require every at in 0..picks.size { picks[at] < chart[at].size }
  claim rated_total(bridged, 0, picks) == total_with(chart, picks, score)
  decreases picks.size

  if picks.size > 0 {
    bridged_total(chart, score, bridged, picks[..picks.size - 1])
  }
}

proof fn bridged_best(chart: Chart, score: Int, bridged: Chart, found: Way?) {
  require is_bridged(chart, score, bridged), ways.is_best(bridged, :unlimited, found)
  claim is_best_bridged(chart, score, found)

  if found is some(way) { bridged_total(chart, score, bridged, way.picks) }

  // Every sequence can be played on the bridged chart, and has the supposed total there.
  prove every other: [Size] {
    if other.size > 0 and is_sequence(chart, other) {
      found is some(way) and way.total >= total_with(chart, other, score)
    }
  } by {
    totals_agree(bridged, other)
    bridged_total(chart, score, bridged, other)
  }
}

// ## Gaps

proof fn total_is_bounded(chart: Chart, picks: [Size]) {
  require has_star_scores(chart)
  claim 0 <= rated_total(chart, 0, picks) <= 100 * picks.size
  decreases picks.size

  if picks.size > 0 { total_is_bounded(chart, picks[..picks.size - 1]) }
}

proof fn penalized_best_is_nearest(chart: Chart, found: Way?) {
  require is_best_bridged(chart, -untried_penalty, found)
  require has_star_scores(chart), 0 < chart.size < 10_000
  claim if found is some(way) {
    is_sequence(chart, way.picks) and is_nearest(chart, way.picks)
  } else {
    every picks: [Size] { not is_sequence(chart, picks) }
  }

  // No difference between two totals makes up for one penalty.
  if found is some(way) { total_is_bounded(chart, way.picks) }
}

// What the claims in prospects.stet mean. None of this calls the code that it judges.
part of prospects

// ## Passages
// A passage is a pick for each of some sections in a row, of which the first is `start`.

// The score of the join into version `to` of a section, or none if it's untried or doesn't exist.
spec fn join_score(chart: Chart, section: Int, from: Int, to: Int) -> Int? {
  if 0 < section < chart.size
      and 0 <= to < chart[section].size
      and 0 <= from < chart[section][to].joins.size {
    chart[section][to].joins[from]
  } else {
    none
  }
}

spec fn version_score(chart: Chart, section: Int, version: Int) -> Int {
  if 0 <= section < chart.size and 0 <= version < chart[section].size {
    chart[section][version].score
  } else {
    0
  }
}

// The scores of a passage's versions and joins. An untried join adds nothing.
spec fn rated_total(chart: Chart, start: Int, picks: [Size]) -> Int {
  decreases picks.size

  if picks.is_empty() { return 0 }
  last = picks.size - 1
  join = if last == 0 {
    0
  } else {
    join_score(chart, start + last, picks[last - 1], picks[last]) else 0
  }

  rated_total(chart, start, picks[..last]) + join + version_score(chart, start + last, picks[last])
}

// Each pick is a version of its own section, and each join between two picks has been rated.
spec fn is_rated(chart: Chart, start: Int, picks: [Size]) -> Bool {
  0 <= start
    and start + picks.size <= chart.size
    and (every i in 0..picks.size { picks[i] < chart[start + i].size })
    and every i in 1..picks.size {
      join_score(chart, start + i, picks[i - 1], picks[i]) is not none
    }
}

// A rated passage from the start of the tune up to this version, within `time`.
spec fn is_head(
  chart: Chart,
  limit: Limit,
  section: Int,
  version: Int,
  time: Int,
  picks: [Size],
) -> Bool {
  0 <= section
    and picks.size == section + 1
    and picks[section] == version
    and is_rated(chart, 0, picks)
    and ways.time_of(chart, limit, 0, picks) <= time
}

// A rated passage from this version on to the end, within `time`.
spec fn is_tail(
  chart: Chart,
  limit: Limit,
  section: Int,
  version: Int,
  time: Int,
  picks: [Size],
) -> Bool {
  picks.size > 0
    and section + picks.size == chart.size
    and picks[0] == version
    and is_rated(chart, section, picks)
    and ways.time_of(chart, limit, section, picks) <= time
}

spec fn is_best_head(
  chart: Chart,
  limit: Limit,
  section: Int,
  version: Int,
  time: Int,
  found: Int?,
) -> Bool {
  (if found is some(total) {
    any picks: [Size] {
      is_head(chart, limit, section, version, time, picks) and rated_total(chart, 0, picks) == total
    }
  })
    and every picks: [Size] {
      if is_head(chart, limit, section, version, time, picks) {
        found is some(total) and total >= rated_total(chart, 0, picks)
      }
    }
}

spec fn is_best_tail(
  chart: Chart,
  limit: Limit,
  section: Int,
  version: Int,
  time: Int,
  found: Int?,
) -> Bool {
  (if found is some(total) {
    any picks: [Size] {
      is_tail(chart, limit, section, version, time, picks)
        and rated_total(chart, section, picks) == total
    }
  })
    and every picks: [Size] {
      if is_tail(chart, limit, section, version, time, picks) {
        found is some(total) and total >= rated_total(chart, section, picks)
      }
    }
}

// `found` has a total for each time from 0 to the limit's allowance.
spec fn are_heads_to(
  chart: Chart,
  limit: Limit,
  section: Int,
  version: Int,
  found: [Int?],
) -> Bool {
  found.size == limit.allowance() + 1 and every time in 0..found.size {
    is_best_head(chart, limit, section, version, time, found[time])
  }
}

spec fn are_tails_from(
  chart: Chart,
  limit: Limit,
  section: Int,
  version: Int,
  found: [Int?],
) -> Bool {
  found.size == limit.allowance() + 1 and every time in 0..found.size {
    is_best_tail(chart, limit, section, version, time, found[time])
  }
}

spec fn are_best_heads(chart: Chart, limit: Limit, found: Totals) -> Bool {
  found.size == chart.size and every section in 0..chart.size {
    found[section].size == chart[section].size and every version in 0..chart[section].size {
      are_heads_to(chart, limit, section, version, found[section][version])
    }
  }
}

spec fn are_best_tails(chart: Chart, limit: Limit, found: Totals) -> Bool {
  found.size == chart.size and every section in 0..chart.size {
    found[section].size == chart[section].size and every version in 0..chart[section].size {
      are_tails_from(chart, limit, section, version, found[section][version])
    }
  }
}

// The total of the head that has `spent` of the time, and the tail that has the rest.
spec fn split_total(heads: [Int?], tails: [Int?], time: Int, spent: Int) -> Int? {
  if not (0 <= spent < heads.size and 0 <= time - spent < tails.size) { return none }
  (try heads[spent]) + (try tails[time - spent])
}

spec fn is_best_split(heads: [Int?], tails: [Int?], time: Int, found: Int?) -> Bool {
  (if found is some(total) {
    any spent in 0..heads.size { split_total(heads, tails, time, spent) == total }
  })
    and every spent in 0..heads.size {
      if split_total(heads, tails, time, spent) is some(other) {
        found is some(total) and total >= other
      }
    }
}

// `turned` has the same scores and lengths as `chart`, from its last section to its first.
spec fn is_backwards(chart: Chart, turned: Chart) -> Bool {
  turned.size == chart.size
    and every at in 0..chart.size { is_turned(chart, chart.size - 1 - at, turned[at]) }
}

spec fn is_turned(chart: Chart, section: Int, choices: [Choice]) -> Bool {
  0 <= section < chart.size
    and choices.size == chart[section].size
    and every version, choice in choices {
      choice.score == chart[section][version].score
        and choice.length == chart[section][version].length
        and choice.joins.size
          == (if section + 1 < chart.size { chart[section + 1].size } else { 0 })
        and every to in 0..choice.joins.size {
          choice.joins[to] == join_score(chart, section + 1, version, to)
        }
    }
}

// ## How close a version comes

// `found` is the highest total of the complete ways that fit and take this version, if any do.
pub spec fn is_best_with(
  chart: Chart,
  limit: Limit,
  section: Int,
  version: Int,
  found: Int?,
) -> Bool {
  (if found is some(total) { has_way_with(chart, limit, section, version, total) })
    and every picks: [Size] {
      if is_way_with(chart, limit, section, version, picks) {
        found is some(total) and total >= rated_total(chart, 0, picks)
      }
    }
}

spec fn is_way_with(chart: Chart, limit: Limit, section: Int, version: Int, picks: [Size]) -> Bool {
  0 <= section < picks.size
    and picks.size == chart.size
    and picks[section] == version
    and is_rated(chart, 0, picks)
    and ways.fits(chart, limit, picks)
}

spec fn has_way_with(chart: Chart, limit: Limit, section: Int, version: Int, total: Int) -> Bool {
  any picks: [Size] {
    is_way_with(chart, limit, section, version, picks) and rated_total(chart, 0, picks) == total
  }
}

// ## Joins to try

// Each pick is a version of its own section, from the first to the last. Its joins needn't be
// rated.
spec fn is_sequence(chart: Chart, picks: [Size]) -> Bool {
  picks.size == chart.size and every at in 0..picks.size { picks[at] < chart[at].size }
}

spec fn is_fitting_sequence(chart: Chart, limit: Limit, picks: [Size]) -> Bool {
  is_sequence(chart, picks) and ways.fits(chart, limit, picks)
}

spec fn is_untried(chart: Chart, join: Join) -> Bool {
  0 < join.section < chart.size
    and join.from < chart[join.section - 1].size
    and join.to < chart[join.section].size
    and join_score(chart, join.section, join.from, join.to) is none
}

spec fn are_all_untried(chart: Chart, joins: [Join]) -> Bool {
  every join: Join { joins.has(join) == is_untried(chart, join) }
}

spec fn takes(picks: [Size], join: Join) -> Bool {
  0 < join.section < picks.size
    and picks[join.section - 1] == join.from
    and picks[join.section] == join.to
}

// The sequence takes these untried joins, and all its others are rated.
spec fn has_just_untried(chart: Chart, picks: [Size], joins: [Join]) -> Bool {
  is_sequence(chart, picks)
    and (every join in joins { is_untried(chart, join) and takes(picks, join) })
    and every at in 1..picks.size {
      join_score(chart, at, picks[at - 1], picks[at]) is not none
        or any join in joins { join.section == at }
    }
}

// It fits, too.
spec fn tries_just(chart: Chart, limit: Limit, picks: [Size], joins: [Join]) -> Bool {
  has_just_untried(chart, picks, joins) and ways.fits(chart, limit, picks)
}

// `known` is the highest total of those sequences, if there are any, before these joins are rated.
spec fn is_best_trying(chart: Chart, limit: Limit, joins: [Join], known: Int?) -> Bool {
  (if known is some(total) { has_sequence_trying(chart, limit, joins, total) })
    and every picks: [Size] {
      if tries_just(chart, limit, picks, joins) {
        known is some(total) and total >= rated_total(chart, 0, picks)
      }
    }
}

spec fn has_sequence_trying(chart: Chart, limit: Limit, joins: [Join], total: Int) -> Bool {
  any picks: [Size] {
    tries_just(chart, limit, picks, joins) and rated_total(chart, 0, picks) == total
  }
}

// The join into a version, and then one out of it.
spec fn is_pair(joins: [Join]) -> Bool {
  joins.size == 2 and joins[1].section == joins[0].section + 1 and joins[1].from == joins[0].to
}

// One untried join, or a pair.
spec fn are_untried(chart: Chart, joins: [Join]) -> Bool {
  (joins.size == 1 or is_pair(joins)) and every join in joins { is_untried(chart, join) }
}

// With `needs` for each of its joins, a sequence beats `best`, and with any less none does, unless
// that's less than one star. With five stars, the highest total is `could_reach`.
spec fn is_lead(chart: Chart, limit: Limit, best: Int, lead: Lead) -> Bool {
  count = lead.joins.size
  known = lead.could_reach - 50 * count
  (count == 1 or is_pair(lead.joins))
    and is_best_trying(chart, limit, lead.joins, known)
    and 10 <= lead.needs <= 50
    and known + lead.needs * count > best
    and (lead.needs == 10 or known + (lead.needs - 1) * count <= best)
}

// With five stars for each of `joins`, this sequence could be played, and would beat `best`.
spec fn could_win(chart: Chart, limit: Limit, best: Int, picks: [Size], joins: [Join]) -> Bool {
  tries_just(chart, limit, picks, joins) and rated_total(chart, 0, picks) + 50 * joins.size > best
}

// If any sequence could win with `joins`, there's a lead, and it could reach at least as much.
spec fn covers(chart: Chart, limit: Limit, best: Int, joins: [Join], found: Lead?) -> Bool {
  every picks: [Size] {
    if could_win(chart, limit, best, picks, joins) {
      found is some(lead) and lead.could_reach >= rated_total(chart, 0, picks) + 50 * joins.size
    }
  }
}

spec fn is_pair_around(joins: [Join], section: Int, version: Int) -> Bool {
  is_pair(joins) and joins[0].section == section and joins[0].to == version
}

// One of the joins into this version or out of it is a lead by itself.
spec fn has_lead_alone(leads: [Lead], section: Int, version: Int) -> Bool {
  any lead in leads {
    lead.joins.size == 1
      and ((lead.joins[0].section == section and lead.joins[0].to == version)
        or (lead.joins[0].section == section + 1 and lead.joins[0].from == version))
  }
}

spec fn is_listed_pair(chart: Chart, limit: Limit, best: Int, singles: [Lead], lead: Lead) -> Bool {
  is_lead(chart, limit, best, lead)
    and lead.joins.size == 2
    and not has_lead_alone(singles, lead.joins[0].section, lead.joins[0].to)
}

// No join that could win alone is left out.
spec fn has_each_single(chart: Chart, limit: Limit, best: Int, leads: [Lead]) -> Bool {
  every join: Join {
    every picks: [Size] {
      if could_win(chart, limit, best, picks, [join]) {
        any lead in leads { lead.joins == [join] }
      }
    }
  }
}

// If a pair around this version could win, then its best pair is listed, or one of its joins alone.
spec fn has_best_pair(
  chart: Chart,
  limit: Limit,
  best: Int,
  leads: [Lead],
  section: Int,
  version: Int,
) -> Bool {
  has_lead_alone(leads, section, version)
    or covers_pairs(chart, limit, best, section, version, none)
    or any lead in leads {
      is_pair_around(lead.joins, section, version)
        and covers_pairs(chart, limit, best, section, version, lead)
    }
}

spec fn covers_pairs(
  chart: Chart,
  limit: Limit,
  best: Int,
  section: Int,
  version: Int,
  found: Lead?,
) -> Bool {
  every into: Join {
    every out: Join {
      if is_pair_around([into, out], section, version) {
        covers(chart, limit, best, [into, out], found)
      }
    }
  }
}

// A sequence's total if each of its untried joins gets `score`.
spec fn total_with(chart: Chart, picks: [Size], score: Int) -> Int {
  rated_total(chart, 0, picks) + score * untried_count(chart, picks)
}

// No sequence that fits would beat `best` with `score` for each of its untried joins, however many
// it has and wherever they come.
spec fn nothing_wins_with(chart: Chart, limit: Limit, best: Int, score: Int) -> Bool {
  every picks: [Size] {
    if picks.size > 0 and is_fitting_sequence(chart, limit, picks) {
      total_with(chart, picks, score) <= best
    }
  }
}

// The harm: the band is told that there's nothing to try, while some way could still win.
pub spec fn hides_no_winner(chart: Chart, limit: Limit, best: Int, leads: [Lead]) -> Bool {
  leads.size > 0 or nothing_wins_with(chart, limit, best, 50)
}

// The other harm: a rehearsal goes on a join that could never fit.
pub spec fn could_all_fit(chart: Chart, limit: Limit, joins: [Join]) -> Bool {
  joins.size == 0 or any picks: [Size] {
    is_fitting_sequence(chart, limit, picks) and every join in joins { takes(picks, join) }
  }
}

// A sequence has just these untried joins, each listed once. It beats `best` if they get `needs`,
// and totals `could_reach` if they get five stars.
spec fn wins_as_listed(chart: Chart, limit: Limit, best: Int, lead: Lead) -> Bool {
  10 <= lead.needs <= 50 and any picks: [Size] {
    tries_just(chart, limit, picks, lead.joins)
      and lead.joins.size == untried_count(chart, picks)
      and total_with(chart, picks, lead.needs) > best
      and total_with(chart, picks, 50) == lead.could_reach
  }
}

// With any less than it needs, no sequence at all wins, unless that's less than one star.
spec fn is_long_shot(chart: Chart, limit: Limit, best: Int, lead: Lead) -> Bool {
  wins_as_listed(chart, limit, best, lead)
    and (lead.needs == 10 or nothing_wins_with(chart, limit, best, lead.needs - 1))
}

// The rule for joins to try, as NOTES.md gives it.
pub spec fn are_leads(chart: Chart, limit: Limit, best: Int, leads: [Lead]) -> Bool {
  are_short_leads(chart, limit, best, leads)
    or (are_short_leads(chart, limit, best, [])
      and leads.size == 1
      and is_long_shot(chart, limit, best, leads[0]))
}

spec fn are_short_leads(chart: Chart, limit: Limit, best: Int, leads: [Lead]) -> Bool {
  (every lead in leads { is_lead(chart, limit, best, lead) })
    and has_each_single(chart, limit, best, leads)
    and (every section in 0..chart.size {
      every version in 0..chart[section].size {
        has_best_pair(chart, limit, best, leads, section, version)
      }
    })
    and (every lead in leads {
      if lead.joins.size == 2 {
        not has_lead_alone(leads, lead.joins[0].section, lead.joins[0].to)
      }
    })
    and every i in 1..leads.size { leads[i - 1].needs <= leads[i].needs }
}

// ## Supposing a score for the untried joins

// These are the section's choices, with `score` in place of each untried join.
spec fn is_bridged_section(chart: Chart, section: Int, score: Int, choices: [Choice]) -> Bool {
  0 <= section < chart.size
    and choices.size == chart[section].size
    and every to, choice in choices {
      choice.score == chart[section][to].score
        and choice.length == chart[section][to].length
        and choice.joins.size == (if section == 0 { 0 } else { chart[section - 1].size })
        and every from, join in choice.joins {
          join is some(given) and given == (join_score(chart, section, from, to) else score)
        }
    }
}

// `found` has the highest total of any sequence that fits, if each untried join gets `score`.
spec fn is_best_bridged(chart: Chart, limit: Limit, score: Int, found: Way?) -> Bool {
  (if found is some(way) {
    is_fitting_sequence(chart, limit, way.picks)
      and way.total == total_with(chart, way.picks, score)
  })
    and every other: [Size] {
      if other.size > 0 and is_fitting_sequence(chart, limit, other) {
        found is some(way) and way.total >= total_with(chart, other, score)
      }
    }
}

// ## When there's no way through

spec fn untried_count(chart: Chart, picks: [Size]) -> Int {
  claim result >= 0
  decreases picks.size

  if picks.size < 2 { return 0 }
  last = picks.size - 1
  is_tried = join_score(chart, last, picks[last - 1], picks[last]) is not none
  untried_count(chart, picks[..last]) + if is_tried { 0 } else { 1 }
}

// `picks` has fewer untried joins than `other`, or as many and a total that's at least as high.
spec fn is_as_near(chart: Chart, picks: [Size], other: [Size]) -> Bool {
  untried_count(chart, picks) < untried_count(chart, other)
    or (untried_count(chart, picks) == untried_count(chart, other)
      and rated_total(chart, 0, picks) >= rated_total(chart, 0, other))
}

// If any sequence at all fits, the gaps are the untried joins of the one that's nearest to
// being complete. Otherwise there are none.
pub spec fn are_gaps(chart: Chart, limit: Limit, gaps: [Join]) -> Bool {
  (gaps.size == 0
      and (chart.size == 0 or every picks: [Size] { not is_fitting_sequence(chart, limit, picks) }))
    or any picks: [Size] {
      tries_just(chart, limit, picks, gaps) and is_nearest(chart, limit, picks)
    }
}

spec fn is_nearest(chart: Chart, limit: Limit, picks: [Size]) -> Bool {
  every other: [Size] {
    if is_fitting_sequence(chart, limit, other) { is_as_near(chart, picks, other) }
  }
}

// No score is below nothing or above five stars.
pub spec fn has_star_scores(chart: Chart) -> Bool {
  every choices in chart {
    every choice in choices {
      0 <= choice.score <= 50 and every join in choice.joins { 0 <= (join else 0) <= 50 }
    }
  }
}

// What could be better than the best way so far: which untried joins are worth a rehearsal's time,
// and how close each version comes. Only the sequences that fit the limit count.
part prospects_lemmas
part prospects_specs

import ../share/scores
import ./ways
import ./ways { Chart, Choice, Limit, Totals, Way }

// The join into version `to` of `section`, from version `from` of the section before.
pub data Join { section: Size, from: Size, to: Size }

// The untried joins of one sequence, in playing order. If each scores `needs` or more there's a new
// best way, and with five stars its total is `could_reach`.
pub data Lead { joins: List<Join>, needs: Int, could_reach: Int }

// For each version and each time that the limit allows, the highest total from the start of the
// tune up to it, and from it on to the end. Both include its own score and time, and are none if
// rated joins don't get that far in that time.
pub type Prospects {
  pub readonly chart: Chart,
  pub readonly limit: Limit,
  up_to: Totals,
  on_from: Totals,
}
  claim are_best_heads(@chart, @limit, @up_to) and are_best_tails(@chart, @limit, @on_from)

pub fn Prospects.new(chart: Chart, limit: Limit) -> Prospects {
  claim result.chart == chart and result.limit == limit

  turned = backwards(chart)
  from_the_end = best_heads(turned, limit)
  on_from = from_the_end.reversed()
  proof turned_heads_are_tails(chart, limit, turned, from_the_end, on_from)
  Prospects { chart, limit, up_to: best_heads(chart, limit), on_from }
}

fn best_heads(chart: Chart, limit: Limit) -> Totals {
  claim are_best_heads(chart, limit, result)

  totals = ways.best_totals(chart, limit)
  proof totals_are_heads(chart, limit, totals)
  totals
}

// The same tune, from its last section to its first.
fn backwards(chart: Chart) -> Chart {
  claim is_backwards(chart, result)

  var turned = Chart()
  for section, choices in reverse chart {
    following = chart.get(section + 1) else []
    turned.push(List.filled_by(choices.size, version => Choice {
      score: choices[version].score,
      joins: following.map(next => next.join_from(version)),
      length: choices[version].length,
    }))
  }

  turned
}

// The total of the best complete way that fits and takes this version, if there is one.
pub fn Prospects.best_with(self, section: Size, version: Size) -> Int? {
  claim is_best_with(@chart, @limit, section, version, result)

  // Both halves count the version itself, so between them they have its time twice.
  choice = @chart[section][version]
  time = @limit.allowance() + @limit.charge(choice.length)
  (heads, tails) = (@up_to[section][version], @on_from[section][version])
  both = best_split(heads, tails, time)
  proof best_through(@chart, @limit, section, version, heads, tails, both)
  (try both) - choice.score
}

// The highest total of a head and a tail that have `time` to share.
fn best_split(heads: [Int?], tails: [Int?], time: Int) -> Int? {
  claim is_best_split(heads, tails, time, result)

  var best: Int? = none
  for spent, head in heads {
    total = (head else continue) + ((tails.get(time - spent) else continue) else continue)
    if best is not some(other) or total > other { best = total }
  }

  best
}

// ## Joins to try

// Returns the untried joins that could beat a total of `best`, the easiest first.
pub fn Prospects.leads(self, best: Int) -> List<Lead> {
  claim are_leads(@chart, @limit, best, result)
  claim hides_no_winner(@chart, @limit, best, result)
  claim every lead in result { could_all_fit(@chart, @limit, lead.joins) }

  short = @short_leads(best)
  if short.is_empty() and long_shot(@chart, @limit, best) is some(lead) { [lead] } else { short }
}

// Those that are one join, or the two around a version.
fn Prospects.short_leads(self, best: Int) -> List<Lead> {
  claim are_short_leads(@chart, @limit, best, result)

  untried = untried_joins(@chart)
  singles = @singles(untried, best)
  var pairs = List<Lead>()
  for section, choices in @chart {
    invariant every lead in pairs { is_listed_pair(@chart, @limit, best, singles, lead) }
    invariant every done in 0..section {
      every version in 0..@chart[done].size {
        has_lead_alone(singles, done, version)
          or has_best_pair(@chart, @limit, best, pairs, done, version)
      }
    }

    for version in 0..choices.size {
      invariant every lead in pairs { is_listed_pair(@chart, @limit, best, singles, lead) }

      invariant every done in 0..version {
        has_lead_alone(singles, section, done)
          or has_best_pair(@chart, @limit, best, pairs, section, done)
      }

      if singles.any(lead => lead.joins[0].touches(section, version)) { continue }
      if @best_pair(untried, section, version, best) is some(pair) { pairs.push(pair) }
    }
  }

  (singles + pairs).sorted_by(lead => (lead.needs, lead.joins.size, -lead.could_reach))
}

fn Join.touches(self, section: Size, version: Size) -> Bool {
  (@section == section and @to == version) or (@section == section + 1 and @from == version)
}

fn Prospects.singles(self, untried: [Join], best: Int) -> List<Lead> {
  proved require are_all_untried(@chart, untried)
  claim every lead in result { lead.joins.size == 1 and is_lead(@chart, @limit, best, lead) }
  claim has_each_single(@chart, @limit, best, result)

  var found = List<Lead>()
  for at, join in untried {
    invariant every done in untried[..at] {
      covers(@chart, @limit, best, [done], none) or any lead in found { lead.joins == [done] }
    }

    if @lead([join], best) is some(lead) { found.push(lead) }
  }

  found
}

// A new or rewritten version has no rated joins, so no join of it could help alone.
fn Prospects.best_pair(self, untried: [Join], section: Size, version: Size, best: Int) -> Lead? {
  proved require are_all_untried(@chart, untried)
  claim if result is some(lead) {
    is_lead(@chart, @limit, best, lead) and is_pair_around(lead.joins, section, version)
  }

  claim covers_pairs(@chart, @limit, best, section, version, result)

  ins = untried.filter(join => join.section == section and join.to == version)
  outs = untried.filter(join => join.section == section + 1 and join.from == version)
  var top: Lead? = none
  for i, into in ins {
    invariant if top is some(lead) {
      is_lead(@chart, @limit, best, lead) and is_pair_around(lead.joins, section, version)
    }

    invariant every done in ins[..i] {
      every out in outs { covers(@chart, @limit, best, [done, out], top) }
    }

    for j, out in outs {
      invariant every done in ins[..i] {
        every any_out in outs { covers(@chart, @limit, best, [done, any_out], top) }
      }

      invariant every done in outs[..j] { covers(@chart, @limit, best, [into, done], top) }

      pair = @lead([into, out], best) else continue
      if top is not some(other) or pair.could_reach > other.could_reach { top = pair }
    }
  }

  top
}

// This is none unless five stars for each of `joins` would beat `best`.
fn Prospects.lead(self, joins: [Join], best: Int) -> Lead? {
  proved require are_untried(@chart, joins)
  claim if result is some(lead) { lead.joins == joins and is_lead(@chart, @limit, best, lead) }
  claim covers(@chart, @limit, best, joins, result)

  known = try @best_trying(joins)
  could_reach = known + scores.highest * joins.size
  if could_reach <= best { return none }
  Lead { joins, needs: max(scores.lowest, (best + 1 - known).ceil_div(joins.size)), could_reach }
}

// The highest total through `joins`, which follow one another, before they're rated. It's none
// unless rated joins lead up to them and on from them within the limit.
fn Prospects.best_trying(self, joins: [Join]) -> Int? {
  proved require are_untried(@chart, joins)
  claim is_best_trying(@chart, @limit, joins, result)

  (first, last) = (joins[0], joins[joins.size - 1])
  (score, time) = if joins.size == 1 {
    (0, 0)
  } else {
    between = @chart[first.section][first.to]
    (between.score, @limit.charge(between.length))
  }

  (heads, tails) = (@up_to[first.section - 1][first.from], @on_from[last.section][last.to])
  both = best_split(heads, tails, @limit.allowance() - time)
  proof best_across(@chart, @limit, joins, heads, tails, both)
  (try both) + score
}

// Of all the sequences that could beat `best`, the one whose untried joins need the lowest score.
fn long_shot(chart: Chart, limit: Limit, best: Int) -> Lead? {
  claim if result is some(lead) {
    is_long_shot(chart, limit, best, lead)
  } else {
    nothing_wins_with(chart, limit, best, 50)
  }

  // Each try searches the whole tune, so this halves the range of scores and doesn't count down.
  var easiest = try winner_with(chart, limit, best, scores.highest), too_low = scores.lowest - 1
  while easiest.needs > too_low + 1 {
    needs = (too_low + easiest.needs) / 2
    if winner_with(chart, limit, best, needs) is some(lead) {
      easiest = lead
    } else {
      too_low = needs
    }
  }

  easiest
}

// The best sequence if every untried join scored `needs`, or none unless that would beat `best`.
fn winner_with(chart: Chart, limit: Limit, best: Int, needs: Int) -> Lead? {
  require scores.lowest <= needs <= scores.highest
  claim if result is some(lead) {
    lead.needs == needs and wins_as_listed(chart, limit, best, lead)
  } else {
    nothing_wins_with(chart, limit, best, needs)
  }

  way = try best_bridged(chart, limit, needs)
  if way.total <= best { return none }
  joins = untried_on(chart, way.picks)
  Lead { joins, needs, could_reach: way.total + (scores.highest - needs) * joins.size }
}

fn untried_joins(chart: Chart) -> List<Join> {
  claim are_all_untried(chart, result)

  var found = List<Join>()
  for section in 1..chart.size {
    for from in 0..chart[section - 1].size {
      for to, choice in chart[section] {
        invariant every join: Join {
          found.has(join)
            == (is_untried(chart, join)
              and (join.section, join.from, join.to) < (section, from, to))
        }

        if choice.join_from(from) is none { found.push(Join { section, from, to }) }
      }
    }
  }

  found
}

// ## When there's no way through

// This outweighs any tune's total, so a sequence with fewer untried joins always comes out ahead.
const untried_penalty = 1_000_000

// A section adds at most five stars for its version and five for its join, so it would take this
// many for a total to reach the penalty. A tune has far fewer.
const sections_per_penalty = untried_penalty / (2 * scores.highest)

// Returns the fewest untried joins that would complete the tune, and of those the ones on the
// highest total. It's empty if the tune is complete already, or if no sequence fits.
pub fn gaps(chart: Chart, limit: Limit) -> List<Join> {
  claim if has_star_scores(chart) and chart.size < sections_per_penalty {
    are_gaps(chart, limit, result)
  }

  claim could_all_fit(chart, limit, result)

  best = best_bridged(chart, limit, -untried_penalty)
  proof if has_star_scores(chart) and 0 < chart.size < sections_per_penalty {
    penalized_best_is_nearest(chart, limit, best)
  }

  untried_on(chart, best?.picks else return [])
}

// ## Supposing a score for the untried joins

// The best way if each untried join had this score.
fn best_bridged(chart: Chart, limit: Limit, score: Int) -> Way? {
  claim is_best_bridged(chart, limit, score, result)

  bridged = List.filled_by(chart.size, section => bridge(chart, section, score))
  best = ways.best_way(bridged, limit)
  proof bridged_best(chart, limit, score, bridged, best)
  best
}

// A section's choices, with `score` in place of each untried join.
fn bridge(chart: Chart, section: Size, score: Int) -> List<Choice> {
  claim is_bridged_section(chart, section, score, result)

  earlier = if section == 0 { 0 } else { chart[section - 1].size }
  chart[section].map(choice => Choice {
    score: choice.score,
    joins: List.filled_by(earlier, from => some(choice.join_from(from) else score)),
    length: choice.length,
  })
}

fn untried_on(chart: Chart, picks: [Size]) -> List<Join> {
  claim if is_sequence(chart, picks) {
    has_just_untried(chart, picks, result) and result.size == untried_count(chart, picks)
  }

  var found = List<Join>()
  for section in 1..picks.size {
    invariant if picks.size > 0 and is_sequence(chart, picks) {
      found.size == untried_count(chart, picks[..section])
    }

    (from, to) = (picks[section - 1], picks[section])
    if chart[section][to].join_from(from) is none { found.push(Join { section, from, to }) }
  }

  found
}

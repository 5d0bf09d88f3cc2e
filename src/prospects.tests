// ## Worked by hand

import random
import ../share/lengths { Length }

test "an untried join is a lead only if five stars would beat the best, and not just tie" {
  chart: Chart = [
    [Choice { score: 40 }, Choice { score: 45 }, Choice { score: 30 }],
    [Choice { score: 40, joins: [40, none, none] }],
  ]

  only = Lead { joins: [Join { section: 1, from: 1, to: 0 }], needs: 36, could_reach: 135 }
  expect Prospects(chart, :unlimited).leads(120) == [only]
}

test "a version with no rated joins leads by its best join in and out together" {
  chart: Chart = [
    [Choice { score: 30 }, Choice { score: 40 }],
    [Choice { score: 30, joins: [30, 30] }, Choice { score: 50, joins: [none, none] }],
    [Choice { score: 30, joins: [40, none] }],
  ]

  joins = [Join { section: 1, from: 1, to: 1 }, Join { section: 2, from: 1, to: 0 }]
  expect Prospects(chart, :unlimited).leads(170) == [Lead { joins, needs: 26, could_reach: 220 }]
}

test "a pair isn't listed around a version that has a join which could win alone" {
  chart: Chart = [
    [Choice { score: 30 }, Choice { score: 30 }],
    [Choice { score: 30, joins: [30, 30] }, Choice { score: 50, joins: [30, none] }],
    [Choice { score: 30, joins: [30, none] }],
  ]

  only = Lead { joins: [Join { section: 2, from: 1, to: 0 }], needs: 11, could_reach: 190 }
  expect Prospects(chart, :unlimited).leads(150) == [only]
}

test "one gap on a poor way comes before two on a good one" {
  chart: Chart = [
    [Choice { score: 50 }, Choice { score: 10 }],
    [Choice { score: 50, joins: [none, none] }, Choice { score: 10, joins: [none, 10] }],
    [Choice { score: 50, joins: [none, none] }],
  ]

  expect gaps(chart, :unlimited) == [Join { section: 2, from: 1, to: 0 }]
  expect gaps([], :unlimited).is_empty()
    and gaps([[Choice { score: 10 }], []], :unlimited).is_empty()
}

// ## Against trying every sequence

// Makes a tune with up to three versions of each section.
fn random_chart(seed: u32, max_sections: Size = 4) -> Chart {
  var rng = random.new(seed), chart = Chart()
  for _ in 0..=rng.below(max_sections) {
    before = chart.last()?.size else 0
    var choices = List<Choice>()
    for _ in 0..=rng.below(3) {
      var choice = Choice { score: random_score(edit rng) else 0, length: random_length(edit rng) }
      for _ in 0..before { choice.joins.push(random_score(edit rng)) }
      choices.push(choice)
    }

    chart.push(choices)
  }

  chart
}

// Half stars make ties likely.
fn random_score(edit rng: random.Rng) -> Int? {
  if rng.below(5) < 2 { none } else { 10 + 5 * rng.below(9) }
}

// A few seconds each, so that many sequences are just within a limit or just over it.
fn random_length(edit rng: random.Rng) -> Length? {
  if rng.below(10) == 0 { none } else { Length { seconds: 1 + rng.below(5) } }
}

fn each_limit(chart: Chart, seed: u32) -> Limit {
  seconds = 2 * chart.size + Int(seed) % (2 * chart.size)
  each(Limit.unlimited, Limit.only_timed, Limit.at_most(Length { seconds }))
}

// `total` leaves out the untried joins, and `seconds` is none if a version is untimed.
data Sequence {
  picks: List<Size> = [],
  total: Int = 0,
  untried: List<Join> = [],
  seconds: Int? = 0,
}

// Those that fit.
fn every_sequence(chart: Chart, limit: Limit) -> List<Sequence> {
  var all: List<Sequence> = [Sequence {}]
  for section, choices in chart {
    var longer = List<Sequence>()
    for start in all {
      for to, choice in choices {
        var next = copy start
        if start.picks.last() is some(from) {
          next.total += choice.joins[from] else 0
          if choice.joins[from] is none { next.untried.push(Join { section, from, to }) }
        }

        next.total += choice.score
        next.seconds = if choice.length is some(length) {
          start.seconds.map(it => it + length.seconds)
        } else {
          none
        }

        next.picks.push(to)
        longer.push(next)
      }
    }

    all = longer
  }

  all.filter(sequence => match limit {
    :unlimited => true
    :only_timed => sequence.seconds is not none
    :at_most(most) => sequence.seconds is some(seconds) and seconds <= most.seconds
  })
}

fn top_total(all: [Sequence], keep: fn(Sequence) -> Bool) -> Int? {
  all.filter(keep).map(sequence => sequence.total).max()
}

test "of the best sequences, the one that's first when read from the end is suggested" (seed: u32) {
  chart = random_chart(seed)
  limit = each_limit(chart, seed)
  playable = every_sequence(chart, limit).filter(it => it.untried.is_empty())
  winner = playable.min_by(it => (-it.total, it.picks.reversed()))
  expect ways.best_way(chart, limit)?.picks == winner?.picks
}

test "each version's best total is that of the best playable sequence with it" (seed: u32) {
  chart = random_chart(seed)
  limit = each_limit(chart, seed)
  (all, prospects) = (every_sequence(chart, limit), Prospects(chart, limit))
  expect ways.best_way(chart, limit)?.total == top_total(all, it => it.untried.is_empty())
  for section, choices in chart {
    for version in 0..choices.size {
      expected = top_total(all, it => it.untried.is_empty() and it.picks[section] == version)
      expect prospects.best_with(section, version) == expected
    }
  }
}

test "each lead needs the least score that would win, and no winner is left out" (seed: u32) {
  chart = random_chart(seed)
  limit = each_limit(chart, seed)
  all = every_sequence(chart, limit)
  best = top_total(all, it => it.untried.is_empty()) else return
  leads = Prospects(chart, limit).leads(best)
  expect leads.map(lead => lead.needs) == leads.map(lead => lead.needs).sorted()

  for lead in leads {
    known = top_total(all, it => it.untried == lead.joins) else panic("no sequence has those")
    count = lead.joins.size
    expect lead.could_reach == known + 50 * count
    expect 10 <= lead.needs <= 50 and known + lead.needs * count > best
    expect lead.needs == 10 or known + (lead.needs - 1) * count <= best
  }

  for sequence in all {
    if sequence.total + 50 * sequence.untried.size <= best { continue }
    match sequence.untried[..] {
      [_] => expect leads.count(lead => lead.joins == sequence.untried) == 1
      [into, out] if out.section == into.section + 1 =>
        expect leads.any(lead => lead.joins.any(join => touches(join, into.section, into.to)))
      else => {}
    }
  }
}

test "giving a lead what it needs makes a better way, which takes its joins" (seed: u32) {
  chart = random_chart(seed)
  limit = each_limit(chart, seed)
  best = ways.best_way(chart, limit) else return
  for lead in Prospects(chart, limit).leads(best.total) {
    var tried = copy chart
    for join in lead.joins { tried[join.section][join.to].joins[join.from] = lead.needs }
    better = ways.best_way(tried, limit) else panic("the way through has gone")
    expect better.total > best.total
    expect lead.joins.all(
      join => better.picks[join.section - 1..=join.section] == [join.from, join.to]
    )
  }
}

// Most tries go badly, as they have to before the obvious ones run out.
test "a band that tries whatever is listed runs out only when nothing could win" (seed: u32) {
  var chart = random_chart(seed, max_sections: 6), rng = random.new(seed)
  limit = each_limit(chart, seed)
  loop {
    best = ways.best_way(chart, limit)?.total else return
    lead = Prospects(chart, limit).leads(best).first() else {
      expect every_sequence(chart, limit).all(it => it.total + 50 * it.untried.size <= best)
      return
    }

    join = lead.joins[rng.below(lead.joins.size)]
    expect chart[join.section][join.to].joins[join.from] is none
    chart[join.section][join.to].joins[join.from] = 10 + 10 * rng.below(2)
  }
}

test "leads come in order, and none is listed twice" (seed: u32) {
  chart = random_chart(seed)
  limit = each_limit(chart, seed)
  leads = Prospects(chart, limit).leads(ways.best_way(chart, limit)?.total else return)
  order = leads.map(lead => (lead.needs, lead.joins.size, -lead.could_reach))
  expect order == order.sorted()

  // A version has at most one pair.
  names = leads.map(lead => {
    Join { section, from, to } = lead.joins[0]
    (section, if lead.joins.size == 1 { some(from) } else { none }, to)
  })

  expect Set.of(names).size == leads.size
}

fn touches(join: Join, section: Int, version: Int) -> Bool {
  (join.section, join.to) == (section, version)
    or (join.section - 1, join.from) == (section, version)
}

test "the gaps are those of the best sequence that has the fewest" (seed: u32) {
  chart = random_chart(seed)
  limit = each_limit(chart, seed)
  (all, found) = (every_sequence(chart, limit), gaps(chart, limit))
  expect (all.map(it => it.untried.size).min() else 0) == found.size
  expect top_total(all, it => it.untried == found)
    == top_total(all, it => it.untried.size == found.size)
}

test "where nothing else is listed, it's the way that wins with the lowest score" (seed: u32) {
  var chart = random_chart(seed, max_sections: 6)
  limit = each_limit(chart, seed)
  loop {
    best = ways.best_way(chart, limit)?.total else return
    lead = Prospects(chart, limit).leads(best).first() else return
    if lead.joins.size > 1 and Prospects(chart, limit).short_leads(best).is_empty() {
      all = every_sequence(chart, limit)
      expect all.any(
        it => it.untried == lead.joins and it.total + lead.needs * it.untried.size > best
      )
      expect lead.needs == 10
        or all.all(it => it.total + (lead.needs - 1) * it.untried.size <= best)
    }

    join = lead.joins[0]
    chart[join.section][join.to].joins[join.from] = 10
  }
}

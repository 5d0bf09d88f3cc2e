// What the claims in prospects.stet mean. None of this calls the code that it judges.
part of prospects

// ## Passages
// A passage is a pick for each of some sections in a row, of which the first is `start`.

// The score of the join into version `to` of a section, or none if it's untried or doesn't exist.
spec fn join_score(chart: Chart, section: Int, from: Int, to: Int) -> Int? {
  if 0 < section < chart.size
      and 0 <= to < chart[section].size
      and 0 <= from < chart[section][to].joins.size {
    chart[section][to].joins[from]
  } else {
    none
  }
}

spec fn version_score(chart: Chart, section: Int, version: Int) -> Int {
  if 0 <= section < chart.size and 0 <= version < chart[section].size {
    chart[section][version].score
  } else {
    0
  }
}

// The scores of a passage's versions and joins. An untried join adds nothing.
spec fn rated_total(chart: Chart, start: Int, picks: [Size]) -> Int {
  decreases picks.size

  if picks.is_empty() { return 0 }
  last = picks.size - 1
  join = if last == 0 {
    0
  } else {
    join_score(chart, start + last, picks[last - 1], picks[last]) else 0
  }

  rated_total(chart, start, picks[..last]) + join + version_score(chart, start + last, picks[last])
}

// Each pick is a version of its own section, and each join between two picks has been rated.
spec fn is_rated(chart: Chart, start: Int, picks: [Size]) -> Bool {
  0 <= start
    and start + picks.size <= chart.size
    and (every i in 0..picks.size { picks[i] < chart[start + i].size })
    and every i in 1..picks.size {
      join_score(chart, start + i, picks[i - 1], picks[i]) is not none
    }
}

// A rated passage from the start of the tune up to this version.
spec fn is_head(chart: Chart, section: Int, version: Int, picks: [Size]) -> Bool {
  0 <= section
    and picks.size == section + 1
    and picks[section] == version
    and is_rated(chart, 0, picks)
}

// A rated passage from this version on to the end.
spec fn is_tail(chart: Chart, section: Int, version: Int, picks: [Size]) -> Bool {
  picks.size > 0
    and section + picks.size == chart.size
    and picks[0] == version
    and is_rated(chart, section, picks)
}

spec fn is_best_head(chart: Chart, section: Int, version: Int, found: Int?) -> Bool {
  (if found is some(total) {
    any picks: [Size] {
      is_head(chart, section, version, picks) and rated_total(chart, 0, picks) == total
    }
  })
    and every picks: [Size] {
      if is_head(chart, section, version, picks) {
        found is some(total) and total >= rated_total(chart, 0, picks)
      }
    }
}

spec fn is_best_tail(chart: Chart, section: Int, version: Int, found: Int?) -> Bool {
  (if found is some(total) {
    any picks: [Size] {
      is_tail(chart, section, version, picks) and rated_total(chart, section, picks) == total
    }
  })
    and every picks: [Size] {
      if is_tail(chart, section, version, picks) {
        found is some(total) and total >= rated_total(chart, section, picks)
      }
    }
}

spec fn are_best_heads(chart: Chart, found: [List<Int?>]) -> Bool {
  found.size == chart.size and every section in 0..chart.size {
    found[section].size == chart[section].size and every version in 0..chart[section].size {
      is_best_head(chart, section, version, found[section][version])
    }
  }
}

spec fn are_best_tails(chart: Chart, found: [List<Int?>]) -> Bool {
  found.size == chart.size and every section in 0..chart.size {
    found[section].size == chart[section].size and every version in 0..chart[section].size {
      is_best_tail(chart, section, version, found[section][version])
    }
  }
}

// `turned` has the same scores as `chart`, from its last section to its first.
spec fn is_backwards(chart: Chart, turned: Chart) -> Bool {
  turned.size == chart.size
    and every at in 0..chart.size { is_turned(chart, chart.size - 1 - at, turned[at]) }
}

spec fn is_turned(chart: Chart, section: Int, choices: [Choice]) -> Bool {
  0 <= section < chart.size
    and choices.size == chart[section].size
    and every version, choice in choices {
      choice.score == chart[section][version].score
        and choice.joins.size
          == (if section + 1 < chart.size { chart[section + 1].size } else { 0 })
        and every to in 0..choice.joins.size {
          choice.joins[to] == join_score(chart, section + 1, version, to)
        }
    }
}

// ## How close a version comes

// `found` is the highest total of the complete ways that take this version, if there are any.
pub spec fn is_best_with(chart: Chart, section: Int, version: Int, found: Int?) -> Bool {
  (if found is some(total) { has_way_with(chart, section, version, total) })
    and every picks: [Size] {
      if is_way_with(chart, section, version, picks) {
        found is some(total) and total >= rated_total(chart, 0, picks)
      }
    }
}

spec fn is_way_with(chart: Chart, section: Int, version: Int, picks: [Size]) -> Bool {
  0 <= section < picks.size
    and picks.size == chart.size
    and picks[section] == version
    and is_rated(chart, 0, picks)
}

spec fn has_way_with(chart: Chart, section: Int, version: Int, total: Int) -> Bool {
  any picks: [Size] {
    is_way_with(chart, section, version, picks) and rated_total(chart, 0, picks) == total
  }
}

// What a time limit costs a tune: the stronger way that runs over it, or why nothing fits at all.
import ../share/lengths { Length }
import ./ways
import ./ways { Chart, Choice, Way }

// The sum of the picks' lengths in seconds, or none if any is untimed.
pub fn whole_length(chart: Chart, picks: [Size]) -> Int? {
  claim result == ways.length_of(chart, picks)

  var seconds = 0
  for section, pick in picks {
    invariant ways.length_of(chart, picks[..section]) == seconds

    seconds += (try chart[section][pick].length).seconds
  }

  seconds
}

// ## What a cut would gain

// `length` and `over` are in seconds.
pub data Overrun { way: Way, length: Int, over: Int }

// Take the strongest sequence of timed versions and rated joins. It's found just if it's over the
// limit, and there's no best way with as high a total.
pub spec fn is_overrun(chart: Chart, limit: Length?, best: Way?, found: Overrun?) -> Bool {
  any strongest: Way? {
    ways.is_best(chart, :only_timed, strongest)
      and shows_overrun(chart, limit, best, strongest, found)
  }
}

spec fn shows_overrun(
  chart: Chart,
  limit: Length?,
  best: Way?,
  strongest: Way?,
  found: Overrun?,
) -> Bool {
  (some(way), some(most)) = (strongest, limit) else return found is none
  length = ways.length_of(chart, way.picks) else return false
  if length > most.seconds and (best is not some(rival) or way.total > rival.total) {
    found is some(shown)
      and shown.way == way
      and shown.length == length
      and shown.over == length - most.seconds
  } else {
    found is none
  }
}

pub fn overrun(chart: Chart, limit: Length?, best: Way?) -> Overrun? {
  claim is_overrun(chart, limit, best, result)

  strongest = ways.best_way(chart, :only_timed)
  (some(way), some(most)) = (strongest, limit) else return none
  length = whole_length(chart, way.picks) else panic("the strongest timed way is untimed")
  if length <= most.seconds or (best is some(rival) and rival.total >= way.total) { return none }
  Overrun { way, length, over: length - most.seconds }
}

// ## When nothing fits

// The sections that have no timed version, or else the shortest sequence's length and how far over
// the limit that is, in seconds.
pub type Misfit = untimed(sections: List<Size>) | too_long(shortest: Int, over: Int)

// There's a reason just when no sequence fits, whatever its joins. An empty section is reason
// enough by itself, so there's none then.
pub spec fn is_misfit(chart: Chart, limit: Length?, found: Misfit?) -> Bool {
  most = limit else return found is none
  if any choices in chart { choices.size == 0 } { return found is none }
  reason = found else return any picks: [Size] { lasts_at_most(chart, most, picks) }
  (every picks: [Size] { not lasts_at_most(chart, most, picks) }) and match reason {
    :untimed(sections) => sections.size > 0 and every at: Size {
      sections.has(at) == (at < chart.size and is_untimed(chart[at]))
    }
    :too_long(shortest, over) => is_shortest(chart, shortest) and over == shortest - most.seconds
  }
}

spec fn is_untimed(choices: [Choice]) -> Bool {
  every choice in choices { choice.length is none }
}

// There's a pick for every section, and together they're timed and no longer than `most`.
spec fn lasts_at_most(chart: Chart, most: Length, picks: [Size]) -> Bool {
  picks.size == chart.size and ways.fits(chart, :at_most(most), picks)
}

spec fn is_shortest(chart: Chart, shortest: Int) -> Bool {
  (any picks: [Size] {
    picks.size == chart.size and ways.length_of(chart, picks) == shortest
  })
    and every picks: [Size] {
      if picks.size == chart.size and ways.length_of(chart, picks) is some(other) {
        other >= shortest
      }
    }
}

pub fn misfit(chart: Chart, limit: Length?) -> Misfit? {
  claim is_misfit(chart, limit, result)

  most = try limit
  if chart.any(choices => choices.is_empty()) { return none }
  var picks = List<Size>(), untimed = List<Size>()
  for section, choices in chart {
    invariant every at: Size { untimed.has(at) == (at < section and is_untimed(chart[at])) }
    invariant if untimed.size == 0 {
      picks.size == section and every at in 0..section { is_shortest_in(chart[at], picks[at]) }
    }

    if shortest_of(choices) is some(version) { picks.push(version) } else { untimed.push(section) }
  }

  if not untimed.is_empty() {
    prove every other: [Size] { not lasts_at_most(chart, most, other) } by {
      untimed_has_no_length(chart, untimed[0], other)
    }

    return :untimed(untimed)
  }

  shortest = whole_length(chart, picks) else panic("the shortest way is untimed")
  prove every other: [Size] {
    if other.size == chart.size and ways.length_of(chart, other) is some(seconds) {
      seconds >= shortest
    }
  } by {
    shortest_picks_are_shortest(chart, picks, other)
  }

  if shortest <= most.seconds { none } else { :too_long(shortest, shortest - most.seconds) }
}

// The position of a section's shortest timed version.
fn shortest_of(choices: [Choice]) -> Size? {
  claim if result is some(version) { is_shortest_in(choices, version) } else { is_untimed(choices) }

  seconds = try choices.filter_map(choice => choice.length?.seconds).min()
  choices.find_where(choice => choice.length?.seconds == seconds)
}

spec fn is_shortest_in(choices: [Choice], version: Size) -> Bool {
  version < choices.size and choices[version].length is some(length) and every other in choices {
    if other.length is some(longer) { length.seconds <= longer.seconds }
  }
}

proof fn untimed_has_no_length(chart: Chart, section: Size, picks: [Size]) {
  require section < chart.size and is_untimed(chart[section])
  claim if section < picks.size { ways.length_of(chart, picks) is none }
  decreases picks.size

  if picks.size > 0 {
    untimed_has_no_length(chart, section, picks[..picks.size - 1])
  }
}

proof fn shortest_picks_are_shortest(chart: Chart, picks: [Size], other: [Size]) {
  require picks.size == other.size <= chart.size
  require every at in 0..picks.size { is_shortest_in(chart[at], picks[at]) }
  claim if ways.length_of(chart, other) is some(seconds) {
    ways.length_of(chart, picks) is some(shortest) and shortest <= seconds
  }

  decreases picks.size

  if picks.size > 0 {
    shortest_picks_are_shortest(chart, picks[..picks.size - 1], other[..picks.size - 1])
  }
}

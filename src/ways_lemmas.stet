// The proofs of ways.stet's claims.
part of ways

pub proof fn fits_allowance(chart: Chart, limit: Limit, picks: [Size]) {
  claim fits(chart, limit, picks) == (time_of(chart, limit, 0, picks) <= limit.allowance())

  time_follows_length(chart, limit, picks)
}

proof fn time_follows_length(chart: Chart, limit: Limit, picks: [Size]) {
  spec time = time_of(chart, limit, 0, picks)
  claim if limit is :unlimited {
    time == 0
  } else if length_of(chart, picks) is some(seconds) {
    time == if limit is :only_timed { 0 } else { seconds }
  } else {
    time > limit.allowance()
  }

  decreases picks.size

  if picks.size > 0 { time_follows_length(chart, limit, picks[..picks.size - 1]) }
}

proof fn has_ending(
  chart: Chart,
  limit: Limit,
  picks: [Size],
  section: Int,
  version: Int,
  time: Int,
) {
  require ends_at(chart, limit, picks, section, version, time)
  claim has_total(chart, limit, section, version, time, total_of(chart, picks))
}

proof fn step_is_best(
  chart: Chart,
  limit: Limit,
  earlier: [List<Int?>],
  section: Size,
  version: Size,
  time: Size,
  found: Step?,
) {
  require 0 < section < chart.size and version < chart[section].size, chart.size <= Size.max_items()
  require charge_at(chart, limit, section, version) <= time <= limit.allowance()
  require are_best_totals(chart, limit, section - 1, earlier)
  require is_best_step(
    chart[section][version],
    earlier,
    time - charge_at(chart, limit, section, version),
    found,
  )
  claim is_best_total(chart, limit, section, version, time, found?.total)

  (choice, left) = (chart[section][version], time - charge_at(chart, limit, section, version))

  // Any sequence that ends here came through some version of the section before.
  prove every other: [Size] {
    if ends_at(chart, limit, other, section, version, time) {
      found is some(step) and step.total >= total_of(chart, other)
    }
  }

  if found is some(step) {
    prove every picks: [Size] {
      if ends_at(chart, limit, picks, section - 1, step.before, left)
          and earlier[step.before][left] == total_of(chart, picks) {
        has_total(chart, limit, section, version, time, step.total)
      }
    } by {
      prove (picks + [version])[..section] == picks

      // The best sequence to the version before goes on to this one, and has the step's total.
      has_ending(chart, limit, picks + [version], section, version, time)
    }
  }
}

// What it means for a reason to be true of a summary. Only claims use this, and it calls none of
// the code that they judge.

import ./figure { beyond_reach }
import ./fitting {
  fits_all_but_spread, fits_extremes, fits_positions, gives_mean, gives_median, gives_spread,
  scatter,
}
import ./ladder { Gap }
import ./reason { Reason }
import ./summary { Summary }

pub spec fn is_true_of(reason: Reason, summary: Summary) -> Bool {
  match reason {
    :too_many_known => summary.known.size > summary.count
    :off_scale(value) =>
      is_given(value, summary) and (value < summary.scale.low or value > summary.scale.high)
    :minimum_above_maximum =>
      summary.minimum is some(minimum) and summary.maximum is some(maximum) and minimum > maximum
    :sample_of_one =>
      summary.count == 1 and summary.spread is some(:sample_sd(_) | :sample_variance(_))
    :range(gap) =>
      limits_range(gap, summary) and summary.range is some(range) and not gap.allows(range)
    :median(gap) => limits_middle_sum(gap, summary) and misses_median(gap, summary)
    :crowded(_) => true  // This is only tested.
    :mean(gap) => limits_total(gap, summary) and misses_mean(gap, summary)
    :spread(gap) => limits_scatter(gap, summary) and misses_spread(gap, summary)
  }
}

spec fn is_given(value: Int, summary: Summary) -> Bool {
  (any known in summary.known { known == value })
    or (summary.minimum is some(minimum) and minimum == value)
    or (summary.maximum is some(maximum) and maximum == value)
}

// Each of these says that a gap's limits hold for every dataset that has the figures which its
// reason takes as given.
pub spec fn limits_range(gap: Gap, summary: Summary) -> Bool {
  every values: List<Int> {
    if fits_extremes(summary, values) { gap.allows(values[summary.count - 1] - values[0]) }
  }
}

pub spec fn limits_middle_sum(gap: Gap, summary: Summary) -> Bool {
  count = summary.count
  every values: List<Int> {
    if fits_extremes(summary, values) { gap.allows(values[(count - 1) / 2] + values[count / 2]) }
  }
}

pub spec fn limits_total(gap: Gap, summary: Summary) -> Bool {
  every values: List<Int> {
    if fits_positions(summary, values) { gap.allows(values.sum()) }
  }
}

pub spec fn limits_scatter(gap: Gap, summary: Summary) -> Bool {
  every values: List<Int> {
    if fits_all_but_spread(summary, values) { gap.allows(scatter(values)) }
  }
}

// Each of these says that nothing within a gap's limits is printed as the stated figure.
pub spec fn misses_median(gap: Gap, summary: Summary) -> Bool {
  every sum: i128 {
    if -beyond_reach < sum < beyond_reach and gap.allows(sum) { not gives_median(summary, sum) }
  }
}

pub spec fn misses_mean(gap: Gap, summary: Summary) -> Bool {
  every total: i128 {
    if -beyond_reach < total < beyond_reach and gap.allows(total) { not gives_mean(summary, total) }
  }
}

pub spec fn misses_spread(gap: Gap, summary: Summary) -> Bool {
  every scatter: i128 {
    if 0 <= scatter < beyond_reach and gap.allows(scatter) { not gives_spread(summary, scatter) }
  }
}

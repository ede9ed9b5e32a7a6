// What it means for a reason to be true of a summary. Only claims use this, and it calls none of
// the code that they judge.

import ./figure { beyond_reach }
import ./fitting { fits_extremes, gives_median }
import ./ladder { Gap }
import ./reason { Reason }
import ./summary { Summary }

pub spec fn is_true_of(reason: Reason, summary: Summary) -> Bool {
  match reason {
    :too_many_known => summary.known.size > summary.count
    :off_scale(value) =>
      is_given(value, summary) and (value < summary.scale.low or value > summary.scale.high)
    :minimum_above_maximum =>
      summary.minimum is some(minimum) and summary.maximum is some(maximum) and minimum > maximum
    :sample_of_one =>
      summary.count == 1 and summary.spread is some(:sample_sd(_) | :sample_variance(_))
    :range(gap) =>
      limits_range(gap, summary) and summary.range is some(range) and not gap.allows(range)
    :median(gap) => limits_middle_sum(gap, summary) and misses_median(gap, summary)
    :crowded(_) | :mean(_) | :spread(_) => true  // These are only tested.
  }
}

spec fn is_given(value: Int, summary: Summary) -> Bool {
  (any known in summary.known { known == value })
    or (summary.minimum is some(minimum) and minimum == value)
    or (summary.maximum is some(maximum) and maximum == value)
}

// Each of these says that a gap's limits hold for every dataset that has the figures which its
// reason takes as given.
pub spec fn limits_range(gap: Gap, summary: Summary) -> Bool {
  every values: List<Int> {
    if fits_extremes(summary, values) { gap.allows(values[summary.count - 1] - values[0]) }
  }
}

pub spec fn limits_middle_sum(gap: Gap, summary: Summary) -> Bool {
  count = summary.count
  every values: List<Int> {
    if fits_extremes(summary, values) { gap.allows(values[(count - 1) / 2] + values[count / 2]) }
  }
}

// Each of these says that nothing within a gap's limits is printed as the stated figure.
pub spec fn misses_median(gap: Gap, summary: Summary) -> Bool {
  every sum: i128 {
    if -beyond_reach < sum < beyond_reach and gap.allows(sum) { not gives_median(summary, sum) }
  }
}

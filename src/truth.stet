// What it means for a reason to be true of a summary. Only claims use this, and it calls none of
// the code that they judge.

import ./figure { Figure, beyond_reach }
import ./fitting {
  fits_all_but_spread, fits_extremes, fits_positions, gives_maximum, gives_mean, gives_median,
  gives_minimum, gives_range, gives_spread, highest_value, how_many_up_to, is_on_scale,
  lowest_value, scatter,
}
import ./ladder { Gap }
import ./layout { Clash }
import ./reason { Reason }
import ./summary { Summary, Value }

pub spec fn is_true_of(reason: Reason, summary: Summary) -> Bool {
  match reason {
    :too_many_known => summary.known.size > summary.count
    :off_scale(value) => is_given(value, summary) and not is_on_scale(summary, value)
    :minimum(gap) => limits_value(gap, summary) and misses_minimum(gap, summary)
    :maximum(gap) => limits_value(gap, summary) and misses_maximum(gap, summary)
    :forms_disagree(:minimum) => disagree(summary.minimum, summary.printed_minimum)
    :forms_disagree(:maximum) => disagree(summary.maximum, summary.printed_maximum)
    :forms_disagree(:range) => disagree(summary.range, summary.printed_range)
    :minimum_above_maximum => has_minimum_above_maximum(summary)
    :sample_of_one =>
      summary.count == 1 and summary.spread is some(:sample_sd(_) | :sample_variance(_))
    :range(gap) => limits_range(gap, summary) and misses_range(gap, summary)
    :median(gap) => limits_middle_sum(gap, summary) and misses_median(gap, summary)
    :crowded(clashes) => crowd_every_placing(clashes, summary)
    :mean(gap) => limits_total(gap, summary) and misses_mean(gap, summary)
    :spread(gap) => limits_scatter(gap, summary) and misses_spread(gap, summary)
  }
}

spec fn is_given(value: Int, summary: Summary) -> Bool {
  (any known in summary.known { known == value })
    or (summary.items == 1 and summary.minimum is some(minimum) and minimum == value)
    or (summary.items == 1 and summary.maximum is some(maximum) and maximum == value)
}

spec fn disagree(whole: Int?, printed: Figure?) -> Bool {
  whole is some(score) and printed is some(figure) and not figure.is_rounding_of(score, 1, false)
}

// Each of the two could be so by itself, but only with the minimum above the maximum.
pub spec fn has_minimum_above_maximum(summary: Summary) -> Bool {
  (any least: i128 {
    is_on_scale(summary, least) and gives_minimum(summary, least)
  })
    and (any most: i128 { is_on_scale(summary, most) and gives_maximum(summary, most) })
    and every least: i128 {
      every most: i128 {
        if is_on_scale(summary, least)
            and is_on_scale(summary, most)
            and gives_minimum(summary, least)
            and gives_maximum(summary, most) {
          least > most
        }
      }
    }
}

// Each of these says that a gap's limits hold for every dataset that has the figures which its
// reason takes as given.
pub spec fn limits_value(gap: Gap, summary: Summary) -> Bool {
  every value: i128 {
    if is_on_scale(summary, value) { gap.allows(value) }
  }
}

pub spec fn limits_range(gap: Gap, summary: Summary) -> Bool {
  every values: List<Int> {
    if fits_extremes(summary, values) { gap.allows(values[summary.count - 1] - values[0]) }
  }
}

pub spec fn limits_middle_sum(gap: Gap, summary: Summary) -> Bool {
  count = summary.count
  every values: List<Int> {
    if fits_extremes(summary, values) { gap.allows(values[(count - 1) / 2] + values[count / 2]) }
  }
}

pub spec fn limits_total(gap: Gap, summary: Summary) -> Bool {
  every values: List<Int> {
    if fits_positions(summary, values) { gap.allows(values.sum()) }
  }
}

pub spec fn limits_scatter(gap: Gap, summary: Summary) -> Bool {
  every values: List<Int> {
    if fits_all_but_spread(summary, values) { gap.allows(scatter(values)) }
  }
}

// Each of these says that nothing within a gap's limits is printed as the stated figure.
pub spec fn misses_minimum(gap: Gap, summary: Summary) -> Bool {
  every value: i128 {
    if -beyond_reach < value < beyond_reach and gap.allows(value) {
      not gives_minimum(summary, value)
    }
  }
}

pub spec fn misses_maximum(gap: Gap, summary: Summary) -> Bool {
  every value: i128 {
    if -beyond_reach < value < beyond_reach and gap.allows(value) {
      not gives_maximum(summary, value)
    }
  }
}

pub spec fn misses_range(gap: Gap, summary: Summary) -> Bool {
  every distance: i128 {
    if -beyond_reach < distance < beyond_reach and gap.allows(distance) {
      not gives_range(summary, distance)
    }
  }
}

pub spec fn misses_median(gap: Gap, summary: Summary) -> Bool {
  every sum: i128 {
    if -beyond_reach < sum < beyond_reach and gap.allows(sum) { not gives_median(summary, sum) }
  }
}

pub spec fn misses_mean(gap: Gap, summary: Summary) -> Bool {
  every total: i128 {
    if -beyond_reach < total < beyond_reach and gap.allows(total) { not gives_mean(summary, total) }
  }
}

pub spec fn misses_spread(gap: Gap, summary: Summary) -> Bool {
  every scatter: i128 {
    if 0 <= scatter < beyond_reach and gap.allows(scatter) { not gives_spread(summary, scatter) }
  }
}

// Where the extremes and the middle of a dataset might be. No dataset has to have them.
pub data Placing { smallest: Value, lower_middle: Value, upper_middle: Value, largest: Value }

// Each clash needs too many values, with part of the scale on each side of its threshold, and one
// of them follows wherever the extremes and the middle go.
pub spec fn crowd_every_placing(clashes: [Clash], summary: Summary) -> Bool {
  (every clash in clashes { clash.at_or_below + clash.above > summary.count })
    and (every clash in clashes {
      lowest_value(summary) <= clash.threshold < highest_value(summary)
    })
    and every placing: Placing {
      if placing.suits(summary) {
        any clash in clashes { placing.forces(clash, summary) }
      }
    }
}

// The placing gives the stated extremes, range and median. The middle is only held to the extremes
// that were stated, so a summary whose median is beyond its range still has placings.
pub spec fn Placing.suits(self, summary: Summary) -> Bool {
  lowest_value(summary) <= @smallest <= @largest <= highest_value(summary)
    and lowest_value(summary) <= @lower_middle <= @upper_middle <= highest_value(summary)
    and (@smallest <= @lower_middle or gives_minimum(summary, @lower_middle))
    and (@upper_middle <= @largest or gives_maximum(summary, @upper_middle))
    and (summary.count % 2 == 0 or @lower_middle == @upper_middle)
    and gives_minimum(summary, @smallest)
    and gives_maximum(summary, @largest)
    and gives_range(summary, @largest - @smallest)
    and gives_median(summary, @lower_middle + @upper_middle)
}

// With this placing, there have to be as many values as the clash says on each side of its
// threshold.
pub spec fn Placing.forces(self, clash: Clash, summary: Summary) -> Bool {
  count = summary.count
  known = summary.known
  (needs_at_or_below(clash, known, 1, @smallest)
      or needs_at_or_below(clash, known, (count + 1) / 2, @lower_middle)
      or needs_at_or_below(clash, known, count / 2 + 1, @upper_middle)
      or needs_at_or_below(clash, known, count, @largest))
    and (needs_above(clash, known, 1, @largest)
      or needs_above(clash, known, (count + 1) / 2, @upper_middle)
      or needs_above(clash, known, count / 2 + 1, @lower_middle)
      or needs_above(clash, known, count, @smallest))
}

// The clash's lower side follows from the known values, and from `many` values being at most
// `value`.
pub spec fn needs_at_or_below(clash: Clash, known: [Int], many: Int, value: Int) -> Bool {
  clash.at_or_below <= how_many_up_to(known, clash.threshold)
    or (value <= clash.threshold and clash.at_or_below <= many)
}

// Its upper side follows from the known values, and from `many` values being at least `value`.
pub spec fn needs_above(clash: Clash, known: [Int], many: Int, value: Int) -> Bool {
  known_between = how_many_up_to(known, value - 1) - how_many_up_to(known, clash.threshold)
  clash.above <= known.size - how_many_up_to(known, clash.threshold)
    or (value > clash.threshold and clash.above <= many + known_between)
}

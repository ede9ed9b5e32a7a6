// What it means for a dataset to fit a summary. Only claims use this, and it calls none of the code
// that they judge.

part proofs/fitting

import ./figure { Figure, beyond_reach }
import ./summary { Summary }

// The values are in ascending order, and everything that the summary says is true of them.
pub spec fn is_fit(summary: Summary, values: [Int]) -> Bool {
  fits_all_but_spread(summary, values) and gives_spread(summary, scatter(values))
}

// A reason takes some of the figures as given, so each of these leaves out more of them.
pub spec fn fits_all_but_spread(summary: Summary, values: [Int]) -> Bool {
  fits_positions(summary, values) and gives_mean(summary, values.sum())
}

pub spec fn fits_positions(summary: Summary, values: [Int]) -> Bool {
  count = summary.count
  fits_extremes(summary, values)
    and includes(values, summary.known)
    and gives_range(summary, values[count - 1] - values[0])
    and gives_median(summary, values[(count - 1) / 2] + values[count / 2])
}

pub spec fn fits_extremes(summary: Summary, values: [Int]) -> Bool {
  count = summary.count
  values.size == count
    and is_ascending(values)
    and (every value in values { is_on_scale(summary, value) })
    and gives_minimum(summary, values[0])
    and gives_maximum(summary, values[count - 1])
}

pub spec fn lowest_value(summary: Summary) -> Int { summary.items * summary.scale.low }

pub spec fn highest_value(summary: Summary) -> Int { summary.items * summary.scale.high }

pub spec fn is_on_scale(summary: Summary, value: Int) -> Bool {
  lowest_value(summary) <= value <= highest_value(summary)
}

pub spec fn is_ascending(values: [Int]) -> Bool {
  every j in 0..values.size {
    every i in 0..j { values[i] <= values[j] }
  }
}

// Each of `some_values` occurs in `values`, at least as often as it's listed.
pub spec fn includes(values: [Int], some_values: [Int]) -> Bool {
  every value in some_values { some_values.count_of(value) <= values.count_of(value) }
}

pub spec fn how_many_up_to(values: [Int], most: Int) -> Int { values.count(value => value <= most) }

pub spec fn sum_of_squares(values: [Int]) -> Int { values.sum(value => value * value) }

// This is the count times the sum of the squared distances from the mean.
pub spec fn scatter(values: [Int]) -> Int {
  values.size * sum_of_squares(values) - values.sum() * values.sum()
}

pub spec fn gives_minimum(summary: Summary, value: Int) -> Bool {
  gives_both(summary.minimum, summary.printed_minimum, value, summary.items)
}

pub spec fn gives_maximum(summary: Summary, value: Int) -> Bool {
  gives_both(summary.maximum, summary.printed_maximum, value, summary.items)
}

pub spec fn gives_range(summary: Summary, distance: Int) -> Bool {
  gives_both(summary.range, summary.printed_range, distance, summary.items)
}

// The score is exactly `whole` and rounds to `printed`, where those are stated.
pub spec fn gives_both(whole: Int?, printed: Figure?, value: Int, items: Int) -> Bool {
  (if whole is some(score) { value == score * items } else { true })
    and (if printed is some(figure) { figure.is_rounding_of(value, items, false) } else { true })
}

pub spec fn gives_mean(summary: Summary, total: Int) -> Bool {
  mean = summary.mean else return true
  mean.is_rounding_of(total, summary.count * summary.items, false)
}

pub spec fn gives_median(summary: Summary, middle_sum: Int) -> Bool {
  median = summary.median else return true
  median.is_rounding_of(middle_sum, 2 * summary.items, false)
}

pub spec fn gives_spread(summary: Summary, scatter: Int) -> Bool {
  spread = summary.spread else return true
  count = summary.count

  // Dividing each value by the items divides their variance by this.
  shrink = summary.items * summary.items
  match spread {
    :sample_sd(sd) => count > 1 and sd.is_rounding_of(scatter, count * (count - 1) * shrink, true)
    :population_sd(sd) => sd.is_rounding_of(scatter, count * count * shrink, true)
    :sample_variance(variance) =>
      count > 1 and variance.is_rounding_of(scatter, count * (count - 1) * shrink, false)
    :population_variance(variance) =>
      variance.is_rounding_of(scatter, count * count * shrink, false)
  }
}

// Someone could answer every item on the scale, and have their answers add up to this value.
pub spec fn can_be_answered(summary: Summary, value: Int) -> Bool {
  any answers: List<Int> { are_answers(summary, answers) and answers.sum() == value }
}

pub spec fn are_answers(summary: Summary, answers: [Int]) -> Bool {
  answers.size == summary.items
    and every answer in answers { summary.scale.low <= answer <= summary.scale.high }
}

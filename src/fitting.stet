// What it means for a dataset to fit a summary. Only claims use this, and it calls none of the code
// that they judge.

import ./existing { Flaw, LeftOut }
import ./figure { Figure, beyond_reach }
import ./summary { Summary }

// The values are people's totals in ascending order, and everything that the summary says is true
// of them.
pub spec fn is_fit(summary: Summary, values: [Int]) -> Bool {
  fits_all_but_spread(summary, values) and gives_spread(summary, scatter(values))
}

// The listed datasets that fit, each in ascending order, at the place where it's first listed.
pub spec fn distinct_fits(summary: Summary, listed: [List<Int>]) -> [List<Int>] {
  claim every values in listed {
    if is_fit(summary, values.sorted()) { result.has(values.sorted()) }
  }

  claim every values in result {
    any other in listed { other.sorted() == values }
  }

  last = listed.last() else return []
  earlier = distinct_fits(summary, listed[..listed.size - 1])
  values = last.sorted()
  if is_fit(summary, values) and not earlier.has(values) { earlier + [values] } else { earlier }
}

// What's wrong with the listed dataset at this place, if anything.
pub spec fn flaw_at(summary: Summary, listed: [List<Int>], at: Int) -> Flaw? {
  values = listed[at].sorted()
  if not is_fit(summary, values) { return :does_not_fit }
  if any earlier in listed[..at] { earlier.sorted() == values } { :repeat } else { none }
}

// Just the listed datasets that have a flaw are named, each once, in order and with that flaw.
pub spec fn names_every_flaw(left_out: [LeftOut], summary: Summary, listed: [List<Int>]) -> Bool {
  (every named in left_out {
    0 <= named.at < listed.size and flaw_at(summary, listed, named.at) == named.flaw
  })
    and (every at in 0..listed.size {
      flaw_at(summary, listed, at) is none or any named in left_out { named.at == at }
    })
    and every i in 1..left_out.size { left_out[i - 1].at < left_out[i].at }
}

// A reason takes some of the figures as given, so each of these leaves out more of them.
pub spec fn fits_all_but_spread(summary: Summary, values: [Int]) -> Bool {
  fits_positions(summary, values) and gives_mean(summary, values.sum())
}

pub spec fn fits_positions(summary: Summary, values: [Int]) -> Bool {
  count = summary.count
  fits_extremes(summary, values)
    and includes(values, summary.known)
    and gives_range(summary, values[count - 1] - values[0])
    and gives_median(summary, values[(count - 1) / 2] + values[count / 2])
}

pub spec fn fits_extremes(summary: Summary, values: [Int]) -> Bool {
  count = summary.count
  values.size == count
    and is_ascending(values)
    and (every value in values { is_on_scale(summary, value) })
    and gives_minimum(summary, values[0])
    and gives_maximum(summary, values[count - 1])
}

pub spec fn lowest_total(summary: Summary) -> Int { summary.items * summary.scale.low }

pub spec fn highest_total(summary: Summary) -> Int { summary.items * summary.scale.high }

pub spec fn is_on_scale(summary: Summary, total: Int) -> Bool {
  lowest_total(summary) <= total <= highest_total(summary)
}

pub spec fn is_ascending(values: [Int]) -> Bool {
  every j in 0..values.size {
    every i in 0..j { values[i] <= values[j] }
  }
}

// Each of `some_values` occurs in `values`, at least as often as it's listed.
pub spec fn includes(values: [Int], some_values: [Int]) -> Bool {
  every value in some_values { some_values.count_of(value) <= values.count_of(value) }
}

pub spec fn how_many_up_to(values: [Int], most: Int) -> Int { values.count(value => value <= most) }

pub spec fn sum_of_squares(values: [Int]) -> Int { values.sum(value => value * value) }

// This is the count times the sum of the squared distances from the mean.
pub spec fn scatter(values: [Int]) -> Int {
  values.size * sum_of_squares(values) - values.sum() * values.sum()
}

pub spec fn gives_minimum(summary: Summary, total: Int) -> Bool {
  gives_both(summary.minimum, summary.printed_minimum, total, summary.items)
}

pub spec fn gives_maximum(summary: Summary, total: Int) -> Bool {
  gives_both(summary.maximum, summary.printed_maximum, total, summary.items)
}

pub spec fn gives_range(summary: Summary, distance: Int) -> Bool {
  gives_both(summary.range, summary.printed_range, distance, summary.items)
}

// The score is exactly `whole` and rounds to `printed`, where those are stated.
pub spec fn gives_both(whole: Int?, printed: Figure?, total: Int, items: Int) -> Bool {
  (if whole is some(score) { total == score * items } else { true })
    and (if printed is some(figure) { figure.is_rounding_of(total, items, false) } else { true })
}

pub spec fn gives_mean(summary: Summary, total: Int) -> Bool {
  mean = summary.mean else return true
  mean.is_rounding_of(total, summary.count * summary.items, false)
}

pub spec fn gives_median(summary: Summary, middle_sum: Int) -> Bool {
  median = summary.median else return true
  median.is_rounding_of(middle_sum, 2 * summary.items, false)
}

pub spec fn gives_spread(summary: Summary, scatter: Int) -> Bool {
  spread = summary.spread else return true
  count = summary.count

  // Dividing each total by the items divides their variance by this.
  shrink = summary.items * summary.items
  match spread {
    :sample_sd(sd) => count > 1 and sd.is_rounding_of(scatter, count * (count - 1) * shrink, true)
    :population_sd(sd) => sd.is_rounding_of(scatter, count * count * shrink, true)
    :sample_variance(variance) =>
      count > 1 and variance.is_rounding_of(scatter, count * (count - 1) * shrink, false)
    :population_variance(variance) =>
      variance.is_rounding_of(scatter, count * count * shrink, false)
  }
}

// Someone could answer every item on the scale, and have this total.
pub spec fn can_be_answered(summary: Summary, total: Int) -> Bool {
  any answers: List<Int> { are_answers(summary, answers) and answers.sum() == total }
}

pub spec fn are_answers(summary: Summary, answers: [Int]) -> Bool {
  answers.size == summary.items
    and every answer in answers { summary.scale.low <= answer <= summary.scale.high }
}

// So keeping totals to the scale rules out no real answers, and lets in no made-up total.
pub proof fn scale_has_just_the_real_totals(summary: Summary, total: Int) {
  claim is_on_scale(summary, total) == can_be_answered(summary, total)

  scale = summary.scale
  if is_on_scale(summary, total) {
    answers_show_total(summary, answers_for(total, summary.items, scale.low, scale.high), total)
  }
}

proof fn answers_show_total(summary: Summary, answers: [Int], total: Int) {
  require are_answers(summary, answers), answers.sum() == total
  claim can_be_answered(summary, total)
}

// Each answer is as high as the ones before it leave room for.
spec fn answers_for(total: Int, items: Int, low: Int, high: Int) -> [Int] {
  claim if items >= 0 and low <= high and items * low <= total <= items * high {
    result.size == items
      and result.sum() == total
      and every answer in result { low <= answer <= high }
  }

  if items <= 0 { return [] }
  last = min(high, total - (items - 1) * low)
  answers_for(total - last, items - 1, low, high) + [last]
}

// Listing more datasets only adds to the end of those that fit.
pub proof fn earlier_fits_stay_first(summary: Summary, listed: [List<Int>], size: Int) {
  require 0 <= size <= listed.size

  spec earlier = distinct_fits(summary, listed[..size])
  claim earlier.size <= distinct_fits(summary, listed).size
    and distinct_fits(summary, listed)[..earlier.size] == earlier

  if size < listed.size {
    earlier_fits_stay_first(summary, listed[..listed.size - 1], size)
  }
}

pub proof fn repeats_are_among_the_fits(summary: Summary, listed: [List<Int>], at: Int) {
  require 0 <= at < listed.size
  claim (flaw_at(summary, listed, at) == :repeat)
    == distinct_fits(summary, listed[..at]).has(listed[at].sorted())
}

pub proof fn flawless_ones_keep_their_places(summary: Summary, listed: [List<Int>], size: Int) {
  require 0 <= size <= listed.size

  spec fits = distinct_fits(summary, listed[..size])
  claim if every at in 0..size { flaw_at(summary, listed, at) is none } {
    fits.size == size and every at in 0..size { fits[at] == listed[at].sorted() }
  }

  if size > 0 { flawless_ones_keep_their_places(summary, listed, size - 1) }
}

pub proof fn has_one_ascending_order(a: [Int], b: [Int]) {
  require is_ascending(a), is_ascending(b)
  claim if is_permutation(a, b) { a == b }

  if is_permutation(a, b) { permutation_sorted(a, b, (x, y) => x < y) }
}

pub proof fn scatter_is_not_negative(values: [Int]) {
  claim scatter(values) >= 0

  distances_are_not_negative(values, values.size, values.sum())
}

// The smallest and the largest value alone give this much scatter.
pub proof fn range_needs_scatter(values: [Int]) {
  require values.size >= 1

  spec count = values.size
  spec first = values[0]
  spec last = values[count - 1]
  claim count * ((last - first) * (last - first)) <= 2 * scatter(values)

  // The inner values can only add to it, and the outer two give least with the mean halfway.
  if count >= 2 {
    total = values.sum()
    inner = values[1..count - 1]
    distances_are_not_negative(inner, count, total)
    prove sum_of_squares(values) == first * first + sum_of_squares(inner) + last * last
    below = count * first - total
    above = count * last - total
    prove count * scatter(values) >= below * below + above * above
    prove (below + above) * (below + above) >= 0
  }
}

// The sum of (stretch × value − center)², multiplied out.
proof fn distances_are_not_negative(values: [Int], stretch: Int, center: Int) {
  claim stretch * stretch * sum_of_squares(values)
      - 2 * stretch * center * values.sum()
      + values.size * center * center
    >= 0

  if values.last() is some(last) {
    distances_are_not_negative(values[..values.size - 1], stretch, center)
    prove sum_of_squares(values) == sum_of_squares(values[..values.size - 1]) + last * last
    prove (stretch * last - center) * (stretch * last - center) >= 0
  }
}

// The limits on a count and on a value keep these within 128 bits.
pub proof fn sums_are_within_reach(values: [Int]) {
  require values.size <= 1_000_000_000
  require every value in values { -1_000_000_000 <= value <= 1_000_000_000 }
  claim -1_000_000_000_000_000_000 <= values.sum() <= 1_000_000_000_000_000_000
  claim 0 <= scatter(values) < beyond_reach

  scatter_is_not_negative(values)
}

pub proof fn total_is_on_scale(values: [Int], low: Int, high: Int) {
  require every value in values { low <= value <= high }
  claim values.size * low <= values.sum() <= values.size * high
}

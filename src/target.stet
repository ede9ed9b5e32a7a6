// A summary with its rounded figures converted to whole numbers.

import ./figure { Figure, beyond_reach }
import ./fitting {
  fits_extremes, fits_positions, gives_maximum, gives_mean, gives_median, gives_minimum,
  gives_range, gives_spread, includes, is_ascending, is_fit, sum_of_squares,
}
import ./ladder { Ladder }
import ./span { Span }
import ./summary { Count, Items, Spread, Summary }

// A dataset's *scatter* is its count times its sum of squares, minus the square of its total. It's
// a whole number, and a fixed multiple of the variance.
pub type Target {
  pub readonly summary: Summary,
  pub readonly known: List<Int>,
  pub readonly known_total: i128,
  pub readonly known_squares: i128,
  pub readonly totals: Span,
  pub readonly scatters: Span,
  pub readonly middle_sums: Span,  // The two middle values added up, or twice the middle one.
  pub readonly minimums: Span,
  pub readonly maximums: Span,
  pub readonly ranges: Span,
}
  claim is_ascending(@known) and is_permutation(@known, @summary.known)
  claim @known_total == @known.sum() and @known_squares == sum_of_squares(@known)
  claim @totals.marks_a_place() and @scatters.marks_a_place() and @middle_sums.marks_a_place()
  claim every total: i128 {
    if -beyond_reach < total < beyond_reach { @totals.has(total) == gives_mean(@summary, total) }
  }
  claim every scatter: i128 {
    if 0 <= scatter < beyond_reach { @scatters.has(scatter) == gives_spread(@summary, scatter) }
  }
  claim every sum: i128 {
    if -beyond_reach < sum < beyond_reach { @middle_sums.has(sum) == gives_median(@summary, sum) }
  }
  claim @minimums.marks_a_place() and @maximums.marks_a_place() and @ranges.marks_a_place()
  claim every value: i128 {
    if -beyond_reach < value < beyond_reach {
      @minimums.has(value) == gives_minimum(@summary, value)
        and @maximums.has(value) == gives_maximum(@summary, value)
        and @ranges.has(value) == gives_range(@summary, value)
    }
  }

const anything = Span { low: -beyond_reach, high: beyond_reach }
const nothing = Span { low: 1, high: 0 }

pub fn Target.new(summary: Summary) -> Target {
  claim result.summary == summary

  items = summary.items
  known = summary.known.sorted()
  Target {
    summary,
    known,
    known_total: total_of(known),
    known_squares: squares_of(known),
    totals: if summary.mean is some(mean) {
      mean.numerators(summary.count * items)
    } else {
      anything
    },
    scatters: if summary.spread is some(spread) {
      scatters(spread, summary.count, items)
    } else {
      anything
    },
    middle_sums: if summary.median is some(median) {
      median.numerators(2 * items)
    } else {
      anything
    },
    minimums: values_scoring(summary.minimum, summary.printed_minimum, items),
    maximums: values_scoring(summary.maximum, summary.printed_maximum, items),
    ranges: values_scoring(summary.range, summary.printed_range, items),
  }
}

// Returns the values whose score is exactly `whole` and rounds to `printed`, where those are
// stated.
fn values_scoring(whole: Int?, printed: Figure?, items: Items) -> Span {
  rounding_to_it = if printed is some(figure) { figure.numerators(items) } else { anything }
  score = whole else return rounding_to_it
  value = i128(score) * items
  if rounding_to_it.has(value) { Span.only(value) } else { nothing }
}

fn scatters(spread: Spread, count: Count, items: Items) -> Span {
  denominator = spread.denominator(count, items)
  if denominator == 0 { return nothing }
  figure = spread.figure()
  if spread.is_sd() {
    figure.numerators_under_root(denominator)
  } else {
    figure.numerators(denominator)
  }
}

// Spells out what a target's claims say of a dataset, whether or not it has the mean and the
// spread.
pub proof fn Target.holds_for(self, values: [Int]) {
  require fits_positions(@summary, values)

  count = @summary.count
  claim includes(values, @known)
  claim (@totals.low <= values.sum() <= @totals.high) == gives_mean(@summary, values.sum())
  claim count * @scale().low <= values.sum() <= count * @scale().high
  claim 0 <= fitting.scatter(values) < beyond_reach
  claim (@scatters.low <= fitting.scatter(values) <= @scatters.high)
    == gives_spread(@summary, fitting.scatter(values))
  claim @middle_sums.low <= values[(count - 1) / 2] + values[count / 2] <= @middle_sums.high

  fitting.sums_are_within_reach(values)
}

pub fn Target.scale(self) -> Span { @summary.possible_values() }

// Returns what the smallest value can be, going only by the scale and the stated minimum.
pub fn Target.smallest(self) -> Span { @scale().within(@minimums) }

pub fn Target.largest(self) -> Span { @scale().within(@maximums) }

// Returns how far apart the extremes can be, going only by the stated range. A range that rounds to
// 0 would otherwise let them cross.
pub fn Target.distances(self) -> Span { Span { ..@ranges, low: max(@ranges.low, 0) } }

// With an odd count, the two middle values are the same one, so their sum is even.
pub fn Target.possible_middle_sums(self) -> Ladder {
  claim every values: List<Int> {
    if fits_extremes(@summary, values) {
      result.has(values[(values.size - 1) / 2] + values[values.size / 2])
    }
  }

  span = Span { low: 2 * @smallest().low, high: 2 * @largest().high }
  Ladder { span, step: if @summary.count % 2 == 1 { 2 } else { 1 } }
}

// Returns the scatter of a dataset, from its total and the sum of the squares of its free values.
pub fn Target.scatter(self, total: i128, free_squares: i128) -> i128 {
  @summary.count * (@known_squares + free_squares) - total * total
}

// Undoes `scatter`.
pub fn Target.free_squares(self, total: i128, scatter: i128) -> i128 {
  (scatter + total * total) / @summary.count - @known_squares
}

// Returns true if the values are in ascending order and fit the summary.
pub fn Target.accepts(self, values: [Int]) -> Bool {
  claim result == is_fit(@summary, values)

  count = @summary.count
  if values.size != count or not values.is_sorted() { return false }

  smallest = values[0]
  largest = values[count - 1]
  if not (@smallest().has(smallest) and @largest().has(largest)) { return false }
  if not @ranges.has(i128(largest) - smallest) { return false }

  proof fitting.sums_are_within_reach(values)
  total = total_of(values)
  @totals.has(total)
    and @scatters.has(count * squares_of(values) - total * total)
    and @middle_sums.has(values[(count - 1) / 2] + values[count / 2])
    and contains_all(values, @known)
}

fn total_of(values: [Int]) -> i128 {
  claim result == values.sum()

  var total: i128 = 0
  for value in values { total += value }
  total
}

fn squares_of(values: [Int]) -> i128 {
  claim result == sum_of_squares(values)

  var squares: i128 = 0
  for value in values { squares += i128(value) * value }
  squares
}

fn contains_all(values: [Int], wanted: [Int]) -> Bool {
  proved require is_ascending(values), is_ascending(wanted)
  claim result == includes(values, wanted)

  var found = 0
  for at, value in values {
    invariant 0 <= found <= wanted.size
    invariant every x: Int { wanted[..found].count_of(x) <= values[..at].count_of(x) }
    invariant found == wanted.size
      or wanted[..found].count_of(wanted[found]) == values[..at].count_of(wanted[found])

    if found < wanted.size and wanted[found] == value { found += 1 }
  }

  found == wanted.size
}

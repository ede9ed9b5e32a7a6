// A summary with its rounded figures converted to whole numbers.

import ./figure { beyond_reach }
import ./ladder { Ladder }
import ./span { Span }
import ./summary { Count, Spread, Summary }

// A dataset's *scatter* is its count times its sum of squares, minus the square of its total. It's
// a whole number, and a fixed multiple of the variance.
pub data Target {
  summary: Summary,
  known: List<Int>,  // In ascending order.
  known_total: i128,
  known_squares: i128,
  totals: Span,
  scatters: Span,
  middle_sums: Span,  // Twice the median.
}

const anything = Span { low: -beyond_reach, high: beyond_reach }

pub fn Target.new(summary: Summary) -> Target {
  Target {
    summary,
    known: summary.known.sorted(),
    known_total: total_of(summary.known),
    known_squares: squares_of(summary.known),
    totals: if summary.mean is some(mean) { mean.numerators(summary.count) } else { anything },
    scatters: if summary.spread is some(spread) {
      scatters(spread, summary.count)
    } else {
      anything
    },
    middle_sums: if summary.median is some(median) { median.numerators(2) } else { anything },
  }
}

fn scatters(spread: Spread, count: Count) -> Span {
  denominator = spread.denominator(count)
  if denominator == 0 { return Span { low: 1, high: 0 } }
  figure = spread.figure()
  if spread.is_sd() {
    figure.numerators_under_root(denominator)
  } else {
    figure.numerators(denominator)
  }
}

pub fn Target.scale(self) -> Span { Span { low: @summary.scale.low, high: @summary.scale.high } }

// Returns what the smallest value can be, going only by the scale and the stated minimum.
pub fn Target.smallest(self) -> Span {
  if @summary.minimum is some(minimum) { Span.only(minimum) } else { @scale() }
}

pub fn Target.largest(self) -> Span {
  if @summary.maximum is some(maximum) { Span.only(maximum) } else { @scale() }
}

// With an odd count, the two middle values are the same one, so their sum is even.
pub fn Target.possible_middle_sums(self) -> Ladder {
  span = Span { low: 2 * @smallest().low, high: 2 * @largest().high }
  Ladder { span, step: if @summary.count % 2 == 1 { 2 } else { 1 } }
}

// Returns the scatter of a dataset, from its total and the sum of the squares of its free values.
pub fn Target.scatter(self, total: i128, free_squares: i128) -> i128 {
  @summary.count * (@known_squares + free_squares) - total * total
}

// Undoes `scatter`.
pub fn Target.free_squares(self, total: i128, scatter: i128) -> i128 {
  (scatter + total * total) / @summary.count - @known_squares
}

// Returns true if the values are in ascending order and fit the summary.
pub fn Target.accepts(self, values: [Int]) -> Bool {
  count = @summary.count
  if values.size != count or not values.is_sorted() { return false }

  smallest = values[0]
  largest = values[count - 1]
  if smallest < @summary.scale.low or largest > @summary.scale.high { return false }
  if @summary.minimum is some(minimum) and smallest != minimum { return false }
  if @summary.maximum is some(maximum) and largest != maximum { return false }
  if @summary.range is some(range) and largest - smallest != range { return false }

  total = total_of(values)
  @totals.has(total)
    and @scatters.has(count * squares_of(values) - total * total)
    and @middle_sums.has(values[(count - 1) / 2] + values[count / 2])
    and contains_all(values, @known)
}

pub fn total_of(values: [Int]) -> i128 {
  var total: i128 = 0
  for value in values { total += value }
  total
}

pub fn squares_of(values: [Int]) -> i128 {
  var squares: i128 = 0
  for value in values { squares += i128(value) * value }
  squares
}

// Both lists are in ascending order.
fn contains_all(values: [Int], wanted: [Int]) -> Bool {
  var found = 0
  for value in values {
    if found < wanted.size and wanted[found] == value { found += 1 }
  }

  found == wanted.size
}

// A summary with its rounded figures converted to whole numbers.

import ./figure { beyond_reach }
import ./span { Span }
import ./summary { Count, Spread, Summary }

// A dataset's *scatter* is its count times its sum of squares, minus the square of its total. It's
// a whole number, and a fixed multiple of the variance.
pub data Target {
  summary: Summary,
  known: List<Int>,  // In ascending order.
  totals: Span,
  scatters: Span,
  middle_sums: Span,  // Twice the median.
}

const anything = Span { low: -beyond_reach, high: beyond_reach }

pub fn Target.new(summary: Summary) -> Target {
  Target {
    summary,
    known: summary.known.sorted(),
    totals: if summary.mean is some(mean) { mean.numerators(summary.count) } else { anything },
    scatters: if summary.spread is some(spread) {
      scatters(spread, summary.count)
    } else {
      anything
    },
    middle_sums: if summary.median is some(median) { median.numerators(2) } else { anything },
  }
}

fn scatters(spread: Spread, count: Count) -> Span {
  denominator = spread.denominator(count)
  if denominator == 0 { return Span { low: 1, high: 0 } }
  figure = spread.figure()
  if spread.is_sd() {
    figure.numerators_under_root(denominator)
  } else {
    figure.numerators(denominator)
  }
}

// Returns true if the values are in ascending order and fit the summary.
pub fn Target.accepts(self, values: [Int]) -> Bool {
  count = @summary.count
  if values.size != count or not values.is_sorted() { return false }

  smallest = values[0]
  largest = values[count - 1]
  if smallest < @summary.scale.low or largest > @summary.scale.high { return false }
  if @summary.minimum is some(minimum) and smallest != minimum { return false }
  if @summary.maximum is some(maximum) and largest != maximum { return false }
  if @summary.range is some(range) and largest - smallest != range { return false }

  total = total_of(values)
  @totals.has(total)
    and @scatters.has(count * squares_of(values) - total * total)
    and @middle_sums.has(values[(count - 1) / 2] + values[count / 2])
    and contains_all(values, @known)
}

pub fn total_of(values: [Int]) -> i128 {
  var total: i128 = 0
  for value in values { total += value }
  total
}

pub fn squares_of(values: [Int]) -> i128 {
  var squares: i128 = 0
  for value in values { squares += i128(value) * value }
  squares
}

// Both lists are in ascending order.
fn contains_all(values: [Int], wanted: [Int]) -> Bool {
  var found = 0
  for value in values {
    if found < wanted.size and wanted[found] == value { found += 1 }
  }

  found == wanted.size
}

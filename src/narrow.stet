// Cuts a generous scale down to the part that a summary's spread lets its values reach.
//
// A region's limit on the spread supposes that values can go to the top of the scale. On a scale
// that's far wider than the data, that rules out almost nothing, and the search loses its way.

import ./fitting { is_fit }
import ./span { Span }
import ./summary { Scale, Summary, Value }
import ./target { Target }

pub fn narrowed(target: Target) -> Summary {
  // No dataset is lost, and none is let in.
  claim every values: List<Int> { is_fit(result, values) == is_fit(target.summary, values) }

  summary = target.summary
  if summary.spread is none { return summary }

  distance = greatest_range(target)
  usable = target.scale().within(anchor(target).plus(Span { low: -distance, high: distance }))
  if usable.is_empty() { return summary }

  low = Value(Int(usable.low).floor_div(summary.items))
  high = Value(Int(usable.high).ceil_div(summary.items))
  Summary { ..summary, scale: Scale { low, high } }
}

// Two values that are this far apart have all the spread, even with the others halfway between.
fn greatest_range(target: Target) -> i128 {
  claim every values: List<Int> {
    if is_fit(target.summary, values) { range_of(values) <= result }
  }

  count = target.summary.count
  width = target.scale().width()
  square = min(2 * target.scatters.high / count, width * width)
  root = Int(square).isqrt()
  prove every values: List<Int> {
    if is_fit(target.summary, values) { range_of(values) <= root }
  } by {
    target.holds_for(values)
    fitting.range_needs_scatter(values)
    is_within_root(range_of(values), count, 2 * target.scatters.high, width, root)
  }

  min(root, target.ranges.high)
}

// The largest value is at least the result's `low`, and the smallest is at most its `high`. Those
// two cross if the stated figures are apart.
fn anchor(target: Target) -> Span {
  claim every values: List<Int> {
    if is_fit(target.summary, values) {
      result.low <= values[values.size - 1] and values[0] <= result.high
    }
  } by {
    target.holds_for(values)
    fitting.total_is_on_scale(values, values[0], values[values.size - 1])
    mean_is_between(values[0], values[values.size - 1], target.summary.count, target.totals)
  }

  median = divided(target.middle_sums, 2)
  mean = divided(target.totals, target.summary.count)
  stated = median.within(mean).within(target.minimums).within(target.maximums)
  (some(first), some(last)) = (target.known.first(), target.known.last()) else return stated
  stated.within(Span { low: last, high: first })
}

fn divided(span: Span, by: i128) -> Span {
  Span { low: span.low.floor_div(by), high: span.high.floor_div(by) }
}

proof fn mean_is_between(least: Int, most: Int, count: Int, totals: Span) {
  require count >= 1
  claim if totals.low <= count * most { totals.low.floor_div(count) <= most }
  claim if count * least <= totals.high { least <= totals.high.floor_div(count) }
}

spec fn range_of(values: [Int]) -> Int { (values.last() else 0) - (values.first() else 0) }

proof fn is_within_root(range: Int, count: Int, limit: Int, width: Int, root: Int) {
  require count >= 1, 0 <= range <= width, count * (range * range) <= limit
  require root >= 0, min(limit / count, width * width) < (root + 1) * (root + 1)
  claim range <= root
}

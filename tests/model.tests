// A slow, plain model of the spec. It uses the package's types, and none of its code.

import decimal
import fitdata { Figure, Rounding, Scale, Spread, Summary, Value }

// A statistic's exact value: `top` / `bottom`, or the square root of that.
pub data Exact { top: Int, bottom: Int, is_root: Bool = false }

// Returns the value's size in halves of the last place, rounded down, and whether that's all of it.
fn Exact.halves(self, places: Int) -> (Int, Bool) {
  one = 2 * 10.pow(places)
  if not @is_root {
    return (@top.abs() * one / @bottom, @top * one % @bottom == 0)
  }

  halves = (@top * one * one / @bottom).isqrt()
  (halves, halves * halves * @bottom == @top * one * one)
}

// Returns each way that the value could be printed, as a count of its last place.
pub fn Exact.printed(self, places: Int, rounding: Rounding) -> List<Int> {
  (halves, is_all) = @halves(places)
  down = halves / 2
  nearest = (halves + 1) / 2
  is_tie = is_all and halves % 2 == 1
  sizes: List<Int> = match rounding {
    :exact => if is_all and not is_tie { [down] } else { [] }
    :half_up => [nearest]
    :half_even => if is_tie and down % 2 == 0 { [down] } else { [nearest] }
    :half_either => if is_tie { [down, nearest] } else { [nearest] }
    :truncated => [down]
  }

  sizes.map(size => if @top < 0 { -size } else { size })
}

// Prints the value as a paper would.
pub fn Exact.to_figure(self, places: decimal.Places) -> Figure {
  Figure { units: @printed(places, :half_either)[0], places, rounding: :half_either }
}

pub fn Exact.rounds_to(self, figure: Figure) -> Bool {
  @printed(figure.places, figure.rounding).has(figure.units)
}

// Each of these is a figure of the scores, which are the values divided by `items`.
pub fn mean_of(values: [Int], items: Int) -> Exact {
  Exact { top: values.sum(), bottom: values.size * items }
}

pub fn median_of(values: [Int], items: Int) -> Exact {
  sorted = values.sorted()
  half = sorted.size / 2
  if sorted.size % 2 == 1 { return Exact { top: sorted[half], bottom: items } }
  Exact { top: sorted[half - 1] + sorted[half], bottom: 2 * items }
}

// Adds up the squared distances from the mean, each stretched to make it whole.
pub fn spread_of(values: [Int], items: Int, is_sample: Bool, is_root: Bool) -> Exact {
  count = values.size
  total = values.sum()
  top = values.sum(value => (count * value - total).pow(2))
  Exact { top, bottom: (count * items).pow(2) * if is_sample { count - 1 } else { count }, is_root }
}

pub fn minimum_of(values: [Int], items: Int) -> Exact {
  Exact { top: values.sorted()[0], bottom: items }
}

pub fn maximum_of(values: [Int], items: Int) -> Exact {
  Exact { top: values.sorted()[values.size - 1], bottom: items }
}

pub fn range_of(values: [Int], items: Int) -> Exact {
  Exact { top: maximum_of(values, items).top - minimum_of(values, items).top, bottom: items }
}

pub fn Exact.whole(self) -> Int? {
  if @top % @bottom == 0 { @top / @bottom } else { none }
}

// This is the number that a `:spread` reason puts limits on.
pub fn scatter_of(values: [Int]) -> Int {
  values.size * values.sum(value => value * value) - values.sum().pow(2)
}

pub fn population_sd(values: [Int]) -> F64 { F64(scatter_of(values)).sqrt() / F64(values.size) }

fn has_spread(values: [Int], items: Int, spread: Spread) -> Bool {
  match spread {
    :sample_sd(figure) => values.size > 1 and spread_of(values, items, true, true).rounds_to(figure)
    :population_sd(figure) => spread_of(values, items, false, true).rounds_to(figure)
    :sample_variance(figure) =>
      values.size > 1 and spread_of(values, items, true, false).rounds_to(figure)
    :population_variance(figure) => spread_of(values, items, false, false).rounds_to(figure)
  }
}

// Returns the scale of the totals of this many answers.
pub fn totals_on(scale: Scale, items: Int) -> Scale {
  Scale { low: Value(items * scale.low), high: Value(items * scale.high) }
}

pub fn fits(summary: Summary, values: [Int]) -> Bool {
  items = summary.items
  totals = totals_on(summary.scale, items)
  if values.size != summary.count { return false }
  if not values.all(value => totals.low <= value <= totals.high) { return false }
  if summary.mean is some(mean) and not mean_of(values, items).rounds_to(mean) { return false }
  if summary.spread is some(spread) and not has_spread(values, items, spread) { return false }
  if summary.median is some(median) and not median_of(values, items).rounds_to(median) {
    return false
  }

  if summary.minimum is some(minimum) and minimum_of(values, items).whole() != Int(minimum) {
    return false
  }

  if summary.maximum is some(maximum) and maximum_of(values, items).whole() != Int(maximum) {
    return false
  }

  if summary.range is some(range) and range_of(values, items).whole() != range { return false }
  if summary.printed_minimum is some(minimum) and not minimum_of(values, items).rounds_to(minimum) {
    return false
  }

  if summary.printed_maximum is some(maximum) and not maximum_of(values, items).rounds_to(maximum) {
    return false
  }

  if summary.printed_range is some(range) and not range_of(values, items).rounds_to(range) {
    return false
  }

  summary.known.all(known => {
    values.count(value => value == known) >= summary.known.count(value => value == known)
  })
}

pub fn forms_of(summary: Summary, extreme: fitdata.Extreme) -> (Int?, Figure?) {
  match extreme {
    :minimum => (summary.minimum, summary.printed_minimum)
    :maximum => (summary.maximum, summary.printed_maximum)
    :range => (summary.range, summary.printed_range)
  }
}

// Lists every dataset that fits, each in ascending order.
pub fn all_that_fit(summary: Summary) -> List<List<Int>> {
  totals = totals_on(summary.scale, summary.items)
  ascending_lists(summary.count, totals.low, totals.high)
    .filter(values => { fits(summary, values) })
}

pub fn ascending_lists(size: Int, low: Int, high: Int) -> List<List<Int>> {
  if size == 0 { return [[]] }
  var lists = List<List<Int>>()
  for last in low..=high {
    for start in take ascending_lists(size - 1, low, last) { lists.push(start + [last]) }
  }

  lists
}

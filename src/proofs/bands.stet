// Why the bounds in bands.stet hold for all values that fill the bands.

part of bands

pub spec fn least_total(bands: [Band]) -> Int { bands.sum(band => band.size * band.low) }

pub spec fn greatest_total(bands: [Band]) -> Int { bands.sum(band => band.size * band.high) }

pub proof fn total_is_bounded(values: [Int], bands: [Band]) {
  require fill(values, bands)
  claim least_total(bands) <= values.sum() <= greatest_total(bands)

  if bands.last() is some(band) {
    start = values.size - band.size
    split_sums(values, start)
    total_is_bounded(values[..start], bands[..bands.size - 1])
  }
}

pub proof fn totals_are_on_scale(values: [Int], bands: [Band], scale: Span) {
  require fill(values, bands), stay_on(bands, scale)
  claim values.size * scale.low <= least_total(bands)
  claim greatest_total(bands) <= values.size * scale.high

  if bands.last() is some(band) {
    totals_are_on_scale(values[..values.size - band.size], bands[..bands.size - 1], scale)
  }
}

proof fn split_sums(values: [Int], at: Int) {
  require 0 <= at <= values.size
  claim values.sum() == values[..at].sum() + values[at..].sum()
  claim sum_of_squares(values) == sum_of_squares(values[..at]) + sum_of_squares(values[at..])
}

// Both bounds compare sums of a value's *cost*: its square, less a slope times the value. Lists
// with the same total have the same order by cost as by their sums of squares, and with the right
// slope, they can be compared one value at a time.
spec fn cost(value: Int, slope: Int) -> Int { value * value - slope * value }

spec fn total_cost(values: [Int], slope: Int) -> Int {
  sum_of_squares(values) - slope * values.sum()
}

proof fn split_cost(values: [Int], at: Int, slope: Int) {
  require 0 <= at <= values.size
  claim total_cost(values, slope)
    == total_cost(values[..at], slope) + total_cost(values[at..], slope)
}

proof fn cost_at_least(values: [Int], slope: Int, least: Int) {
  require every value in values { cost(value, slope) >= least }
  claim total_cost(values, slope) >= values.size * least

  if values.size > 0 { cost_at_least(values[..values.size - 1], slope, least) }
}

// Of two values, the one that's nearer to half the slope costs less.
proof fn cost_at_most(values: [Int], slope: Int, end: Int) {
  require every value in values { end <= value <= slope - end or slope - end <= value <= end }
  claim total_cost(values, slope) <= values.size * cost(end, slope)

  if values.last() is some(last) {
    cost_at_most(values[..values.size - 1], slope, end)

    // This product is the difference between the two costs.
    prove (last - end) * (last + end - slope) <= 0
  }
}

spec fn nearest(band: Band, level: Int) -> Int { max(band.low, min(level, band.high)) }

pub spec fn level_cost(bands: [Band], level: Int) -> Int {
  bands.sum(band => band.size * cost(nearest(band, level), 2 * level + 1))
}

// This is the parity rule: a sum of squares is odd exactly when the total is.
proof fn cost_is_even(value: Int, level: Int) {
  claim cost(value, 2 * level + 1) % 2 == 0

  half = value / 2
  odd = value - 2 * half
  prove odd * odd == odd or odd * odd == -odd
}

proof fn total_cost_is_even(values: [Int], level: Int) {
  claim total_cost(values, 2 * level + 1) % 2 == 0

  if values.last() is some(last) {
    total_cost_is_even(values[..values.size - 1], level)
    cost_is_even(last, level)
  }
}

pub proof fn squares_are_at_least(values: [Int], bands: [Band], level: Int) {
  require fill(values, bands)
  claim total_cost(values, 2 * level + 1) >= level_cost(bands, level)
  claim (total_cost(values, 2 * level + 1) - level_cost(bands, level)) % 2 == 0

  slope = 2 * level + 1
  if bands.last() is some(band) {
    start = values.size - band.size
    least = cost(nearest(band, level), slope)
    squares_are_at_least(values[..start], bands[..bands.size - 1], level)
    split_cost(values, start, slope)

    cost_at_least(values[start..], slope, least)
    total_cost_is_even(values[start..], level)
    cost_is_even(nearest(band, level), level)
  }
}

spec fn greatest_in_band(band: Band, spare: Int) -> Int {
  width = band.high - band.low
  if width <= 0 or spare >= band.size * width { return band.size * band.high * band.high }
  raised = spare / width
  between = band.low + spare % width
  raised * band.high * band.high
    + between * between
    + (band.size - raised - 1) * band.low * band.low
}

pub spec fn greatest_squares(bands: [Band], spare: Int) -> Int {
  band = bands.last() else return 0
  used = min(spare, band.size * (band.high - band.low))
  greatest_in_band(band, used) + greatest_squares(bands[..bands.size - 1], spare - used)
}

// With nothing to spare, every value is at the low end of its band.
proof fn cost_at_most_at_lows(values: [Int], bands: [Band], slope: Int, top_value: Int) {
  require fill(values, bands), are_in_order(bands)
  require every value in values { value <= top_value }
  require every band in bands { band.low <= slope - top_value }
  claim total_cost(values, slope) <= greatest_squares(bands, 0) - slope * least_total(bands)

  if bands.last() is some(band) {
    start = values.size - band.size
    earlier = bands[..bands.size - 1]
    cost_at_most_at_lows(values[..start], earlier, slope, top_value)
    split_cost(values, start, slope)
    cost_at_most(values[start..], slope, band.low)
  }
}

// Compares the values with ones that are low before `pivot`, and high after it.
proof fn cost_at_most_around(values: [Int], band: Band, pivot: Int, between: Int) {
  require is_ascending(values), 0 <= pivot < values.size, band.low <= between <= band.high
  require every value in values { band.low <= value <= band.high }

  slope = values[pivot] + between
  claim total_cost(values, slope)
    <= pivot * cost(band.low, slope)
      + cost(between, slope)
      + (values.size - pivot - 1) * cost(band.high, slope)

  split_cost(values, pivot + 1, slope)
  cost_at_most(values[..pivot], slope, band.low)
  cost_at_most(values[pivot + 1..], slope, band.high)

  // The slope was chosen to make these two cost the same.
  prove cost(values[pivot], slope) == cost(between, slope)
}

// If the values add up to more than `spare` allows for, each 1 adds at most the slope to the bound.
pub proof fn squares_are_at_most(
  values: [Int],
  bands: [Band],
  spare: Int,
  top_value: Int,
  top_high: Int,
) {
  require fill(values, bands), are_in_order(bands), is_ascending(values)
  require 0 <= spare <= values.sum() - least_total(bands)
  require every value in values { value <= top_value }
  require every band in bands { band.high <= top_high }

  surplus = values.sum() - least_total(bands) - spare
  claim sum_of_squares(values) <= greatest_squares(bands, spare) + (top_value + top_high) * surplus

  if bands.last() is some(band) {
    start = values.size - band.size
    earlier = bands[..bands.size - 1]
    width = band.high - band.low
    split_sums(values, start)
    prove least_total(bands) == least_total(earlier) + band.size * band.low
    if spare >= band.size * width {
      slope = values[start] + band.high
      left = spare - band.size * width
      squares_are_at_most(values[..start], earlier, left, values[start], band.high)
      cost_at_most(values[start..], slope, band.high)
      prove sum_of_squares(values) <= greatest_squares(bands, spare) + slope * surplus
    } else {
      raised = spare / width
      between = band.low + spare % width
      pivot = band.size - raised - 1
      slope = values[start + pivot] + between
      cost_at_most_around(values[start..], band, pivot, between)
      cost_at_most_at_lows(values[..start], earlier, slope, values[start + pivot])
      prove sum_of_squares(values) <= greatest_squares(bands, spare) + slope * surplus
    }
  }
}

// Why the bounds in bands.stet hold for all values that fill the bands.

part of bands

pub spec fn least_total(bands: [Band]) -> Int { bands.sum(band => band.size * band.low) }

pub spec fn greatest_total(bands: [Band]) -> Int { bands.sum(band => band.size * band.high) }

pub proof fn total_is_bounded(values: [Int], bands: [Band]) {
  require fill(values, bands)
  claim least_total(bands) <= values.sum() <= greatest_total(bands)

  if bands.last() is some(band) {
    start = values.size - band.size
    split_sums(values, start)
    total_is_bounded(values[..start], bands[..bands.size - 1])
    sum_bounds(values[start..], value => value, band.low, band.high)
    prove least_total(bands) == least_total(bands[..bands.size - 1]) + band.size * band.low
    prove greatest_total(bands) == greatest_total(bands[..bands.size - 1]) + band.size * band.high
  }
}

proof fn split_sums(values: [Int], at: Int) {
  require 0 <= at <= values.size
  claim values.sum() == values[..at].sum() + values[at..].sum()
  claim sum_of_squares(values) == sum_of_squares(values[..at]) + sum_of_squares(values[at..])
}

// Both bounds compare sums of a value's *cost*: its square, less a slope times the value. Lists
// with the same total have the same order by cost as by their sums of squares, and with the right
// slope, they can be compared one value at a time.
spec fn cost(value: Int, slope: Int) -> Int { value * value - slope * value }

spec fn total_cost(values: [Int], slope: Int) -> Int {
  sum_of_squares(values) - slope * values.sum()
}

proof fn split_cost(values: [Int], at: Int, slope: Int) {
  require 0 <= at <= values.size
  claim total_cost(values, slope)
    == total_cost(values[..at], slope) + total_cost(values[at..], slope)

  split_sums(values, at)
}

proof fn cost_of_last(values: [Int], slope: Int) {
  require values.size > 0
  claim total_cost(values, slope)
    == total_cost(values[..values.size - 1], slope) + cost(values[values.size - 1], slope)

  last = values[values.size - 1]
  prove sum_of_squares(values) == sum_of_squares(values[..values.size - 1]) + last * last
  prove values.sum() == values[..values.size - 1].sum() + last
}

proof fn cost_at_least(values: [Int], slope: Int, least: Int) {
  require every value in values { cost(value, slope) >= least }
  claim total_cost(values, slope) >= values.size * least

  if values.size > 0 {
    cost_at_least(values[..values.size - 1], slope, least)
    cost_of_last(values, slope)
  }
}

// Of two values, the one that's nearer to half the slope costs less.
proof fn cost_at_most(values: [Int], slope: Int, end: Int) {
  require every value in values { end <= value <= slope - end or slope - end <= value <= end }
  claim total_cost(values, slope) <= values.size * cost(end, slope)

  if values.last() is some(last) {
    cost_at_most(values[..values.size - 1], slope, end)
    cost_of_last(values, slope)
    prove (last - end) * (last + end - slope) <= 0
  }
}

spec fn nearest(band: Band, level: Int) -> Int { max(band.low, min(level, band.high)) }

pub spec fn level_cost(bands: [Band], level: Int) -> Int {
  bands.sum(band => band.size * cost(nearest(band, level), 2 * level + 1))
}

proof fn nearest_costs_least(band: Band, level: Int, value: Int) {
  require band.low <= value <= band.high
  claim cost(value, 2 * level + 1) >= cost(nearest(band, level), 2 * level + 1)

  best = nearest(band, level)
  prove value == best
    or (value > best and value + best >= 2 * level + 1)
    or (value < best and value + best <= 2 * level + 1)
  prove (value - best) * (value + best - 2 * level - 1) >= 0
}

// This is the parity rule: a sum of squares is odd exactly when the total is.
proof fn cost_is_even(value: Int, level: Int) {
  claim cost(value, 2 * level + 1) % 2 == 0

  half = value / 2
  odd = value - 2 * half
  prove odd * odd == odd or odd * odd == -odd
  prove cost(value, 2 * level + 1)
    == 2 * (2 * half * half + 2 * half * odd - level * value - half) + odd * odd - odd
}

proof fn total_cost_is_even(values: [Int], level: Int) {
  claim total_cost(values, 2 * level + 1) % 2 == 0

  if values.last() is some(last) {
    total_cost_is_even(values[..values.size - 1], level)
    cost_of_last(values, 2 * level + 1)
    cost_is_even(last, level)
  }
}

pub proof fn squares_are_at_least(values: [Int], bands: [Band], level: Int) {
  require fill(values, bands)
  claim total_cost(values, 2 * level + 1) >= level_cost(bands, level)
  claim (total_cost(values, 2 * level + 1) - level_cost(bands, level)) % 2 == 0

  slope = 2 * level + 1
  if bands.last() is some(band) {
    start = values.size - band.size
    least = cost(nearest(band, level), slope)
    squares_are_at_least(values[..start], bands[..bands.size - 1], level)
    split_cost(values, start, slope)
    prove every value in values[start..] { cost(value, slope) >= least } by {
      nearest_costs_least(band, level, value)
    }

    cost_at_least(values[start..], slope, least)
    total_cost_is_even(values[start..], level)
    cost_is_even(nearest(band, level), level)
    prove band.size * least == 2 * (band.size * (least / 2))
    prove level_cost(bands, level) == level_cost(bands[..bands.size - 1], level) + band.size * least
  }
}

spec fn greatest_in_band(band: Band, spare: Int) -> Int {
  width = band.high - band.low
  if width <= 0 or spare >= band.size * width { return band.size * band.high * band.high }
  raised = spare / width
  between = band.low + spare % width
  raised * band.high * band.high
    + between * between
    + (band.size - raised - 1) * band.low * band.low
}

pub spec fn greatest_squares(bands: [Band], spare: Int) -> Int {
  band = bands.last() else return 0
  used = min(spare, band.size * (band.high - band.low))
  greatest_in_band(band, used) + greatest_squares(bands[..bands.size - 1], spare - used)
}

// With nothing to spare, every value is at the low end of its band.
proof fn cost_at_most_at_lows(values: [Int], bands: [Band], slope: Int, top_value: Int) {
  require fill(values, bands), are_in_order(bands)
  require every value in values { value <= top_value }
  require every band in bands { band.low <= slope - top_value }
  claim total_cost(values, slope) <= greatest_squares(bands, 0) - slope * least_total(bands)

  if bands.last() is some(band) {
    start = values.size - band.size
    earlier = bands[..bands.size - 1]
    cost_at_most_at_lows(values[..start], earlier, slope, top_value)
    split_cost(values, start, slope)
    cost_at_most(values[start..], slope, band.low)
    prove band.size * (band.high - band.low) >= 0
    prove greatest_in_band(band, 0) == band.size * band.low * band.low by {
      cases band.low == band.high
    }

    prove greatest_squares(bands, 0)
      == greatest_squares(earlier, 0) + band.size * band.low * band.low
    prove least_total(bands) == least_total(earlier) + band.size * band.low
  }
}

// Compares the values with ones that are low before `pivot`, and high after it.
proof fn cost_at_most_around(values: [Int], band: Band, pivot: Int, between: Int) {
  require is_ascending(values), 0 <= pivot < values.size, band.low <= between <= band.high
  require every value in values { band.low <= value <= band.high }

  slope = values[pivot] + between
  claim total_cost(values, slope)
    <= pivot * cost(band.low, slope)
      + cost(between, slope)
      + (values.size - pivot - 1) * cost(band.high, slope)

  split_cost(values, pivot + 1, slope)
  cost_of_last(values[..pivot + 1], slope)
  prove values[..pivot + 1][..pivot] == values[..pivot]
  cost_at_most(values[..pivot], slope, band.low)
  cost_at_most(values[pivot + 1..], slope, band.high)
  prove cost(values[pivot], slope) == cost(between, slope)
}

// If the values add up to more than `spare` allows for, each 1 adds at most the slope to the bound.
pub proof fn squares_are_at_most(
  values: [Int],
  bands: [Band],
  spare: Int,
  top_value: Int,
  top_high: Int,
) {
  require fill(values, bands), are_in_order(bands), is_ascending(values)
  require 0 <= spare <= values.sum() - least_total(bands)
  require every value in values { value <= top_value }
  require every band in bands { band.high <= top_high }

  surplus = values.sum() - least_total(bands) - spare
  claim sum_of_squares(values) <= greatest_squares(bands, spare) + (top_value + top_high) * surplus

  if bands.last() is some(band) {
    start = values.size - band.size
    earlier = bands[..bands.size - 1]
    width = band.high - band.low
    split_sums(values, start)
    prove least_total(bands) == least_total(earlier) + band.size * band.low
    prove are_in_order(earlier) and is_ascending(values[..start]) and is_ascending(values[start..])
    if spare >= band.size * width {
      slope = values[start] + band.high
      left = spare - band.size * width
      sum_bounds(values[start..], value => value, band.low, band.high)
      squares_are_at_most(values[..start], earlier, left, values[start], band.high)
      cost_at_most(values[start..], slope, band.high)
      prove greatest_squares(bands, spare)
        == greatest_squares(earlier, left) + band.size * band.high * band.high
      prove sum_of_squares(values) <= greatest_squares(bands, spare) + slope * surplus
      prove slope * surplus <= (top_value + top_high) * surplus
    } else {
      prove width > 0
      raised = spare / width
      between = band.low + spare % width
      prove spare == raised * width + between - band.low and 0 <= raised < band.size
      pivot = band.size - raised - 1
      slope = values[start + pivot] + between
      cost_at_most_around(values[start..], band, pivot, between)
      cost_at_most_at_lows(values[..start], earlier, slope, values[start + pivot])
      prove greatest_in_band(band, spare)
        == raised * band.high * band.high + between * between + pivot * band.low * band.low
      prove greatest_squares(bands, spare)
        == greatest_squares(earlier, 0) + greatest_in_band(band, spare)
      prove total_cost(values[start..], slope)
        <= greatest_in_band(band, spare) - slope * (band.size * band.low + spare)
      prove sum_of_squares(values) <= greatest_squares(bands, spare) + slope * surplus
      prove slope * surplus <= (top_value + top_high) * surplus
    }
  }
}

// What the totals and the sums of squares can be, for values that each have to stay in a band.
//
// A list of bands describes values in ascending order. Neither end of a band is ever below the same
// end of the band before it.

part proofs/bands

import ./fitting { is_ascending, sum_of_squares }
import ./span { Span }

// Room for `size` values, each from `low` to `high`.
pub data Band { size: i128, low: i128, high: i128 }

pub spec fn are_in_order(bands: [Band]) -> Bool {
  (every band in bands { band.size >= 1 and band.low <= band.high }) and every j in 0..bands.size {
    every i in 0..j {
      bands[i].low <= bands[j].low and bands[i].high <= bands[j].high
    }
  }
}

pub spec fn stay_on(bands: [Band], scale: Span) -> Bool {
  every band in bands { scale.low <= band.low and band.high <= scale.high }
}

// The values fill the bands, one after another.
pub spec fn fill(values: [Int], bands: [Band]) -> Bool {
  band = bands.last() else return values.size == 0
  start = values.size - band.size
  0 <= start <= values.size
    and (every value in values[start..] { band.low <= value <= band.high })
    and fill(values[..start], bands[..bands.size - 1])
}

pub fn totals(bands: [Band]) -> Span {
  claim result.low == least_total(bands) and result.high == greatest_total(bands)

  var span = Span.only(0)
  for band in bands {
    span.low += band.size * band.low
    span.high += band.size * band.high
  }

  span
}

// Values have the least sum of squares when they're as level as their bands allow. This returns
// that level, rounded down. The total has to be one of `totals(bands)`.
pub fn level_for(bands: [Band], total: i128) -> i128 {
  if bands.is_empty() { return 0 }
  lowest = bands[0].low
  steps = Int(bands[bands.size - 1].high - lowest)
  lowest + steps.partition_point(step => total_at_level(bands, lowest + step + 1) <= total)
}

fn total_at_level(bands: [Band], level: i128) -> i128 {
  var total: i128 = 0
  for band in bands { total += band.size * band.nearest(level) }
  total
}

pub fn Band.nearest(self, level: i128) -> i128 { max(@low, min(level, @high)) }

// Returns a lower bound on the sum of squares of values with this total. It holds for any level,
// and is exact for `level_for(bands, total)`.
pub fn least_squares(bands: [Band], total: i128, level: i128) -> i128 {
  claim result == (2 * level + 1) * total + level_cost(bands, level)

  // Raising a value from the level by one adds this to its square.
  slope = 2 * level + 1
  var squares = slope * total
  for band in bands {
    value = band.nearest(level)
    squares += band.size * (value * value - slope * value)
  }

  squares
}

// Returns the greatest sum of squares of values that add up to `spare` more than their least total.
// That comes from raising the last values first, as far as they go.
pub fn most_squares(bands: [Band], spare: i128) -> i128 {
  claim if are_in_order(bands) and spare >= 0 { result == greatest_squares(bands, spare) }
  claim terminates

  if bands.is_empty() { return 0 }
  band = bands[bands.size - 1]
  used = min(spare, band.size * (band.high - band.low))

  // allow(deep-input): four ranks make at most nine bands.
  band.most_squares(used) + most_squares(bands[..bands.size - 1], spare - used)
}

fn Band.most_squares(self, spare: i128) -> i128 {
  claim if @low <= @high and spare >= 0 { result == greatest_in_band(self, spare) }

  width = @high - @low
  if spare >= @size * width { return @size * @high * @high }
  raised = spare / width
  between = @low + spare % width
  raised * @high * @high + between * between + (@size - raised - 1) * @low * @low
}

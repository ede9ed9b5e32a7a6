// A slow, plain model of the spec. It uses the package's types, and none of its code.

import fitdata { Count, Figure, Rounding, Scale, Spread, Summary, Value }
import random { Rng }

// A statistic's exact value: `top` / `bottom`, or the square root of that.
pub data Exact { top: Int, bottom: Int, is_root: Bool = false }

// Returns the value's size in halves of the last place, rounded down, and whether that's all of it.
fn Exact.halves(self, places: Int) -> (Int, Bool) {
  one = 2 * 10.pow(places)
  if not @is_root {
    return (@top.abs() * one / @bottom, @top * one % @bottom == 0)
  }

  halves = (@top * one * one / @bottom).isqrt()
  (halves, halves * halves * @bottom == @top * one * one)
}

// Returns each way that the value could be printed, as a count of its last place.
pub fn Exact.printed(self, places: Int, rounding: Rounding) -> List<Int> {
  (halves, is_all) = @halves(places)
  down = halves / 2
  nearest = (halves + 1) / 2
  is_tie = is_all and halves % 2 == 1
  sizes: List<Int> = match rounding {
    :exact => if is_all and not is_tie { [down] } else { [] }
    :half_up => [nearest]
    :half_even => if is_tie and down % 2 == 0 { [down] } else { [nearest] }
    :half_either => if is_tie { [down, nearest] } else { [nearest] }
    :truncated => [down]
  }

  sizes.map(size => if @top < 0 { -size } else { size })
}

pub fn Exact.rounds_to(self, figure: Figure) -> Bool {
  @printed(figure.places, figure.rounding).has(figure.units)
}

pub fn mean_of(values: [Int]) -> Exact { Exact { top: values.sum(), bottom: values.size } }

pub fn median_of(values: [Int]) -> Exact {
  sorted = values.sorted()
  half = sorted.size / 2
  if sorted.size % 2 == 1 { return Exact { top: sorted[half], bottom: 1 } }
  Exact { top: sorted[half - 1] + sorted[half], bottom: 2 }
}

// Adds up the squared distances from the mean, each stretched by the count to make it whole.
pub fn spread_of(values: [Int], is_sample: Bool, is_root: Bool) -> Exact {
  count = values.size
  total = values.sum()
  top = values.sum(value => (count * value - total).pow(2))
  Exact { top, bottom: count * count * if is_sample { count - 1 } else { count }, is_root }
}

// This is the number that a `:spread` reason puts limits on.
pub fn scatter_of(values: [Int]) -> Int {
  values.size * values.sum(value => value * value) - values.sum().pow(2)
}

fn has_spread(values: [Int], spread: Spread) -> Bool {
  match spread {
    :sample_sd(figure) => values.size > 1 and spread_of(values, true, true).rounds_to(figure)
    :population_sd(figure) => spread_of(values, false, true).rounds_to(figure)
    :sample_variance(figure) => values.size > 1 and spread_of(values, true, false).rounds_to(figure)
    :population_variance(figure) => spread_of(values, false, false).rounds_to(figure)
  }
}

pub fn fits(summary: Summary, values: [Int]) -> Bool {
  if values.size != summary.count { return false }
  if not values.all(value => summary.scale.low <= value <= summary.scale.high) { return false }
  if summary.mean is some(mean) and not mean_of(values).rounds_to(mean) { return false }
  if summary.spread is some(spread) and not has_spread(values, spread) { return false }
  if summary.median is some(median) and not median_of(values).rounds_to(median) { return false }
  if summary.minimum is not none and values.min() != summary.minimum { return false }
  if summary.maximum is not none and values.max() != summary.maximum { return false }
  if summary.range is some(range) and range_of(values) != range { return false }
  summary.known.all(known => {
    values.count(value => value == known) >= summary.known.count(value => value == known)
  })
}

fn range_of(values: [Int]) -> Int {
  sorted = values.sorted()
  sorted[sorted.size - 1] - sorted[0]
}

// Lists every dataset that fits, each in ascending order.
pub fn all_that_fit(summary: Summary) -> List<List<Int>> {
  ascending_lists(summary.count, summary.scale.low, summary.scale.high)
    .filter(values => { fits(summary, values) })
}

pub fn ascending_lists(size: Int, low: Int, high: Int) -> List<List<Int>> {
  if size == 0 { return [[]] }
  var lists = List<List<Int>>()
  for last in low..=high {
    for start in take ascending_lists(size - 1, low, last) { lists.push(start + [last]) }
  }

  lists
}

// Returns a true summary of the values, with a random choice of statistics and rounding.
pub fn describe(values: [Int], scale: Scale, edit rng: Rng) -> Summary {
  var summary = Summary { count: Count(values.size), scale }
  if rng.chance(0.8) { summary.mean = print(mean_of(values), edit rng) }
  if rng.chance(0.5) { summary.median = print(median_of(values), edit rng) }
  if rng.chance(0.3) { summary.minimum = values.min() }
  if rng.chance(0.3) { summary.maximum = values.max() }
  if rng.chance(0.3) { summary.range = range_of(values) }
  if rng.chance(0.4) {
    summary.known = rng.sample(values, Size(rng.between(1, 4))).map(value => Value(value))
  }

  if rng.chance(0.8) {
    is_sample = values.size > 1 and rng.chance(0.5)
    is_root = rng.chance(0.7)
    figure = print(spread_of(values, is_sample, is_root), edit rng)
    summary.spread = match (is_sample, is_root) {
      (true, true) => :sample_sd(figure)
      (false, true) => :population_sd(figure)
      (true, false) => :sample_variance(figure)
      (false, false) => :population_variance(figure)
    }
  }

  summary
}

fn print(exact: Exact, edit rng: Rng) -> Figure {
  loop {
    places = rng.between(0, 2)
    rounding = Rounding.all[rng.below(Rounding.all.size)]
    units = rng.choice(exact.printed(places, rounding)) else continue
    return Figure { units, places, rounding }
  }
}

// Returns a summary that's small enough for `all_that_fit`. It describes real values, and then
// often gets a slip, or a figure from other values.
pub fn small_summary(edit rng: Rng) -> Summary {
  low = rng.between(-3, 2)
  scale = Scale { low: Value(low), high: Value(low + rng.between(0, 5)) }
  count = rng.between(1, 7)
  var summary = describe(draw(count, scale, edit rng), scale, edit rng)
  other = describe(draw(count, scale, edit rng), scale, edit rng)
  stray = Value(rng.between(scale.low - 1, scale.high + 1))
  slip = rng.between(-2, 2)
  match rng.below(14) {
    0 => summary.mean = other.mean
    1 | 2 => summary.spread = other.spread
    3 => summary.median = other.median
    4 => summary.minimum = stray
    5 => summary.maximum = stray
    6 => summary.range = stray - scale.low
    7 => summary.known.append(other.known + [stray])
    8 => if edit summary.mean is some(mean) { mean.units += slip }
    9 => if edit summary.median is some(median) { median.units += slip }
    10 => summary.spread =
      :sample_sd(Figure { units: rng.between(-1, 25), places: 1, rounding: :half_up })
    else => {}
  }

  summary
}

// Draws values that lean toward a random part of the scale, as real ratings do.
pub fn draw(count: Int, scale: Scale, edit rng: Rng) -> List<Int> {
  power = 0.2 + 3.0 * rng.float()
  points = F64(scale.high - scale.low + 1)
  var values = List<Int>()
  for _ in 0..count {
    step = (rng.float().pow(power) * points).floor().to_int_clamped(0, scale.high - scale.low)
    values.push(scale.low + step)
  }

  values
}

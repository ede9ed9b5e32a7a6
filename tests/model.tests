// A slow, plain model of the spec. It uses the package's types, and none of its code.

import decimal
import fitdata { Count, Figure, Items, Rounding, Scale, Spread, Summary, Value }
import random { Rng }

// A statistic's exact value: `top` / `bottom`, or the square root of that.
pub data Exact { top: Int, bottom: Int, is_root: Bool = false }

// Returns the value's size in halves of the last place, rounded down, and whether that's all of it.
fn Exact.halves(self, places: Int) -> (Int, Bool) {
  one = 2 * 10.pow(places)
  if not @is_root {
    return (@top.abs() * one / @bottom, @top * one % @bottom == 0)
  }

  halves = (@top * one * one / @bottom).isqrt()
  (halves, halves * halves * @bottom == @top * one * one)
}

// Returns each way that the value could be printed, as a count of its last place.
pub fn Exact.printed(self, places: Int, rounding: Rounding) -> List<Int> {
  (halves, is_all) = @halves(places)
  down = halves / 2
  nearest = (halves + 1) / 2
  is_tie = is_all and halves % 2 == 1
  sizes: List<Int> = match rounding {
    :exact => if is_all and not is_tie { [down] } else { [] }
    :half_up => [nearest]
    :half_even => if is_tie and down % 2 == 0 { [down] } else { [nearest] }
    :half_either => if is_tie { [down, nearest] } else { [nearest] }
    :truncated => [down]
  }

  sizes.map(size => if @top < 0 { -size } else { size })
}

// Prints the value as a paper would.
pub fn Exact.to_figure(self, places: decimal.Places) -> Figure {
  Figure { units: @printed(places, :half_either)[0], places, rounding: :half_either }
}

pub fn Exact.rounds_to(self, figure: Figure) -> Bool {
  @printed(figure.places, figure.rounding).has(figure.units)
}

// Each of these is a figure of the scores, which are the values divided by `items`.
pub fn mean_of(values: [Int], items: Int) -> Exact {
  Exact { top: values.sum(), bottom: values.size * items }
}

pub fn median_of(values: [Int], items: Int) -> Exact {
  sorted = values.sorted()
  half = sorted.size / 2
  if sorted.size % 2 == 1 { return Exact { top: sorted[half], bottom: items } }
  Exact { top: sorted[half - 1] + sorted[half], bottom: 2 * items }
}

// Adds up the squared distances from the mean, each stretched to make it whole.
pub fn spread_of(values: [Int], items: Int, is_sample: Bool, is_root: Bool) -> Exact {
  count = values.size
  total = values.sum()
  top = values.sum(value => (count * value - total).pow(2))
  Exact { top, bottom: (count * items).pow(2) * if is_sample { count - 1 } else { count }, is_root }
}

fn minimum_of(values: [Int], items: Int) -> Exact {
  Exact { top: values.sorted()[0], bottom: items }
}

fn maximum_of(values: [Int], items: Int) -> Exact {
  Exact { top: values.sorted()[values.size - 1], bottom: items }
}

fn range_of(values: [Int], items: Int) -> Exact {
  Exact { top: maximum_of(values, items).top - minimum_of(values, items).top, bottom: items }
}

fn Exact.whole(self) -> Int? {
  if @top % @bottom == 0 { @top / @bottom } else { none }
}

// This is the number that a `:spread` reason puts limits on.
pub fn scatter_of(values: [Int]) -> Int {
  values.size * values.sum(value => value * value) - values.sum().pow(2)
}

fn has_spread(values: [Int], items: Int, spread: Spread) -> Bool {
  match spread {
    :sample_sd(figure) => values.size > 1 and spread_of(values, items, true, true).rounds_to(figure)
    :population_sd(figure) => spread_of(values, items, false, true).rounds_to(figure)
    :sample_variance(figure) =>
      values.size > 1 and spread_of(values, items, true, false).rounds_to(figure)
    :population_variance(figure) => spread_of(values, items, false, false).rounds_to(figure)
  }
}

// Returns the scale of the totals of this many answers.
pub fn totals_on(scale: Scale, items: Int) -> Scale {
  Scale { low: Value(items * scale.low), high: Value(items * scale.high) }
}

pub fn fits(summary: Summary, values: [Int]) -> Bool {
  items = summary.items
  totals = totals_on(summary.scale, items)
  if values.size != summary.count { return false }
  if not values.all(value => totals.low <= value <= totals.high) { return false }
  if summary.mean is some(mean) and not mean_of(values, items).rounds_to(mean) { return false }
  if summary.spread is some(spread) and not has_spread(values, items, spread) { return false }
  if summary.median is some(median) and not median_of(values, items).rounds_to(median) {
    return false
  }

  if summary.minimum is some(minimum) and minimum_of(values, items).whole() != Int(minimum) {
    return false
  }

  if summary.maximum is some(maximum) and maximum_of(values, items).whole() != Int(maximum) {
    return false
  }

  if summary.range is some(range) and range_of(values, items).whole() != range { return false }
  if summary.printed_minimum is some(minimum) and not minimum_of(values, items).rounds_to(minimum) {
    return false
  }

  if summary.printed_maximum is some(maximum) and not maximum_of(values, items).rounds_to(maximum) {
    return false
  }

  if summary.printed_range is some(range) and not range_of(values, items).rounds_to(range) {
    return false
  }

  summary.known.all(known => {
    values.count(value => value == known) >= summary.known.count(value => value == known)
  })
}

pub fn forms_of(summary: Summary, extreme: fitdata.Extreme) -> (Int?, Figure?) {
  match extreme {
    :minimum => (summary.minimum, summary.printed_minimum)
    :maximum => (summary.maximum, summary.printed_maximum)
    :range => (summary.range, summary.printed_range)
  }
}

// Lists every dataset that fits, each in ascending order.
pub fn all_that_fit(summary: Summary) -> List<List<Int>> {
  totals = totals_on(summary.scale, summary.items)
  ascending_lists(summary.count, totals.low, totals.high)
    .filter(values => { fits(summary, values) })
}

pub fn ascending_lists(size: Int, low: Int, high: Int) -> List<List<Int>> {
  if size == 0 { return [[]] }
  var lists = List<List<Int>>()
  for last in low..=high {
    for start in take ascending_lists(size - 1, low, last) { lists.push(start + [last]) }
  }

  lists
}

// Returns a true summary of the values, with a random choice of statistics and rounding.
pub fn describe(values: [Int], scale: Scale, edit rng: Rng, items: Items = 1) -> Summary {
  var summary = Summary { count: Count(values.size), scale, items }
  if rng.chance(0.8) { summary.mean = print(mean_of(values, items), edit rng) }
  if rng.chance(0.5) { summary.median = print(median_of(values, items), edit rng) }
  if rng.chance(0.3) { summary.minimum = minimum_of(values, items).whole() }
  if rng.chance(0.3) { summary.maximum = maximum_of(values, items).whole() }
  if rng.chance(0.3) { summary.range = range_of(values, items).whole() }
  if rng.chance(0.4) {
    summary.known = rng.sample(values, Size(rng.between(1, 4))).map(value => Value(value))
  }

  if rng.chance(0.8) {
    is_sample = values.size > 1 and rng.chance(0.5)
    is_root = rng.chance(0.7)
    figure = print(spread_of(values, items, is_sample, is_root), edit rng)
    summary.spread = match (is_sample, is_root) {
      (true, true) => :sample_sd(figure)
      (false, true) => :population_sd(figure)
      (true, false) => :sample_variance(figure)
      (false, false) => :population_variance(figure)
    }
  }

  summary
}

// Does the same, and may also give printed extremes.
pub fn describe_scores(values: [Int], scale: Scale, items: Items, edit rng: Rng) -> Summary {
  with_printed_extremes(describe(values, scale, edit rng, items), values, edit rng)
}

fn with_printed_extremes(take summary: Summary, values: [Int], edit rng: Rng) -> Summary {
  items = summary.items
  if rng.chance(0.4) {
    summary.printed_minimum = print(minimum_of(values, items), edit rng)
  }

  if rng.chance(0.4) {
    summary.printed_maximum = print(maximum_of(values, items), edit rng)
  }

  if rng.chance(0.4) {
    summary.printed_range = print(range_of(values, items), edit rng)
  }

  summary
}

fn print(exact: Exact, edit rng: Rng) -> Figure {
  loop {
    places = rng.between(0, 2)
    rounding = Rounding.all[rng.below(Rounding.all.size)]
    units = rng.choice(exact.printed(places, rounding)) else continue
    return Figure { units, places, rounding }
  }
}

// Returns a summary that's small enough for `all_that_fit`. It describes real values, and then
// often gets a slip, or a figure from other values.
pub fn small_summary(edit rng: Rng) -> Summary {
  low = rng.between(-3, 2)
  scale = Scale { low: Value(low), high: Value(low + rng.between(0, 5)) }
  count = rng.between(1, 7)
  with_a_slip(count, scale, 1, edit rng)
}

// Does the same for scores of up to 20 items, whose extremes may be printed.
fn small_summary_of_scores(edit rng: Rng) -> Summary {
  items = Items(if rng.chance(0.7) { rng.between(1, 4) } else { rng.between(5, 20) })
  low = rng.between(-2, 1)
  width = rng.between(if rng.chance(0.1) { 0 } else { 1 }, max(8 / items, 1))
  count = rng.between(1, if items * width <= 8 { 5 } else { 3 })
  scale = Scale { low: Value(low), high: Value(low + width) }
  totals = totals_on(scale, items)
  if rng.chance(0.3) { return with_a_slip(count, scale, items, edit rng) }

  var summary = describe_scores(draw(count, totals, edit rng), scale, items, edit rng)
  other = describe_scores(draw(count, totals, edit rng), scale, items, edit rng)
  stray = Figure {
    units: rng.between(10 * low - 3, 10 * (low + width) + 3),
    places: 1,
    rounding: Rounding.all[rng.below(Rounding.all.size)],
  }

  match rng.below(12) {
    0 => summary.mean = other.mean
    1 => summary.spread = other.spread
    2 => summary.median = other.median
    3 => summary.known = other.known
    4 => summary.printed_minimum = if rng.chance(0.5) { stray } else { other.printed_minimum }
    5 => summary.printed_maximum = if rng.chance(0.5) { stray } else { other.printed_maximum }
    6 => summary.printed_range = if rng.chance(0.5) { stray } else { other.printed_range }
    else => {}
  }

  summary
}

pub type Scoring = single | several_items

pub fn Scoring.small_summary(self, edit rng: Rng) -> Summary {
  match self {
    :single => small_summary(edit rng)
    :several_items => small_summary_of_scores(edit rng)
  }
}

fn with_a_slip(count: Int, scale: Scale, items: Items, edit rng: Rng) -> Summary {
  totals = totals_on(scale, items)
  var summary = describe(draw(count, totals, edit rng), scale, edit rng, items)
  other = describe(draw(count, totals, edit rng), scale, edit rng, items)
  stray = Value(rng.between(scale.low - 1, scale.high + 1))
  slip = rng.between(-2, 2)
  match rng.below(14) {
    0 => summary.mean = other.mean
    1 | 2 => summary.spread = other.spread
    3 => summary.median = other.median
    4 => summary.minimum = stray
    5 => summary.maximum = stray
    6 => summary.range = stray - scale.low
    7 => summary.known.append(other.known + [Value(stray * items)])
    8 => if edit summary.mean is some(mean) { mean.units += slip }
    9 => if edit summary.median is some(median) { median.units += slip }
    10 => summary.spread =
      :sample_sd(Figure { units: rng.between(-1, 25), places: 1, rounding: :half_up })
    else => {}
  }

  summary
}

// Draws values that lean toward a random part of the scale, as real ratings do.
pub fn draw(count: Int, scale: Scale, edit rng: Rng) -> List<Int> {
  power = 0.2 + 3.0 * rng.float()
  points = F64(scale.high - scale.low + 1)
  var values = List<Int>()
  for _ in 0..count {
    step = (rng.float().pow(power) * points).floor().to_int_clamped(0, scale.high - scale.low)
    values.push(scale.low + step)
  }

  values
}

// Has each person answer every item, and returns their totals. People differ, and their answers
// stay near their own level.
pub fn survey(count: Int, scale: Scale, items: Int, edit rng: Rng) -> List<Int> {
  var totals = List<Int>()
  for level in draw(count, scale, edit rng) {
    var total = 0
    for _ in 0..items {
      total += (level + rng.between(-2, 2)).clamp(scale.low, scale.high)
    }

    totals.push(total)
  }

  totals
}

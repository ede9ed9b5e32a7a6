// Draws values and summaries for the tests. The digests in unchanged.tests depend on the order in
// which these functions use their random numbers.

import fitdata { Count, Figure, Items, Rounding, Scale, Summary, Value }
import random { Rng }
import ./model { Exact, maximum_of, mean_of, median_of, minimum_of, range_of, spread_of, totals_on }

// Draws values that lean toward a random part of the scale, as real ratings do.
pub fn draw(count: Int, scale: Scale, edit rng: Rng) -> List<Int> {
  power = 0.2 + 3.0 * rng.float()
  points = F64(scale.high - scale.low + 1)
  var values = List<Int>()
  for _ in 0..count {
    step = (rng.float().pow(power) * points).floor().to_int_clamped(0, scale.high - scale.low)
    values.push(scale.low + step)
  }

  values
}

// Has each person answer every item, and returns their totals. People differ, and their answers
// stay near their own level.
pub fn survey(count: Int, scale: Scale, edit rng: Rng, items: Items) -> List<Int> {
  var totals = List<Int>()
  for level in draw(count, scale, edit rng) {
    var total = 0
    for _ in 0..items {
      total += (level + rng.between(-2, 2)).clamp(scale.low, scale.high)
    }

    totals.push(total)
  }

  totals
}

// Returns a true summary of the values, with a random choice of statistics and rounding.
pub fn describe(values: [Int], scale: Scale, edit rng: Rng, items: Items = 1) -> Summary {
  var summary = Summary { count: Count(values.size), scale, items }
  if rng.chance(0.8) { summary.mean = print(mean_of(values, items), edit rng) }
  if rng.chance(0.5) { summary.median = print(median_of(values, items), edit rng) }
  if rng.chance(0.3) { summary.minimum = minimum_of(values, items).whole() }
  if rng.chance(0.3) { summary.maximum = maximum_of(values, items).whole() }
  if rng.chance(0.3) { summary.range = range_of(values, items).whole() }
  if rng.chance(0.4) {
    summary.known = rng.sample(values, Size(rng.between(1, 4))).map(value => Value(value))
  }

  if rng.chance(0.8) {
    is_sample = values.size > 1 and rng.chance(0.5)
    is_root = rng.chance(0.7)
    figure = print(spread_of(values, items, is_sample, is_root), edit rng)
    summary.spread = match (is_sample, is_root) {
      (true, true) => :sample_sd(figure)
      (false, true) => :population_sd(figure)
      (true, false) => :sample_variance(figure)
      (false, false) => :population_variance(figure)
    }
  }

  summary
}

// Does the same, and may also give the minimum, the maximum and the range as printed figures.
pub fn describe_with_printed_extremes(
  values: [Int],
  scale: Scale,
  edit rng: Rng,
  items: Items = 1,
) -> Summary {
  var summary = describe(values, scale, edit rng, items)
  if rng.chance(0.4) {
    summary.printed_minimum = print(minimum_of(values, items), edit rng)
  }

  if rng.chance(0.4) {
    summary.printed_maximum = print(maximum_of(values, items), edit rng)
  }

  if rng.chance(0.4) {
    summary.printed_range = print(range_of(values, items), edit rng)
  }

  summary
}

fn print(exact: Exact, edit rng: Rng) -> Figure {
  loop {
    places = rng.between(0, 2)
    rounding = Rounding.all[rng.below(Rounding.all.size)]
    units = rng.choice(exact.printed(places, rounding)) else continue
    return Figure { units, places, rounding }
  }
}

// Draws values, and describes them.
pub fn true_summary(count: Int, scale: Scale, edit rng: Rng, items: Items = 1) -> Summary {
  describe(draw(count, totals_on(scale, items), edit rng), scale, edit rng, items)
}

// Runs a survey, and describes its totals.
pub fn true_summary_of_survey(count: Int, scale: Scale, edit rng: Rng, items: Items) -> Summary {
  describe_with_printed_extremes(survey(count, scale, edit rng, items), scale, edit rng, items)
}

// Single ratings have one item and whole extremes. Scores have up to 20 items, and their extremes
// may be printed.
pub type Scoring = single_ratings | scores

// Returns a summary that's small enough for `model.all_that_fit`. It describes real values, and
// then often gets a slip, or a figure from other values.
pub fn small_summary(scoring: Scoring, edit rng: Rng) -> Summary {
  match scoring {
    :single_ratings => small_summary_of_single_ratings(edit rng)
    :scores => small_summary_of_scores(edit rng)
  }
}

fn small_summary_of_single_ratings(edit rng: Rng) -> Summary {
  low = rng.between(-3, 2)
  scale = Scale { low: Value(low), high: Value(low + rng.between(0, 5)) }
  count = rng.between(1, 7)
  with_a_slip(count, scale, edit rng)
}

fn small_summary_of_scores(edit rng: Rng) -> Summary {
  items = Items(if rng.chance(0.7) { rng.between(1, 4) } else { rng.between(5, 20) })
  low = rng.between(-2, 1)
  width = rng.between(if rng.chance(0.1) { 0 } else { 1 }, max(8 / items, 1))
  count = rng.between(1, if items * width <= 8 { 5 } else { 3 })
  scale = Scale { low: Value(low), high: Value(low + width) }
  totals = totals_on(scale, items)
  if rng.chance(0.3) { return with_a_slip(count, scale, edit rng, items) }

  var summary =
    describe_with_printed_extremes(draw(count, totals, edit rng), scale, edit rng, items)
  other = describe_with_printed_extremes(draw(count, totals, edit rng), scale, edit rng, items)
  stray = Figure {
    units: rng.between(10 * low - 3, 10 * (low + width) + 3),
    places: 1,
    rounding: Rounding.all[rng.below(Rounding.all.size)],
  }

  match rng.below(12) {
    0 => summary.mean = other.mean
    1 => summary.spread = other.spread
    2 => summary.median = other.median
    3 => summary.known = other.known
    4 => summary.printed_minimum = if rng.chance(0.5) { stray } else { other.printed_minimum }
    5 => summary.printed_maximum = if rng.chance(0.5) { stray } else { other.printed_maximum }
    6 => summary.printed_range = if rng.chance(0.5) { stray } else { other.printed_range }
    else => {}
  }

  summary
}

fn with_a_slip(count: Int, scale: Scale, edit rng: Rng, items: Items = 1) -> Summary {
  var summary = true_summary(count, scale, edit rng, items)
  other = true_summary(count, scale, edit rng, items)
  stray = Value(rng.between(scale.low - 1, scale.high + 1))
  slip = rng.between(-2, 2)
  match rng.below(14) {
    0 => summary.mean = other.mean
    1 | 2 => summary.spread = other.spread
    3 => summary.median = other.median
    4 => summary.minimum = stray
    5 => summary.maximum = stray
    6 => summary.range = stray - scale.low
    7 => summary.known.append(other.known + [Value(stray * items)])
    8 => if edit summary.mean is some(mean) { mean.units += slip }
    9 => if edit summary.median is some(median) { median.units += slip }
    10 => summary.spread =
      :sample_sd(Figure { units: rng.between(-1, 25), places: 1, rounding: :half_up })
    else => {}
  }

  summary
}

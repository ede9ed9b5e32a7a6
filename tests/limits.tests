// Checks that a one-sided limit on a spread is one that some dataset reaches.

import fitdata { Figure, Gap, Items, Options, Refutation, Scale, Summary, Value, refute }
import random { Rng }
import ./drawing
import ./model
import ./samples { marks, printed }

fn against_sd(summary: Summary, sd: Str) -> Refutation {
  refute(Summary { ..summary, spread: :sample_sd(printed(sd)) }) else panic("it's impossible")
}

fn half_and_half(lower: Int, upper: Int) -> List<Int> {
  List.filled(25, lower) + List.filled(25, upper)
}

test "a range of 10 limits the SD to that of two equal groups 10 apart" {
  sd = each("40", "6")
  refutation = against_sd(Summary { ..marks(50), range: 10 }, sd)
  expect refutation.reason == :spread(Gap { below: model.scatter_of(half_and_half(0, 10)) })
  expect refutation.explanation.ends_with("is at most 5.05…, which can't be {sd}.")
}

test "the scale alone limits the SD to that of two equal groups at its ends" {
  sd = each("60", "80")
  refutation = against_sd(marks(50), sd)
  expect refutation.reason == :spread(Gap { below: model.scatter_of(half_and_half(0, 100)) })
  expect refutation.explanation.ends_with("is at most 50.50…, which can't be {sd}.")
  expect fitdata.fit(Summary { ..marks(50), spread: :sample_sd(printed("51")) }) is :found(_)
}

test "a mean, a median and a range limit the SD together" {
  summary = Summary { ..marks(50), mean: printed("70"), median: printed("70"), range: 20 }
  refutation = against_sd(summary, "25")
  expect refutation.reason == :spread(Gap { below: model.scatter_of(half_and_half(60, 80)) })
  expect refutation.explanation.ends_with("is at most 10.10…, which can't be 25.")
}

test "a range of 60 needs the SD of one mark at each end and the rest halfway" {
  refutation = against_sd(Summary { ..marks(50), range: 60 }, "2")
  expect refutation.reason
    == :spread(Gap { above: model.scatter_of(List.filled(48, 30) + [0, 60]) })
  expect refutation.explanation.ends_with("is at least 6.06…, which can't be 2.")
}

// Returns values in ascending order, which often keep to a part of the scale.
fn values_on(count: Int, scale: Scale, edit rng: Rng) -> List<Int> {
  (a, b) = (rng.between(scale.low, scale.high), rng.between(scale.low, scale.high))
  used = if rng.chance(0.3) {
    scale
  } else {
    Scale { low: Value(min(a, b)), high: Value(max(a, b)) }
  }

  drawing.draw(count, used, edit rng).sorted()
}

// Returns a true summary with no spread. It often has a range but no mean or extremes, which leaves
// the most cases open.
fn without_spread(count: Int, scale: Scale, edit rng: Rng) -> Summary {
  values = values_on(count, scale, edit rng)
  var summary = Summary { ..drawing.describe(values, scale, edit rng), spread: none }
  if rng.chance(0.5) { summary.mean = none }
  if rng.chance(0.5) {
    summary = Summary {
      ..summary,
      minimum: none,
      maximum: none,
      range: values[count - 1] - values[0],
    }
  }

  summary
}

// States a variance to enough places that no other scatter gives it.
fn with_scatter(summary: Summary, scatter: i128) -> Summary {
  places = if summary.items == 1 { 6 } else { 10 }
  answers = summary.count * summary.items
  units = (scatter * 10.pow(places)).div_round(answers.pow(2), :half_even) else panic("it fits")
  Summary {
    ..summary,
    spread: :population_variance(Figure { units: Int(units), places, rounding: :half_either }),
  }
}

fn gap_of(refutation: Refutation) -> Gap {
  :spread(gap) = refutation.reason else panic("the other figures are true")
  gap
}

fn limit_of(gap: Gap) -> i128 {
  match (gap.below, gap.above) {
    (some(limit), none) | (none, some(limit)) => limit
    else => panic("a spread that's out of reach has a limit on one side")
  }
}

// The search only proposes a dataset, and the model judges it. This can't use `datasets_for`, since
// the model would overflow on a variance with that many places.
fn expect_reached(summary: Summary, gap: Gap) {
  limit = limit_of(gap)
  :found(findings) = fitdata.fit(with_scatter(summary, limit), Options { wanted: 1 }) else {
    panic("no dataset goes as far as the limit")
  }

  expect model.fits(summary, findings.datasets[0])
  expect model.scatter_of(findings.datasets[0]) == limit
}

test "up to 200 values on 101 points, any spread that's out of reach gets a limit that's reached" (
  seed: Int,
) {
  set_time_limit(120s)
  var rng = random.new(seed)
  count = if rng.chance(0.2) { 200 } else { rng.between(2, 200) }
  low = rng.between(-60, 1)
  width = if rng.chance(0.7) { 100 } else { rng.between(0, 100) }
  summary = without_spread(count, Scale { low: Value(low), high: Value(low + width) }, edit rng)

  refutation = against_sd(summary, each("-1", "1000"))
  gap = gap_of(refutation)
  expect_reached(summary, gap)
  expect not refutation.explanation.contains("may be tighter")

  // The limit doesn't depend on how far beyond it the figure is.
  beyond = rng.between(1, 1 << rng.between(0, 24))
  scatter = limit_of(gap) + if gap.above is none { beyond } else { -beyond }
  expect refute(with_scatter(summary, scatter))?.reason == refutation.reason
}

test "up to 101 possible totals, a limit on the spread of scores is reached too" (seed: Int) {
  set_time_limit(120s)
  var rng = random.new(seed)
  count = if rng.chance(0.2) { 200 } else { rng.between(2, 200) }
  width = rng.between(1, 10)
  items = Items(if rng.chance(0.7) { 100 / width } else { rng.between(1, 100 / width) })
  scale = Scale { low: 1, high: Value(1 + width) }
  values = values_on(count, model.totals_on(scale, items), edit rng)
  var summary = Summary {
    ..drawing.describe_with_printed_extremes(values, scale, edit rng, items),
    spread: none,
  }

  if rng.chance(0.5) { summary.mean = none }

  refutation = against_sd(summary, each("-1", "1000"))
  expect_reached(summary, gap_of(refutation))
  expect not refutation.explanation.contains("may be tighter")
}

test "the 101 points are counted as possible totals" {
  // There are too many places for the smallest total to try each one, though an item has 101
  // points.
  summary = Summary { ..marks(50), items: 1_000, median: printed("50"), range: 40 }
  expect against_sd(summary, "40").explanation.ends_with(" The real limit may be tighter.")
}

test "beyond that size, a limit is reached or else is said to be possibly loose" (seed: Int) {
  set_time_limit(120s)
  var rng = random.new(seed)
  (count, high) = if rng.chance(0.5) {
    (rng.between(201, 500), 100)
  } else {
    (rng.between(2, 30), 2_000)
  }

  summary = without_spread(count, Scale { low: 0, high: Value(high) }, edit rng)
  refutation = against_sd(summary, each("-1", "100000"))
  if not refutation.explanation.ends_with(" The real limit may be tighter.") {
    expect_reached(summary, gap_of(refutation))
  }
}

test "a spread far above every dataset's isn't said to fall between two limits" {
  // Some regions with no dataset in them have bounds above this spread.
  summary = Summary { ..marks(199), median: printed("85.0"), range: 26 }
  expect against_sd(summary, "28").explanation.ends_with("is at most 13.03…, which can't be 28.")
}

test "a large summary's limit is only called loose when it may be" {
  expect against_sd(marks(1_000), "60").explanation
    .ends_with("is at most 50.02…, which can't be 60.")

  // There are too many places for the smallest value to try each one.
  salaries = Summary { ..marks(50), scale: Scale { low: 0, high: 1_000_000 }, range: 1_000 }
  refutation = against_sd(salaries, "40000")
  expect limit_of(gap_of(refutation)) > model.scatter_of(half_and_half(0, 1_000))
  expect refutation.explanation.ends_with("can't be 40000. The real limit may be tighter.")
}

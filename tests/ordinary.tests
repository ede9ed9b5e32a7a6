// Checks the first dataset of a summary that states no spread.

import fitdata { Figure, Options, Scale, Summary, fit }
import random
import ./drawing
import ./model { population_sd }
import ./outcomes { datasets_for }
import ./samples { marks_averaging_70 }

fn first_for(summary: Summary, seed: Int) -> List<Int> {
  datasets_for(summary, Options { wanted: 1, seed })[0]
}

fn has_a_quarter_at_the_ends(values: [Int]) -> Bool {
  4 * values.count(value => value == 0 or value == 100) >= values.size
}

test "a teacher's first dataset has an ordinary spread, and few marks at the ends" {
  values = first_for(marks_averaging_70(), each(0..100))
  expect 12.0 <= population_sd(values) <= 19.0
  expect not has_a_quarter_at_the_ends(values)
}

test "with no mean either, the first dataset still has few marks at the ends" {
  summary = Summary {
    ..marks_averaging_70(),
    mean: none,
    median: each(none, some(Figure("70", :exact))),
  }

  expect not has_a_quarter_at_the_ends(first_for(summary, each(0..100)))
}

test "the later datasets range over every spread" {
  sds = datasets_for(marks_averaging_70(), Options { wanted: 200 })
    .map(values => population_sd(values))
  expect sds.size == 200 and 12.0 <= sds[0] <= 19.0
  expect sds.any(sd => sd < 10.0) and sds.any(sd => sd > 35.0)
}

test "an ordinary spread is measured from the least that the other figures allow" {
  values = first_for(Summary { ..marks_averaging_70(), minimum: 60, maximum: 80 }, each(0..100))
  expect 4.0 <= population_sd(values) <= 6.5
}

test "with no spread, a seed repeats its datasets, and another gives a fresh first one" {
  expect fit(marks_averaging_70(), Options { seed: 1 })
    == fit(marks_averaging_70(), Options { seed: 1 })
  expect first_for(marks_averaging_70(), 1) != first_for(marks_averaging_70(), 2)
}

test "if no dataset has an ordinary spread, another will do, however little patience there is" {
  // The values are either equal or as far apart as they can be.
  summary = Summary { count: 2, scale: Scale { low: 0, high: 1 } }
  expect datasets_for(summary, Options { wanted: 1, seed: each(0..10), patience: 1 }).size == 1
}

test "a spread of 0 isn't taken for one that's near a third of a short way" {
  // The SD can be 0, 0.5 or 1.
  summary = Summary { count: 2, scale: Scale { low: -2, high: 2 }, mean: Figure("1", :half_up) }
  expect population_sd(first_for(summary, each(-6..6))) == 0.5
}

test "an ordinary spread is found when the roomiest case doesn't have one" {
  // A total of 8 allows the most spreads, but only gives scatters of 16 and 36.
  summary = Summary {
    count: 5,
    scale: Scale { low: 1, high: 4 },
    mean: Figure("2", :half_up),
    median: Figure("1", :exact),
  }

  expect first_for(summary, each(0..20)) == [1, 1, 1, 3, 3]
}

// Returns how far the values' SD is from a third of the way, as a share of the way.
fn miss(values: [Int], least: F64, greatest: F64) -> F64 {
  ((population_sd(values) - least) / (greatest - least) - 1.0 / 3.0).abs()
}

test "a small summary's first dataset is near a third of the way, if any dataset is" (seed: Int) {
  var rng = random.new(seed)
  scoring = each(drawing.Scoring.all)
  for _ in 0..5 {
    summary = Summary { ..drawing.small_summary(scoring, edit rng), spread: none }
    all = model.all_that_fit(summary)
    sds = all.map(values => population_sd(values))
    (some(least), some(greatest)) = (sds.min(), sds.max()) else continue
    first = first_for(summary, seed)
    if least < greatest and all.any(values => miss(values, least, greatest) < 0.1) {
      expect miss(first, least, greatest) < 0.25
    }
  }
}

// Returns the SD that a spread far beyond every dataset's is refused with.
fn limit_against(summary: Summary, sd: Str) -> F64 {
  reason = fitdata.refute(Summary { ..summary, spread: :population_sd(Figure(sd, :exact)) })?.reason
  some(:spread(gap)) = reason else panic("the other figures are true")
  F64(gap.below else gap.above else panic("a reason has no limits")).sqrt() / F64(summary.count)
}

test "whatever else is stated of a class, its first SD is a third of the way" (seed: Int) {
  var rng = random.new(seed)
  scale = marks_averaging_70().scale
  summary = Summary { ..drawing.true_summary(rng.between(15, 60), scale, edit rng), spread: none }
  (least, greatest) = (limit_against(summary, "-1"), limit_against(summary, "1000"))
  if greatest - least > 1.0 {
    expect miss(first_for(summary, seed), least, greatest) < 0.07
  }
}

test "a narrow range on a wide scale gets an ordinary spread too" {
  // The SD can be from 129, with 28 values halfway between the extremes, to 500.
  summary = Summary { count: 30, scale: Scale { low: 0, high: 1_000_000_000 }, range: 1_000 }
  values = first_for(summary, each(0..5))
  expect miss(values.map(value => value - values[0]), 129.1, 500.0) < 0.07
}

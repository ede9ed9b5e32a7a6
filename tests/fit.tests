import fitdata { Figure, Options, Scale, Summary, Value, fit }
import random
import ./drawing
import ./model
import ./outcomes { datasets_for, findings_for, finds_any, refutation_of }
import ./samples { printed, ratings, twenty_ratings }

test "as many datasets come back as were wanted" {
  expect datasets_for(twenty_ratings(), Options { wanted: 50 }).size == 50
}

// A better search may give other datasets. If so, update README.md along with this.
test "README.md's first example prints what it shows" {
  expect datasets_for(twenty_ratings(), Options { wanted: 3, seed: 1 }) == [
    [1, 1, 1, 2, 2, 3, 3, 3, 3, 3, 3, 4, 4, 4, 4, 5, 5, 5, 6, 7],
    [1, 2, 2, 2, 2, 2, 2, 2, 3, 3, 4, 4, 4, 4, 4, 4, 5, 6, 6, 7],
    [1, 1, 2, 2, 2, 2, 2, 3, 3, 3, 4, 4, 4, 4, 4, 5, 5, 5, 6, 7],
  ]
}

test "a seed repeats its datasets, and another gives fresh ones" {
  expect fit(twenty_ratings(), Options { seed: 1 }) == fit(twenty_ratings(), Options { seed: 1 })
  expect fit(twenty_ratings(), Options { seed: 1 }) != fit(twenty_ratings(), Options { seed: 2 })
}

test "a summary that only one dataset fits gives that one, once" {
  summary = Summary { count: 4, scale: Scale { low: 0, high: 1 }, mean: Figure("0.25", :exact) }
  expect datasets_for(summary) == [[0, 0, 0, 1]]
  expect datasets_for(Summary { ..summary, known: [1, 0, 0, 0] }) == [[0, 0, 0, 1]]
}

test "an impossible summary comes with its reason" {
  summary = Summary { ..twenty_ratings(), mean: printed("3.47") }
  expect fit(summary) == :impossible(fitdata.refute(summary) else panic("it's impossible"))
}

test "a search that fails is inconclusive, even if nothing fits" {
  // Three values that total 9 have squares that add up to 27, 29, 33 or more, and never to 31.
  summary = Summary {
    count: 3,
    scale: Scale { low: 1, high: 5 },
    mean: Figure("3", :exact),
    spread: :sample_variance(Figure("2", :exact)),
  }

  expect model.all_that_fit(summary).is_empty()
  expect fit(summary, Options { patience: 30 })
    == :inconclusive(fitdata.Inconclusive { attempts: 30 })
}

fn twelve_ratings(sd: Str) -> Summary {
  Summary { ..ratings(12), mean: printed("4.00"), spread: :sample_sd(printed(sd)) }
}

test "the greatest SD is found, one above it is impossible, and one just below is inconclusive" {
  expect datasets_for(twelve_ratings("3.13")) == [List.filled(6, 1) + List.filled(6, 7)]

  refutation = refutation_of(twelve_ratings("3.14"))
  expect refutation.reason is :spread(_)
  expect refutation.explanation.ends_with("is at most 3.1333…, which can't be 3.14.")

  expect model.all_that_fit(twelve_ratings("3.10")).is_empty()
  expect fit(twelve_ratings("3.10")) is :inconclusive(_)
}

test "a small summary gets datasets exactly when some fit" (seed: Int) {
  var rng = random.new(seed)
  scoring = each(drawing.Scoring.all)
  for _ in 0..5 {
    summary = drawing.small_summary(scoring, edit rng)
    options = Options { wanted: 3, seed, patience: 200 }
    expect finds_any(summary, options) == not model.all_that_fit(summary).is_empty()
  }
}

test "a search finds every dataset when there are few" {
  summary = Summary {
    ..twenty_ratings(),
    count: 9,
    mean: Figure("3.4", :half_up),
    spread: :sample_sd(Figure("1.7", :half_up)),
  }

  all = model.all_that_fit(summary)
  expect all.size > 20
  expect datasets_for(summary, Options { wanted: 1_000 }).sorted() == all.sorted()
}

test "a true summary of real data is reproduced" (seed: Int) {
  var rng = random.new(seed)
  low = rng.between(-50, 5)
  scale = Scale { low: Value(low), high: Value(low + each(1, 4, 10, 100, 1_000)) }
  summary = drawing.true_summary(rng.between(1, 60), scale, edit rng)
  expect finds_any(summary, Options { wanted: 2, seed, patience: 500 })
}

test "a dataset is found when it needs its middle values far apart" {
  summary = Summary {
    count: 4,
    scale: Scale { low: 0, high: 1_000 },
    mean: Figure("374.25", :half_up),
    spread: :population_sd(Figure("147.41", :half_up)),
    median: Figure("416.0", :half_up),
  }

  expect datasets_for(summary, Options { seed: each(0..3) }).has([140, 362, 470, 525])
}

test "the shapes are those of the datasets, and vary widely" {
  findings = findings_for(twenty_ratings(), Options { wanted: 100 })
  expect findings.shapes.frequencies.map(frequency => frequency.value) == [1, 2, 3, 4, 5, 6, 7]
  for frequency in findings.shapes.frequencies {
    counts = findings.datasets.map(values => values.count(value => value == frequency.value))
    expect counts.min() == frequency.fewest and counts.max() == frequency.most
  }

  skewness = findings.shapes.skewness else panic("the spread isn't 0")
  expect skewness.least < -0.5 and skewness.most > 1.0
}

test "a search stops by its patience when no case can be found" {
  // Of 30 values that aren't all equal, the least SD is 0.18, but there are too many totals to try.
  summary = Summary {
    count: 30,
    scale: Scale { low: 0, high: 1_000_000_000 },
    spread: :sample_sd(Figure("0.10", :half_up)),
  }

  set_time_limit(120s)
  expect fit(summary, Options { patience: 200 })
    == :inconclusive(fitdata.Inconclusive { attempts: 2 })
}

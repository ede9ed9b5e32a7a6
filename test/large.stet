// Runs large summaries through the package, and checks the datasets in floating point.

import fitdata { Figure, Options, Scale, Summary }
import /tests/samples { printed }
import ./checking { check }

fn draw_and_check(count: fitdata.Count, scale: Scale, mean: F64, sd: F64, median: Int) {
  summary = Summary {
    count,
    scale,
    mean: printed(mean.to_fixed(2)),
    spread: :sample_sd(printed(sd.to_fixed(2))),
    median: Figure("{median}", :exact),
  }

  :found(findings) = fitdata.fit(summary, Options { wanted: 2 }) else panic("nothing was found")
  check(findings.datasets.size == 2 and findings.datasets[0] != findings.datasets[1], "the number")
  for values in findings.datasets {
    actual_mean = F64(values.sum()) / F64(count)
    var squares = 0.0
    for value in values { squares += (F64(value) - actual_mean).powi(2) }

    check(values.size == count and values.is_sorted(), "the list")
    check(values[0] >= scale.low and values[count - 1] <= scale.high, "the scale")
    check((actual_mean - mean).abs() < 0.005_001, "the mean")
    check(((squares / F64(count - 1)).sqrt() - sd).abs() < 0.005_001, "the spread")
    check(values[(count - 1) / 2] + values[count / 2] == 2 * median, "the median")
  }
}

// With a mean of 0, the SD can be from 0 to the top of the scale.
fn draw_an_ordinary_one(count: fitdata.Count, scale: Scale) {
  summary = Summary { count, scale, mean: Figure("0", :exact) }
  :found(findings) = fitdata.fit(summary, Options { wanted: 1 }) else panic("nothing was found")
  var squares = 0.0
  for value in findings.datasets[0] { squares += F64(value).powi(2) }
  check(0.3 < (squares / F64(count)).sqrt() / F64(scale.high) < 0.37, "an ordinary spread")
}

// An exact spread this large is only hit by building from the outside in.
fn draw_an_exact_spread(count: fitdata.Count, scale: Scale, sd: Int) {
  summary = Summary {
    count,
    scale,
    mean: Figure("0", :exact),
    spread: :population_sd(Figure("{sd}", :exact)),
  }

  :found(findings) = fitdata.fit(summary, Options { wanted: 1 }) else panic("nothing was found")
  var squares: i128 = 0
  for value in findings.datasets[0] { squares += value * value }
  check(findings.datasets[0].sum() == 0 and squares == i128(count) * sd * sd, "an exact spread")
}

// Draws some datasets, and then lists them backward and asks for two more with the same seed.
fn top_up(count: fitdata.Count, scale: Scale, first_wanted: fitdata.Positive) {
  summary = Summary { count, scale, mean: Figure("0", :exact) }
  :found(first) =
    fitdata.fit(summary, Options { wanted: first_wanted }) else panic("nothing was found")
  existing = first.datasets.map(values => values.reversed())
  :found(topped_up) = fitdata.fit(summary, Options { wanted: first_wanted + 2, existing })
    else panic("some were listed")
  check(Set.of(topped_up.datasets).size == first_wanted + 2, "the number after topping up")
  check(topped_up.datasets[..first_wanted] == first.datasets, "the start of a top-up")
}

// Draws scores with printed extremes, and returns how long that took.
fn draw_scores(count: fitdata.Count, items: fitdata.Items, scale: Scale) -> Duration {
  summary = Summary {
    count,
    items,
    scale,
    mean: printed("4.12"),
    spread: :sample_sd(printed("1.07")),
    median: printed("4.2"),
    printed_minimum: printed("1.4"),
    printed_range: printed("5.3"),
  }

  start = Clock.monotonic()
  :found(findings) = fitdata.fit(summary, Options { wanted: 2 }) else panic("nothing was found")
  taken = Clock.monotonic() - start
  for totals in findings.datasets {
    scores = totals.map(total => F64(total) / F64(items))
    mean = F64(totals.sum()) / F64(count * items)
    var squares = 0.0
    for score in scores { squares += (score - mean).powi(2) }

    check((mean - 4.12).abs() < 0.005_001, "the mean score")
    check(((squares / F64(count - 1)).sqrt() - 1.07).abs() < 0.005_001, "the scores' spread")
    check(
      ((scores[(count - 1) / 2] + scores[count / 2]) / 2.0 - 4.2).abs() < 0.050_001,
      "the median score",
    )
    check((scores[0] - 1.4).abs() < 0.050_001, "the least score")
    check((scores[count - 1] - scores[0] - 5.3).abs() < 0.050_001, "the scores' range")
  }

  taken
}

fn main() {
  widest = Scale { low: -1_000_000_000, high: 1_000_000_000 }
  draw_and_check(1_000_000, Scale { low: 1, high: 7 }, 3.11, 1.6, 3)
  draw_and_check(1_000_000, widest, 52_000.12, 31_000.55, 41_000)
  draw_an_ordinary_one(1_000_000, widest)
  draw_an_exact_spread(1_000_000, widest, 150_000_000)
  top_up(1_000_000, widest, 1)
  top_up(30, Scale { low: -50, high: 50 }, 10_000)

  widest_for_items = Scale { low: -1_000_000, high: 1_000_000 }
  check(draw_scores(200, 20, Scale { low: 1, high: 7 }) < 1s, "the time of a typical call")
  _ = draw_scores(1_000_000, 1_000, widest_for_items)

  // Refuting needs no dataset, so it can take the greatest count.
  largest = Summary { count: 1_000_000_000, scale: widest, mean: printed("0.00") }
  check(
    fitdata.refute(Summary { ..largest, spread: :population_sd(printed("1000000000")) }) is none,
    "a verdict",
  )
  check(
    fitdata.refute(Summary { ..largest, spread: :population_sd(printed("1000000001")) })
      is not none,
    "a verdict",
  )

  most_items = Summary { ..largest, items: 1_000, scale: widest_for_items }
  too_wide = fitdata.refute(Summary { ..most_items, spread: :population_sd(printed("1000001")) })
  check(
    too_wide is some(why) and why.explanation.contains("at most 1000000.00,"),
    "a limit in scores",
  )

  narrow = Summary {
    count: 1_000_000_000,
    scale: widest,
    range: 1_000,
    spread: :sample_sd(printed("900000000")),
  }

  refutation = fitdata.refute(narrow) else panic("it wasn't refuted")
  check(refutation.explanation.ends_with("The real limit may be tighter."), "a loose limit")
}

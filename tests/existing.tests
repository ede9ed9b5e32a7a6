// Checks calls that list the datasets which the caller already has.

import fitdata { Figure, Frequency, LeftOut, Options, Positive, Scale, Summary, fit }
import random
import ./drawing
import ./model
import ./outcomes { datasets_for, findings_for }
import ./samples { five_people, marks_averaging_70, printed, twenty_ratings }

// These are the only datasets that fit the five people.
const a: List<Int> = [6, 11, 11, 11, 11]
const b: List<Int> = [7, 9, 10, 11, 13]
const c: List<Int> = [9, 9, 9, 9, 14]

test "mine come first, and new ones follow" {
  datasets = datasets_for(five_people(), Options { wanted: 3, seed: each(0..5), existing: [c] })
  expect datasets == [c, a, b] or datasets == [c, b, a]
}

test "mine come back ascending, and the shapes name them by their places" {
  findings = findings_for(five_people(), Options { wanted: 10, existing: [a, [14, 9, 9, 9, 9]] })
  expect findings.datasets == [a, c, b]

  skewness = findings.shapes.skewness else panic("the spread isn't 0")
  expect (skewness.least + 1.5).abs() < 1e-9 and skewness.least_at == 0
  expect (skewness.most - 1.5).abs() < 1e-9 and skewness.most_at == 1
}

test "if I list more than I want, I get the first ones, and the shapes are of just those" {
  findings = findings_for(five_people(), Options { wanted: 2, existing: [b, c, a] })
  expect findings.datasets == [b, c]

  skewness = findings.shapes.skewness else panic("the spread isn't 0")
  expect skewness.least.abs() < 1e-9 and (skewness.most - 1.5).abs() < 1e-9
  expect findings.shapes.frequencies.has(Frequency { value: 9, fewest: 1, most: 4 })
  expect not findings.shapes.frequencies.any(frequency => frequency.value == 6)
}

test "if there's nothing new, the outcome is found, with just mine" {
  expect datasets_for(five_people(), Options { wanted: 10, existing: [c, b, a] }) == [c, b, a]
}

test "one of mine is found where the search alone is inconclusive" {
  summary = Summary {
    count: 4,
    scale: Scale { low: 0, high: 100_000_000 },
    mean: Figure("48735900", :exact),
    spread: :population_variance(Figure("841831675960000", :exact)),
  }

  expect fit(summary, Options { seed: 1 }) is :inconclusive(_)
  options = Options { seed: 1, existing: [[88_237_700, 10_472_900, 61_195_300, 35_037_700]] }
  expect datasets_for(summary, options)[0] == [10_472_900, 35_037_700, 61_195_300, 88_237_700]
}

test "with no spread, mine comes first even if it isn't ordinary" {
  summary = Summary { count: 5, scale: Scale { low: 0, high: 10 }, mean: Figure("7", :exact) }
  sevens = List.filled(5, 7)
  alone = findings_for(summary, Options { wanted: 1, existing: [sevens] })
  expect alone.datasets == [sevens]
  expect alone.shapes.skewness is none and alone.shapes.excess_kurtosis is none

  datasets = datasets_for(summary, Options { wanted: 4, existing: [sevens] })
  expect datasets[0] == sevens
  expect datasets.map(values => values.sum()) == [35, 35, 35, 35]
}

test "with no spread, even the first new dataset after mine ranges over every spread" {
  sds = List.filled_by(200, seed => {
    values = datasets_for(marks_averaging_70(), Options {
      wanted: 2,
      seed,
      existing: [List.filled(30, 70)],
    })[1]

    model.population_sd(values)
  })

  expect sds.any(sd => sd < 10.0) and sds.any(sd => sd > 35.0)
}

test "one of mine that doesn't fit, or repeats an earlier one, is left out and doesn't count" {
  unusable: List<Int> = each(
    [],
    [7, 9, 10, 11],
    [7, 9, 10, 11, 14],    // The mean is wrong.
    [10, 10, 10, 10, 10],  // The spread is wrong.
    [Int.min_value(), 9, 10, 11, Int.max_value()],
    c,
    [14, 9, 9, 9, 9],
  )

  expect datasets_for(five_people(), Options { wanted: 2, existing: [c, unusable, a, b] }) == [c, a]
  expect datasets_for(five_people(), Options { wanted: 3, existing: [c, unusable, b] }) == [c, b, a]
}

const mistyped: List<Int> = [9, 9, 9, 9, 15]

test "a mistyped dataset is named, though the next one moves up" {
  findings = findings_for(five_people(), Options { wanted: 3, existing: [mistyped, b] })
  expect findings.datasets.size == 3 and findings.datasets[0] == b
  expect findings.left_out == [LeftOut { at: 0, flaw: :does_not_fit }]

  expect findings_for(five_people(), Options { wanted: 3, existing: [b] }).left_out.is_empty()
  expect findings_for(five_people(), Options { wanted: 3 }).left_out.is_empty()
}

test "one of mine that has the figures but leaves the scale doesn't fit" {
  summary = Summary {
    count: 3,
    scale: Scale { low: 1, high: 5 },
    mean: Figure("4", :exact),
    spread: :sample_variance(Figure("3", :exact)),
  }

  findings = findings_for(summary, Options { existing: [[3, 3, 6], [5, 2, 5]] })
  expect findings.datasets == [[2, 5, 5]]
  expect findings.left_out == [LeftOut { at: 0, flaw: :does_not_fit }]
}

test "my whole list is checked, however few I want" {
  existing: List<List<Int>> = [mistyped, b, b.reversed(), a, mistyped]
  findings = findings_for(five_people(), Options { wanted: 1, existing })
  expect findings.datasets == [b]
  expect findings.left_out == [
    LeftOut { at: 0, flaw: :does_not_fit },
    LeftOut { at: 2, flaw: :repeat },
    LeftOut { at: 4, flaw: :does_not_fit },
  ]
}

test "listing only datasets that don't fit changes nothing but what's named" {
  summary = each(
    Summary { ..five_people(), known: [13] },
    Summary { ..five_people(), mean: printed("3.35") },  // It's impossible.
    Summary { ..five_people(), known: [12] },            // Nothing fits.
    marks_averaging_70(),
  )

  var expected = fit(summary)
  if edit expected is :found(findings) {
    findings.left_out = List.filled_by(2, at => LeftOut { at, flaw: :does_not_fit })
  }

  expect fit(summary, Options { existing: [a, c] }) == expected
}

test "a small summary gets those of mine that fit, and then new ones" (seed: Int) {
  var rng = random.new(seed)
  summary = drawing.small_summary(each(drawing.Scoring.all), edit rng)
  all = model.all_that_fit(summary)
  totals = model.totals_on(summary.scale, summary.items)
  var existing = List<List<Int>>(), mine = List<List<Int>>()
  var left_out = List<LeftOut>()
  for at in 0..rng.between(0, 6) {
    stray = drawing.draw(summary.count, totals, edit rng)
    var values = if rng.chance(0.7) { rng.choice(all) else stray } else { stray }
    rng.shuffle(edit values)
    if not all.has(values.sorted()) {
      left_out.push(LeftOut { at, flaw: :does_not_fit })
    } else if mine.has(values.sorted()) {
      left_out.push(LeftOut { at, flaw: :repeat })
    } else {
      mine.push(values.sorted())
    }

    existing.push(values)
  }

  wanted = Positive(rng.between(1, 6))
  options = Options { wanted, seed, existing }
  if all.is_empty() {
    expect fit(summary, options) is not :found(_)
    return
  }

  findings = findings_for(summary, options)
  expect findings.datasets.first_items(mine.size) == mine.first_items(wanted)
  expect findings.datasets.size == min(all.size, wanted)
  expect findings.left_out == left_out
}

fn marks_with_a_spread() -> Summary {
  Summary { ..marks_averaging_70(), spread: :sample_sd(printed("12.0")) }
}

// Returns the new datasets that follow `existing`.
fn top_up(
  summary: Summary,
  existing: List<List<Int>>,
  more: Positive,
  seed: Int,
) -> List<List<Int>> {
  datasets = datasets_for(summary, Options { wanted: existing.size + more, seed, existing })
  expect datasets.size == existing.size + more
  expect datasets[..existing.size] == existing
  copy datasets[existing.size..]
}

test "thousands can be topped up with the seed that gave them, or with a fresh one" {
  mine = datasets_for(marks_with_a_spread(), Options { wanted: 2_000, seed: 1 })
  expect mine.size == 2_000
  for seed in [1, 2] {
    expect top_up(marks_with_a_spread(), mine, 5, seed).size == 5
  }
}

test "one seed tops up again and again, even if I only keep the latest datasets" {
  summary = each(marks_averaging_70(), marks_with_a_spread())
  keeps_all = each(true, false)
  var mine = List<List<Int>>()
  for _ in 0..4 {
    // With so little patience, a search that went over old ground would give up.
    options = Options { wanted: Positive(mine.size + 50), seed: 1, patience: 10, existing: mine }
    datasets = datasets_for(summary, options)
    expect datasets.size == options.wanted and datasets[..mine.size] == mine
    mine = if keeps_all { datasets } else { copy datasets[mine.size..] }
  }
}

test "five more pupils get datasets that weren't handed out" {
  handed_out = datasets_for(twenty_ratings(), Options { wanted: 30, seed: 1 })
  for seed in 0..100 {
    expect not top_up(twenty_ratings(), handed_out, 5, seed).any(values => handed_out.has(values))
  }
}

test "a seed repeats its top-up, whatever the order of my values, and another gives a fresh one" {
  mine = datasets_for(marks_averaging_70(), Options { wanted: 3 })
  options = Options { seed: 1, existing: mine }
  expect fit(marks_averaging_70(), options) == fit(marks_averaging_70(), Options {
    ..options,
    existing: mine.map(values => values.reversed()),
  })

  expect top_up(marks_averaging_70(), mine, 1, 1) != top_up(marks_averaging_70(), mine, 1, 2)
}

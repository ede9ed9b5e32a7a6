import fitdata { Clash, Figure, Gap, Reason, Scale, Summary, Value, refute }
import random
import ./model

fn ratings(count: fitdata.Count) -> Summary { Summary { count, scale: Scale { low: 1, high: 7 } } }

fn printed(text: Str) -> Figure { Figure(text, :half_either) }

fn reason_against(summary: Summary) -> Reason? { refute(summary)?.reason }

test "a mean that no whole total gives" {
  expect reason_against(Summary { ..ratings(28), mean: printed("5.19") })
    == :mean(Gap { below: 145, above: 146 })

  expect reason_against(Summary { ..ratings(28), mean: printed("5.18") }) is none
}

test "a tie is only held against a summary whose rule for ties is known" {
  // 125/40 is 3.125.
  expect reason_against(Summary { ..ratings(40), mean: Figure("3.12", :half_up) }) is some(:mean(_))
  expect reason_against(Summary { ..ratings(40), mean: Figure("3.12", :half_even) }) is none
  expect reason_against(Summary { ..ratings(40), mean: Figure("3.12", :half_either) }) is none
}

test "a mean that the median puts out of reach" {
  // The highest total comes from 2, 2, 2, 7 and 7.
  expect reason_against(Summary { ..ratings(5), mean: printed("5.0"), median: printed("2") })
    == :mean(Gap { below: 20 })
}

test "a spread whose sum of squares would have the wrong parity" {
  // The total is 62, and the only sum of squares that gives this spread is 317.
  summary = Summary { ..ratings(18), mean: printed("3.44"), spread: :sample_sd(printed("2.47")) }
  expect reason_against(summary)
    == :spread(Gap { below: 18 * 316 - 62 * 62, above: 18 * 318 - 62 * 62 })
}

test "a spread that the range is too narrow for" {
  // The most scattered values are five at each end, 2 apart.
  summary = Summary { ..ratings(10), range: 2, spread: :population_sd(printed("1.2")) }
  expect reason_against(summary) == :spread(Gap { below: 100 })
}

test "figures that are wrong without any totals" {
  expect reason_against(Summary { ..ratings(2), known: [1, 2, 3] }) == :too_many_known
  expect reason_against(Summary { ..ratings(5), known: [1, 9] }) == :off_scale(9)
  expect reason_against(Summary { ..ratings(5), minimum: 0 }) == :off_scale(0)
  expect reason_against(Summary { ..ratings(5), maximum: 9 }) == :off_scale(9)
  expect reason_against(Summary { ..ratings(5), minimum: 4, maximum: 3 }) == :minimum_above_maximum
  expect reason_against(Summary { ..ratings(1), spread: :sample_sd(printed("0")) })
    == :sample_of_one
  expect reason_against(Summary { ..ratings(5), minimum: 3, range: 5 }) == :range(Gap { below: 4 })
  expect reason_against(Summary { ..ratings(5), range: Int.min_value() })
    == :range(Gap { above: 0 })
  expect reason_against(Summary { ..ratings(5), median: printed("3.5") })
    == :median(Gap { below: 6, above: 8 })

  expect reason_against(Summary { ..ratings(5), median: printed("4.0"), known: [5, 6, 7] })
    == :crowded([Clash { threshold: 4, at_or_below: 3, above: 3 }])
}

test "a wide scale is ruled out without trying each case" {
  salaries = Summary {
    count: 1_000_000_000,
    scale: Scale { low: -1_000_000_000, high: 1_000_000_000 },
    median: printed("40000"),
    range: 1_000_000,
  }

  expect reason_against(Summary { ..salaries, spread: :sample_sd(printed("400000")) }) is none
  expect reason_against(Summary { ..salaries, spread: :sample_sd(printed("600000")) })
    is some(:spread(_))
  expect reason_against(Summary { ..salaries, mean: printed("900000") }) is some(:mean(_))
}

fn is_outside(gap: Gap, number: Int) -> Bool {
  (gap.below is some(below) and number <= below) or (gap.above is some(above) and number >= above)
}

// Checks a reason's numbers against every dataset that fits the figures which it takes as given.
fn expect_true_numbers(summary: Summary, reason: Reason) {
  count = summary.count
  extremes = Summary {
    count,
    scale: summary.scale,
    minimum: summary.minimum,
    maximum: summary.maximum,
  }

  positions = Summary { ..summary, mean: none, spread: none }
  match reason {
    :too_many_known => expect summary.known.size > count
    :off_scale(value) => {
      expect not (summary.scale.low <= value <= summary.scale.high)
      expect summary.known.any(known => known == value)
        or (summary.minimum is some(minimum) and minimum == value)
        or (summary.maximum is some(maximum) and maximum == value)
    }
    :minimum_above_maximum => expect model.all_that_fit(extremes).is_empty()
    :sample_of_one => expect count == 1
    :range(gap) => expect model.all_that_fit(extremes)
      .all(values => { is_outside(gap, values[count - 1] - values[0]) })
    :median(gap) => expect model.all_that_fit(extremes)
      .all(values => { is_outside(gap, values[(count - 1) / 2] + values[count / 2]) })
    :crowded(clashes) => {
      expect not clashes.is_empty()
        and clashes.all(clash => clash.at_or_below + clash.above > count)
      expect model.all_that_fit(positions).is_empty()
    }
    :mean(gap) => {
      expect gap != Gap {}
      expect model.all_that_fit(positions).all(values => is_outside(gap, values.sum()))
    }
    :spread(gap) => {
      expect gap != Gap {}
      expect model.all_that_fit(Summary { ..summary, spread: none }).all(values => {
        is_outside(gap, count * values.sum(value => value * value) - values.sum().pow(2))
      })
    }
  }
}

test "a summary is only refuted if nothing fits, and then with true numbers" (seed: Int) {
  var rng = random.new(seed)
  for _ in 0..20 {
    summary = model.small_summary(edit rng)
    reason = reason_against(summary) else continue
    expect model.all_that_fit(summary).is_empty()
    expect_true_numbers(summary, reason)
  }
}

test "nearly every small summary that nothing fits is refuted" {
  var rng = random.new(1), false_ones = 0, refuted = 0
  while false_ones < 3_000 {
    summary = model.small_summary(edit rng)
    if not model.all_that_fit(summary).is_empty() { continue }
    false_ones += 1
    if reason_against(summary) is not none { refuted += 1 }
  }

  // The other ten ask for a sum of squares that's within the limits, but that no values happen to
  // have.
  expect refuted >= 2_990
}

test "a median that no pair of middle values gives is explained case by case" {
  scale = Scale { low: 1, high: each(7, 1_000_000) }
  expect reason_against(Summary { count: 2, scale, median: printed("3.5"), known: [1, 5] })
    is some(:crowded([_, _, ..]))
}

// A wide scale has too many cases to settle one by one, so its reasons come from whole regions.
test "on a wide scale, a reason's numbers hold for the values that a slip was made about" (
  seed: Int,
) {
  var rng = random.new(seed)
  scale = Scale { low: -2_000, high: 3_000 }
  count = rng.between(2, 12)
  values = model.draw(count, scale, edit rng)
  other = model.describe(model.draw(count, scale, edit rng), scale, edit rng)
  truth = model.describe(values, scale, edit rng)
  expect reason_against(truth) is none

  if reason_against(Summary { ..truth, mean: other.mean, spread: none }) is some(reason) {
    expect reason is :mean(gap) and is_outside(gap, values.sum())
  }

  if reason_against(Summary { ..truth, spread: other.spread }) is some(reason) {
    scatter = count * values.sum(value => value * value) - values.sum().pow(2)
    expect reason is :spread(gap) and is_outside(gap, scatter)
  }

  misplaced =
    reason_against(Summary { ..truth, median: other.median, range: other.range }) else return
  match misplaced {
    :mean(gap) | :spread(gap) => expect gap != Gap {}
    :crowded(clashes) => expect not clashes.is_empty()
    else => {}
  }
}

test "known values that are further apart than the range are refuted, however wide the scale" {
  range = each(10, 1_000_000, 100_000_000)
  scale = Scale { low: -1_000_000_000, high: 1_000_000_000 }
  expect reason_against(Summary { count: 30, scale, range, known: [0, Value(range)] }) is none
  expect reason_against(Summary { count: 30, scale, range, known: [0, Value(range + 1)] })
    is some(:crowded(_))
}

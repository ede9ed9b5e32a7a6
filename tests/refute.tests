import fitdata { Clash, Figure, Gap, Options, Reason, Scale, Summary, Value, refute }
import random
import ./drawing
import ./model
import ./outcomes { finds_any }
import ./samples { printed, ratings }

fn reason_against(summary: Summary) -> Reason? { refute(summary)?.reason }

test "a mean that no whole total gives" {
  expect reason_against(Summary { ..ratings(28), mean: printed("5.19") })
    == :mean(Gap { below: 145, above: 146 })

  expect reason_against(Summary { ..ratings(28), mean: printed("5.18") }) is none
}

test "a tie is only held against a summary whose rule for ties is known" {
  // 125/40 is 3.125.
  expect reason_against(Summary { ..ratings(40), mean: Figure("3.12", :half_up) }) is some(:mean(_))
  expect reason_against(Summary { ..ratings(40), mean: Figure("3.12", :half_even) }) is none
  expect reason_against(Summary { ..ratings(40), mean: Figure("3.12", :half_either) }) is none
}

test "a mean that the median puts out of reach" {
  // The highest total comes from 2, 2, 2, 7 and 7.
  expect reason_against(Summary { ..ratings(5), mean: printed("5.0"), median: printed("2") })
    == :mean(Gap { below: 20 })
}

test "a spread whose sum of squares would have the wrong parity" {
  // The total is 62, and the only sum of squares that gives this spread is 317.
  summary = Summary { ..ratings(18), mean: printed("3.44"), spread: :sample_sd(printed("2.47")) }
  expect reason_against(summary)
    == :spread(Gap { below: 18 * 316 - 62 * 62, above: 18 * 318 - 62 * 62 })
}

test "a spread that the range is too narrow for" {
  // The most scattered values are five at each end, 2 apart.
  summary = Summary { ..ratings(10), range: 2, spread: :population_sd(printed("1.2")) }
  expect reason_against(summary) == :spread(Gap { below: 100 })
}

test "figures that are wrong without any totals" {
  expect reason_against(Summary { ..ratings(2), known: [1, 2, 3] }) == :too_many_known
  expect reason_against(Summary { ..ratings(5), known: [1, 9] }) == :off_scale(9)
  expect reason_against(Summary { ..ratings(5), minimum: 0 }) == :off_scale(0)
  expect reason_against(Summary { ..ratings(5), maximum: 9 }) == :off_scale(9)
  expect reason_against(Summary { ..ratings(5), minimum: 4, maximum: 3 }) == :minimum_above_maximum
  expect reason_against(Summary { ..ratings(1), spread: :sample_sd(printed("0")) })
    == :sample_of_one
  expect reason_against(Summary { ..ratings(5), minimum: 3, range: 5 }) == :range(Gap { below: 4 })
  expect reason_against(Summary { ..ratings(5), range: Int.min_value() })
    == :range(Gap { above: 0 })
  expect reason_against(Summary { ..ratings(5), median: printed("3.5") })
    == :median(Gap { below: 6, above: 8 })

  expect reason_against(Summary { ..ratings(5), median: printed("4.0"), known: [5, 6, 7] })
    == :crowded([Clash { threshold: 4, at_or_below: 3, above: 3 }])
}

test "a wide scale is ruled out without trying each case" {
  salaries = Summary {
    count: 1_000_000_000,
    scale: Scale { low: -1_000_000_000, high: 1_000_000_000 },
    median: printed("40000"),
    range: 1_000_000,
  }

  expect reason_against(Summary { ..salaries, spread: :sample_sd(printed("400000")) }) is none
  expect reason_against(Summary { ..salaries, spread: :sample_sd(printed("600000")) })
    is some(:spread(_))
  expect reason_against(Summary { ..salaries, mean: printed("900000") }) is some(:mean(_))
}

fn is_outside(gap: Gap, number: Int) -> Bool {
  (gap.below is some(below) and number <= below) or (gap.above is some(above) and number >= above)
}

// No total gives the one person's figure. The limits are possible totals, with none between them.
fn expect_nearest(gap: Gap, one_person: Summary) {
  totals = model.totals_on(one_person.scale, one_person.items)
  expect model.all_that_fit(one_person).is_empty()
  match (gap.below, gap.above) {
    (some(below), some(above)) => expect totals.low <= below and below + 1 == above <= totals.high
    (below, none) => expect below == i128(totals.high)
    (none, above) => expect above == i128(totals.low)
  }
}

// Checks a reason's numbers against every dataset that fits the figures which it takes as given.
fn expect_true_numbers(summary: Summary, reason: Reason) {
  count = summary.count
  extremes = Summary {
    count,
    scale: summary.scale,
    items: summary.items,
    minimum: summary.minimum,
    maximum: summary.maximum,
    printed_minimum: summary.printed_minimum,
    printed_maximum: summary.printed_maximum,
  }

  totals = model.totals_on(summary.scale, summary.items)
  positions = Summary { ..summary, mean: none, spread: none }
  match reason {
    :too_many_known => expect summary.known.size > count
    :off_scale(value) => {
      expect not (totals.low <= value <= totals.high)
      expect summary.known.any(known => known == value)
        or (summary.minimum is some(minimum) and minimum == value)
        or (summary.maximum is some(maximum) and maximum == value)
    }
    :minimum(gap) =>
      expect_nearest(gap, Summary { ..extremes, count: 1, maximum: none, printed_maximum: none })
    :maximum(gap) =>
      expect_nearest(gap, Summary { ..extremes, count: 1, minimum: none, printed_minimum: none })
    :forms_disagree(extreme) => expect model.forms_of(summary, extreme)
        is (some(whole), some(figure))
      and not model.Exact { top: whole, bottom: 1 }.rounds_to(figure)
    :minimum_above_maximum => expect model.all_that_fit(extremes).is_empty()
    :sample_of_one => expect count == 1
    :range(gap) => expect model.all_that_fit(extremes)
      .all(values => { is_outside(gap, values[count - 1] - values[0]) })
    :median(gap) => expect model.all_that_fit(extremes)
      .all(values => { is_outside(gap, values[(count - 1) / 2] + values[count / 2]) })
    :crowded(clashes) => {
      expect not clashes.is_empty()
        and clashes.all(clash => clash.at_or_below + clash.above > count)
      expect model.all_that_fit(positions).is_empty()
    }
    :mean(gap) => {
      expect gap != Gap {}
      expect model.all_that_fit(positions).all(values => is_outside(gap, values.sum()))
    }
    :spread(gap) => {
      expect gap != Gap {}
      expect model.all_that_fit(Summary { ..summary, spread: none })
        .all(values => is_outside(gap, model.scatter_of(values)))
    }
  }
}

test "a summary is only refuted if nothing fits, and then with true numbers" (seed: Int) {
  var rng = random.new(seed)
  scoring = each(drawing.Scoring.all)
  for _ in 0..20 {
    summary = drawing.small_summary(scoring, edit rng)
    reason = reason_against(summary) else continue
    expect model.all_that_fit(summary).is_empty()
    expect_true_numbers(summary, reason)
  }
}

test "nearly every small summary that nothing fits is refuted" {
  var rng = random.new(1), false_ones = 0, refuted = 0
  while false_ones < 3_000 {
    summary = drawing.small_summary(:single_ratings, edit rng)
    if not model.all_that_fit(summary).is_empty() { continue }
    false_ones += 1
    if reason_against(summary) is not none { refuted += 1 }
  }

  // The other ten ask for a sum of squares that's within the limits, but that no values happen to
  // have.
  expect refuted >= 2_990
}

test "a median that no pair of middle values gives is explained case by case" {
  scale = Scale { low: 1, high: each(7, 1_000_000) }
  expect reason_against(Summary { count: 2, scale, median: printed("3.5"), known: [1, 5] })
    is some(:crowded([_, _, ..]))
}

// A wide scale has too many cases to settle one by one, so its reasons come from whole regions.
test "on a wide scale, a reason's numbers hold for the values that a slip was made about" (
  seed: Int,
) {
  var rng = random.new(seed)
  scale = Scale { low: -2_000, high: 3_000 }
  count = rng.between(2, 12)
  values = drawing.draw(count, scale, edit rng)
  other = drawing.true_summary(count, scale, edit rng)
  truth = drawing.describe(values, scale, edit rng)
  expect reason_against(truth) is none

  if reason_against(Summary { ..truth, mean: other.mean, spread: none }) is some(reason) {
    expect reason is :mean(gap) and is_outside(gap, values.sum())
  }

  if reason_against(Summary { ..truth, spread: other.spread }) is some(reason) {
    expect reason is :spread(gap) and is_outside(gap, model.scatter_of(values))
  }

  misplaced =
    reason_against(Summary { ..truth, median: other.median, range: other.range }) else return
  match misplaced {
    :mean(gap) | :spread(gap) => expect gap != Gap {}
    :crowded(clashes) => expect not clashes.is_empty()
    else => {}
  }
}

test "known values that are further apart than the range are refuted, however wide the scale" {
  range = each(10, 1_000_000, 100_000_000)
  scale = Scale { low: -1_000_000_000, high: 1_000_000_000 }
  expect reason_against(Summary { count: 30, scale, range, known: [0, Value(range)] }) is none
  expect reason_against(Summary { count: 30, scale, range, known: [0, Value(range + 1)] })
    is some(:crowded(_))
}

// Of 30 values that aren't all equal, the least SD is 0.18. With no mean, the totals have to be
// ruled out a few at a time, and the wider scale takes nearly all of the million regions that are
// allowed.
test "the arithmetic doesn't give up before its limit" {
  set_time_limit(120s)
  summary = Summary {
    count: 30,
    scale: Scale { low: 0, high: each(1_000, 80_000) },
    spread: :sample_sd(Figure("0.10", :half_up)),
  }

  expect reason_against(summary) == :spread(Gap { below: 0, above: 29 })
}

test "a limit is the tightest one when there are nearly a thousand cases" {
  // There are 993 totals, and the most scattered values are 15 at one end and 16 at the other.
  scale = Scale { low: 0, high: 32 }
  expect reason_against(Summary { count: 31, scale, spread: :population_sd(printed("900")) })
    == :spread(Gap { below: 15 * 16 * 32 * 32 })
}

fn expect_reached(limit: i128?, numbers: [Int]) {
  if limit is some(number) { expect numbers.has(Int(number)) }
}

test "a small summary's limits on the mean and the spread are reached by some dataset" (seed: Int) {
  var rng = random.new(seed)
  scoring = each(drawing.Scoring.all)
  for _ in 0..20 {
    summary = drawing.small_summary(scoring, edit rng)
    match reason_against(summary) {
      some(:mean(gap)) => {
        all = model.all_that_fit(Summary { ..summary, mean: none, spread: none })
        expect_reached(gap.below, all.map(values => values.sum()))
        expect_reached(gap.above, all.map(values => values.sum()))
      }
      // A limit on both sides may be a sum of squares that no values happen to have.
      some(:spread(gap)) if gap.below is none or gap.above is none => {
        all = model.all_that_fit(Summary { ..summary, spread: none })
        expect_reached(gap.below else gap.above, all.map(values => model.scatter_of(values)))
      }
      else => {}
    }
  }
}

test "of several wrong figures, the one that takes the least for granted is named" {
  var summary = Summary {
    ..ratings(5),
    known: [9],
    range: 8,
    median: printed("3.5"),
    mean: printed("3.1"),
    spread: :sample_sd(printed("40")),
  }

  expect reason_against(summary) == :off_scale(9)
  summary.known = [5, 6, 7]
  expect reason_against(summary) is some(:range(_))
  summary.range = none
  expect reason_against(summary) is some(:median(_))
  summary.median = printed("4")
  expect reason_against(summary) is some(:crowded(_))
  summary.known = []
  expect reason_against(summary) is some(:mean(_))
  summary.mean = printed("3.2")
  expect reason_against(summary) is some(:spread(_))
}

test "a spread isn't blamed when the mean is already impossible" {
  // The least mean is 26.2, from nine marks of 7, one of 41 and ten of 42.
  marks = Summary {
    count: 20,
    scale: Scale { low: 0, high: 100 },
    mean: printed("21"),
    spread: :sample_sd(printed("10")),
    median: printed("42"),
    range: 35,
  }

  expect reason_against(marks) is some(:mean(_))

  // An SD of 0 is the only one that a range of 0 allows. It's the mean that has to be whole.
  equal = Summary {
    count: 5,
    scale: Scale { low: 0, high: 10_000 },
    mean: printed("4684.60"),
    spread: :sample_sd(printed("0.0")),
    range: 0,
  }

  expect reason_against(equal) is some(:mean(_))
}

fn expect_some_dataset(summary: Summary) { expect finds_any(summary, Options { wanted: 1 }) }

// Any limit is true of no datasets at all, so the claims would let an innocent figure be blamed.
// The scale has too many cases to settle one by one.
test "a figure is only blamed if some dataset has the figures that come before it" (seed: Int) {
  var rng = random.new(seed)
  scale = Scale { low: 0, high: each(100, 2_000) }
  for _ in 0..20 {
    count = rng.between(2, 20)
    values = drawing.draw(count, scale, edit rng).sorted()
    other = drawing.true_summary(count, scale, edit rng)
    summary = Summary {
      ..drawing.describe(values, scale, edit rng),
      range: values[count - 1] - values[0],
      mean: other.mean,
      spread: other.spread,
    }

    match reason_against(summary) {
      some(:mean(_)) => expect_some_dataset(Summary { ..summary, mean: none, spread: none })
      some(:spread(_)) => expect_some_dataset(Summary { ..summary, spread: none })
      else => {}
    }
  }
}

test "a figure of scores is only blamed if some dataset has the figures before it" (seed: Int) {
  var rng = random.new(seed)
  (scale, items) = (Scale { low: 1, high: 7 }, fitdata.Items(each(3, 20)))
  for _ in 0..10 {
    count = rng.between(2, 20)
    truth = drawing.true_summary_of_survey(count, scale, edit rng, items)
    other = drawing.true_summary_of_survey(count, scale, edit rng, items)
    summary = Summary { ..truth, mean: other.mean, spread: other.spread }
    match reason_against(summary) {
      some(:mean(_)) => expect_some_dataset(Summary { ..summary, mean: none, spread: none })
      some(:spread(_)) => expect_some_dataset(Summary { ..summary, spread: none })
      other_reason => expect other_reason is none
    }
  }
}

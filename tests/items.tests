// Checks summaries of scores that are the mean of several items.

import fitdata { Count, Figure, Gap, Items, Options, Scale, Summary, Value, fit, fits, refute }
import random
import sim
import tasks
import ./drawing
import ./model
import ./outcomes { datasets_for, findings_for, finds_any }
import ./samples { five_people, printed }

fn scores(count: Count, items: Items, low: Value, high: Value) -> Summary {
  Summary { count, items, scale: Scale { low, high } }
}

test "datasets are in totals, and figures are in scores" {
  summary =
    each(five_people(), Summary { ..five_people(), spread: :sample_variance(printed("0.56")) })
  expect datasets_for(summary).sorted()
    == [[6, 11, 11, 11, 11], [7, 9, 10, 11, 13], [9, 9, 9, 9, 14]]
}

test "a median and a minimum are scores, and a known value is a total" {
  summary = each(
    Summary { ..five_people(), median: printed("3.33") },
    Summary { ..five_people(), printed_minimum: printed("2.33") },
    Summary { ..five_people(), known: [13] },
  )

  expect datasets_for(summary) == [[7, 9, 10, 11, 13]]
}

test "a whole extreme is exactly that score" {
  expect fit(Summary { ..five_people(), maximum: 4 }) is not :found(_)
  expect datasets_for(Summary { ..five_people(), minimum: 3 }) == [[9, 9, 9, 9, 14]]
  expect datasets_for(Summary { ..five_people(), range: 2 }) == [[7, 9, 10, 11, 13]]
}

test "the frequencies count totals" {
  frequencies = findings_for(five_people()).shapes.frequencies
  expect frequencies.map(frequency => (frequency.value, frequency.most))
    == [(6, 1), (7, 1), (9, 4), (10, 1), (11, 4), (13, 1), (14, 1)]
}

test "a mean that single ratings can't have is found for several items" {
  summary = Summary { ..scores(20, 3, 1, 7), mean: printed("3.47") }
  expect datasets_for(summary).map(values => values.sum()) == List.filled(10, 208)
  expect refute(Summary { ..summary, items: 1 })?.reason == :mean(Gap { below: 69, above: 70 })
  expect refute(Summary { ..summary, mean: printed("3.46") })?.reason
    == :mean(Gap { below: 207, above: 208 })
}

test "a median between two scores needs an even count" {
  odd = Summary { ..scores(21, 3, 1, 7), median: printed("3.50") }
  expect refute(odd)?.reason == :median(Gap { below: 20, above: 22 })
  expect datasets_for(Summary { ..odd, count: 20 }).map(values => values[9] + values[10])
    == List.filled(10, 21)
}

fn two_people() -> Summary {
  Summary {
    ..scores(2, 3, 1, 7),
    printed_minimum: printed("1.33"),
    printed_maximum: printed("6.67"),
    printed_range: printed("5.33"),
  }
}

test "a range is worked out from the exact scores, and then rounded" {
  expect datasets_for(two_people()) == [[4, 20]]
  expect refute(Summary { ..two_people(), printed_range: printed("5.34") })?.reason
    == :range(Gap { below: 16 })
}

test "an extreme that no score prints as is blamed before the other figures" {
  summary = each(
    two_people(),
    Summary { ..two_people(), printed_range: printed("5.34") },
    Summary {
      ..two_people(),
      median: printed("9"),
      mean: printed("9"),
      spread: :sample_sd(printed("9")),
    },
  )

  expect refute(Summary { ..summary, printed_minimum: printed("1.40") })?.reason
    == :minimum(Gap { below: 4, above: 5 })
  expect refute(Summary { ..summary, printed_maximum: printed("7.33") })?.reason
    == :maximum(Gap { below: 21 })
}

fn totals_with_minimum(text: Str, rounding: fitdata.Rounding) -> List<List<Int>> {
  datasets_for(Summary { ..scores(1, 20, 1, 7), printed_minimum: Figure(text, rounding) }).sorted()
}

test "any total on the scale that prints as an extreme fits it" {
  expect totals_with_minimum("1.3", :half_either) == [[25], [26], [27]]
  expect totals_with_minimum("1.3", :half_up) == [[25], [26]]
  expect totals_with_minimum("1.3", :half_even) == [[26]]
  expect totals_with_minimum("1.3", :truncated) == [[26], [27]]
  expect totals_with_minimum("1.0", :half_either) == [[20], [21]]
}

test "a minimum and a maximum may print as some of the same totals" {
  summary = Summary {
    ..scores(2, 20, 1, 7),
    printed_minimum: printed("1.4"),
    printed_maximum: printed("1.3"),
  }

  expect datasets_for(summary) == [[27, 27]]
  expect refute(Summary { ..summary, printed_minimum: Figure("1.4", :truncated) })?.reason
    == :minimum_above_maximum
}

test "an extreme that's given both ways has to be both" {
  summary = Summary { ..scores(1, 20, 1, 7), printed_minimum: printed("2.0"), minimum: 2 }
  expect datasets_for(summary) == [[40]]
  expect refute(Summary { ..summary, minimum: 3 })?.reason == :forms_disagree(:minimum)
}

test "the greatest SD is that of two equal groups at the lowest and the highest total" {
  camps = List.filled(25, 4) + List.filled(25, 20)
  summary = Summary { ..scores(50, 4, 1, 5), spread: :sample_sd(printed("2.10")) }
  expect refute(summary)?.reason == :spread(Gap { below: model.scatter_of(camps) })
  expect fits(Summary { ..summary, spread: :sample_sd(printed("2.02")) }, camps)
  expect not fits(summary, camps)
}

test "known values can be anywhere among the possible totals" {
  expect datasets_for(Summary { ..scores(10, 3, 1, 7), known: [3, 21] }).size == 10
  known = each(2, 22)
  expect refute(Summary { ..scores(10, 3, 1, 7), known: [Value(known)] })?.reason
    == :off_scale(known)
}

test "the limits on the items can be checked first" {
  expect Items.of(0) is none and Items.of(1_001) is none
  expect Items.of(1) is not none and Items.of(1_000) is not none
  expect Scale { low: -1_000_000, high: 1_000_000 }.can_total(1_000)
  expect not Scale { low: 0, high: 1_000_001 }.can_total(1_000)
  expect not Scale { low: -1_000_001, high: 0 }.can_total(1_000)
}

test "a summary outside those limits is refused, as one with a bad count is" {
  (count, items, high) = each((0, 1, 7), (10, 0, 7), (10, 1_001, 7), (10, 1_000, 1_000_001))
  sim.allow_panics(1)
  expect tasks.isolated(
    () => scores(Count(count), Items(items), 0, Value(high))
  ) fails tasks.StopReport { .. }
}

test "the first dataset's scores have an ordinary spread" {
  summary = Summary { ..scores(30, 10, 0, 10), mean: Figure("7", :exact) }
  values = datasets_for(summary, Options { wanted: 1, seed: each(0..100) })[0]
  expect values.sum() == 2_100
  expect 1.2 <= model.population_sd(values) / 10.0 <= 1.9
}

test "a true summary of real answers is reproduced" (seed: Int) {
  var rng = random.new(seed)
  items = Items(each(2, 3, 20, 1_000))
  low = rng.between(-3, 1)
  scale = Scale { low: Value(low), high: Value(low + rng.between(1, 10)) }
  values = drawing.survey(rng.between(1, 60), scale, edit rng, items)
  summary = drawing.describe_with_printed_extremes(values, scale, edit rng, items)
  expect fits(summary, values)
  expect finds_any(summary, Options { wanted: 2, seed, patience: 500 })
}

test "a coarsely printed median isn't pushed to one end of what it stands for" {
  // The two middle totals can add up to anything from 140 to 180.
  summary = Summary { ..scores(Count(each(40, 41)), 20, 1, 7), median: printed("4") }
  var high_ones = 0
  for seed in 0..100 {
    values = datasets_for(summary, Options { wanted: 1, seed })[0]
    if values[(values.size - 1) / 2] + values[values.size / 2] > 160 { high_ones += 1 }
  }

  expect 25 <= high_ones <= 75
}

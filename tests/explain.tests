import fitdata { Clash, Figure, Gap, Refutation, Scale, Summary, refute }
import random
import ./drawing
import ./model { Exact }
import ./samples { printed, ratings }

fn why_not(summary: Summary) -> Text { "{refute(summary) else panic("it's impossible")}" }

test "a mean is explained by the nearest totals" {
  expect why_not(Summary { ..ratings(28), mean: printed("5.19") })
    == "The total is a whole number, and the other figures make it at most 145 or at least 146. "
      + "Divided by 28, that gives a mean of at most 5.1785… or at least 5.2142…, which can't be 5.19."

  expect why_not(Summary { count: 4, scale: Scale { low: -3, high: 3 }, mean: printed("-0.1") })
    == "The total is a whole number, and the other figures make it at most -1 or at least 0. "
      + "Divided by 4, that gives a mean of at most -0.250 or at least 0.000, which can't be -0.1."
}

test "a spread is explained by its limits" {
  summary = Summary { ..ratings(18), mean: printed("3.44") }
  expect why_not(Summary { ..summary, spread: :sample_sd(printed("2.47")) })
    == "The sum of squares is a whole number, odd or even as the total is. So with the other figures, "
      + "the standard deviation is at most 2.4548… or at least 2.4786…, which can't be 2.47."

  expect why_not(Summary { ..summary, spread: :sample_variance(printed("0.1")) })
    == "Even with the values as close together as the other figures allow, "
      + "the variance is at least 0.261…, which can't be 0.1."

  expect why_not(Summary { ..ratings(10), range: 2, spread: :population_sd(printed("1.2")) })
    == "Even with the values as far apart as the other figures allow, "
      + "the standard deviation is at most 1.000, which can't be 1.2."
}

test "a spread that passes the test of odd or even isn't said to fail it" {
  // The total is 68, and 558 is an even sum of squares that gives this spread. It's the median and
  // the range that rule it out.
  summary = Summary {
    count: 12,
    scale: Scale { low: 0, high: 10 },
    mean: printed("5.67"),
    spread: :sample_sd(printed("3.96")),
    median: printed("4.0"),
    range: 8,
  }

  expect why_not(summary)
    == "Each total, with each place for the middle and the extremes, puts limits on the sum of "
      + "squares, which is also odd or even as the total is. Over all those cases, "
      + "the standard deviation is at most 3.9157… or at least 3.9848…, which can't be 3.96."
}

test "a median, a range and known values are explained" {
  expect why_not(Summary { ..ratings(5), median: printed("3.5") })
    == "The median of 5 values is a whole number, within the scale and the extremes. "
      + "So it's at most 3.0 or at least 4.0, and can't be 3.5."

  expect why_not(Summary { ..ratings(5), minimum: 3, range: 5 })
    == "With this count, scale and extremes, the range is at most 4."

  expect why_not(Summary { ..ratings(5), median: printed("4.0"), known: [5, 6, 7] })
    == "The known values and the median need more than 5 values: "
      + "3 at or below 4 and 3 above it."

  expect why_not(Summary { ..ratings(5), known: [9] })
    == "The value 9 isn't on the scale from 1 to 7."
}

test "a summary that contradicts itself is explained" {
  expect why_not(Summary { ..ratings(2), known: [1, 2, 3] })
    == "There are 3 known values, but the count is 2."

  expect why_not(Summary { ..ratings(5), maximum: 9 })
    == "The value 9 isn't on the scale from 1 to 7."

  expect why_not(Summary { ..ratings(5), minimum: 4, maximum: 3 })
    == "The minimum is above the maximum."

  expect why_not(Summary { ..ratings(1), spread: :sample_variance(printed("0")) })
    == "A sample's spread divides by the count minus 1, so one value has none."
}

test "each of several clashes is explained" {
  expect why_not(Summary { ..ratings(7), range: 0, known: [1, 1, 7] })
    == "The known values and the range need more than 7 values: "
      + "2 at or below 4 and 7 above it, or 7 at or below 4 and 1 above it."
}

fn five_points(count: fitdata.Count) -> Summary {
  Summary { count, scale: Scale { low: 1, high: 5 } }
}

test "a crowding is explained by the figures that were stated" {
  expect why_not(Summary { ..five_points(10), range: 1, known: [1, 5] })
    .starts_with("The known values and the range need more than 10 values: ")
}

test "a crowding names every figure that was stated" {
  summary = Summary {
    ..five_points(3),
    known: [2, 4],
    median: printed("2"),
    minimum: 1,
    maximum: 5,
    range: 4,
  }

  expect why_not(summary).starts_with(
    "The known values, the median, the minimum, the maximum and the range need more than 3 values: "
  )
}

test "a crowding isn't explained by values off the scale" {
  expect why_not(Summary { ..five_points(4), median: Figure("5", :exact), known: [1, 1] })
    == "The known values and the median need more than 4 values: 2 at or below 3 and 3 above it."
}

test "of many clashes, three are spelled out" {
  text = why_not(Summary {
    count: 2,
    scale: Scale { low: 1, high: 1_000 },
    median: Figure("400", :exact),
    range: 301,
  })

  expect text.size < 400 and text.count("at or below") == 3
  expect text.starts_with("The median and the range need more than 2 values")
}

test "a limit that was cut off isn't shown as if it were exact" {
  // 1, 4 and 7 have a variance of exactly 6, whose root is 2.449….
  summary = Summary { ..ratings(3), mean: Figure("4", :exact) }
  expect why_not(Summary { ..summary, spread: :population_sd(printed("9")) })
    .ends_with("the standard deviation is at most 2.44…, which can't be 9.")

  expect why_not(Summary { ..summary, spread: :population_variance(printed("9")) })
    .ends_with("the variance is at most 6.00, which can't be 9.")

  // The digits that are shown are all 0, so only the sign and the dots tell this from the figure.
  one_below = Summary { count: 1_000, scale: Scale { low: -1, high: 0 }, minimum: -1 }
  expect why_not(Summary { ..one_below, mean: Figure("0", :exact) })
    .ends_with("a mean of at most -0.00…, which can't be 0.")
}

fn three_items(count: fitdata.Count) -> Summary { Summary { ..ratings(count), items: 3 } }

test "a mean of several items is explained by totals, and limited in scores" {
  expect why_not(Summary { ..three_items(20), mean: printed("3.46") })
    == "The sum of all the totals is a whole number, and the other figures make it at most 207 or "
      + "at least 208. Divided by the 60 answers, that gives a mean of at most 3.4500 or at least "
      + "3.4666…, which can't be 3.46."
}

test "a median of several items isn't said to be a whole number or a half" {
  expect why_not(Summary { ..three_items(21), median: printed("3.50") })
    == "The median of 21 scores is a whole total divided by 3, within the scale and the extremes. "
      + "So it's at most 3.3333… or at least 3.6666…, and can't be 3.50."

  expect why_not(Summary { ..three_items(20), median: printed("3.4") })
    == "The median of 20 scores is the sum of two whole totals divided by 6, within the scale and "
      + "the extremes. So it's at most 3.333… or at least 3.500, and can't be 3.4."
}

test "a spread of several items is limited in scores" {
  expect why_not(Summary { ..five_points(50), items: 4, spread: :sample_sd(printed("2.10")) })
    == "Even with the scores as far apart as the other figures allow, "
      + "the standard deviation is at most 2.0203…, which can't be 2.10."

  expect why_not(Summary {
    ..three_items(5),
    mean: printed("3.33"),
    spread: :sample_sd(printed("0.73")),
  })
    == "The sum of the squared totals is a whole number, odd or even as the sum of the totals is. "
      + "So with the other figures, the standard deviation is at most 0.7071… or at least 0.7453…, "
      + "which can't be 0.73."
}

test "whole extremes of several items are limited in scores" {
  expect why_not(Summary { ..three_items(5), maximum: 9 })
    == "Each score is a whole total divided by 3, within the scale. "
      + "So the maximum is at most 7.00, and can't be 9."

  expect why_not(Summary { ..three_items(5), minimum: 3, range: 5 })
    == "Each score is a whole total divided by 3. "
      + "With this count, scale and extremes, the range is at most 4.00, which can't be 5."
}

test "a printed extreme is explained by the nearest scores" {
  expect why_not(Summary { ..three_items(2), printed_minimum: printed("1.40") })
    == "Each score is a whole total divided by 3, within the scale. "
      + "So the minimum is at most 1.3333… or at least 1.6666…, and can't be 1.40."

  expect why_not(Summary { ..ratings(2), printed_range: printed("2.5") })
    == "Each score is a whole number. With this count, scale and extremes, "
      + "the range is at most 2.000 or at least 3.000, which can't be 2.5."

  expect why_not(Summary { ..three_items(2), maximum: 6, printed_maximum: printed("6.67") })
    == "The maximum is given as exactly 6, which can't be printed as 6.67."
}

test "a total is called a total" {
  expect why_not(Summary { ..three_items(10), known: [2] })
    == "The known total 2 isn't possible. With 3 items from 1 to 7, totals go from 3 to 21."

  expect why_not(Summary { ..three_items(5), median: printed("4.33"), known: [14, 18, 21] })
    == "The known values and the median need more than 5 scores: "
      + "3 at or below a total of 13 (a score of 4.33…) and 3 above it."
}

fn fixed_point(units: Int, places: Int) -> Text {
  one = 10.pow(places)
  fraction = if places == 0 { "" } else { ".{(units.abs() % one).zero_pad(places)}" }
  "{if units < 0 { "-" } else { "" }}{units.abs() / one}{fraction}"
}

fn as_given(figure: Figure) -> Text { fixed_point(figure.units, figure.places) }

// A limit has two more places than the figure that it's compared with, and dots if that isn't all.
fn as_limit(exact: Exact, stated: Figure) -> Text {
  places = stated.places + 2
  units = exact.printed(places, :truncated)[0].abs()
  dots = if exact.printed(places, :exact).is_empty() { "…" } else { "" }
  "{if exact.top < 0 { "-" } else { "" }}{fixed_point(units, places)}{dots}"
}

fn exactly(whole: Int) -> Figure { Figure { units: whole, places: 0, rounding: :exact } }

fn limits(gap: Gap, show: fn(Int) -> Text) -> Text {
  match (gap.below, gap.above) {
    (some(below), some(above)) => "at most {show(Int(below))} or at least {show(Int(above))}"
    (some(below), none) => "at most {show(Int(below))}"
    (none, some(above)) => "at least {show(Int(above))}"
    (none, none) => panic("a reason has no limits")
  }
}

fn expect_spread_explained(text: Str, summary: Summary, gap: Gap) {
  count = summary.count
  spread = summary.spread else panic("it was blamed")
  (name, figure, divisor, is_root) = match spread {
    :sample_sd(figure) => ("standard deviation", figure, count - 1, true)
    :population_sd(figure) => ("standard deviation", figure, count, true)
    :sample_variance(figure) => ("variance", figure, count - 1, false)
    :population_variance(figure) => ("variance", figure, count, false)
  }

  bottom = count * divisor * summary.items.pow(2)
  shown = limits(gap, top => as_limit(Exact { top, bottom, is_root }, figure))
  expect text.ends_with("the {name} is {shown}, which can't be {as_given(figure)}.")
  expect text.contains("as far apart") == (gap.above is none)
  expect text.contains("as close together") == (gap.below is none)
}

// Reads the clashes back from the text, in the order that it gives them.
fn spelled_out(text: Str, items: Int) -> List<Clash> {
  words = text.words().list()
  var clashes = List<Clash>()
  for at in 0..words.size {
    [lower, "at", "or", "below", ..] = words[at..] else continue
    (threshold, upper) = match words[at + 4..] {
      [value, "and", many, "above", ..] if items == 1 => (value, many)
      ["a", "total", "of", total, "(a", "score", "of", score, "and", many, "above", ..]
          if items > 1 => {
        expect score == "{as_limit(Exact { top: number(total), bottom: items }, exactly(0))})"
        (total, many)
      }
      else => panic("a clash is worded some other way")
    }

    clashes.push(Clash {
      threshold: number(threshold),
      at_or_below: number(lower),
      above: number(upper),
    })
  }

  clashes
}

fn number(word: Str) -> Int { word.to_int() else panic("it isn't a number") }

fn expect_crowding_explained(text: Str, summary: Summary, clashes: [Clash]) {
  expect text.contains(
    "more than {summary.count} {if summary.items == 1 { "value" } else { "score" }}"
  )
  expect text.contains("known") == not summary.known.is_empty()
  expect text.contains("median") == (summary.median is not none)
  expect text.contains("minimum")
    == (either_form(summary.minimum, summary.printed_minimum) is not none)
  expect text.contains("maximum")
    == (either_form(summary.maximum, summary.printed_maximum) is not none)
  expect text.contains("range") == (either_form(summary.range, summary.printed_range) is not none)
  expect not text.contains("extreme") and text.size < 400

  given = spelled_out(text, summary.items)
  totals = model.totals_on(summary.scale, summary.items)
  expect given.size == min(clashes.size, 3) and Set.of(given).size == given.size
  expect given.all(clash => clashes.has(clash))
  expect given.all(clash => totals.low <= clash.threshold < totals.high)
  expect given.map(clash => clash.threshold)
    == clashes.map(clash => clash.threshold).sorted().first_items(3)

  expect text.contains(" {clashes.size} ways. For example: ") == (clashes.size > 3)
}

// Returns how a figure's limits are given, if it's `bottom` times smaller than the reason's
// numbers.
fn in_scores(gap: Gap, bottom: Int, stated: Figure?, joint: Str) -> Text {
  figure = stated else panic("it was blamed")
  "{limits(gap, top => as_limit(Exact { top, bottom }, figure))}, {joint} can't be {as_given(figure)}."
}

fn either_form(whole: Int?, figure: Figure?) -> Figure? {
  if whole is some(score) { exactly(score) } else { figure }
}

// Checks that each number in the explanation is the right one, next to the words that name it.
fn expect_explained(summary: Summary, refutation: Refutation) {
  text = refutation.explanation
  (count, items) = (summary.count, summary.items)
  match refutation.reason {
    :too_many_known =>
      expect text.contains(" {summary.known.size} known") and text.ends_with("count is {count}.")
    :off_scale(value) if items > 1 => {
      totals = model.totals_on(summary.scale, items)
      expect text.contains("total {value} ")
      expect text.contains("{items} items from {summary.scale.low} to {summary.scale.high},")
      expect text.ends_with("totals go from {totals.low} to {totals.high}.")
    }
    :off_scale(value) => {
      expect text.contains("value {value} ")
      expect text.ends_with("from {summary.scale.low} to {summary.scale.high}.")
    }
    :minimum(gap) => expect text.ends_with(
      "minimum is {in_scores(gap, items, either_form(summary.minimum, summary.printed_minimum), "and")}"
    )
    :maximum(gap) => expect text.ends_with(
      "maximum is {in_scores(gap, items, either_form(summary.maximum, summary.printed_maximum), "and")}"
    )
    :forms_disagree(extreme) => {
      (some(whole), some(figure)) = model.forms_of(summary, extreme) else panic("it has both")
      expect text.starts_with("The {extreme.name} is given as exactly {whole},")
      expect text.ends_with(" {as_given(figure)}.")
    }
    :minimum_above_maximum | :sample_of_one => {}  // These always read the same.
    :range(gap) if items > 1 or summary.range is none => expect text.ends_with(
      "range is {in_scores(gap, items, either_form(summary.range, summary.printed_range), "which")}"
    )
    :range(gap) => expect text.ends_with("range is {limits(gap, range => "{range}")}.")
    :median(gap) if items > 1 => {
      expect text.contains("median of {count} score") and not text.contains("whole number")
      expect text.contains("divided by {if count % 2 == 0 { 2 * items } else { items }},")
      expect text.ends_with("it's {in_scores(gap, 2 * items, summary.median, "and")}")
    }
    :median(gap) => {
      median = summary.median else panic("it was blamed")
      shown = limits(gap, twice => fixed_point(5 * twice, 1))
      expect text.contains("median of {count} value")
      expect text.contains("or a half") == (count % 2 == 0)
      expect text.ends_with("it's {shown}, and can't be {as_given(median)}.")
    }
    :crowded(clashes) => expect_crowding_explained(text, summary, clashes)
    :mean(gap) => {
      divisor = if items == 1 { "{count}" } else { "the {count * items} answers" }
      expect text.contains("make it {limits(gap, total => "{total}")}. Divided by {divisor},")
      expect text.ends_with("a mean of {in_scores(gap, count * items, summary.mean, "which")}")
    }
    :spread(gap) => expect_spread_explained(text, summary, gap)
  }
}

test "an explanation gives its reason's numbers, each in its own place" (seed: Int) {
  var rng = random.new(seed)
  scoring = each(drawing.Scoring.all)
  for _ in 0..50 {
    summary = drawing.small_summary(scoring, edit rng)
    if refute(summary) is some(refutation) { expect_explained(summary, refutation) }
  }
}

test "an explanation gives its reason's numbers for more values on a wider scale" (seed: Int) {
  var rng = random.new(seed)
  scale = Scale { low: -40, high: 60 }
  count = rng.between(2, 50)
  truth = drawing.true_summary(count, scale, edit rng)
  other = drawing.true_summary(count, scale, edit rng)
  summary = each(
    Summary { ..truth, mean: other.mean },
    Summary { ..truth, spread: other.spread },
    Summary { ..truth, median: other.median, range: other.range },
  )

  if refute(summary) is some(refutation) { expect_explained(summary, refutation) }
}

test "any crowding is explained by the stated figures, and its first clashes" (seed: Int) {
  var rng = random.new(seed), crowded = 0
  scale = Scale { low: -2, high: each(2, 98, 2_000) }
  while crowded < 5 {
    count = rng.between(1, 12)
    values = drawing.draw(count, scale, edit rng).sorted()
    other = drawing.true_summary(count, scale, edit rng)
    var summary = Summary { ..drawing.describe(values, scale, edit rng), mean: none, spread: none }
    if rng.chance(0.5) { summary.median = other.median }
    if rng.chance(0.5) { summary.range = rng.between(0, scale.high - scale.low) }
    if rng.chance(0.5) { summary.known = other.known }

    refutation = refute(summary) else continue
    expect_explained(summary, refutation)
    if refutation.reason is :crowded(_) { crowded += 1 }
  }
}

// Returns true if some whole total and sum of squares, both odd or both even, give the mean and a
// spread between the limits. A reader would check the argument this way.
fn parity_leaves_room(summary: Summary, below: Int, above: Int) -> Bool {
  count = summary.count
  answers = count * summary.items
  for total in answers * summary.scale.low..=answers * summary.scale.high {
    if summary.mean is some(mean) and not Exact { top: total, bottom: answers }.rounds_to(mean) {
      continue
    }

    for scatter in below + 1..above {
      if (scatter + total * total - count * total) % (2 * count) == 0 { return true }
    }
  }

  false
}

test "when odd or even is the whole argument, it gives the limits by itself" (seed: Int) {
  var rng = random.new(seed)
  (scale, items) = each((Scale { low: -2, high: 8 }, 1), (Scale { low: -1, high: 2 }, 3))
  for _ in 0..100 {
    count = rng.between(2, 12)
    truth = drawing.true_summary(count, scale, edit rng, fitdata.Items(items))
    other = drawing.true_summary(count, scale, edit rng, fitdata.Items(items))
    summary = Summary { ..truth, spread: other.spread }
    refutation = refute(summary) else continue
    :spread(Gap { below: some(below), above: some(above) }) = refutation.reason else continue
    if not refutation.explanation.contains("limits on the sum of") {
      expect not parity_leaves_room(summary, Int(below), Int(above))
    }
  }
}

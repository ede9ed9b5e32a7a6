// Checks the warning for a figure with so many digits that a program may have got the last wrong.

import fitdata { Count, Figure, Scale, Summary, Value, fit, refute }
import random { Rng }
import ./drawing
import ./outcomes { refutation_of }
import ./samples { printed, ratings }

const warning = " A program's last digits can be wrong, so try this figure with fewer."

fn nine_ratings(mean: Str) -> Summary { Summary { ..ratings(9), mean: printed(mean) } }

test "a pasted mean is still impossible, and its explanation ends with the warning" {
  expect refutation_of(nine_ratings("3.6666666666666665")).explanation
    == "The total is a whole number, and the other figures make it at most 32 or at least 33. "
      + "Divided by 9, that gives a mean of at most 3.555555555555555555… or at least "
      + "3.666666666666666666…, which can't be 3.6666666666666665.{warning}"
}

test "the warning starts at 15 digits" {
  (mean, ending) = each(("3.66666666666668", warning), ("3.6666666666668", ""))
  refutation = refutation_of(nine_ratings(mean))
  expect refutation.reason is :mean(_) and refutation.explanation.ends_with("be {mean}.{ending}")
  expect fit(nine_ratings("3.66666666666667")) is :found(_)
}

test "zeros at a figure's end count as digits, and those at its start don't" {
  (mean, ending) = each(
    ("3.60000000000000", warning),
    ("0.00123456789012345", warning),
    ("0.0012345678901234", ""),
  )

  refutation = refutation_of(Summary { ..nine_ratings(mean), scale: Scale { low: 0, high: 7 } })
  expect refutation.reason is :mean(_) and refutation.explanation.ends_with("be {mean}.{ending}")
}

test "only the blamed figure's digits count" {
  (mean, sd, ending) =
    each(("3.67", "1.5811388300841898", warning), ("3.66666666666667", "5.00", ""))
  refutation = refutation_of(Summary { ..nine_ratings(mean), spread: :sample_sd(printed(sd)) })
  expect refutation.reason is :spread(_) and refutation.explanation.ends_with("be {sd}.{ending}")
}

test "the warning follows the one about a loose limit" {
  summary = Summary {
    count: 50,
    scale: Scale { low: 0, high: 1_000_000 },
    range: 1_000,
    spread: :sample_sd(printed("40000.0000000001")),
  }

  expect refutation_of(summary).explanation.ends_with(" The real limit may be tighter.{warning}")
}

test "a whole range is a figure too, even at the ends of its type" {
  range = each(100_000_000_000_000, Int.max_value(), Int.min_value())
  expect refutation_of(Summary { ..nine_ratings("4"), range }).explanation.ends_with(warning)
}

test "a crowding, a minimum above the maximum and a sample of one get no warning" {
  (three, four) = (printed("3.00000000000000"), printed("4.00000000000000"))
  crowded = refutation_of(Summary { ..ratings(5), median: four, known: [5, 6, 7] })
  crossed = refutation_of(Summary { ..ratings(5), printed_minimum: four, printed_maximum: three })
  alone = refutation_of(Summary { ..ratings(1), spread: :sample_sd(printed("1.5811388300841898")) })

  expect crowded.reason is :crowded(_)
  expect crossed.reason == :minimum_above_maximum
  expect alone.reason == :sample_of_one
  expect not [crowded, crossed, alone].any(refutation => refutation.explanation.contains(warning))
}

fn with_both_maximums(whole: Value, figure: Str) -> Summary {
  Summary { ..ratings(2), items: 3, maximum: whole, printed_maximum: printed(figure) }
}

test "if an extreme's two forms disagree, the printed one's digits count" {
  refutation = refutation_of(with_both_maximums(6, "6.66666666666667"))
  expect refutation.reason == :forms_disagree(:maximum)
  expect refutation.explanation.ends_with(warning)
}

test "if they agree, the whole one is blamed" {
  refutation = refutation_of(with_both_maximums(8, "8.00000000000000"))
  expect refutation.reason is :maximum(_)
  expect refutation.explanation.ends_with("So the maximum is at most 7.00, and can't be 8.")
}

test "a true summary that's pasted in full is never refused without the warning" (seed: Int) {
  var rng = random.new(seed)
  scale = Scale { low: 1, high: 7 }
  values = drawing.draw(rng.between(10, 60), scale, edit rng).map(value => F64(value))
  count = F64(values.size)
  mean = values.sum() / count
  sd = (values.sum(value => (value - mean).powi(2)) / (count - 1.0)).sqrt()
  summary = Summary {
    count: Count(values.size),
    scale,
    mean: printed("{mean}"),
    spread: :sample_sd(printed("{sd}")),
  }

  if refute(summary) is some(refutation) { expect refutation.explanation.ends_with(warning) }
}

// Gives a figure about 15 digits, and may put a slip in the last.
fn lengthen(edit figure: Figure, edit rng: Rng) {
  more = rng.between(12, 15)
  figure.units = figure.units * 10.pow(more) + rng.between(-1, 1)
  figure.places += more
}

fn with_long_figures(take summary: Summary, edit rng: Rng) -> Summary {
  if edit summary.mean is some(figure) and rng.chance(0.4) { lengthen(edit figure, edit rng) }
  if edit summary.median is some(figure) and rng.chance(0.4) { lengthen(edit figure, edit rng) }
  if edit summary.printed_minimum is some(figure) and rng.chance(0.4) {
    lengthen(edit figure, edit rng)
  }

  if edit summary.printed_maximum is some(figure) and rng.chance(0.4) {
    lengthen(edit figure, edit rng)
  }

  if edit summary.printed_range is some(figure) and rng.chance(0.4) {
    lengthen(edit figure, edit rng)
  }

  if edit summary.spread is some(spread) and rng.chance(0.4) {
    match edit spread {
      :sample_sd(figure) | :population_sd(figure) => lengthen(edit figure, edit rng)
      :sample_variance(figure) | :population_variance(figure) => lengthen(edit figure, edit rng)
    }
  }

  summary
}

// Counts the digits of the figure that an explanation says can't be, as its reader would.
fn digits_of_blamed(explanation: Str) -> Int {
  rest = explanation.replace("printed as ", "")
  figure = rest.cut_text("can't be ").1?.words().first() else return 0
  digits = figure.bytes.filter(byte => byte.is_digit())
  digits.size - (digits.find_where(digit => digit != '0') else digits.size)
}

test "any explanation has the warning just when the figure that it blames is long" (seed: Int) {
  var rng = random.new(seed)
  scoring = each(drawing.Scoring.all)
  for _ in 0..50 {
    refutation =
      refute(with_long_figures(drawing.small_summary(scoring, edit rng), edit rng)) else continue
    text = refutation.explanation
    expect text.ends_with(warning) == (digits_of_blamed(text) >= 15)
  }
}

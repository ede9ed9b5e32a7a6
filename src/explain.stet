// Puts a reason into a sentence or two.

import ./digits { approximate }
import ./figure { Figure }
import ./ladder { Gap }
import ./layout { Clash }
import ./reason { Reason }
import ./summary { Extreme, Spread, Summary }
import ./wording { SeveralItems, SingleRatings, Wording, limits, limits_on }

// The reason has to be one that was found for this summary. `may_be_loose` says that it has a
// one-sided limit on the spread, which no dataset is known to reach.
pub fn explain(summary: Summary, reason: Reason, may_be_loose: Bool) -> Text {
  if summary.items == 1 {
    explain_in(SingleRatings { summary }, summary, reason, may_be_loose)
  } else {
    explain_in(SeveralItems { summary }, summary, reason, may_be_loose)
  }
}

fn explain_in(wording: any Wording, summary: Summary, reason: Reason, may_be_loose: Bool) -> Text {
  match reason {
    :too_many_known =>
      "There are {summary.known.size} known values, but the count is {summary.count}."
    :off_scale(value) => wording.explain_off_scale(value)
    :minimum_above_maximum => "The minimum is above the maximum."
    :sample_of_one => "A sample's spread divides by the count minus 1, so one value has none."
    :crowded(clashes) => explain_crowding(wording, summary, clashes)

    // Each of the others rests on one figure's digits.
    :minimum(gap) => blame(summary.figure_for(:minimum), minimum => {
      explain_end(wording, summary, :minimum, gap, minimum)
    })
    :maximum(gap) => blame(summary.figure_for(:maximum), maximum => {
      explain_end(wording, summary, :maximum, gap, maximum)
    })
    :forms_disagree(extreme) => {
      (whole, printed) = summary.forms_of(extreme)
      blame(printed, figure => explain_forms(extreme, stated(whole), figure))
    }
    :range(gap) => blame(summary.figure_for(:range), range => wording.explain_range(gap, range))
    :median(gap) => blame(summary.median, median => explain_median(wording, summary, gap, median))
    :mean(gap) => blame(summary.mean, mean => explain_mean(wording, summary, gap, mean))
    :spread(gap) => {
      spread = stated(summary.spread)
      blame(spread.figure(), _ => explain_spread(wording, summary, gap, spread, may_be_loose))
    }
  }
}

fn stated<T: Copy>(field: T?) -> T { field else panic("only a stated figure is blamed") }

// From this many digits on, not counting leading zeros, a float's error can show in a figure.
const doubtful_digits = 15

// Says why a figure can't be, and adds a warning if a program may have got its last digits wrong.
fn blame(field: Figure?, why_not: fn(Figure) -> Text) -> Text {
  figure = stated(field)
  text = why_not(figure)
  if i128(figure.units).abs() < 10.pow(doubtful_digits - 1) { return text }
  "{text} A program's last digits can be wrong, so try this figure with fewer."
}

fn explain_end(
  wording: any Wording,
  summary: Summary,
  end: Extreme,
  gap: Gap,
  figure: Figure,
) -> Text {
  "Each score is {wording.kind_of_score()}, within the scale. "
    + "So the {end.name} is {limits_on(figure, gap, summary.items)}, and can't be {figure}."
}

fn explain_forms(extreme: Extreme, whole: Int, printed: Figure) -> Text {
  "The {extreme.name} is given as exactly {whole}, which can't be printed as {printed}."
}

fn explain_median(wording: any Wording, summary: Summary, gap: Gap, median: Figure) -> Text {
  kind = if summary.count % 2 == 1 {
    wording.kind_of_score()
  } else {
    wording.kind_of_even_median()
  }

  "The median of {summary.count.with_noun(wording.noun())} is {kind}, "
    + "within the scale and the extremes. "
    + "So it's {wording.median_limits(gap, median)}, and can't be {median}."
}

const clashes_to_spell_out = 3

fn explain_crowding(wording: any Wording, summary: Summary, clashes: [Clash]) -> Text {
  in_order = clashes.sorted_by(clash => clash.threshold)
  cases = in_order.first_items(clashes_to_spell_out).map(clash => {
    threshold = wording.threshold(clash.threshold)
    "{clash.at_or_below} at or below {threshold} and {clash.above} above it"
  })

  var text =
    "The {stated_positions(summary)} need more than {summary.count.with_noun(wording.noun())}"
  if clashes.size > cases.size { text.add(", in one of {clashes.size} ways. For example") }
  "{text}: {cases.join(", or ")}."
}

// Lists the figures that can be part of a crowding, as in "median, the minimum and the range".
fn stated_positions(summary: Summary) -> Text {
  var names = List<Text>()
  if not summary.known.is_empty() { names.push("known values") }
  if summary.median is not none { names.push("median") }
  for extreme in Extreme.all {
    if summary.figure_for(extreme) is not none { names.push(extreme.name) }
  }

  last = names.pop() else panic("only stated figures can clash")
  if names.is_empty() { last } else { "{names.join(", the ")} and the {last}" }
}

fn explain_mean(wording: any Wording, summary: Summary, gap: Gap, mean: Figure) -> Text {
  answers = summary.count * summary.items
  totals = limits(gap, total => "{total}")
  "{wording.sum_for_mean()} is a whole number, and the other figures make it {totals}. "
    + "Divided by {wording.divisor_for_mean(answers)}, "
    + "that gives a mean of {limits_on(mean, gap, answers)}, which can't be {mean}."
}

fn explain_spread(
  wording: any Wording,
  summary: Summary,
  gap: Gap,
  spread: Spread,
  may_be_loose: Bool,
) -> Text {
  name = if spread.is_sd() { "standard deviation" } else { "variance" }
  denominator = spread.denominator(summary.count, summary.items)
  spreads = limits(gap, scatter => {
    approximate(scatter, denominator, spread.figure().places, spread.is_sd())
  })

  (noun, squares, sum) = (wording.noun(), wording.squares(), wording.sum_for_spread())
  cause = match (gap.below, gap.above) {
    (some(_), none) => "Even with the {noun}s as far apart as the other figures allow"
    (none, some(_)) => "Even with the {noun}s as close together as the other figures allow"
    (some(below), some(above)) if is_one_step_of_parity(summary, above - below) =>
      "The sum of {squares} is a whole number, odd or even as the {sum} is. "
        + "So with the other figures"
    else =>
      "Each {sum}, with each place for the middle and the extremes, puts limits on the sum of "
        + "{squares}, which is also odd or even as the {sum} is. Over all those cases"
  }

  caveat = if may_be_loose { " The real limit may be tighter." } else { "" }
  "{cause}, the {name} is {spreads}, which can't be {spread.figure()}.{caveat}"
}

// If the mean settles the total, the sum of squares goes up by twos, and the scatter by twice the
// count. A wider gap, or one that several totals leave, takes more than that to explain.
fn is_one_step_of_parity(summary: Summary, gap_width: i128) -> Bool {
  mean = summary.mean else return false
  mean.numerators(summary.count * summary.items).width() == 0 and gap_width == 2 * summary.count
}

// Puts a reason into a sentence or two.

import decimal
import ./digits { approximate }
import ./figure { Figure }
import ./ladder { Gap }
import ./layout { Clash }
import ./reason { Reason }
import ./summary { Extreme, Spread, Summary }

// The reason has to be one that was found for this summary. `may_be_loose` says that it has a
// one-sided limit on the spread, which no dataset is known to reach.
pub fn explain(summary: Summary, reason: Reason, may_be_loose: Bool) -> Text {
  match reason {
    :too_many_known =>
      "There are {summary.known.size} known values, but the count is {summary.count}."
    :off_scale(value) => explain_off_scale(summary, value)
    :minimum_above_maximum => "The minimum is above the maximum."
    :sample_of_one => "A sample's spread divides by the count minus 1, so one value has none."
    :crowded(clashes) => explain_crowding(summary, clashes)

    // Each of the others rests on one figure's digits.
    :minimum(gap) =>
      blame(summary.figure_for(:minimum), minimum => explain_end(summary, :minimum, gap, minimum))
    :maximum(gap) =>
      blame(summary.figure_for(:maximum), maximum => explain_end(summary, :maximum, gap, maximum))
    :forms_disagree(extreme) => {
      (whole, printed) = summary.forms_of(extreme)
      blame(printed, figure => explain_forms(extreme, stated(whole), figure))
    }
    :range(gap) => blame(summary.figure_for(:range), range => explain_range(summary, gap, range))
    :median(gap) => blame(summary.median, median => explain_median(summary, gap, median))
    :mean(gap) => blame(summary.mean, mean => explain_mean(summary, gap, mean))
    :spread(gap) => {
      spread = stated(summary.spread)
      blame(spread.figure(), _ => explain_spread(summary, gap, spread, may_be_loose))
    }
  }
}

fn stated<T: Copy>(field: T?) -> T { field else panic("only a stated figure is blamed") }

// From this many digits on, not counting leading zeros, a float's error can show in a figure.
const doubtful_digits = 15

// Says why a figure can't be, and adds a warning if a program may have got its last digits wrong.
fn blame(field: Figure?, why_not: fn(Figure) -> Text) -> Text {
  figure = stated(field)
  text = why_not(figure)
  if i128(figure.units).abs() < 10.pow(doubtful_digits - 1) { return text }
  "{text} A program's last digits can be wrong, so try this figure with fewer."
}

fn explain_off_scale(summary: Summary, value: Int) -> Text {
  ends = "from {summary.scale.low} to {summary.scale.high}"
  if summary.items == 1 { return "The value {value} isn't on the scale {ends}." }

  totals = summary.possible_totals()
  "The known total {value} isn't possible. "
    + "With {summary.items} items {ends}, totals go from {totals.low} to {totals.high}."
}

fn explain_end(summary: Summary, end: Extreme, gap: Gap, figure: Figure) -> Text {
  limits = sides(gap, total => approximate(total, summary.items, figure.places))
  "Each score is {kind_of_score(summary)}, within the scale. "
    + "So the {end.name} is {limits}, and can't be {figure}."
}

fn explain_forms(extreme: Extreme, whole: Int, printed: Figure) -> Text {
  "The {extreme.name} is given as exactly {whole}, which can't be printed as {printed}."
}

fn kind_of_score(summary: Summary) -> Text {
  if summary.items == 1 { "a whole number" } else { "a whole total divided by {summary.items}" }
}

fn explain_range(summary: Summary, gap: Gap, range: Figure) -> Text {
  given = "With this count, scale and extremes, the range is"
  if summary.items == 1 and summary.range is not none {
    return "{given} {sides(gap, distance => "{distance}")}."
  }

  limits = sides(gap, distance => approximate(distance, summary.items, range.places))
  "Each score is {kind_of_score(summary)}. {given} {limits}, which can't be {range}."
}

fn explain_median(summary: Summary, gap: Gap, median: Figure) -> Text {
  items = summary.items
  kind = if summary.count % 2 == 1 {
    kind_of_score(summary)
  } else if items == 1 {
    "a whole number or a half"
  } else {
    "the sum of two whole totals divided by {2 * items}"
  }

  limits = sides(gap, twice => {
    if items == 1 {
      decimal.text(5 * twice, 1)
    } else {
      approximate(twice, 2 * items, median.places)
    }
  })

  "The median of {summary.count.with_noun(noun(summary))} is {kind}, "
    + "within the scale and the extremes. So it's {limits}, and can't be {median}."
}

// Returns the word for what the figures are of.
fn noun(summary: Summary) -> Str {
  if summary.items == 1 { "value" } else { "score" }
}

const clashes_to_spell_out = 3

fn explain_crowding(summary: Summary, clashes: [Clash]) -> Text {
  in_order = clashes.sorted_by(clash => clash.threshold)
  cases = in_order.first_items(clashes_to_spell_out).map(clash => {
    "{clash.at_or_below} at or below {threshold(summary, clash)} and {clash.above} above it"
  })

  var text =
    "The {stated_positions(summary)} need more than {summary.count.with_noun(noun(summary))}"
  if clashes.size > cases.size { text.add(", in one of {clashes.size} ways. For example") }
  "{text}: {cases.join(", or ")}."
}

fn threshold(summary: Summary, clash: Clash) -> Text {
  total = clash.threshold
  if summary.items == 1 { return "{total}" }
  "a total of {total} (a score of {approximate(total, summary.items, 0)})"
}

// Lists the figures that can be part of a crowding, as in "median, the minimum and the range".
fn stated_positions(summary: Summary) -> Text {
  var names = List<Text>()
  if not summary.known.is_empty() { names.push("known values") }
  if summary.median is not none { names.push("median") }
  for extreme in Extreme.all {
    if summary.figure_for(extreme) is not none { names.push(extreme.name) }
  }

  last = names.pop() else panic("only stated figures can clash")
  if names.is_empty() { last } else { "{names.join(", the ")} and the {last}" }
}

fn explain_mean(summary: Summary, gap: Gap, mean: Figure) -> Text {
  totals = sides(gap, total => "{total}")
  answers = summary.count * summary.items
  means = sides(gap, total => approximate(total, answers, mean.places))
  sum = if summary.items == 1 { "The total" } else { "The sum of all the totals" }
  divisor = if summary.items == 1 { "{answers}" } else { "the {answers} answers" }
  "{sum} is a whole number, and the other figures make it {totals}. "
    + "Divided by {divisor}, that gives a mean of {means}, which can't be {mean}."
}

fn explain_spread(summary: Summary, gap: Gap, spread: Spread, may_be_loose: Bool) -> Text {
  name = if spread.is_sd() { "standard deviation" } else { "variance" }
  denominator = spread.denominator(summary.count, summary.items)
  limits =
    sides(gap, scatter => approximate(scatter, denominator, spread.figure().places, spread.is_sd()))
  (squares, sum) = if summary.items == 1 {
    ("squares", "total")
  } else {
    ("the squared totals", "sum of the totals")
  }

  cause = match (gap.below, gap.above) {
    (some(_), none) => "Even with the {noun(summary)}s as far apart as the other figures allow"
    (none, some(_)) => "Even with the {noun(summary)}s as close together as the other figures allow"
    (some(below), some(above)) if is_one_step_of_parity(summary, above - below) =>
      "The sum of {squares} is a whole number, odd or even as the {sum} is. "
        + "So with the other figures"
    else =>
      "Each {sum}, with each place for the middle and the extremes, puts limits on the sum of "
        + "{squares}, which is also odd or even as the {sum} is. Over all those cases"
  }

  caveat = if may_be_loose { " The real limit may be tighter." } else { "" }
  "{cause}, the {name} is {limits}, which can't be {spread.figure()}.{caveat}"
}

// If the mean settles the total, the sum of squares goes up by twos, and the scatter by twice the
// count. A wider gap, or one that several totals leave, takes more than that to explain.
fn is_one_step_of_parity(summary: Summary, gap_width: i128) -> Bool {
  mean = summary.mean else return false
  mean.numerators(summary.count * summary.items).width() == 0 and gap_width == 2 * summary.count
}

fn sides(gap: Gap, show: fn(i128) -> Text) -> Text {
  var parts = List<Text>()
  if gap.below is some(below) { parts.push("at most {show(below)}") }
  if gap.above is some(above) { parts.push("at least {show(above)}") }
  parts.join(" or ")
}

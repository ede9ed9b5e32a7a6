// The parts of an explanation that read one way for single ratings, and another for scores of
// several items.

import decimal
import ./digits { approximate }
import ./figure { Figure }
import ./ladder { Gap }
import ./summary { Summary }

pub trait Wording {
  noun(self) -> Text  // What the figures are of.
  kind_of_score(self) -> Text
  kind_of_even_median(self) -> Text
  sum_for_mean(self) -> Text
  divisor_for_mean(self, answers: Int) -> Text
  sum_for_spread(self) -> Text
  squares(self) -> Text
  threshold(self, value: i128) -> Text  // Where a clash divides the values.
  median_limits(self, middle_sums: Gap, median: Figure) -> Text

  // These two are whole explanations.
  explain_off_scale(self, value: Int) -> Text
  explain_range(self, distances: Gap, range: Figure) -> Text
}

// With one item, a person's total is their score, so both are just called a value.
pub data SingleRatings { summary: read Summary }

pub SingleRatings is Wording {
  fn noun(self) -> Text { "value" }
  fn kind_of_score(self) -> Text { "a whole number" }
  fn kind_of_even_median(self) -> Text { "a whole number or a half" }
  fn sum_for_mean(self) -> Text { "The total" }
  fn divisor_for_mean(self, answers: Int) -> Text { "{answers}" }
  fn sum_for_spread(self) -> Text { "total" }
  fn squares(self) -> Text { "squares" }
  fn threshold(self, value: i128) -> Text { "{value}" }

  // The median is a whole number or a half, so one place shows any limit exactly.
  fn median_limits(self, middle_sums: Gap, _median: Figure) -> Text {
    limits(middle_sums, twice => decimal.text(5 * twice, 1))
  }

  fn explain_off_scale(self, value: Int) -> Text {
    "The value {value} isn't on the scale from {@summary.scale.low} to {@summary.scale.high}."
  }

  fn explain_range(self, distances: Gap, range: Figure) -> Text {
    // A whole range is only wrong by being too large or too small, and whole limits show that. A
    // printed one can also fall between two whole numbers.
    if @summary.range is not none {
      return "{range_is} {limits(distances, distance => "{distance}")}."
    }

    "Each score is {@kind_of_score()}. "
      + "{range_is} {limits_on(range, distances, 1)}, which can't be {range}."
  }
}

// With several, the figures are of scores and a reason's numbers are totals, so the words say which
// is meant.
pub data SeveralItems { summary: read Summary }

pub SeveralItems is Wording {
  fn noun(self) -> Text { "score" }
  fn kind_of_score(self) -> Text { "a whole total divided by {@summary.items}" }

  fn kind_of_even_median(self) -> Text {
    "the sum of two whole totals divided by {2 * @summary.items}"
  }

  fn sum_for_mean(self) -> Text { "The sum of all the totals" }
  fn divisor_for_mean(self, answers: Int) -> Text { "the {answers} answers" }
  fn sum_for_spread(self) -> Text { "sum of the totals" }
  fn squares(self) -> Text { "the squared totals" }

  fn threshold(self, value: i128) -> Text {
    "a total of {value} (a score of {approximate(value, @summary.items, 0)})"
  }

  fn median_limits(self, middle_sums: Gap, median: Figure) -> Text {
    limits_on(median, middle_sums, 2 * @summary.items)
  }

  fn explain_off_scale(self, value: Int) -> Text {
    (scale, values) = (@summary.scale, @summary.possible_values())
    "The known total {value} isn't possible. With {@summary.items} items from {scale.low} to "
      + "{scale.high}, totals go from {values.low} to {values.high}."
  }

  fn explain_range(self, distances: Gap, range: Figure) -> Text {
    "Each score is {@kind_of_score()}. "
      + "{range_is} {limits_on(range, distances, @summary.items)}, which can't be {range}."
  }
}

const range_is = "With this count, scale and extremes, the range is"

// Gives a gap's sides, as in "at most 69 or at least 70".
pub fn limits(gap: Gap, show: fn(i128) -> Text) -> Text {
  var parts = List<Text>()
  if gap.below is some(below) { parts.push("at most {show(below)}") }
  if gap.above is some(above) { parts.push("at least {show(above)}") }
  parts.join(" or ")
}

// Does the same for a figure that's the gap's numbers divided by `denominator`.
pub fn limits_on(figure: Figure, gap: Gap, denominator: i128) -> Text {
  limits(gap, numerator => approximate(numerator, denominator, figure.places))
}

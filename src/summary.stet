// What a caller knows about a dataset.
//
// What's written for callers speaks of a person's total, which is the sum of their answers. In the
// package's own names that's a *value*, and a *total* is always the sum of a dataset's values.

import ./figure { Figure }
import ./span { Span }

// These limits keep the count times a sum of squares within 128 bits.
pub type Count = Int where 1 <= it <= 1_000_000_000
pub type Value = Int where -1_000_000_000 <= it <= 1_000_000_000

// How many answers each person's score is the mean of.
pub type Items = Int where 1 <= it <= 1_000

// The answers that are allowed, including both ends. Neither end has to occur.
pub data Scale { low: Value, high: Value } where low <= high

// Returns true if every total of this many answers is within a billion of 0, as a summary's must
// be.
pub fn Scale.can_total(self, items: Items) -> Bool {
  -1_000_000_000 <= items * @low and items * @high <= 1_000_000_000
}

// A sample's variance divides by one less than the count, and a population's by the count.
pub type Spread =
  | sample_sd(Figure)
  | population_sd(Figure)
  | sample_variance(Figure)
  | population_variance(Figure)

// A dataset has one value for each person, which is the total of their answers. The statistics are
// of the scores, which are those totals divided by `items`. One that's left out can be anything.
pub data Summary {
  count: Count,
  scale: Scale,
  items: Items = 1,
  mean: Figure? = none,
  spread: Spread? = none,
  median: Figure? = none,  // With an even count, it's halfway between the two middle values.
  minimum: Value? = none,
  maximum: Value? = none,
  range: Int? = none,  // The maximum minus the minimum.
  printed_minimum: Figure? = none,
  printed_maximum: Figure? = none,
  printed_range: Figure? = none,  // It's worked out from the exact scores, and then rounded.
  known: List<Value> = [],        // Totals. One that's listed twice occurs at least twice.
} where scale.can_total(items)

// Returns the values that a person's answers can add up to.
internal fn Summary.possible_values(self) -> Span {
  Span { low: @items * @scale.low, high: @items * @scale.high }
}

pub type Extreme = minimum | maximum | range

// Returns an extreme as a whole score, and as a printed figure. If it has both, both have to hold.
internal fn Summary.forms_of(self, extreme: Extreme) -> (Int?, Figure?) {
  match extreme {
    :minimum => (@minimum, @printed_minimum)
    :maximum => (@maximum, @printed_maximum)
    :range => (@range, @printed_range)
  }
}

// Returns the more exact of those forms, as a figure.
internal fn Summary.figure_for(self, extreme: Extreme) -> Figure? {
  (whole, printed) = @forms_of(extreme)
  if whole is some(units) { Figure { units, places: 0, rounding: :exact } } else { printed }
}

internal fn Summary.has_range(self) -> Bool { @range is not none or @printed_range is not none }

internal fn Spread.figure(self) -> Figure {
  match self {
    :sample_sd(figure) | :population_sd(figure) => figure
    :sample_variance(figure) | :population_variance(figure) => figure
  }
}

internal fn Spread.is_sd(self) -> Bool { self is :sample_sd(_) | :population_sd(_) }

// Returns what a dataset's scatter (see Target) is divided by to give the variance of its scores.
// That's 0 for a sample of one, which has no variance.
internal fn Spread.denominator(self, count: Count, items: Items) -> i128 {
  divisor = if self is :sample_sd(_) | :sample_variance(_) { count - 1 } else { count }
  i128(count) * divisor * (items * items)
}

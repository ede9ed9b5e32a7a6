// What a caller knows about a dataset.

import ./figure { Figure }

// These limits keep the count times a sum of squares within 128 bits.
pub type Count = Int where 1 <= it <= 1_000_000_000
pub type Value = Int where -1_000_000_000 <= it <= 1_000_000_000

// The values that are allowed, including both ends. Neither end has to occur.
pub data Scale { low: Value, high: Value } where low <= high

// A sample's variance divides by one less than the count, and a population's by the count.
pub type Spread =
  | sample_sd(Figure)
  | population_sd(Figure)
  | sample_variance(Figure)
  | population_variance(Figure)

// A statistic that's left out can be anything.
pub data Summary {
  count: Count,
  scale: Scale,
  mean: Figure? = none,
  spread: Spread? = none,
  median: Figure? = none,  // With an even count, it's halfway between the two middle values.
  minimum: Value? = none,
  maximum: Value? = none,
  range: Int? = none,       // The maximum minus the minimum.
  known: List<Value> = [],  // A value that's listed twice occurs at least twice.
}

internal fn Spread.figure(self) -> Figure {
  match self {
    :sample_sd(figure) | :population_sd(figure) => figure
    :sample_variance(figure) | :population_variance(figure) => figure
  }
}

internal fn Spread.is_sd(self) -> Bool { self is :sample_sd(_) | :population_sd(_) }

// Returns what a dataset's scatter (see Target) is divided by to give its variance. That's 0 for a
// sample of one, which has no variance.
internal fn Spread.denominator(self, count: Count) -> Int {
  if self is :sample_sd(_) | :sample_variance(_) { count * (count - 1) } else { count * count }
}

// What a caller asks of a search.

import ./summary { Count }

pub type Positive = Int where it >= 1

pub data Options {
  // How many datasets to return, counting the existing ones.
  wanted: Positive = 10,

  // The same seed gives the same datasets, and another seed gives fresh ones.
  seed: Int = 0,

  // How many attempts in a row may find nothing new before the search stops. If it's left out, it's
  // about 2,000 for a small count, and falls to 20 for a large one, whose attempts take longer.
  patience: Positive? = none,

  // Datasets that the caller already has, each of totals in any order. They come first in the
  // result, as listed. One that doesn't fit the summary, or repeats an earlier one, is left out,
  // and named in the result's `left_out`.
  existing: List<List<Int>> = [],
}

internal fn Options.patience_for(self, count: Count) -> Int {
  @patience else max(200_000 / (count + 100), 20)
}

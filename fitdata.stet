// Draws whole-number datasets that match a stated mean, spread, median and range, or shows why
// rounded summary figures cannot all be true.

pub module

import ./src/existing
import ./src/figure
import ./src/fitting { is_fit }
import ./src/ladder
import ./src/layout
import ./src/options
import ./src/promises
import ./src/reason
import ./src/refute as refuting
import ./src/search
import ./src/shapes
import ./src/summary
import ./src/target { Target }
import ./src/truth { is_true_of }

pub type Figure = figure.Figure
pub type Rounding = figure.Rounding
pub type NotAFigure = figure.NotAFigure
pub type Summary = summary.Summary
pub type Count = summary.Count
pub type Value = summary.Value
pub type Items = summary.Items
pub type Scale = summary.Scale
pub type Spread = summary.Spread
pub type Extreme = summary.Extreme
pub type Options = options.Options
pub type Positive = options.Positive
pub type LeftOut = existing.LeftOut
pub type Flaw = existing.Flaw
pub type Shapes = shapes.Shapes
pub type Extent = shapes.Extent
pub type Frequency = shapes.Frequency
pub type Refutation = reason.Refutation
pub type Reason = reason.Reason
pub type Gap = ladder.Gap
pub type Clash = layout.Clash

pub type Outcome = found(Findings) | impossible(Refutation) | inconclusive(Inconclusive)

// At least one dataset, each with a total for each person in ascending order, and no two the same.
// The caller's existing ones come first. If there are fewer than were wanted, the search found no
// more, which doesn't show that there are no more.
pub data Findings {
  datasets: List<List<Int>>,
  shapes: Shapes,

  // Each existing dataset that doesn't fit or repeats an earlier one, in the order of their list.
  // The later ones move up, so check that this is empty before you go by places.
  left_out: List<LeftOut>,
}

// The arithmetic didn't rule the summary out, no existing dataset fits it, and the search found
// none. The summary may be true or false.
pub data Inconclusive { attempts: Int }

// Looks for datasets that fit the summary, unless arithmetic shows that none can.
pub fn fit(summary: Summary, options: Options = Options {}) -> Outcome {
  // These are about the datasets that it finds. src/promises.stet spells each promise out.
  claim promises.has_one_to_wanted_datasets(result, options)
  claim promises.every_dataset_fits(result, summary)
  claim promises.every_value_can_be_answered(result, summary)
  claim promises.no_two_datasets_are_alike(result)
  claim promises.shapes_are_of_the_datasets(result)

  // These are about the datasets that the caller listed.
  claim promises.listed_datasets_come_first(result, summary, options)
  claim promises.flawed_datasets_are_named(result, summary, options)

  // These are about calling a summary impossible.
  claim promises.nothing_possible_is_refuted(result, summary)
  claim promises.reason_is_true(result, summary)
  claim if refute(summary) returns verdict { promises.only_arithmetic_refutes(result, verdict) }

  target = Target(summary)
  if refuting.refute(target) is some(refutation) { return :impossible(refutation) }

  search.Search { datasets, left_out, attempts } = search.search(target, options)
  proof fitting.unequal_fits_are_real_and_unalike(summary, datasets)
  if datasets.is_empty() { return :inconclusive(Inconclusive { attempts }) }
  :found(Findings { shapes: shapes.shapes_of(datasets), datasets, left_out })
}

// Returns true if the values, which are totals in any order, have the summary's size, stay on its
// scale, contain its known values and reproduce each of its figures.
pub fn fits(summary: Summary, values: [Int]) -> Bool {
  claim result == is_fit(summary, values.sorted())

  Target(summary).accepts(values.sorted())
}

// Returns an arithmetic reason why no dataset fits the summary, without searching for one. If it
// returns none, there may still be no such dataset.
pub fn refute(summary: Summary) -> Refutation? {
  claim every values: List<Int> {
    if is_fit(summary, values) { result is none }
  }

  claim if result is some(refutation) { is_true_of(refutation.reason, summary) }
  claim search.search never called

  refuting.refute(Target(summary))
}

// Draws whole-number datasets that match a stated mean, spread, median and range, or shows why
// rounded summary figures cannot all be true.

pub module

import ./src/existing
import ./src/figure
import ./src/fitting { is_fit }
import ./src/ladder
import ./src/layout
import ./src/listing
import ./src/options
import ./src/reason
import ./src/refute as refuting
import ./src/search
import ./src/shapes
import ./src/summary
import ./src/target { Target }
import ./src/truth { is_true_of }

pub type Figure = figure.Figure
pub type Rounding = figure.Rounding
pub type NotAFigure = figure.NotAFigure
pub type Summary = summary.Summary
pub type Count = summary.Count
pub type Value = summary.Value
pub type Items = summary.Items
pub type Scale = summary.Scale
pub type Spread = summary.Spread
pub type Extreme = summary.Extreme
pub type Options = options.Options
pub type Positive = options.Positive
pub type LeftOut = existing.LeftOut
pub type Flaw = existing.Flaw
pub type Shapes = shapes.Shapes
pub type Extent = shapes.Extent
pub type Frequency = shapes.Frequency
pub type Refutation = reason.Refutation
pub type Reason = reason.Reason
pub type Gap = ladder.Gap
pub type Clash = layout.Clash

pub type Outcome = found(Findings) | impossible(Refutation) | inconclusive(Inconclusive)

// At least one dataset, each with a total for each person in ascending order, and no two the same.
// The caller's existing ones come first. If there are fewer than were wanted, the search found no
// more, which doesn't show that there are no more.
pub data Findings {
  datasets: List<List<Int>>,
  shapes: Shapes,

  // Each existing dataset that doesn't fit or repeats an earlier one, in the order of their list.
  // The later ones move up, so check that this is empty before you go by places.
  left_out: List<LeftOut>,
}

// The arithmetic didn't rule the summary out, no existing dataset fits it, and the search found
// none. The summary may be true or false.
pub data Inconclusive { attempts: Int }

// Looks for datasets that fit the summary, unless arithmetic shows that none can.
pub fn fit(summary: Summary, options: Options = Options {}) -> Outcome {
  claim if result is :found(findings) {
    1 <= findings.datasets.size <= options.wanted
      and every values in findings.datasets { is_fit(summary, values) }
  }

  // Every total can be made from that many answers on the scale.
  claim if result is :found(findings) {
    every values in findings.datasets {
      every total in values { fitting.can_be_answered(summary, total) }
    }
  }

  // No two datasets have the same values in a different order.
  claim if result is :found(findings) {
    every j in 0..findings.datasets.size {
      every i in 0..j {
        not is_permutation(findings.datasets[i], findings.datasets[j])
      }
    }
  }

  // The existing datasets that fit come first, in their order, as far as they're wanted. So if
  // there's one, the outcome is found.
  spec mine = listing.distinct_fits(summary, options.existing).first_items(options.wanted)
  claim if result is :found(findings) {
    mine.size <= findings.datasets.size and findings.datasets[..mine.size] == mine
  } else {
    mine.is_empty()
  }

  // An existing dataset that fits is never dropped for a new one, or put behind one.
  claim every listed in options.existing {
    if is_fit(summary, listed.sorted()) {
      result is :found(findings) and every at, values in findings.datasets {
        findings.datasets[..at].has(listed.sorted())
          or any other in options.existing { other.sorted() == values }
      }
    }
  }

  claim if result is :found(findings) {
    listing.names_every_flaw(findings.left_out, summary, options.existing)
  }

  // No existing dataset is dropped without a word. It's returned or named, or else the result is
  // full of ones that were listed before it.
  claim if result is :found(findings) {
    every at, listed in options.existing {
      findings.datasets.has(listed.sorted())
        or (any named in findings.left_out { named.at == at })
        or (findings.datasets.size == options.wanted and every values in findings.datasets {
          any earlier in options.existing[..at] { earlier.sorted() == values }
        })
    }
  }

  // If none is named, nobody's dataset has moved to another place.
  claim if result is :found(findings) and findings.left_out.is_empty() {
    every at in 0..min(options.existing.size, options.wanted) {
      findings.datasets[at] == options.existing[at].sorted()
    }
  }

  // The shapes are worked out from exactly the datasets that come with them.
  claim if result is :found(findings) and shapes.shapes_of(findings.datasets) returns own {
    identical(findings.shapes, own)
  }

  // A summary that some dataset fits is never called impossible.
  claim every values: List<Int> {
    if is_fit(summary, values) { result is not :impossible(_) }
  }

  // Only the arithmetic calls a summary impossible. A search never does, even if nothing fits.
  claim if refute(summary) returns verdict {
    if result is :impossible(refutation) { verdict == refutation } else { verdict is none }
  }

  // The reason's numbers are true of the summary.
  claim if result is :impossible(refutation) { is_true_of(refutation.reason, summary) }

  target = Target(summary)
  if refuting.refute(target) is some(refutation) { return :impossible(refutation) }

  search.Search { datasets, left_out, attempts } = search.search(target, options)
  prove every j in 0..datasets.size {
    every i in 0..j { not is_permutation(datasets[i], datasets[j]) }
  } by {
    fitting.has_one_ascending_order(datasets[i], datasets[j])
  }

  prove every total: Int {
    if fitting.is_on_scale(summary, total) { fitting.can_be_answered(summary, total) }
  } by {
    fitting.scale_has_just_the_real_totals(summary, total)
  }

  prove every at in 0..options.existing.size {
    if listing.flaw_at(summary, options.existing, at) is none
        and not mine.has(options.existing[at].sorted()) {
      mine.size == options.wanted and every values in mine {
        any earlier in options.existing[..at] { earlier.sorted() == values }
      }
    }
  } by {
    listing.earlier_fits_stay_first(summary, options.existing, at)
    listing.earlier_fits_stay_first(summary, options.existing, at + 1)
  }

  proof listing.flawless_ones_keep_their_places(summary, options.existing, options.existing.size)

  if datasets.is_empty() { return :inconclusive(Inconclusive { attempts }) }
  :found(Findings { shapes: shapes.shapes_of(datasets), datasets, left_out })
}

// Returns true if the values, which are totals in any order, have the summary's size, stay on its
// scale, contain its known values and reproduce each of its figures.
pub fn fits(summary: Summary, values: [Int]) -> Bool {
  claim result == is_fit(summary, values.sorted())

  Target(summary).accepts(values.sorted())
}

// Returns an arithmetic reason why no dataset fits the summary, without searching for one. If it
// returns none, there may still be no such dataset.
pub fn refute(summary: Summary) -> Refutation? {
  claim every values: List<Int> {
    if is_fit(summary, values) { result is none }
  }

  claim if result is some(refutation) { is_true_of(refutation.reason, summary) }
  claim search.search never called

  refuting.refute(Target(summary))
}

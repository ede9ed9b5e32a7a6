// What `fit` promises of its outcome. Only claims use this.

import ../fitdata { Outcome }
import ./fitting { can_be_answered, is_fit }
import ./listing { distinct_fits, names_every_flaw }
import ./options { Options }
import ./reason { Refutation }
import ./shapes { shapes_of }
import ./summary { Summary }
import ./truth { is_true_of }

pub spec fn has_one_to_wanted_datasets(outcome: Outcome, options: Options) -> Bool {
  :found(findings) = outcome else return true
  1 <= findings.datasets.size <= options.wanted
}

pub spec fn every_dataset_fits(outcome: Outcome, summary: Summary) -> Bool {
  :found(findings) = outcome else return true
  every values in findings.datasets { is_fit(summary, values) }
}

// Every person's value can be made from that many answers on the scale.
pub spec fn every_value_can_be_answered(outcome: Outcome, summary: Summary) -> Bool {
  :found(findings) = outcome else return true
  every values in findings.datasets {
    every value in values { can_be_answered(summary, value) }
  }
}

// No two datasets have the same values, in any order.
pub spec fn no_two_datasets_are_alike(outcome: Outcome) -> Bool {
  :found(findings) = outcome else return true
  every j in 0..findings.datasets.size {
    every i in 0..j {
      not is_permutation(findings.datasets[i], findings.datasets[j])
    }
  }
}

// The shapes are worked out from exactly the datasets that come with them.
pub spec fn shapes_are_of_the_datasets(outcome: Outcome) -> Bool {
  :found(findings) = outcome else return true
  if shapes_of(findings.datasets) returns own { identical(findings.shapes, own) }
}

// The listed datasets that fit come first, in their order, as far as they're wanted. So if there's
// one, the outcome is found.
pub spec fn listed_datasets_come_first(
  outcome: Outcome,
  summary: Summary,
  options: Options,
) -> Bool {
  mine = distinct_fits(summary, options.existing).first_items(options.wanted)
  :found(findings) = outcome else return mine.is_empty()
  mine.size <= findings.datasets.size and findings.datasets[..mine.size] == mine
}

// `left_out` names just the listed datasets that don't fit, or that repeat an earlier one.
pub spec fn flawed_datasets_are_named(
  outcome: Outcome,
  summary: Summary,
  options: Options,
) -> Bool {
  :found(findings) = outcome else return true
  names_every_flaw(findings.left_out, summary, options.existing)
}

// A summary that some dataset fits is never called impossible.
pub spec fn nothing_possible_is_refuted(outcome: Outcome, summary: Summary) -> Bool {
  every values: List<Int> {
    if is_fit(summary, values) { outcome is not :impossible(_) }
  }
}

// The outcome is impossible just when the arithmetic's verdict is, and for the same reason. A
// search never makes it so, even if nothing fits.
pub spec fn only_arithmetic_refutes(outcome: Outcome, verdict: Refutation?) -> Bool {
  if outcome is :impossible(refutation) { verdict == refutation } else { verdict is none }
}

pub spec fn reason_is_true(outcome: Outcome, summary: Summary) -> Bool {
  :impossible(refutation) = outcome else return true
  is_true_of(refutation.reason, summary)
}

// The promises about listed datasets rule out these three harms. They're worded without the rules
// in listing.stet, so that a slip in those would show here.
pub proof fn listed_datasets_are_safe(outcome: Outcome, summary: Summary, options: Options) {
  require has_one_to_wanted_datasets(outcome, options)
  require listed_datasets_come_first(outcome, summary, options)
  require flawed_datasets_are_named(outcome, summary, options)

  // One that fits is never dropped for a new one, or put behind one.
  claim every listed in options.existing {
    if is_fit(summary, listed.sorted()) {
      outcome is :found(findings) and every at, values in findings.datasets {
        findings.datasets[..at].has(listed.sorted())
          or any other in options.existing { other.sorted() == values }
      }
    }
  }

  // None is dropped without a word. It's returned or named, or else the result is full of ones that
  // were listed before it.
  claim if outcome is :found(findings) {
    every at, listed in options.existing {
      findings.datasets.has(listed.sorted())
        or (any named in findings.left_out { named.at == at })
        or (findings.datasets.size == options.wanted and every values in findings.datasets {
          any earlier in options.existing[..at] { earlier.sorted() == values }
        })
    }
  }

  // If none is named, nobody's dataset has moved to another place.
  claim if outcome is :found(findings) and findings.left_out.is_empty() {
    every at in 0..min(options.existing.size, options.wanted) {
      findings.datasets[at] == options.existing[at].sorted()
    }
  }

  mine = distinct_fits(summary, options.existing).first_items(options.wanted)
  prove every at in 0..options.existing.size {
    if listing.flaw_at(summary, options.existing, at) is none
        and not mine.has(options.existing[at].sorted()) {
      mine.size == options.wanted and every values in mine {
        any earlier in options.existing[..at] { earlier.sorted() == values }
      }
    }
  } by {
    listing.earlier_fits_stay_first(summary, options.existing, at)
    listing.earlier_fits_stay_first(summary, options.existing, at + 1)
  }

  listing.flawless_ones_keep_their_places(summary, options.existing, options.existing.size)
}

// Calls `fit` for the tests, and checks every dataset that comes back against the model.

import fitdata { Findings, Options, Refutation, Summary, fit }
import ./model

// Returns none if the summary is impossible or inconclusive.
fn findings_if_any(summary: Summary, options: Options) -> Findings? {
  :found(findings) = fit(summary, options) else return none
  expect findings.datasets.all(values => values.is_sorted() and model.fits(summary, values))
  expect Set.of(findings.datasets).size == findings.datasets.size
  findings
}

// Fails the test if nothing is found.
pub fn findings_for(summary: Summary, options: Options = Options {}) -> Findings {
  findings_if_any(summary, options) else panic("nothing was found")
}

// Fails the test if nothing is found. The datasets are in the order that `fit` gave them.
pub fn datasets_for(summary: Summary, options: Options = Options {}) -> List<List<Int>> {
  findings_for(summary, options).datasets
}

pub fn finds_any(summary: Summary, options: Options = Options {}) -> Bool {
  findings_if_any(summary, options) is not none
}

// Fails the test unless the summary is called impossible.
pub fn refutation_of(summary: Summary) -> Refutation {
  :impossible(refutation) = fit(summary) else panic("it wasn't called impossible")
  refutation
}

// Checks figures of 0, and those that are just beside it.

import fitdata { Figure, Scale, Summary }
import ./outcomes { datasets_for, findings_for, refutation_of }
import ./samples { printed }

const one_to_three = Scale { low: 1, high: 3 }

test "a mean of -0.0 is read as 0.0" {
  summary = Summary { count: 30, scale: Scale { low: 0, high: 1 }, mean: printed("-0.0") }
  expect datasets_for(summary).sorted() == [List.filled(30, 0), List.filled(29, 0) + [1]]
}

test "a negative spread is impossible, unless it could be 0" {
  summary = Summary { count: 2, scale: one_to_three, spread: :sample_sd(printed("-0.0")) }
  expect datasets_for(summary).sorted() == [[1, 1], [2, 2], [3, 3]]

  refutation = refutation_of(Summary { ..summary, spread: :sample_sd(printed("-0.1")) })
  expect refutation.reason is :spread(_)
  expect refutation.explanation.ends_with("is at least 0.000, which can't be -0.1.")
}

test "one value's population spread is 0" {
  summary = Summary { count: 1, scale: one_to_three, spread: :population_sd(Figure("0", :exact)) }
  findings = findings_for(summary)
  expect findings.datasets.sorted() == [[1], [2], [3]]
  expect findings.shapes.skewness is none and findings.shapes.excess_kurtosis is none

  refutation = refutation_of(Summary { ..summary, spread: :population_sd(printed("0.1")) })
  expect refutation.reason is :spread(_)
  expect refutation.explanation.ends_with("is at most 0.000, which can't be 0.1.")
}

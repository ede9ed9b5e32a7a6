// Checks the shapes in a result against the datasets in that same result.

import fitdata { Extent, Findings, Frequency, Options, Scale, Value, fit }
import random
import ./drawing
import ./outcomes { findings_for }

// Adds up a power of the distances from the mean exactly, each stretched by the count to be whole.
fn moment(values: [Int], power: u32) -> F64 {
  total = values.sum()
  var sum: i128 = 0
  for value in values {
    var term: i128 = 1
    for _ in 0..power { term *= values.size * value - total }
    sum += term
  }

  F64(sum) / F64(values.size)
}

fn skewness(values: [Int]) -> F64? {
  if values.min() == values.max() { return none }
  moment(values, 3) / moment(values, 2).sqrt().powi(3)
}

fn excess_kurtosis(values: [Int]) -> F64? {
  if values.min() == values.max() { return none }
  moment(values, 4) / moment(values, 2).powi(2) - 3.0
}

fn is_near(found: F64, expected: F64?) -> Bool {
  expected is some(number) and (found - number).abs() < 1e-9
}

fn expect_extent(found: Extent?, measures: [F64?]) {
  defined = measures.filter_map(measure => measure)
  expect (found is none) == defined.is_empty()

  extent = found else return
  expect is_near(extent.least, defined.min_by(measure => measure))
  expect is_near(extent.most, defined.max_by(measure => measure))
  expect is_near(extent.least, measures[extent.least_at])
  expect is_near(extent.most, measures[extent.most_at])
}

fn expect_own_shapes(findings: Findings) {
  datasets = findings.datasets
  expect_extent(findings.shapes.skewness, datasets.map(values => skewness(values)))
  expect_extent(findings.shapes.excess_kurtosis, datasets.map(values => excess_kurtosis(values)))

  occurring = Set.of(datasets.flat_map(values => copy values)).keys().sorted()
  expect findings.shapes.frequencies == occurring.map(value => {
    counts = datasets.map(values => values.count(other => other == value)).sorted()
    Frequency { value, fewest: counts[0], most: counts[counts.size - 1] }
  })
}

test "a result's shapes are those of its own datasets" (seed: Int) {
  var rng = random.new(seed)
  low = each(-3, 999_999_000)
  scale = Scale { low: Value(low), high: Value(low + each(1, 6, 100)) }
  summary = drawing.true_summary(rng.between(1, 30), scale, edit rng)
  options = Options { wanted: fitdata.Positive(rng.between(1, 8)), seed, patience: 50 }
  if fit(summary, options) is :found(findings) { expect_own_shapes(findings) }
}

test "the shapes take in the existing datasets, by their places in the result" (seed: Int) {
  var rng = random.new(seed)
  scale = Scale { low: 1, high: 7 }
  values = drawing.draw(rng.between(1, 30), scale, edit rng)
  summary = drawing.describe(values, scale, edit rng)
  existing: List<List<Int>> = [values + [0], values, values.reversed()]
  findings = findings_for(summary, Options { wanted: 4, seed, patience: 50, existing })
  expect_own_shapes(findings)
}

test "datasets whose values are all equal don't shift the positions of the others" {
  summary = fitdata.Summary { count: 3, scale: Scale { low: 0, high: 2 } }
  findings = findings_for(summary, Options { seed: each(0..5) })
  expect findings.datasets.size == 10
  expect_own_shapes(findings)
}

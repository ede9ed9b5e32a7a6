// The range of shapes among some datasets.

// The least and the greatest that a measure was, and which datasets those were, by their positions.
pub data Extent { least: F64, least_at: Int, most: F64, most_at: Int }

// The fewest and the most times that a value occurs in any one dataset.
pub data Frequency { value: Int, fewest: Int, most: Int }

// The two measures are the plain ones, from the moments, with no correction for a small sample. A
// dataset whose values are all equal has neither, so they're none if every dataset is like that.
pub data Shapes {
  skewness: Extent?,  // Above 0 if the longer tail is on the right.
  excess_kurtosis: Extent?,  // 0 for a bell curve, more for outliers, and down to -2 for two camps.
  frequencies: List<Frequency>,  // For each value that occurs anywhere, in ascending order.
}

// Each end is the measure at the position that it names, and no measure is beyond either.
spec fn is_extent_of(found: Extent?, measures: [F64?]) -> Bool {
  extent = found else return every measure in measures { measure is none }
  0 <= extent.least_at < measures.size
    and 0 <= extent.most_at < measures.size
    and identical(measures[extent.least_at], some(extent.least))
    and identical(measures[extent.most_at], some(extent.most))
    and every measure in measures {
      if measure is some(number) { not (number < extent.least or number > extent.most) }
    }
}

// Each dataset has to be in ascending order.
pub fn shapes_of(datasets: [List<Int>]) -> Shapes {
  claim if every values in datasets { measure(values) returns _ } {
    all = datasets.map(values => measure(values))
    is_extent_of(result.skewness, all.map(measures => measures?.skewness))
      and is_extent_of(result.excess_kurtosis, all.map(measures => measures?.excess_kurtosis))
  }

  var skewness: Extent? = none, excess_kurtosis: Extent? = none
  for at, values in datasets {
    measures = measure(values) else continue
    skewness = widened(skewness, measures.skewness, at)
    excess_kurtosis = widened(excess_kurtosis, measures.excess_kurtosis, at)
  }

  Shapes { skewness, excess_kurtosis, frequencies: frequencies(datasets) }
}

data Measures { skewness: F64, excess_kurtosis: F64 }

fn measure(values: [Int]) -> Measures? {
  if values.first() == values.last() { return none }

  // Measuring from a value in the middle keeps the precision of values that are large but close.
  origin = values[values.size / 2]
  count = F64(values.size)
  mean = F64(values.sum(value => value - origin)) / count
  var second = 0.0, third = 0.0, fourth = 0.0
  for value in values {
    distance = F64(value - origin) - mean
    second += distance.powi(2) / count
    third += distance.powi(3) / count
    fourth += distance.powi(4) / count
  }

  Measures { skewness: third / second.pow(1.5), excess_kurtosis: fourth / second.powi(2) - 3.0 }
}

fn widened(extent: Extent?, measure: F64, at: Int) -> Extent {
  before = extent else return Extent { least: measure, least_at: at, most: measure, most_at: at }
  if measure < before.least { return Extent { ..before, least: measure, least_at: at } }
  if measure > before.most { return Extent { ..before, most: measure, most_at: at } }
  before
}

// A value's counts in the datasets that have it.
data Tally { datasets: Int, fewest: Int, most: Int }

fn frequencies(datasets: [List<Int>]) -> List<Frequency> {
  var tallies = Map<Int, Tally>()
  for values in datasets {
    for run in values.chunks_by(value => value) {
      edit tally = tallies.get_or_insert(run[0], Tally { datasets: 0, fewest: run.size, most: 0 })
      tally.datasets += 1
      tally.fewest = min(tally.fewest, run.size)
      tally.most = max(tally.most, run.size)
    }
  }

  var found = tallies.map((value, tally) => Frequency {
    value,
    fewest: if tally.datasets == datasets.size { tally.fewest } else { 0 },
    most: tally.most,
  })

  found.sort_by_int(frequency => frequency.value)
  found
}

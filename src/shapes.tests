fn is_near(a: F64, b: F64) -> Bool { (a - b).abs() < 1e-9 }

test "the extents name the datasets at their ends" {
  // A quarter of the values at one point has a skewness of 2/√3, and an excess kurtosis of -2/3.
  shapes = shapes_of([[1, 1, 5, 5], [3, 3, 3, 3], [1, 1, 1, 5], [1, 5, 5, 5]])
  skewness = shapes.skewness else panic("some values differ")
  expect is_near(skewness.least, -2.0 / 3.0.sqrt()) and skewness.least_at == 3
  expect is_near(skewness.most, 2.0 / 3.0.sqrt()) and skewness.most_at == 2

  kurtosis = shapes.excess_kurtosis else panic("some values differ")
  expect is_near(kurtosis.least, -2.0) and kurtosis.least_at == 0
  expect is_near(kurtosis.most, -2.0 / 3.0)
}

test "values that are all equal have no skewness or kurtosis" {
  expect shapes_of([[4, 4]]) == Shapes {
    skewness: none,
    excess_kurtosis: none,
    frequencies: [Frequency { value: 4, fewest: 2, most: 2 }],
  }
}

test "large values that are close together lose no precision" {
  expect measure([999_999_999, 999_999_999, 1_000_000_000]) == measure([0, 0, 1])
}

type Rating = Int where -1 <= it <= 3

test "the frequencies are the fewest and the most of each value" (lists: List<List<Rating>>) {
  datasets = lists.map(list => list.map(value => Int(value)).sorted())
  var expected = List<Frequency>()
  for value in -1..=3 {
    counts = datasets.map(values => values.count(other => other == value))
    if counts.min() is some(fewest) and counts.max() is some(most) and most > 0 {
      expected.push(Frequency { value, fewest, most })
    }
  }

  expect shapes_of(datasets).frequencies == expected
}

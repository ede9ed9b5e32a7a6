import random

// Lists the total and the sum of squares of every way to fill the bands.
fn fillings(bands: [Band]) -> List<(i128, i128)> {
  var found: List<(i128, i128)> = [(0, 0)]
  for band in bands {
    for _ in 0..Int(band.size) {
      var longer = List<(i128, i128)>()
      for (total, squares) in found {
        for value in Int(band.low)..=Int(band.high) {
          longer.push((total + value, squares + value * value))
        }
      }

      longer.sort()
      longer.dedup()
      found = longer
    }
  }

  found
}

test "the bounds on totals and squares are exactly those of every filling" (seed: Int) {
  var rng = random.new(seed), bands = List<Band>(), low = rng.between(-6, 1), high = low
  for _ in 0..rng.between(0, 3) {
    low += rng.between(0, 2)
    high = max(low, high) + rng.between(0, 3)
    bands.push(Band { size: rng.between(1, 2), low, high })
  }

  all = fillings(bands)
  span = totals(bands)
  expect span == Span { low: all[0].0, high: all[all.size - 1].0 }
  for total in Int(span.low)..=Int(span.high) {
    squares = all.filter(filling => filling.0 == total).map(filling => filling.1)
    expect squares.min() == least_squares(bands, total, level_for(bands, total))
    expect squares.max() == most_squares(bands, total - span.low)
  }
}

test "ten ratings from 1 to 5 that total 33" {
  bands = [Band { size: 10, low: 1, high: 5 }]

  // Seven 3s and three 4s, against four 1s, a 4 and five 5s.
  expect least_squares(bands, 33, level_for(bands, 33)) == 111
  expect most_squares(bands, 23) == 145
}

// Checks `build` and `peel`, which are two ways to make values with a total and a sum of squares.

import random
import ./bands { Band }
import ./build { build }
import ./draft { random_draft }
import ./peel { peel }
import ./span { Span }

// Either may find nothing by chance, so each gets this many tries.
table Builder | tries: Int {
  build       | 50
  peel        | 500
}

fn expect_built(builder: Builder, free: [Band], total: Int, squares: Span, seed: Int) {
  var rng = random.new(seed)
  for _ in 0..builder.tries {
    built = match builder {
      :build => build(free, total, squares, edit rng)
      :peel => peel(free, total, squares, edit rng)
    }

    draft = built else continue
    expect draft.total() == total and squares.has(draft.squares())
    expect draft.slots.all(slot => slot.low <= slot.value <= slot.high)
    return
  }

  panic("nothing was built")
}

test "values are built with the same total and squares as random ones" (seed: Int) {
  var rng = random.new(seed), free = List<Band>(), low = rng.between(-20, 5), high = low
  for _ in 0..rng.between(0, 3) {
    low += rng.between(0, 4)
    high = max(low, high) + rng.between(0, 10)
    free.push(Band { size: rng.between(1, 12), low, high })
  }

  sample = random_draft(free, edit rng)
  expect_built(each(Builder.all), free, sample.total(), Span.only(sample.squares()), seed)
}

test "the least and the greatest spread are reached, and those just inside them" {
  free = [Band { size: 1_000, low: 1, high: 7 }]
  squares = each(
    500 * 9 + 500 * 16,
    1 * 4 + 499 * 9 + 499 * 16 + 1 * 25,
    583 * 1 + 1 * 25 + 416 * 49,
    582 * 1 + 1 * 4 + 1 * 16 + 416 * 49,
  )

  expect_built(:build, free, 3_500, Span.only(squares), 1)
}

test "values at the ends of the widest scale don't overflow" {
  free = [Band { size: 20, low: -1_000_000_000, high: 1_000_000_000 }]
  most = bands.most_squares(free, 20_000_000_000)
  squares = each(Span.only(most), Span.only(2), Span { low: 0, high: most })
  expect_built(each(Builder.all), free, 0, squares, 1)
}

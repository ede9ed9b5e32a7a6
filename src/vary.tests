import ./bands { Band }
import ./draft { random_draft }

fn mirrored(take values: List<Int>) -> List<Int>? {
  if mirror(edit values) { values } else { none }
}

test "values are mirrored only if they stay whole" {
  expect mirrored([1, 4, 4]) == [5, 2, 2]
  expect mirrored([1, 3, 3, 3]) == [4, 2, 2, 2]
  expect mirrored([-1, -1, 0]) is none
}

test "moves keep the total, the sum of squares and the bands" (seed: Int) {
  var rng = random.new(seed)
  free = [
    Band { size: rng.between(0, 9), low: -4, high: 2 },
    Band { size: rng.between(0, 2), low: 2, high: 2 },
    Band { size: rng.between(0, 9), low: 2, high: 9 },
  ]

  before = random_draft(free, edit rng)
  var after = copy before
  vary(edit after, Pull.random(edit rng), edit rng)
  expect after.total() == before.total() and after.squares() == before.squares()
  expect after.slots.all(slot => slot.low <= slot.value <= slot.high)
}

test "opposite pulls lead to opposite skews" {
  var rng = random.new(1)
  var left = random_draft([Band { size: 200, low: -10, high: 10 }], edit rng), right = copy left
  vary(edit left, Pull { skew: -1.0, tails: 0.0, strength: 1.0 }, edit rng)
  vary(edit right, Pull { skew: 1.0, tails: 0.0, strength: 1.0 }, edit rng)
  expect left.values().sum(value => value.pow(3))
    < right.values().sum(value => value.pow(3)) - 20_000
}

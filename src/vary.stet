// Varies a draft by random moves that keep its total and its sum of squares.
//
// A move takes three or four values, and mirrors them in their own mean: 1, 4, 4 becomes 2, 2, 5.
// Each is then as far from that mean as it was.

import math { tau }
import random { Rng }
import ./draft { Draft }
import ./fitting { sum_of_squares }

// How many moves are tried for each value, to smooth out what building left.
const mixing_moves = 6

// The most that are tried for each value after that, to pull the shape one way.
const pulling_moves = 12

// Free moves all drift to the same smooth shape. So to show what else could be behind a summary, a
// pull only allows those that go its way. Negative weights ask for a left skew, or light tails.
pub data Pull { skew: F64, tails: F64, strength: F64 }

pub const no_pull = Pull { skew: 0.0, tails: 0.0, strength: 0.0 }

pub fn Pull.random(edit rng: Rng) -> Pull {
  angle = tau * rng.float()
  Pull { skew: angle.cos(), tails: angle.sin() / 2.0, strength: rng.float().powi(2) }
}

pub fn vary(edit draft: Draft, pull: Pull, edit rng: Rng) {
  size = draft.slots.size
  if size < 3 { return }

  // On three points or fewer, the total and the squares settle how many values are at each.
  if draft.slots[size - 1].high - draft.slots[0].low < 3 { return }
  for _ in 0..mixing_moves * size { try_move(edit draft, edit rng, _ => 0.0) }

  total = draft.total()
  mean = F64(total) / F64(size)
  sd = F64(size * draft.squares() - i128(total) * total).sqrt() / F64(size)
  if sd == 0.0 { return }

  moves = (pull.strength * F64(pulling_moves * size)).to_int() else panic("a strength is up to 1")
  for _ in 0..moves {
    try_move(edit draft, edit rng, value => {
      score = (F64(value) - mean) / sd
      score.powi(3) * (pull.skew + pull.tails * score)
    })
  }
}

// Makes a random move, if it stays in the bands and doesn't lower the values' total merit.
fn try_move(edit draft: Draft, edit rng: Rng, merit: fn(Int) -> F64) {
  size = min(rng.between(3, 4), draft.slots.size)
  var positions = [0; 4], values = [0; 4]
  for i in 0..size {
    positions[i] = rng.below(draft.slots.size)
    if positions[..i].has(positions[i]) { return }
    values[i] = draft.slots[positions[i]].value
  }

  if not mirror(edit values[..size]) { return }

  // The bands ascend, so if the values fit these slots at all, they fit in ascending order.
  positions[..size].sort()
  values[..size].sort()
  var gain = 0.0
  for i in 0..size {
    slot = draft.slots[positions[i]]
    if not (slot.low <= values[i] <= slot.high) { return }
    gain += merit(values[i]) - merit(slot.value)
  }

  if gain < 0.0 { return }
  for i in 0..size { draft.slots[positions[i]].value = values[i] }
}

// Mirrors the values in their mean. Returns false, and leaves them, if they wouldn't stay whole.
fn mirror(edit values: [Int]) -> Bool {
  require values.size > 0
  claim values.sum() == (old values).sum()
  claim sum_of_squares(values) == sum_of_squares(old values)

  twice_total = 2 * values.sum()
  if twice_total % values.size != 0 { return false }
  twice_mean = twice_total / values.size
  for at in 0..values.size {
    invariant values.sum() == (old values).sum() + at * twice_mean - 2 * (old values)[..at].sum()
    invariant sum_of_squares(values)
      == sum_of_squares(old values) + twice_mean * (values.sum() - (old values).sum())

    values[at] = twice_mean - values[at]
  }

  true
}

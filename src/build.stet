// Builds values that stay in their bands, and have a given total and sum of squares.
//
// It starts from a bell curve, and evens out the total. It then walks toward the most level or the
// most spread-out values, which has to take it past the sum of squares that it wants, and stops
// there. Only the last small correction is left to chance.

import random { Rng }
import ./bands { Band }
import ./draft { Draft, Transfer }
import ./span { Span }

// How many transfers the last correction tries.
const correction_steps = 500

// After this many that don't help, it makes a random one, to get out of the dead end.
const steps_before_shake = 8

// How many equal values the correction may change.
const copies_to_correct = 6

// `squares` has to be within what the bands allow for the total. Returns none if it finds no such
// values, though there may be some.
pub fn build(free: [Band], total: Int, squares: Span, edit rng: Rng) -> Draft? {
  var draft = Draft(free)
  size = draft.slots.size
  if size == 0 { return draft }

  aim = squares.low + random_up_to(squares.width(), edit rng)
  sd = F64(size * aim - i128(total) * total).sqrt() / F64(size)
  draw_bell_curve(edit draft, F64(total) / F64(size), sd, edit rng)
  settle_total(edit draft, total, edit rng)
  draft.sort()

  end = if draft.squares() < aim {
    most_spread(draft, total)
  } else {
    most_level(draft, total, Int(bands.level_for(free, total)))
  }

  walk(edit draft, end, aim, 1 + whole(sd / 4.0), edit rng)
  if correct(edit draft, squares, aim, edit rng) { draft } else { none }
}

fn random_up_to(most: i128, edit rng: Rng) -> i128 {
  (i128(rng.next() >> 1) * (1 << 62) * 4 + rng.next()) % (most + 1)
}

fn whole(number: F64) -> Int { number.round().to_int() else panic("it's near the scale") }

fn draw_bell_curve(edit draft: Draft, mean: F64, sd: F64, edit rng: Rng) {
  var draws = List<Int>()
  for _ in 0..draft.slots.size { draws.push(whole(mean + sd * rng.normal())) }
  draws.sort_by_int(value => value)
  for at, value in draws { draft.slots[at].value = draft.slots[at].nearest(value) }
}

// Shares out what the total is off by. Each pass halves that, or else the slots that can take more.
fn settle_total(edit draft: Draft, total: Int, edit rng: Rng) {
  var missing = total - draft.total()
  while missing != 0 {
    direction = missing.sign()
    movable = shuffled_where(draft.slots.size, edit rng, at => {
      slot = draft.slots[at]
      slot.nearest(slot.value + direction) != slot.value
    })

    share = missing.abs().ceil_div(movable.size)
    for at in movable {
      edit slot = draft.slots[at]
      value = slot.nearest(slot.value + direction * min(share, missing.abs()))
      missing -= value - slot.value
      slot.value = value
    }
  }
}

fn shuffled_where(size: Int, edit rng: Rng, keep: fn(Int) -> Bool) -> List<Int> {
  var positions = List<Int>()
  for at in 0..size {
    if keep(at) { positions.push(at) }
  }

  rng.shuffle(edit positions)
  positions
}

fn most_spread(draft: Draft, total: Int) -> List<Int> {
  raise_last(draft.slots.map(slot => slot.low), total, at => draft.slots[at].high)
}

fn most_level(draft: Draft, total: Int, level: Int) -> List<Int> {
  raise_last(
    draft.slots.map(slot => slot.nearest(level)),
    total,
    at => draft.slots[at].nearest(level + 1),
  )
}

// Raises the last values first, each up to its ceiling, until they have the total.
fn raise_last(take values: List<Int>, total: Int, ceiling: fn(Int) -> Int) -> List<Int> {
  var missing = total - values.sum()
  for at in reverse 0..values.size {
    rise = min(missing, ceiling(at) - values[at])
    values[at] += rise
    missing -= rise
  }

  values
}

// Moves the values toward `end`, and stops just before their sum of squares reaches `aim`. The
// strides start short, so that many values move a little and none becomes an outlier.
fn walk(edit draft: Draft, end: [Int], aim: i128, first_stride: Int, edit rng: Rng) {
  var squares = draft.squares(), stride = first_stride
  direction = (aim - squares).sign()
  loop {
    givers = shuffled_where(end.size, edit rng, at => draft.slots[at].value > end[at])
    takers = shuffled_where(end.size, edit rng, at => draft.slots[at].value < end[at])
    if direction == 0 or givers.is_empty() { return }

    // Each of the longer list gets one turn, and the shorter one goes round.
    for turn in 0..max(givers.size, takers.size) {
      from = givers[turn % givers.size]
      to = takers[turn % takers.size]
      amount =
        min(stride, min(draft.slots[from].value - end[from], end[to] - draft.slots[to].value))
      transfer = Transfer { from, to, amount }
      if (squares + draft.gain(transfer) - aim).sign() == direction {
        too_far = amount.partition_point(less => {
          (squares + draft.gain(Transfer { from, to, amount: less }) - aim).sign() != direction
        })

        draft.apply(Transfer { from, to, amount: too_far - 1 })
        return
      }

      squares += draft.gain(transfer)
      draft.apply(transfer)
    }

    stride = min(2 * stride, 1 << 31)  // No two values are that far apart.
  }
}

// Tries transfers between random pairs, until the sum of squares is in `wanted`.
fn correct(edit draft: Draft, wanted: Span, aim: i128, edit rng: Rng) -> Bool {
  var squares = draft.squares(), wasted = 0
  if wanted.has(squares) { return true }

  draft.sort()
  choices = a_few_of_each(draft)
  for _ in 0..correction_steps {
    from = choices[rng.below(choices.size)]
    to = choices[rng.below(choices.size)]
    if from == to { continue }

    var transfer = transfer_to_gain(draft, from, to, aim - squares)
    if wanted.distance_to(squares + draft.gain(transfer)) >= wanted.distance_to(squares) {
      wasted += 1
      if wasted % steps_before_shake != 0 { continue }
      transfer = random_transfer(draft, from, to, edit rng)
    }

    squares += draft.gain(transfer)
    draft.apply(transfer)
    if wanted.has(squares) { return true }
  }

  false
}

// Picks slots of a sorted draft so that a rare value is chosen about as often as a common one. Near
// the limits of the spread, the rare ones are all that can help.
fn a_few_of_each(draft: Draft) -> List<Int> {
  var choices = List<Int>()
  for at, slot in draft.slots {
    if at < copies_to_correct or draft.slots[at - copies_to_correct] != slot { choices.push(at) }
  }

  choices
}

// Solves 2 × amount × (difference + amount) = gain, as nearly as it can be.
fn transfer_to_gain(draft: Draft, from: Int, to: Int, gain: i128) -> Transfer {
  difference = draft.slots[to].value - draft.slots[from].value
  root = F64(max(i128(difference) * difference + 2 * gain, 0)).sqrt()
  draft.transfer_near(from, to, whole((root - F64(difference)) / 2.0))
}

// Amounts of each order of magnitude are equally likely.
fn random_transfer(draft: Draft, from: Int, to: Int, edit rng: Rng) -> Transfer {
  slot = draft.slots[from]
  bits = rng.between(0, (slot.high - slot.low).bit_width() / 2)
  draft.transfer_near(from, to, rng.between(1, 1 << bits))
}

// Builds values one at a time from the outside in, each where the rest can still make up the total
// and the sum of squares.
//
// If a few values are far from the others, one step of theirs changes the sum of squares by more
// than the others can make up. So they have to be exactly right, which `build` leaves to chance.

import random { Rng }
import ./bands { Band }
import ./draft { Draft }
import ./span { Span }

// A random value takes many guesses. So until this few are left, each is as high as the last if it
// can be, which keeps a large dataset quick.
const random_values = 100

// Returns none if it finds no such values, though there may be some.
pub fn peel(free: [Band], total: Int, squares: Span, edit rng: Rng) -> Draft? {
  // The far values may be at either end. To start from the lowest, it negates them all.
  is_negated = rng.chance(0.5)
  var rest = Rest { bands: free, total, squares }
  if is_negated { rest = rest.negated() }

  var draft = Draft(free)
  for edit slot in draft.slots {
    value = try rest.take_highest(edit rng)
    slot.value = if is_negated { -value } else { value }
  }

  draft.sort()
  draft
}

// What the values that haven't been chosen yet have to be.
data Rest { bands: List<Band>, total: i128, squares: Span }

fn Rest.negated(self) -> Rest {
  turned = @bands.reversed().map(band => Band { ..band, low: -band.high, high: -band.low })
  Rest { bands: turned, total: -@total, squares: @squares }
}

// Chooses the highest value. Those that it could be are all in a row, since a higher one
// raises both the least and the greatest sum of squares.
fn Rest.take_highest(edit self, edit rng: Rng) -> Int? {
  top = @bands[@bands.size - 1]
  size = @bands.sum(band => Int(band.size))
  var low = Int(max(top.low, @total.floor_div(size))), high = Int(top.high)
  while low <= high {
    value = if size > random_values and high == top.high { high } else { rng.between(low, high) }
    rest = @without_highest(value)
    match rest.prospect() {
      :overshoots => high = value - 1
      :falls_short => low = value + 1
      :within_reach => {
        self = rest
        return value
      }
    }
  }

  none
}

fn Rest.without_highest(self, value: i128) -> Rest {
  var below = @bands.map(band => Band { ..band, high: min(band.high, value) })
  below[below.size - 1].size -= 1
  below.retain(band => band.size > 0)
  Rest { bands: below, total: @total - value, squares: @squares.shifted(-value * value) }
}

// How the values that the bands allow compare with the total and the squares that are needed.
type Prospect = overshoots | falls_short | within_reach

fn Rest.prospect(self) -> Prospect {
  totals = bands.totals(@bands)
  if totals.low > @total { return :overshoots }
  if totals.high < @total { return :falls_short }
  if bands.most_squares(@bands, @total - totals.low) < @squares.low { return :falls_short }

  least = bands.least_squares(@bands, @total, bands.level_for(@bands, @total))
  if least > @squares.high { :overshoots } else { :within_reach }
}

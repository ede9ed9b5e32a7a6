// Picks random cases of a summary, to build datasets for.
//
// A region's limits are loose until it's a single case, so it can take thousands of cuts to learn
// that it has no dataset. What was learned is kept, so that no later pick pays for it again.

import random { Rng }
import ./region { Axis, Region, Room }
import ./span { Span }
import ./target { Target }

// How many regions a pick may examine.
const regions_per_pick = 50_000

// How many empty cases it may pass over. If an SD has many digits, nearly all of them are empty.
const empty_cases_per_pick = 30

pub type Cases {
  target: Target,
  wanted: Span,                 // The scatters that a case has to allow one of.
  marks: List<Mark> = [:open],  // The first is for the whole region.

  // These two count what the latest pick did.
  pub readonly examined: Int = 0,
  passed_over: Int = 0,
}

// What's known of a region.
type Mark =
  | open            // It hasn't been examined, or it's a single case that may have a dataset.
  | barren          // No wanted dataset is in it.
  | cut(Axis, Int)  // Its lower half's mark is at this position, and its upper half's is next.

type Pick = room(Room) | barren | gave_up

pub fn Cases.new(take target: Target, wanted: Span) -> Cases { Cases { target, wanted } }

// Cuts the regions down to a single case, taking a random half each time. Returns none if there's
// no such case, or if it gives up.
pub fn Cases.pick(edit self, prefers_close_middles: Bool, edit rng: Rng) -> Room? {
  @examined = 0
  @passed_over = 0
  pick = @pick_in(Region.whole(@target), 0, prefers_close_middles, edit rng)
  if pick is :room(room) { room } else { none }
}

// The region's mark is at `at`.
fn Cases.pick_in(
  edit self,
  region: Region,
  at: Int,
  prefers_close_middles: Bool,
  edit rng: Rng,
) -> Pick {
  if @marks[at] is :open {
    if @examined == regions_per_pick or @passed_over == empty_cases_per_pick { return :gave_up }
    if @examine(region, at) is some(room) { return :room(room) }
  }

  :cut(axis, first) = @marks[at] else return :barren
  (lower, upper) = region.halves(axis)

  // In such a lower half, the upper middle value has to be above the lower one.
  leaves_a_hole = axis is :lower_middle and 2 * lower.lower_middle.high < lower.middle_sum.low
  is_upper_first = rng.chance(if prefers_close_middles and leaves_a_hole { 0.95 } else { 0.5 })
  for is_upper in [is_upper_first, not is_upper_first] {
    (half, half_at) = if is_upper { (upper, first + 1) } else { (lower, first) }

    // allow(may-not-terminate): each level halves one of four spans, so there are under 200.
    pick = @pick_in(half, half_at, prefers_close_middles, edit rng)
    if pick is not :barren { return pick }
  }

  @marks[at] = :barren
  :barren
}

// Returns the room of a single case that may have a dataset. Any other region gets a new mark.
fn Cases.examine(edit self, region: Region, at: Int) -> Room? {
  @examined += 1
  if region.examine(@target) is :room(room) {
    scatters = room.scatters_within(@wanted, @target)
    if not scatters.is_empty() {
      if region.widest_axis(@target) is some(axis) {
        @marks[at] = :cut(axis, @marks.size)
        @marks.extend([:open, :open])
        return none
      }

      if not is_empty_case(room, scatters, @target) { return room }
      @passed_over += 1
    }
  }

  @marks[at] = :barren
  none
}

// Returns true if just two of a single case's values can move, and can't give any of the scatters.
// Their total is settled, so the distance between them settles the scatter.
fn is_empty_case(room: Room, scatters: Span, target: Target) -> Bool {
  total = room.totals.low
  var movable: i128 = 0, pair_total = total - target.known_total, fixed_squares: i128 = 0
  for band in room.bands {
    if band.low < band.high {
      movable += band.size
    } else {
      pair_total -= band.size * band.low
      fixed_squares += band.size * band.low * band.low
    }
  }

  if movable != 2 { return false }

  // (b − a)² = 2 × (a² + b²) − (a + b)², and b − a is odd or even as a + b is.
  least = 2 * (target.free_squares(total, scatters.low) - fixed_squares) - pair_total * pair_total
  most = 2 * (target.free_squares(total, scatters.high) - fixed_squares) - pair_total * pair_total
  root = Int(most).isqrt()
  distance = root - (root - pair_total).floor_mod(2)
  distance * distance < least
}

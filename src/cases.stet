// Picks random cases of a summary, to build datasets for.
//
// A region's limits are loose until it's a single case, so it can take thousands of cuts to learn
// that it has no dataset. What was learned is kept, so that no later pick pays for it again.

import random { Rng }
import ./region { Axis, Region, Room }
import ./span { Span }
import ./target { Target }

// How many regions a pick may examine.
const regions_per_pick = 50_000

// How many empty cases it may pass over. If an SD has many digits, nearly all of them are empty.
const empty_cases_per_pick = 30

// How many failed attempts a search makes before it stops preferring close middle values.
const attempts_with_close_middles = 10

// Where a pick would have the two middle values be. Far ones leave a hole in the data, but some
// summaries need them.
pub type Middles = close | anywhere

pub fn middles_after(failed_attempts: Int) -> Middles {
  if failed_attempts < attempts_with_close_middles { :close } else { :anywhere }
}

pub type Cases {
  target: Target,
  wanted: Span,                 // The scatters that a case has to allow one of.
  marks: List<Mark> = [:open],  // The first is for the whole region.
}

// What's known of a region.
type Mark =
  | open            // It hasn't been examined, or it's a single case that may have a dataset.
  | barren          // No wanted dataset is in it.
  | cut(Axis, Int)  // Its lower half's mark is at this position, and its upper half's is next.

// The room of the case that was picked, and how many regions were examined on the way. There's no
// room if no case is left, or if the pick gave up.
pub data Pick { room: Room?, regions_examined: Int }

// What one pick has spent so far.
data Effort { regions_examined: Int = 0, empty_cases: Int = 0 }

fn Effort.is_used_up(self) -> Bool {
  @regions_examined == regions_per_pick or @empty_cases == empty_cases_per_pick
}

// How a pick ends within one region.
type Descent = room(Room) | barren | gave_up

pub fn Cases.new(take target: Target, wanted: Span) -> Cases { Cases { target, wanted } }

// Cuts the regions down to a single case, taking a random half each time.
pub fn Cases.pick(edit self, middles: Middles, edit rng: Rng) -> Pick {
  var effort = Effort {}
  room: Room? = match take @descend(Region.whole(@target), 0, middles, edit effort, edit rng) {
    :room(found) => found
    :barren | :gave_up => none
  }

  Pick { room, regions_examined: effort.regions_examined }
}

// The region's mark is at `at`.
fn Cases.descend(
  edit self,
  region: Region,
  at: Int,
  middles: Middles,
  edit effort: Effort,
  edit rng: Rng,
) -> Descent {
  if @marks[at] is :open {
    if effort.is_used_up() { return :gave_up }
    if @examine(region, at, edit effort) is some(room) { return :room(room) }
  }

  :cut(axis, first) = @marks[at] else return :barren
  (lower, upper) = region.halves(axis)

  // In such a lower half, the upper middle value has to be above the lower one.
  leaves_a_hole = axis is :lower_middle and 2 * lower.lower_middle.high < lower.middle_sum.low
  is_upper_first = rng.chance(if middles is :close and leaves_a_hole { 0.95 } else { 0.5 })
  for is_upper in [is_upper_first, not is_upper_first] {
    (half, half_at) = if is_upper { (upper, first + 1) } else { (lower, first) }

    // allow(may-not-terminate): each level halves one of four spans, so there are under 200.
    descent = @descend(half, half_at, middles, edit effort, edit rng)
    if descent is not :barren { return descent }
  }

  @marks[at] = :barren
  :barren
}

// Returns the room of a single case that may have a dataset. Any other region gets a new mark.
fn Cases.examine(edit self, region: Region, at: Int, edit effort: Effort) -> Room? {
  effort.regions_examined += 1
  if region.examine(@target) is :room(room) {
    scatters = room.scatters_within(@wanted, @target)
    if not scatters.is_empty() {
      if region.widest_axis(@target) is some(axis) {
        @marks[at] = :cut(axis, @marks.size)
        @marks.extend([:open, :open])
        return none
      }

      if not is_empty_case(room, scatters, @target) { return room }
      effort.empty_cases += 1
    }
  }

  @marks[at] = :barren
  none
}

// Returns true if just two of a single case's values can move, and can't give any of the scatters.
// Their total is settled, so the distance between them settles the scatter.
fn is_empty_case(room: Room, scatters: Span, target: Target) -> Bool {
  total = room.totals.low
  var movable: i128 = 0, pair_total = total - target.known_total, fixed_squares: i128 = 0
  for band in room.bands {
    if band.low < band.high {
      movable += band.size
    } else {
      pair_total -= band.size * band.low
      fixed_squares += band.size * band.low * band.low
    }
  }

  if movable != 2 { return false }

  // (b − a)² = 2 × (a² + b²) − (a + b)², and b − a is odd or even as a + b is.
  least = 2 * (target.free_squares(total, scatters.low) - fixed_squares) - pair_total * pair_total
  most = 2 * (target.free_squares(total, scatters.high) - fixed_squares) - pair_total * pair_total
  root = Int(most).isqrt()
  distance = root - (root - pair_total).floor_mod(2)
  distance * distance < least
}

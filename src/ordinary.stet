// Makes a first dataset whose spread looks ordinary, for a summary that doesn't state one.

import random { Rng }
import ./cases { Cases, middles_after }
import ./draw { draw }
import ./fitting { is_fit }
import ./reach { scatter_reach }
import ./region { Room }
import ./span { Span }
import ./summary { Summary }
import ./target { Target }
import ./vary { no_pull }

// An ordinary SD is this far along the way from the least that's possible to the greatest.
const ordinary_share = 1.0 / 3.0

// How far from that it may be, as shares of the same way. The wider ones are for summaries that
// allow few spreads.
const tolerances = [0.03, 0.06, 0.12, 0.24]

// This many cuts nearly always get close to an end of the way, though they may not show it.
const cuts_to_estimate = 500

// How many attempts each span of ordinary scatters gets.
const ordinary_attempts = 20

// How many cases the first of those attempts chooses from. The others take any case, since the
// roomiest may have no dataset in the span.
const cases_to_compare = 12

// Returns none if a spread is stated, or if no ordinary one is found. This has its own attempts and
// random numbers, so the search then goes just as it would have without it.
pub fn ordinary_dataset(target: Target, seed: Int) -> List<Int>? {
  claim if result is some(values) { is_fit(target.summary, values) }

  if target.summary.spread is not none { return none }

  var rng = random.stream(seed, 1)
  for wanted in ordinary_scatters(target.summary) {
    var cases = Cases(target, wanted)
    for attempt in 0..ordinary_attempts {
      picked = if attempt == 0 {
        pick_roomy_case(edit cases, edit rng)
      } else {
        cases.pick(middles_after(attempt), edit rng).room
      }

      var room = picked else break
      room.scatters = room.scatters_within(wanted, target)
      if draw(target, room, no_pull, edit rng) is some(values) { return values }
    }
  }

  none
}

// A case that allows few spreads, such as a total near its limit, piles the values up at the ends
// of their bands. So this takes the one that allows the most, out of several.
fn pick_roomy_case(edit cases: Cases, edit rng: Rng) -> Room? {
  var best = try cases.pick(:close, edit rng).room
  for _ in 1..cases_to_compare {
    room = cases.pick(:close, edit rng).room else break
    if way_across(room.scatters) > way_across(best.scatters) { best = room }
  }

  best
}

// Returns ever wider spans of scatters around the ordinary one. There are none if the ends of the
// way weren't found, or if there's only one spread to choose from.
fn ordinary_scatters(summary: Summary) -> List<Span> {
  least = scatter_reach(summary, :least, cuts_to_estimate).reached else return []
  greatest = scatter_reach(summary, :greatest, cuts_to_estimate).reached else return []
  if greatest <= least { return [] }

  way = way_across(Span { low: least, high: greatest })
  aim = root(least) + ordinary_share * way
  tolerances[..].map(share => Span {
    low: square(aim - share * way) + 1,
    high: square(aim + share * way),
  })
}

// Returns the distance from the least SD of some scatters to the greatest, times a fixed number.
fn way_across(scatters: Span) -> F64 { root(scatters.high) - root(scatters.low) }

// The root of a scatter is a fixed multiple of the SD, whether a sample's or a population's.
fn root(scatter: i128) -> F64 { F64(scatter).sqrt() }

// Rounds down. A float can only be converted to an Int, which the square may be too large for.
fn square(number: F64) -> i128 {
  whole = number.to_int() else panic("a scatter's root fits")
  rest = (number - F64(whole)) * (number + F64(whole))
  i128(whole) * whole + (rest.to_int() else panic("it's at most twice the root"))
}

// Chooses a spread that looks ordinary, for a summary that doesn't state one.

import ./reach { reach }
import ./span { Span }
import ./summary { Summary }

// An ordinary SD is this far along the way from the least that's possible to the greatest.
const ordinary_share = 1.0 / 3.0

// How far from that it may be, as shares of the same way. The wider ones are for summaries that
// allow few spreads.
const tolerances = [0.03, 0.06, 0.12, 0.24]

// This many cuts nearly always get close to an end of the way, though they may not show it.
const cuts_to_estimate = 500

// Returns ever wider spans of scatters around the ordinary one. There are none if the ends of the
// way weren't found, or if there's only one spread to choose from.
pub fn ordinary_scatters(summary: Summary) -> List<Span> {
  least = reach(summary, :least, cuts_to_estimate).reached else return []
  greatest = reach(summary, :greatest, cuts_to_estimate).reached else return []
  if greatest <= least { return [] }

  way = way_across(Span { low: least, high: greatest })
  aim = root(least) + ordinary_share * way
  tolerances[..].map(share => Span {
    low: square(aim - share * way) + 1,
    high: square(aim + share * way),
  })
}

// Returns the distance from the least SD of some scatters to the greatest, times a fixed number.
pub fn way_across(scatters: Span) -> F64 { root(scatters.high) - root(scatters.low) }

// The root of a scatter is a fixed multiple of the SD, whether a sample's or a population's.
fn root(scatter: i128) -> F64 { F64(scatter).sqrt() }

// Rounds down. A float can only be converted to an Int, which the square may be too large for.
fn square(number: F64) -> i128 {
  whole = number.to_int() else panic("a scatter's root fits")
  rest = (number - F64(whole)) * (number + F64(whole))
  i128(whole) * whole + (rest.to_int() else panic("it's at most twice the root"))
}

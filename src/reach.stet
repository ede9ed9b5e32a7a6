// Works out how small or how large the scatter can be, over all the cases of a summary.
//
// A region's limits are only exact once it's a single case. So the most promising region is cut
// down to a single case, over and over, until no region that's left could beat the best of those.

import ./figure { beyond_reach }
import ./fitting { is_fit, scatter }
import ./region { Region }
import ./summary { Summary }
import ./target { Target }

// A scatter times `sign` is greater the further it is toward that end.
pub table End | sign: Int {
  least       | -1
  greatest    | 1
}

// No dataset's scatter is beyond `limit`, and some dataset's is `reached`. They're the same, unless
// the cuts ran out.
pub data Reach { limit: i128, reached: i128? }

// Leaves out the summary's spread, and goes by its other figures.
pub fn scatter_reach(summary: Summary, end: End, most_cuts: Int) -> Reach {
  claim every values: List<Int> {
    if fitting.fits_all_but_spread(summary, values) {
      end.sign * scatter(values) <= end.sign * result.limit
    }
  }

  target = Target(Summary { ..summary, spread: none })
  whole = Region.whole(target)
  var pending = Heap<Lead>(), best = no_room, cuts = 0
  pending.push(Lead { region: whole, promise: promise_of(whole, target, end) }, comes_first)
  while cuts < most_cuts and pending.pop(comes_first) is some(lead) {
    invariant every values: List<Int> {
      if is_fit(target.summary, values) {
        end.sign * scatter(values) <= best or any open in pending.items() {
          open.region.covers(target, values) and end.sign * scatter(values) <= open.promise
        }
      }
    }

    if lead.promise <= best { continue }
    axis = lead.region.widest_axis(target) else {
      best = lead.promise
      continue
    }

    cuts += 1
    (lower, upper) = lead.region.halves(axis)
    (below, above) = (promise_of(lower, target, end), promise_of(upper, target, end))
    pending.push(Lead { region: lower, promise: below, is_next: below > above }, comes_first)
    pending.push(Lead { region: upper, promise: above, is_next: below <= above }, comes_first)
  }

  limit = max(best, pending.unordered().map(open => open.promise).max() else best)
  prove every values: List<Int> {
    if fitting.fits_all_but_spread(summary, values) { is_fit(target.summary, values) }
  }

  Reach { limit: end.sign * limit, reached: if best == no_room { none } else { end.sign * best } }
}

// The better half of a region is next, whatever other regions promise. That gets to a single case
// quickly, and each of those rules out the regions that promise no more.
data Lead { region: Region, promise: i128, is_next: Bool = false }

fn comes_first(a: Lead, b: Lead) -> Bool { (a.is_next, a.promise) > (b.is_next, b.promise) }

// What a region promises if no dataset is in it.
const no_room: i128 = -beyond_reach

// Returns the most that a scatter in the region could be, times the end's sign.
fn promise_of(region: Region, target: Target, end: End) -> i128 {
  claim every values: List<Int> {
    if is_fit(target.summary, values) and region.covers(target, values) {
      end.sign * scatter(values) <= result
    }
  }

  :room(room) = region.examine(target) else return no_room
  match end {
    :least => -room.scatters.low
    :greatest => room.scatters.high
  }
}

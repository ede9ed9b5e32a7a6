// Sorts the datasets that a caller lists into those that can be returned and those that can't.

import ./fitting { is_fit }
import ./listing { distinct_fits, flaw_at, names_every_flaw }
import ./target { Target }

// One that repeats an earlier one, and doesn't fit either, counts as not fitting.
pub type Flaw = does_not_fit | repeat

// A listed dataset that can't be returned. `at` is its place in the list, counted from 0.
pub data LeftOut { at: Int, flaw: Flaw }

// The usable datasets are each in ascending order, and both kinds are in the order of the list.
pub data Sifted { usable: Set<List<Int>>, left_out: List<LeftOut> }

pub fn sift(target: Target, listed: [List<Int>]) -> Sifted {
  claim every values in result.usable { is_fit(target.summary, values) }
  claim result.usable.keys() == distinct_fits(target.summary, listed)
  claim names_every_flaw(result.left_out, target.summary, listed)

  var usable = Set<List<Int>>(), left_out = List<LeftOut>()
  for at, unsorted in listed {
    invariant usable.keys() == distinct_fits(target.summary, listed[..at])
    invariant every named in left_out {
      0 <= named.at < at and flaw_at(target.summary, listed, named.at) == named.flaw
    }

    invariant every earlier in 0..at {
      flaw_at(target.summary, listed, earlier) is none
        or any named in left_out { named.at == earlier }
    }

    invariant every i in 1..left_out.size { left_out[i - 1].at < left_out[i].at }

    values = unsorted.sorted()
    proof listing.repeats_are_among_the_fits(target.summary, listed, at)
    if not target.accepts(values) {
      left_out.push(LeftOut { at, flaw: :does_not_fit })
    } else if usable.has(values) {
      left_out.push(LeftOut { at, flaw: :repeat })
    } else {
      usable.add(values)
    }
  }

  Sifted { usable, left_out }
}

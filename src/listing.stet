// The rules for the datasets that a caller lists in `existing`. Only claims use this, and it calls
// none of the code that they judge.

part proofs/listing

import ./existing { Flaw, LeftOut }
import ./fitting { is_fit }
import ./summary { Summary }

// The listed datasets that fit, each in ascending order, at the place where it's first listed.
pub spec fn distinct_fits(summary: Summary, listed: [List<Int>]) -> [List<Int>] {
  claim every values in listed {
    if is_fit(summary, values.sorted()) { result.has(values.sorted()) }
  }

  claim every values in result {
    is_fit(summary, values) and any other in listed { other.sorted() == values }
  }

  last = listed.last() else return []
  earlier = distinct_fits(summary, listed[..listed.size - 1])
  values = last.sorted()
  if is_fit(summary, values) and not earlier.has(values) { earlier + [values] } else { earlier }
}

// What's wrong with the listed dataset at this place, if anything.
pub spec fn flaw_at(summary: Summary, listed: [List<Int>], at: Int) -> Flaw? {
  values = listed[at].sorted()
  if not is_fit(summary, values) { return :does_not_fit }
  if any earlier in listed[..at] { earlier.sorted() == values } { :repeat } else { none }
}

// Just the listed datasets that have a flaw are named, each once, in order and with that flaw.
pub spec fn names_every_flaw(left_out: [LeftOut], summary: Summary, listed: [List<Int>]) -> Bool {
  (every named in left_out {
    0 <= named.at < listed.size and flaw_at(summary, listed, named.at) == named.flaw
  })
    and (every at in 0..listed.size {
      flaw_at(summary, listed, at) is none or any named in left_out { named.at == at }
    })
    and every i in 1..left_out.size { left_out[i - 1].at < left_out[i].at }
}

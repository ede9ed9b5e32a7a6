// What follows from the rules in listing.stet.

part of listing

// Listing more datasets only adds to the end of those that fit.
pub proof fn earlier_fits_stay_first(summary: Summary, listed: [List<Int>], size: Int) {
  require 0 <= size <= listed.size

  spec earlier = distinct_fits(summary, listed[..size])
  claim earlier.size <= distinct_fits(summary, listed).size
    and distinct_fits(summary, listed)[..earlier.size] == earlier

  if size < listed.size {
    earlier_fits_stay_first(summary, listed[..listed.size - 1], size)
  }
}

pub proof fn repeats_are_among_the_fits(summary: Summary, listed: [List<Int>], at: Int) {
  require 0 <= at < listed.size
  claim (flaw_at(summary, listed, at) == :repeat)
    == distinct_fits(summary, listed[..at]).has(listed[at].sorted())
}

pub proof fn flawless_ones_keep_their_places(summary: Summary, listed: [List<Int>], size: Int) {
  require 0 <= size <= listed.size

  spec fits = distinct_fits(summary, listed[..size])
  claim if every at in 0..size { flaw_at(summary, listed, at) is none } {
    fits.size == size and every at in 0..size { fits[at] == listed[at].sorted() }
  }

  if size > 0 { flawless_ones_keep_their_places(summary, listed, size - 1) }
}

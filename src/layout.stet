// Turns what's known about the extremes and the middle of a dataset into bands for its *free*
// values, which are those that are left when the known ones are taken out.

import ./bands { Band }
import ./span { Span }

// Says that the value at `position`, in ascending order and counting from 0, is in `span`.
pub data Rank { position: Int, span: Span }

// At least `at_or_below` values would have to be `threshold` or less, and at least `above` would
// have to be more. Together that's more values than the dataset has.
pub data Clash { threshold: i128, at_or_below: Int, above: Int }

pub type Layout = bands(List<Band>) | clash(Clash)

// A rank as it affects the free values: those before `capped_until` are at most the span's high
// end, and those from `floored_from` on are at least its low end.
data Limit { span: Span, capped_until: Int, floored_from: Int }

// `known` is in ascending order, and has at most `count` values.
pub fn lay_out(count: Int, scale: Span, ranks: [Rank], known: [Int]) -> Layout {
  free = count - known.size
  var limits = List<Limit>()
  for rank in ranks {
    known_below = count_up_to(known, rank.span.low - 1)
    known_up_to_high = count_up_to(known, rank.span.high)
    capped_until = rank.position + 1 - known_up_to_high
    floored_from = rank.position - known_below
    if capped_until > free {
      above = known.size - known_up_to_high
      return :clash(Clash { threshold: rank.span.high, at_or_below: rank.position + 1, above })
    }

    if floored_from < 0 {
      above = count - rank.position
      return :clash(Clash { threshold: rank.span.low - 1, at_or_below: known_below, above })
    }

    limits.push(Limit { span: rank.span, capped_until, floored_from })
  }

  var bands = List<Band>(), start = 0
  while start < free {
    band = band_from(start, free, scale, limits)
    if band.low > band.high {
      at_or_below = start + 1 + count_up_to(known, band.high)
      return :clash(Clash { threshold: band.high, at_or_below, above: count + 1 - at_or_below })
    }

    bands.push(band)
    start += Int(band.size)
  }

  :bands(bands)
}

// Returns the band of the free value at `start`, and of those after it that have the same limits.
fn band_from(start: Int, free: Int, scale: Span, limits: [Limit]) -> Band {
  var end = free, low = scale.low, high = scale.high
  for limit in limits {
    if start < limit.capped_until {
      high = min(high, limit.span.high)
      end = min(end, limit.capped_until)
    }

    if start < limit.floored_from {
      end = min(end, limit.floored_from)
    } else {
      low = max(low, limit.span.low)
    }
  }

  Band { size: end - start, low, high }
}

fn count_up_to(ascending: [Int], most: i128) -> Int {
  ascending.partition_point(value => value <= most)
}

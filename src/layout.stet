// Turns what's known about the extremes and the middle of a dataset into bands for its *free*
// values, which are those that are left when the known ones are taken out.

part proofs/layout

import ./bands { Band, are_in_order, fill, stay_on }
import ./fitting { how_many_up_to, includes, is_ascending, sum_of_squares }
import ./span { Span }
import ./truth { needs_above, needs_at_or_below }

// Says that the value at `position`, in ascending order and counting from 0, is in `span`.
pub data Rank { position: Int, span: Span }

// At least `at_or_below` values would have to be `threshold` or less, and at least `above` would
// have to be more. Together that's more values than the dataset has.
pub data Clash { threshold: i128, at_or_below: Int, above: Int }

pub type Layout = bands(List<Band>) | clash(Clash)

// A rank as it affects the free values: those before `capped_until` are at most the span's high
// end, and those from `floored_from` on are at least its low end.
data RankLimit { span: Span, capped_until: Int, floored_from: Int }

// The values are a dataset that these arguments of `lay_out` describe.
pub spec fn obey(values: [Int], count: Int, scale: Span, ranks: [Rank], known: [Int]) -> Bool {
  values.size == count
    and is_ascending(values)
    and includes(values, known)
    and (every value in values { scale.low <= value <= scale.high })
    and every rank in ranks {
      0 <= rank.position < count and rank.span.low <= values[rank.position] <= rank.span.high
    }
}

// Each side of the clash is needed by one of the ranks or by the scale, along with the known
// values.
pub spec fn follows(clash: Clash, count: Int, scale: Span, ranks: [Rank], known: [Int]) -> Bool {
  (needs_at_or_below(clash, known, count, scale.high) or any rank in ranks {
    needs_at_or_below(clash, known, rank.position + 1, rank.span.high)
  })
    and (needs_above(clash, known, count, scale.low) or any rank in ranks {
      needs_above(clash, known, count - rank.position, rank.span.low)
    })
}

// Returns what's left when the known values are taken out.
pub spec fn free_part(values: [Int], known: [Int]) -> [Int] {
  last = known.last() else return values
  rest = free_part(values, known[..known.size - 1])
  at = rest.find(last) else return rest
  rest.without(at)
}

// `known` is in ascending order, and has at most `count` values.
pub fn lay_out(count: Int, scale: Span, ranks: [Rank], known: [Int]) -> Layout {
  claim if result is :bands(found) { are_in_order(found) and stay_on(found, scale) }
  claim if result is :clash(clash) and is_ascending(known) {
    clash.at_or_below + clash.above > count and follows(clash, count, scale, ranks, known)
  }

  claim if result is :clash(clash) and (every rank in ranks { rank.position >= 0 }) {
    clash.at_or_below >= 1
  }

  claim every values: List<Int> {
    if is_ascending(known) and obey(values, count, scale, ranks, known) {
      result is :bands(found) and fill(free_part(values, known), found)
    }
  }

  free = count - known.size
  var limits = List<RankLimit>()
  for rank in ranks {
    // Each limit comes from a rank, which is how an empty band is traced back to a clash.
    invariant if is_ascending(known) {
      every earlier in limits {
        any source in ranks { is_limit_of(earlier, source, known) }
      }
    }

    invariant every values: List<Int> {
      if is_ascending(known) and obey(values, count, scale, ranks, known) {
        every earlier in limits { keep_to(free_part(values, known), earlier) }
      }
    }

    known_below = count_up_to(known, rank.span.low - 1)
    known_up_to_high = count_up_to(known, rank.span.high)
    capped_until = rank.position + 1 - known_up_to_high
    floored_from = rank.position - known_below
    limit = RankLimit { span: rank.span, capped_until, floored_from }
    prove every values: List<Int> {
      if is_ascending(known) and obey(values, count, scale, ranks, known) {
        capped_until <= free and floored_from >= 0 and keep_to(free_part(values, known), limit)
      }
    } by {
      rank_gives_limit(values, known, rank, limit)
    }

    if capped_until > free {
      above = known.size - known_up_to_high
      return :clash(Clash { threshold: rank.span.high, at_or_below: rank.position + 1, above })
    }

    if floored_from < 0 {
      above = count - rank.position
      return :clash(Clash { threshold: rank.span.low - 1, at_or_below: known_below, above })
    }

    limits.push(limit)
  }

  prove every values: List<Int> {
    if obey(values, count, scale, ranks, known) {
      free_part(values, known).size == free
        and every value in free_part(values, known) { scale.low <= value <= scale.high }
    }
  } by {
    free_part_is_the_rest(values, known)
  }

  var bands = List<Band>(), start = 0
  while start < free {
    invariant every earlier in bands {
      earlier.low <= low_at(start, scale, limits) and earlier.high <= high_at(start, scale, limits)
    }

    // The free values before `start` fill the bands so far, in every dataset.
    invariant every values: List<Int> {
      if is_ascending(known) and obey(values, count, scale, ranks, known) {
        fill(free_part(values, known)[..start], bands)
      }
    }

    band = band_from(start, free, scale, limits)
    spec end = start + band.size
    proof bounds_ascend(start, end, scale, limits)
    prove every values: List<Int> {
      if is_ascending(known) and obey(values, count, scale, ranks, known) {
        band.low <= band.high and fill(free_part(values, known)[..end], bands + [band])
      }
    } by {
      next_band_is_filled(free_part(values, known), bands, band, start, scale, limits)
    }

    if band.low > band.high {
      at_or_below = start + 1 + count_up_to(known, band.high)
      clash = Clash { threshold: band.high, at_or_below, above: count + 1 - at_or_below }
      prove if is_ascending(known) { follows(clash, count, scale, ranks, known) } by {
        empty_band_is_a_clash(clash, start, count, scale, ranks, known, limits)
      }

      return :clash(clash)
    }

    bands.push(band)
    start += Int(band.size)
  }

  :bands(bands)
}

// Returns the band of the free value at `start`, and of those after it that have the same limits.
fn band_from(start: Int, free: Int, scale: Span, limits: [RankLimit]) -> Band {
  proved require start < free
  claim 1 <= result.size <= free - start
  claim result.low == low_at(start, scale, limits)
  claim result.high == high_at(start, scale, limits)
  claim every limit in limits {
    start >= limit.capped_until or start + result.size <= limit.capped_until
  }

  var end = free, low = scale.low, high = scale.high
  for limit in limits {
    if start < limit.capped_until {
      high = min(high, limit.span.high)
      end = min(end, limit.capped_until)
    }

    if start < limit.floored_from {
      end = min(end, limit.floored_from)
    } else {
      low = max(low, limit.span.low)
    }
  }

  Band { size: end - start, low, high }
}

fn count_up_to(ascending: [Int], most: i128) -> Int {
  claim if is_ascending(ascending) { result == how_many_up_to(ascending, most) }

  ascending.partition_point(value => value <= most)
}

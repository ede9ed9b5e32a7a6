// Why the free values of every dataset fill the bands that layout.stet makes.

part of layout

proof fn free_part_has_the_other_copies(values: [Int], known: [Int]) {
  require includes(values, known), is_ascending(values)
  claim is_ascending(free_part(values, known))
  claim is_permutation(values, free_part(values, known) + known)

  if known.last() is some(last) {
    earlier = known[..known.size - 1]
    free_part_has_the_other_copies(values, earlier)
  }
}

pub proof fn free_part_is_the_rest(values: [Int], known: [Int]) {
  require includes(values, known), is_ascending(values)

  free = free_part(values, known)
  claim is_ascending(free) and free.size == values.size - known.size
  claim every value in free { values.has(value) }
  claim values.sum() == free.sum() + known.sum()
  claim sum_of_squares(values) == sum_of_squares(free) + sum_of_squares(known)

  free_part_has_the_other_copies(values, known)
}

proof fn smallest_come_first(values: [Int], most: Int) {
  require is_ascending(values)
  claim every at in 0..values.size { (values[at] <= most) == (at < how_many_up_to(values, most)) }

  if values.size > 0 { smallest_come_first(values[..values.size - 1], most) }
}

proof fn counts_add_up(values: [Int], known: [Int], most: Int) {
  require includes(values, known), is_ascending(values)
  claim how_many_up_to(values, most)
    == how_many_up_to(free_part(values, known), most) + how_many_up_to(known, most)

  free_part_has_the_other_copies(values, known)
}

spec fn keep_to(free: [Int], limit: RankLimit) -> Bool {
  every at in 0..free.size {
    (at >= limit.capped_until or free[at] <= limit.span.high)
      and (at < limit.floored_from or free[at] >= limit.span.low)
  }
}

proof fn rank_gives_limit(values: [Int], known: [Int], rank: Rank, limit: RankLimit) {
  require includes(values, known), is_ascending(values), limit.span == rank.span
  require 0 <= rank.position < values.size, rank.span.low <= values[rank.position] <= rank.span.high
  require limit.capped_until == rank.position + 1 - how_many_up_to(known, rank.span.high)
  require limit.floored_from == rank.position - how_many_up_to(known, rank.span.low - 1)

  free = free_part(values, known)
  claim limit.capped_until <= values.size - known.size and limit.floored_from >= 0
  claim keep_to(free, limit)

  free_part_is_the_rest(values, known)
  smallest_come_first(values, rank.span.high)
  counts_add_up(values, known, rank.span.high)
  smallest_come_first(values, rank.span.low - 1)
  counts_add_up(values, known, rank.span.low - 1)
  smallest_come_first(free, rank.span.high)
  smallest_come_first(free, rank.span.low - 1)
}

spec fn low_at(at: Int, scale: Span, limits: [RankLimit]) -> Int {
  claim result >= scale.low

  limit = limits.last() else return scale.low
  low = low_at(at, scale, limits[..limits.size - 1])
  if at >= limit.floored_from { max(low, limit.span.low) } else { low }
}

spec fn high_at(at: Int, scale: Span, limits: [RankLimit]) -> Int {
  claim result <= scale.high

  limit = limits.last() else return scale.high
  high = high_at(at, scale, limits[..limits.size - 1])
  if at < limit.capped_until { min(high, limit.span.high) } else { high }
}

proof fn bounds_ascend(earlier: Int, later: Int, scale: Span, limits: [RankLimit]) {
  require earlier <= later
  claim low_at(earlier, scale, limits) <= low_at(later, scale, limits)
  claim high_at(earlier, scale, limits) <= high_at(later, scale, limits)

  if limits.size > 0 {
    bounds_ascend(earlier, later, scale, limits[..limits.size - 1])
  }
}

proof fn next_band_is_filled(
  free: [Int],
  bands: [Band],
  band: Band,
  start: Int,
  scale: Span,
  limits: [RankLimit],
) {
  end = start + band.size

  require 0 <= start < end <= free.size, fill(free[..start], bands)
  require band.low == low_at(start, scale, limits), band.high == high_at(start, scale, limits)
  require every value in free { scale.low <= value <= scale.high }
  require every limit in limits { keep_to(free, limit) }
  require every limit in limits { start >= limit.capped_until or end <= limit.capped_until }

  claim band.low <= band.high and fill(free[..end], bands + [band])

  prove every at in start..end { band.low <= free[at] <= band.high }
}

spec fn is_limit_of(limit: RankLimit, rank: Rank, known: [Int]) -> Bool {
  limit.span == rank.span
    and limit.capped_until == rank.position + 1 - how_many_up_to(known, rank.span.high)
    and limit.floored_from == rank.position - how_many_up_to(known, rank.span.low - 1)
}

proof fn empty_band_is_a_clash(
  clash: Clash,
  start: Int,
  count: Int,
  scale: Span,
  ranks: [Rank],
  known: [Int],
  limits: [RankLimit],
) {
  require 0 <= start < count - known.size
  require every limit in limits {
    any rank in ranks { is_limit_of(limit, rank, known) }
  }

  require clash.threshold == high_at(start, scale, limits) < low_at(start, scale, limits)
  require clash.at_or_below == start + 1 + how_many_up_to(known, clash.threshold)
  require clash.above == count + 1 - clash.at_or_below
  claim follows(clash, count, scale, ranks, known)
}

// Why the scatter of every dataset in a region is one that region.stet allows for.

part of region

proof fn total_is_within_the_bands(values: [Int], target: Target, free: [Band]) {
  scale = target.scale()
  rest = layout.free_part(values, target.known)
  least = target.known_total + bands.least_total(free)
  most = target.known_total + bands.greatest_total(free)

  require fits_positions(target.summary, values)
  require bands.fill(rest, free), bands.stay_on(free, scale)

  claim target.summary.count * scale.low <= least <= values.sum()
  claim values.sum() <= most <= target.summary.count * scale.high

  target.holds_for(values)
  layout.free_part_is_the_rest(values, target.known)
  bands.total_is_bounded(rest, free)
  bands.totals_are_on_scale(rest, free, scale)
  fitting.total_is_on_scale(target.known, scale.low, scale.high)
}

spec fn top_of(free: [Band]) -> Int {
  if free.last() is some(band) { band.high } else { 0 }
}

// What's known of the scatter of a dataset whose total is one of `totals`.
// `least` and `most` are the bounds for the first of those.
spec fn is_bounded(
  scatter: Int,
  count: Int,
  totals: Span,
  level: Int,
  top: Int,
  least: Int,
  most: Int,
) -> Bool {
  width = totals.high - totals.low
  scatter >= 0
    and scatter >= least + min(count * (2 * level + 1) - totals.low - totals.high, 0) * width
    and scatter <= most + max(2 * (count * top - totals.low), 0) * width
    and (width != 0 or (scatter - least) % (2 * count) == 0)
}

proof fn scatter_is_bounded(
  values: [Int],
  target: Target,
  free: [Band],
  totals: Span,
  level: Int,
  least: Int,
  most: Int,
) {
  count = target.summary.count
  rest = layout.free_part(values, target.known)
  first = totals.low
  free_total = first - target.known_total
  spare = free_total - bands.least_total(free)
  least_squares = (2 * level + 1) * free_total + bands.level_cost(free, level)
  most_squares = bands.greatest_squares(free, spare)

  require fits_positions(target.summary, values), first <= values.sum() <= totals.high
  require bands.are_in_order(free), bands.fill(rest, free), spare >= 0
  require least == count * (target.known_squares + least_squares) - first * first
  require most == count * (target.known_squares + most_squares) - first * first

  claim is_bounded(scatter(values), count, totals, level, top_of(free), least, most)

  extra = values.sum() - first
  width = totals.high - first
  top = top_of(free)
  squares = sum_of_squares(rest)
  target.holds_for(values)
  layout.free_part_is_the_rest(values, target.known)
  prove rest.sum() == free_total + extra
  prove scatter(values)
    == count * (target.known_squares + squares) - (first + extra) * (first + extra)

  // Each side writes the scatter as its bound, a part whose sign is known, and a slope times
  // `extra`.
  bands.squares_are_at_least(rest, free, level)
  above_least = squares - least_squares - (2 * level + 1) * extra
  prove above_least >= 0 and above_least % 2 == 0
  prove scatter(values)
    == least + count * above_least + (count * (2 * level + 1) - 2 * first - extra) * extra
  prove count * above_least >= 0
  product_is_at_least(
    count * (2 * level + 1) - 2 * first - extra,
    count * (2 * level + 1) - first - totals.high,
    extra,
    width,
  )
  if width == 0 {
    prove scatter(values) - least == (2 * count) * (above_least / 2)
    prove (scatter(values) - least) % (2 * count) == 0
  }

  prove every value in rest { value <= top }
  bands.squares_are_at_most(rest, free, spare, top, top)
  below_most = most_squares + 2 * top * extra - squares
  prove below_most >= 0
  prove scatter(values) == most - count * below_most - (2 * first + extra - 2 * count * top) * extra
  prove count * below_most >= 0
  product_is_at_least(2 * first + extra - 2 * count * top, -2 * (count * top - first), extra, width)
}

proof fn product_is_at_least(slope: Int, least_slope: Int, extra: Int, width: Int) {
  require least_slope <= slope, 0 <= extra <= width
  claim slope * extra >= min(least_slope, 0) * width
}

spec fn pins(rank: Rank, position: Int, value: Int) -> Bool {
  rank.position == position and rank.span.low <= value <= rank.span.high
}

proof fn clash_is_forced(clash: Clash, target: Target, ranks: [Rank], placing: Placing) {
  count = target.summary.count
  known = target.summary.known

  require layout.follows(clash, count, target.scale(), ranks, target.known), ranks.size == 4
  require pins(ranks[0], 0, placing.smallest), pins(ranks[1], count - 1, placing.largest)
  require pins(ranks[2], (count - 1) / 2, placing.lower_middle)
  require pins(ranks[3], count / 2, placing.upper_middle)
  require target.scale().low <= placing.smallest, placing.largest <= target.scale().high

  claim placing.forces(clash, target.summary)

  prove how_many_up_to(target.known, clash.threshold) == how_many_up_to(known, clash.threshold)
  higher_needs_more(clash, target, count, ranks[0].span.low, placing.smallest)
  higher_needs_more(clash, target, 1, ranks[1].span.low, placing.largest)
  higher_needs_more(clash, target, count / 2 + 1, ranks[2].span.low, placing.lower_middle)
  higher_needs_more(clash, target, (count + 1) / 2, ranks[3].span.low, placing.upper_middle)
}

proof fn higher_needs_more(clash: Clash, target: Target, many: Int, low: Int, value: Int) {
  require low <= value
  claim if needs_above(clash, target.known, many, low) {
    needs_above(clash, target.summary.known, many, value)
  }

  prove how_many_up_to(target.known, low - 1) <= how_many_up_to(target.known, value - 1)
}

// A summary leaves some things open, such as the exact total, or which two values are in the
// middle. A region is a block of those cases, which arithmetic may be able to rule out all at once.
// If it can't, the region is cut in half, so a wide scale needn't be tried case by case.

part proofs/region

import ./bands { Band }
import ./figure { beyond_reach }
import ./fitting {
  fits_positions, gives_mean, gives_spread, how_many_up_to, is_ascending, is_fit, scatter,
  sum_of_squares,
}
import ./ladder { Gap, Ladder }
import ./layout { Clash, Layout, Rank }
import ./span { Span }
import ./target { Target }
import ./truth { Placing, needs_above }

pub data Region { smallest: Span, lower_middle: Span, middle_sum: Span, total: Span }

pub table Axis {
  smallest
  lower_middle
  middle_sum
  total
}

// What a region leaves possible for the free values. This is exact once the region is a single
// case, in that it has their least and their greatest sum of squares that could fit.
pub data Room { bands: List<Band>, totals: Span, scatters: Span }

// Returns the first and the last of the room's scatters that are `wanted`, or else an empty span.
pub fn Room.scatters_within(self, wanted: Span, target: Target) -> Span {
  step = if @totals.width() == 0 { 2 * target.summary.count } else { 1 }
  Ladder { span: @scatters, step }.within(wanted)
}

pub type Finding =
  | room(Room)
  | crowded
  | wrong_total(Gap)
  | wrong_scatter(Gap)
  | elsewhere  // Its values can have a total that fits, but those cases are in other regions.

// What a finding says of a dataset in its region, which may have the wrong mean or spread.
pub spec fn Finding.is_true_of(self, target: Target, values: [Int]) -> Bool {
  has_mean = gives_mean(target.summary, values.sum())
  match self {
    :room(_) => true
    :crowded | :elsewhere => false
    :wrong_total(gap) => gap.allows(values.sum()) and not has_mean
    :wrong_scatter(gap) => not has_mean or gap.allows(scatter(values))
  }
}

// The values, which are in ascending order, belong to one of the region's cases. Values whose mean
// is wrong count as having the nearest total that's right, since a reason has to be true of them
// too.
pub spec fn Region.covers(self, target: Target, values: [Int]) -> Bool {
  least = max(target.totals.low, target.summary.count * target.scale().low)
  most = min(target.totals.high, target.summary.count * target.scale().high)
  @covers_positions(values)
    and (least > most or @total.low <= max(least, min(values.sum(), most)) <= @total.high)
}

pub spec fn Region.covers_positions(self, values: [Int]) -> Bool {
  if values.size == 0 { return false }
  lower_middle = values[(values.size - 1) / 2]
  @smallest.low <= values[0] <= @smallest.high
    and @lower_middle.low <= lower_middle <= @lower_middle.high
    and @middle_sum.low <= lower_middle + values[values.size / 2] <= @middle_sum.high
}

pub spec fn Region.has(self, placing: Placing) -> Bool {
  @smallest.low <= placing.smallest <= @smallest.high
    and @lower_middle.low <= placing.lower_middle <= @lower_middle.high
    and @middle_sum.low <= placing.lower_middle + placing.upper_middle <= @middle_sum.high
}

// Returns the region that has every case.
pub fn Region.whole(target: Target) -> Region {
  claim every placing: Placing {
    if placing.suits(target.summary) { result.has(placing) }
  }

  claim every values: List<Int> {
    if fits_positions(target.summary, values) { result.covers(target, values) }
  } by {
    target.holds_for(values)
  }

  count = target.summary.count
  scale = target.scale()
  var smallest = target.smallest()
  if target.summary.has_range() {
    smallest = smallest.within(target.largest().minus(target.distances()))
  }

  middle_sum = target.possible_middle_sums().within(target.middle_sums)
  lowest_middle = if count % 2 == 1 { middle_sum.low.floor_div(2) } else { scale.low }
  Region {
    smallest,
    lower_middle: Span { low: lowest_middle, high: middle_sum.high.floor_div(2) },
    middle_sum,
    total: target.totals.within(Span { low: count * scale.low, high: count * scale.high }),
  }
}

// Returns the axis along which the region is least settled, or none if it's a single case. The
// smallest and the middle values only need settling if a figure depends on them.
//
// Once the lower middle value is settled, the bands are exact for a span of middle sums, so that
// needn't be cut. Cutting it does sharpen some limits on a spread, and refutes a few more
// summaries. That's cheap for single ratings, which have at most three middle sums. With several
// items the span can be long, and cutting it can make tightening a limit ten times as slow.
pub fn Region.widest_axis(self, target: Target) -> Axis? {
  summary = target.summary
  var axis: Axis? = if @total.width() > 0 { :total } else { none }
  var widest = max(@total.width() / summary.count, 0)
  for (other, span, needs_settling) in [
    (Axis.lower_middle, @lower_middle, summary.median is not none),
    (Axis.smallest, @smallest, summary.has_range()),
    (Axis.middle_sum, @middle_sum, summary.median is not none and summary.items == 1),
  ] {
    if needs_settling and span.width() > widest {
      axis = other
      widest = span.width()
    }
  }

  axis
}

// Returns the lower half and the upper half.
pub fn Region.halves(self, axis: Axis) -> (Region, Region) {
  claim every target: Target {
    every values: List<Int> {
      if @covers(target, values) {
        result.0.covers(target, values) or result.1.covers(target, values)
      }
    }
  }

  claim every values: List<Int> {
    if @covers_positions(values) {
      result.0.covers_positions(values) or result.1.covers_positions(values)
    }
  }

  claim every placing: Placing {
    if @has(placing) { result.0.has(placing) or result.1.has(placing) }
  }

  var lower = self, upper = self
  match axis {
    :smallest => (lower.smallest, upper.smallest) = @smallest.halves()
    :lower_middle => (lower.lower_middle, upper.lower_middle) = @lower_middle.halves()
    :middle_sum => (lower.middle_sum, upper.middle_sum) = @middle_sum.halves()
    :total => (lower.total, upper.total) = @total.halves()
  }

  (lower, upper)
}

// Returns why no dataset in the region fits, or else the room that's left for one.
pub fn Region.examine(self, target: Target) -> Finding {
  claim every values: List<Int> {
    if is_fit(target.summary, values) and @covers(target, values) {
      result is :room(room) and room.scatters.low <= scatter(values) <= room.scatters.high
    }
  }

  claim if result is :wrong_total(gap) { gap.rules_out(target.totals) }
  claim if result is :wrong_scatter(gap) { gap.rules_out(target.scatters) }
  claim every values: List<Int> {
    if fits_positions(target.summary, values) and @covers(target, values) {
      result.is_true_of(target, values)
    }
  }

  free = match @lay_out(target) {
    :bands(found) => found
    :clash(_) => return :crowded
  }

  band_totals = bands.totals(free).shifted(target.known_total)
  prove every values: List<Int> {
    if fits_positions(target.summary, values) and @covers(target, values) {
      bands.fill(layout.free_part(values, target.known), free)
        and target.summary.count * target.scale().low <= band_totals.low <= values.sum()
        and values.sum() <= band_totals.high <= target.summary.count * target.scale().high
        and target.totals.has(i128(values.sum())) == gives_mean(target.summary, values.sum())
        and 0 <= scatter(values) < beyond_reach
        and target.scatters.has(i128(scatter(values)))
          == gives_spread(target.summary, scatter(values))
    }
  } by {
    target.holds_for(values)
    total_is_within_the_bands(values, target, free)
  }

  if Ladder { span: band_totals }.gap_at(target.totals) is some(gap) { return :wrong_total(gap) }

  totals = band_totals.within(@total)
  if totals.is_empty() { return :elsewhere }

  scatters = possible_scatters(target, free, totals)
  if scatters.gap_at(target.scatters) is some(gap) { return :wrong_scatter(gap) }
  :room(Room { bands: free, totals, scatters: scatters.within(target.scatters) })
}

// Returns the bands of the free values, or why there's no place for them. The total plays no part.
pub fn Region.lay_out(self, target: Target) -> Layout {
  claim if result is :clash(clash) { clash.at_or_below + clash.above > target.summary.count }
  claim if result is :clash(clash) { clash.at_or_below >= 1 }
  claim every placing: Placing {
    if result is :clash(clash) and placing.suits(target.summary) and @has(placing) {
      placing.forces(clash, target.summary)
    }
  }

  ranks = @ranks(target)
  laid_out = layout.lay_out(target.summary.count, target.scale(), ranks, target.known)
  prove every placing: Placing {
    if laid_out is :clash(clash) and placing.suits(target.summary) and @has(placing) {
      placing.forces(clash, target.summary)
    }
  } by {
    if laid_out is :clash(found) { clash_is_forced(found, target, ranks, placing) }
  }

  laid_out
}

fn Region.ranks(self, target: Target) -> [Rank; 4] {
  claim every values: List<Int> {
    if fits_positions(target.summary, values) and @covers_positions(values) {
      layout.obey(values, target.summary.count, target.scale(), result, target.known)
    }
  }

  count = target.summary.count
  var largest = target.largest()
  if target.summary.has_range() { largest = largest.within(@smallest.plus(target.distances())) }

  upper_middle = @middle_sum.minus(@lower_middle)

  [
    Rank { position: 0, span: @smallest },
    Rank { position: count - 1, span: largest },
    Rank { position: (count - 1) / 2, span: @lower_middle },
    Rank { position: count / 2, span: upper_middle },
  ]
}

// Returns the scatters of the datasets that have these free values and one of these totals.
fn possible_scatters(target: Target, free: [Band], totals: Span) -> Ladder {
  proved require bands.are_in_order(free)
  proved require totals.low >= target.known_total + bands.least_total(free)
  claim every values: List<Int> {
    if fits_positions(target.summary, values)
        and totals.low <= values.sum() <= totals.high
        and bands.fill(layout.free_part(values, target.known), free) {
      result.has(scatter(values))
    }
  }

  count = target.summary.count
  free_total = totals.low - target.known_total
  level = bands.level_for(free, free_total)
  least = target.scatter(totals.low, bands.least_squares(free, free_total, level))
  most = target.scatter(totals.low, bands.most_squares(free, free_total - bands.totals(free).low))

  prove every values: List<Int> {
    if fits_positions(target.summary, values)
        and totals.low <= values.sum() <= totals.high
        and bands.fill(layout.free_part(values, target.known), free) {
      is_bounded(scatter(values), count, totals, level, top_of(free), least, most)
    }
  } by {
    scatter_is_bounded(values, target, free, totals, level, least, most)
  }

  // A square is odd exactly when its root is, so with one total, the sum of squares goes up by
  // twos.
  if totals.width() == 0 {
    return Ladder { span: Span { low: least, high: most }, step: 2 * count }
  }

  // Those are for the first total. Each 1 that's added to it changes them by no more than this.
  fall = min(count * (2 * level + 1) - totals.low - totals.high, 0)
  rise = max(2 * (count * free[free.size - 1].high - totals.low), 0)
  Ladder {
    span: Span { low: max(least + fall * totals.width(), 0), high: most + rise * totals.width() },
  }
}

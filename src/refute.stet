// Looks for an arithmetic reason why no dataset can fit a summary. Nothing here builds a dataset.

import ./explain { explain }
import ./fitting {
  fits_all_but_spread, fits_extremes, fits_positions, highest_value, is_fit, is_on_scale,
  lowest_value, scatter,
}
import ./ladder { Gap, Ladder }
import ./layout { Clash }
import ./reach { scatter_reach }
import ./reason { Reason, Refutation }
import ./region { Finding, Region }
import ./span { Span }
import ./summary { Extreme, Summary }
import ./target { Target }
import ./truth { Placing, is_true_of }

// This many regions are cut up even if they're already ruled out. That's enough to settle each case
// of a summary on a short scale, which gives the reason its tightest numbers.
const regions_to_sharpen = 2_000

// After this many regions, which takes about a second, a pass over them gives up.
const regions_to_examine = 1_000_000

// Up to this size, a one-sided limit on a spread is tightened until a dataset reaches it. The
// hardest such summaries take about 30,000 cuts. A larger one gets `cuts_to_tighten`.
const count_to_tighten_fully = 200
const points_to_tighten_fully = 101
const cuts_to_tighten = 20_000

// Returns none if the arithmetic leaves room for a dataset, which doesn't show that there is one.
pub fn refute(target: Target) -> Refutation? {
  claim if result is some(refutation) { is_true_of(refutation.reason, target.summary) }
  claim every values: List<Int> {
    if is_fit(target.summary, values) { result is none }
  }

  var reason = try (direct_conflict(target) else crowding(target) else rule_out_every_case(target))
  if reason is :spread(_) and impossible_mean(target.summary) is some(gap) { reason = :mean(gap) }

  var may_be_loose = false
  if reason is :spread(gap) and one_sided_limit(target.summary, gap) is some(limit) {
    reason = :spread(limit.gap)
    may_be_loose = not limit.is_reached
  }

  Refutation { reason, explanation: explain(target.summary, reason, may_be_loose) }
}

// Finds a figure that's wrong by itself, or against the scale and the stated extremes.
fn direct_conflict(target: Target) -> Reason? {
  claim if result is some(reason) { is_true_of(reason, target.summary) }
  claim if result is none { has_room_for_known(target.summary) }
  claim every values: List<Int> {
    if is_fit(target.summary, values) { result is none }
  } by {
    target.holds_for(values)
    layout.free_part_is_the_rest(values, target.known)
  }

  summary = target.summary
  if summary.known.size > summary.count { return :too_many_known }

  scale = target.scale()
  if summary.known.first_where(value => not scale.has(value)) is some(value) {
    return :off_scale(value)
  }

  if summary.items == 1 {
    if summary.minimum is some(minimum) and not scale.has(minimum) { return :off_scale(minimum) }
    if summary.maximum is some(maximum) and not scale.has(maximum) { return :off_scale(maximum) }
  }

  possible = Ladder { span: scale }
  if forms_disagree(summary, :minimum) { return :forms_disagree(:minimum) }
  if possible.gap_at(target.minimums) is some(gap) { return :minimum(gap) }
  if forms_disagree(summary, :maximum) { return :forms_disagree(:maximum) }
  if possible.gap_at(target.maximums) is some(gap) { return :maximum(gap) }
  if target.smallest().low > target.largest().high {
    proof extremes_cross(target, target.smallest().low, target.largest().high)
    return :minimum_above_maximum
  }

  if summary.spread is some(spread) and spread.denominator(summary.count, summary.items) == 0 {
    return :sample_of_one
  }

  if forms_disagree(summary, :range) { return :forms_disagree(:range) }
  if possible_ranges(target).gap_at(target.ranges) is some(gap) { return :range(gap) }

  middle_sums = target.possible_middle_sums()
  :median(try middle_sums.gap_at(target.middle_sums))
}

fn forms_disagree(summary: Summary, extreme: Extreme) -> Bool {
  claim result == is_true_of(:forms_disagree(extreme), summary)
  claim every values: List<Int> {
    if fits_positions(summary, values) { not result }
  }

  (some(whole), some(printed)) = summary.forms_of(extreme) else return false
  proof printed.rounds_alike(whole, summary.items)
  not printed.numerators(1).has(whole)
}

proof fn extremes_cross(target: Target, least: i128, most: i128) {
  summary = target.summary

  require is_on_scale(summary, least), fitting.gives_minimum(summary, least)
  require is_on_scale(summary, most), fitting.gives_maximum(summary, most)
  require target.smallest().low > target.largest().high

  claim truth.has_minimum_above_maximum(summary)
}

spec fn has_room_for_known(summary: Summary) -> Bool {
  summary.known.size <= summary.count
    and every value in summary.known { is_on_scale(summary, value) }
}

fn possible_ranges(target: Target) -> Ladder {
  claim every values: List<Int> {
    if fits_extremes(target.summary, values) { result.has(values[values.size - 1] - values[0]) }
  }

  if target.summary.count == 1 { return Ladder { span: Span.only(0) } }
  smallest = target.smallest()
  largest = target.largest()
  Ladder {
    span: Span { low: max(largest.low - smallest.high, 0), high: largest.high - smallest.low },
  }
}

// Finds that the known values, the median and the extremes clash, wherever the last two go.
fn crowding(target: Target) -> Reason? {
  proved require has_room_for_known(target.summary)
  claim if result is some(reason) { is_true_of(reason, target.summary) }
  claim every values: List<Int> {
    if fits_positions(target.summary, values) { result is none }
  }

  scale = target.scale()

  // A clash doesn't depend on the total, so cutting along that would only repeat the work.
  var pending: List<Region> = [Region { ..Region.whole(target), total: Span.only(0) }]
  var clashes = Set<Clash>()
  for _ in 0..regions_to_examine {
    invariant every values: List<Int> {
      if fits_positions(target.summary, values) {
        any open in pending { open.covers_positions(values) }
      }
    }

    invariant every clash in clashes { clash.at_or_below + clash.above > target.summary.count }
    invariant every clash in clashes { scale.low <= clash.threshold < scale.high }
    invariant every placing: Placing {
      if placing.suits(target.summary) {
        (any open in pending { open.has(placing) })
          or any clash in clashes { placing.forces(clash, target.summary) }
      }
    }

    region = pending.pop() else return :crowded(clashes.keys())
    if region.lay_out(target) is :clash(clash) {
      prove every placing: Placing {
        if placing.suits(target.summary) and placing.forces(clash, target.summary) {
          scale.low <= clash.threshold < scale.high
        }
      } by {
        forced_clash_is_on_scale(clash, target.summary, placing)
      }

      // Any other clash is for an upper middle value that's off the scale, so it can't arise.
      if scale.low <= clash.threshold < scale.high { clashes.add(clash) }
      continue
    }

    (lower, upper) = region.halves(try region.widest_axis(target))
    pending.push(lower)
    pending.push(upper)
  }

  none
}

proof fn forced_clash_is_on_scale(clash: Clash, summary: Summary, placing: Placing) {
  require has_room_for_known(summary), placing.suits(summary), placing.forces(clash, summary)
  require clash.at_or_below >= 1, clash.at_or_below + clash.above > summary.count
  claim lowest_value(summary) <= clash.threshold < highest_value(summary)
}

fn rule_out_every_case(target: Target) -> Reason? {
  claim if result is some(reason) { is_true_of(reason, target.summary) }
  claim every values: List<Int> {
    if is_fit(target.summary, values) { result is none }
  }

  var pending: List<Region> = [Region.whole(target)], obstacles = Obstacles {}, examined = 0
  while pending.pop() is some(region) {
    decreases regions_to_examine - examined
    invariant every values: List<Int> {
      if is_fit(target.summary, values) {
        any open in pending { open.covers(target, values) }
      }
    }

    // A dataset that only has the wrong spread is still pending, or within the limits so far.
    invariant if obstacles.scatters is some(gap) { gap.rules_out(target.scatters) }
    invariant every values: List<Int> {
      if fits_all_but_spread(target.summary, values) {
        (any open in pending { open.covers(target, values) })
          or (obstacles.scatters is some(gap) and gap.allows(scatter(values)))
      }
    }

    // So is one that has the wrong mean, unless the spread will be blamed.
    invariant if obstacles.totals is some(gap) { gap.rules_out(target.totals) }
    invariant every values: List<Int> {
      if fits_positions(target.summary, values) {
        (any open in pending { open.covers(target, values) })
          or obstacles.scatters is not none
          or (obstacles.totals is some(gap) and gap.allows(values.sum()))
      }
    }

    if examined >= regions_to_examine { return none }
    examined += 1

    finding = region.examine(target)
    should_cut = match finding {
      :room(_) => true
      :wrong_total(_) | :wrong_scatter(_) => examined <= regions_to_sharpen
      :crowded | :elsewhere => false
    }

    if should_cut and region.widest_axis(target) is some(axis) {
      (lower, upper) = region.halves(axis)
      pending.push(lower)
      pending.push(upper)
      continue
    }

    match finding {
      :room(_) => return none
      :crowded | :elsewhere => {}
      :wrong_total(gap) => obstacles.totals = gap.shared_with(obstacles.totals else Gap {})
      :wrong_scatter(gap) => obstacles.scatters = gap.shared_with(obstacles.scatters else Gap {})
    }
  }

  obstacles.reason()
}

// Finds that the mean can't be, whatever the spread. A region that's ruled out by its spread isn't
// cut down to single cases, so it can hide that none of them has the mean either.
fn impossible_mean(summary: Summary) -> Gap? {
  claim if result is some(gap) { is_true_of(:mean(gap), summary) }

  :mean(gap) = try rule_out_every_case(Target(Summary { ..summary, spread: none })) else return none
  gap
}

data OneSidedLimit { gap: Gap, is_reached: Bool }

// Tightens a gap in the scatters, if every dataset is on the same side of it. A gap can have a side
// that no dataset is on, since a region that was ruled out as a whole may have had none in it.
fn one_sided_limit(summary: Summary, gap: Gap) -> OneSidedLimit? {
  claim if result is some(limit) and is_true_of(:spread(gap), summary) {
    is_true_of(:spread(limit.gap), summary)
  }

  points = summary.possible_values().width() + 1
  tightens_fully = summary.count <= count_to_tighten_fully and points <= points_to_tighten_fully
  cuts = if tightens_fully { Int.max_value() } else { cuts_to_tighten }

  if gap.below is some(below) {
    greatest = scatter_reach(summary, :greatest, cuts)
    if gap.above is none or (gap.above is some(above) and greatest.limit < above) {
      limit = min(below, greatest.limit)
      return OneSidedLimit { gap: Gap { below: limit }, is_reached: greatest.reached == limit }
    }
  }

  above = try gap.above
  least = scatter_reach(summary, :least, cuts)
  if gap.below is some(below) and least.limit <= below { return none }
  limit = max(above, least.limit)
  OneSidedLimit { gap: Gap { above: limit }, is_reached: least.reached == limit }
}

// What ruled out the regions so far.
data Obstacles { totals: Gap? = none, scatters: Gap? = none }

// Blames the figure that stopped the cases which got furthest.
fn Obstacles.reason(self) -> Reason? {
  if @scatters is some(gap) { return :spread(gap) }
  :mean(try @totals)
}

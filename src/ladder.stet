// The evenly spaced values that a statistic could take, and how a stated figure sits among them.

import ./span { Span }

// The numbers from `span.low` to `span.high`, `step` apart. Both ends are among them.
pub data Ladder { span: Span, step: i128 = 1 } where step >= 1

pub spec fn Ladder.has(self, number: Int) -> Bool {
  @span.low <= number <= @span.high and (number - @span.low) % @step == 0
}

// The nearest that a statistic could come to its stated figure, from each side. Whatever the data,
// the statistic is at most `below` or at least `above`. A side that it can't be on is none.
pub data Gap { below: i128? = none, above: i128? = none }

// The number is within one of the gap's limits.
internal spec fn Gap.allows(self, number: Int) -> Bool {
  (@below is some(below) and number <= below) or (@above is some(above) and number >= above)
}

// Nothing that the gap allows is in `stated`.
internal spec fn Gap.rules_out(self, stated: Span) -> Bool {
  stated.low > stated.high or not (@allows(stated.low) or @allows(stated.high))
}

// Returns the first and the last rung that are in `stated`, or an empty span if no rung is.
pub fn Ladder.within(self, stated: Span) -> Span {
  claim every rung: i128 {
    if @has(rung) and stated.has(rung) { result.has(rung) }
  }

  shared = @span.within(stated)
  Span {
    low: shared.low + (@span.low - shared.low).floor_mod(@step),
    high: shared.high - (shared.high - @span.low).floor_mod(@step),
  }
}

// If no rung is in `stated`, returns the nearest ones that aren't.
pub fn Ladder.gap_at(self, stated: Span) -> Gap? {
  claim every rung: i128 {
    if @has(rung) and stated.has(rung) { result is none }
  }

  claim if result is none { not @span.within(stated).is_empty() }
  claim if result is some(gap) { gap.rules_out(stated) }
  claim every rung: i128 {
    if result is some(gap) and stated.marks_a_place() and @has(rung) { gap.allows(rung) }
  }

  rungs = @within(stated)
  if not rungs.is_empty() { return none }
  Gap {
    below: if rungs.high >= @span.low { rungs.high } else { none },
    above: if rungs.low <= @span.high { rungs.low } else { none },
  }
}

// Returns the gap that two cases leave between them.
pub fn Gap.shared_with(self, other: Gap) -> Gap {
  claim every number: i128 {
    result.allows(number) == (@allows(number) or other.allows(number))
  }

  var gap = self
  if other.below is some(below) { gap.below = max(below, @below else below) }
  if other.above is some(above) { gap.above = min(above, @above else above) }
  gap
}

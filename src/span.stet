// A run of whole numbers.

// Both ends are included, so a span is empty if `low` is above `high`.
pub data Span { low: i128, high: i128 }

pub fn Span.only(number: i128) -> Span { Span { low: number, high: number } }

pub fn Span.has(self, number: i128) -> Bool { @low <= number <= @high }

pub fn Span.is_empty(self) -> Bool { @low > @high }

// An empty span can still mark a place, which is between two neighboring numbers.
pub spec fn Span.marks_a_place(self) -> Bool { @low <= @high + 1 }

// Returns the distance between the ends, which is 0 if the span has one number.
pub fn Span.width(self) -> i128 { @high - @low }

pub fn Span.within(self, other: Span) -> Span {
  Span { low: max(@low, other.low), high: min(@high, other.high) }
}

pub fn Span.shifted(self, by: i128) -> Span { Span { low: @low + by, high: @high + by } }

// Returns the sums of a number from each span.
pub fn Span.plus(self, other: Span) -> Span {
  Span { low: @low + other.low, high: @high + other.high }
}

pub fn Span.minus(self, other: Span) -> Span {
  Span { low: @low - other.high, high: @high - other.low }
}

pub fn Span.halves(self) -> (Span, Span) {
  middle = @low + @width() / 2
  (Span { low: @low, high: middle }, Span { low: middle + 1, high: @high })
}

pub fn Span.distance_to(self, number: i128) -> i128 { max(0, max(@low - number, number - @high)) }

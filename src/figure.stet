// A statistic as it was printed, and the exact values that it could stand for.

import big { Integer }
import decimal
import ./span { Span }

// How a statistic was cut down to the digits that were printed.
pub type Rounding =
  | exact        // It wasn't: "3.5" is 7/2 and nothing else.
  | half_up      // To the nearest, with a tie going away from zero, as in school.
  | half_even    // To the nearest, with a tie going to the even digit.
  | half_either  // To the nearest, with a tie going either way, for when the rule isn't known.
  | truncated    // The later digits were dropped.

// The number `units` / 10^`places`. The places matter, since "3.5" says less than "3.50".
pub data Figure { units: Int, places: decimal.Places, rounding: Rounding }

pub data NotAFigure { text: Text }

NotAFigure is Shown {
  fn text(self) -> Text {
    "\"{@text}\" isn't a plain decimal number of up to 18 digits"
  }
}

// Reads a figure such as "3.50", "-2" or ".75".
pub fn Figure.new(text: Str, rounding: Rounding) -> Figure fails NotAFigure {
  written = decimal.split(text) else fail NotAFigure { text }

  // "1.2e3" is rounded to hundreds, which a count of decimal places can't say.
  if written.exponent != 0 { fail NotAFigure { text } }
  places = decimal.Places.of(written.fraction.size) else fail NotAFigure { text }
  units = decimal.read(text, places) else fail NotAFigure { text }
  Figure { units, places, rounding }
}

Figure is Shown {
  fn text(self) -> Text { decimal.text(@units, @places) }
}

// A figure's numerators are only told apart up to this size, which no dataset reaches.
internal const beyond_reach: i128 = 10_000_000_000_000_000_000_000_000_000_000_000_000

// Returns the whole numbers n for which n / `denominator` rounds to this figure. If there are none,
// the span's ends are the nearest on either side, with `high` just below `low`.
internal fn Figure.numerators(self, denominator: Int) -> Span {
  require denominator >= 1

  whole_numbers_between(@lower_edge(), @upper_edge(), denominator, @halves_in_one())
}

// Does the same for the square root of n / `denominator`.
internal fn Figure.numerators_under_root(self, denominator: Int) -> Span {
  require denominator >= 1

  halves = @halves_in_one()
  whole_numbers_between(
    @lower_edge().signed_square(),
    @upper_edge().signed_square(),
    denominator,
    halves.mul(halves),
  )
}

// One end of the exact values that round to a figure, counted in halves of its last digit.
type Edge { halves: Integer, is_included: Bool }

fn Figure.halves_in_one(self) -> Integer { Integer.from_int(10.pow(@places)).mul_int(2) }

fn Figure.lower_edge(self) -> Edge {
  match @rounding {
    :exact => @edge(0, true)
    :half_up => @edge(-1, @units > 0)
    :half_even => @edge(-1, @units % 2 == 0)
    :half_either => @edge(-1, true)
    :truncated => if @units > 0 { @edge(0, true) } else { @edge(-2, false) }
  }
}

fn Figure.upper_edge(self) -> Edge {
  match @rounding {
    :exact => @edge(0, true)
    :half_up => @edge(1, @units < 0)
    :half_even => @edge(1, @units % 2 == 0)
    :half_either => @edge(1, true)
    :truncated => if @units < 0 { @edge(0, true) } else { @edge(2, false) }
  }
}

fn Figure.edge(self, offset: Int, is_included: Bool) -> Edge {
  Edge { halves: Integer.from_int(@units).mul_int(2).add_int(offset), is_included }
}

// Keeping the sign keeps a negative edge below every square.
fn Edge.signed_square(self) -> Edge {
  Edge { halves: @halves.mul(@halves.abs()), is_included: @is_included }
}

// Returns the n for which n / `denominator` is between `lower` / `one` and `upper` / `one`.
fn whole_numbers_between(lower: Edge, upper: Edge, denominator: Int, one: Integer) -> Span {
  least = lower.halves.mul_int(denominator).add_int(if lower.is_included { 0 } else { 1 })
  most = upper.halves.mul_int(denominator).sub_int(if upper.is_included { 0 } else { 1 })
  Span { low: quotient(least, one, :ceiling), high: quotient(most, one, :floor) }
}

fn quotient(dividend: Integer, divisor: Integer, rounding: Round) -> i128 {
  exact = dividend.div_rounded(divisor, rounding) else panic("a power of ten isn't 0")
  if exact.to_i128() is some(number) and -beyond_reach <= number <= beyond_reach { return number }
  if exact.sign() < 0 { -beyond_reach } else { beyond_reach }
}

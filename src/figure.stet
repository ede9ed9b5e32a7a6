// A statistic as it was printed, and the exact values that it could stand for.

import big { Integer }
import decimal
import ./span { Span }

// How a statistic was cut down to the digits that were printed.
pub type Rounding =
  | exact        // It wasn't: "3.5" is 7/2 and nothing else.
  | half_up      // To the nearest, with a tie going away from zero, as in school.
  | half_even    // To the nearest, with a tie going to the even digit.
  | half_either  // To the nearest, with a tie going either way, for when the rule isn't known.
  | truncated    // The later digits were dropped.

// The number `units` / 10^`places`. The places matter, since "3.5" says less than "3.50".
pub data Figure { units: Int, places: decimal.Places, rounding: Rounding }

pub data NotAFigure { text: Text }

NotAFigure is Shown {
  fn text(self) -> Text {
    "\"{@text}\" isn't a plain decimal number of up to 18 digits"
  }
}

// Reads a figure such as "3.50", "-2" or ".75".
pub fn Figure.new(text: Str, rounding: Rounding) -> Figure fails NotAFigure {
  written = decimal.split(text) else fail NotAFigure { text }

  // "1.2e3" is rounded to hundreds, which a count of decimal places can't say.
  if written.exponent != 0 { fail NotAFigure { text } }
  places = decimal.Places.of(written.fraction.size) else fail NotAFigure { text }
  units = decimal.read(text, places) else fail NotAFigure { text }
  Figure { units, places, rounding }
}

Figure is Shown {
  fn text(self) -> Text { decimal.text(@units, @places) }
}

// Says that `top` / `bottom`, or its square root, is printed as this figure.
pub spec fn Figure.is_rounding_of(self, top: Int, bottom: Int, is_root: Bool) -> Bool {
  halves_in_one = 2 * 10.power(@places)
  past_previous = excess(top, bottom, is_root, 2 * @units - 2, halves_in_one)
  past_lower_tie = excess(top, bottom, is_root, 2 * @units - 1, halves_in_one)
  past_figure = excess(top, bottom, is_root, 2 * @units, halves_in_one)
  past_upper_tie = excess(top, bottom, is_root, 2 * @units + 1, halves_in_one)
  past_next = excess(top, bottom, is_root, 2 * @units + 2, halves_in_one)
  is_nearest = past_lower_tie >= 0 and past_upper_tie <= 0
  match @rounding {
    :exact => past_figure == 0
    :half_up => is_nearest and if top >= 0 { past_upper_tie != 0 } else { past_lower_tie != 0 }
    :half_even => is_nearest and (@units % 2 == 0 or (past_lower_tie != 0 and past_upper_tie != 0))
    :half_either => is_nearest
    :truncated => if top >= 0 {
      past_figure >= 0 and past_next < 0
    } else {
      past_figure <= 0 and past_previous > 0
    }
  }
}

// Has the sign of `top` / `bottom`, or of its square root, minus `mark` / `one`.
spec fn excess(top: Int, bottom: Int, is_root: Bool, mark: Int, one: Int) -> Int {
  if not is_root { return top * one - mark * bottom }
  if mark < 0 { 1 } else { top * (one * one) - mark * mark * bottom }
}

internal proof fn Figure.rounds_alike(self, whole: Int, bottom: Int) {
  require bottom >= 1
  claim @is_rounding_of(whole * bottom, bottom, false) == @is_rounding_of(whole, 1, false)
}

// A figure's numerators are only told apart up to this size, which no dataset reaches.
internal const beyond_reach: i128 = 10_000_000_000_000_000_000_000_000_000_000_000_000

// Returns the whole numbers n for which n / `denominator` rounds to this figure. If there are none,
// the span's ends are the nearest on either side, with `high` just below `low`.
internal fn Figure.numerators(self, denominator: i128) -> Span {
  require denominator >= 1
  claim result.marks_a_place()
  claim every n: i128 {
    if -beyond_reach < n < beyond_reach { result.has(n) == @is_rounding_of(n, denominator, false) }
  }

  whole_numbers_between(@lower_edge(), @upper_edge(), denominator, @halves_in_one())
}

// Does the same for the square root of n / `denominator`.
internal fn Figure.numerators_under_root(self, denominator: i128) -> Span {
  require denominator >= 1
  claim result.marks_a_place()
  claim every n: i128 {
    if 0 <= n < beyond_reach { result.has(n) == @is_rounding_of(n, denominator, true) }
  }

  prove every n: i128 {
    if n >= 0 {
      @is_rounding_of(n, denominator, true)
        == are_around(@lower_edge(), @upper_edge(), n, denominator, true, 2 * 10.power(@places))
    }
  } by {
    edges_are_right(self, n, denominator)
  }

  halves = @halves_in_one()
  whole_numbers_between(
    @lower_edge().signed_square(),
    @upper_edge().signed_square(),
    denominator,
    halves.mul(halves),
  )
}

// One end of the exact values that round to a figure, counted in halves of its last digit.
type Edge { halves: Integer, is_included: Bool }

fn Figure.halves_in_one(self) -> Integer { Integer.from_int(10.pow(@places)).mul_int(2) }

fn Figure.lower_edge(self) -> Edge {
  match @rounding {
    :exact => @edge(0, true)
    :half_up => @edge(-1, @units > 0)
    :half_even => @edge(-1, @units % 2 == 0)
    :half_either => @edge(-1, true)
    :truncated => if @units > 0 { @edge(0, true) } else { @edge(-2, false) }
  }
}

fn Figure.upper_edge(self) -> Edge {
  match @rounding {
    :exact => @edge(0, true)
    :half_up => @edge(1, @units < 0)
    :half_even => @edge(1, @units % 2 == 0)
    :half_either => @edge(1, true)
    :truncated => if @units < 0 { @edge(0, true) } else { @edge(2, false) }
  }
}

fn Figure.edge(self, offset: Int, is_included: Bool) -> Edge {
  Edge { halves: Integer.from_int(@units).mul_int(2).add_int(offset), is_included }
}

spec fn are_in_order(lower: Edge, upper: Edge) -> Bool {
  lower.halves.value() < upper.halves.value()
    or (lower.halves.value() == upper.halves.value() and lower.is_included and upper.is_included)
}

spec fn are_around(
  lower: Edge,
  upper: Edge,
  top: Int,
  bottom: Int,
  is_root: Bool,
  one: Int,
) -> Bool {
  past_lower = excess(top, bottom, is_root, lower.halves.value(), one)
  past_upper = excess(top, bottom, is_root, upper.halves.value(), one)
  (past_lower > 0 or (past_lower == 0 and lower.is_included))
    and (past_upper < 0 or (past_upper == 0 and upper.is_included))
}

proof fn edges_are_right(figure: Figure, top: Int, bottom: Int) {
  require top >= 0, bottom >= 1
  claim figure.is_rounding_of(top, bottom, true) == are_around(
    figure.lower_edge(),
    figure.upper_edge(),
    top,
    bottom,
    true,
    2 * 10.power(figure.places),
  )
}

// Keeping the sign keeps a negative edge below every square.
fn Edge.signed_square(self) -> Edge {
  claim result.is_included == @is_included
  claim if @halves.value() < 0 {
    result.halves.value() == -(@halves.value() * @halves.value()) and result.halves.value() < 0
  } else {
    result.halves.value() == @halves.value() * @halves.value()
  }

  Edge { halves: @halves.mul(@halves.abs()), is_included: @is_included }
}

// Returns the n for which n / `denominator` is between `lower` / `one` and `upper` / `one`.
fn whole_numbers_between(lower: Edge, upper: Edge, denominator: i128, one: Integer) -> Span {
  proved require one.value() > 0 and denominator >= 1 and are_in_order(lower, upper)
  claim result.marks_a_place()
  claim every n: i128 {
    if -beyond_reach < n < beyond_reach {
      result.has(n) == are_around(lower, upper, n, denominator, false, one.value())
    }
  }

  bottom = Integer.from_i128(denominator)
  least = lower.halves.mul(bottom).add_int(if lower.is_included { 0 } else { 1 })
  most = upper.halves.mul(bottom).sub_int(if upper.is_included { 0 } else { 1 })
  Span { low: quotient(least, one, :ceiling), high: quotient(most, one, :floor) }
}

fn quotient(dividend: Integer, divisor: Integer, rounding: Round) -> i128 {
  proved require divisor.value() > 0
  claim -beyond_reach <= result <= beyond_reach
  claim every n: i128 {
    if -beyond_reach < n < beyond_reach {
      (rounding != :ceiling or (result <= n) == (dividend.value() <= n * divisor.value()))
        and (rounding != :floor or (n <= result) == (n * divisor.value() <= dividend.value()))
    }
  }

  exact = dividend.div_rounded(divisor, rounding) else panic("a power of ten isn't 0")
  prove every n: i128 {
    (n < exact.value() or n * divisor.value() >= exact.value() * divisor.value())
      and (n >= exact.value() or (n + 1) * divisor.value() <= exact.value() * divisor.value())
      and (n <= exact.value() or (n - 1) * divisor.value() >= exact.value() * divisor.value())
  }

  if exact.to_i128() is some(number) and -beyond_reach <= number <= beyond_reach { return number }
  if exact.sign() < 0 { -beyond_reach } else { beyond_reach }
}

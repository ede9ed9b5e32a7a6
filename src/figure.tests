test "a figure keeps the places that were printed" {
  expect Figure("3.50", :half_up) == Figure { units: 350, places: 2, rounding: :half_up }
  expect Figure("-2", :exact) == Figure { units: -2, places: 0, rounding: :exact }
  expect "{Figure(".75", :truncated)}" == "0.75"
}

test "text that isn't a plain decimal number is refused" {
  text = each("", "3,5", " 3", "1.2e3", "NaN", "0.1234567890123456789", "99999999999999999999")
  expect Figure(text, :half_up) fails NotAFigure { .. }
}

test "a refusal quotes the text" {
  _ = Figure("3,5", :half_up) catch e {
    expect "{e}" == `"3,5" isn't a plain decimal number of up to 18 digits`
    return
  }

  panic("it was accepted")
}

test "an exponent is only accepted if it changes nothing" {
  expect Figure("1.50e0", :half_up) == Figure("1.50", :half_up)
  expect Figure(each("1.50e1", "1.50e-1"), :half_up) fails NotAFigure { .. }
}

test "any figure is read from its digits, and printed as them" (
  units: Int,
  places: decimal.Places,
  rounding: Rounding,
) {
  digits = "{units}".trim_prefix("-").pad_start(places + 1, '0')
  point = digits.size - places
  sign = if units < 0 { "-" } else { "" }
  text = "{sign}{digits[..point]}{if places > 0 { "." } else { "" }}{digits[point..]}"

  expect Figure(text, rounding) == Figure { units, places, rounding }
  expect "{Figure { units, places, rounding }}" == text
}

fn numerators_of(text: Str, rounding: Rounding, denominator: Int) -> (i128, i128) {
  span = Figure(text, rounding).numerators(denominator)
  (span.low, span.high)
}

// Over 20, the ties 3.45 and 3.55 are 69 and 71.
test numerators_of {
  "3.5", :exact, 20        => (70, 70)
  "3.5", :half_up, 20      => (69, 70)
  "-3.5", :half_up, 20     => (-70, -69)
  "0.0", :half_up, 20      => (0, 0)
  "3.5", :half_even, 20    => (70, 70)
  "3.4", :half_even, 20    => (67, 69)
  "3.5", :half_either, 20  => (69, 71)
  "3.5", :truncated, 20    => (70, 71)
  "-3.5", :truncated, 20   => (-71, -70)
  "0.0", :truncated, 20    => (-1, 1)
  "5.19", :half_either, 28 => (146, 145)
}

type Small = Int where -300 <= it <= 300
type Denominator = Int where 1 <= it <= 40
type FewPlaces = Int where 0 <= it <= 2

test "numerators agree with the standard library's rounding" (
  numerator: Small,
  denominator: Denominator,
  places: FewPlaces,
) {
  (rounding, rule) = each(
    (Rounding.half_up, Round.half_up),
    (Rounding.half_even, Round.half_even),
    (Rounding.truncated, Round.down),
  )

  printed = numerator.mul_div(10.pow(places), denominator, rule) else panic("it's small")
  for units in printed - 2..=printed + 2 {
    span = Figure { units, places, rounding }.numerators(denominator)
    expect span.has(numerator) == (units == printed)
  }
}

test "a root's numerators are the squares of its edges" {
  // 1.45² is 2.1025, and 1.55² is 2.4025.
  expect Figure("1.5", :half_up).numerators_under_root(10_000) == Span { low: 21_025, high: 24_024 }
  expect Figure("1.5", :exact).numerators_under_root(4) == Span.only(9)
  expect Figure("0.0", :half_up).numerators_under_root(1_000).has(0)
  expect Figure("-0.1", :half_either).numerators_under_root(1).high < 0
}

test "the largest figures don't overflow" {
  huge = Figure { units: Int.max_value(), places: 0, rounding: :half_up }
  expect huge.numerators_under_root(Int.max_value()).low == beyond_reach

  fine = Figure("1.000000000000000000", :half_either)
  expect fine.numerators_under_root(1_000_000_000) == Span.only(1_000_000_000)
}

// Prints the exact digits of a fraction, or of its square root.

import big { Integer, Nat }
import decimal

// Shows a fraction, or its square root, to two more places than were stated. If there are more
// digits than that, they're replaced by "…". Rounding them could make it look as if it fitted.
pub fn approximate(
  numerator: i128,
  denominator: i128,
  stated_places: decimal.Places,
  is_root: Bool = false,
) -> Text {
  places = Size(stated_places + 2)
  one = Nat.from_u64(10).pow(if is_root { 2 * places } else { places })
  scaled = Integer.from_i128(numerator).magnitude.mul(one)
  (units, is_whole) = cut_off(scaled, denominator, is_root)
  digits = units.decimal().pad_start(places + 1, '0')
  point = digits.size - places
  sign = if numerator < 0 { "-" } else { "" }
  "{sign}{digits[..point]}.{digits[point..]}{if is_whole { "" } else { "…" }}"
}

// Rounds a fraction, or its square root, down to a whole number, and says whether it was one
// already.
fn cut_off(numerator: Nat, denominator: i128, is_root: Bool) -> (Nat, Bool) {
  require denominator >= 1

  spec kept = result.0.value()
  claim result.1 == (denominator * (if is_root { kept * kept } else { kept }) == numerator.value())

  division =
    numerator.div_rem(Integer.from_i128(denominator).magnitude) else panic("a denominator isn't 0")
  units = if is_root { division.quotient.sqrt() } else { copy division.quotient }
  is_whole = division.remainder.is_zero() and (not is_root or units.mul(units) == division.quotient)
  proof units.mul(units).equals_by_value(division.quotient)
  (units, is_whole)
}

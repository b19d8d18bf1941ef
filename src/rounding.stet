// Rounds angles so that parallel solids get the same direction, however their turns are written.
//
// Floats for the same direction differ by up to 3e-13°, so one that's close to where the rounding
// changes could go either way. It takes both halves of this module to keep turns clear of there.
// `down_to_twelve_places` leaves each one a whole multiple of 1e-12°, and `over_half` has the
// rounding change midway between two such multiples, which is 5e-13° from either.
import ./scene { Angle }

// The rounding changes a billionth of a degree below a half, so that an angle that's just halfway,
// such as 8.4375, rounds up. The last digit is the 5e-13°.
const over_half = 0.500_001_000_5

pub fn thousandths(degrees: F64) -> Int {
  (degrees * 1000.0 + over_half).floor().to_int() else panic("an angle is a turn or two at most")
}

// Rounds a number down as it's written. Returns none if there's nothing to round.
pub fn down_to_twelve_places(number: Str) -> Angle? {
  unsigned = number.trim_chars(ascii_set("+-")).lower_ascii()
  (mantissa, power) = unsigned.cut('e')
  (integer, fraction) = mantissa.cut('.')
  digits = "0{integer}{fraction else ""}"
  exponent = try i32.of(try (power else "0").to_int())
  kept = digits.first_bytes(max(1, 1 + integer.size + exponent + 12))
  if digits[kept.size..].bytes.all(digit => digit == '0') { return none }
  units = try kept.to_int()
  Angle.of(F64(if number.starts_with("-") { -units - 1 } else { units }) / 1e12)
}

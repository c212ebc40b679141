// Reads a double as fifteen significant decimal digits and a power of ten.

import ./powers

// The last place that a reading has. Doubles are never less than 4.9e-324 apart, so this is the
// finest place at which every decimal still has a double of its own.
pub const min_exponent = -323
pub const max_exponent = 294

const min_digits = 100_000_000_000_000
const digits_limit = 1_000_000_000_000_000

// The number `digits` * 10^`exponent`. It has exactly fifteen digits, unless it's below 1e-309, so
// each number has only one Reading.
pub data Reading { digits: Int, exponent: Int }
  where -digits_limit < digits < digits_limit,
    min_exponent <= exponent <= max_exponent,
    exponent == min_exponent or digits.abs() >= min_digits

// Returns the reading that's nearest to x, with ties going away from zero, or none for an infinity
// or a NaN.
pub inline fn of(x: F64) -> Reading? {
  bits = x.bits()
  field = Int((bits >> 52) & 0x7ff)
  if field == 0x7ff { return none }

  // The size of x is mantissa * 2^(max(field, 1) - 1086).
  mantissa = ((bits <<% 12) >> 1) | (u64(field != 0) << 63)
  guess = lowest_exponent(field)
  scaled = top_word(mantissa, powers.significand(-guess))

  // This is how many whole halves of 10^guess there are in x. The power was rounded up, so a tie
  // isn't lost, and readings.tests shows that no double is near enough to a half to be pushed over.
  halves = Int(scaled >> (1084 - max(field, 1) - powers.binary_exponent(-guess)))

  // If that would round to sixteen digits, the last place is one further left.
  is_long = halves >= 2 * digits_limit - 1
  size = (halves - Int(is_long) * (halves - halves / 10) + 1) >> 1
  Reading { digits: with_sign_of(Int.wrap(bits), size), exponent: guess + Int(is_long) }
}

// Negates size if `signed` is negative. Signs are hard to predict, so this has no branch.
pub inline fn with_sign_of(signed: Int, size: Int) -> Int { size * (1 + 2 * (signed >> 63)) }

// Doubles that have this exponent field read with this power of ten, or with the next one.
fn lowest_exponent(field: Int) -> Int {
  require 0 <= field < 0x7ff

  if field == 0 { min_exponent } else { powers.decimal_exponent(field - 1023) - 14 }
}

// The top 64 bits of the 192-bit product.
inline fn top_word(n: u64, power: powers.Significand) -> u64 {
  middle = n *% power.high
  n.mul_high(power.high) + u64(middle +% n.mul_high(power.low) < middle)
}

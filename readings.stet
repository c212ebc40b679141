// Reads a double as fifteen significant decimal digits and a power of ten.

part proofs/readings

import ./meaning { ends_at, signed, size_of, stored, ten, two, typed }
import ./powers

// The last place that a reading has. Doubles are never less than 4.9e-324 apart, so this is the
// finest place at which every decimal still has a double of its own.
pub const min_exponent = -323
pub const max_exponent = 294

const min_digits = 100_000_000_000_000
pub const digits_limit = 1_000_000_000_000_000

// The number `digits` * 10^`exponent`. It has exactly fifteen digits, unless it's below 1e-309, so
// each number has only one Reading.
pub data Reading { digits: Int, exponent: Int }
  where -digits_limit < digits < digits_limit,
    min_exponent <= exponent <= max_exponent,
    exponent == min_exponent or not -min_digits < digits < min_digits

pub spec fn Reading.value(self) -> Int { @digits * ten(@exponent) }

// Returns the reading that's nearest to x, with ties going away from zero, or none for an infinity
// or a NaN.
pub inline fn of(x: F64) -> Reading? {
  claim (result is not none) == x.is_finite()
  claim if result is some(found) { found.value() == typed(x) }

  (size, exponent) = try unsigned(x)
  Reading { digits: with_sign_of(Int.wrap(x.bits()), size), exponent }
}

// The size of the reading's digits, and its exponent.
pub inline fn unsigned(x: F64) -> (Int, Int)? {
  claim (result is not none) == x.is_finite()
  claim if result is some((size, exponent)) {
    0 <= size < digits_limit
      and min_exponent <= exponent <= max_exponent
      and (exponent == min_exponent or size >= min_digits)
      and typed(x) == signed(Int.wrap(x.bits()), size) * ten(exponent)
  }

  bits = x.bits()
  field = Int((bits >> 52) & 0x7ff)
  if field == 0x7ff { return none }
  fraction = bits & ((1 << 52) - 1)
  proof meaning.stored_by_parts(x, field, Int(fraction))

  // Each side has its own call, so that normal doubles don't pay for the subnormal ones.
  halves = if field == 0 {
    whole_halves(fraction, 0)
  } else {
    whole_halves(fraction + (1 << 52), field)
  }

  guess = lowest_exponent(field)

  // If that would round to sixteen digits, the last place is one further left.
  is_long = halves >= 2 * digits_limit - 1
  size = (halves - Int(is_long) * (halves - halves / 10) + 1) >> 1
  exponent = guess + Int(is_long)
  proof {
    guess_is_near(field, Int(fraction))
    halves_give_digits(size_of(stored(x)), guess, halves, size, exponent)
    meaning.typed_is(x, signed(Int.wrap(bits), size), exponent)
  }

  (size, exponent)
}

// How many whole halves of 10^lowest_exponent(field) there are in a double. The power was rounded
// up, so a tie isn't lost, and no double is near enough to a half to be pushed over.
inline fn whole_halves(mantissa: u64, field: Int) -> Int {
  require mantissa < 1 << 53, 0 <= field < 0x7ff
  claim is_halves(result, Int(mantissa), field)

  spec power = powers.significand(-lowest_exponent(field)).value()
  scaled = top_word(mantissa << 11, powers.significand(-lowest_exponent(field)))
  proof shifted_product(Int(mantissa), power, Int(scaled), halves_shift(field))
  proof power_is_precise(field, Int(mantissa), Int(scaled >> halves_shift(field)))
  Int(scaled >> halves_shift(field))
}

fn halves_shift(field: Int) -> Int {
  require 0 <= field < 0x7ff
  claim 10 <= result <= 15

  1084 - max(field, 1) - powers.binary_exponent(-lowest_exponent(field))
}

// Negates size if `like` is negative. Signs are hard to predict, so this has no branch.
pub inline fn with_sign_of(like: Int, size: Int) -> Int {
  require size > Int.min_value()
  claim result == signed(like, size)

  size * (1 + 2 * (like >> 63))
}

// Doubles that have this exponent field read with this power of ten, or with the next one.
fn lowest_exponent(field: Int) -> Int {
  require 0 <= field < 0x7ff

  if field == 0 { min_exponent } else { powers.decimal_exponent(field - 1023) - 14 }
}

// The top 64 bits of the 192-bit product.
inline fn top_word(n: u64, power: powers.Significand) -> u64 {
  claim result == n * power.value() / (1 << 128)

  middle = n *% power.high
  n.mul_high(power.high) + u64(middle +% n.mul_high(power.low) < middle)
}

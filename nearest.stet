// Finds the double that's nearest to an exact decimal, with ties going to even.
//
// There are three ways, and each is tried only if the one before can't be sure: one operation on
// doubles, a product of 128-bit numbers, and whole numbers of any size.

import big { Integer }
import ./meaning { ten }
import ./powers { Power }

// A reading's digits times any Int is less than this.
const digits_limit: i128 = 10_000_000_000_000_000_000_000_000_000_000_000

// The number `digits` * 10^`exponent`.
pub data Term { digits: i128, exponent: Power } where -digits_limit < digits < digits_limit

pub spec fn Term.value(self) -> Int { @digits * ten(@exponent) }

pub const zero = Term { digits: 0, exponent: 0 }

// The largest doubles read as this, although it's a little more than any of them.
const largest_reading = Term { digits: 179_769_313_486_232, exponent: 294 }

// Returns an infinity if the number is beyond the largest reading.
pub inline fn of(term: Term) -> F64 { quickly(term.digits, term.exponent) else exactly(term, zero) }

// Returns an infinity if the sum is beyond the largest reading. The exponents may be any distance
// apart.
pub inline fn of_sum(a: Term, b: Term) -> F64 {
  if b.digits == 0 { return of(a) }
  (coarse, fine) = if a.exponent >= b.exponent { (a, b) } else { (b, a) }
  if coarse.digits == 0 { return of(fine) }

  // Move the coarse term down toward the fine one's place, as far as 126 bits allow.
  gap = coarse.exponent - fine.exponent
  moved = min(gap, powers.decimal_exponent(126 - bit_width(size_of(coarse.digits))))

  // If it doesn't get there, it has over 121 bits and the fine term under 110. So dropping the
  // digits that are left over changes the sum by less than one part in 2^121.
  dropped = gap - moved
  rest = if dropped == 0 {
    fine.digits
  } else if dropped < powers.wide.size {
    fine.digits / powers.wide[dropped]
  } else {
    0
  }

  quickly(coarse.digits * powers.wide[moved] + rest, coarse.exponent - moved) else exactly(a, b)
}

inline fn quickly(digits: i128, exponent: Power) -> F64? {
  size = size_of(digits)

  // Both operands are exact here, so the processor's one rounding is the right one.
  if size < 1 << 53 and -22 <= exponent <= 22 {
    x = F64(Int(digits))
    return if exponent < 0 { x / powers.float[-exponent] } else { x * powers.float[exponent] }
  }

  if digits == 0 { return 0.0 }
  bits = try by_product(size, exponent)
  F64.from_bits(bits | (u64(digits < 0) << 63))
}

// How far the 128-bit product may be from the truth, with room to spare. A size that's off by one
// part in 2^121 accounts for 128, and the rounded power and the dropped words for 4.
const margin: u64 = 1024

// Returns the bits of the double, or none if it isn't a normal one, or if the number is too near
// the middle of two doubles to tell.
inline fn by_product(size: i128, exponent: Power) -> u64? {
  require size > 0

  width = bit_width(size)
  aligned = size << (127 - width)
  (size_high, size_low) = (u64(aligned >> 63), u64.wrap(aligned) <<% 1)
  power = powers.significand(exponent)

  // The margin is added so that the truth is below the product, by less than twice the margin.
  low = i128(size_high *% power.high)
    + size_high.mul_high(power.low)
    + size_low.mul_high(power.high)
    + margin
  high = size_high.mul_high(power.high) + u64(low >> 64)

  // Keep the double's 53 bits, and one more to round by.
  is_full = Int(high >> 63)
  halves = high >> (9 + is_full)
  is_doubtful = u64.wrap(low) < 2 * margin and high == (halves | 1) << (9 + is_full)
  field = width + powers.binary_exponent(exponent) + is_full + 1022
  if is_doubtful or field < 1 or field > 2046 { return none }

  // The mantissa's top bit adds one to the field, and so does a carry out of it.
  bits = (u64(field - 1) << 52) + ((halves + 1) >> 1)
  if bits < F64.infinity().bits() { bits } else { none }
}

// The absolute value, with no branch.
inline fn size_of(n: i128) -> i128 { (n ^ (n >> 127)) - (n >> 127) }

inline fn bit_width(size: i128) -> Int {
  require size >= 0

  high = u64(size >> 64)
  if high == 0 { u64.wrap(size).bit_width() } else { 64 + high.bit_width() }
}

fn exactly(a: Term, b: Term) -> F64 {
  place = min(min(a.exponent, b.exponent), 0)
  sum = a.count_of(place).add(b.count_of(place))
  if sum.divide_to_float(Integer.from_int(10).pow(-place)) is some(x) { return x }

  is_readable = sum.abs().compare(largest_reading.count_of(place)) <= 0
  size = if is_readable { F64.max_value() } else { F64.infinity() }
  if sum.negative { -size } else { size }
}

// The term as a whole count of 10^place.
pub fn Term.count_of(self, place: Int) -> Integer {
  require -323 <= place <= @exponent

  Integer.from_i128(@digits).mul(Integer.from_int(10).pow(@exponent - place))
}

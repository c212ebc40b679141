// Finds the double that's nearest to an exact decimal or fraction, with ties going to even.
//
// There are three ways, and each is tried only if the one before can't be sure: one operation on
// doubles, a product of 128-bit numbers, and whole numbers of any size.

part proofs/nearest

import big { Integer }
import ./meaning { follows_ieee, goes_to, is_nearest, quotient, size_of, ten, two }
import ./powers { Power }
import ./terms { Term, term_limit, zero }

pub type Divisor = Int where 1 <= it < 1_000_000_000_000_000

// The largest doubles read as this, although it's a little more than any of them.
const largest_reading = Term { digits: 179_769_313_486_232, exponent: 294 }

// Returns an infinity if the number is beyond the largest reading.
pub inline fn of(term: Term) -> F64 {
  claim if follows_ieee() { is_nearest(result, term.value()) }

  quickly(term.digits, term.exponent) else exactly(term, zero, 1)
}

// Returns an infinity if the sum is beyond the largest reading. The exponents may be any distance
// apart.
pub inline fn of_sum(a: Term, b: Term) -> F64 {
  claim if follows_ieee() { is_nearest(result, a.value() + b.value()) }

  if b.digits == 0 { return of(a) }
  (coarse, fine) = if a.exponent >= b.exponent { (a, b) } else { (b, a) }
  if coarse.digits == 0 { return of(fine) }

  // Move the coarse term down toward the fine one's place, as far as 126 bits allow.
  gap = coarse.exponent - fine.exponent
  moved = min(gap, powers.decimal_exponent(126 - bit_width(coarse.digits.abs())))

  // If it doesn't get there, it has over 121 bits and the fine term under 110. So dropping the
  // digits that are left over changes the sum by less than one part in 2^121.
  dropped = gap - moved
  rest = if dropped == 0 {
    fine.digits
  } else if dropped < powers.wide.size {
    fine.digits / powers.wide[dropped]
  } else {
    0
  }

  proof sum_is_close(coarse, fine, bit_width(coarse.digits.abs()), moved, rest)
  digits = coarse.digits * powers.wide[moved] + rest
  quickly(digits, coarse.exponent - moved) else exactly(a, b, 1)
}

// The double that's nearest to (a + b) / divisor, or an infinity if that's beyond the largest
// reading.
pub fn of_quotient(a: Term, b: Term, divisor: Divisor) -> F64 {
  claim is_nearest(result, quotient(a.value() + b.value(), divisor))

  by_neighbors(a, b, divisor) else exactly(a, b, divisor)
}

// Divides to over twenty digits. If the decimals on either side of the quotient have the same
// nearest double, so does the quotient.
inline fn by_neighbors(a: Term, b: Term, divisor: Divisor) -> F64? {
  claim if result is some(x) { is_nearest(x, quotient(a.value() + b.value(), divisor)) }

  place = min(a.exponent, b.exponent)
  sum = try a.count_below(term_limit, place) + try b.count_below(term_limit, place)
  prove sum * ten(place) == a.value() + b.value()
  proof meaning.zero_quotient(divisor)
  if sum == 0 { return 0.0 }
  zeros = powers.decimal_exponent(126 - bit_width(sum.abs()))
  exponent = try Power.of(place - zeros)
  proof zeros_fit(sum.abs(), bit_width(sum.abs()), zeros)
  digits = sum.abs() * powers.wide[zeros] / divisor
  bits = try by_product(digits, exponent)
  if by_product(digits + 1, exponent) != bits { return none }
  proof {
    is_between_neighbors(sum.abs(), place, divisor, zeros, digits)
    signed_quotient(bits, sum < 0, sum, place, divisor)
  }

  with_sign(bits, sum < 0 and bits != 0)
}

// Both operands are exact here, so the processor's one rounding is the right one.
pub inline fn of_small(digits: Int, exponent: Int) -> F64 {
  require -22 <= exponent <= 22
  claim if follows_ieee() and -(1 << 53) <= digits <= 1 << 53 {
    is_nearest(result, digits * ten(exponent))
  }

  proof powers.float_is_power(exponent.abs())
  proof if follows_ieee() and -(1 << 53) <= digits <= 1 << 53 {
    meaning.ieee_scales(digits, powers.float[exponent.abs()], exponent.abs())
  }

  if exponent <= 0 {
    F64(digits) / powers.float[-exponent]
  } else {
    F64(digits) * powers.float[exponent]
  }
}

inline fn quickly(digits: i128, exponent: Power) -> F64? {
  require digits > i128.min_value()
  claim if follows_ieee() and result is some(x) { is_nearest(x, digits * ten(exponent)) }

  // With this many digits, the last one needn't be right.
  claim if size_of(digits) >= 1 << 121 and result is some(x) {
    is_nearest(x, (digits - 1) * ten(exponent)) and is_nearest(x, (digits + 1) * ten(exponent))
  }

  size = digits.abs()
  if size < 1 << 53 and -22 <= exponent <= 22 { return of_small(Int(digits), exponent) }
  if digits == 0 { return 0.0 }
  bits = try by_product(size, exponent)
  proof signed_term(bits, digits < 0, digits, exponent)
  with_sign(bits, digits < 0)
}

inline fn with_sign(bits: u64, is_negative: Bool) -> F64 {
  claim if bits <= meaning.infinity_bits {
    meaning.size_bits(result) == bits and (result.bits() >= 1 << 63) == is_negative
  }

  F64.from_bits(bits | (u64(is_negative) << 63))
}

// How far the 128-bit product may be from the truth, with room to spare. A size that's off by one
// part in 2^121 accounts for 128, and the rounded power and the dropped words for 4.
const margin: u64 = 1024

// Returns the bits of the double, or none if it isn't a normal one, or if the number is too near
// the middle of two doubles to tell.
inline fn by_product(size: i128, exponent: Power) -> u64? {
  require size > 0
  claim if result is some(bits) {
    bits < meaning.infinity_bits and goes_to(size * ten(exponent), Int(bits))
  }

  claim if size >= 1 << 121 and result is some(bits) {
    goes_to((size - 1) * ten(exponent), Int(bits))
      and goes_to((size + 1) * ten(exponent), Int(bits))
  }

  width = bit_width(size)
  proof aligns(size, width)
  power = powers.significand(exponent)
  (high, low) = leading_product(size << (127 - width), power)

  // Keep the double's 53 bits, and one more to round by.
  is_full = Int(high >> 63)
  halves = high >> (9 + is_full)
  is_doubtful = low < 2 * margin and high == (halves | 1) << (9 + is_full)
  field = width + powers.binary_exponent(exponent) + is_full + 1022
  if is_doubtful or field < 1 or field > 2046 { return none }

  // The mantissa's top bit adds one to the field, and so does a carry out of it.
  mantissa = (halves + 1) >> 1
  bits = (u64(field - 1) << 52) + mantissa
  proof {
    spec product = high * (1 << 64) + low
    is_sure(high, low, is_full, Int(mantissa))
    product_is_close(size, width, exponent, power, product)
    product_rounds(size * ten(exponent), product, is_full, field, Int(mantissa))
    if size >= 1 << 121 {
      product_rounds((size - 1) * ten(exponent), product, is_full, field, Int(mantissa))
      product_rounds((size + 1) * ten(exponent), product, is_full, field, Int(mantissa))
    }
  }

  if bits < F64.infinity().bits() { bits } else { none }
}

// The top two words of 2 * aligned * power. The margin is added so that the truth is below them, by
// less than twice the margin.
inline fn leading_product(aligned: i128, power: powers.Significand) -> (u64, u64) {
  require aligned >= 1 << 126, 1 << 63 <= power.high < u64.max_value()
  claim result.0 >= 1 << 62
  claim is_leading(result.0 * (1 << 64) + result.1, aligned, power.value())

  (size_high, size_low) = (u64(aligned >> 63), u64.wrap(aligned) <<% 1)
  proof words_multiply(aligned, power, size_high, size_low)
  low = i128(size_high *% power.high)
    + size_high.mul_high(power.low)
    + size_low.mul_high(power.high)
    + margin
  (size_high.mul_high(power.high) + u64(low >> 64), u64.wrap(low))
}

inline fn bit_width(size: i128) -> Int {
  require size >= 0
  claim 0 <= result <= 127, (result == 0) == (size == 0)
  claim size == 0 or 1 << (result - 1) <= size < 1 << result

  high = u64(size >> 64)
  if high == 0 { u64.wrap(size).bit_width() } else { 64 + high.bit_width() }
}

fn exactly(a: Term, b: Term, divisor: Divisor) -> F64 {
  claim is_nearest(result, quotient(a.value() + b.value(), divisor))

  place = min(min(a.exponent, b.exponent), 0)
  of_count(a.count_of(place).add(b.count_of(place)), place, divisor)
}

// The double that's nearest to count * 10^place / divisor, or an infinity if that's beyond the
// largest reading.
pub fn of_count(count: Integer, place: Power, divisor: Divisor = 1) -> F64 {
  require place <= 0
  claim is_nearest(result, quotient(count.value() * ten(place), divisor))

  proof meaning.zero_quotient(divisor)
  if count.is_zero() { return 0.0 }
  bits = by_division(count.abs(), place, divisor)
  proof signed_quotient(bits, count.negative, count.value(), place, divisor)
  with_sign(bits, count.negative and bits != 0)
}

// Returns the bits of the double that's nearest to size * 10^place / divisor.
fn by_division(size: Integer, place: Power, divisor: Divisor) -> u64 {
  require size.sign() > 0, place <= 0
  spec value = quotient(size.value() * ten(place), divisor)
  claim result <= meaning.infinity_bits, goes_to(value, Int(result))

  // This is the exponent field, or up to two less.
  (width, divisor_width) = (size.magnitude.bit_length(), bit_width(divisor - 1))
  var field = max(width - divisor_width + powers.binary_exponent(place) + 1022, 1)
  proof width_gives_field(size.value(), width, place, divisor, divisor_width, field)
  var mantissa = mantissa_at(size, place, divisor, field)
  for tried in 0..2 {
    invariant meaning.is_rounding(value, mantissa, two(field - 1075), :half_even)
    invariant fits_field(value, field, 2 - tried)

    if mantissa <= 1 << 53 { break }
    proof meaning.two_scales(field - 1075, field - 1074)
    field += 1
    mantissa = mantissa_at(size, place, divisor, field)
  }

  proof meaning.mantissa_encodes(value, field, mantissa)
  bits = (i128(field - 1) << 52) + mantissa
  if bits < F64.infinity().bits() { return u64(bits) }
  largest = largest_reading.count_of(place)
  prove largest.value() * ten(place) == meaning.largest()
  limit = largest.mul_int(divisor)
  prove limit.value() * ten(place) == meaning.largest() * divisor
  proof meaning.quotient_compares(size.value() * ten(place), divisor, meaning.largest())
  if size.compare(limit) <= 0 { F64.max_value().bits() } else { F64.infinity().bits() }
}

// Rounds size * 10^place / divisor to a whole count of the last bit of the doubles that have this
// field.
fn mantissa_at(size: Integer, place: Power, divisor: Divisor, field: Int) -> Int {
  require place <= 0, 1 <= field <= 1 << 55
  spec value = quotient(size.value() * ten(place), divisor)
  proved require 0 <= value <= (1 << 55) * two(field - 1075)
  claim meaning.is_rounding(value, result, two(field - 1075), :half_even)

  numerator = size.shl(max(1075 - field, 0))
  var denominator = Integer.from_int(10).pow(-place)
  if divisor > 1 { denominator = denominator.mul_int(divisor) }
  if field > 1075 { denominator = denominator.shl(field - 1075) }
  proof meaning.big_powers(-place)
  prove denominator.value() == pow10(-place) * divisor * pow2(max(field - 1075, 0))
  count = numerator.div_rounded(denominator, :half_even) else never
  proof quotient_rounds(size.value(), place, divisor, field - 1075, count.value())
  count.to_int() else never
}

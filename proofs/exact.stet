// Proves that the arithmetic on readings loses nothing.

part of exact

pub proof fn away_is_rounding(number: Int, nearer: Int, rest: Int, unit: Int, mode: Round) {
  require 0 <= rest < unit < 1 << 62, nearer >= 0, size_of(number) == nearer * unit + rest

  spec count = nearer + Int(goes_away(mode, number < 0, nearer % 2 == 1, rest, unit))
  claim is_rounding(number, signed(number, count), unit, mode)
}

proof fn coarse_stays(x: Reading, place: Int, mode: Round) {
  require -323 <= place <= x.exponent
  claim rounded(x.value(), ten(place), mode) == x.value()

  meaning.ten_scales(place, x.exponent)
}

// A number that's under half of a unit goes the same way with any larger unit.
pub proof fn larger_unit(number: Int, count: Int, unit: Int, larger: Int, mode: Round) {
  require 2 * size_of(number) < unit <= larger, is_rounding(number, count, unit, mode)
  claim is_rounding(number, count, larger, mode), -1 <= count <= 1
}

proof fn rounds_at_place(x: Reading, place: Int, count: Int, mode: Round) {
  require place > x.exponent
  require is_rounding(x.digits, count, powers.whole[min(place - x.exponent, 16)], mode)
  claim rounded(x.value(), ten(place), mode) == count * ten(place)

  zeros = place - x.exponent
  powers.whole_is_power(min(zeros, 16))
  if zeros > 16 { pow10_grows(16, zeros) }

  meaning.ten_scales(x.exponent, place)
  meaning.rounding_scales(x.digits, count, pow10(zeros), mode, ten(x.exponent))
}

// x as a count of step's last place.
spec fn aligned(x: Reading, step: Reading) -> Int { x.digits * pow10(x.exponent - step.exponent) }

proof fn zeros_move(rest: Int, zeros: Int, taken: Int, modulus: Int) {
  require rest >= 0, 0 <= taken <= 18, taken <= zeros, modulus > 0
  claim rest * powers.whole[taken] % modulus * pow10(zeros - taken) % modulus
    == rest * pow10(zeros) % modulus

  powers.whole_is_power(taken)
  pow10_of_sum(taken, zeros - taken)
}

// The remainder by two units says what's left by one, and whether the quotient is odd.
pub proof fn double_modulus(size: Int, unit: Int) {
  require size >= 0, unit > 0
  claim size % (2 * unit) == size / unit % 2 * unit + size % unit
}

proof fn aligned_value(x: Reading, step: Reading) {
  require x.exponent >= step.exponent
  claim x.value() == aligned(x, step) * ten(step.exponent), (aligned(x, step) < 0) == (x.digits < 0)

  meaning.ten_scales(step.exponent, x.exponent)
}

// How far a mode moves `number` to reach a multiple of `unit`.
pub spec fn change_to_multiple(number: Int, unit: Int, mode: Round) -> Int {
  require 0 < unit < 1 << 62

  rest = size_of(number) % unit
  is_away = goes_away(mode, number < 0, size_of(number) / unit % 2 == 1, rest, unit)
  signed(number, if is_away { unit - rest } else { -rest })
}

pub proof fn change_rounds(number: Int, unit: Int, mode: Round, scale: Int) {
  require 0 < unit < 1 << 62, scale > 0
  claim rounded(number * scale, unit * scale, mode)
    == (number + change_to_multiple(number, unit, mode)) * scale

  (nearer, rest) = (size_of(number) / unit, size_of(number) % unit)
  count = signed(number, nearer + Int(goes_away(mode, number < 0, nearer % 2 == 1, rest, unit)))
  meaning.rounding_scales(number, count, unit, mode, scale)
}

proof fn rounds_by_rest(x: Reading, step: Reading, change: Int, mode: Round) {
  require step.digits != 0, x.exponent >= step.exponent
  require change == change_to_multiple(aligned(x, step), step.digits.abs(), mode)
  claim rounded(x.value(), step.digits.abs() * ten(step.exponent), mode)
    == x.value() + change * ten(step.exponent)

  aligned_value(x, step)
  change_rounds(aligned(x, step), step.digits.abs(), mode, ten(step.exponent))
}

proof fn rounds_within_step(x: Reading, step: Reading, count: Int, mode: Round) {
  require step.digits != 0, x.exponent < step.exponent
  require is_rounding(
    x.digits,
    count,
    step.digits.abs() * powers.whole[min(step.exponent - x.exponent, 2)],
    mode,
  )
  claim rounded(x.value(), step.digits.abs() * ten(step.exponent), mode)
    == count * step.digits.abs() * ten(step.exponent)

  (zeros, unit) = (step.exponent - x.exponent, step.digits.abs())
  if zeros > 2 {
    larger_unit(x.digits, count, unit * 100, unit * pow10(zeros), mode)
  }

  meaning.ten_scales(x.exponent, step.exponent)
  meaning.rounding_scales(x.digits, count, unit * pow10(zeros), mode, ten(x.exponent))
}

// The remainder that has the divisor's sign, from that of the two sizes.
pub spec fn signed_rest(number: Int, divisor: Int) -> Int {
  require divisor != 0

  rest = size_of(number) % size_of(divisor)
  signed(number, rest) + if (number < 0) != (divisor < 0) and rest != 0 { divisor } else { 0 }
}

pub proof fn rest_is_left_over(number: Int, divisor: Int, scale: Int) {
  require divisor != 0, scale > 0
  claim divisor * scale != 0,
    left_over(number * scale, divisor * scale) == signed_rest(number, divisor) * scale
  claim (signed_rest(number, divisor) * scale == 0) == (size_of(number) % size_of(divisor) == 0)

  (nearer, rest) = (size_of(number) / size_of(divisor), size_of(number) % size_of(divisor))
  count =
    signed(number, if (number < 0) != (divisor < 0) and rest != 0 { nearer + 1 } else { nearer })
  meaning.left_over_scales(number, divisor, count, signed_rest(number, divisor), scale)
}

proof fn left_by_rest(x: Reading, step: Reading) {
  require step.digits != 0, x.exponent >= step.exponent
  claim step.value() != 0, (aligned(x, step) < 0) == (x.digits < 0)
  claim left_over(x.value(), step.value())
    == signed_rest(aligned(x, step), step.digits) * ten(step.exponent)
  claim (left_over(x.value(), step.value()) == 0)
    == (size_of(aligned(x, step)) % step.digits.abs() == 0)

  aligned_value(x, step)
  rest_is_left_over(aligned(x, step), step.digits, ten(step.exponent))
}

proof fn left_within_step(x: Reading, step: Reading) {
  require step.digits != 0, x.exponent < step.exponent

  spec wraps = (x.digits < 0) != (step.digits < 0) and x.digits != 0
  claim size_of(x.value()) < size_of(step.value()), (x.value() == 0) == (x.digits == 0)
  claim left_over(x.value(), step.value())
    == if wraps { x.value() + step.value() } else { x.value() }

  meaning.ten_grows(x.exponent, step.exponent)
}

// Past the 323rd place before the point, a reading rounds to zero or to something too large.
pub proof fn far_places_agree(x: Reading, place: Int, mode: Round, value: F64) {
  require place > 323, meaning.is_nearest(value, rounded(x.value(), ten(323), mode))
  claim meaning.is_nearest(value, rounded(x.value(), ten(place), mode))

  count = meaning.rounded_count(x.value(), ten(323), mode)
  is_far_below(x)
  meaning.ten_grows(323, place)
  if count != 0 {
    meaning.beyond_largest(value, count * ten(323), count * ten(place))
  }
}

proof fn is_far_below(x: Reading) {
  claim 2 * size_of(x.value()) < ten(323), meaning.largest() < ten(323)

  meaning.size_scales(x.digits, ten(x.exponent))
  meaning.product_grows(x.digits.abs(), 1_000_000_000_000_000, ten(x.exponent))
  meaning.ten_grows(x.exponent, 294)
}

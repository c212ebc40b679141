// Proves that the arithmetic on readings loses nothing.

part of exact

pub proof fn away_is_rounding(number: Int, nearer: Int, rest: Int, unit: Int, mode: Round) {
  require 0 <= rest < unit < 1 << 62, nearer >= 0, size_of(number) == nearer * unit + rest

  spec count = nearer + Int(goes_away(mode, number < 0, nearer % 2 == 1, rest, unit))
  claim is_rounding(number, signed(number, count), unit, mode) by { cases mode }
}

proof fn coarse_stays(x: Reading, place: Int, mode: Round) {
  require -323 <= place <= x.exponent
  claim rounded(x.value(), ten(place), mode) == x.value()

  meaning.ten_scales(place, x.exponent)
  meaning.multiple_stays(x.digits * pow10(x.exponent - place), ten(place), mode)
}

// A number that's under half of a unit goes the same way with any larger unit.
pub proof fn larger_unit(number: Int, count: Int, unit: Int, larger: Int, mode: Round) {
  require 2 * size_of(number) < unit <= larger, is_rounding(number, count, unit, mode)
  claim is_rounding(number, count, larger, mode), -1 <= count <= 1

  if count > 1 { meaning.product_grows(2, count, unit) }
  if count < -1 { meaning.product_grows(count, -2, unit) }
  prove is_rounding(number, count, larger, mode) by { cases count == 0, count == 1, mode }
}

proof fn rounds_at_place(x: Reading, place: Int, count: Int, mode: Round) {
  require place > x.exponent
  require is_rounding(x.digits, count, powers.whole[min(place - x.exponent, 16)], mode)
  claim rounded(x.value(), ten(place), mode) == count * ten(place)

  zeros = place - x.exponent
  powers.whole_is_power(min(zeros, 16))
  if zeros > 16 {
    pow10_grows(16, zeros)
    larger_unit(x.digits, count, pow10(16), pow10(zeros), mode)
  }

  meaning.ten_scales(x.exponent, place)
  meaning.rounding_scales(x.digits, count, pow10(zeros), mode, ten(x.exponent))
}

// x as a count of step's last place.
spec fn aligned(x: Reading, step: Reading) -> Int { x.digits * pow10(x.exponent - step.exponent) }

proof fn multiple_drops(count: Int, modulus: Int, rest: Int) {
  require count >= 0, rest >= 0, modulus > 0
  claim (count * modulus + rest) % modulus == rest % modulus

  division_is_unique(count * modulus + rest, modulus, count + rest / modulus, rest % modulus)
}

proof fn high_word_reduces(high: Int, low: Int, modulus: Int) {
  require high >= 0, low >= 0, modulus > 0
  claim (high % modulus * (1 << 64) + low) % modulus == (high * (1 << 64) + low) % modulus

  multiple_drops(high / modulus * (1 << 64), modulus, high % modulus * (1 << 64) + low)
}

proof fn zeros_move(rest: Int, zeros: Int, taken: Int, modulus: Int) {
  require rest >= 0, 0 <= taken <= 18, taken <= zeros, modulus > 0
  claim rest * powers.whole[taken] % modulus * pow10(zeros - taken) % modulus
    == rest * pow10(zeros) % modulus

  powers.whole_is_power(taken)
  pow10_of_sum(taken, zeros - taken)
  (product, later) = (rest * pow10(taken), pow10(zeros - taken))
  prove rest * pow10(zeros) == product * later
  prove product * later == product / modulus * later * modulus + product % modulus * later
  multiple_drops(product / modulus * later, modulus, product % modulus * later)
}

// The remainder by two units says what's left by one, and whether the quotient is odd.
proof fn double_modulus(size: Int, unit: Int) {
  require size >= 0, unit > 0
  claim size % (2 * unit) == size / unit % 2 * unit + size % unit

  prove size == size / unit / 2 * (2 * unit) + size / unit % 2 * unit + size % unit by {
    cases size / unit % 2 == 0
  }

  division_is_unique(size, 2 * unit, size / unit / 2, size / unit % 2 * unit + size % unit)
}

proof fn aligned_value(x: Reading, step: Reading) {
  require x.exponent >= step.exponent
  claim x.value() == aligned(x, step) * ten(step.exponent), (aligned(x, step) < 0) == (x.digits < 0)

  meaning.ten_scales(step.exponent, x.exponent)
  meaning.size_scales(x.digits, pow10(x.exponent - step.exponent))
}

// How far a mode moves `number` to reach a multiple of `unit`.
pub spec fn change_to_multiple(number: Int, unit: Int, mode: Round) -> Int {
  require 0 < unit < 1 << 62

  rest = size_of(number) % unit
  is_away = goes_away(mode, number < 0, size_of(number) / unit % 2 == 1, rest, unit)
  signed(number, if is_away { unit - rest } else { -rest })
}

pub proof fn change_rounds(number: Int, unit: Int, mode: Round, scale: Int) {
  require 0 < unit < 1 << 62, scale > 0
  claim rounded(number * scale, unit * scale, mode)
    == (number + change_to_multiple(number, unit, mode)) * scale

  (nearer, rest) = (size_of(number) / unit, size_of(number) % unit)
  count = signed(number, nearer + Int(goes_away(mode, number < 0, nearer % 2 == 1, rest, unit)))
  away_is_rounding(number, nearer, rest, unit, mode)
  prove count * unit == number + change_to_multiple(number, unit, mode)
  meaning.rounding_scales(number, count, unit, mode, scale)
}

proof fn rounds_by_rest(x: Reading, step: Reading, change: Int, mode: Round) {
  require step.digits != 0, x.exponent >= step.exponent
  require change == change_to_multiple(aligned(x, step), step.digits.abs(), mode)
  claim rounded(x.value(), step.digits.abs() * ten(step.exponent), mode)
    == x.value() + change * ten(step.exponent)

  aligned_value(x, step)
  change_rounds(aligned(x, step), step.digits.abs(), mode, ten(step.exponent))
}

proof fn rounds_within_step(x: Reading, step: Reading, count: Int, mode: Round) {
  require step.digits != 0, x.exponent < step.exponent
  require is_rounding(
    x.digits,
    count,
    step.digits.abs() * powers.whole[min(step.exponent - x.exponent, 2)],
    mode,
  )
  claim rounded(x.value(), step.digits.abs() * ten(step.exponent), mode)
    == count * step.digits.abs() * ten(step.exponent)

  (zeros, unit) = (step.exponent - x.exponent, step.digits.abs())
  powers.whole_is_power(min(zeros, 2))
  if zeros > 2 {
    pow10_grows(2, zeros)
    meaning.product_grows(100, pow10(zeros), unit)
    larger_unit(x.digits, count, unit * 100, unit * pow10(zeros), mode)
  }

  meaning.ten_scales(x.exponent, step.exponent)
  prove unit * ten(step.exponent) == unit * pow10(zeros) * ten(x.exponent)
  meaning.rounding_scales(x.digits, count, unit * pow10(zeros), mode, ten(x.exponent))
}

// The remainder that has the divisor's sign, from that of the two sizes.
pub spec fn signed_rest(number: Int, divisor: Int) -> Int {
  require divisor != 0

  rest = size_of(number) % size_of(divisor)
  signed(number, rest) + if (number < 0) != (divisor < 0) and rest != 0 { divisor } else { 0 }
}

pub proof fn rest_is_left_over(number: Int, divisor: Int, scale: Int) {
  require divisor != 0, scale > 0
  claim divisor * scale != 0,
    left_over(number * scale, divisor * scale) == signed_rest(number, divisor) * scale
  claim (signed_rest(number, divisor) * scale == 0) == (size_of(number) % size_of(divisor) == 0)

  (nearer, rest) = (size_of(number) / size_of(divisor), size_of(number) % size_of(divisor))
  count =
    signed(number, if (number < 0) != (divisor < 0) and rest != 0 { nearer + 1 } else { nearer })
  meaning.left_over_scales(number, divisor, count, signed_rest(number, divisor), scale)
  meaning.size_scales(signed_rest(number, divisor), scale)
}

proof fn left_by_rest(x: Reading, step: Reading) {
  require step.digits != 0, x.exponent >= step.exponent
  claim step.value() != 0, (aligned(x, step) < 0) == (x.digits < 0)
  claim left_over(x.value(), step.value())
    == signed_rest(aligned(x, step), step.digits) * ten(step.exponent)
  claim (left_over(x.value(), step.value()) == 0)
    == (size_of(aligned(x, step)) % step.digits.abs() == 0)

  aligned_value(x, step)
  rest_is_left_over(aligned(x, step), step.digits, ten(step.exponent))
}

proof fn left_within_step(x: Reading, step: Reading) {
  require step.digits != 0, x.exponent < step.exponent

  spec wraps = (x.digits < 0) != (step.digits < 0) and x.digits != 0
  claim size_of(x.value()) < size_of(step.value()), (x.value() == 0) == (x.digits == 0)
  claim left_over(x.value(), step.value())
    == if wraps { x.value() + step.value() } else { x.value() }

  meaning.size_scales(x.digits, ten(x.exponent))
  meaning.size_scales(step.digits, ten(step.exponent))
  meaning.ten_grows(x.exponent, step.exponent)
  meaning.product_grows(x.digits.abs(), 999_999_999_999_999, ten(x.exponent))
  meaning.product_grows(100_000_000_000_000, step.digits.abs(), ten(step.exponent))
  if wraps {
    meaning.left_over_scales(
      x.value(),
      step.value(),
      signed(x.digits, 1),
      x.value() + step.value(),
      1,
    )
  } else {
    meaning.left_over_scales(x.value(), step.value(), 0, x.value(), 1)
  }
}

// Past the 323rd place before the point, a reading rounds to zero or to something too large.
pub proof fn far_places_agree(x: Reading, place: Int, mode: Round, value: F64) {
  require place > 323, meaning.is_nearest(value, rounded(x.value(), ten(323), mode))
  claim meaning.is_nearest(value, rounded(x.value(), ten(place), mode))

  count = meaning.rounded_count(x.value(), ten(323), mode)
  is_far_below(x)
  meaning.ten_grows(323, place)
  larger_unit(x.value(), count, ten(323), ten(place), mode)
  meaning.rounding_is_unique(x.value(), count, ten(place), mode)
  if count != 0 {
    prove count * ten(323) == signed(count, ten(323)),
      count * ten(place) == signed(count, ten(place))
    meaning.beyond_largest(value, count * ten(323), count * ten(place))
  }
}

proof fn is_far_below(x: Reading) {
  claim 2 * size_of(x.value()) < ten(323), meaning.largest() < ten(323)

  meaning.size_scales(x.digits, ten(x.exponent))
  meaning.product_grows(x.digits.abs(), 1_000_000_000_000_000, ten(x.exponent))
  meaning.ten_grows(x.exponent, 294)
}

// General facts about the terms in meaning.stet.

part of meaning

pub proof fn ten_scales(low: Int, high: Int) {
  require -323 <= low <= high
  claim ten(high) == pow10(high - low) * ten(low)

  pow10_of_sum(high - low, low + 323)
}

pub proof fn two_scales(low: Int, high: Int) {
  require -1200 <= low <= high
  claim two(high) == (1 << (high - low)) * two(low)

  pow2_of_sum(high - low, low + 1200)
  pow2_is_shift(high - low)
}

// The package big has its own word for a power.
pub proof fn big_powers(n: Int) {
  require n >= 0
  claim big.power(10, n) == pow10(n), big.power(2, n) == pow2(n)
}

pub proof fn product_grows(low: Int, high: Int, factor: Int) {
  require low <= high, factor >= 0
  claim low * factor <= high * factor
}

pub proof fn ten_grows(low: Int, high: Int) {
  require -323 <= low <= high
  claim ten(low) <= ten(high)
  claim if low < high { 10 * ten(low) <= ten(high) }

  ten_scales(low, high)
}

pub proof fn ten_steps(n: Int) {
  require n >= -323
  claim ten(n + 1) == 10 * ten(n)
}

// A mode allows only one answer.
pub proof fn rounding_is_unique(number: Int, count: Int, unit: Int, mode: Round) {
  require unit > 0, is_rounding(number, count, unit, mode)
  claim rounded_count(number, unit, mode) == count, rounded(number, unit, mode) == count * unit
}

// Rounding doesn't depend on what the number and the unit are counted in.
pub proof fn rounding_scales(number: Int, count: Int, unit: Int, mode: Round, scale: Int) {
  require unit > 0, scale > 0, is_rounding(number, count, unit, mode)
  claim is_rounding(number * scale, count, unit * scale, mode)
  claim unit * scale > 0, rounded(number * scale, unit * scale, mode) == count * unit * scale

  rounding_is_unique(number * scale, count, unit * scale, mode)
}

// No mode moves a multiple of the unit.
pub proof fn multiple_stays(count: Int, unit: Int, mode: Round) {
  require unit > 0
  claim rounded(count * unit, unit, mode) == count * unit
}

// No mode takes a number past a multiple of the unit.
proof fn rounding_stays_between(number: Int, low: Int, high: Int, unit: Int, mode: Round) {
  require unit > 0, low * unit <= number <= high * unit
  claim low * unit <= rounded(number, unit, mode) <= high * unit
}

pub proof fn size_scales(n: Int, scale: Int) {
  require scale > 0
  claim size_of(n * scale) == size_of(n) * scale
  claim (n * scale > 0) == (n > 0), (n * scale < 0) == (n < 0)
}

pub proof fn left_over_scales(number: Int, divisor: Int, count: Int, left: Int, scale: Int) {
  require scale > 0, number == count * size_of(divisor) + left
  require 0 <= left < divisor or divisor < left <= 0
  claim divisor * scale != 0, left_over(number * scale, divisor * scale) == left * scale

  rounding_scales(
    number,
    count,
    size_of(divisor),
    if divisor > 0 { :floor } else { :ceiling },
    scale,
  )
}

pub proof fn steps_scale(span: Int, step: Int, count: Int, scale: Int) {
  spec left = span - count * step

  require scale > 0, 0 <= left < step or step < left <= 0

  claim step * scale != 0, whole_steps(span * scale, step * scale) == count
  claim (count * (step * scale) == span * scale) == (left == 0)
}

// The steps up to the last whole one are in order, and don't pass the end of the span.
pub proof fn steps_are_in_order(span: Int, step: Int, low: Int, high: Int) {
  require step != 0, 0 <= low <= high <= whole_steps(span, step)
  claim if step > 0 {
    0 <= low * step <= high * step <= span
  } else {
    span <= high * step <= low * step <= 0
  }
}

pub proof fn series_has_one_size(ideal: ExactSeries, size: Int, other: Int) {
  require follows_ieee(), ideal.step != 0, ideal.denominator > 0
  require size >= 0, other >= 0, ideal.has_size(size), ideal.has_size(other)
  claim size == other
}

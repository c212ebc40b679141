// General facts about doubles, and about which one is nearest.

part of meaning

pub spec fn mantissa_of(field: Int, fraction: Int) -> Int {
  if field == 0 { fraction } else { fraction + (1 << 52) }
}

pub proof fn stored_by_parts(x: F64, field: Int, fraction: Int) {
  require field == (x.bits() >> 52) & 0x7ff, fraction == x.bits() & ((1 << 52) - 1)
  claim size_of(stored(x)) == mantissa_of(field, fraction) * two(max(field, 1) - 1075)
  claim stored(x) == if Int.wrap(x.bits()) < 0 { -size_of(stored(x)) } else { size_of(stored(x)) }
}

pub proof fn ieee_scales(n: Int, power: F64, zeros: Int) {
  require follows_ieee(), -(1 << 53) <= n <= 1 << 53, 0 <= zeros <= 22, stored(power) == ten(zeros)
  claim scales_to_nearest(n, power, zeros)

  unfold follows_ieee()
}

pub proof fn bits_go_to_nearest(x: F64, value: Int) {
  claim is_nearest(x, value)
    == (goes_to(size_of(value), size_bits(x))
      and (x.bits() >= 1 << 63) == (value < 0 and size_bits(x) != 0))
}

// The mantissa's top bit adds one to the field, and so does a carry out of it.
proof fn size_by_mantissa(field: Int, mantissa: Int) {
  require field >= 1, mantissa <= 1 << 53, mantissa >= 1 << 52 or (field == 1 and mantissa >= 0)
  claim size_of_bits((field - 1) * (1 << 52) + mantissa) == mantissa * two(field - 1075)

  if mantissa == 1 << 53 { two_scales(field - 1075, field - 1074) }
}

pub proof fn two_grows(low: Int, high: Int) {
  require -1200 <= low <= high
  claim two(low) <= two(high)

  two_scales(low, high)
}

proof fn largest_is_past_doubles() {
  claim (2 * 179_769_313_486_232 - 1) * ten(294) < 2 * size_of_bits(infinity_bits - 1),
    two(1024) < largest()
  claim size_of_bits(infinity_bits - 1) == ((1 << 53) - 1) * two(971)
  claim size_of_bits(infinity_bits - 2) == ((1 << 53) - 2) * two(971)
}

// Rounding a size to the last bit of its own binade gives the nearest double. Just below a binade,
// the doubles are twice as close.
pub proof fn mantissa_encodes(size: Int, field: Int, mantissa: Int) {
  require field >= 1, size >= 0, mantissa <= 1 << 53
  require is_rounding(size, mantissa, two(field - 1075), :half_even)
  require field == 1 or 4 * size >= ((1 << 54) - 1) * two(field - 1075)

  spec bits = (field - 1) * (1 << 52) + mantissa
  claim mantissa >= 0,
    if bits < infinity_bits { goes_to(size, bits) } else { reaches(size, infinity_bits - 1) }

  size_by_mantissa(field, mantissa)
  if mantissa <= 1 << 52 and field > 1 { two_scales(field - 1076, field - 1075) }

  if mantissa < 1 << 53 { size_by_mantissa(field, mantissa + 1) }

  if bits >= infinity_bits - 1 {
    largest_is_past_doubles()
    two_scales(971, 1024)
    if field > 2046 {
      two_scales(971, 972)
      two_grows(972, field - 1075)
    }
  }
}

proof fn size_steps_up(bits: Int) {
  require bits >= 0
  claim size_of_bits(bits + 1) == size_of_bits(bits) + two(max(bits / (1 << 52), 1) - 1075)

  field = max(bits / (1 << 52), 1)
  size_by_mantissa(field, bits + 1 - (field - 1) * (1 << 52))
}

proof fn size_grows(low: Int, high: Int) {
  decreases high - low
  require 0 <= low <= high
  claim size_of_bits(low) <= size_of_bits(high),
    low == high or size_of_bits(low) < size_of_bits(high)

  if low < high {
    size_steps_up(high - 1)
    size_grows(low, high - 1)
  }
}

proof fn reaches_lower_bits(size: Int, low: Int, high: Int) {
  require low <= high
  claim if reaches(size, high) { reaches(size, low) }

  if 0 < low < high <= infinity_bits {
    size_grows(low, high - 1)
    largest_is_past_doubles()
    two_scales(971, 1024)
  }
}

pub proof fn nearest_is_finite(x: F64, value: Int) {
  require is_nearest(x, value)
  claim x.is_finite() == (size_of(value) <= largest()), size_bits(x) <= infinity_bits

  if size_bits(x) < infinity_bits {
    reaches_lower_bits(size_of(value), size_bits(x) + 1, infinity_bits)
  }
}

pub proof fn beyond_largest(x: F64, value: Int, other: Int) {
  require is_nearest(x, value),
    size_of(value) > largest(),
    size_of(other) > largest(),
    (value < 0) == (other < 0)
  claim is_nearest(x, other)

  nearest_is_finite(x, value)
}

// A value has one nearest double, and `==` can tell it from any other's.
pub proof fn nearest_is_unique(x: F64, value: Int, y: F64, other: Int) {
  require is_nearest(x, value), is_nearest(y, other)
  claim (x == y) == identical(x, y), (x == y) == is_nearest(y, value)

  if size_bits(x) < size_bits(y) {
    reaches_lower_bits(size_of(value), size_bits(x) + 1, size_bits(y))
  }

  // The other order is ruled out in the same way.
  if size_bits(y) < size_bits(x) {
    reaches_lower_bits(size_of(value), size_bits(y) + 1, size_bits(x))
  }
}

// A larger size never goes to a smaller double.
proof fn nearest_keeps_order(x: F64, low: Int, y: F64, high: Int) {
  require is_nearest(x, low), is_nearest(y, high), size_of(low) <= size_of(high)
  claim size_of(stored(x)) <= size_of(stored(y))

  bits_go_to_nearest(x, low)
  bits_go_to_nearest(y, high)
  if size_bits(y) < size_bits(x) {
    reaches_lower_bits(size_of(low), size_bits(y) + 1, size_bits(x))
  } else {
    size_grows(size_bits(x), size_bits(y))
  }
}

// Every value has a nearest double. This finds it, by trying each from the largest down.
spec fn double_of(value: Int) -> F64 {
  opaque

  claim is_nearest(result, value)

  bits = bits_below(size_of(value), infinity_bits)
  F64.from_bits(u64(if value < 0 and bits != 0 { bits + (1 << 63) } else { bits }))
}

spec fn bits_below(size: Int, from: Int) -> Int {
  decreases from
  require from >= 0, not reaches(size, from + 1)
  claim 0 <= result <= from, goes_to(size, result)

  if reaches(size, from) { from } else { bits_below(size, from - 1) }
}

// General facts about the decimal that a double reads as.

part of meaning

// Whether `size` has fifteen digits when it's rounded at this place, or fewer at the finest one.
pub spec fn ends_at(size: Int, place: Int) -> Bool {
  -323 <= place <= 294
    and 2 * size < (2_000_000_000_000_000 - 1) * ten(place)
    and (place == -323 or 20 * size >= (2_000_000_000_000_000 - 1) * ten(place))
}

proof fn last_place_is(size: Int, place: Int, from: Int) {
  decreases place - from
  require ends_at(size, place), -323 <= from <= place
  claim last_place(size, from) == place

  if from < place {
    ten_grows(from, place)
    last_place_is(size, place, from + 1)
  }
}

pub proof fn typed_is(x: F64, digits: Int, place: Int) {
  require ends_at(size_of(stored(x)), place), is_rounding(stored(x), digits, ten(place), :half_up)
  claim typed(x) == digits * ten(place)

  last_place_is(size_of(stored(x)), place, -323)
}

proof fn last_place_ends(size: Int, from: Int) {
  decreases 294 - from
  require -323 <= from <= 294, size < two(1024)
  require from == -323 or 20 * size >= (2_000_000_000_000_000 - 1) * ten(from)
  claim ends_at(size, last_place(size, from))

  if from < 294 and 2 * size >= (2_000_000_000_000_000 - 1) * ten(from) {
    last_place_ends(size, from + 1)
  }
}

// The place of a double's last digit, and the size of its digits.
pub spec fn place_of(x: F64) -> Int { last_place(size_of(stored(x)), -323) }

pub spec fn digits_of(x: F64) -> Int {
  rounded_count(size_of(stored(x)), ten(place_of(x)), :half_up)
}

pub proof fn typed_by_parts(x: F64) {
  require x.is_finite()

  spec (size, unit) = (size_of(stored(x)), ten(place_of(x)))
  claim size < two(1024),
    ends_at(size, place_of(x)),
    -unit < 2 * (digits_of(x) * unit - size) <= unit
  claim 0 <= digits_of(x) < 1_000_000_000_000_000, size_of(typed(x)) == digits_of(x) * unit
  claim typed(x) == signed(Int.wrap(x.bits()), digits_of(x) * unit)

  (field, fraction) = (Int((x.bits() >> 52) & 0x7ff), Int(x.bits() & ((1 << 52) - 1)))
  stored_by_parts(x, field, fraction)
  two_grows(max(field, 1) - 1075, 971)
  two_scales(971, 1024)
  last_place_ends(size, -323)

  typed_is(x, signed(Int.wrap(x.bits()), digits_of(x)), place_of(x))
}

// A normal double is within 5.1e-15 of its reading, as a fraction of its size. Of the others, only
// the very least reads as zero.
pub proof fn typed_is_near(x: F64) {
  require x.is_finite()

  spec (size, seen) = (size_of(stored(x)), size_of(typed(x)))
  claim if size_bits(x) >= 1 << 52 { size_of(seen - size) * 199_000_000_000_000 <= size }
  claim if size_bits(x) < 1 << 52 { seen <= 2 * two(-1022) }
  claim (seen == 0) == (size_bits(x) <= 1)

  (field, fraction) = (Int((x.bits() >> 52) & 0x7ff), Int(x.bits() & ((1 << 52) - 1)))
  stored_by_parts(x, field, fraction)
  prove size_bits(x) == field * (1 << 52) + fraction
  typed_by_parts(x)
  finest_place()
  ten_grows(-323, place_of(x))
  two_grows(-1074, max(field, 1) - 1075)
}

// The finest place is a little over twice the gap between the least doubles.
proof fn finest_place() {
  claim 2 * two(-1074) < ten(-323) < 3 * two(-1074), two(-1022) == (1 << 52) * two(-1074)
}

// A double that's within 4.5e-16 of a decimal of up to fifteen digits reads as that decimal. So
// does one that's less than half of the finest place from it.
pub proof fn reads_as(x: F64, digits: Int, place: Int) {
  require x.is_finite(), 0 <= digits <= 1_000_000_000_000_000, place >= -323

  spec miss = size_of(size_of(stored(x)) - digits * ten(place))

  require miss * 2_222_222_222_222_222 <= digits * ten(place) or 3 * miss < ten(-323)

  claim typed(x) == signed(Int.wrap(x.bits()), digits * ten(place))

  typed_by_parts(x)
  (last, unit) = (place_of(x), ten(place_of(x)))
  ten_grows(-323, last)
  if place >= last {
    ten_scales(last, place)
    count = digits * pow10(place - last)
    prove count * unit == digits * ten(place)
    if count < digits_of(x) { product_grows(count + 1, digits_of(x), unit) }
    if count > digits_of(x) { product_grows(digits_of(x) + 1, count, unit) }
  } else {
    ten_grows(-323, place)
    ten_grows(place, last - 1)
    ten_steps(last - 1)
    product_grows(digits, 1_000_000_000_000_000, ten(place))
    if digits < 1_000_000_000_000_000 { product_grows(digits, 999_999_999_999_999, ten(place)) }
    prove place == last - 1 and digits == 1_000_000_000_000_000
    if digits_of(x) < 100_000_000_000_000 { product_grows(digits_of(x), 99_999_999_999_999, unit) }
    if digits_of(x) > 100_000_000_000_000 { product_grows(100_000_000_000_001, digits_of(x), unit) }
  }
}

pub proof fn typed_is_at_most_largest(x: F64) {
  require x.is_finite()
  claim size_of(typed(x)) <= largest()

  typed_by_parts(x)
  digits_are_at_most_largest(digits_of(x), place_of(x), size_of(stored(x)))
}

proof fn digits_are_at_most_largest(digits: Int, place: Int, size: Int) {
  require -323 <= place <= 294, 0 <= digits < 1_000_000_000_000_000
  require size < two(1024), 2 * (digits * ten(place) - size) <= ten(place)
  claim digits * ten(place) <= largest()

  largest_is_past_doubles()
  ten_grows(place, 294)
  product_grows(digits, 1_000_000_000_000_000, ten(place))
  if digits > 179_769_313_486_232 { product_grows(179_769_313_486_233, digits, ten(place)) }
  if digits <= 179_769_313_486_232 { product_grows(digits, 179_769_313_486_232, ten(place)) }
}

// The double that's nearest to a decimal of up to fifteen digits reads as that decimal.
pub proof fn nearest_reads_back(x: F64, digits: Int, place: Int) {
  require size_of(digits) <= 1_000_000_000_000_000, place >= -323
  require x.is_finite(), is_nearest(x, digits * ten(place))
  claim typed(x) == digits * ten(place)

  (size, bits) = (size_of(digits) * ten(place), size_bits(x))

  if bits == infinity_bits - 1 and size > size_of_bits(bits) {
    only_largest_is_past_doubles(size_of(digits), place)
    largest_double_reads(x)
  } else {
    nearest_is_close(size, bits)
    reads_as(x, size_of(digits), place)
  }
}

proof fn largest_double_reads(x: F64) {
  require size_bits(x) == infinity_bits - 1
  claim typed(x) == signed(Int.wrap(x.bits()), largest())

  prove typed(F64.max_value()) == largest(), typed(F64.min_value()) == -largest()
}

proof fn nearest_is_close(size: Int, bits: Int) {
  require size >= 0, 0 <= bits < infinity_bits, goes_to(size, bits)
  require bits < infinity_bits - 1 or size <= size_of_bits(bits)

  spec miss = size_of(size_of_bits(bits) - size)
  claim miss * 2_222_222_222_222_222 <= size or 3 * miss < ten(-323)

  if bits > 0 { size_steps_up(bits - 1) }
}

proof fn only_largest_is_past_doubles(digits: Int, place: Int) {
  require 0 <= digits <= 1_000_000_000_000_000, place >= -323
  require size_of_bits(infinity_bits - 1) < digits * ten(place) <= largest()
  claim digits * ten(place) == largest()

  largest_is_past_doubles()
  if place < 294 {
    ten_grows(place, 294)
    product_grows(digits, 1_000_000_000_000_000, ten(place))
  } else {
    ten_scales(294, place)
    count = digits * pow10(place - 294)
    prove digits * ten(place) == count * ten(294)
    if count < 179_769_313_486_232 { product_grows(count, 179_769_313_486_231, ten(294)) }
  }
}

// A reading that's been rounded still has at most fifteen digits, so its nearest double reads as
// it.
pub proof fn rounding_reads_back(x: F64, place: Int, mode: Round, y: F64) {
  require x.is_finite(), y.is_finite(), is_nearest(y, rounded(typed(x), ten(place), mode))
  claim typed(y) == rounded(typed(x), ten(place), mode)

  typed_by_parts(x)
  (digits, last, at) = (signed(Int.wrap(x.bits()), digits_of(x)), place_of(x), max(place, -323))
  prove ten(place) == ten(at) by { unfold ten(place) }

  if at <= last {
    ten_scales(at, last)
    multiple_stays(digits * pow10(last - at), ten(at), mode)
    nearest_reads_back(y, digits, last)
  } else {
    count = rounded_count(typed(x), ten(at), mode)
    ten_grows(last, at)
    if count > 1_000_000_000_000_000 { product_grows(1_000_000_000_000_000, count, ten(at)) }
    if count < -1_000_000_000_000_000 { product_grows(count, -1_000_000_000_000_000, ten(at)) }
    nearest_reads_back(y, count, at)
  }
}

// A larger double never reads as less.
proof fn typed_keeps_order(x: F64, y: F64) {
  require x.is_finite(), y.is_finite(), size_of(stored(x)) <= size_of(stored(y))
  claim size_of(typed(x)) <= size_of(typed(y))

  typed_by_parts(x)
  typed_by_parts(y)
  (digits, place) = (digits_of(x), place_of(x))
  (high_digits, high_place) = (digits_of(y), place_of(y))
  ten_grows(min(place, high_place), max(place, high_place))
  if place < high_place {
    product_grows(digits, 1_000_000_000_000_000, ten(place))
    if high_digits < 100_000_000_000_000 {
      product_grows(high_digits, 99_999_999_999_999, ten(high_place))
    } else {
      product_grows(100_000_000_000_000, high_digits, ten(high_place))
    }
  } else if digits > high_digits {
    product_grows(high_digits + 1, digits, ten(place))
  }
}

// So of two values, the larger one's nearest double never reads as less.
proof fn readings_keep_order(x: F64, low: Int, y: F64, high: Int) {
  require x.is_finite(), y.is_finite(), is_nearest(x, low), is_nearest(y, high), low <= high
  claim typed(x) <= typed(y)

  // A reading has its value's sign, so only their sizes have to be compared.
  reading_keeps_sign(x, low)
  reading_keeps_sign(y, high)  // The same goes for the larger value.
  if size_of(low) <= size_of(high) {
    nearest_keeps_order(x, low, y, high)
    typed_keeps_order(x, y)
  }

  if size_of(high) <= size_of(low) {
    nearest_keeps_order(y, high, x, low)
    typed_keeps_order(y, x)
  }
}

proof fn reading_keeps_sign(x: F64, value: Int) {
  require x.is_finite(), is_nearest(x, value)
  claim if value < 0 { typed(x) <= 0 } else { typed(x) >= 0 }

  bits_go_to_nearest(x, value)
}

pub proof fn passes_by_double(x: F64, value: Int, seen: Int) {
  require is_nearest(x, value)
  claim passes_for(value, seen) == (x.is_finite() and typed(x) == seen)

  prove every y: F64 {
    if is_nearest(y, value) { identical(y, x) }
  } by {
    nearest_is_unique(y, value, x, value)
  }
}

// If two values pass for a reading, so does any that's between them.
proof fn passes_between(low: Int, between: Int, high: Int, seen: Int) {
  require low <= between <= high
  claim if passes_for(low, seen) and passes_for(high, seen) { passes_for(between, seen) }

  (x, y, z) = (double_of(low), double_of(between), double_of(high))
  passes_by_double(x, low, seen)
  if x.is_finite() and z.is_finite() {
    readings_keep_order(x, low, y, between)
    readings_keep_order(y, between, z, high)
  }
}

// A reading passes for itself, and for no other.
pub proof fn reading_passes_for_itself(x: F64, seen: Int) {
  require x.is_finite()
  claim passes_for(typed(x), seen) == (seen == typed(x))

  typed_by_parts(x)
  typed_is_at_most_largest(x)
  y = double_of(typed(x))
  nearest_reads_back(y, signed(Int.wrap(x.bits()), digits_of(x)), place_of(x))
  passes_by_double(y, typed(x), seen)
}

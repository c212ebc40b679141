// Proves that the double which is found is the nearest.

part of nearest

proof fn signed_term(bits: u64, is_negative: Bool, digits: Int, exponent: Int) {
  require bits <= meaning.infinity_bits, is_negative == (digits < 0), exponent >= -323
  require goes_to(size_of(digits) * ten(exponent), Int(bits))
  claim is_nearest(with_sign(bits, is_negative), digits * ten(exponent))

  meaning.size_scales(digits, ten(exponent))
}

proof fn signed_quotient(bits: u64, is_negative: Bool, count: Int, place: Int, divisor: Int) {
  require bits <= meaning.infinity_bits, is_negative == (count < 0), divisor > 0
  require goes_to(quotient(size_of(count) * ten(place), divisor), Int(bits))

  spec value = quotient(count * ten(place), divisor)
  claim is_nearest(with_sign(bits, is_negative and bits != 0), value)

  meaning.quotient_flips(count * ten(place), divisor)
}

proof fn zeros_fit(size: Int, width: Int, zeros: Int) {
  require 1 <= width <= 127, 1 << (width - 1) <= size < 1 << width, size < 2 * term_limit
  require zeros == powers.decimal_exponent(126 - width)
  claim 0 <= zeros < 38, 1 << 121 <= size * powers.wide[zeros] < 1 << 126

  if width > 114 { shift_of_sum(114, width - 115) }
  fills_bits(size, width, zeros)
  powers.wide_is_power(zeros)
}

proof fn is_between_neighbors(size: Int, place: Int, divisor: Int, zeros: Int, digits: Int) {
  require size >= 0, divisor > 0, 0 <= zeros < 38, place - zeros >= -323
  require digits == size * powers.wide[zeros] / divisor

  spec unit = ten(place - zeros)
  claim digits * unit <= quotient(size * ten(place), divisor) <= (digits + 1) * unit

  powers.wide_is_power(zeros)
  meaning.ten_scales(place - zeros, place)
  meaning.product_grows(digits * divisor, size * pow10(zeros), unit)
  meaning.product_grows(size * pow10(zeros), (digits + 1) * divisor, unit)
}

// The digits that `of_sum` works out are exact, or else have over 121 bits and are off by under
// one.
proof fn sum_is_close(coarse: Term, fine: Term, width: Int, moved: Int, rest: Int) {
  spec gap = coarse.exponent - fine.exponent
  spec digits = coarse.digits * powers.wide[moved] + rest
  spec unit = ten(coarse.exponent - moved)

  require gap >= 0, 1 <= width <= 127, 1 << (width - 1) <= size_of(coarse.digits) < 1 << width
  require moved == min(gap, powers.decimal_exponent(126 - width))
  require rest
    == if gap == moved {
      fine.digits
    } else if gap - moved < 38 {
      fine.digits / powers.wide[gap - moved]
    } else {
      0
    }

  claim 0 <= moved < 38,
    size_of(coarse.digits * powers.wide[moved]) < 1 << 126,
    size_of(rest) < term_limit
  claim if gap == moved {
    digits * unit == coarse.value() + fine.value()
  } else {
    size_of(digits) >= 1 << 121
  }

  claim (digits - 1) * unit <= coarse.value() + fine.value() <= (digits + 1) * unit

  if width > 113 { shift_of_sum(113, width - 114) }
  fills_bits(size_of(coarse.digits), width, moved)
  powers.wide_is_power(moved)
  meaning.ten_scales(coarse.exponent - moved, coarse.exponent)
  if gap > moved { digits_drop(fine, gap - moved, rest) }
}

proof fn fills_bits(size: Int, width: Int, moved: Int) {
  require 1 <= width <= 114, 1 << (width - 1) <= size < 1 << width
  require 0 <= moved <= powers.decimal_exponent(126 - width)
  claim size * pow10(moved) < 1 << 126
  claim if moved == powers.decimal_exponent(126 - width) { 10 * size * pow10(moved) >= 1 << 125 }

  most = powers.decimal_exponent(126 - width)
  powers.wide_fills_bits(126 - width)
  pow10_grows(moved, most)
  shift_of_sum(width - 1, 126 - width)
  meaning.product_grows(pow10(moved), 1 << (126 - width), size)
  meaning.product_grows(size + 1, 1 << width, 1 << (126 - width))
  meaning.product_grows(1 << (126 - width), 10 * pow10(most), size)
}

proof fn digits_drop(fine: Term, dropped: Int, rest: Int) {
  require dropped > 0, rest == if dropped < 38 { fine.digits / powers.wide[dropped] } else { 0 }

  spec unit = ten(fine.exponent + dropped)
  claim size_of(rest) < term_limit, (rest - 1) * unit <= fine.value() <= (rest + 1) * unit

  if dropped < 38 { powers.wide_is_power(dropped) } else { pow10_grows(38, dropped) }
  meaning.ten_scales(fine.exponent, fine.exponent + dropped)
  meaning.product_grows((rest - 1) * pow10(dropped), fine.digits, ten(fine.exponent))
  meaning.product_grows(fine.digits, (rest + 1) * pow10(dropped), ten(fine.exponent))
}

proof fn aligns(size: Int, width: Int) {
  require 1 <= width <= 127, 1 << (width - 1) <= size < 1 << width
  claim 1 << 126 <= size << (127 - width) < 1 << 127
}

// Whether `product` is the top 128 bits of 2 * aligned * power, plus the margin, less up to 3.
spec fn is_leading(product: Int, aligned: Int, power: Int) -> Bool {
  opaque

  (product - margin) * (1 << 127) <= aligned * power < (product - margin + 3) * (1 << 127)
}

proof fn words_multiply(aligned: i128, power: powers.Significand, high: u64, low: u64) {
  require aligned >= 1 << 126, 1 << 63 <= power.high < u64.max_value()
  require high == aligned >> 63, low == u64.wrap(aligned) <<% 1

  spec top = high.mul_high(power.high)
  spec rest = (high *% power.high) + high.mul_high(power.low) + low.mul_high(power.high) + margin
  claim 1 << 62 <= top, top * (1 << 64) + rest < 1 << 128
  claim is_leading(top * (1 << 64) + rest, aligned, power.value())

  prove 2 * aligned == high * (1 << 64) + low
  splits_product(high, power.high)
  splits_product(high, power.low)
  splits_product(low, power.high)
  splits_product(low, power.low)
}

proof fn splits_product(a: u64, b: u64) { claim a * b == a.mul_high(b) * (1 << 64) + (a *% b) }

spec fn is_just_below(truth: Int, product: Int, unit: Int) -> Bool {
  (product - 2 * margin) * unit < truth < product * unit
}

proof fn product_is_close(
  size: Int,
  width: Int,
  exponent: Power,
  power: powers.Significand,
  product: Int,
) {
  require 1 <= width <= 127, 0 < size < 1 << width, powers.is_significand(power, exponent)
  require is_leading(product, size << (127 - width), power.value())

  spec unit = two(powers.binary_exponent(exponent) - 127 + width)
  claim is_just_below(size * ten(exponent), product, unit)
  claim if size >= 1 << 121 {
    is_just_below((size - 1) * ten(exponent), product, unit)
      and is_just_below((size + 1) * ten(exponent), product, unit)
  }

  (bits, shift) = (power.value(), powers.binary_exponent(exponent) - 127)
  bit = two(shift)
  meaning.two_scales(shift, shift + width)
  shift_of_sum(width, 127 - width)
  prove (size << (127 - width)) * bits * unit
    == size * bits * bit * ((1 << width) * (1 << (127 - width)))
  meaning.product_grows((product - margin) * (1 << 127), (size << (127 - width)) * bits, unit)
  meaning.product_grows((size << (127 - width)) * bits, (product - margin + 3) * (1 << 127), unit)
  prove (product - margin) * unit <= size * bits * bit <= (product - margin + 3) * unit
  meaning.product_grows(ten(exponent), bits * bit, size)
  meaning.product_grows(size, 1 << width, bit)
  if size >= 1 << 121 { meaning.product_grows(bits, 1 << 128, bit) }
}

// Whether `mantissa` is the product's top 53 bits, rounded, and would be if it were a little less.
spec fn is_clear_of_ties(product: Int, mantissa: Int, half: Int) -> Bool {
  (1 << 53) * half <= product
    and (2 * mantissa - 1) * half <= product - 2 * margin
    and product <= (2 * mantissa + 1) * half
}

proof fn is_sure(high: u64, low: u64, is_full: Int, mantissa: Int) {
  require high >= 1 << 62, is_full == high >> 63, mantissa == ((high >> (9 + is_full)) + 1) >> 1
  require low >= 2 * margin or high != ((high >> (9 + is_full)) | 1) << (9 + is_full)
  claim mantissa <= 1 << 53
  claim if is_full == 1 { is_clear_of_ties(high * (1 << 64) + low, mantissa, 1 << 74) }
  claim if is_full == 0 { is_clear_of_ties(high * (1 << 64) + low, mantissa, 1 << 73) }

  if is_full == 1 { prove (high >> 10) | 1 == high / 2048 * 2 + 1 }
}

// If the product isn't just above the middle of two doubles, it rounds as the truth does.
proof fn product_rounds(truth: Int, product: Int, is_full: Int, field: Int, mantissa: Int) {
  require 0 <= is_full <= 1, field >= 1, mantissa <= 1 << 53
  require is_just_below(truth, product, two(field - 1149 - is_full))
  require if is_full == 1 {
    is_clear_of_ties(product, mantissa, 1 << 74)
  } else {
    is_clear_of_ties(product, mantissa, 1 << 73)
  }

  spec bits = (field - 1) * (1 << 52) + mantissa
  claim if bits < meaning.infinity_bits { goes_to(truth, bits) }

  if is_full == 1 {
    meaning.two_scales(field - 1150, field - 1075)
    stays_between_ties(truth, product, mantissa, 1 << 74, two(field - 1150), two(field - 1075))
  } else {
    meaning.two_scales(field - 1149, field - 1075)
    stays_between_ties(truth, product, mantissa, 1 << 73, two(field - 1149), two(field - 1075))
  }

  meaning.mantissa_encodes(truth, field, mantissa)
}

proof fn stays_between_ties(
  truth: Int,
  product: Int,
  mantissa: Int,
  half: Int,
  unit: Int,
  last_bit: Int,
) {
  require unit > 0,
    half >= 4 * margin,
    last_bit == 2 * half * unit,
    is_just_below(truth, product, unit)
  require is_clear_of_ties(product, mantissa, half)
  claim meaning.is_rounding(truth, mantissa, last_bit, :half_even),
    4 * truth >= ((1 << 54) - 1) * last_bit
}

// Whether `size` is in this field's binade, or up to `spare` binades above it.
spec fn fits_field(size: Int, field: Int, spare: Int) -> Bool {
  top = if spare == 2 { 1 << 55 } else if spare == 1 { 1 << 54 } else { 1 << 53 }
  0 <= size <= top * two(field - 1075) and (field == 1 or size >= (1 << 52) * two(field - 1075))
}

proof fn width_gives_field(
  size: Int,
  width: Int,
  place: Power,
  divisor: Divisor,
  divisor_width: Int,
  field: Int,
) {
  require width >= 1, big.power(2, width - 1) <= size < big.power(2, width)
  require 0 <= divisor_width <= 127, divisor <= 1 << divisor_width <= 2 * divisor
  require field == max(width - divisor_width + powers.binary_exponent(place) + 1022, 1)
  claim fits_field(quotient(size * ten(place), divisor), field, 2)

  (number, twos) = (size * ten(place), powers.binary_exponent(place))
  powers.binary_exponent_is_floor(place)
  meaning.big_powers(width - 1)
  pow2_is_shift(width - 1)
  meaning.two_scales(twos, twos + width - 1)
  prove two(twos + width - 1) <= number <= 4 * two(twos + width - 1)

  low = twos + width - 1 - divisor_width
  meaning.two_scales(low, twos + width - 1)
  meaning.product_grows(divisor, 1 << divisor_width, two(low))
  meaning.product_grows(1 << divisor_width, 2 * divisor, two(low))
  meaning.quotient_compares(number, divisor, two(low))
  meaning.two_scales(field - 1075, field - 1023)
  meaning.two_grows(low, field - 1023)
}

// Rounding the fraction that `mantissa_at` builds is rounding the number itself.
proof fn quotient_rounds(size: Int, place: Int, divisor: Int, twos: Int, count: Int) {
  require -323 <= place <= 0, divisor > 0, twos >= -1074

  spec value = quotient(size * ten(place), divisor)
  spec (up, down) = (max(-twos, 0), max(twos, 0))
  spec denominator = pow10(-place) * divisor * pow2(down)

  require 0 <= value <= (1 << 55) * two(twos)
  require meaning.is_rounding(size * pow2(up), count, denominator, :half_even)

  claim meaning.is_rounding(value, count, two(twos), :half_even), 0 <= count <= 1 << 55

  scale = pow10(place + 323) * pow2(1200 - up)
  pow2_of_sum(up, 1200 - up)
  pow2_of_sum(down, 1200 - up)
  pow10_of_sum(-place, place + 323)
  meaning.rounding_scales(size * pow2(up), count, denominator, :half_even, scale)
  meaning.quotient_rounds_alike(size * ten(place), divisor, count, twos)
}

// Proves that the shortcuts find what the readings would.

part of shortcut

// Whether this is x's size times 10^places, to within two of its own units.
spec fn Scaled.stands_for(self, x: F64, places: Int) -> Bool {
  if @point < 0 { return true }
  if meaning.size_bits(x) < 1 << 52 { return @point > 1000 }
  size = size_of(stored(x)) * (1 << @point)
  x.is_finite() and (@size - 2) * ten(-places) <= size <= (@size + 2) * ten(-places)
}

proof fn product_scales(
  x: F64,
  field: Int,
  mantissa: Int,
  places: Int,
  power: powers.Significand,
  size: Int,
  point: Int,
) {
  require -22 <= places <= 22, powers.is_significand(power, places)
  require field == (x.bits() >> 52) & 0x7ff, mantissa == ((x.bits() <<% 12) >> 3) | (1 << 61)
  require size == mantissa * power.high / (1 << 64),
    point == 1083 - field - powers.binary_exponent(places)
  claim 1 << 60 <= size < 1 << 62, -1100 <= point <= 1200
  claim Scaled { size, point }.stands_for(x, places)

  fraction = Int(x.bits() & ((1 << 52) - 1))
  (whole, unit) = (fraction + (1 << 52), ten(-places))
  prove mantissa == 512 * whole
  prove meaning.size_bits(x) == field * (1 << 52) + fraction
  meaning.stored_by_parts(x, field, fraction)
  prove 1 << 60 <= size < 1 << 62
  if point >= 0 and field > 0 {
    twos = 127 - powers.binary_exponent(places)
    meaning.two_scales(field - 1075, twos - 119)
    meaning.two_scales(twos - 119, twos)
    prove size_of(stored(x)) * (1 << point) * (1 << 119) == whole * two(twos)
    meaning.product_grows((power.value() - 1) * unit, two(twos), whole)
    meaning.product_grows(two(twos), power.value() * unit, whole)
    prove (size - 2) * (1 << 119) <= whole * (power.value() - 1)
      and whole * power.value() <= (size + 2) * (1 << 119)
    meaning.product_grows((size - 2) * (1 << 119), whole * (power.value() - 1), unit)
  }
}

proof fn splits_at(n: Int, shift: Int) {
  require 0 <= n < 1 << 63, 0 <= shift <= 63

  spec low = n & (Int.max_value() >> (63 - shift))
  claim n == (n >> shift) * (1 << shift) + low, 0 <= low < 1 << shift
}

// A scaled double that's very near a short decimal reads as that decimal.
proof fn is_surely_same(x: F64, places: Int, scaled: Scaled, digits: Int, place: Int, target: Int) {
  require -22 <= places <= 22, scaled.stands_for(x, places), 0 <= scaled.point <= 64
  require 0 <= digits <= 1_000_000_000_000_000, place >= -323
  require digits * ten(place) * (1 << scaled.point) == target * ten(-places)
  require size_of(scaled.size - target) <= same_margin
  claim x.is_finite(), typed(x) == signed(Int.wrap(x.bits()), digits * ten(place))

  (size, decimal, scale, unit) =
    (size_of(stored(x)), digits * ten(place), 1 << scaled.point, ten(-places))
  meaning.product_grows(target - same_margin, scaled.size, unit)
  meaning.product_grows(scaled.size, target + same_margin, unit)
  meaning.product_grows((1 << 60) - same_margin, target, unit)
  meaning.size_scales(size - decimal, scale)
  meaning.reads_as(x, digits, place)
}

// A reading is within the wider margin of its scaled double.
proof fn is_within_margin(x: F64, places: Int, scaled: Scaled) {
  require -22 <= places <= 22,
    scaled.stands_for(x, places),
    scaled.point >= 0,
    meaning.size_bits(x) >= 1 << 52

  spec (seen, unit) = (size_of(typed(x)) * (1 << scaled.point), ten(-places))
  claim (scaled.size - apart_margin) * unit < seen < (scaled.size + apart_margin) * unit

  meaning.typed_is_near(x)
}

// Whether `size` is this many halves of the unit, or else between that and one more.
spec fn is_located(size: Int, unit: Int, halves: Int, is_on_half: Bool) -> Bool {
  if is_on_half {
    2 * size == halves * unit
  } else {
    halves * unit < 2 * size < (halves + 1) * unit
  }
}

proof fn locates(
  x: F64,
  places: Int,
  scaled: Scaled,
  shift: Int,
  halves: Int,
  further: Int,
  is_on_half: Bool,
) {
  require -22 <= places <= 22,
    scaled.stands_for(x, places),
    scaled.point >= 16,
    shift == min(scaled.point - 1, 63)

  spec half = 1 << shift
  spec past = scaled.size + same_margin - halves * half

  require 0 <= past < half, is_on_half == (past <= 2 * same_margin or meaning.size_bits(x) <= 1)
  require is_on_half or 2 * apart_margin < scaled.size + apart_margin - further * half < half

  claim x.is_finite(), 0 <= halves < 200_000_000_000_000
  claim typed(x) == signed(Int.wrap(x.bits()), size_of(typed(x)))
  claim is_located(size_of(typed(x)), ten(-places), halves, is_on_half)

  (seen, unit) = (size_of(typed(x)), ten(-places))
  meaning.typed_by_parts(x)
  meaning.typed_is_near(x)
  meaning.product_grows(1 << 15, half, halves)
  if meaning.size_bits(x) < 1 << 52 {
    prove 4 * two(-1022) < ten(-22)
    meaning.ten_grows(-22, -places)
  } else if is_on_half {
    meaning.ten_steps(-places - 1)
    shift_of_sum(shift, 1)
    is_surely_same(x, places, scaled, 5 * halves, -places - 1, halves * half)
  } else {
    is_within_margin(x, places, scaled)
    meaning.product_grows(halves * half, scaled.size - apart_margin, unit)
    meaning.product_grows(scaled.size + apart_margin, (halves + 1) * half, unit)
    meaning.size_scales(2 * seen - halves * unit, half)
  }
}

proof fn rounds_as_quarter(
  number: Int,
  unit: Int,
  sign: Int,
  halves: Int,
  is_on_half: Bool,
  count: Int,
  mode: Round,
) {
  require unit > 0, halves >= 0, number == signed(sign, size_of(number))
  require is_located(size_of(number), unit, halves, is_on_half)
  require meaning.is_rounding(signed(sign, 2 * halves + Int(not is_on_half)), count, 4, mode)
  claim rounded(number, unit, mode) == count * unit

  prove meaning.is_rounding(number, count, unit, mode)
}

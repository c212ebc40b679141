// Proves that a double is read as meaning.typed says.

part of readings

// Whether a double has this many whole halves of 10^lowest_exponent(field).
spec fn is_halves(halves: Int, mantissa: Int, field: Int) -> Bool {
  0 <= field < 0x7ff
    and is_floor(halves, 2 * mantissa * two(max(field, 1) - 1075), ten(lowest_exponent(field)))
}

spec fn is_floor(count: Int, number: Int, unit: Int) -> Bool {
  count * unit <= number < (count + 1) * unit
}

// A double has fifteen digits at the guessed place, or sixteen that begin with a 1.
proof fn guess_is_near(field: Int, fraction: Int) {
  require 0 <= field < 0x7ff, 0 <= fraction < 1 << 52

  spec size = meaning.mantissa_of(field, fraction) * two(max(field, 1) - 1075)
  spec unit = ten(lowest_exponent(field))
  claim size < 3 * digits_limit * unit, field == 0 or size >= min_digits * unit

  (twos, guess) = (max(field, 1) - 1075, lowest_exponent(field))
  meaning.two_scales(twos, twos + 52)
  powers.decimal_exponent_is_floor(twos + 52)
  if field > 0 { meaning.ten_scales(guess, guess + 14) }
}

proof fn halves_give_digits(size: Int, guess: Int, halves: Int, digits: Int, place: Int) {
  require -323 <= guess <= 293, is_floor(halves, 2 * size, ten(guess))
  require 0 <= size < 3 * digits_limit * ten(guess),
    guess == -323 or size >= min_digits * ten(guess)
  require if halves >= 2 * digits_limit - 1 {
    digits == (halves / 10 + 1) >> 1 and place == guess + 1
  } else {
    digits == (halves + 1) >> 1 and place == guess
  }

  claim ends_at(size, place), meaning.is_rounding(size, digits, ten(place), :half_up)
  claim 0 <= digits < digits_limit, place == -323 or digits >= min_digits

  meaning.ten_steps(guess)
}

proof fn shifted_product(mantissa: Int, power: Int, scaled: Int, shift: Int) {
  require mantissa >= 0,
    power >= 0,
    10 <= shift <= 15,
    scaled == (mantissa << 11) * power / (1 << 128)
  claim is_floor(scaled >> shift, mantissa * power, 1 << (117 + shift))
}

// The rest shows that 128 bits of a power of ten are enough for every double. `halves` is the floor
// of the mantissa times a ratio, and the code's ratio is a little more than the true one. The
// floors could only differ if some fraction halves / mantissa lay between the two. So for each
// exponent field, the build finds two fractions around both ratios, which are such close neighbors
// that any fraction between them has a denominator of 2^53 or more.

spec data Ratio { top: Int, bottom: Int }

spec fn is_at_most(a: Ratio, b: Ratio) -> Bool { a.top * b.bottom <= b.top * a.bottom }

spec fn are_neighbors(low: Ratio, high: Ratio) -> Bool {
  low.bottom > 0
    and high.bottom > 0
    and high.top * low.bottom - low.top * high.bottom == 1
    and low.bottom + high.bottom >= 1 << 53
}

proof fn nothing_is_between(low: Ratio, middle: Ratio, high: Ratio) {
  require are_neighbors(low, high), middle.bottom < 1 << 53
  claim is_at_most(middle, low) or is_at_most(high, middle)

  above = middle.top * low.bottom - low.top * middle.bottom
  below = high.top * middle.bottom - middle.top * high.bottom

  // Its denominator is a sum of whole multiples of theirs.
  prove above * high.bottom + below * low.bottom
    == middle.bottom * (high.top * low.bottom - low.top * high.bottom)
}

spec fn is_bracket(low: Ratio, exact: Ratio, used: Ratio, high: Ratio) -> Bool {
  exact.bottom > 0
    and used.bottom > 0
    and are_neighbors(low, high)
    and is_at_most(low, exact)
    and is_at_most(exact, used)
    and not is_at_most(high, used)
}

proof fn same_floor(low: Ratio, exact: Ratio, used: Ratio, high: Ratio, mantissa: Int, count: Int) {
  require is_bracket(low, exact, used, high), 0 <= mantissa < 1 << 53
  claim if is_floor(count, mantissa * used.top, used.bottom) {
    is_floor(count, mantissa * exact.top, exact.bottom)
  }

  if mantissa > 0 and is_floor(count, mantissa * used.top, used.bottom) {
    middle = Ratio { top: count, bottom: mantissa }

    // count / mantissa is below `high`, so it's at most `low`, and so at most the exact ratio.
    nothing_is_between(low, middle, high)
  }
}

// A fraction near a target, and its gap from the target times both denominators.
data Neighbor { top: Int, bottom: Int, gap: i128 }
  where 0 <= top <= bottom, 1 <= bottom <= 1 << 55, gap >= 0

spec fn Neighbor.ratio(self) -> Ratio { Ratio { top: @top, bottom: @bottom } }

// Moves toward the neighbor on the other side, while that uses up no more than `room` of the gap,
// or until the denominator is large enough. That ends the search, so the gap is then unused.
fn Neighbor.toward(self, other: Neighbor, room: i128) -> Neighbor {
  require @bottom + other.bottom < 1 << 53, 0 <= room <= @gap

  enough = (1 << 53) / other.bottom + 1
  (most, left) = if other.gap > 0 {
    (room / other.gap, room % other.gap)
  } else {
    (i128(enough), room)
  }

  times = Int(min(most, enough))
  Neighbor {
    top: @top + times * other.top,
    bottom: @bottom + times * other.bottom,
    gap: @gap - room + left,
  }
}

// Closes in on a field's ratio by Euclid's algorithm. The ratio is rounded up to fit an i128.
// Nothing has to be proved of the search, since the prover checks what it finds.
fn neighbors_of(field: Int) -> (Neighbor, Neighbor) {
  require 0 <= field < 0x7ff

  power = powers.significand(-lowest_exponent(field))
  target = (i128(power.high) << 57) + (power.low >> 7) + 1
  var low = Neighbor { top: 0, bottom: 1, gap: target }
  var high = Neighbor {
    top: 1,
    bottom: 1,
    gap: max(i128(1 << halves_shift(field)) * (1 << 110) - target, 0),
  }

  for _ in 0..100 {
    if low.bottom + high.bottom >= 1 << 53 { break }
    if low.gap >= high.gap {
      low = low.toward(high, low.gap)
    } else {
      high = high.toward(low, high.gap - 1)
    }
  }

  (low, high)
}

const neighbors: List<(Neighbor, Neighbor)> = List.filled_by(0x7ff, field => neighbors_of(field))

spec fn exact_ratio(field: Int) -> Ratio {
  require 0 <= field < 0x7ff

  Ratio { top: 2 * two(max(field, 1) - 1075), bottom: ten(lowest_exponent(field)) }
}

spec fn used_ratio(field: Int) -> Ratio {
  require 0 <= field < 0x7ff

  Ratio {
    top: powers.significand(-lowest_exponent(field)).value(),
    bottom: 1 << (117 + halves_shift(field)),
  }
}

spec fn is_precise(field: Int) -> Bool {
  opaque

  require 0 <= field < 0x7ff

  (low, high) = neighbors[field]
  is_bracket(low.ratio(), exact_ratio(field), used_ratio(field), high.ratio())
}

proof fn fields_are_precise() {
  claim every field in 0..0x7ff { is_precise(field) }

  // The prover works out each case, and all of them at once are past its limit.
  prove every field in 0..0x100 { is_precise(field) }
  prove every field in 0x100..0x200 { is_precise(field) }
  prove every field in 0x200..0x300 { is_precise(field) }
  prove every field in 0x300..0x400 { is_precise(field) }
  prove every field in 0x400..0x500 { is_precise(field) }
  prove every field in 0x500..0x600 { is_precise(field) }
  prove every field in 0x600..0x700 { is_precise(field) }
  prove every field in 0x700..0x7ff { is_precise(field) }
}

proof fn power_is_precise(field: Int, mantissa: Int, halves: Int) {
  require 0 <= field < 0x7ff, 0 <= mantissa < 1 << 53
  require is_floor(halves, mantissa * used_ratio(field).top, used_ratio(field).bottom)
  claim is_halves(halves, mantissa, field)

  fields_are_precise()
  prove is_precise(field)
  (low, high) = neighbors[field]
  same_floor(low.ratio(), exact_ratio(field), used_ratio(field), high.ratio(), mantissa, halves)
}

pub proof fn value_has_one_reading(a: Reading, b: Reading) {
  claim (a == b) == (a.value() == b.value())

  if a.exponent < b.exponent { coarser_is_larger(a, b) }
  if b.exponent < a.exponent { coarser_is_larger(b, a) }
}

proof fn coarser_is_larger(fine: Reading, coarse: Reading) {
  require fine.exponent < coarse.exponent
  claim size_of(fine.digits) * ten(fine.exponent) < size_of(coarse.digits) * ten(coarse.exponent)

  meaning.ten_grows(fine.exponent, coarse.exponent)
  meaning.product_grows(size_of(fine.digits), digits_limit - 1, ten(fine.exponent))
}

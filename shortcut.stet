// Quick ways to the exact answer for numbers of ordinary sizes, in single machine words. Each
// returns none unless it's sure, and the general code then takes over.
//
// They rest on two bounds. A double is within 5.1e-15 of its reading, as a fraction of its size.
// And a double that's within 4.5e-16 of a decimal of up to fifteen digits reads as that decimal.

part proofs/shortcut

import ./exact
import ./meaning {
  follows_ieee, is_nearest, left_over, rounded, signed, size_of, stored, ten, two, typed,
}
import ./nearest
import ./powers
import ./readings { digits_limit, with_sign_of }
import ./terms { Term }

// The two bounds, in the units of a Scaled's size.
const same_margin = 1 << 9
const apart_margin = 1 << 15

// The number size / 2^point.
type Scaled { size: Int, point: Int } where 0 <= size < 1 << 62, -1100 <= point <= 1200
  claim @size >= 1 << 60

// The size of x times 10^places, to 60 bits. For a subnormal x or a zero it's just something tiny,
// and for an infinity or a NaN its point is negative.
inline fn Scaled.of(x: F64, places: Int) -> Scaled {
  require -22 <= places <= 22
  claim result.stands_for(x, places)

  bits = x.bits()
  field = Int((bits >> 52) & 0x7ff)
  mantissa = ((bits <<% 12) >> 3) | (1 << 61)
  power = powers.significand(places)
  size = Int(mantissa.mul_high(power.high))
  point = 1083 - field - powers.binary_exponent(places)
  proof product_scales(x, field, Int(mantissa), places, power, size, point)
  Scaled { size, point }
}

// A rounding depends only on which halves the scaled number is on or between.
pub inline fn round(x: F64, places: Int, mode: Round) -> F64? {
  claim if result is not none { x.is_finite() and -22 <= places <= 22 }
  claim if follows_ieee() and result is some(value) {
    is_nearest(value, rounded(typed(x), ten(-places), mode))
  }

  if not -22 <= places <= 22 { return none }
  scaled = Scaled.of(x, places)

  // In a larger number, a half could have sixteen digits.
  if scaled.point < 16 { return none }
  shift = min(scaled.point - 1, 63)
  mask = Int.max_value() >> (63 - shift)
  reads_as_zero = x.bits() <<% 1 <= 2  // So does 5e-324.
  is_on_half = ((scaled.size + same_margin) & mask <= 2 * same_margin) | reads_as_zero
  is_apart = (scaled.size + apart_margin) & mask > 2 * apart_margin
  if not (is_on_half | is_apart) { return none }

  // A number that's between two halves rounds as the quarter between them does.
  halves = (scaled.size + same_margin) >> shift
  quarters = 2 * (halves & 1) + Int(not is_on_half)
  sign = Int.wrap(x.bits())
  count = (halves >> 1) + Int(exact.goes_away(mode, sign < 0, halves & 2 != 0, quarters, 4))
  proof {
    splits_at(scaled.size + same_margin, shift)
    locates(x, places, scaled, shift, halves, (scaled.size + apart_margin) >> shift, is_on_half)
    exact.away_is_rounding(
      signed(sign, 4 * (halves >> 1) + quarters),
      halves >> 1,
      quarters,
      4,
      mode,
    )
    rounds_as_quarter(typed(x), ten(-places), sign, halves, is_on_half, signed(sign, count), mode)
  }

  nearest.of_small(with_sign_of(sign, count), -places)
}

// The sizes of a number's reading and a step's, as counts of 10^exponent, and their signs.
pub type Wholes { size: Int, unit: Int, sign: Int, step_sign: Int, exponent: Int }
  where 0 <= size < 1 << 54, 0 < unit <= digits_limit, -22 <= exponent <= 0
  claim @size < digits_limit

pub spec fn Wholes.number(self) -> Int { signed(@sign, @size) * ten(@exponent) }

pub spec fn Wholes.step(self) -> Int { signed(@step_sign, @unit) * ten(@exponent) }

// This works if the step has no digit beyond x's last place, and none before its first.
pub inline fn Wholes.of(x: F64, step: F64) -> Wholes? {
  claim if result is some(wholes) {
    x.is_finite()
      and step.is_finite()
      and typed(step) != 0
      and wholes.number() == typed(x)
      and wholes.step() == typed(step)
  }

  (size, exponent) = try readings.unsigned(x)
  if not -22 <= exponent <= 0 { return none }
  scaled = Scaled.of(step, -exponent)
  if not 11 <= scaled.point <= 62 { return none }
  unit = (scaled.size + same_margin) >> scaled.point
  past = scaled.size + same_margin - (unit << scaled.point)
  if past > 2 * same_margin or not 0 < unit <= digits_limit { return none }
  proof is_surely_same(step, -exponent, scaled, unit, exponent, unit * (1 << scaled.point))
  Wholes { size, unit, sign: Int.wrap(x.bits()), step_sign: Int.wrap(step.bits()), exponent }
}

pub inline fn Wholes.round_to_multiple(self, mode: Round) -> F64 {
  claim if follows_ieee() {
    is_nearest(result, rounded(@number(), size_of(@step()), mode))
  }

  rest = @size % @unit
  is_away = exact.goes_away(mode, @sign < 0, @size / @unit % 2 == 1, rest, @unit)
  proof exact.change_rounds(signed(@sign, @size), @unit, mode, ten(@exponent))
  nearest.of_small(with_sign_of(@sign, @size - rest + @unit * Int(is_away)), @exponent)
}

pub inline fn Wholes.remainder(self) -> F64 {
  claim if follows_ieee() { is_nearest(result, left_over(@number(), @step())) }

  rest = @size % @unit
  wraps = ((@sign < 0) != (@step_sign < 0)) & (rest != 0)
  proof exact.rest_is_left_over(signed(@sign, @size), signed(@step_sign, @unit), ten(@exponent))
  nearest.of_small(with_sign_of(@sign, rest - @unit * Int(wraps)), @exponent)
}

pub inline fn Wholes.is_multiple(self) -> Bool {
  claim result == (left_over(@number(), @step()) == 0)

  proof exact.rest_is_left_over(signed(@sign, @size), signed(@step_sign, @unit), ten(@exponent))
  @size % @unit == 0
}

// A series' start and step, as counts of 10^exponent. They're so small that a double can hold each
// of the first `size` counts exactly.
pub type WholeSteps { start: Int, step: Int, exponent: Int, pub readonly size: Int }
  where -22 <= exponent <= 0
  claim size_of(@start) + size_of(@step) * @size <= 1 << 53

pub spec fn WholeSteps.is_from(self, start: Term, step: Term) -> Bool {
  @start * ten(@exponent) == start.value() and @step * ten(@exponent) == step.value()
}

pub spec fn WholeSteps.exact_item(self, index: Int) -> Int {
  @start * ten(@exponent) + index * (@step * ten(@exponent))
}

pub fn WholeSteps.of(start: Term, step: Term, size: Int) -> WholeSteps? {
  claim if result is some(steps) { steps.is_from(start, step) and steps.size == size }

  place = min(min(start.exponent, step.exponent), 0)
  if place < -22 { return none }
  first = Int(try start.count_below(1 << 53, place))
  stride = Int(try step.count_below(1 << 53, place))
  if first.abs() + i128(stride.abs()) * size > 1 << 53 { return none }
  WholeSteps { start: first, step: stride, exponent: place, size }
}

pub inline fn WholeSteps.item(self, index: Int) -> F64 {
  proved require 0 <= index < @size
  claim if follows_ieee() { is_nearest(result, @exact_item(index)) }

  // The claim shows that nothing wraps, so a list of items needs no guards.
  nearest.of_small(@start +% index *% @step, @exponent)
}

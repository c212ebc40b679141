// Quick ways to the exact answer for numbers of ordinary sizes, in single machine words. Each
// returns none unless it's sure, and the general code then takes over.
//
// They rest on two bounds. A double is within 5.1e-15 of its reading, as a fraction of its size.
// And a double that's within 4.5e-16 of a decimal of up to fifteen digits reads as that decimal.

part proofs/shortcut

import ./binary
import ./exact
import ./meaning { follows_ieee, is_nearest, rounded, signed, size_of, stored, ten, two, typed }
import ./nearest { Term }
import ./powers
import ./readings { Reading, with_sign_of }

// The two bounds, in the units of a Scaled's size.
const same_margin = 1 << 9
const apart_margin = 1 << 15

// The number size / 2^point.
data Scaled { size: Int, point: Int } where 1 << 60 <= size < 1 << 62, -1100 <= point <= 1200

// The size of x times 10^places, to 60 bits. For a subnormal x or a zero, it's just something tiny.
inline fn Scaled.of(x: F64, places: Int) -> Scaled {
  require -22 <= places <= 22
  claim result.stands_for(x, places)

  bits = x.bits()
  field = Int((bits >> 52) & 0x7ff)
  mantissa = ((bits <<% 12) >> 3) | (1 << 61)
  power = powers.significand(places)
  size = Int(mantissa.mul_high(power.high))
  point = 1083 - field - powers.binary_exponent(places)
  proof product_scales(x, field, Int(mantissa), places, power, size, point)
  Scaled { size, point }
}

// A rounding depends only on which halves the scaled number is on or between.
pub inline fn round(x: F64, places: Int, mode: Round) -> F64? {
  claim if result is not none { x.is_finite() and -22 <= places <= 22 }
  claim if follows_ieee() and result is some(value) {
    is_nearest(value, rounded(typed(x), ten(-places), mode))
  }

  if not -22 <= places <= 22 { return none }
  scaled = Scaled.of(x, places)

  // In a larger number, a half could have sixteen digits.
  if scaled.point < 16 { return none }
  shift = min(scaled.point - 1, 63)
  mask = Int.max_value() >> (63 - shift)
  reads_as_zero = x.bits() <<% 1 <= 2
  is_on_half = ((scaled.size + same_margin) & mask <= 2 * same_margin) | reads_as_zero
  is_apart = (scaled.size + apart_margin) & mask > 2 * apart_margin
  if not (is_on_half | is_apart) { return none }

  // A number that's between two halves rounds as the quarter between them does.
  halves = (scaled.size + same_margin) >> shift
  quarters = 2 * (halves & 1) + Int(not is_on_half)
  sign = Int.wrap(x.bits())
  count = (halves >> 1) + Int(exact.goes_away(mode, sign < 0, halves & 2 != 0, quarters, 4))
  proof {
    splits_at(scaled.size + same_margin, shift)
    splits_at(scaled.size + apart_margin, shift)
    locates(x, places, scaled, shift, halves, (scaled.size + apart_margin) >> shift, is_on_half)
    exact.away_is_rounding(
      signed(sign, 4 * (halves >> 1) + quarters),
      halves >> 1,
      quarters,
      4,
      mode,
    )
    rounds_as_quarter(typed(x), ten(-places), sign, halves, is_on_half, signed(sign, count), mode)
  }

  nearest.of_small(with_sign_of(sign, count), -places)
}

const surely_same = 3e-16

// The readings of a number and a step, times `scale`. Both are whole and at most 10^15, so their
// quotient can't be rounded onto a half or a whole number, and the products and differences in the
// binary formulas are exact. Only the final division rounds.
pub type Wholes { x: F64, step: F64, scale: F64 }

// This works if the step has no digit beyond x's last place, and none before its first.
pub inline fn Wholes.of(x: Reading, step: F64) -> Wholes? {
  if not -22 <= x.exponent <= 0 { return none }
  scale = powers.float[-x.exponent]
  size = step.abs() * scale
  whole = nearest_whole(size)
  if not (0.5 < size < 1e15 and (size - whole).abs() <= size * surely_same) { return none }
  Wholes { x: F64(x.digits), step: whole.copysign(step), scale }
}

pub inline fn Wholes.round_to_multiple(self, mode: Round) -> F64 {
  (binary.round_to_multiple(@x, @step, mode) + 0.0) / @scale
}

pub inline fn Wholes.remainder(self) -> F64 { binary.remainder(@x, @step) / @scale }

pub inline fn Wholes.is_multiple(self) -> Bool { binary.remainder(@x, @step) == 0.0 }

// A series' start and step, times `scale`. They're whole, and so small that every item's product
// and sum are exact. Only the final division rounds.
pub type WholeSteps { start: F64, step: F64, scale: F64 }

pub fn WholeSteps.of(start: Term, step: Term, size: Int) -> WholeSteps? {
  place = min(min(start.exponent, step.exponent), 0)
  if place < -22 { return none }
  first = try small_count(start, place)
  stride = try small_count(step, place)
  if first.abs() + i128(stride.abs()) * size > 1 << 53 { return none }
  WholeSteps { start: F64(first), step: F64(stride), scale: powers.float[-place] }
}

pub inline fn WholeSteps.item(self, index: Int) -> F64 { (@start + F64(index) * @step) / @scale }

// The term as a count of 10^place, if a double can hold that exactly.
fn small_count(term: Term, place: Int) -> Int? {
  count = try term.digits.checked_mul(try powers.wide.get(term.exponent - place))
  if -(1 << 53) <= count <= 1 << 53 { Int(count) } else { none }
}

// For a size from 0 to 2^52. Doubles from there on are whole, so the addition does the rounding.
inline fn nearest_whole(size: F64) -> F64 {
  (size + 4_503_599_627_370_496.0) - 4_503_599_627_370_496.0
}

// Quick ways to the exact answer for numbers of ordinary sizes, using only doubles. Each returns
// none unless it's sure, and the general code then takes over.
//
// They rest on two bounds. A double is within 5e-15 of its reading, as a fraction of its size. And
// a double that's within 5e-16 of a decimal of up to fifteen digits reads as that decimal.

import ./binary
import ./nearest { Term }
import ./powers
import ./readings { Reading }

// Both leave room for one more rounding, of up to 1.2e-16.
const surely_same = 3e-16
const surely_apart = 1e-14

// A rounding depends only on which halves the scaled number is on or between.
pub inline fn round(x: F64, places: Int, mode: Round) -> F64? {
  if not -22 <= places <= 22 { return none }
  scale = powers.float[places.abs()]
  scaled = if places >= 0 { x * scale } else { x / scale }
  size = scaled.abs()

  // Above this range a half has sixteen digits. Far below it the two bounds don't hold.
  if not ((size < 1e14) & ((size > 1e-250) | (x == 0.0))) { return none }

  half = nearest_whole(2.0 * size) * 0.5
  miss = (size - half).abs()
  is_on_half = miss <= size * surely_same
  if not (is_on_half | (miss > size * surely_apart)) { return none }

  // Adding zero takes the sign off a zero.
  count = binary.whole((if is_on_half { half } else { size }).copysign(scaled), mode) + 0.0
  if places >= 0 { count / scale } else { count * scale }
}

// The readings of a number and a step, times `scale`. Both are whole and at most 10^15, so their
// quotient can't be rounded onto a half or a whole number, and the products and differences in the
// binary formulas are exact. Only the final division rounds.
pub type Wholes { x: F64, step: F64, scale: F64 }

// This works if the step has no digit beyond x's last place, and none before its first.
pub inline fn Wholes.of(x: Reading, step: F64) -> Wholes? {
  if not -22 <= x.exponent <= 0 { return none }
  scale = powers.float[-x.exponent]
  size = step.abs() * scale
  whole = nearest_whole(size)
  if not (0.5 < size < 1e15 and (size - whole).abs() <= size * surely_same) { return none }
  Wholes { x: F64(x.digits), step: whole.copysign(step), scale }
}

pub inline fn Wholes.round_to_multiple(self, mode: Round) -> F64 {
  (binary.round_to_multiple(@x, @step, mode) + 0.0) / @scale
}

pub inline fn Wholes.remainder(self) -> F64 { binary.remainder(@x, @step) / @scale }

pub inline fn Wholes.is_multiple(self) -> Bool { binary.remainder(@x, @step) == 0.0 }

// A series' start and step, times `scale`. They're whole, and so small that every item's product
// and sum are exact. Only the final division rounds.
pub type WholeSteps { start: F64, step: F64, scale: F64 }

pub fn WholeSteps.of(start: Term, step: Term, size: Int) -> WholeSteps? {
  place = min(min(start.exponent, step.exponent), 0)
  if place < -22 { return none }
  first = try small_count(start, place)
  stride = try small_count(step, place)
  if first.abs() + i128(stride.abs()) * size > 1 << 53 { return none }
  WholeSteps { start: F64(first), step: F64(stride), scale: powers.float[-place] }
}

pub inline fn WholeSteps.item(self, index: Int) -> F64 { (@start + F64(index) * @step) / @scale }

// The term as a count of 10^place, if a double can hold that exactly.
fn small_count(term: Term, place: Int) -> Int? {
  count = try term.digits.checked_mul(try powers.wide.get(term.exponent - place))
  if -(1 << 53) <= count <= 1 << 53 { Int(count) } else { none }
}

// For a size from 0 to 2^52. Doubles from there on are whole, so the addition does the rounding.
inline fn nearest_whole(size: F64) -> F64 {
  (size + 4_503_599_627_370_496.0) - 4_503_599_627_370_496.0
}

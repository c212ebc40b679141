// Spreadsheet rounding, remainders, multiples and series. Each double is treated as its
// fifteen-digit decimal, so 1.005 rounds to 1.01 and 0.3 is a multiple of 0.1.

pub module

import ./binary
import ./exact
import ./nearest
import ./readings

// The number `digits` * 10^`exponent`, where `digits` has a sign and fifteen digits. Only a number
// below 1e-309 has fewer, since the exponent is never less than -323.
pub type Reading = readings.Reading

// `binary_disagrees` is true if the usual formula, worked out in doubles, gives another value. Each
// function's comment has its formula.
pub data Answer<T> { value: T, binary_disagrees: Bool }

pub type Problem = not_finite | zero_step | too_large

Problem is Shown {
  fn text(self) -> Text {
    match self {
      :not_finite => "a number is infinite or NaN"
      :zero_step => "the step or divisor is zero"
      :too_large => "the answer is too large for a double"
    }
  }
}

// Returns the decimal that this package takes x to be.
pub inline fn reading(x: F64) -> Reading fails Problem {
  readings.of(x) else fail Problem.not_finite
}

// Rounds x to this many decimal places, or to tens, hundreds and so on if `places` is negative.
// A spreadsheet's ROUND is `:half_up`, ROUNDUP is `:up`, ROUNDDOWN and TRUNC are `:down`, and INT
// is `:floor`. The binary formula is round(x * 10^places) / 10^places, or for negative places
// round(x / 10^-places) * 10^-places.
pub inline fn round(x: F64, places: Int = 0, mode: Round = :half_up) -> Answer<F64> fails Problem {
  // No reading has a digit beyond the 323rd place on either side, so further ones act the same.
  place = -places.clamp(-323, 323)
  answer(nearest.of(exact.round(reading(x), place, mode)), binary.round(x, places, mode))
}

// Rounds x to a multiple of step, as MROUND does. The step's sign makes no difference. The binary
// formula is round(x / step) * step, with a positive step.
pub inline fn round_to_multiple(x: F64, step: F64, mode: Round = :half_up) -> Answer<F64>
    fails Problem {
  (a, b) = exact.round_to_multiple(reading(x), step_reading(step), mode)
  answer(nearest.of_sum(a, b), binary.round_to_multiple(x, step, mode))
}

// The greatest multiple of step that's at most x, as in FLOOR.MATH.
pub fn floor_to_multiple(x: F64, step: F64) -> Answer<F64> fails Problem {
  round_to_multiple(x, step, :floor)
}

// The least multiple of step that's at least x, as in CEILING.MATH.
pub fn ceiling_to_multiple(x: F64, step: F64) -> Answer<F64> fails Problem {
  round_to_multiple(x, step, :ceiling)
}

// What's left of x after taking out whole divisors. As in MOD, it has the divisor's sign. The
// binary formula is x - divisor * floor(x / divisor).
pub fn remainder(x: F64, divisor: F64) -> Answer<F64> fails Problem {
  (a, b) = exact.remainder(reading(x), step_reading(divisor))
  answer(nearest.of_sum(a, b), binary.remainder(x, divisor))
}

// Whether x is a whole count of steps. The binary formula is x - step * floor(x / step) == 0.
pub fn is_multiple(x: F64, step: F64) -> Answer<Bool> fails Problem {
  value = exact.is_multiple(reading(x), step_reading(step))
  Answer { value, binary_disagrees: value != (binary.remainder(x, step) == 0.0) }
}

inline fn step_reading(step: F64) -> Reading fails Problem {
  found = reading(step)
  if found.digits == 0 { fail :zero_step }
  found
}

inline fn answer(value: F64, in_binary: F64) -> Answer<F64> fails Problem {
  if not value.is_finite() { fail :too_large }
  Answer { value, binary_disagrees: value != in_binary }
}

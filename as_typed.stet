// Spreadsheet rounding, remainders, multiples and series. Each double is treated as its
// fifteen-digit decimal, so 1.005 rounds to 1.01 and 0.3 is a multiple of 0.1.

pub module

import ./readings

// The number `digits` * 10^`exponent`, where `digits` has a sign and fifteen digits. Only a number
// below 1e-309 has fewer, since the exponent is never less than -323.
pub type Reading = readings.Reading

pub type Problem = not_finite

Problem is Shown {
  fn text(self) -> Text {
    match self {
      :not_finite => "a number is infinite or NaN"
    }
  }
}

// Returns the decimal that this package takes x to be.
pub inline fn reading(x: F64) -> Reading fails Problem {
  readings.of(x) else fail Problem.not_finite
}

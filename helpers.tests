// What the tests of the package's calls share.

import ./as_typed { Answer, Fraction }

pub const minute = Fraction(1, 1440)
pub const quarter_hour = Fraction(15, 1440)
pub const hour = Fraction(60, 1440)

pub fn minutes(count: Int) -> F64 { F64(count) / 1440.0 }

pub fn agreed(value: F64) -> Answer<F64> { Answer { value, binary_disagrees: false } }
pub fn disputed(value: F64) -> Answer<F64> { Answer { value, binary_disagrees: true } }

// The answer to expect, given the model's two values. An infinity stands for :too_large, which
// binary never agrees with.
pub fn modeled(value: F64, in_binary: F64) -> Answer<F64> {
  Answer { value, binary_disagrees: value != in_binary or not value.is_finite() }
}

// Compares the bits too, so that a negative zero doesn't pass.
pub fn is_same(a: Answer<F64>, b: Answer<F64>) -> Bool {
  a == b and a.value.bits() == b.value.bits()
}

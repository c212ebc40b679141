// Tables of the powers of ten. They're all worked out when the package is built.

import big { Nat }

// Every exponent that a reading is made or converted with.
pub type Power = Int where -323 <= it <= 323

// The leading 128 bits of a power of ten, rounded up. The top bit of `high` is set.
pub data Significand { high: u64, low: u64 }

const significands: List<Significand> = List.filled_by(647, i => leading_bits(i - 323))

pub const whole: [Int; 19] = [
  1,
  10,
  100,
  1_000,
  10_000,
  100_000,
  1_000_000,
  10_000_000,
  100_000_000,
  1_000_000_000,
  10_000_000_000,
  100_000_000_000,
  1_000_000_000_000,
  10_000_000_000_000,
  100_000_000_000_000,
  1_000_000_000_000_000,
  10_000_000_000_000_000,
  100_000_000_000_000_000,
  1_000_000_000_000_000_000,
]

pub const wide: List<i128> =
  List.filled_by(38, n => i128(whole[n / 2]) * whole[n / 2] * whole[n % 2])

// The double that's nearest to each power from 10^0 to 10^308. Those up to 10^22 are exact.
pub const float: List<F64> = List.filled_by(309, n => F64.from_decimal(1, n))

// 10^n is at most `significand(n)` * 2^(binary_exponent(n) - 127), and is more than it would be
// with a significand that's one less.
pub fn significand(n: Power) -> Significand { significands[n + 323] }

// The floor of log2(10^n).
pub fn binary_exponent(n: Power) -> Int { (n * 217_706) >> 16 }

// The floor of log10(2^n).
pub fn decimal_exponent(n: Int) -> Int {
  require -1100 <= n <= 1100

  (n * 78_913) >> 18
}

fn leading_bits(n: Power) -> Significand {
  shift = 127 - binary_exponent(n)
  ten = Nat.from_u64(10)
  numerator = ten.pow(max(n, 0)).shl(max(shift, 0))
  denominator = ten.pow(max(-n, 0)).shl(max(-shift, 0))
  division = numerator.div_rem(denominator) else panic("a power of ten isn't zero")
  bits = division.quotient.add(Nat.from_u64(if division.remainder.is_zero() { 0 } else { 1 }))
  Significand { high: bits.limbs[1], low: bits.limbs[0] }
}

// Tables of the powers of ten. They're all worked out when the package is built.

part proofs/powers

import big { Nat }
import ./meaning { stored, ten, two }

// Every exponent that a reading is made or converted with.
pub type Power = Int where -323 <= it <= 323

// The leading 128 bits of a power of ten, rounded up. The top bit of `high` is set.
pub data Significand { high: u64, low: u64 }

pub spec fn Significand.value(self) -> Int { @high * (1 << 64) + @low }

const significands: List<Significand> = List.filled_by(647, i => leading_bits(i - 323))

pub const whole: [Int; 19] = [
  1,
  10,
  100,
  1_000,
  10_000,
  100_000,
  1_000_000,
  10_000_000,
  100_000_000,
  1_000_000_000,
  10_000_000_000,
  100_000_000_000,
  1_000_000_000_000,
  10_000_000_000_000,
  100_000_000_000_000,
  1_000_000_000_000_000,
  10_000_000_000_000_000,
  100_000_000_000_000_000,
  1_000_000_000_000_000_000,
]

pub const wide: List<i128> =
  List.filled_by(38, n => i128(whole[n / 2]) * whole[n / 2] * whole[n % 2])

// The double that's nearest to each power from 10^0 to 10^308. Those up to 10^22 are exact.
pub const float: List<F64> = List.filled_by(309, n => F64.from_decimal(1, n))

pub fn significand(n: Power) -> Significand {
  claim is_significand(result, n)

  proof significands_are_right()
  significands[n + 323]
}

// Whether this is 10^n / 2^(binary_exponent(n) - 127), rounded up. It's said twice, since a number
// is scaled by multiplying it by 10^n, and also by dividing it by 10^-n.
pub spec fn is_significand(power: Significand, n: Power) -> Bool {
  (bits, shift) = (power.value(), binary_exponent(n) - 127)
  1 << 127 <= bits < (1 << 128) - (1 << 64)
    and (bits - 1) * two(shift) < ten(n) <= bits * two(shift)
    and (bits - 1) * ten(-n) < two(-shift) <= bits * ten(-n)
}

// The floor of log2(10^n).
pub fn binary_exponent(n: Power) -> Int { (n * 217_706) >> 16 }

// The floor of log10(2^n).
pub fn decimal_exponent(n: Int) -> Int {
  require -1100 <= n <= 1100

  (n * 78_913) >> 18
}

fn leading_bits(n: Power) -> Significand {
  shift = 127 - binary_exponent(n)
  base = Nat.from_u64(10)
  numerator = base.pow(max(n, 0)).shl(max(shift, 0))
  denominator = base.pow(max(-n, 0)).shl(max(-shift, 0))
  division = numerator.div_rem(denominator) else never
  bits = division.quotient.add(Nat.from_u64(if division.remainder.is_zero() { 0 } else { 1 }))
  limbs = bits.low_limbs(2)
  Significand { high: limbs[1], low: limbs[0] }
}

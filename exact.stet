// Arithmetic on readings. It's all done in whole numbers, and nothing is lost.

part proofs/exact

import ./meaning { is_rounding, left_over, rounded, signed, size_of, ten }
import ./powers { Power }
import ./readings { Reading, with_sign_of }
import ./terms { Term }

// Says whether a number goes to the multiple of `unit` that's further from zero, when it's `rest`
// beyond the nearer one. `is_odd` is about that nearer multiple.
pub inline fn goes_away(
  mode: Round,
  is_negative: Bool,
  is_odd: Bool,
  rest: Int,
  unit: Int,
) -> Bool {
  require 0 <= rest < unit

  match mode {
    :down => false
    :up => rest > 0
    :floor => is_negative & (rest > 0)
    :ceiling => (not is_negative) & (rest > 0)
    :half_up => rest >= unit - rest
    :half_down => rest > unit - rest
    :half_even => rest + Int(is_odd) > unit - rest
  }
}

// Rounds x to a whole count of 10^place.
pub inline fn round(x: Reading, place: Power, mode: Round) -> Term {
  // A reading that stops at or before that place is left alone, and any other ends at that place.
  claim if place <= x.exponent {
    result.digits == x.digits and result.exponent == x.exponent
  } else {
    result.exponent == place
  }

  claim result.value() == rounded(x.value(), ten(place), mode)

  if place <= x.exponent {
    proof coarse_stays(x, place, mode)
    return Term.from_reading(x)
  }

  // Fifteen digits are under half of 10^16, so any larger unit would give the same count.
  unit = powers.whole[min(place - x.exponent, 16)]
  size = x.digits.abs()
  nearer = size / unit
  count = nearer + Int(goes_away(mode, x.digits < 0, nearer % 2 == 1, size % unit, unit))
  proof rounds_at_place(x, place, with_sign_of(x.digits, count), mode)
  Term { digits: with_sign_of(x.digits, count), exponent: place }
}

// Divides x's size by step's, and returns the remainder in units of step's last place, and whether
// the quotient is odd. The quotient itself can have over 600 digits, so it's never worked out.
inline fn divide(x: Reading, step: Reading) -> (Int, Bool) {
  require step.digits != 0, x.exponent >= step.exponent
  spec size = size_of(aligned(x, step))
  claim 0 <= result.0 < step.digits.abs()
  claim result.0 == size % step.digits.abs(), result.1 == (size / step.digits.abs() % 2 == 1)

  unit = step.digits.abs()
  var rest = u64(x.digits.abs()), zeros = x.exponent - step.exponent
  loop {
    invariant zeros >= 0, rest * pow10(zeros) % (2 * unit) == size % (2 * unit)
    decreases zeros

    taken = min(zeros, 18)
    proof zeros_move(Int(rest), zeros, taken, 2 * unit)
    rest = product_mod(rest, u64(powers.whole[taken]), u64(2 * unit))
    zeros -= taken
    if zeros == 0 { break }
  }

  proof double_modulus(size, unit)
  is_odd = Int(rest) >= unit
  (Int(rest) - unit * Int(is_odd), is_odd)
}

inline fn product_mod(a: u64, b: u64, modulus: u64) -> u64 {
  require modulus > 0
  claim result == a * b % modulus

  high = a.mul_high(b)
  (if high < modulus { high } else { high % modulus }).div_wide(a *% b, modulus).1
}

// Rounds x to a multiple of step, and returns two terms that add up to it.
pub inline fn round_to_multiple(x: Reading, step: Reading, mode: Round) -> (Term, Term) {
  require step.digits != 0
  claim result.0.value() + result.1.value() == rounded(x.value(), size_of(step.value()), mode)

  unit = step.digits.abs()
  if x.exponent < step.exponent {
    // x is less than one step. From two places down it's less than half of one, too.
    scaled_unit = unit * powers.whole[min(step.exponent - x.exponent, 2)]
    count = Int(goes_away(mode, x.digits < 0, false, x.digits.abs(), scaled_unit))
    proof rounds_within_step(x, step, with_sign_of(x.digits, count), mode)
    return (
      Term { digits: with_sign_of(x.digits, count * unit), exponent: step.exponent },
      terms.zero,
    )
  }

  (rest, is_odd) = divide(x, step)
  change = unit * Int(goes_away(mode, x.digits < 0, is_odd, rest, unit)) - rest
  proof rounds_by_rest(x, step, with_sign_of(x.digits, change), mode)
  (Term.from_reading(x), Term { digits: with_sign_of(x.digits, change), exponent: step.exponent })
}

// Returns two terms that add up to x - divisor * floor(x / divisor).
pub inline fn remainder(x: Reading, divisor: Reading) -> (Term, Term) {
  require divisor.digits != 0
  claim result.0.value() + result.1.value() == left_over(x.value(), divisor.value())

  signs_differ = (x.digits < 0) != (divisor.digits < 0)
  if x.exponent < divisor.exponent {
    proof left_within_step(x, divisor)
    wrap = if signs_differ and x.digits != 0 { Term.from_reading(divisor) } else { terms.zero }
    return (Term.from_reading(x), wrap)
  }

  (rest, _) = divide(x, divisor)
  digits = with_sign_of(x.digits, rest) + divisor.digits * Int(signs_differ & (rest != 0))
  proof left_by_rest(x, divisor)
  (Term { digits, exponent: divisor.exponent }, terms.zero)
}

pub inline fn is_multiple(x: Reading, step: Reading) -> Bool {
  require step.digits != 0
  claim result == (left_over(x.value(), step.value()) == 0)

  proof if x.exponent < step.exponent { left_within_step(x, step) } else { left_by_rest(x, step) }
  if x.exponent < step.exponent { x.digits == 0 } else { divide(x, step).0 == 0 }
}

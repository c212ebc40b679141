// Arithmetic on readings. It's all done in whole numbers, and nothing is lost.

import ./nearest { Term }
import ./powers { Power }
import ./readings { Reading }

// Says whether a number goes to the multiple of `unit` that's further from zero, when it's `rest`
// beyond the nearer one. `is_odd` is about that nearer multiple.
inline fn goes_away(mode: Round, is_negative: Bool, is_odd: Bool, rest: Int, unit: Int) -> Bool {
  require 0 <= rest < unit

  match mode {
    :down => false
    :up => rest > 0
    :floor => is_negative & (rest > 0)
    :ceiling => (not is_negative) & (rest > 0)
    :half_up => rest >= unit - rest
    :half_down => rest > unit - rest
    :half_even => rest + Int(is_odd) > unit - rest
  }
}

// Rounds x to a whole count of 10^place.
pub inline fn round(x: Reading, place: Power, mode: Round) -> Term {
  if place <= x.exponent { return Term { digits: x.digits, exponent: x.exponent } }

  // Fifteen digits are under half of 10^16, so any larger unit would give the same count.
  unit = powers.whole[min(place - x.exponent, 16)]
  size = x.digits.abs()
  nearer = size / unit
  count = nearer + Int(goes_away(mode, x.digits < 0, nearer % 2 == 1, size % unit, unit))
  Term { digits: if x.digits < 0 { -count } else { count }, exponent: place }
}

// The exact decimals that are worked out from readings, and their arithmetic.

import big { Integer }
import ./meaning { ten }
import ./powers { Power }
import ./readings { Reading }

// A reading's digits times any Int is less than this, which is 10^34.
pub const term_limit: i128 = 10_000_000_000_000_000_000_000_000_000_000_000

// A reading's digits times a fraction's denominator is less than this, which is 10^30.
pub const scaled_limit: i128 = 1_000_000_000_000_000_000_000_000_000_000

// The number `digits` * 10^`exponent`.
pub data Term { digits: i128, exponent: Power } where -term_limit < digits < term_limit

// A term that has no more digits than a reading.
pub type Short = Term where -readings.digits_limit < it.digits < readings.digits_limit

pub spec fn Term.value(self) -> Int { @digits * ten(@exponent) }

pub const zero = Term { digits: 0, exponent: 0 }

pub inline fn Term.from_reading(x: Reading) -> Term {
  Term { digits: x.digits, exponent: x.exponent }
}

// The exact sum, or none if a Term hasn't the digits to work it out.
pub inline fn Term.checked_add(self, other: Term) -> Term? {
  claim if result is some(sum) { sum.value() == @value() + other.value() }

  // Zero reads at the finest place, where hardly any other number would fit.
  if other.digits == 0 { return self }
  if @digits == 0 { return other }
  exponent = min(@exponent, other.exponent)
  digits = try @count_below(term_limit, exponent) + try other.count_below(term_limit, exponent)
  if -term_limit < digits < term_limit { Term { digits, exponent } } else { none }
}

// The term as a whole count of 10^place.
pub fn Term.count_of(self, place: Int) -> Integer {
  require -323 <= place <= @exponent
  claim result.value() * ten(place) == @value()

  proof {
    meaning.big_powers(@exponent - place)
    meaning.ten_scales(place, @exponent)
  }

  Integer.from_i128(@digits).mul(Integer.from_int(10).pow(@exponent - place))
}

// The same without big integers, or none unless the count's size is below the limit.
pub inline fn Term.count_below(self, limit: i128, place: Power) -> i128? {
  require limit > 0
  claim if result is some(count) { -limit < count < limit and (count == 0) == (@digits == 0) }
  claim if result is some(count) { count * ten(place) == @value() }

  count = try @digits.checked_mul(try powers.wide.get(@exponent - place))
  proof {
    powers.wide_is_power(@exponent - place)
    meaning.ten_scales(place, @exponent)
  }

  if -limit < count < limit { count } else { none }
}

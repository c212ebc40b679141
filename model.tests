// A slow, plain version of the package, written from the spec with whole numbers of any size. It
// calls nothing of the package's. A decimal here is a count of 10^-323, the finest place.

import big { Integer }

pub fn ten_to(n: Size) -> Integer { Integer.from_int(10).pow(n) }

fn divide(a: Integer, b: Integer, mode: Round) -> Integer {
  a.div_rounded(b, mode) else panic("the model divided by zero")
}

pub fn decimal(digits: i128, exponent: Int) -> Integer {
  Integer.from_i128(digits).mul(ten_to(exponent + 323))
}

// The exact value of x, rounded to fifteen digits or to the finest place.
pub fn reading(x: F64) -> Integer {
  (fraction, exponent) = x.frexp()
  whole = Integer.from_float(fraction.ldexp(53)) else panic("the model only reads finite numbers")
  numerator = whole.mul(ten_to(323)).shl(max(exponent - 53, 0))
  denominator = Integer.from_int(1).shl(max(53 - exponent, 0))
  digit_count = divide(numerator, denominator, :down).abs().decimal().size
  unit = ten_to(max(digit_count - 15, 0))
  divide(numerator, denominator.mul(unit), :half_up).mul(unit)
}

// The nearest double, as the library's text parser finds it, or an infinity if the number is more
// than any double reads as.
pub fn double(n: Integer) -> F64 {
  size = if n.abs().compare(reading(F64.max_value())) > 0 {
    F64.infinity()
  } else {
    "{n.abs().decimal()}e-323".to_float() else F64.max_value()
  }

  if n.negative { -size } else { size }
}

// The double that's nearest to n / divisor. The middle of two doubles has at most 1,075 places, or
// under 323 if it's above 1e-70. So the digits beyond those only matter if they aren't all zeros.
pub fn quotient(n: Integer, divisor: Int) -> F64 {
  if n.abs().compare(reading(F64.max_value()).mul_int(divisor)) > 0 { return double(n) }
  extra = if n.magnitude.bit_length() > 900 { 0 } else { 752 }
  scaled = n.abs().mul(ten_to(extra))
  digits = divide(scaled, Integer.from_int(divisor), :down)
  last = if digits.mul_int(divisor) == scaled { 0 } else { 1 }
  size = "{digits.decimal()}{last}e-{324 + extra}".to_float() else F64.max_value()
  if n.negative and size != 0.0 { -size } else { size }
}

pub fn round(x: F64, places: Int, mode: Round) -> F64 {
  unit = ten_to(max(323 - places, 0))
  double(divide(reading(x), unit, mode).mul(unit))
}

// Rounds the exact value of a double to a whole number.
fn binary_whole(x: F64, mode: Round) -> F64 {
  scaled = Integer.from_float(x.ldexp(60)) else return x
  if scaled.is_zero() and x != 0.0 { return binary_whole(F64(0.25).copysign(x), mode) }
  divide(scaled, Integer.from_int(1 << 60), mode).to_float() else panic("it came from a double")
}

pub fn binary_round(x: F64, places: Int, mode: Round) -> F64 {
  scale = "1e{places.abs()}".to_float() else F64.infinity()
  if places < 0 { return binary_whole(x / scale, mode) * scale }
  binary_whole(x * scale, mode) / scale
}

pub fn round_to_multiple(x: F64, step: F64, mode: Round) -> F64 {
  unit = reading(step).abs()
  double(divide(reading(x), unit, mode).mul(unit))
}

pub fn binary_round_to_multiple(x: F64, step: F64, mode: Round) -> F64 {
  binary_whole(x / step.abs(), mode) * step.abs()
}

pub fn remainder(x: F64, divisor: F64) -> Integer {
  reading(x).sub(divide(reading(x), reading(divisor), :floor).mul(reading(divisor)))
}

pub fn binary_remainder(x: F64, divisor: F64) -> F64 {
  x - divisor * binary_whole(x / divisor, :floor)
}

pub fn sum(numbers: [F64]) -> F64 {
  var total = Integer.from_int(0)
  for x in numbers { total = total.add(reading(x)) }
  double(total)
}

pub fn binary_sum(numbers: [F64]) -> F64 {
  last = numbers.last() else return 0.0
  binary_sum(numbers[..numbers.size - 1]) + last
}

// The exact steps of a series of either kind. Its three values are multiplied by the denominator.
pub data Series { first: Integer, last: Integer, step: Integer, denominator: Int }

pub fn series(start: F64, end: F64, step: F64) -> Series {
  Series { first: reading(start), last: reading(end), step: reading(step), denominator: 1 }
}

pub fn series_by_fraction(start: F64, end: F64, numerator: Int, denominator: Int) -> Series {
  (first, last) = (snapped(start, denominator), snapped(end, denominator))
  Series { first, last, step: decimal(numerator, 0), denominator }
}

pub fn Series.item(self, index: Int) -> F64 {
  quotient(@first.add(@step.mul_int(index)), @denominator)
}

// How many of the exact steps don't pass the end, and whether the last of them is on it.
pub fn Series.extent(self) -> (Integer, Bool) {
  count = divide(@last.sub(@first), @step, :floor)
  if count.negative { return (Integer.from_int(0), false) }
  (count.add_int(1), @first.add(@step.mul(count)) == @last)
}

// The same two facts in binary. The size is none if it's NaN or doesn't fit in an Int.
pub fn binary_extent(start: F64, end: F64, step: F64) -> (Int?, Bool) {
  count = binary_whole((end - start) / step, :floor)
  if count < 0.0 { return (0, false) }
  (count.to_int().map(n => n + 1), start + count * step == end)
}

// With a fraction, each exact value is kept multiplied by the denominator.
pub fn is_on(x: F64, value: Integer, denominator: Int) -> Bool {
  nearest = quotient(value, denominator)
  nearest.is_finite() and reading(nearest) == reading(x)
}

// Tries the five nearest multiples, from the furthest from zero, and keeps the first of the best.
pub fn multiple_on(x: F64, numerator: Int, denominator: Int) -> Integer? {
  number = reading(x).mul_int(denominator)
  unit = decimal(numerator.abs(), 0)
  count = divide(number, unit, :half_even)
  var best: Integer? = none
  for away in [2, 1, 0, -1, -2] {
    multiple = count.add_int(if number.negative { -away } else { away }).mul(unit)
    if best is some(other) and other.sub(number).abs().compare(multiple.sub(number).abs()) <= 0 {
      continue
    }

    if is_on(x, multiple, denominator) { best = multiple }
  }

  best
}

pub fn round_to_fraction(x: F64, numerator: Int, denominator: Int, mode: Round) -> F64 {
  number = reading(x).mul_int(denominator)
  unit = decimal(numerator.abs(), 0)
  halfway = divide(number, unit, :floor).mul(unit).add(unit.shr(1))
  taken = multiple_on(x, numerator, denominator)
    else if is_on(x, halfway, denominator) { halfway } else { number }
  quotient(divide(taken, unit, mode).mul(unit), denominator)
}

pub fn remainder_by_fraction(x: F64, numerator: Int, denominator: Int) -> F64 {
  taken = multiple_on(x, numerator, denominator) else snapped(x, denominator)
  divisor = decimal(numerator, 0)
  quotient(taken.sub(divide(taken, divisor, :floor).mul(divisor)), denominator)
}

// How a series takes its start and its end, and a remainder its number.
pub fn snapped(x: F64, denominator: Int) -> Integer {
  multiple_on(x, 1, denominator) else reading(x).mul_int(denominator)
}

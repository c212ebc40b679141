// The terms that the claims are written in. Nothing here runs, or calls the package's code.
//
// A claim's numbers are whole, and may be of any size. So every value is a count of grains, where a
// grain is 10^-323 * 2^-1200. That's fine enough for every double and every decimal to be whole.

part proofs/meaning, proofs/doubles, proofs/typed, proofs/quotients

import big

// 10^n in grains. No reading has a digit beyond 10^-323, and any lower power counts as that one.
pub spec fn ten(n: Int) -> Int {
  opaque

  claim result > 0

  pow10(n + 323) * pow2(1200)
}

// 2^n in grains, for an n of -1200 or more.
pub spec fn two(n: Int) -> Int {
  opaque

  claim result > 0

  pow2(n + 1200) * pow10(323)
}

pub spec fn size_of(n: Int) -> Int {
  if n < 0 { -n } else { n }
}

pub spec fn signed(like: Int, size: Int) -> Int {
  if like < 0 { -size } else { size }
}

// Whether `count` units is what the mode makes of `number`, as `Round` describes its modes.
pub spec fn is_rounding(number: Int, count: Int, unit: Int, mode: Round) -> Bool {
  change = count * unit - number
  outward = if number < 0 { -change } else { change }
  match mode {
    :floor => -unit < change <= 0
    :ceiling => 0 <= change < unit
    :down => -unit < outward <= 0
    :up => 0 <= outward < unit
    :half_up => -unit < 2 * outward <= unit
    :half_down => -unit <= 2 * outward < unit
    :half_even => -unit < 2 * change < unit or (2 * change.abs() == unit and count % 2 == 0)
  }
}

// The count of units that the mode makes of `number`.
pub spec fn rounded_count(number: Int, unit: Int, mode: Round) -> Int {
  opaque

  require unit > 0
  claim is_rounding(number, result, unit, mode)

  inner = number / unit
  if is_rounding(number, inner, unit, mode) {
    inner
  } else if number < 0 {
    inner - 1
  } else {
    inner + 1
  }
}

// The multiple of `unit` that the mode takes `number` to.
pub spec fn rounded(number: Int, unit: Int, mode: Round) -> Int {
  require unit > 0

  rounded_count(number, unit, mode) * unit
}

// What's left of `number` after taking out whole divisors. It has the divisor's sign.
pub spec fn left_over(number: Int, divisor: Int) -> Int {
  require divisor != 0

  number - rounded(number, size_of(divisor), if divisor > 0 { :floor } else { :ceiling })
}

// How many whole steps fit in `span`. It's negative if they lead away from it.
pub spec fn whole_steps(span: Int, step: Int) -> Int {
  require step != 0

  rounded_count(signed(step, span), size_of(step), :floor)
}

// A fraction needn't be a whole count of grains. One that's between two counts is given the odd
// one. Every double is an even count, and so is the middle of two, so that never changes which is
// nearest.
pub spec fn quotient(number: Int, divisor: Int) -> Int {
  opaque

  require divisor > 0
  claim (result - 1) * divisor < number < (result + 1) * divisor
  claim result * divisor == number or result % 2 != 0
  claim if divisor == 1 { result == number }

  inner = number / divisor
  if inner * divisor == number or inner % 2 != 0 { inner } else { inner + signed(number, 1) }
}

// A double's bits, apart from its sign.
pub spec fn size_bits(x: F64) -> Int { Int(x.bits()) % (1 << 63) }

// The size of the double that has these bits.
pub spec fn size_of_bits(bits: Int) -> Int {
  opaque

  (field, fraction) = (bits / (1 << 52), bits % (1 << 52))
  if field == 0 { fraction * two(-1074) } else { ((1 << 52) + fraction) * two(field - 1075) }
}

// The exact value of a finite double.
pub spec fn stored(x: F64) -> Int {
  size = size_of_bits(size_bits(x))
  if x.bits() >= 1 << 63 { -size } else { size }
}

// The first place, from this one up, at which `size` rounds to at most fifteen digits. No double
// needs more than 294.
pub spec fn last_place(size: Int, place: Int) -> Int {
  decreases 294 - place

  is_short = 2 * size < (2_000_000_000_000_000 - 1) * ten(place)
  if is_short or place >= 294 { place } else { last_place(size, place + 1) }
}

// The decimal that a user sees: the double's exact value, rounded to fifteen digits, or to the
// 323rd decimal place if that's coarser.
pub spec fn typed(x: F64) -> Int {
  opaque

  rounded(stored(x), ten(last_place(size_of(stored(x)), -323)), :half_up)
}

// What the decimals that a user sees add up to.
pub spec fn typed_sum(numbers: [F64]) -> Int { numbers.sum(x => typed(x)) }

pub const infinity_bits = 0x7ff0_0000_0000_0000

// What the largest doubles read as. It's a little more than any of them.
pub spec fn largest() -> Int { 179_769_313_486_232 * ten(294) }

// Whether `size` goes to the double that has these bits, or to a larger one. It does if it's past
// the middle of that double and the one before, or at the middle and the bits are even.
pub spec fn reaches(size: Int, bits: Int) -> Bool {
  if bits <= 0 { return true }
  if bits >= infinity_bits { return bits == infinity_bits and size > largest() }
  excess = 2 * size - size_of_bits(bits - 1) - size_of_bits(bits)
  excess > 0 or (excess == 0 and bits % 2 == 0)
}

pub spec fn goes_to(size: Int, bits: Int) -> Bool {
  reaches(size, bits) and not reaches(size, bits + 1)
}

// Whether x is the double that's nearest to `value`, or an infinity if that's beyond the largest
// reading. A zero has no sign.
pub spec fn is_nearest(x: F64, value: Int) -> Bool {
  opaque

  goes_to(size_of(value), size_bits(x))
    and (x.bits() >= 1 << 63) == (value < 0 and size_bits(x) != 0)
}

// Whether a user would take `value` for the decimal `seen`, because its nearest double reads as
// that.
pub spec fn passes_for(value: Int, seen: Int) -> Bool {
  opaque

  any x: F64 { x.is_finite() and is_nearest(x, value) and typed(x) == seen }
}

// Whether a number that reads as `seen` is on `value` / `denominator`. Here and in the terms that
// follow, the exact values are all multiplied by a fraction's denominator, which makes them whole.
pub spec fn is_on(seen: Int, value: Int, denominator: Int) -> Bool {
  denominator > 0 and passes_for(quotient(value, denominator), seen)
}

// The multiple of `unit` that a number is on, out of the two on either side of it.
pub spec fn multiple_on(seen: Int, unit: Int, denominator: Int) -> Int? {
  opaque

  require unit > 0

  number = seen * denominator
  (below, above) = (rounded(number, unit, :floor), rounded(number, unit, :ceiling))
  if is_on(seen, below, denominator) {
    if is_on(seen, above, denominator) { rounded(number, unit, :half_up) } else { below }
  } else {
    if is_on(seen, above, denominator) { above } else { none }
  }
}

// Whether `chosen` is nearer to `number` than `other` is, or as near and no closer to zero.
pub spec fn is_preferred(chosen: Int, other: Int, number: Int) -> Bool {
  (miss, other_miss) = (size_of(chosen - number), size_of(other - number))
  miss < other_miss or (miss == other_miss and size_of(chosen) >= size_of(other))
}

// A number is taken as the multiple that it's on, or else as its reading.
pub spec fn taken_as(seen: Int, unit: Int, denominator: Int) -> Int {
  require unit > 0

  multiple_on(seen, unit, denominator) else (seen * denominator)
}

// A series and a remainder *snap* a number to the multiple of 1/denominator that it's on, such as a
// whole minute for 1440. Multiplied by the denominator, that unit is 1, which is ten(0) grains.
pub spec fn snapped(seen: Int, denominator: Int) -> Int { taken_as(seen, ten(0), denominator) }

// A remainder takes a number as the multiple of `unit` that it's on, or else snaps it.
pub spec fn dividend(seen: Int, unit: Int, denominator: Int) -> Int {
  require unit > 0

  multiple_on(seen, unit, denominator) else snapped(seen, denominator)
}

// The point that's halfway between the multiples of `unit` on either side of `number`.
pub spec fn halfway(number: Int, unit: Int) -> Int {
  require unit > 0

  rounded(number, unit, :down) + signed(number, unit / 2)
}

// The multiple that the mode takes a number to, when the step is `unit` / `denominator`.
pub spec fn rounded_to_fraction(seen: Int, unit: Int, denominator: Int, mode: Round) -> Int {
  opaque

  require unit > 0

  tie = halfway(seen * denominator, unit)
  multiple_on(seen, unit, denominator)
    else rounded(if is_on(seen, tie, denominator) { tie } else { seen * denominator }, unit, mode)
}

// The steps that a series should take, from `first` toward `last`. Those two and `step` are
// multiplied by the denominator. `seen_end` is what the end reads as.
pub spec data ExactSeries { first: Int, last: Int, step: Int, denominator: Int, seen_end: Int }

// A step that's a double takes the start and the end as they read.
pub spec fn ExactSeries.by_decimal(start: Int, end: Int, step: Int) -> ExactSeries {
  ExactSeries { first: start, last: end, step, denominator: 1, seen_end: end }
}

// A step that's a fraction snaps them. Nothing else differs between the two kinds.
pub spec fn ExactSeries.by_fraction(
  start: Int,
  end: Int,
  step: Int,
  denominator: Int,
) -> ExactSeries {
  (first, last) = (snapped(start, denominator), snapped(end, denominator))
  ExactSeries { first, last, step, denominator, seen_end: end }
}

pub spec fn ExactSeries.count(self) -> Int {
  require @step != 0

  whole_steps(@last - @first, @step)
}

pub spec fn ExactSeries.item(self, index: Int) -> Int {
  require @denominator > 0

  quotient(@first + index * @step, @denominator)
}

pub spec fn ExactSeries.lands(self) -> Bool {
  require @step != 0

  @count() >= 0 and @first + @count() * @step == @last
}

// A series that lands on its end has every step up to there. Any other has each step before the
// end, except for those that would pass for the end.
pub spec fn ExactSeries.has_size(self, size: Int) -> Bool {
  require @step != 0, @denominator > 0

  if @lands() { return size == @count() + 1 }
  size <= max(@count() + 1, 0)
    and if follows_ieee() {
      every i in 0..=@count() { (i < size) == not passes_for(@item(i), @seen_end) }
    }
}

// The one thing that the claims assume. A whole number of up to 53 bits converts exactly, and its
// product or quotient with an exact power of ten is the nearest double. IEEE 754 and Stet both
// promise that, but the prover only knows a bound on the error.
pub spec fn follows_ieee() -> Bool {
  opaque

  every n in -(1 << 53)..=1 << 53 {
    every zeros in 0..=22 {
      every power: F64 {
        if stored(power) == ten(zeros) { scales_to_nearest(n, power, zeros) }
      }
    }
  }
}

pub spec fn scales_to_nearest(n: Int, power: F64, zeros: Int) -> Bool {
  is_nearest(F64(n) * power, n * ten(zeros)) and is_nearest(F64(n) / power, n * ten(-zeros))
}

// The terms that the claims are written in. Nothing here runs, or calls the package's code.
//
// A claim's numbers are whole, and may be of any size. So every value is a count of grains, where a
// grain is 10^-323 * 2^-1200. That's fine enough for every double and every decimal to be whole.

part proofs/meaning

import big

// 10^n in grains, for an n of -323 or more.
pub spec fn ten(n: Int) -> Int {
  opaque

  claim result > 0

  pow10(n + 323) * pow2(1200)
}

// 2^n in grains, for an n of -1200 or more.
pub spec fn two(n: Int) -> Int {
  opaque

  claim result > 0

  pow2(n + 1200) * pow10(323)
}

pub spec fn size_of(n: Int) -> Int {
  if n < 0 { -n } else { n }
}

// Whether `count` units is what the mode makes of `number`, as `Round` describes its modes.
pub spec fn is_rounding(number: Int, count: Int, unit: Int, mode: Round) -> Bool {
  change = count * unit - number
  outward = if number < 0 { -change } else { change }
  match mode {
    :floor => -unit < change <= 0
    :ceiling => 0 <= change < unit
    :down => -unit < outward <= 0
    :up => 0 <= outward < unit
    :half_up => -unit < 2 * outward <= unit
    :half_down => -unit <= 2 * outward < unit
    :half_even => -unit < 2 * change < unit or (2 * change.abs() == unit and count % 2 == 0)
  }
}

// The count of units that the mode makes of `number`.
pub spec fn rounded_count(number: Int, unit: Int, mode: Round) -> Int {
  opaque

  require unit > 0
  claim is_rounding(number, result, unit, mode)

  inner = number / unit
  if is_rounding(number, inner, unit, mode) {
    inner
  } else if number < 0 {
    inner - 1
  } else {
    inner + 1
  }
}

// The multiple of `unit` that the mode takes `number` to.
pub spec fn rounded(number: Int, unit: Int, mode: Round) -> Int {
  require unit > 0

  rounded_count(number, unit, mode) * unit
}

// What's left of `number` after taking out whole divisors. It has the divisor's sign.
pub spec fn left_over(number: Int, divisor: Int) -> Int {
  require divisor != 0

  number - rounded(number, size_of(divisor), if divisor > 0 { :floor } else { :ceiling })
}

// A double's bits, apart from its sign.
pub spec fn size_bits(x: F64) -> Int { Int(x.bits()) % (1 << 63) }

// The size of the double that has these bits.
pub spec fn size_of_bits(bits: Int) -> Int {
  opaque

  (field, fraction) = (bits / (1 << 52), bits % (1 << 52))
  if field == 0 { fraction * two(-1074) } else { ((1 << 52) + fraction) * two(field - 1075) }
}

// The exact value of a finite double.
pub spec fn stored(x: F64) -> Int {
  size = size_of_bits(size_bits(x))
  if x.bits() >= 1 << 63 { -size } else { size }
}

// The first place, from this one up, at which `size` rounds to at most fifteen digits. No double
// needs more than 294.
pub spec fn last_place(size: Int, place: Int) -> Int {
  decreases 294 - place

  is_short = 2 * size < (2_000_000_000_000_000 - 1) * ten(place)
  if is_short or place >= 294 { place } else { last_place(size, place + 1) }
}

// The decimal that a user sees: the double's exact value, rounded to fifteen digits, or to the
// 323rd decimal place if that's coarser.
pub spec fn typed(x: F64) -> Int {
  opaque

  rounded(stored(x), ten(last_place(size_of(stored(x)), -323)), :half_up)
}

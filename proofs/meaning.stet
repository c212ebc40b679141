// General facts about the terms in meaning.stet.

part of meaning

pub proof fn ten_scales(low: Int, high: Int) {
  require -323 <= low <= high
  claim ten(high) == pow10(high - low) * ten(low)

  pow10_of_sum(high - low, low + 323)
}

pub proof fn two_scales(low: Int, high: Int) {
  require -1200 <= low <= high
  claim two(high) == (1 << (high - low)) * two(low)

  pow2_of_sum(high - low, low + 1200)
  pow2_is_shift(high - low)
}

// The package big has its own word for a power.
pub proof fn big_powers(n: Int) {
  require n >= 0
  claim big.power(10, n) == pow10(n), big.power(2, n) == pow2(n)
}

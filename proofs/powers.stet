// Proves the tables. The prover works out each entry's case in turn.

part of powers

proof fn significands_are_right() {
  claim every i in 0..647 { is_significand(significands[i], i - 323) }
}

spec fn is_logarithm(tens: Int, twos: Int) -> Bool { ten(tens) <= two(twos) < ten(tens + 1) }

pub proof fn decimal_exponent_is_floor(n: Int) {
  require -1022 <= n < 1024
  claim ten(decimal_exponent(n)) <= two(n) < ten(decimal_exponent(n) + 1)

  prove every twos in -1022..1024 { is_logarithm(decimal_exponent(twos), twos) }
}

pub proof fn whole_is_power(n: Int) {
  require 0 <= n < whole.size
  claim whole[n] == pow10(n)
}

pub proof fn wide_is_power(n: Int) {
  require 0 <= n < wide.size
  claim wide[n] == pow10(n)
}

pub proof fn float_is_power(n: Int) {
  require 0 <= n <= 22
  claim stored(float[n]) == ten(n)

  prove every zeros in 0..23 { stored(float[zeros]) == ten(zeros) }
}

pub proof fn wide_fills_bits(bits: Int) {
  require 0 <= bits < 126
  claim wide[decimal_exponent(bits)] <= 1 << bits < 10 * wide[decimal_exponent(bits)]
}

pub proof fn binary_exponent_is_floor(n: Power) {
  claim two(binary_exponent(n)) <= ten(n) < 2 * two(binary_exponent(n))

  prove every tens in -323..324 { is_binary_logarithm(binary_exponent(tens), tens) }
}

spec fn is_binary_logarithm(twos: Int, tens: Int) -> Bool { two(twos) <= ten(tens) < 2 * two(twos) }

import big { Integer }
import ./model

// Compares a * 2^twos with 10^tens.
fn compare(a: Integer, twos: Int, tens: Int) -> Int {
  left = a.shl(max(twos, 0)).mul(model.ten_to(max(-tens, 0)))
  left.compare(model.ten_to(max(tens, 0)).shl(max(-twos, 0)))
}

test "each significand is its power of ten, rounded up to 128 bits" {
  for n in -323..=323 {
    power = significand(n)
    bits = Integer.from_i128(power.high).shl(64).add(Integer.from_i128(power.low))
    expect power.high >> 63 == 1
    expect compare(bits, binary_exponent(n) - 127, n) >= 0
    expect compare(bits.sub_int(1), binary_exponent(n) - 127, n) < 0
  }
}

test "decimal_exponent is the floor of the logarithm" {
  one = Integer.from_int(1)
  for n in -1100..=1100 {
    expect compare(one, n, decimal_exponent(n)) >= 0
    expect compare(one, n, decimal_exponent(n) + 1) < 0
  }
}

test "the plain tables hold the powers of ten" {
  for n, power in whole { expect Integer.from_int(power) == model.ten_to(n) }
  for n, power in wide { expect Integer.from_i128(power) == model.ten_to(n) }
  for n, power in float { expect "1e{n}".to_float() == power }
}

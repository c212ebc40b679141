import random { Rng }
import ./model
import ./samples

fn term(digits: i128, exponent: Power) -> Term { Term { digits, exponent } }

test "ordinary decimals, ties and the ends of the range" {
  expect of(term(101, -2)) == 1.01
  expect of(term(-3, -1)) == -0.3
  expect of(term(0, 300)) == 0.0
  expect of(term(3, -320)) == 3e-320
  expect of(term(1, 23)) == 1e23
  expect of(term(9_007_199_254_740_993, 0)) == 9_007_199_254_740_992.0
  expect of(term(9_007_199_254_740_995, 0)) == 9_007_199_254_740_996.0
  expect of(term(179_769_313_486_232, 294)) == F64.max_value()
  expect of(term(-179_769_313_486_232, 294)) == F64.min_value()
  expect of(term(17_976_931_348_623_159, 292)) == F64.max_value()  // It would round up to 2^1024.
  expect of(term(179_769_313_486_233, 294)) == F64.infinity()
  expect of(term(-1, 323)) == -F64.infinity()
}

// 10^23 is exactly halfway between two doubles.
test "the smallest term breaks a tie" {
  expect of_sum(term(1, 23), term(1, -323)) == 1.0000000000000001e23
  expect of_sum(term(1, 23), term(-1, -323)) == 1e23
}

test "terms that cancel leave a zero with no sign" {
  expect of_sum(term(-1, 300), term(1000, 297)).bits() == 0
}

fn agrees_with_model(a: Term, b: Term) -> Bool {
  sum = model.decimal(a.digits, a.exponent).add(model.decimal(b.digits, b.exponent))
  of_sum(a, b).bits() == model.double(sum).bits()
}

fn any_digits(edit rng: Rng) -> i128 {
  size = ((i128(rng.next() >> 15) << 63) | (rng.next() >> 1)) >> rng.below(113)
  if rng.chance(0.5) { size } else { -size }
}

test "any term or sum gives the model's double" (seed: u64) {
  var rng = random.new(seed)
  for _ in 0..50 {
    exponent = if rng.chance(0.5) { rng.below(647) - 323 } else { rng.below(60) - 30 }
    gap = if rng.chance(0.2) { rng.below(647) } else { rng.below(80) }
    a = term(any_digits(edit rng), exponent)
    b = term(any_digits(edit rng), max(exponent - gap, -323))
    expect of(a).bits() == model.double(model.decimal(a.digits, a.exponent)).bits()
    expect agrees_with_model(a, b) and agrees_with_model(b, a)
    expect exactly(a, b, 1).bits() == of_sum(a, b).bits()
  }
}

// Random sums almost never come near a tie, so this builds them from the digits of one.
test "a sum that's at or near the middle of two doubles gives the model's double" (seed: u64) {
  var rng = random.new(seed)
  for _ in 0..20 {
    twos = if rng.chance(0.5) { rng.below(1770) - 800 } else { rng.below(120) - 60 }
    odd = model.decimal((1 << 53) + 2 * rng.below(1 << 52) + 1, 0)
    middle = (if twos < 0 { odd.shr(-twos) } else { odd.shl(twos) }).decimal()
    split = 1 + rng.below(33)
    end = split + 1 + rng.below(33)
    coarse = term(i128.parse(middle[..split]), middle.size - split - 323)
    for miss in -1..=1 {
      fine = term(i128.parse(middle[split..end]) + miss, middle.size - end - 323)
      expect agrees_with_model(coarse, fine)
    }
  }
}

test "every power of ten and the largest digits before it give the model's double" {
  for exponent in -323..=323 {
    for digits in [1, term_limit - 1] {
      expect of(term(digits, exponent)) == model.double(model.decimal(digits, exponent))
    }
  }
}

// This is meaning.follows_ieee, which the proofs assume.
test "one operation on a whole double and a power of ten gives the model's double" (seed: u64) {
  var rng = random.new(seed)
  for size in [0, 1, (1 << 53) - 1, 1 << 53, rng.below(1 << 53), rng.below(1 << rng.below(53))] {
    for zeros in 0..=22 {
      n = if rng.chance(0.5) { size } else { -size }
      power = samples.parse("1e{zeros}")
      expect (F64(n) * power).bits() == model.double(model.decimal(n, zeros)).bits()
      expect (F64(n) / power).bits() == model.double(model.decimal(n, -zeros)).bits()
    }
  }
}

test "quotients, their ties and the ends of their range" {
  expect of_quotient(term(1, 0), zero, 3) == 1.0 / 3.0
  expect of_quotient(term(-1, 0), term(-3, -1), 3) == -13.0 / 30.0
  expect of_quotient(term(3, 23), zero, 3) == 1e23
  expect of_quotient(term(3, 23), term(1, each(0, -323)), 3) == 1.0000000000000001e23
  expect of_quotient(term(-1, -323), zero, 3) == -5e-324
  expect of_quotient(term(-1, -323), zero, 5).bits() == 0

  thrice_largest = term(3 * 179_769_313_486_232, 294)
  expect of_quotient(thrice_largest, zero, 3) == F64.max_value()
  expect of_quotient(thrice_largest, term(1, 0), 3) == F64.infinity()
}

test "ordinary quotients need no big integers" {
  expect by_neighbors(term(66_240_960, 0), zero, 1440) == 66_240_960.0 / 1440.0
  expect by_neighbors(term(-5, -1), term(1, 0), 999_999_999_999_999) == 0.5 / 999_999_999_999_999.0
}

test "any quotient gives the model's double" (seed: u64) {
  var rng = random.new(seed)
  for _ in 0..30 {
    exponent = if rng.chance(0.5) { rng.below(647) - 323 } else { rng.below(60) - 30 }
    a = term(any_digits(edit rng), exponent)
    b = term(any_digits(edit rng), max(exponent - rng.below(1 << rng.below(10)), -323))
    divisor = samples.whole(edit rng)
    sum = model.decimal(a.digits, a.exponent).add(model.decimal(b.digits, b.exponent))
    expected = model.quotient(sum, divisor).bits()
    expect of_quotient(a, b, divisor).bits() == expected
    expect exactly(a, b, divisor).bits() == expected
  }
}

test "a quotient that's at or near the middle of two doubles gives the model's double" (seed: u64) {
  var rng = random.new(seed)
  divisor = samples.whole(edit rng)
  middle = term((i128((1 << 53) + 2 * rng.below(1 << 52) + 1) << rng.below(8)) * divisor, 0)
  for miss in -1..=1 {
    exponent = -rng.below(30)
    sum = model.decimal(middle.digits, 0).add(model.decimal(miss, exponent))
    expect of_quotient(middle, term(miss, exponent), divisor) == model.quotient(sum, divisor)
  }
}

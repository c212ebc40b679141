import big { Integer }
import random
import ./model
import ./samples

test of {
  1.005                   => Reading { digits: 100_500_000_000_000, exponent: -14 }
  0.1 + 0.2               => Reading { digits: 300_000_000_000_000, exponent: -15 }
  -2.0 / 3.0              => Reading { digits: -666_666_666_666_667, exponent: -15 }
  0.9999999999999994      => Reading { digits: 999_999_999_999_999, exponent: -15 }
  0.9999999999999996      => Reading { digits: 100_000_000_000_000, exponent: -14 }
  1_000_000_000_000_005.0 => Reading { digits: 100_000_000_000_001, exponent: 1 }
  -999_999_999_999_999.5  => Reading { digits: -100_000_000_000_000, exponent: 1 }
  F64.max_value()         => Reading { digits: 179_769_313_486_232, exponent: 294 }
  3e-320                  => Reading { digits: 3000, exponent: -323 }
  5e-324                  => Reading { digits: 0, exponent: -323 }
  -0.0                    => Reading { digits: 0, exponent: -323 }
  F64.infinity()          => none
  F64.nan()               => none
}

fn agrees_with_model(x: F64) -> Bool {
  of(x) is some(found) and model.decimal(found.digits, found.exponent) == model.reading(x)
}

test "any double reads as the model reads it" (seed: u64) {
  var rng = random.new(seed)
  for _ in 0..50 {
    x = samples.double(edit rng)
    expect agrees_with_model(x)
  }
}

test "the doubles around each step up to a new power of ten read as the model reads them" {
  for n in -323..=308 {
    edge = samples.parse("9.999999999999995e{n - 1}").bits()
    for bits in edge - 1..=edge + 1 { expect agrees_with_model(F64.from_bits(bits)) }
  }
}

// Finds the multiplier below 2^53 that brings the fraction nearest to a whole number without
// reaching one, and that distance times the denominator. Euclid's algorithm visits each multiplier
// that comes nearer than all the smaller ones.
fn nearest_miss(numerator: Integer, denominator: Integer) -> (Int, Integer) {
  var before = 0, multiplier = 1, distance_before = copy denominator
  var distance = (numerator.div_rem_floor(denominator) else panic("zero")).remainder
  if distance.is_zero() { return (1, denominator) }
  loop {
    division = distance_before.div_rem_floor(distance) else panic("zero")
    next = division.quotient.mul_int(multiplier).add_int(before).to_int() else break
    if next >= 1 << 53 or division.remainder.is_zero() { break }
    (before, multiplier) = (multiplier, next)
    distance_before = replace(edit distance, division.remainder)
  }

  (multiplier, distance)
}

// Rounding the power up adds less than 2^-64 to `scaled`, which is then shifted by 10 bits or more.
// So `halves` is exact for every double, as long as none is within 2^-74 of a whole count of halves
// without being one.
test "128 bits of a power of ten are enough for every double" {
  set_time_limit(120s)
  for field in 0..0x7ff {
    tens = -lowest_exponent(field)
    twos = max(field, 1) - 1074
    expect 1084 - max(field, 1) - powers.binary_exponent(tens) >= 10

    numerator = model.ten_to(max(tens, 0)).shl(max(twos, 0))
    denominator = model.ten_to(max(-tens, 0)).shl(max(-twos, 0))
    (multiplier, distance) = nearest_miss(numerator, denominator)
    expect distance.shl(74).compare(denominator) > 0

    // The least multiple of it that has this exponent field is one of the hardest doubles to read.
    mantissa = if field == 0 { multiplier } else { (1 << 52).round_up(multiplier) }
    expect agrees_with_model(F64(mantissa).ldexp(twos - 1))
  }
}

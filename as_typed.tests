import random
import ./helpers { agreed, disputed, is_same, modeled }
import ./model
import ./samples

// Turns :too_large into the model's infinity, and passes any other failure on.
fn or_infinity(x: F64, call: fn() -> Answer<F64> fails Problem) -> Answer<F64> {
  call() catch :too_large { disputed(F64.infinity().copysign(x)) }
}

test "a reading has fifteen digits, and only a finite number has one" {
  expect reading(1.005) == Reading { digits: 100_500_000_000_000, exponent: -14 }
  expect reading(F64.nan()) fails :not_finite
}

test "numbers round as they were typed" {
  expect round(1.005, 2) == disputed(1.01)
  expect round(-1.005, 2) == disputed(-1.01)
  expect round(1.004, 2) == agreed(1.0)
  expect round(4.35, 2, :floor) == disputed(4.35)
  expect round(0.1 + 0.2, 1, :up) == disputed(0.3)
  expect round(2.5) == agreed(3.0)
  expect round(1250.0, -2) == agreed(1300.0)
  expect round(0.1 + 0.2, 17) == disputed(0.3)
}

test "each mode goes its own way" {
  xs = [-2.5, -1.5, -0.4, 0.0, 1.5, 2.5, 2.6]
  for mode in Round.all {
    expected: List<F64> = match mode {
      :up => [-3.0, -2.0, -1.0, 0.0, 2.0, 3.0, 3.0]
      :down => [-2.0, -1.0, 0.0, 0.0, 1.0, 2.0, 2.0]
      :ceiling => [-2.0, -1.0, 0.0, 0.0, 2.0, 3.0, 3.0]
      :floor => [-3.0, -2.0, -1.0, 0.0, 1.0, 2.0, 2.0]
      :half_up => [-3.0, -2.0, 0.0, 0.0, 2.0, 3.0, 3.0]
      :half_down => [-2.0, -1.0, 0.0, 0.0, 1.0, 2.0, 3.0]
      :half_even => [-2.0, -2.0, 0.0, 0.0, 2.0, 2.0, 3.0]
    }

    expect xs.map(x => round(x, 0, mode)) == expected.map(agreed)
  }
}

test "tiny numbers round to 30 places" {
  expect round(2.5e-30, 30, :half_up).value == 3e-30
  expect round(2.5e-30, 30, :half_even).value == 2e-30
  expect round(1e-50, 30, :half_up).value.bits() == 0
  expect round(1e-50, 30, :up).value == 1e-30
  expect round(3e-30, 30, each(Round.all)).value == 3e-30
}

test "rounding at the ends of the range" {
  expect round(-0.001, 2).value.bits() == 0
  expect round(1.5, Int.max_value()).value == 1.5
  expect round(1.5, Int.min_value()).value == 0.0
  expect round(1.5, Int.min_value(), :up) fails :too_large
  expect round(F64.max_value(), 2).value == F64.max_value()
  expect round(F64.max_value(), -308) fails :too_large
  expect round(3.5e-320, 320, :floor).value == 3e-320
  expect round(3e-320, 320, :floor).value == 3e-320
  expect round(each(F64.nan(), F64.infinity(), -F64.infinity()), 2) fails :not_finite
}

test "rounding agrees with the model" (seed: u64) {
  var rng = random.new(seed)
  for _ in 0..50 {
    x = samples.double(edit rng)
    places = samples.places(edit rng, x)
    mode = samples.mode(edit rng)
    found = or_infinity(x, () => round(x, places, mode))
    in_binary = model.binary_round(x, places, mode)
    expect is_same(found, modeled(model.round(x, places, mode), in_binary))
  }
}

test "rounding again to the same places changes nothing, in any mode" (seed: u64) {
  var rng = random.new(seed)
  for _ in 0..200 {
    x = samples.double(edit rng)
    places = samples.places(edit rng, x)
    mode = samples.mode(edit rng)
    once = or_infinity(x, () => round(x, places, mode)).value
    if not once.is_finite() { continue }
    for again in Round.all {
      expect round(once, places, again).value.bits() == once.bits()
    }
  }
}

test "values with the same reading round alike" (seed: u64) {
  var rng = random.new(seed)
  for _ in 0..200 {
    x = samples.double(edit rng)
    twin = samples.twin(edit rng, x)
    places = samples.places(edit rng, x)
    mode = samples.mode(edit rng)
    expect or_infinity(x, () => round(x, places, mode)).value
      == or_infinity(x, () => round(twin, places, mode)).value
  }
}

test "numbers round to multiples as they were typed" {
  expect floor_to_multiple(0.3, 0.1) == disputed(0.3)
  expect ceiling_to_multiple(0.1 + 0.2, 0.1) == disputed(0.3)
  expect round_to_multiple(1.025, 0.05) == disputed(1.05)
  expect round_to_multiple(1.025, 0.05, :half_even) == agreed(1.0)
  expect floor_to_multiple(-7.0, each(2.0, -2.0)) == agreed(-8.0)
  expect ceiling_to_multiple(-7.0, each(2.0, -2.0)) == agreed(-6.0)
  expect round_to_multiple(0.5, 1.0) == agreed(1.0)
  expect round_to_multiple(0.09, 1.0) == agreed(0.0)
}

// A double is never guessed to be a fraction, and a multiple isn't cut to fifteen digits.
test "a step with no short decimal is taken at its fifteen digits" {
  once = floor_to_multiple(1.5, 1.0 / 3.0).value
  expect not is_multiple(once, 1.0 / 3.0).value
  expect floor_to_multiple(once, 1.0 / 3.0).value == 0.999999999999999
  expect floor_to_multiple(0.5, 1.0 / 24.0) == disputed(0.4583333333333337)
}

test "multiples at the ends of the range" {
  expect floor_to_multiple(1e300, 7e-300).value == 1e300
  expect floor_to_multiple(-1e-300, 1e300).value == -1e300
  expect ceiling_to_multiple(-1e-300, 1e300).value.bits() == 0
  expect floor_to_multiple(1e16, 3.0).value == 1e16  // 9,999,999,999,999,999 is a tie.
  expect floor_to_multiple(1.5, 1.0 / 3.0).value == 1.333333333333332
  expect floor_to_multiple(F64.max_value(), 0.7).value == F64.max_value()
  expect ceiling_to_multiple(1.5e308, 1e308) fails :too_large
  expect floor_to_multiple(1.0, each(0.0, -0.0, 5e-324)) fails :zero_step
  expect floor_to_multiple(1.0, F64.infinity()) fails :not_finite
  expect floor_to_multiple(F64.nan(), 1.0) fails :not_finite
}

test "rounding to a multiple agrees with the model" (seed: u64) {
  var rng = random.new(seed)
  for _ in 0..50 {
    (x, step) = samples.number_and_step(edit rng)
    mode = samples.mode(edit rng)
    found = or_infinity(x, () => round_to_multiple(x, step, mode))
    in_binary = model.binary_round_to_multiple(x, step, mode)
    expect is_same(found, modeled(model.round_to_multiple(x, step, mode), in_binary))

    (x_twin, step_twin) = (samples.twin(edit rng, x), samples.twin(edit rng, step))
    expect or_infinity(x, () => round_to_multiple(x_twin, step_twin, mode)).value == found.value
  }
}

test "floors and ceilings agree with the model" (seed: u64) {
  var rng = random.new(seed)
  for _ in 0..20 {
    (x, step) = samples.number_and_step(edit rng)
    below = or_infinity(x, () => floor_to_multiple(x, step))
    above = or_infinity(x, () => ceiling_to_multiple(x, step))
    for (found, mode) in [(below, Round.floor), (above, Round.ceiling)] {
      in_binary = model.binary_round_to_multiple(x, step, mode)
      expect is_same(found, modeled(model.round_to_multiple(x, step, mode), in_binary))
    }
  }
}

test "a floor never reads as more than the number, or a ceiling as less" (seed: u64) {
  var rng = random.new(seed)
  for _ in 0..20 {
    (x, step) = samples.number_and_step(edit rng)
    below = or_infinity(x, () => floor_to_multiple(x, step)).value
    above = or_infinity(x, () => ceiling_to_multiple(x, step)).value
    expect not below.is_finite() or model.reading(below).compare(model.reading(x)) <= 0
    expect not above.is_finite() or model.reading(above).compare(model.reading(x)) >= 0
  }
}

test "remainders are of the numbers as they were typed" {
  expect remainder(0.3, 0.1) == disputed(0.0)
  expect remainder(5.5, 2.0) == agreed(1.5)
  expect remainder(-5.5, 2.0) == agreed(0.5)
  expect remainder(5.5, -2.0) == agreed(-0.5)
  expect remainder(-5.5, -2.0) == agreed(-1.5)
  expect remainder(19.99, 1.0) == disputed(0.99)
  expect remainder(-0.01, 360.0).value == 359.99
}

test "remainders at the ends of the range" {
  expect remainder(-4.0, each(2.0, -2.0)).value.bits() == 0
  expect remainder(0.0, -2.0).value.bits() == 0
  expect remainder(1e300, 7e-300).value == 1e-300  // 10^6 is one more than a multiple of 7.
  expect remainder(-1e-30, 1.0).value == 1.0
  expect remainder(-1.0, F64.max_value()).value == F64.max_value()
  expect remainder(1.0, 0.0) fails :zero_step
  expect remainder(F64.infinity(), 1.0) fails :not_finite
}

test "multiples are of the numbers as they were typed" {
  expect is_multiple(0.3, 0.1) == Answer { value: true, binary_disagrees: true }
  expect is_multiple(0.35, 0.1) == Answer { value: false, binary_disagrees: false }
  expect is_multiple(0.0, -0.1) == Answer { value: true, binary_disagrees: false }
  expect is_multiple(1e22, 3.0) == Answer { value: false, binary_disagrees: true }
  expect is_multiple(0.0, 0.0) fails :zero_step
  expect is_multiple(1.0, F64.nan()) fails :not_finite
}

test "remainders and tests for a multiple agree with the model" (seed: u64) {
  var rng = random.new(seed)
  for _ in 0..50 {
    (x, step) = samples.number_and_step(edit rng)
    left = model.remainder(x, step)
    in_binary = model.binary_remainder(x, step)
    expect is_same(remainder(x, step), modeled(model.double(left), in_binary))
    expect is_multiple(x, step).value == left.is_zero()
    expect is_multiple(x, step).binary_disagrees == (left.is_zero() != (in_binary == 0.0))

    (x_twin, step_twin) = (samples.twin(edit rng, x), samples.twin(edit rng, step))
    expect remainder(x_twin, step_twin).value == remainder(x, step).value
    expect is_multiple(x_twin, step_twin).value == left.is_zero()
  }
}

test "a number that isn't finite is reported before a zero step" {
  expect round_to_multiple(F64.nan(), 0.0) fails :not_finite
  expect floor_to_multiple(F64.nan(), 0.0) fails :not_finite
  expect ceiling_to_multiple(F64.nan(), 0.0) fails :not_finite
  expect remainder(F64.nan(), 0.0) fails :not_finite
  expect is_multiple(F64.nan(), 0.0) fails :not_finite
  expect series(0.0, F64.infinity(), 0.0) fails :not_finite
}

// Whether a call gave a finite number, or failed for a reason that's true of its arguments.
fn is_honest(x: F64, step: F64, call: fn() -> Answer<F64> fails Problem) -> Bool {
  is_finite = x.is_finite() and step.is_finite()
  found = call() catch problem {
    return match problem {
      :not_finite => not is_finite
      :zero_step => step.abs() <= 5e-324
      :too_large => is_finite and x.abs() + step.abs() > 1e308
      :too_many_steps | :invalid_fraction => false
    }
  }

  is_finite and step.abs() > 5e-324 and found.value.is_finite()
}

fn expect_honest_calls(x: F64, step: F64, places: Int, mode: Round) {
  expect is_honest(x, if places < -307 { 1.7e308 } else { 1.0 }, () => round(x, places, mode))
  expect is_honest(x, step, () => round_to_multiple(x, step, mode))
  expect is_honest(x, step, () => remainder(x, step))
  expect is_honest(x, step, () => agreed(F64(Int(is_multiple(x, step).value))))
}

test "any bits at all give a finite answer or a true reason" (
  x: u64,
  step: u64,
  places: Int,
  mode: Round,
) {
  expect_honest_calls(F64.from_bits(x), F64.from_bits(step), places, mode)
}

test "every pair of extreme numbers gives a finite answer or a true reason" {
  for x in samples.extremes() {
    for step in samples.extremes() {
      for mode in Round.all {
        for places in [Int.min_value(), -308, 0, 323] { expect_honest_calls(x, step, places, mode) }
      }
    }
  }
}

test "each problem says why there's no answer" {
  expect Problem.all.map(problem => "{problem}") == [
    "a number is infinite or NaN",
    "the step or divisor is zero",
    "the answer is too large for a double",
    "the series has more items than max_size, or than an Int can count",
    "the fraction has a part with over fifteen digits, or a denominator below 1",
  ]
}

import random
import ./model
import ./samples

fn agreed(value: F64) -> Answer<F64> { Answer { value, binary_disagrees: false } }
fn disputed(value: F64) -> Answer<F64> { Answer { value, binary_disagrees: true } }

// Turns :too_large into the model's infinity, and passes any other failure on.
fn or_infinity(x: F64, call: fn() -> Answer<F64> fails Problem) -> Answer<F64> {
  call() catch :too_large { disputed(F64.infinity().copysign(x)) }
}

// Compares the bits, so that a negative zero doesn't pass.
fn matches(found: Answer<F64>, value: F64, in_binary: F64) -> Bool {
  found.value.bits() == value.bits()
    and found.binary_disagrees == (value != in_binary or not value.is_finite())
}

test "a reading has fifteen digits, and only a finite number has one" {
  expect reading(1.005) == Reading { digits: 100_500_000_000_000, exponent: -14 }
  expect reading(F64.nan()) fails :not_finite
}

test "numbers round as they were typed" {
  expect round(1.005, 2) == disputed(1.01)
  expect round(-1.005, 2) == disputed(-1.01)
  expect round(1.004, 2) == agreed(1.0)
  expect round(4.35, 2, :floor) == disputed(4.35)
  expect round(0.1 + 0.2, 1, :up) == disputed(0.3)
  expect round(2.5) == agreed(3.0)
  expect round(1250.0, -2) == agreed(1300.0)
  expect round(0.1 + 0.2, 17) == disputed(0.3)
}

test "each mode goes its own way" {
  xs = [-2.5, -1.5, -0.4, 0.0, 1.5, 2.5, 2.6]
  for mode in Round.all {
    expected: List<F64> = match mode {
      :up => [-3.0, -2.0, -1.0, 0.0, 2.0, 3.0, 3.0]
      :down => [-2.0, -1.0, 0.0, 0.0, 1.0, 2.0, 2.0]
      :ceiling => [-2.0, -1.0, 0.0, 0.0, 2.0, 3.0, 3.0]
      :floor => [-3.0, -2.0, -1.0, 0.0, 1.0, 2.0, 2.0]
      :half_up => [-3.0, -2.0, 0.0, 0.0, 2.0, 3.0, 3.0]
      :half_down => [-2.0, -1.0, 0.0, 0.0, 1.0, 2.0, 3.0]
      :half_even => [-2.0, -2.0, 0.0, 0.0, 2.0, 2.0, 3.0]
    }

    expect xs.map(x => round(x, 0, mode)) == expected.map(agreed)
  }
}

test "rounding at the ends of the range" {
  expect round(-0.001, 2).value.bits() == 0
  expect round(1.5, Int.max_value()).value == 1.5
  expect round(1.5, Int.min_value()).value == 0.0
  expect round(1.5, Int.min_value(), :up) fails :too_large
  expect round(F64.max_value(), 2).value == F64.max_value()
  expect round(F64.max_value(), -308) fails :too_large
  expect round(3.5e-320, 320, :floor).value == 3e-320
  expect round(3e-320, 320, :floor).value == 3e-320
  expect round(each(F64.nan(), F64.infinity(), -F64.infinity()), 2) fails :not_finite
}

test "rounding agrees with the model" (seed: u64) {
  var rng = random.new(seed)
  for _ in 0..50 {
    x = samples.double(edit rng)
    places = samples.places(edit rng, x)
    mode = samples.mode(edit rng)
    found = or_infinity(x, () => round(x, places, mode))
    expect matches(found, model.round(x, places, mode), model.binary_round(x, places, mode))
  }
}

test "rounding again to the same places changes nothing, in any mode" (seed: u64) {
  var rng = random.new(seed)
  for _ in 0..200 {
    x = samples.double(edit rng)
    places = samples.places(edit rng, x)
    mode = samples.mode(edit rng)
    once = or_infinity(x, () => round(x, places, mode)).value
    if not once.is_finite() { continue }
    for again in Round.all {
      expect round(once, places, again).value.bits() == once.bits()
    }
  }
}

test "values with the same reading round alike" (seed: u64) {
  var rng = random.new(seed)
  for _ in 0..200 {
    x = samples.double(edit rng)
    twin = samples.twin(edit rng, x)
    places = samples.places(edit rng, x)
    mode = samples.mode(edit rng)
    expect or_infinity(x, () => round(x, places, mode)).value
      == or_infinity(x, () => round(twin, places, mode)).value
  }
}

import random
import ./exact
import ./nearest
import ./readings { Reading }
import ./samples

fn reading(x: F64) -> Reading { readings.of(x) else panic("the sample is finite") }

test "ordinary numbers take the shortcut to rounding" {
  expect round(1.005, 2, :half_up) == 1.01
  expect round(4.35, 2, :floor) == 4.35
  expect round(2.0 / 3.0, 2, :down) == 0.66
  expect round(-1250.0, -2, :half_even) == -1200.0
  expect round(0.0, 2, :up) == 0.0
  expect round(5e-324, 2, :up) == 0.0  // It reads as zero, and the next double doesn't.
  expect round(1e-323, 2, :up) == 0.01
  expect round(each(1e300, F64.infinity(), F64.nan()), 2, :up) is none
}

// Both bounds are crossed within 150 doubles of a half.
test "the shortcut rounds every double around a half as the general code does" (seed: u64) {
  var rng = random.new(seed)
  places = rng.below(47) - 23
  halves = if rng.chance(0.3) {
    2 * Int(10).pow(rng.below(16)) - rng.below(3)
  } else {
    rng.below(1 << rng.below(52))
  }

  middle = samples.parse("{5 * halves}e{-places - 1}").bits()
  for bits in middle.saturating_sub(150)..=middle + 150 {
    x = F64.from_bits(bits) * if rng.chance(0.5) { 1.0 } else { -1.0 }
    for mode in Round.all {
      expected = nearest.of(exact.round(reading(x), -places, mode))
      expect (round(x, places, mode) else expected).bits() == expected.bits()
    }
  }
}

test "ordinary numbers and steps are scaled to whole numbers" {
  expect Wholes.of(19.99, -0.05) is some(found)
    and (found.size, found.unit, found.exponent) == (199_900_000_000_000, 500_000_000_000, -13)
    and found.sign >= 0
    and found.step_sign < 0
  expect Wholes.of(19.99, each(0.0, 1.0 / 3.0, 1e-14, 500.0, F64.infinity(), F64.nan())) is none
}

test "whole numbers give the general code's answers, for every double around a step" (seed: u64) {
  var rng = random.new(seed)
  exponent = rng.below(25) - 23
  digits = if rng.chance(0.3) {
    Int(10).pow(rng.below(16)) - rng.below(2)
  } else {
    rng.below(1 << rng.below(51))
  }

  unit = max(digits, 1)

  // The number is on a half step, or one digit away from it.
  size = (100_000_000_000_000 + rng.below(900_000_000_000_000)).round_up(max(unit / 2, 1))
    + rng.below(3)
    - 1
  number = samples.parse("{if rng.chance(0.5) { size } else { -size }}e{exponent}")
  x = reading(number)
  middle = samples.parse("{unit}e{exponent}").bits()
  for bits in middle - 50..=middle + 50 {
    step = F64.from_bits(bits) * if rng.chance(0.5) { 1.0 } else { -1.0 }
    wholes = Wholes.of(number, step) else continue
    expect wholes.is_multiple() == exact.is_multiple(x, reading(step))
    expect wholes.remainder().bits() == bits_of_sum(exact.remainder(x, reading(step)))
    for mode in Round.all {
      expected = bits_of_sum(exact.round_to_multiple(x, reading(step), mode))
      expect wholes.round_to_multiple(mode).bits() == expected
    }
  }
}

fn bits_of_sum(pair: (Term, Term)) -> u64 { nearest.of_sum(pair.0, pair.1).bits() }

test "a series takes the shortcut only while its items fit in 53 bits" {
  start = Term { digits: 3, exponent: -2 }
  step = Term { digits: 1, exponent: -1 }
  size = ((1 << 53) - 3) / 10
  expect WholeSteps.of(start, step, size)?.item(size - 1) == 90_071_992_547_409.73
  expect WholeSteps.of(start, step, size + 1) is none
  expect WholeSteps.of(Term { digits: 1, exponent: each(-23, 15, 300) }, step, 1) is none
}

// Roundings, remainders and refusals with a step that's a fraction.

import random
import ./as_typed {
  Answer, Fraction, ceiling_to_fraction, floor_to_fraction, is_multiple_of_fraction,
  remainder_by_fraction, round_to_fraction, series_by_fraction,
}
import ./helpers { agreed, disputed, hour, is_same, modeled, quarter_hour }
import ./model
import ./samples

// An hour, with a denominator that keeps only whole hours.
const twenty_fourth = Fraction(1, 24)

test "a time that's on the hour stays there, in every mode" {
  expect floor_to_fraction(0.5, twenty_fourth) == agreed(0.5)
  for mode in Round.all {
    expect round_to_fraction(0.333333333333333, twenty_fourth, mode)
      == Answer { value: 1.0 / 3.0, binary_disagrees: mode is :floor | :down }
  }

  expect floor_to_fraction(0.333333333333332, twenty_fourth).value == 7.0 / 24.0
}

test "none of the day's quarter hours loses a step, with a date or without" {
  day = each(0, 46_000)
  for quarter in 0..96 {
    time = F64(96 * day + quarter) / 96.0
    for x in [time, model.double(model.reading(time))] {
      expect Round.all.all(mode => round_to_fraction(x, Fraction(1, 96), mode).value == time)
    }
  }
}

test "a time with a date goes up to the quarter hour" {
  expect ceiling_to_fraction(46000.6666666667, quarter_hour) == disputed(138_002.0 / 3.0)
  expect ceiling_to_fraction(46000.67, quarter_hour).value == (46_000.0 * 96.0 + 65.0) / 96.0
}

test "time that's owed rounds to the quarter hour, and never to a negative zero" {
  owed = -0.0256944444444444  // 37 minutes
  expect floor_to_fraction(owed, quarter_hour) == agreed(-45.0 / 1440.0)
  expect ceiling_to_fraction(owed, quarter_hour) == agreed(-30.0 / 1440.0)
  expect round_to_fraction(owed, quarter_hour) == agreed(-30.0 / 1440.0)
  expect is_same(ceiling_to_fraction(-0.005, quarter_hour), agreed(0.0))
}

test "half past midnight is a tie, whatever the step's sign" {
  step = each(twenty_fourth, Fraction(-1, 24))
  sign = each(1.0, -1.0)
  x = sign * 0.0208333333333333
  expect round_to_fraction(x, step).value == sign / 24.0
  expect round_to_fraction(x, step, :half_up).value == sign / 24.0
  expect round_to_fraction(x, step, :half_down).value.bits() == 0
  expect round_to_fraction(x, step, :half_even).value.bits() == 0
}

test "a very large number that reads as a halfway point is a tie" {
  expect round_to_fraction(10_000_000_000_000.1, Fraction(1, 4)).value == 10_000_000_000_000.25
  expect as_typed.round_to_multiple(10_000_000_000_000.1, 0.25).value == 1e13
}

test "of two equally near multiples that a number is on, it's the one further from zero" {
  sign = each(1.0, -1.0)
  expect round_to_fraction(sign * 100_000_000_000_001.0, Fraction(2, 7), each(Round.all)).value
    == sign * 700_000_000_000_008.0 / 7.0
}

// Readings are ten times closer below 1e15, so the multiple that's 1 below isn't one that it's on.
test "a number can be on the further of its two multiples alone" {
  expect round_to_fraction(1e15, Fraction(3, 1), each(Round.all)).value == 1e15 + 2.0
}

// This is the example in NOTES.md's rule on rounding to a fraction twice.
test "rounding again can pick another multiple with the same reading" {
  once = ceiling_to_fraction(1e14, Fraction(3, 4)).value
  twice = ceiling_to_fraction(once, Fraction(3, 4)).value
  expect (once, twice) == (1e14 + 0.5, 1e14 + 1.25)
  expect as_typed.reading(once) == as_typed.reading(twice)
}

test "a time that's on the hour is a multiple of it, and leaves no remainder" {
  expect is_multiple_of_fraction(0.333333333333333, twenty_fourth).value
  expect remainder_by_fraction(0.333333333333333, each(twenty_fourth, Fraction(-1, 24))).value
      .bits()
    == 0
  expect not is_multiple_of_fraction(0.333333333333332, twenty_fourth).value
}

test "a remainder takes the fraction's sign" {
  expect remainder_by_fraction(0.5, Fraction(1, 3)).value == 1.0 / 6.0
  expect remainder_by_fraction(0.5, Fraction(-1, 3)).value == -1.0 / 6.0
  expect remainder_by_fraction(-0.25, Fraction(1, 3)).value == 1.0 / 12.0
  expect remainder_by_fraction(-1e-30, Fraction(1, 3)).value == 1.0 / 3.0
}

test "a whole number leaves a whole count of 1/denominator" {
  expect remainder_by_fraction(46_000.0, Fraction(7, 1440)).value == 1.0 / 1440.0
  expect remainder_by_fraction(-46_000.0, Fraction(7, 1440)).value == 6.0 / 1440.0
  expect remainder_by_fraction(100_000_000_000_010.0, Fraction(1000, 7)).value == 10.0
  expect remainder_by_fraction(-100_000_000_000_010.0, Fraction(1000, 7)).value == 930.0 / 7.0
}

test "a number that rounds as a tie leaves the remainder of its reading" {
  expect remainder_by_fraction(0.0208333333333333, twenty_fourth).value == 0.0208333333333333
}

test "9:30 is 30 minutes past the hour" {
  half_past_nine = 0.395833333333333
  left = remainder_by_fraction(half_past_nine, hour)
  expect left == disputed(30.0 / 1440.0)
  expect floor_to_fraction(left.value, quarter_hour).value == 30.0 / 1440.0
  expect remainder_by_fraction(half_past_nine, Fraction(-60, 1440)).value == -30.0 / 1440.0
  expect remainder_by_fraction(-half_past_nine, hour).value == 30.0 / 1440.0
}

test "every minute of the day leaves its minutes past the hour" {
  for minute in 0..1440 {
    expect remainder_by_fraction(F64(minute) / 1440.0, hour).value == F64(minute % 60) / 1440.0
  }
}

test "a number that's on no multiple of 1/denominator leaves the remainder of its reading" {
  expect remainder_by_fraction(0.395833333333333, twenty_fourth).value == 0.020833333333333
  expect remainder_by_fraction(0.395833333333332, hour).value == 0.020833333333332
  expect remainder_by_fraction(0.3959, hour).value == 0.0209
}

test "a multiple of the fraction leaves 0, even if another multiple of 1/denominator is nearer" {
  expect remainder_by_fraction(100_000_000_000_001.0, Fraction(2, 7)).value.bits() == 0
}

test "of two equally near multiples of 1/denominator, a remainder takes the further from zero" {
  expect remainder_by_fraction(10_000_000_000_000.5, Fraction(1000, 21)).value == 11.0 / 21.0
  expect remainder_by_fraction(-10_000_000_000_000.5, Fraction(1000, 21)).value == 989.0 / 21.0
}

fn expect_refusal(x: F64, step: Fraction, reason: as_typed.Problem) {
  expect round_to_fraction(x, step) fails problem and problem == reason
  expect floor_to_fraction(x, step) fails problem and problem == reason
  expect ceiling_to_fraction(x, step) fails problem and problem == reason
  expect remainder_by_fraction(x, step) fails problem and problem == reason
  expect is_multiple_of_fraction(x, step) fails problem and problem == reason
  expect series_by_fraction(x, 2.0, step) fails problem and problem == reason
  expect series_by_fraction(0.0, x, step) fails problem and problem == reason
}

test "a fraction has up to fifteen digits on each side, and a denominator of 1 or more" {
  too_long = 1_000_000_000_000_000
  expect floor_to_fraction(1.0, Fraction(1, too_long - 1)).value == 1.0
  expect ceiling_to_fraction(1.0, Fraction(1 - too_long, 1)).value == 999_999_999_999_999.0
  for denominator in [0, -24, too_long, Int.min_value(), Int.max_value()] {
    expect_refusal(1.0, Fraction(1, denominator), :invalid_fraction)
    expect_refusal(1.0, Fraction(0, denominator), :invalid_fraction)
  }

  for numerator in [too_long, -too_long, Int.min_value(), Int.max_value()] {
    expect_refusal(1.0, Fraction(numerator, 3), :invalid_fraction)
  }
}

test "a zero numerator is a zero step" { expect_refusal(1.0, Fraction(0, 24), :zero_step) }

test "a number that isn't finite is refused, whatever the fraction" {
  x = each(F64.nan(), F64.infinity(), -F64.infinity())
  expect_refusal(x, each(twenty_fourth, Fraction(0, 24), Fraction(1, 0)), :not_finite)
}

fn expect_as_model(x: F64, step: Fraction, mode: Round) {
  in_doubles = F64(step.numerator) / F64(step.denominator)
  for (found, used) in [
    (round_to_fraction(x, step, mode), mode),
    (floor_to_fraction(x, step), Round.floor),
    (ceiling_to_fraction(x, step), Round.ceiling),
  ] {
    value = model.round_to_fraction(x, step.numerator, step.denominator, used)
    expect is_same(found, modeled(value, model.binary_round_to_multiple(x, in_doubles, used)))
  }

  left = model.remainder_by_fraction(x, step.numerator, step.denominator)
  binary_left = model.binary_remainder(x, in_doubles)
  expect is_same(remainder_by_fraction(x, step), modeled(left, binary_left))

  is_on = model.multiple_on(x, step.numerator, step.denominator) is not none
  expect is_multiple_of_fraction(x, step)
    == Answer { value: is_on, binary_disagrees: is_on != (binary_left == 0.0) }
}

test "calls with a fraction agree with the model" (seed: u64) {
  var rng = random.new(seed)
  for _ in 0..10 {
    (x, numerator, denominator) = samples.number_and_fraction(edit rng)
    expect_as_model(x, Fraction(numerator, denominator), samples.mode(edit rng))
  }
}

test "extreme numbers and fractions agree with the model" {
  step = Fraction(each(1, -7, 999_999_999_999_999), each(1, 24, 999_999_999_999_999))
  for x in samples.extremes().filter(x => x.is_finite()) { expect_as_model(x, step, :half_even) }
}

test "what's rounded to a fraction shows as a multiple of it" (seed: u64) {
  var rng = random.new(seed)
  for _ in 0..50 {
    (x, numerator, denominator) = samples.number_and_fraction(edit rng)
    step = Fraction(numerator, denominator)
    once = round_to_fraction(x, step, samples.mode(edit rng)).value
    shown = samples.twin(edit rng, once)
    again = round_to_fraction(shown, step, samples.mode(edit rng)).value
    expect as_typed.reading(again) == as_typed.reading(once)
    expect is_multiple_of_fraction(shown, step).value
    expect remainder_by_fraction(shown, step).value.bits() == 0
  }
}

// With up to thirteen digits, a count of units is the only one that its number is on.
test "a whole count of units leaves just what whole numbers would" (seed: u64) {
  var rng = random.new(seed)
  for _ in 0..50 {
    (_, numerator, denominator) = samples.number_and_fraction(edit rng)
    limit = Int(10).pow(rng.below(14))
    count = rng.below(2 * limit - 1) - limit + 1
    x = samples.twin(edit rng, F64(count) / F64(denominator))
    left = remainder_by_fraction(x, Fraction(numerator, denominator)).value
    expect left == F64(count.floor_mod(numerator)) / F64(denominator)
    again = round_to_fraction(left, Fraction(1, denominator), samples.mode(edit rng)).value
    expect as_typed.reading(again) == as_typed.reading(left)
  }
}

// Times of day, handled as README.md advises.

import random { Rng }
import ./as_typed {
  Fraction, floor_to_fraction, remainder_by_fraction, round_to_fraction, series_by_fraction, sum,
}
import ./helpers { disputed, hour, minute, minutes, quarter_hour }
import ./samples

fn to_second(time: F64) -> F64 { round_to_fraction(time, Fraction(1, 86_400)).value }

fn paid_for(shifts: [F64]) -> F64 {
  floor_to_fraction(to_second(sum(shifts).value), quarter_hour).value
}

// No date, a recent one, or any that a spreadsheet has.
fn any_day(edit rng: Rng) -> Int {
  match rng.below(3) {
    0 => 0
    1 => 46_000 + rng.below(1000)
    else => rng.below(2_958_466)
  }
}

test "8:30 reaches 10:30 by an hour of 60/1440, but not by 1/24" {
  kept = series_by_fraction(8.5 / 24.0, 10.5 / 24.0, hour).value
  expect kept.size() == 3 and kept.includes_end()

  short = series_by_fraction(8.5 / 24.0, 10.5 / 24.0, Fraction(1, 24)).value
  expect short.size() == 2 and not short.includes_end()
}

test "an hourly series from any minute keeps that minute, and reaches its end" (seed: u64) {
  var rng = random.new(seed)
  for _ in 0..20 {
    start = 1440 * any_day(edit rng) + rng.below(1440)
    hours = rng.below(25)
    found = series_by_fraction(minutes(start), minutes(start + 60 * hours), hour).value
    expect found.includes_end()
    expect found.values().value == List.filled_by(hours + 1, index => minutes(start + 60 * index))
  }
}

test "a computed or imported time floors to its minute once it's rounded to the second" {
  for (time, count) in [(13.0 / 24.0 + 20.0 / 1440.0, 800), (0.0881944444444444, 127)] {
    expect floor_to_fraction(time, minute).value == minutes(count - 1)
    expect floor_to_fraction(to_second(time), minute).value == minutes(count)
  }
}

test "every minute of the day that's built from hours and minutes stays on that minute" {
  for count in 0..1440 {
    time = to_second(F64(count / 60) / 24.0 + minutes(count % 60))
    expect Round.all.all(mode => round_to_fraction(time, minute, mode).value == minutes(count))
  }
}

// This is the shift in README.md's timesheet.
test "a difference of dated times needs rounding to the second before it's floored" {
  difference = 46000.7083333333 - 46000.3541666667
  expect as_typed.reading(difference) == as_typed.reading(0.354166666598758)
  expect floor_to_fraction(difference, quarter_hour).value == 8.25 / 24.0
  expect floor_to_fraction(to_second(difference), quarter_hour).value == 8.5 / 24.0
}

test "a total of times has to be rounded to the second before it's floored" {
  shifts = sum(List.filled(3, 1.0 / 3.0))
  expect shifts == disputed(0.999999999999999)
  expect to_second(shifts.value) == 1.0
  expect floor_to_fraction(shifts.value, quarter_hour).value == 95.0 / 96.0
}

test "100,000 shifts are paid in full only if each is rounded to the second" {
  (clock_in, clock_out) = (46000.3541666667, 46000.7083333333)
  expect paid_for(List.filled(100_000, to_second(clock_out - clock_in))) == 850_000.0 / 24.0
  expect paid_for(List.filled(100_000, clock_out - clock_in)) == 849_999.75 / 24.0
}

// A count of seconds within a day. Most are whole minutes or quarter hours, where a slip would
// show.
fn any_seconds(edit rng: Rng) -> Int {
  unit = [1, 60, 900][rng.below(3)]
  unit * rng.below(86_400 / unit)
}

// A time as it might be imported, with its last digit a little out.
fn imported(edit rng: Rng, seconds: Int) -> F64 {
  samples.nudged(edit rng, F64(seconds) / 86_400.0)
}

test "a day of minutes or seconds takes the date off exactly, and 1 or 1/1 doesn't" {
  dated = 46000.7083333333
  expect remainder_by_fraction(dated, Fraction(1440, 1440)).value == 17.0 / 24.0
  expect remainder_by_fraction(dated, Fraction(86_400, 86_400)).value == 17.0 / 24.0
  expect remainder_by_fraction(dated, Fraction(1, 1)).value == 0.7083333333
  expect as_typed.remainder(dated, 1.0).value == 0.7083333333
}

test "an imported time keeps its minute when its date and its hours are taken off" (seed: u64) {
  var rng = random.new(seed)
  for _ in 0..50 {
    seconds = any_seconds(edit rng)
    midnight = 86_400 * any_day(edit rng)
    dated = to_second(imported(edit rng, midnight + seconds))
    time = remainder_by_fraction(dated, Fraction(86_400, 86_400)).value
    expect time == F64(seconds) / 86_400.0

    by_minutes = remainder_by_fraction(dated, Fraction(1440, 1440)).value
    expect floor_to_fraction(by_minutes, minute).value == minutes(seconds / 60)

    past_the_hour = remainder_by_fraction(time, hour).value
    expect floor_to_fraction(past_the_hour, minute).value == minutes(seconds / 60 % 60)
  }
}

test "a timesheet of imported times pays each whole quarter hour that was worked" (seed: u64) {
  var rng = random.new(seed), shifts = List<F64>(), worked = 0
  for _ in 0..20 {
    start = 86_400 * any_day(edit rng) + any_seconds(edit rng)

    // Many shifts bring the total up to a quarter hour exactly.
    length = any_seconds(edit rng) + if rng.chance(0.5) { 900 - worked % 900 } else { 0 }
    clock_in = to_second(imported(edit rng, start))
    clock_out = to_second(imported(edit rng, start + length))
    shifts.push(to_second(clock_out - clock_in))
    worked += length
    expect paid_for(shifts) == minutes(worked / 900 * 15)
  }
}

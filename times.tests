// Times of day, handled as README.md advises.

import random { Rng }
import ./as_typed { Fraction, series_by_fraction }

const hour = Fraction(60, 1440)

fn minutes(count: Int) -> F64 { F64(count) / 1440.0 }

// No date, a recent one, or any that a spreadsheet has.
fn any_day(edit rng: Rng) -> Int {
  match rng.below(3) {
    0 => 0
    1 => 46_000 + rng.below(1000)
    else => rng.below(2_958_466)
  }
}

test "8:30 reaches 10:30 by an hour of 60/1440, but not by 1/24" {
  kept = series_by_fraction(8.5 / 24.0, 10.5 / 24.0, hour).value
  expect kept.size() == 3 and kept.includes_end()

  short = series_by_fraction(8.5 / 24.0, 10.5 / 24.0, Fraction(1, 24)).value
  expect short.size() == 2 and not short.includes_end()
}

test "an hourly series from any minute keeps that minute, and reaches its end" (seed: u64) {
  var rng = random.new(seed)
  for _ in 0..20 {
    start = 1440 * any_day(edit rng) + rng.below(1440)
    hours = rng.below(25)
    found = series_by_fraction(minutes(start), minutes(start + 60 * hours), hour).value
    expect found.includes_end()
    expect found.values().value == List.filled_by(hours + 1, index => minutes(start + 60 * index))
  }
}

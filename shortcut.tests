import random
import ./exact
import ./nearest
import ./readings { Reading }
import ./samples

fn reading(x: F64) -> Reading { readings.of(x) else panic("the sample is finite") }

test "ordinary numbers take the shortcut to rounding" {
  expect round(1.005, 2, :half_up) == 1.01
  expect round(4.35, 2, :floor) == 4.35
  expect round(2.0 / 3.0, 2, :down) == 0.66
  expect round(-1250.0, -2, :half_even) == -1200.0
  expect round(0.0, 2, :up) == 0.0
  expect round(each(5e-324, 1e300, F64.infinity(), F64.nan()), 2, :up) is none
}

// Both bounds are crossed within 100 doubles of a half.
test "the shortcut rounds every double around a half as the general code does" (seed: u64) {
  var rng = random.new(seed)
  places = rng.below(47) - 23
  halves = if rng.chance(0.3) {
    2 * Int(10).pow(rng.below(16)) - rng.below(3)
  } else {
    rng.below(1 << rng.below(52))
  }

  middle = samples.parse("{5 * halves}e{-places - 1}").bits()
  for bits in middle.saturating_sub(100)..=middle + 100 {
    x = F64.from_bits(bits) * if rng.chance(0.5) { 1.0 } else { -1.0 }
    for mode in Round.all {
      expected = nearest.of(exact.round(reading(x), -places, mode))
      expect (round(x, places, mode) else expected).bits() == expected.bits()
    }
  }
}

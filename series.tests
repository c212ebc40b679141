import random { Rng }
import ./as_typed { Answer, Fraction, series, series_by_fraction }
import ./helpers { agreed, disputed, is_same, minutes, modeled }
import ./model
import ./samples

fn values(start: F64, end: F64, step: F64) -> List<F64> {
  series(start, end, step).value.values().value
}

test "a series includes its end when the decimal steps land on it" {
  tenths = series(0.0, 0.3, 0.1)
  expect tenths.binary_disagrees and tenths.value.includes_end() and tenths.value.size() == 4
  expect tenths.value.values() == Answer { value: [0.0, 0.1, 0.2, 0.3], binary_disagrees: true }
  expect tenths.value.get(2) == agreed(0.2)
  expect tenths.value.get(3) == disputed(0.3)
  expect tenths.value.get(each(-1, 4)) is none

  halves = series(1.0, -0.2, -0.5)
  expect not halves.binary_disagrees and not halves.value.includes_end()
  expect halves.value.values() == Answer { value: [1.0, 0.5, 0.0], binary_disagrees: false }
}

test "short and empty series" {
  expect values(0.3, 0.1 + 0.2, each(1.0, -1.0)) == [0.3]
  expect values(0.0, 0.5, 1.0) == [0.0]
  expect values(0.5, 0.0, each(1.0, 1e-300)).is_empty()
  expect values(0.0, 0.5, -1.0).is_empty()
  expect values(-0.3, 0.1, 0.1)[3].bits() == 0
}

test "an empty series has no end and no item, and binary agrees" {
  empty = series(0.5, 0.0, 1.0)
  expect empty.value.size() == 0 and not empty.value.includes_end() and not empty.binary_disagrees
  expect empty.value.get(0) is none
  expect empty.value.values() == Answer { value: [], binary_disagrees: false }
}

test "a step that only looks like the end is left out" {
  expect values(-1e-30, 1.0, 0.5) == [-1e-30, 0.5]
  expect values(1e-30, 1.0, 0.5) == [1e-30, 0.5]

  // Readings are a million apart here, and doubles 16,384. So the last item is the last double
  // that's less than half a million from the start.
  crowded = values(1e20, 1.00000000000001e20, 3.0)
  expect crowded.last() == 1e20 + 30.0 * 16_384.0
}

test "a step that misses the end, but reads as it, is left out" {
  // Twelve of these steps make 0.9999999999999996, which reads as 1.
  for end in [1.0, 0.9999999999999996] {
    twelfths = series(0.0, end, 1.0 / 12.0).value
    expect not twelfths.includes_end()
    expect twelfths.values().value.last() == 0.9166666666666663
  }

  expect values(-1e-16, 1.0, 0.5).size == 2

  // This one reads as another number, so it stays.
  expect values(0.0, 1.0, 1.0 / 3.0).last() == 0.999999999999999
}

test "series at the ends of the range" {
  largest = F64.max_value()
  expect values(-largest, largest, largest) == [-largest, 0.0, largest]
  expect values(0.0, 3e-323, 1e-323) == [0.0, 1e-323, 2e-323, 3e-323]

  long = series(0.0, 9e15, 0.001).value
  expect long.size() == 9_000_000_000_000_000_001 and long.includes_end()
  expect long.get(long.size() - 1)?.value == 9e15
  expect series(0.0, each(1e16, 1e300), 0.001) fails :too_many_steps
  expect series(0.0, 1.0, 0.0) fails :zero_step
  expect series(0.0, F64.infinity(), 1.0) fails :not_finite
}

test "a series that's too long to list is refused" {
  expect series(0.0, 9e15, 0.001).value.values() fails :too_many_steps
  expect series(0.0, 9e15, 0.001).value.values(max_size: 1 << 55) fails :too_many_steps
  expect series(0.0, 0.3, 0.1).value.values(max_size: 3) fails :too_many_steps
  expect series(0.0, 0.3, 0.1).value.values(max_size: 4).value.size == 4
}

test "listing a huge series fails, and doesn't run out of memory" {
  expect series(0.0, 1.0, 1e-13).value.values() fails :too_many_steps
}

test "a whole column is listed by default, and more if the caller allows it" {
  expect values(1.0, 1_048_576.0, 1.0).size == 1_048_576
  longer = series(0.0, 1_048_576.0, 1.0).value
  expect longer.values() fails :too_many_steps
  expect longer.values(max_size: longer.size()).value.last() == 1_048_576.0
}

test "every series of extreme numbers stays between its ends, or fails for a true reason" {
  for start in samples.extremes() {
    for end in samples.extremes() {
      for step in samples.extremes() {
        found = series(start, end, step).value catch problem {
          expect match problem {
            :not_finite => not (start.is_finite() and end.is_finite() and step.is_finite())
            :zero_step => step.abs() <= 5e-324
            :too_many_steps => model.series(start, end, step).extent().0.to_int() is none
            :too_large | :invalid_fraction => false
          }

          continue
        }

        last = found.get(found.size() - 1) else continue
        (first, limit) = (model.double(model.reading(start)), model.double(model.reading(end)))
        expect found.get(0)?.value == first
        expect min(first, limit) <= last.value <= max(first, limit)
        expect (last.value == limit) == found.includes_end()
      }
    }
  }
}

// The items, and whether they include the end.
fn by_fraction(start: F64, end: F64, numerator: Int, denominator: Int) -> (List<F64>, Bool) {
  found = series_by_fraction(start, end, Fraction(numerator, denominator)).value
  (found.values().value, found.includes_end())
}

test "a series of times lands on its end" {
  expect by_fraction(0.0, 1.0, 1, 24) == (List.filled_by(25, hour => F64(hour) / 24.0), true)
  expect by_fraction(0.333333333333333, 0.75, 50, 1440)
    == (List.filled_by(13, lesson => F64(480 + 50 * lesson) / 1440.0), true)
}

test "a countdown by quarter hours lands on its end" {
  expect by_fraction(0.708333333333333, 0.666666666666667, -15, 1440)
    == ([1020, 1005, 990, 975, 960].map(minutes), true)
}

test "a series of dated times crosses midnight" {
  (start, end) = (46000.9791666667, 46001.0208333333)  // 23:30 and 0:30
  (landing, lands) = by_fraction(start, end, 20, 1440)
  expect landing.size == 4 and lands
  expect by_fraction(start, end, 25, 1440)
    == ([66_241_410, 66_241_435, 66_241_460].map(minutes), false)
}

test "the fraction 2/1 and the double 2 give the same series" {
  expect by_fraction(0.1, 6.1, 2, 1) == ([0.1, 2.1, 4.1, 6.1], true)
  expect values(0.1, 6.1, 2.0) == [0.1, 2.1, 4.1, 6.1]
  expect series(0.1, 6.1, 2.0).value.includes_end()
}

test "a series by a fraction takes other ends as they read" {
  expect by_fraction(0.1, 1.1, 1, 3) == ([0.1, 13.0 / 30.0, 23.0 / 30.0, 1.1], true)
  expect by_fraction(1.0, 0.1, -1, 3) == ([1.0, 2.0 / 3.0, 1.0 / 3.0], false)
  expect by_fraction(0.0, 1.0, -1, 3) == ([], false)
}

test "a series doesn't reduce its fraction" {
  minute = 0.000694444444444444
  expect by_fraction(minute, 0.04, 50, 1440).0 == [1.0 / 1440.0, 51.0 / 1440.0]
  expect by_fraction(minute, 0.04, 5, 144).0[0] == minute
}

test "a fraction's steps that miss the end, but read as it, are left out" {
  expect by_fraction(-1e-16, 1.0, 1, 3).0.size == 3
  expect by_fraction(1e15, 1e15 + 10.0, 7, 3).0.size == 3

  // These land, so all of them stay.
  expect by_fraction(1e15, 1e15 + 10.0, 1, 3).0.size == 31
}

test "a series by a fraction has the same limits on its length" {
  long = series_by_fraction(0.0, 3e18, Fraction(1, 3)).value
  expect long.size() == 9_000_000_000_000_000_001 and long.get(long.size() - 1)?.value == 3e18
  expect series_by_fraction(0.0, each(4e18, 1e300), Fraction(1, 3)) fails :too_many_steps

  column = series_by_fraction(0.0, 1.0, Fraction(1, 1_048_576)).value
  expect column.values() fails :too_many_steps
}

type Step = double(F64) | fraction(Fraction)

fn series_by(start: F64, end: F64, step: Step) -> Answer<as_typed.Series> {
  match step {
    :double(x) => series(start, end, x)
    :fraction(fraction) => series_by_fraction(start, end, fraction)
  }
}

// The model's series, and the step in the binary formulas.
fn in_model(start: F64, end: F64, step: Step) -> (model.Series, F64) {
  match step {
    :double(x) => (model.series(start, end, x), x)
    :fraction(Fraction { numerator, denominator }) => (
      model.series_by_fraction(start, end, numerator, denominator),
      F64(numerator) / F64(denominator),
    )
  }
}

// The series from other doubles that have the same readings.
fn twin_series(edit rng: Rng, start: F64, end: F64, step: Step) -> as_typed.Series {
  twin_step: Step = if step is :double(x) { :double(samples.twin(edit rng, x)) } else { step }
  series_by(samples.twin(edit rng, start), samples.twin(edit rng, end), twin_step).value
}

fn expect_as_model(edit rng: Rng, start: F64, end: F64, step: Step) {
  (exact, binary_step) = in_model(start, end, step)
  (exact_size, lands) = exact.extent()
  size = exact_size.to_int() else {
    expect series_by(start, end, step) fails :too_many_steps
    return
  }

  answer = series_by(start, end, step)
  (found, twin) = (answer.value, twin_series(edit rng, start, end, step))
  kept = found.size()
  expect found.includes_end() == lands and kept <= size
  expect twin.includes_end() == lands and twin.size() == kept
  expect answer.binary_disagrees == (model.binary_extent(start, end, binary_step) != (kept, lands))

  // The last item is the end only if the steps land on it.
  seen_end = model.reading(end)
  last = found.get(kept - 1)?.value
  expect (last.map(x => model.reading(x)) == seen_end) == lands
  if step is :double(_) { expect (last == model.double(seen_end)) == lands }

  // A step is left out only if it misses the end, but reads as it.
  for index in [0, rng.below(max(kept, 1)), kept / 2, kept - 1, kept] {
    if not 0 <= index < size { continue }
    value = exact.item(index)
    expect (index < kept) == (lands or model.reading(value) != seen_end)
    if index == kept { continue }
    item = found.get(index) else panic("the index is inside the series")
    expect is_same(item, modeled(value, start + F64(index) * binary_step))
    expect twin.get(index)?.value == value
  }

  if kept > 100 { return }
  items = List.filled_by(kept, index => found.get(index) else panic("it's inside"))
  expect found.values().value.map(x => x.bits()) == items.map(item => item.value.bits())
  expect found.values().binary_disagrees == items.any(item => item.binary_disagrees)
}

fn any_count(edit rng: Rng) -> Int {
  rng.below(1 << rng.below(if rng.chance(0.7) { 6 } else { 63 }))
}

// A start, an end and a step. The end is usually at or near one of the steps.
fn any_by_double(edit rng: Rng) -> (F64, F64, Step) {
  loop {
    (start, step) = samples.number_and_step(edit rng)
    count = any_count(edit rng)
    end = match rng.below(8) {
      0 => samples.double(edit rng)
      1 => start + step * (F64(count) + rng.float() - 1.0)
      else => model.series(start, start, step).item(count)
    }

    if end.is_finite() { return (start, end, :double(step)) }
  }
}

fn any_by_fraction(edit rng: Rng) -> (F64, F64, Step) {
  (start, numerator, denominator) = samples.number_and_fraction(edit rng)
  steps = model.series_by_fraction(start, start, numerator, denominator)
  landing = steps.item(any_count(edit rng)).clamp(F64.min_value(), F64.max_value())
  end = match rng.below(8) {
    0 => samples.double(edit rng)
    1 | 2 => samples.nudged(edit rng, landing)
    else => landing
  }

  (start, end, :fraction(Fraction(numerator, denominator)))
}

test "a series agrees with the model" (seed: u64) {
  var rng = random.new(seed)
  for _ in 0..20 {
    (start, end, step) = any_by_double(edit rng)
    expect_as_model(edit rng, start, end, step)
  }
}

test "a series by a fraction agrees with the model" (seed: u64) {
  var rng = random.new(seed)
  for _ in 0..10 {
    (start, end, step) = any_by_fraction(edit rng)
    expect_as_model(edit rng, start, end, step)
  }
}

test "series of extreme numbers and fractions agree with the model" {
  step = Fraction(each(1, -7, 999_999_999_999_999), each(1, 24, 999_999_999_999_999))
  numbers = samples.extremes().filter(x => x.is_finite())
  var rng = random.new(1)
  for start in numbers {
    for end in numbers { expect_as_model(edit rng, start, end, :fraction(step)) }
  }
}

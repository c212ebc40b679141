import random
import ./as_typed { sum }
import ./helpers { agreed, disputed, is_same, modeled }
import ./model
import ./samples

test "numbers add up as they were typed" {
  expect sum([0.1, 0.2]) == disputed(0.3)
  expect sum([0.5, 0.25]) == agreed(0.75)
}

test "a column that balances totals a zero with no sign" {
  expect is_same(sum([0.1, 0.2, -0.3]), disputed(0.0))
  expect is_same(sum([-0.1, -0.2, 0.3]), disputed(0.0))
  expect is_same(sum([-0.0]), agreed(0.0))
  expect is_same(sum([-1e-300, -1e300, 1e300, 1e-300]), disputed(0.0))
}

test "a negated number is subtracted" {
  difference = sum([1000.005, -1000.0])
  expect difference == disputed(0.005)
  expect as_typed.round(difference.value, 2).value == 0.01
  expect sum([-19.99, 4.99]) == disputed(-15.0)
}

test "a long column doesn't drift" {
  expect sum(List.filled(10, 0.1)) == disputed(1.0)
  expect sum(List.filled(1_048_576, 0.01)) == disputed(10485.76)
}

test "an empty list totals 0, and one number totals its reading" {
  expect is_same(sum([]), agreed(0.0))
  expect sum([19.99]) == agreed(19.99)
  expect sum([0.30000000000000004]) == disputed(0.3)
}

test "an infinity or a NaN anywhere fails as not finite" {
  expect sum([1.0, F64.nan(), 2.0]) fails :not_finite
  expect sum([F64.infinity(), -F64.infinity()]) fails :not_finite

  var too_large = List.filled(3, F64.max_value())
  too_large[each(0..3)] = each(F64.nan(), F64.infinity(), -F64.infinity())
  expect sum(too_large) fails :not_finite
}

test "only the whole total can be too large" {
  sign = each(1.0, -1.0)
  largest = sign * F64.max_value()
  expect sum([largest, largest, -largest]) == disputed(largest)
  expect sum([largest, -sign]) == agreed(largest)
  expect sum([largest, sign]) fails :too_large
  expect sum([largest, largest]) fails :too_large
}

test "a total isn't cut to fifteen digits, and the least number can break a tie" {
  expect sum([1e15, 1.0]) == agreed(1_000_000_000_000_001.0)
  expect sum([1e16, 1.0]) == agreed(1e16)
  expect sum([1e16, 1.0, 1e-323]) == disputed(1e16 + 2.0)
  expect sum([1e16, 1.0, 5e-324]) == agreed(1e16)  // 5e-324 reads as 0.
}

test "the order can change whether binary disagrees, but not the value" {
  expect sum([1e300, -1e300, 0.01]) == agreed(0.01)
  expect sum([0.01, 1e300, -1e300]) == disputed(0.01)
}

test "prices and zeros add up without big integers" {
  var total = Total()
  for x in [0.0, 0.01, 0.0, 9_999_999_999_999.99, -19.99] {
    total.add(as_typed.reading(x))
    expect total.earlier.is_zero()
  }
}

test "numbers that each fit in a Term can add up to more than it holds" {
  sign = each(1.0, -1.0)
  column = [1.0, 9e19, 9e19, -9e19, -9e19].map(x => sign * x)
  expect sum(column) == disputed(sign)
}

test "totals agree with the model, in any order and for any doubles that read alike" (seed: u64) {
  var rng = random.new(seed)
  for _ in 0..20 {
    column = samples.column(edit rng)
    value = model.sum(column)
    var twins = column.map(x => samples.twin(edit rng, x))
    rng.shuffle(edit twins)
    for numbers in [column, twins] {
      if value.is_finite() {
        expect is_same(sum(numbers), modeled(value, model.binary_sum(numbers)))
      } else {
        expect sum(numbers) fails :too_large
      }
    }
  }
}

test "prices total exactly 0 if they balance on paper, and show a cent that's out" (seed: u64) {
  var rng = random.new(seed)
  for out in [-1, 0, 1] {
    var cents = List<Int>()
    for _ in 0..rng.below(100) {
      limit = Int(10).pow(rng.below(14))
      cents.push(rng.below(2 * limit) - limit)
    }

    cents.push(out - cents.sum())
    rng.shuffle(edit cents)
    prices = cents.map(count => samples.parse("{count}e-2"))
    expect sum(prices).value.bits() == (F64(out) / 100.0).bits()
  }
}

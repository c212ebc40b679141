// General facts about values that are fractions.

part of meaning

// A quotient never passes a whole count of grains that the fraction itself doesn't, and it compares
// with an even count just as the fraction does.
pub proof fn quotient_compares(number: Int, divisor: Int, count: Int) {
  require divisor > 0

  spec found = quotient(number, divisor)
  claim if count * divisor <= number { count <= found }
  claim if number <= count * divisor { found <= count }
  claim if count % 2 == 0 and found == count { number == count * divisor }
}

pub proof fn quotient_flips(number: Int, divisor: Int) {
  require divisor > 0
  claim quotient(-number, divisor) == -quotient(number, divisor)
}

pub proof fn quotient_grows(low: Int, high: Int, divisor: Int) {
  require low <= high, divisor > 0
  claim quotient(low, divisor) <= quotient(high, divisor)
}

// So a quotient rounds to a double's last bit just as the fraction does.
pub proof fn quotient_rounds_alike(number: Int, divisor: Int, count: Int, twos: Int) {
  require divisor > 0, twos >= -1074, is_rounding(number, count, two(twos) * divisor, :half_even)
  claim is_rounding(quotient(number, divisor), count, two(twos), :half_even)

  two_scales(twos - 2, twos)
  quotient_compares(number, divisor, 2 * ((2 * count - 1) * two(twos - 2)))
}

// If two fractions pass for a reading, so does any that's between them.
pub proof fn quotient_passes_between(first: Int, between: Int, last: Int, divisor: Int, seen: Int) {
  require divisor > 0, first <= between <= last or last <= between <= first
  claim if passes_for(quotient(first, divisor), seen)
      and passes_for(quotient(last, divisor), seen) {
    passes_for(quotient(between, divisor), seen)
  }

  (low, high) = (min(first, last), max(first, last))
  passes_between(quotient(low, divisor), quotient(between, divisor), quotient(high, divisor), seen)
}

pub proof fn zero_quotient(divisor: Int) {
  require divisor > 0
  claim is_nearest(0.0, quotient(0, divisor))
}

// What `multiple_on` finds is a multiple, and the number is on it.
pub proof fn multiple_on_is_on(seen: Int, unit: Int, denominator: Int) {
  require unit > 0
  claim if multiple_on(seen, unit, denominator) is some(found) {
    is_on(seen, found, denominator) and left_over(found, unit) == 0 and left_over(found, -unit) == 0
  }

  number = seen * denominator
  (below, above) = (rounded_count(number, unit, :floor), rounded_count(number, unit, :ceiling))
  multiple_stays(below, unit, :floor)
  multiple_stays(above, unit, :floor)
}

pub proof fn on_is_within_range(seen: Int, number: Int, denominator: Int) {
  require is_on(seen, number, denominator)

  spec value = quotient(number, denominator)
  claim size_of(value) <= largest()

  passes_by_double(double_of(value), value, seen)
}

// A number is on whatever it's taken as, so that's within the doubles' range.
proof fn taken_is_on(seen: Int, unit: Int, denominator: Int) {
  require unit > 0, denominator > 0, passes_for(seen, seen)

  spec taken = taken_as(seen, unit, denominator)
  claim is_on(seen, taken, denominator), size_of(quotient(taken, denominator)) <= largest()

  multiple_on_is_on(seen, unit, denominator)
  on_is_within_range(seen, taken, denominator)
}

pub proof fn snapped_is_on(seen: Int, denominator: Int) {
  require denominator > 0, passes_for(seen, seen)

  spec taken = snapped(seen, denominator)
  claim is_on(seen, taken, denominator), size_of(quotient(taken, denominator)) <= largest()

  taken_is_on(seen, ten(0), denominator)
}

// No step is as large as the gap between the largest double and its reading.
pub proof fn stays_near(value: Int, seen: Int, denominator: Int) {
  require denominator > 0, size_of(value - seen * denominator) <= 2_000_000_000_000_000 * ten(0)
  claim size_of(quotient(value, denominator) - seen) <= largest() - two(1024)

  gap = 2_000_000_000_000_000 * ten(0)
  prove gap <= largest() - two(1024)
}

proof fn passes_for_largest(value: Int) {
  require two(1024) <= size_of(value) <= largest()
  claim passes_for(value, signed(value, largest()))

  x = if value < 0 { F64.min_value() } else { F64.max_value() }
  two_scales(971, 1024)
  bits_go_to_nearest(x, value)
  largest_double_reads(x)
}

// The largest reading is always on a multiple, and any other is too far below it to be rounded
// past.
pub proof fn fraction_rounds_within_range(x: F64, unit: Int, denominator: Int, mode: Round) {
  require x.is_finite(), 0 < unit < 1_000_000_000_000_000 * ten(0), denominator > 0

  spec multiple = rounded_to_fraction(typed(x), unit, denominator, mode)
  claim size_of(quotient(multiple, denominator)) <= largest()

  (seen, number) = (typed(x), typed(x) * denominator)
  if multiple_on(seen, unit, denominator) is not none {
    reading_passes_for_itself(x, seen)
    taken_is_on(seen, unit, denominator)
  } else {
    inner = rounded(number, unit, if seen < 0 { :ceiling } else { :floor })
    stays_near(inner, seen, denominator)
    if size_of(seen) == largest() {
      quotient_compares(inner, denominator, seen)
      passes_for_largest(quotient(inner, denominator))
    }

    only_largest_reads_past_doubles(x)
    stays_near(multiple, seen, denominator)
  }
}

proof fn only_largest_reads_past_doubles(x: F64) {
  require x.is_finite()
  claim size_of(typed(x)) == largest() or size_of(typed(x)) <= two(1024)

  typed_by_parts(x)
  typed_is_at_most_largest(x)
  largest_is_past_doubles()
  two_scales(971, 1024)
  if size_of(typed(x)) > two(1024) { only_largest_is_past_doubles(digits_of(x), place_of(x)) }
}

// `multiple_on` only looks at two multiples, but there's never a better one beyond them.
pub proof fn multiple_on_is_nearest(seen: Int, unit: Int, denominator: Int, count: Int) {
  require unit > 0, denominator > 0, passes_for(seen, seen)

  spec number = seen * denominator
  claim if is_on(seen, count * unit, denominator) {
    multiple_on(seen, unit, denominator) is some(found)
      and is_preferred(found, count * unit, number)
  }

  quotient_compares(number, denominator, seen)
  neighbor = rounded(number, unit, if count * unit <= number { :floor } else { :ceiling })
  quotient_passes_between(count * unit, neighbor, number, denominator, seen)
}

pub proof fn fraction_rounds_to_multiple(seen: Int, unit: Int, denominator: Int, mode: Round) {
  require unit > 0
  claim left_over(rounded_to_fraction(seen, unit, denominator, mode), unit) == 0

  multiple_on_is_on(seen, unit, denominator)
}

pub proof fn fraction_rounds_to_side(x: F64, unit: Int, denominator: Int, mode: Round, y: F64) {
  require x.is_finite(), y.is_finite(), unit > 1, denominator > 0, mode is :floor | :ceiling

  spec multiple = rounded_to_fraction(typed(x), unit, denominator, mode)

  require is_nearest(y, quotient(multiple, denominator))

  claim if mode == :floor { typed(y) <= typed(x) } else { typed(y) >= typed(x) }

  (seen, number, value) = (typed(x), typed(x) * denominator, quotient(multiple, denominator))
  multiple_on_is_on(seen, unit, denominator)
  passes_by_double(y, value, seen)
  if multiple_on(seen, unit, denominator) is none {
    reading_passes_for_itself(x, seen)
    quotient_compares(number, denominator, seen)
    halfway_has_same_neighbors(number, unit, mode)
    passes_by_double(double_of(seen), seen, seen)
    if mode == :floor {
      readings_keep_order(y, value, double_of(seen), seen)
    } else {
      readings_keep_order(double_of(seen), seen, y, value)
    }
  }
}

proof fn halfway_has_same_neighbors(number: Int, unit: Int, mode: Round) {
  require unit > 1, rounded(number, unit, :floor) != number, mode is :floor | :ceiling
  claim rounded(halfway(number, unit), unit, mode) == rounded(number, unit, mode)
}

// Numbers that read differently are never snapped to the same value, or in the opposite order.
pub proof fn snapping_keeps_order(x: F64, y: F64, denominator: Int) {
  require x.is_finite(), y.is_finite(), denominator > 0

  spec taken = snapped(typed(x), denominator)
  spec other = snapped(typed(y), denominator)
  claim if taken <= other { typed(x) <= typed(y) }
  claim is_on(typed(y), taken, denominator) == (typed(x) == typed(y))

  (low, high) = (quotient(taken, denominator), quotient(other, denominator))
  reading_passes_for_itself(x, typed(x))
  snapped_is_on(typed(x), denominator)
  snapped_is_on(typed(y), denominator)
  passes_by_double(double_of(low), low, typed(x))
  passes_by_double(double_of(low), low, typed(y))
  if taken <= other {
    readings_keep_order(double_of(low), low, double_of(high), high)
  }
}

// Snapping a number never moves it to or past a multiple of the fraction that it isn't on.
pub proof fn dividend_has_same_neighbors(seen: Int, numerator: Int, denominator: Int, mode: Round) {
  require numerator > 0, mode is :floor | :ceiling

  spec (number, unit) = (seen * denominator, numerator * ten(0))

  require multiple_on(seen, unit, denominator) is none

  claim rounded(dividend(seen, unit, denominator), unit, mode) == rounded(number, unit, mode)

  if multiple_on(seen, ten(0), denominator) is some(taken) {
    (below, above) = (rounded_count(number, unit, :floor), rounded_count(number, unit, :ceiling))
    rounding_stays_between(number, below * numerator, above * numerator, ten(0), :floor)
    rounding_stays_between(number, below * numerator, above * numerator, ten(0), :ceiling)

    // It can't be either neighbor, since the number is on it and not on them.
    prove below * unit < taken < above * unit
    rounding_is_unique(taken, rounded_count(number, unit, mode), unit, mode)
  }
}

// A number that's on a multiple of 1/denominator leaves an exact multiple of it.
pub proof fn remainder_is_whole(seen: Int, numerator: Int, denominator: Int) {
  require numerator != 0, multiple_on(seen, ten(0), denominator) is not none

  spec unit = size_of(numerator) * ten(0)
  spec taken = dividend(seen, unit, denominator)
  claim left_over(left_over(taken, numerator * ten(0)), ten(0)) == 0

  multiple_on_is_on(seen, ten(0), denominator)
  steps = rounded_count(taken, unit, if numerator > 0 { :floor } else { :ceiling })
  multiple_stays(rounded_count(taken, ten(0), :floor) - steps * size_of(numerator), ten(0), :floor)
}

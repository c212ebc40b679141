// General facts about values that are fractions.

part of meaning

// A quotient never passes a whole count of grains that the fraction itself doesn't, and it compares
// with an even count just as the fraction does.
pub proof fn quotient_compares(number: Int, divisor: Int, count: Int) {
  require divisor > 0

  spec found = quotient(number, divisor)
  claim if count * divisor <= number { count <= found }
  claim if number <= count * divisor { found <= count }
  claim if count % 2 == 0 and found == count { number == count * divisor }

  if found < count { product_grows(found + 1, count, divisor) }
  if found > count { product_grows(count, found - 1, divisor) }
}

pub proof fn quotient_flips(number: Int, divisor: Int) {
  require divisor > 0
  claim quotient(-number, divisor) == -quotient(number, divisor)

  found = quotient(number, divisor)
  quotient_compares(-number, divisor, -found - 1)
  quotient_compares(-number, divisor, -found)
  quotient_compares(-number, divisor, -found + 1)
}

pub proof fn quotient_grows(low: Int, high: Int, divisor: Int) {
  require low <= high, divisor > 0
  claim quotient(low, divisor) <= quotient(high, divisor)

  (first, second) = (quotient(low, divisor), quotient(high, divisor))
  quotient_compares(high, divisor, first)
  quotient_compares(high, divisor, first - 1)
  quotient_compares(low, divisor, second)
}

// So a quotient rounds to a double's last bit just as the fraction does.
pub proof fn quotient_rounds_alike(number: Int, divisor: Int, count: Int, twos: Int) {
  require divisor > 0, twos >= -1074, is_rounding(number, count, two(twos) * divisor, :half_even)
  claim is_rounding(quotient(number, divisor), count, two(twos), :half_even)

  two_scales(twos - 2, twos)
  quotient_compares(number, divisor, 2 * ((2 * count - 1) * two(twos - 2)))
  quotient_compares(number, divisor, 2 * ((2 * count + 1) * two(twos - 2)))
}

// If two fractions pass for a reading, so does any that's between them.
pub proof fn quotient_passes_between(first: Int, between: Int, last: Int, divisor: Int, seen: Int) {
  require divisor > 0, first <= between <= last or last <= between <= first
  claim if passes_for(quotient(first, divisor), seen)
      and passes_for(quotient(last, divisor), seen) {
    passes_for(quotient(between, divisor), seen)
  }

  (low, high) = (min(first, last), max(first, last))
  quotient_grows(low, between, divisor)
  quotient_grows(between, high, divisor)
  passes_between(quotient(low, divisor), quotient(between, divisor), quotient(high, divisor), seen)
}

pub proof fn zero_quotient(divisor: Int) {
  require divisor > 0
  claim is_nearest(0.0, quotient(0, divisor))

  zero_is_nearest()
  quotient_compares(0, divisor, 0)
}

// What `multiple_on` finds is a multiple, and the number is on it.
pub proof fn multiple_on_is_on(seen: Int, unit: Int, denominator: Int) {
  require unit > 0
  claim if multiple_on(seen, unit, denominator) is some(found) {
    is_on(seen, found, denominator) and left_over(found, unit) == 0 and left_over(found, -unit) == 0
  }

  number = seen * denominator
  (below, above) = (rounded_count(number, unit, :floor), rounded_count(number, unit, :ceiling))
  nearer = rounded_count(number, unit, :half_up)
  prove nearer == below or nearer == above
  multiple_stays(below, unit, :floor)
  multiple_stays(below, unit, :ceiling)
  multiple_stays(above, unit, :floor)
  multiple_stays(above, unit, :ceiling)
}

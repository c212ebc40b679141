// Proves that a Position says where a number is among a step's multiples.

part of fractions

// Whether `rest` is that many quarters of `unit`, in the sense of Quarters.
spec fn is_quarters(quarters: Int, rest: Int, unit: Int) -> Bool {
  match quarters {
    0 => rest == 0
    1 => 0 < 2 * rest < unit
    2 => 2 * rest == unit
    else => unit < 2 * rest < 2 * unit
  }
}

// Whether `inner` is the multiple of `unit` that's next toward zero from a number of this size.
spec fn is_placed(size: Int, unit: Int, inner: Int, is_odd: Bool, quarters: Int) -> Bool {
  unit > 0
    and inner >= 0
    and inner == size / unit * unit
    and is_odd == (size / unit % 2 == 1)
    and is_quarters(quarters, size - inner, unit)
}

// Whether two values add up to `number`, and neither has the opposite sign.
spec fn is_split(number: Int, whole: Int, part: Int) -> Bool {
  whole + part == number and size_of(whole) + size_of(part) == size_of(number)
}

proof fn splits_at_point(number: Term, one: Int, quarters: Int) {
  require number.exponent < 0, one == powers.wide[min(-number.exponent, 37)], one > 0
  require is_quarters(quarters, size_of(number.digits % one), one)

  spec part = number.digits % one * ten(number.exponent)
  claim is_split(number.value(), number.digits / one * ten(0), part)
  claim is_quarters(quarters, size_of(part), ten(0))

  (places, unit) = (-number.exponent, ten(number.exponent))
  rest = number.digits % one
  powers.wide_is_power(min(places, 37))
  if places > 37 { pow10_grows(37, places) }

  meaning.ten_scales(number.exponent, 0)
  meaning.size_scales(rest, unit)
}

// A term with no places after the point, as a count of ones.
spec fn ones(whole: Term) -> Int { size_of(whole.digits) * pow10(whole.exponent) }

proof fn counts_ones(whole: Term) {
  require whole.exponent >= 0
  claim ones(whole) >= 0, size_of(whole.value()) == ones(whole) * ten(0)

  meaning.ten_scales(0, whole.exponent)
}

proof fn quarters_add(
  rest: Int,
  unit: Int,
  part: Int,
  one: Int,
  part_quarters: Quarters,
  quarters: Quarters,
) {
  require one > 0, 0 <= rest < unit, is_quarters(part_quarters, part, one)
  require is_quarters(quarters, 4 * rest + part_quarters, 4 * unit)
  claim is_quarters(quarters, rest * one + part, unit * one)
}

proof fn places_by_rest(count: Int, part: Int, unit: Int, quarters: Int) {
  require count >= 0, unit > 0, is_quarters(quarters, count % unit * ten(0) + part, unit * ten(0))

  spec (size, inner) = (count * ten(0) + part, count * ten(0) - count % unit * ten(0))
  claim is_placed(size, unit * ten(0), inner, count / unit % 2 == 1, quarters)
}

proof fn rounds_by_quarters(number: Int, unit: Int, count: Int, quarters: Quarters, mode: Round) {
  require unit > 0, count >= 0, is_quarters(quarters, size_of(number) - count * unit, unit)

  spec is_away = exact.goes_away(mode, number < 0, count % 2 == 1, quarters, 4)
  claim rounded(number, unit, mode) == signed(number, count * unit + if is_away { unit } else { 0 })
}

// Both the number and the halfway point beside it round as their quarters say.
proof fn rounds_from_place(
  number: Int,
  unit: Int,
  inner: Int,
  is_odd: Bool,
  quarters: Quarters,
  mode: Round,
) {
  require is_placed(size_of(number), unit, inner, is_odd, quarters), unit % 2 == 0

  spec is_away = exact.goes_away(mode, number < 0, is_odd, quarters, 4)
  spec is_tie_away = exact.goes_away(mode, number < 0, is_odd, tie, 4)
  claim rounded(number, unit, mode) == signed(number, if is_away { inner + unit } else { inner })
  claim rounded(meaning.halfway(number, unit), unit, mode)
    == signed(number, if is_tie_away { inner + unit } else { inner })

  count = size_of(number) / unit
  rounds_by_quarters(meaning.halfway(number, unit), unit, count, tie, mode)
}

// Whether a term is x's reading, or a whole count that took the place of one with decimal places.
spec fn is_read_or_whole(term: Term, x: Reading, denominator: Divisor) -> Bool {
  if term.exponent == x.exponent { return term.value() == x.value() * denominator }
  x.exponent < 0 and term.exponent == 0 and size_of(term.digits) < 2 * scaled_limit
}

proof fn whole_snaps_to_itself(x: Reading, denominator: Int) {
  require x.exponent >= 0
  claim meaning.snapped(x.value(), denominator) == x.value() * denominator

  count = x.digits * pow10(x.exponent) * denominator
  meaning.ten_scales(0, x.exponent)
  meaning.multiple_stays(count, ten(0), :floor)
  meaning.multiple_stays(count, ten(0), :ceiling)
  meaning.multiple_stays(count, ten(0), :half_up)
}

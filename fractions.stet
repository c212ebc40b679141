// Steps that are fractions. Every value here is multiplied by the step's denominator, so that the
// step and its multiples are whole numbers, and only an answer is divided by it again.

part proofs/fractions

import big { Integer }
import ./exact
import ./meaning {
  dividend, is_nearest, left_over, quotient, rounded, rounded_to_fraction, signed, size_of, ten,
}
import ./nearest { Divisor }
import ./powers
import ./readings { Reading, digits_limit, with_sign_of }
import ./terms { Short, Term, scaled_limit }

// A fraction that's fit to be a step.
pub data Step { numerator: Int, denominator: Divisor }
  where -digits_limit < numerator < digits_limit, numerator != 0

pub spec fn Step.value(self) -> Int { @numerator * ten(0) }

pub spec fn Step.unit(self) -> Int {
  claim result > 0, result == size_of(@value())

  // So a halfway point is whole too. The proof needs this step in a user's project.
  claim result % 2 == 0 by { meaning.ten_steps(-1) }

  size_of(@numerator) * ten(0)
}

// How far a number is past a multiple. 0 is on it and 2 is halfway to the next, while 1 and 3 stand
// for anything between, which every mode treats alike.
type Quarters = Int where 0 <= it <= 3

const tie: Quarters = 2

// Where a reading lies among a step's multiples. They can have over 300 digits, so each is given as
// an offset from `whole`, which is the number without its `part` after the point.
type Position {
  seen: Reading,
  step: Step,
  whole: Term,
  part: Term,

  // The next multiple toward zero is this far from `whole`, and may be an odd count of steps.
  rest: Int,
  is_odd: Bool,
  quarters: Quarters,
} where 0 <= rest < digits_limit
  claim @whole == split(scaled(@seen, @step.denominator)).0
  claim is_split(@number(), @whole.value(), @part.value())
  claim is_placed(size_of(@number()), @step.unit(), @inner(), @is_odd, @quarters)

spec fn Position.number(self) -> Int {
  claim (result < 0) == (@seen.digits < 0)

  @seen.value() * @step.denominator
}

// The size of the next multiple toward zero.
spec fn Position.inner(self) -> Int { size_of(@whole.value()) - @rest * ten(0) }

spec fn Position.at(self, offset: Term) -> Int { @whole.value() + offset.value() }

pub fn round(x: Reading, step: Step, mode: Round) -> F64 {
  spec multiple = rounded_to_fraction(x.value(), step.unit(), step.denominator, mode)
  claim is_nearest(result, quotient(multiple, step.denominator))

  position = Position.of(x, step)
  position.double(position.multiple_on() else {
    quarters = if position.is_on(position.halfway()) { tie } else { position.quarters }
    position.multiple(mode, quarters)
  })
}

pub fn remainder(x: Reading, divisor: Step) -> F64 {
  spec left = left_over(dividend(x.value(), divisor.unit(), divisor.denominator), divisor.value())
  claim is_nearest(result, quotient(left, divisor.denominator))

  position = Position.of(x, divisor)
  proof {
    meaning.multiple_on_is_on(x.value(), divisor.unit(), divisor.denominator)
    meaning.zero_quotient(divisor.denominator)
  }

  if position.multiple_on() is not none { return 0.0 }

  // Wherever x is snapped to, that's between the same two multiples of the divisor as its reading.
  mode: Round = if divisor.numerator > 0 { :floor } else { :ceiling }
  multiple = position.multiple(mode, position.quarters)
  proof meaning.dividend_has_same_neighbors(
    x.value(),
    size_of(divisor.numerator),
    divisor.denominator,
    mode,
  )
  taken = position.offset_of(snapped(x, divisor.denominator))
  negated = Term { ..multiple, digits: -multiple.digits }
  nearest.of_quotient(taken, negated, divisor.denominator)
}

pub fn is_multiple(x: Reading, step: Step) -> Bool {
  claim result == (meaning.multiple_on(x.value(), step.unit(), step.denominator) is not none)

  Position.of(x, step).multiple_on() is not none
}

// The multiple of 1/denominator that x is on, or else its reading. That's how a series takes its
// start and its end, and a remainder its number.
pub fn snapped(x: Reading, denominator: Divisor) -> Term {
  claim result.value() == meaning.snapped(x.value(), denominator)
  claim is_read_or_whole(result, x, denominator)

  number = scaled(x, denominator)
  proof if x.exponent >= 0 { whole_snaps_to_itself(x, denominator) }
  if x.exponent >= 0 { return number }  // A whole number is such a multiple itself.
  position = Position.of(x, Step { numerator: 1, denominator })

  // This keeps the search short in a user's project.
  prove position.step.unit() == ten(0)
  offset = position.multiple_on() else return number
  Term { digits: position.whole.digits + offset.digits, exponent: 0 }
}

fn Position.of(seen: Reading, step: Step) -> Position {
  claim result.seen == seen, result.step == step
  claim if seen.exponent < 0 { result.whole.exponent == 0 }
  claim size_of(result.whole.digits) <= scaled_limit

  unit = step.numerator.abs()
  (whole, part, part_quarters) = split(scaled(seen, step.denominator))

  // The remainder by two steps says whether the count of them is odd.
  rest_of_two = size_mod(whole, 2 * unit)
  is_odd = rest_of_two >= unit
  rest = if is_odd { rest_of_two - unit } else { rest_of_two }
  quarters = quarters_of(4 * rest + part_quarters, 4 * unit)
  proof {
    counts_ones(whole)
    exact.double_modulus(ones(whole), unit)
    quarters_add(rest, unit, size_of(part.value()), ten(0), part_quarters, quarters)
    places_by_rest(ones(whole), size_of(part.value()), unit, quarters)
  }

  Position { seen, step, whole, part, rest, is_odd, quarters }
}

// The offset of the multiple that the number is on, or of the nearest if there are several. Only
// its two neighbors have to be tried, since it's on every multiple between itself and one it's on.
fn Position.multiple_on(self) -> Short? {
  spec found = meaning.multiple_on(@seen.value(), @step.unit(), @step.denominator)
  claim if result is some(offset) { found == @at(offset) } else { found is none }

  (below, above) = (@multiple(:floor, @quarters), @multiple(:ceiling, @quarters))
  match (@is_on(below), @is_on(above)) {
    (true, true) => @multiple(:half_up, @quarters)
    (true, false) => below
    (false, true) => above
    (false, false) => none
  }
}

// The offset of what the number was snapped to.
fn Position.offset_of(self, term: Term) -> Term {
  proved require is_read_or_whole(term, @seen, @step.denominator)
  claim @at(result) == term.value()

  if term.exponent == @seen.exponent { return @part }
  Term { digits: term.digits - @whole.digits, exponent: 0 }
}

// The offset of the multiple that the mode picks, if the number is this many quarters past one.
fn Position.multiple(self, mode: Round, quarters: Quarters) -> Short {
  claim result.exponent == 0
  claim if quarters == @quarters { @at(result) == rounded(@number(), @step.unit(), mode) }
  claim if quarters == tie {
    @at(result) == rounded(meaning.halfway(@number(), @step.unit()), @step.unit(), mode)
  }

  is_away = exact.goes_away(mode, @seen.digits < 0, @is_odd, quarters, 4)
  outward = @step.numerator.abs() * Int(is_away) - @rest
  proof rounds_from_place(@number(), @step.unit(), @inner(), @is_odd, @quarters, mode)
  Term { digits: with_sign_of(@seen.digits, outward), exponent: 0 }
}

// The offset of the point that's halfway between the multiples on either side.
fn Position.halfway(self) -> Term {
  claim @at(result) == meaning.halfway(@number(), @step.unit())

  outward_tenths = 5 * @step.numerator.abs() - 10 * @rest
  proof {
    meaning.ten_steps(-1)
    rounds_from_place(@number(), @step.unit(), @inner(), @is_odd, @quarters, :down)
  }

  Term { digits: with_sign_of(@seen.digits, outward_tenths), exponent: -1 }
}

fn Position.is_on(self, offset: Term) -> Bool {
  claim result == meaning.is_on(@seen.value(), @at(offset), @step.denominator)

  double = @double(offset)
  proof meaning.passes_by_double(double, quotient(@at(offset), @step.denominator), @seen.value())
  shown = readings.of(double)
  proof if shown is some(found) { readings.value_has_one_reading(found, @seen) }
  shown == @seen
}

fn Position.double(self, offset: Term) -> F64 {
  claim is_nearest(result, quotient(@at(offset), @step.denominator))

  nearest.of_quotient(@whole, offset, @step.denominator)
}

fn scaled(x: Reading, denominator: Divisor) -> Term {
  claim result.value() == x.value() * denominator, result.exponent == x.exponent
  claim size_of(result.digits) <= scaled_limit

  Term { digits: i128(x.digits) * denominator, exponent: x.exponent }
}

// Splits a number at its point, and says how many quarters of one come after it.
fn split(number: Term) -> (Term, Term, Quarters) {
  claim is_split(number.value(), result.0.value(), result.1.value())
  claim result.0.exponent == max(number.exponent, 0),
    size_of(result.0.digits) <= size_of(number.digits)
  claim is_quarters(result.2, size_of(result.1.value()), ten(0))

  if number.exponent >= 0 { return (number, terms.zero, 0) }

  // A term's digits are under half of 10^37, so any larger power would give the same.
  one = powers.wide[min(-number.exponent, 37)]
  whole = Term { digits: number.digits / one, exponent: 0 }
  part = Term { digits: number.digits % one, exponent: number.exponent }
  quarters = quarters_of(part.digits.abs(), one)
  proof splits_at_point(number, one, quarters)
  (whole, part, quarters)
}

fn quarters_of(rest: i128, unit: i128) -> Quarters {
  require 0 <= rest < unit
  claim is_quarters(result, rest, unit)

  Int(rest > 0) + Int(rest >= unit - rest) + Int(rest > unit - rest)
}

fn size_mod(whole: Term, modulus: Int) -> Int {
  require whole.exponent >= 0, modulus > 0
  claim 0 <= result < modulus, result == ones(whole) % modulus

  if whole.exponent == 0 { return Int(whole.digits.abs() % modulus) }
  count = whole.count_of(0)
  prove size_of(count.value()) == ones(whole) by {
    counts_ones(whole)
    meaning.size_scales(count.value(), ten(0))
  }

  division = count.abs().div_rem_floor(Integer.from_int(modulus)) else never
  division.remainder.to_int() else never
}

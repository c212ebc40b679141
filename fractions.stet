// Steps that are fractions. Every value here is multiplied by the step's denominator, so that the
// step and its multiples are whole numbers, and only an answer is divided by it again.

import big { Integer }
import ./exact
import ./nearest { Divisor, Term }
import ./powers
import ./readings { Reading, digits_limit, with_sign_of }

// A fraction that's fit to be a step.
pub data Step { numerator: Int, denominator: Divisor }
  where -digits_limit < numerator < digits_limit, numerator != 0

// How far a number is past a multiple. 0 is on it and 2 is halfway to the next, while 1 and 3 stand
// for anything between, which every mode treats alike.
type Quarters = Int where 0 <= it <= 3

// Where a reading lies among a step's multiples. They can have over 300 digits, so each is given as
// an offset from `whole`, which is the number without its `part` after the point.
type Position {
  seen: Reading,
  step: Step,
  whole: Term,
  part: Term,

  // The next multiple toward zero is this far from `whole`, and may be an odd count of steps.
  rest: Int,
  is_odd: Bool,
  quarters: Quarters,
} where 0 <= rest < digits_limit

pub fn round(x: Reading, step: Step, mode: Round) -> F64 {
  position = Position.of(x, step)
  position.double(position.multiple_on() else {
    position.multiple(mode, if position.is_on(position.halfway()) { 2 } else { position.quarters })
  })
}

pub fn remainder(x: Reading, divisor: Step) -> F64 {
  position = Position.of(x, divisor)
  if position.multiple_on() is not none { return 0.0 }
  taken =
    position.multiple(if divisor.numerator > 0 { :floor } else { :ceiling }, position.quarters)
  nearest.of_quotient(position.part, Term { ..taken, digits: -taken.digits }, divisor.denominator)
}

pub fn is_multiple(x: Reading, step: Step) -> Bool {
  Position.of(x, step).multiple_on() is not none
}

// What a series takes its start or its end to be: the multiple of 1/denominator that x is on, or
// else its reading.
pub fn endpoint(x: Reading, denominator: Divisor) -> Term {
  number = scaled(x, denominator)
  if x.exponent >= 0 { return number }  // A whole number is such a multiple itself.
  position = Position.of(x, Step { numerator: 1, denominator })
  offset = position.multiple_on() else return number
  Term { digits: position.whole.digits + offset.digits, exponent: 0 }
}

fn Position.of(seen: Reading, step: Step) -> Position {
  unit = step.numerator.abs()
  (whole, part, part_quarters) = split(scaled(seen, step.denominator))

  // The remainder by two steps says whether the count of them is odd.
  rest_of_two = size_mod(whole, 2 * unit)
  is_odd = rest_of_two >= unit
  rest = if is_odd { rest_of_two - unit } else { rest_of_two }
  quarters = quarters_of(4 * rest + part_quarters, 4 * unit)
  Position { seen, step, whole, part, rest, is_odd, quarters }
}

// The offset of the multiple that the number is on, or of the nearest if there are several. Only
// its two neighbors have to be tried, since it's on every multiple between itself and one it's on.
fn Position.multiple_on(self) -> Term? {
  (below, above) = (@multiple(:floor, @quarters), @multiple(:ceiling, @quarters))
  match (@is_on(below), @is_on(above)) {
    (true, true) => @multiple(:half_up, @quarters)
    (true, false) => below
    (false, true) => above
    (false, false) => none
  }
}

// The offset of the multiple that the mode picks, if the number is this many quarters past one.
fn Position.multiple(self, mode: Round, quarters: Quarters) -> Term {
  is_away = exact.goes_away(mode, @seen.digits < 0, @is_odd, quarters, 4)
  outward = @step.numerator.abs() * Int(is_away) - @rest
  Term { digits: with_sign_of(@seen.digits, outward), exponent: 0 }
}

// The offset of the point that's halfway between the multiples on either side.
fn Position.halfway(self) -> Term {
  outward_tenths = 5 * @step.numerator.abs() - 10 * @rest
  Term { digits: with_sign_of(@seen.digits, outward_tenths), exponent: -1 }
}

fn Position.is_on(self, offset: Term) -> Bool { readings.of(@double(offset)) == @seen }

fn Position.double(self, offset: Term) -> F64 {
  nearest.of_quotient(@whole, offset, @step.denominator)
}

fn scaled(x: Reading, denominator: Divisor) -> Term {
  Term { digits: i128(x.digits) * denominator, exponent: x.exponent }
}

// Splits a number at its point, and says how many quarters of one come after it.
fn split(number: Term) -> (Term, Term, Quarters) {
  if number.exponent >= 0 { return (number, nearest.zero, 0) }

  // A term's digits are under half of 10^37, so any larger power would give the same.
  one = powers.wide[min(-number.exponent, 37)]
  whole = Term { digits: number.digits / one, exponent: 0 }
  part = Term { digits: number.digits % one, exponent: number.exponent }
  (whole, part, quarters_of(part.digits.abs(), one))
}

fn quarters_of(rest: i128, unit: i128) -> Quarters {
  require 0 <= rest < unit

  Int(rest > 0) + Int(rest >= unit - rest) + Int(rest > unit - rest)
}

fn size_mod(whole: Term, modulus: Int) -> Int {
  require whole.exponent >= 0, modulus > 0

  if whole.exponent == 0 { return Int(whole.digits.abs() % modulus) }
  division = whole.count_of(0).abs().div_rem_floor(Integer.from_int(modulus)) else never
  division.remainder.to_int() else never
}

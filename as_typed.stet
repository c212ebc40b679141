// Spreadsheet rounding, remainders, multiples, totals and series. Each double is treated as its
// fifteen-digit decimal, so 1.005 rounds to 1.01 and 0.3 is a multiple of 0.1.

pub module

must not panic

import ./binary
import ./exact
import ./fractions
import ./meaning {
  dividend, follows_ieee, is_nearest, largest, left_over, quotient, rounded, size_of, ten, typed,
  typed_sum,
}
import ./nearest
import ./readings
import ./shortcut { Wholes }
import ./stepping { Steps }
import ./totals { Total }

// The number `digits` * 10^`exponent`, where `digits` has a sign and fifteen digits. Only a number
// below 1e-309 has fewer, since the exponent is never less than -323.
pub type Reading = readings.Reading

// `binary_disagrees` is true if the usual formula, worked out in doubles, gives another value. Each
// function's comment has its formula.
pub data Answer<T> { value: T, binary_disagrees: Bool }

// An exact step or divisor, such as Fraction(15, 1440) for a quarter of an hour. A call refuses one
// that has over fifteen digits on either side, or a denominator below 1.
pub data Fraction { numerator: Int, denominator: Int }

pub fn Fraction.new(numerator: Int, denominator: Int) -> Fraction {
  Fraction { numerator, denominator }
}

// The fraction's exact value and its size, each multiplied by the denominator.
pub spec fn Fraction.value(self) -> Int { @numerator * ten(0) }

pub spec fn Fraction.unit(self) -> Int { size_of(@numerator) * ten(0) }

// The exact multiple that the mode takes x to.
pub spec fn Fraction.rounded(self, x: F64, mode: Round) -> Int {
  require @numerator != 0, @denominator > 0

  quotient(meaning.rounded_to_fraction(typed(x), @unit(), @denominator, mode), @denominator)
}

// The exact remainder of x.
pub spec fn Fraction.left_over(self, x: F64) -> Int {
  require @numerator != 0, @denominator > 0

  quotient(left_over(dividend(typed(x), @unit(), @denominator), @value()), @denominator)
}

// The step in the binary formulas.
fn Fraction.in_binary(self) -> F64 { F64(@numerator) / F64(@denominator) }

pub type Problem = not_finite | zero_step | too_large | too_many_steps | invalid_fraction

Problem is Shown {
  fn text(self) -> Text {
    match self {
      :not_finite => "a number is infinite or NaN"
      :zero_step => "the step or divisor is zero"
      :too_large => "the answer is too large for a double"
      :too_many_steps => "the series has more items than max_size, or than an Int can count"
      :invalid_fraction =>
        "the fraction has a part with over fifteen digits, or a denominator below 1"
    }
  }
}

// Why a call that takes a number and a step has no answer, if it's clear from them alone.
pub spec fn refusal(x: F64, step: F64) -> Problem? {
  if not (x.is_finite() and step.is_finite()) {
    :not_finite
  } else if typed(step) == 0 {
    :zero_step
  } else {
    none
  }
}

// The same, for a step that's a fraction.
pub spec fn fraction_refusal(x: F64, step: Fraction) -> Problem? {
  if not x.is_finite() {
    :not_finite
  } else if step.denominator < 1
      or max(size_of(step.numerator), step.denominator) > 999_999_999_999_999 {
    :invalid_fraction
  } else if step.numerator == 0 {
    :zero_step
  } else {
    none
  }
}

// Returns the decimal that this package takes x to be.
pub inline fn reading(x: F64) -> Reading fails Problem {
  claim if x.is_finite() { succeeds and result.value() == typed(x) } else { fails :not_finite }

  readings.of(x) else fail Problem.not_finite
}

// Rounds x to this many decimal places, or to tens, hundreds and so on if `places` is negative.
// A spreadsheet's ROUND is `:half_up`, ROUNDUP is `:up`, ROUNDDOWN and TRUNC are `:down`, and INT
// is `:floor`. The binary formula is round(x * 10^places) / 10^places, or for negative places
// round(x / 10^-places) * 10^-places.
pub inline fn round(x: F64, places: Int = 0, mode: Round = :half_up) -> Answer<F64> fails Problem {
  spec decimal = rounded(typed(x), ten(-places), mode)
  claim (fails :not_finite) == not x.is_finite(), succeeds or fails :not_finite or fails :too_large
  claim if succeeds { result.value.is_finite() }
  claim if follows_ieee() and x.is_finite() { succeeds == (size_of(decimal) <= largest()) }
  claim if follows_ieee() and succeeds { is_nearest(result.value, decimal) }

  value = shortcut.round(x, places, mode) else round_reading(reading(x), places, mode)
  proof if follows_ieee() { meaning.nearest_is_finite(value, decimal) }
  answer(value, binary.round(x, places, mode))
}

fn round_reading(x: Reading, places: Int, mode: Round) -> F64 {
  claim if follows_ieee() { is_nearest(result, rounded(x.value(), ten(-places), mode)) }

  // No reading has a digit beyond the 323rd place on either side, so further ones act the same.
  value = nearest.of(exact.round(x, -places.clamp(-323, 323), mode))
  prove if places > 323 { ten(-places) == ten(-323) } by { unfold ten(-places) }
  proof if follows_ieee() and places < -323 { exact.far_places_agree(x, -places, mode, value) }
  value
}

// Rounds x to a multiple of step, as MROUND does. The step's sign makes no difference. The binary
// formula is round(x / step) * step, with a positive step.
pub inline fn round_to_multiple(x: F64, step: F64, mode: Round = :half_up) -> Answer<F64>
    fails Problem {
  spec decimal = rounded(typed(x), size_of(typed(step)), mode)
  claim if refusal(x, step) is some(reason) {
    fails problem and problem == reason
  } else {
    succeeds or fails :too_large
  }

  claim if succeeds { result.value.is_finite() }
  claim if follows_ieee() and refusal(x, step) is none {
    succeeds == (size_of(decimal) <= largest())
  }

  claim if follows_ieee() and succeeds { is_nearest(result.value, decimal) }

  value = match Wholes.of(x, step) {
    some(wholes) => wholes.round_to_multiple(mode)
    none => multiple_near_reading(reading(x), step_reading(step), mode)
  }

  proof if follows_ieee() { meaning.nearest_is_finite(value, decimal) }
  answer(value, binary.round_to_multiple(x, step, mode))
}

fn multiple_near_reading(x: Reading, step: Reading, mode: Round) -> F64 {
  require step.digits != 0
  claim if follows_ieee() {
    is_nearest(result, rounded(x.value(), size_of(step.value()), mode))
  }

  (a, b) = exact.round_to_multiple(x, step, mode)
  nearest.of_sum(a, b)
}

// The greatest multiple of step that's at most x, as in FLOOR.MATH.
pub inline fn floor_to_multiple(x: F64, step: F64) -> Answer<F64> fails Problem {
  claim if round_to_multiple(x, step, :floor) fails reason {
    fails problem and problem == reason
  } else {
    succeeds and result.value.is_finite()
  }

  claim if follows_ieee() and succeeds {
    is_nearest(result.value, rounded(typed(x), size_of(typed(step)), :floor))
  }

  round_to_multiple(x, step, :floor)
}

// The least multiple of step that's at least x, as in CEILING.MATH.
pub inline fn ceiling_to_multiple(x: F64, step: F64) -> Answer<F64> fails Problem {
  claim if round_to_multiple(x, step, :ceiling) fails reason {
    fails problem and problem == reason
  } else {
    succeeds and result.value.is_finite()
  }

  claim if follows_ieee() and succeeds {
    is_nearest(result.value, rounded(typed(x), size_of(typed(step)), :ceiling))
  }

  round_to_multiple(x, step, :ceiling)
}

// What's left of x after taking out whole divisors. As in MOD, it has the divisor's sign. The
// binary formula is x - divisor * floor(x / divisor).
pub inline fn remainder(x: F64, divisor: F64) -> Answer<F64> fails Problem {
  claim if refusal(x, divisor) is some(reason) {
    fails problem and problem == reason
  } else {
    succeeds or fails :too_large
  }

  claim if succeeds { result.value.is_finite() }
  claim if follows_ieee() and refusal(x, divisor) is none {
    succeeds and is_nearest(result.value, left_over(typed(x), typed(divisor)))
  }

  value = match Wholes.of(x, divisor) {
    some(wholes) => wholes.remainder()
    none => remainder_of_reading(reading(x), step_reading(divisor))
  }

  proof if follows_ieee() { meaning.typed_is_at_most_largest(divisor) }
  answer(value, binary.remainder(x, divisor))
}

fn remainder_of_reading(x: Reading, divisor: Reading) -> F64 {
  require divisor.digits != 0
  claim if follows_ieee() { is_nearest(result, left_over(x.value(), divisor.value())) }

  (a, b) = exact.remainder(x, divisor)
  nearest.of_sum(a, b)
}

// Whether x is a whole count of steps. The binary formula is x - step * floor(x / step) == 0.
pub inline fn is_multiple(x: F64, step: F64) -> Answer<Bool> fails Problem {
  claim if refusal(x, step) is some(reason) {
    fails problem and problem == reason
  } else {
    succeeds and result.value == (left_over(typed(x), typed(step)) == 0)
  }

  value = match Wholes.of(x, step) {
    some(wholes) => wholes.is_multiple()
    none => exact.is_multiple(reading(x), step_reading(step))
  }

  Answer { value, binary_disagrees: value != (binary.remainder(x, step) == 0.0) }
}

// Adds up the numbers, as SUM does. To subtract one, negate it. Only the whole total can be too
// large. The binary formula starts from 0, and adds them from first to last.
pub fn sum(numbers: [F64]) -> Answer<F64> fails Problem {
  spec decimal = typed_sum(numbers)
  spec all_finite = every x in numbers { x.is_finite() }
  claim (fails :not_finite) == not all_finite, succeeds or fails :not_finite or fails :too_large
  claim if succeeds { result.value.is_finite() }
  claim if follows_ieee() and all_finite { succeeds == (size_of(decimal) <= largest()) }
  claim if follows_ieee() and succeeds { is_nearest(result.value, decimal) }

  var total = Total()
  for index, x in numbers {
    invariant total.value() == typed_sum(numbers[..index])

    total.add(reading(x))
  }

  value = total.nearest_double()
  proof if follows_ieee() { meaning.nearest_is_finite(value, decimal) }
  answer(value, binary.sum(numbers))
}

// Rounds x to a multiple of a fraction, whose sign makes no difference. x is *on* a value if that
// value's nearest double reads as x does. If it's on a multiple, every mode returns that, and if
// it's only on the point halfway between two, it's a tie. The binary formula is
// round_to_multiple's.
pub fn round_to_fraction(x: F64, step: Fraction, mode: Round = :half_up) -> Answer<F64>
    fails Problem {
  claim if fraction_refusal(x, step) is some(reason) {
    fails problem and problem == reason
  } else {
    succeeds and result.value.is_finite() and is_nearest(result.value, step.rounded(x, mode))
  }

  value = fractions.round(reading(x), fraction_step(step), mode)
  proof {
    meaning.fraction_rounds_within_range(x, step.unit(), step.denominator, mode)
    meaning.nearest_is_finite(value, step.rounded(x, mode))
  }

  answer(value, binary.round_to_multiple(x, step.in_binary(), mode))
}

// The multiple of a fraction that x is on, or else the greatest below x.
pub fn floor_to_fraction(x: F64, step: Fraction) -> Answer<F64> fails Problem {
  claim if fraction_refusal(x, step) is some(reason) {
    fails problem and problem == reason
  } else {
    succeeds and result.value.is_finite() and is_nearest(result.value, step.rounded(x, :floor))
  }

  round_to_fraction(x, step, :floor)
}

// The multiple of a fraction that x is on, or else the least above x.
pub fn ceiling_to_fraction(x: F64, step: Fraction) -> Answer<F64> fails Problem {
  claim if fraction_refusal(x, step) is some(reason) {
    fails problem and problem == reason
  } else {
    succeeds and result.value.is_finite() and is_nearest(result.value, step.rounded(x, :ceiling))
  }

  round_to_fraction(x, step, :ceiling)
}

// It's 0 if x is on a multiple of the fraction. Any other x is taken as a multiple of 1/denominator
// if it's on one, or else as its reading. The fraction isn't reduced, so 60/1440 keeps to whole
// minutes. The answer has the fraction's sign, and the binary formula is remainder's.
pub fn remainder_by_fraction(x: F64, divisor: Fraction) -> Answer<F64> fails Problem {
  claim if fraction_refusal(x, divisor) is some(reason) {
    fails problem and problem == reason
  } else {
    succeeds and result.value.is_finite() and is_nearest(result.value, divisor.left_over(x))
  }

  value = fractions.remainder(reading(x), fraction_step(divisor))
  proof {
    spec taken = dividend(typed(x), divisor.unit(), divisor.denominator)
    meaning.stays_near(left_over(taken, divisor.value()), 0, divisor.denominator)
    meaning.nearest_is_finite(value, divisor.left_over(x))
  }

  answer(value, binary.remainder(x, divisor.in_binary()))
}

// Whether x is on a multiple of the fraction. The binary formula is is_multiple's.
pub fn is_multiple_of_fraction(x: F64, step: Fraction) -> Answer<Bool> fails Problem {
  claim if fraction_refusal(x, step) is some(reason) {
    fails problem and problem == reason
  } else {
    succeeds
      and result.value == (meaning.multiple_on(typed(x), step.unit(), step.denominator) is not none)
  }

  value = fractions.is_multiple(reading(x), fraction_step(step))
  Answer { value, binary_disagrees: value != (binary.remainder(x, step.in_binary()) == 0.0) }
}

// A stepped series. Its items are worked out when they're asked for, so a long one takes no memory.
pub type Series { steps: Steps, start: F64, step: F64 }

// What a series should be, in exact numbers. It's only for claims.
pub type ExactSeries = meaning.ExactSeries

pub spec fn Series.exact_item(self, index: Int) -> Int { @steps.exact_item(index) }

// Whether the series has the items, the end and the size that it should.
pub spec fn Series.follows(self, ideal: ExactSeries) -> Bool {
  require ideal.step != 0, ideal.denominator > 0

  @includes_end() == ideal.lands()
    and ideal.has_size(@size())
    and every i: Int { @exact_item(i) == ideal.item(i) }
}

// Why a series has no answer, given any refusal of its start and its step.
pub spec fn series_refusal(refused: Problem?, end: F64, ideal: ExactSeries) -> Problem? {
  if not end.is_finite() {
    :not_finite
  } else if refused is none and ideal.count() >= Int.max_value() {
    :too_many_steps
  } else {
    refused
  }
}

// The numbers start, start + step and so on, as far as end. It's empty if step leads away from end.
// If no step lands on end, any that would read as end are left out.
// The binary formula has floor((end - start) / step) + 1 items, which are start + index * step.
// `binary_disagrees` is about how many there are and whether the last is end. Each item has its
// own.
pub fn series(start: F64, end: F64, step: F64) -> Answer<Series> fails Problem {
  spec ideal = ExactSeries.by_decimal(typed(start), typed(end), typed(step))
  claim if series_refusal(refusal(start, step), end, ideal) is some(reason) {
    fails problem and problem == reason
  } else {
    succeeds and result.value.follows(ideal)
  }

  proof if start.is_finite() { meaning.reading_passes_for_itself(start, typed(start)) }
  proof if end.is_finite() { meaning.reading_passes_for_itself(end, typed(end)) }
  steps = Steps.by_decimal(reading(start), reading(end), step_reading(step))
  series_answer(steps, start, end, step)
}

// A series whose step is a fraction. Its start and its end are each taken as a multiple of
// 1/denominator if they're on one. The fraction isn't reduced, so 50/1440 keeps to whole minutes.
// The other rules and the binary formula are those of `series`.
pub fn series_by_fraction(start: F64, end: F64, step: Fraction) -> Answer<Series> fails Problem {
  spec ideal = ExactSeries.by_fraction(typed(start), typed(end), step.value(), step.denominator)
  claim if series_refusal(fraction_refusal(start, step), end, ideal) is some(reason) {
    fails problem and problem == reason
  } else {
    succeeds and result.value.follows(ideal)
  }

  proof if start.is_finite() { meaning.reading_passes_for_itself(start, typed(start)) }
  proof if end.is_finite() { meaning.reading_passes_for_itself(end, typed(end)) }
  steps = Steps.by_fraction(reading(start), reading(end), fraction_step(step))
  series_answer(steps, start, end, step.in_binary())
}

// The three doubles are for the binary formula.
inline fn series_answer(found: Steps?, start: F64, end: F64, step: F64) -> Answer<Series>
    fails Problem {
  steps = found else fail :too_many_steps
  differs = not binary.has_extent(start, end, step, steps.extent.size, steps.extent.lands)
  Answer { value: Series { steps, start, step }, binary_disagrees: differs }
}

pub fn Series.size(self) -> Int { @steps.extent.size }

// Whether the exact steps land on the end, which is then the last item.
pub fn Series.includes_end(self) -> Bool { @steps.extent.lands }

// Returns none if the index is outside the series.
pub inline fn Series.get(self, index: Int) -> Answer<F64>? {
  claim (result is not none) == (0 <= index < @size())
  claim if follows_ieee() and result is some(item) {
    item.value.is_finite() and is_nearest(item.value, @exact_item(index))
  }

  if not 0 <= index < @size() { return none }
  value = @steps.item(index)
  Answer { value, binary_disagrees: value != binary.item(@start, @step, F64(index)) }
}

// All the items, and whether binary disagrees about any of them. They take eight bytes each, and a
// small step could ask for more memory than there is. So by default there may only be as many as a
// spreadsheet has rows.
pub fn Series.values(self, max_size: Size = 1_048_576) -> Answer<List<F64>> fails Problem {
  claim if @size() > min(max_size, Size.max_items()) {
    fails :too_many_steps
  } else {
    succeeds and result.value.size == @size()
  }

  claim if follows_ieee() and succeeds {
    every i, item in result.value { item.is_finite() and is_nearest(item, @exact_item(i)) }
  }

  if @size() > min(max_size, Size.max_items()) { fail :too_many_steps }
  value = List.filled_by(@size(), index => @steps.item(index))
  var binary_disagrees = false
  for index, item in value {
    binary_disagrees |= item != binary.item(@start, @step, F64(index))
  }

  Answer { value, binary_disagrees }
}

inline fn step_reading(step: F64) -> Reading fails Problem {
  claim if succeeds {
    step.is_finite() and result.digits != 0 and result.value() == typed(step) and typed(step) != 0
  }

  claim if fails problem {
    if step.is_finite() {
      typed(step) == 0 and problem == :zero_step
    } else {
      problem == :not_finite
    }
  }

  found = reading(step)
  if found.digits == 0 { fail :zero_step }
  found
}

fn fraction_step(step: Fraction) -> fractions.Step fails Problem {
  denominator = nearest.Divisor.of(step.denominator) else fail :invalid_fraction
  if not -readings.digits_limit < step.numerator < readings.digits_limit { fail :invalid_fraction }
  if step.numerator == 0 { fail :zero_step }
  fractions.Step { numerator: step.numerator, denominator }
}

inline fn answer(value: F64, in_binary: F64) -> Answer<F64> fails Problem {
  if not value.is_finite() { fail :too_large }
  Answer { value, binary_disagrees: value != in_binary }
}

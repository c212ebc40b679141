// The exact side of a stepped series: how many steps there are, and where each one falls.

import ./fractions
import ./meaning {
  ExactSeries, follows_ieee, is_nearest, is_on, largest, passes_for, quotient, size_of, ten,
  whole_steps,
}
import ./nearest { Divisor }
import ./powers
import ./readings { Reading }
import ./shortcut { WholeSteps }
import ./terms { Short, Term }

// `lands` is true if the last of the `size` items is exactly the end.
pub data Extent { size: Int, lands: Bool } where size >= 0

// The items (start + i * step) / denominator, for each i in 0..size. The denominator is 1 unless
// the step is a fraction.
pub type Steps {
  pub readonly start: Term,
  pub readonly step: Short,
  pub readonly denominator: Divisor,
  pub readonly extent: Extent,
  wholes: WholeSteps?,
}
  claim if @wholes is some(wholes) {
    @denominator == 1 and wholes.is_from(@start, @step) and wholes.size >= @extent.size
  }

  claim every i in 0..@extent.size { size_of(@exact_item(i)) <= largest() }

pub spec fn Steps.numerator(self, index: Int) -> Int { @start.value() + index * @step.value() }

pub spec fn Steps.exact_item(self, index: Int) -> Int { quotient(@numerator(index), @denominator) }

pub spec fn Steps.follows(self, ideal: ExactSeries) -> Bool {
  require ideal.step != 0, ideal.denominator > 0

  @start.value() == ideal.first
    and @step.value() == ideal.step
    and @denominator == ideal.denominator
    and @extent.lands == ideal.lands()
    and ideal.has_size(@extent.size)
}

// Returns none if there would be more items than an Int can count.
pub fn Steps.by_decimal(start: Reading, end: Reading, step: Reading) -> Steps? {
  require step.digits != 0
  proved require passes_for(start.value(), start.value()), passes_for(end.value(), end.value())
  spec ideal = ExactSeries.by_decimal(start.value(), end.value(), step.value())
  claim is_outcome(result, ideal)

  // Short digits keep ordinary series within the quickest arithmetic.
  stride = shortened(step, 0)
  first = shortened(start, stride.exponent)
  last = shortened(end, stride.exponent)
  proof meaning.on_is_within_range(start.value(), first.value(), 1)
  Steps.between(first, last, stride, 1, end)
}

// The same, for a step that's a fraction.
pub fn Steps.by_fraction(start: Reading, end: Reading, step: fractions.Step) -> Steps? {
  proved require passes_for(start.value(), start.value()), passes_for(end.value(), end.value())
  spec ideal = ExactSeries.by_fraction(start.value(), end.value(), step.value(), step.denominator)
  claim is_outcome(result, ideal)

  stride = Term { digits: step.numerator, exponent: 0 }
  first = fractions.snapped(start, step.denominator)
  last = fractions.snapped(end, step.denominator)

  // The start and the end are each on what they were snapped to.
  proof {
    meaning.snapped_is_on(start.value(), step.denominator)
    meaning.snapped_is_on(end.value(), step.denominator)
  }

  Steps.between(first, last, stride, step.denominator, end)
}

spec fn is_outcome(found: Steps?, ideal: ExactSeries) -> Bool {
  require ideal.step != 0, ideal.denominator > 0

  steps = found else return ideal.count() >= Int.max_value()
  ideal.count() < Int.max_value() and steps.follows(ideal)
}

// The three terms are multiplied by the denominator, and `end` is what `last` reads as.
inline fn Steps.between(
  first: Term,
  last: Term,
  step: Short,
  denominator: Divisor,
  end: Reading,
) -> Steps? {
  require step.digits != 0
  proved require size_of(quotient(first.value(), denominator)) <= largest()
  proved require is_on(end.value(), last.value(), denominator)
  spec ideal = ExactSeries {
    first: first.value(),
    last: last.value(),
    step: step.value(),
    denominator,
    seen_end: end.value(),
  }

  claim is_outcome(result, ideal)

  proof meaning.on_is_within_range(end.value(), last.value(), denominator)
  prove every i in 0..=ideal.count() { size_of(ideal.item(i)) <= largest() } by {
    // Each step is between the two ends, which are both in range.
    meaning.steps_are_in_order(ideal.last - ideal.first, ideal.step, i, i)
    meaning.quotient_grows(min(ideal.first, ideal.last), ideal.first + i * ideal.step, denominator)
    meaning.quotient_grows(ideal.first + i * ideal.step, max(ideal.first, ideal.last), denominator)
  }

  extent = try measure(first, last, step)
  wholes = if denominator == 1 { WholeSteps.of(first, step, extent.size) } else { none }
  var steps = Steps { start: first, step, denominator, extent, wholes }
  if not extent.lands { steps.extent.size = steps.size_short_of(last, end) }
  steps
}

// Each item comes straight from the start, so no error builds up.
pub inline fn Steps.item(self, index: Int) -> F64 {
  proved require 0 <= index < @extent.size
  claim if follows_ieee() { is_nearest(result, @exact_item(index)) }

  if @wholes is some(wholes) { wholes.item(index) } else { @wide_item(index) }
}

fn Steps.wide_item(self, index: Int) -> F64 {
  claim if follows_ieee() { is_nearest(result, @exact_item(index)) }

  distance = Term { digits: @step.digits * index, exponent: @step.exponent }
  if @denominator == 1 { return nearest.of_sum(@start, distance) }
  nearest.of_quotient(@start, distance, @denominator)
}

// The size without the items that miss the end but read as it, since a caller would take them for
// the end itself. `last` is the end's exact value, times the denominator.
fn Steps.size_short_of(self, last: Term, end: Reading) -> Int {
  spec count = whole_steps(last.value() - @start.value(), @step.value())
  proved require @step.value() != 0, @extent.size == max(count + 1, 0)
  proved require passes_for(quotient(last.value(), @denominator), end.value())
  claim 0 <= result <= @extent.size
  claim every i in 0..=count {
    if follows_ieee() { (i < result) == not passes_for(@exact_item(i), end.value()) }
  }

  size = @first_at(end)
  prove every i in 0..=count {
    if follows_ieee() { (i < size) == not passes_for(@exact_item(i), end.value()) }
  } by {
    // The items only move toward the end, so once one reads as the end, all the later ones do.
    (earlier, later) = if i < size { (i, size - 1) } else { (size, i) }
    meaning.steps_are_in_order(last.value() - @start.value(), @step.value(), earlier, later)
    meaning.quotient_passes_between(
      @numerator(earlier),
      @numerator(later),
      last.value(),
      @denominator,
      end.value(),
    )
  }

  size
}

// Searches for the first item that reads as the end. Returns the size if the last one doesn't.
inline fn Steps.first_at(self, end: Reading) -> Int {
  claim 0 <= result <= @extent.size
  claim if follows_ieee() {
    result == 0 or not passes_for(@exact_item(result - 1), end.value())
  }

  claim if follows_ieee() {
    result == @extent.size or passes_for(@exact_item(result), end.value())
  }

  if @extent.size == 0 or not @is_at(@extent.size - 1, end) { return @extent.size }
  var low = 0, high = @extent.size - 1
  while low < high {
    invariant 0 <= low <= high < @extent.size

    // The item before `low` doesn't read as the end.
    invariant if follows_ieee() {
      low == 0 or not passes_for(@exact_item(low - 1), end.value())
    }

    // The one at `high` does.
    invariant if follows_ieee() { passes_for(@exact_item(high), end.value()) }

    middle = low + (high - low) / 2
    if @is_at(middle, end) { high = middle } else { low = middle + 1 }
  }

  high
}

fn Steps.is_at(self, index: Int, end: Reading) -> Bool {
  proved require 0 <= index < @extent.size
  claim if follows_ieee() { result == passes_for(@exact_item(index), end.value()) }

  item = @item(index)
  proof if follows_ieee() {
    meaning.passes_by_double(item, @exact_item(index), end.value())
  }

  seen = readings.of(item)
  proof if seen is some(found) { readings.value_has_one_reading(found, end) }
  seen == end
}

// Takes the trailing zeros off x's digits. Zero fits any exponent, and gets the one that's given.
fn shortened(x: Reading, exponent_of_zero: powers.Power) -> Short {
  claim (result.digits == 0) == (x.digits == 0)
  claim result.value() == x.value()

  if x.digits == 0 { return Term { digits: 0, exponent: exponent_of_zero } }
  var digits = x.digits, exponent = x.exponent
  for zeros in [8, 4, 2, 1] {
    if digits % powers.whole[zeros] == 0 {
      proof meaning.ten_scales(exponent, exponent + zeros)

      digits /= powers.whole[zeros]
      exponent += zeros
    }
  }

  Term { digits, exponent }
}

// Whether this is the extent of the steps across a span, or none if an Int can't count them.
spec fn is_extent(found: Extent?, span: Int, step: Int) -> Bool {
  require step != 0

  steps = whole_steps(span, step)
  extent = found else return steps >= Int.max_value()
  extent.size == max(steps + 1, 0) and extent.lands == (steps >= 0 and steps * step == span)
}

// A series whose numbers are counts below this can be measured in an i128.
const narrow_limit: i128 = 1 << 125

fn measure(start: Term, end: Term, step: Term) -> Extent? {
  require step.digits != 0
  claim is_extent(result, end.value() - start.value(), step.value())

  place = min(min(start.exponent, end.exponent), step.exponent)
  if start.count_below(narrow_limit, place) is some(first)
      and end.count_below(narrow_limit, place) is some(last)
      and step.count_below(narrow_limit, place) is some(stride) {
    span = last - first
    count = span.floor_div(stride)
    proof meaning.steps_scale(span, stride, count, ten(place))
    if count < 0 { return Extent { size: 0, lands: false } }
    return Extent { size: try Int.of(count + 1), lands: count * stride == span }
  }

  wide_measure(start, end, step)
}

fn wide_measure(start: Term, end: Term, step: Term) -> Extent? {
  require step.digits != 0
  claim is_extent(result, end.value() - start.value(), step.value())

  spec steps = whole_steps(end.value() - start.value(), step.value())
  place = min(min(start.exponent, end.exponent), step.exponent)
  span = end.count_of(place).sub(start.count_of(place))
  stride = step.count_of(place)
  division = span.div_rem_floor(stride) else never
  proof meaning.steps_scale(span.value(), stride.value(), division.quotient.value(), ten(place))
  prove steps == division.quotient.value()
  prove (division.quotient.sign() < 0) == (steps < 0)
  if division.quotient.sign() < 0 { return Extent { size: 0, lands: false } }
  Extent { size: try division.quotient.add_int(1).to_int(), lands: division.remainder.is_zero() }
}

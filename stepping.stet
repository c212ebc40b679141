// The exact side of a stepped series: how many steps there are, and where each one falls.

import ./fractions
import ./meaning {
  follows_ieee, is_nearest, largest, passes_for, quotient, size_of, snapped, ten, whole_steps,
}
import ./nearest { Divisor }
import ./powers
import ./readings { Reading }
import ./shortcut { WholeSteps }
import ./terms { Short, Term }

// `lands` is true if the last of the `size` items is exactly the end.
pub data Extent { size: Int, lands: Bool } where size >= 0

// The items (start + i * step) / denominator, for each i in 0..size. The denominator is 1 unless
// the step is a fraction.
pub type Steps {
  pub readonly start: Term,
  pub readonly step: Short,
  pub readonly denominator: Divisor,
  pub readonly extent: Extent,
  wholes: WholeSteps?,
}
  claim if @wholes is some(wholes) {
    @denominator == 1 and wholes.is_from(@start, @step) and wholes.size >= @extent.size
  }

pub spec fn Steps.numerator(self, index: Int) -> Int { @start.value() + index * @step.value() }

pub spec fn Steps.decimal(self, index: Int) -> Int { quotient(@numerator(index), @denominator) }

// Returns none if there would be more items than an Int can count.
pub fn Steps.of(start: Reading, end: Reading, step: Reading) -> Steps? {
  require step.digits != 0
  proved require size_of(end.value()) <= largest()
  spec count = whole_steps(end.value() - start.value(), step.value())
  claim (result is none) == (count >= Int.max_value())
  claim if result is some(steps) {
    steps.denominator == 1
      and steps.start.value() == start.value()
      and steps.step.value() == step.value()
      and steps.extent.lands == (count >= 0 and steps.decimal(count) == end.value())
      and steps.extent.size <= max(count + 1, 0)
      and (not steps.extent.lands or steps.extent.size == count + 1)
  }

  claim if follows_ieee() and result is some(steps) and not steps.extent.lands {
    every i in 0..=count {
      (i < steps.extent.size) == not passes_for(steps.decimal(i), end.value())
    }
  }

  // Short digits keep ordinary series within the quickest arithmetic.
  stride = shortened(step, 0)
  first = shortened(start, stride.exponent)
  last = shortened(end, stride.exponent)
  extent = try measure(first, last, stride)
  wholes = WholeSteps.of(first, stride, extent.size)
  var steps = Steps { start: first, step: stride, denominator: 1, extent, wholes }
  proof meaning.decimal_passes_for_itself(end.digits, end.exponent)
  if not extent.lands { steps.extent.size = steps.size_short_of(last, end) }
  steps
}

// The same, for a step that's a fraction.
pub fn Steps.by_fraction(start: Reading, end: Reading, step: fractions.Step) -> Steps? {
  proved require passes_for(start.value(), start.value()), passes_for(end.value(), end.value())
  spec from = snapped(start.value(), step.denominator)
  spec to = snapped(end.value(), step.denominator)
  spec count = whole_steps(to - from, step.value())
  claim (result is none) == (count >= Int.max_value())
  claim if result is some(steps) {
    steps.denominator == step.denominator
      and steps.start.value() == from
      and steps.step.value() == step.value()
      and steps.extent.lands == (count >= 0 and steps.numerator(count) == to)
      and steps.extent.size <= max(count + 1, 0)
      and (not steps.extent.lands or steps.extent.size == count + 1)
  }

  claim if result is some(steps) {
    every i in 0..steps.extent.size { size_of(steps.decimal(i)) <= largest() }
  }

  claim if follows_ieee() and result is some(steps) and not steps.extent.lands {
    every i in 0..=count {
      (i < steps.extent.size) == not passes_for(steps.decimal(i), end.value())
    }
  }

  denominator = step.denominator
  stride = Term { digits: step.numerator, exponent: 0 }
  first = fractions.snapped(start, denominator)
  last = fractions.snapped(end, denominator)
  proof {
    meaning.snapped_is_on(start.value(), denominator)
    meaning.snapped_is_on(end.value(), denominator)
  }

  prove every i in 0..=count {
    size_of(quotient(from + i * step.value(), denominator)) <= largest()
  } by {
    // Each step is between the two ends, which are both in range.
    meaning.steps_are_in_order(to - from, step.value(), i, i)
    meaning.quotient_grows(min(from, to), from + i * step.value(), denominator)
    meaning.quotient_grows(from + i * step.value(), max(from, to), denominator)
  }

  extent = try wide_measure(first, last, stride)
  var steps = Steps { start: first, step: stride, denominator, extent, wholes: none }
  if not extent.lands { steps.extent.size = steps.size_short_of(last, end) }
  steps
}

// Each item comes straight from the start, so no error builds up.
pub inline fn Steps.item(self, index: Int) -> F64 {
  proved require 0 <= index < @extent.size
  claim if follows_ieee() { is_nearest(result, @decimal(index)) }

  if @wholes is some(wholes) { wholes.item(index) } else { @wide_item(index) }
}

fn Steps.wide_item(self, index: Int) -> F64 {
  claim if follows_ieee() { is_nearest(result, @decimal(index)) }

  distance = Term { digits: @step.digits * index, exponent: @step.exponent }
  if @denominator == 1 { return nearest.of_sum(@start, distance) }
  nearest.of_quotient(@start, distance, @denominator)
}

// The size without the items that miss the end but read as it, since a caller would take them for
// the end itself. `last` is the end's exact value, times the denominator.
fn Steps.size_short_of(self, last: Term, end: Reading) -> Int {
  spec count = whole_steps(last.value() - @start.value(), @step.value())
  proved require @step.value() != 0, @extent.size == max(count + 1, 0)
  proved require passes_for(quotient(last.value(), @denominator), end.value())
  claim 0 <= result <= @extent.size
  claim every i in 0..=count {
    if follows_ieee() { (i < result) == not passes_for(@decimal(i), end.value()) }
  }

  size = @first_at(end)
  prove every i in 0..=count {
    if follows_ieee() { (i < size) == not passes_for(@decimal(i), end.value()) }
  } by {
    // The items only move toward the end, so once one reads as the end, all the later ones do.
    (earlier, later) = if i < size { (i, size - 1) } else { (size, i) }
    meaning.steps_are_in_order(last.value() - @start.value(), @step.value(), earlier, later)
    meaning.quotient_passes_between(
      @numerator(earlier),
      @numerator(later),
      last.value(),
      @denominator,
      end.value(),
    )
  }

  size
}

// Searches for the first item that reads as the end. Returns the size if the last one doesn't.
inline fn Steps.first_at(self, end: Reading) -> Int {
  claim 0 <= result <= @extent.size
  claim if follows_ieee() {
    result == 0 or not passes_for(@decimal(result - 1), end.value())
  }

  claim if follows_ieee() {
    result == @extent.size or passes_for(@decimal(result), end.value())
  }

  if @extent.size == 0 or not @is_at(@extent.size - 1, end) { return @extent.size }
  var low = 0, high = @extent.size - 1
  while low < high {
    invariant 0 <= low <= high < @extent.size

    // The item before `low` doesn't read as the end, and the one at `high` does.
    invariant if follows_ieee() { low == 0 or not passes_for(@decimal(low - 1), end.value()) }
    invariant if follows_ieee() { passes_for(@decimal(high), end.value()) }

    middle = low + (high - low) / 2
    if @is_at(middle, end) { high = middle } else { low = middle + 1 }
  }

  high
}

fn Steps.is_at(self, index: Int, end: Reading) -> Bool {
  proved require 0 <= index < @extent.size
  claim if follows_ieee() { result == passes_for(@decimal(index), end.value()) }

  item = @item(index)
  proof if follows_ieee() { meaning.passes_by_double(item, @decimal(index), end.value()) }
  seen = readings.of(item)
  proof if seen is some(found) { readings.value_has_one_reading(found, end) }
  seen == end
}

// Takes the trailing zeros off x's digits. Zero fits any exponent, and gets the one that's given.
fn shortened(x: Reading, exponent_of_zero: powers.Power) -> Short {
  claim (result.digits == 0) == (x.digits == 0)
  claim result.value() == x.value()

  if x.digits == 0 { return Term { digits: 0, exponent: exponent_of_zero } }
  var digits = x.digits, exponent = x.exponent
  for zeros in [8, 4, 2, 1] {
    if digits % powers.whole[zeros] == 0 {
      proof meaning.ten_scales(exponent, exponent + zeros)

      digits /= powers.whole[zeros]
      exponent += zeros
    }
  }

  Term { digits, exponent }
}

// Whether this is the extent of the steps across a span, or none if an Int can't count them.
spec fn is_extent(found: Extent?, span: Int, step: Int) -> Bool {
  require step != 0

  steps = whole_steps(span, step)
  extent = found else return steps >= Int.max_value()
  extent.size == max(steps + 1, 0) and extent.lands == (steps >= 0 and steps * step == span)
}

// A series whose numbers are counts below this can be measured in an i128.
const narrow_limit: i128 = 1 << 125

fn measure(start: Term, end: Term, step: Term) -> Extent? {
  require step.digits != 0
  claim is_extent(result, end.value() - start.value(), step.value())

  place = min(min(start.exponent, end.exponent), step.exponent)
  if start.count_below(narrow_limit, place) is some(first)
      and end.count_below(narrow_limit, place) is some(last)
      and step.count_below(narrow_limit, place) is some(stride) {
    span = last - first
    count = span.floor_div(stride)
    proof meaning.steps_scale(span, stride, count, ten(place))
    if count < 0 { return Extent { size: 0, lands: false } }
    return Extent { size: try Int.of(count + 1), lands: count * stride == span }
  }

  wide_measure(start, end, step)
}

fn wide_measure(start: Term, end: Term, step: Term) -> Extent? {
  require step.digits != 0
  claim is_extent(result, end.value() - start.value(), step.value())

  spec steps = whole_steps(end.value() - start.value(), step.value())
  place = min(min(start.exponent, end.exponent), step.exponent)
  span = end.count_of(place).sub(start.count_of(place))
  stride = step.count_of(place)
  division = span.div_rem_floor(stride) else never
  proof meaning.steps_scale(span.value(), stride.value(), division.quotient.value(), ten(place))
  prove steps == division.quotient.value()
  prove (division.quotient.sign() < 0) == (steps < 0)
  if division.quotient.sign() < 0 { return Extent { size: 0, lands: false } }
  Extent { size: try division.quotient.add_int(1).to_int(), lands: division.remainder.is_zero() }
}

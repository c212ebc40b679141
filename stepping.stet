// The exact side of a stepped series: how many steps there are, and where each one falls.

import ./nearest { Term }
import ./powers
import ./readings { Reading }
import ./shortcut { WholeSteps }

// `lands` is true if the last of the `size` items is exactly the end.
pub data Extent { size: Int, lands: Bool } where size >= 0

// The items start + i * step, for each i in 0..size.
pub data Steps { start: Term, step: Term, extent: Extent, wholes: WholeSteps? }

// Returns none if there would be more items than an Int can count.
pub fn Steps.of(start: Reading, end: Reading, step: Reading) -> Steps? {
  require step.digits != 0

  // Short digits keep ordinary series within the quickest arithmetic.
  stride = shortened(step, 0)
  first = shortened(start, stride.exponent)
  last = shortened(end, stride.exponent)
  extent = try measure(first, last, stride)
  wholes = WholeSteps.of(first, stride, extent.size)
  var steps = Steps { start: first, step: stride, extent, wholes }
  if not steps.extent.lands { steps.stop_short_of(nearest.of(last)) }
  steps
}

// Each item comes straight from the start, so no error builds up.
pub inline fn Steps.item(self, index: Int) -> F64 {
  if @wholes is some(wholes) { wholes.item(index) } else { @wide_item(index) }
}

fn Steps.wide_item(self, index: Int) -> F64 {
  nearest.of_sum(@start, Term { digits: @step.digits * index, exponent: @step.exponent })
}

// Leaves out the items that miss the end by less than a double can show, since a caller would take
// them for the end itself.
fn Steps.stop_short_of(edit self, end: F64) {
  if @extent.size == 0 or @item(@extent.size - 1) != end { return }

  // The items only move toward the end, so search for the first that's equal to it.
  var low = 0, high = @extent.size - 1
  while low < high {
    middle = low + (high - low) / 2
    if @item(middle) == end { high = middle } else { low = middle + 1 }
  }

  @extent.size = high
}

// Takes the trailing zeros off x's digits. Zero fits any exponent, and gets the one that's given.
fn shortened(x: Reading, exponent_of_zero: powers.Power) -> Term {
  if x.digits == 0 { return Term { digits: 0, exponent: exponent_of_zero } }
  var digits = x.digits, exponent = x.exponent
  for zeros in [8, 4, 2, 1] {
    if digits % powers.whole[zeros] == 0 {
      digits /= powers.whole[zeros]
      exponent += zeros
    }
  }

  Term { digits, exponent }
}

fn measure(start: Term, end: Term, step: Term) -> Extent? {
  place = min(min(start.exponent, end.exponent), step.exponent)

  // Fifteen digits and up to 22 zeros fit in an i128.
  if max(max(start.exponent, end.exponent), step.exponent) - place <= 22 {
    span = narrow_count(end, place) - narrow_count(start, place)
    stride = narrow_count(step, place)
    count = span.floor_div(stride)
    if count < 0 { return Extent { size: 0, lands: false } }
    return Extent { size: try Int.of(count + 1), lands: count * stride == span }
  }

  span = end.count_of(place).sub(start.count_of(place))
  division = span.div_rem_floor(step.count_of(place)) else panic("the step isn't zero")
  if division.quotient.negative { return Extent { size: 0, lands: false } }
  Extent { size: try division.quotient.add_int(1).to_int(), lands: division.remainder.is_zero() }
}

fn narrow_count(x: Term, place: Int) -> i128 { x.digits * powers.wide[x.exponent - place] }

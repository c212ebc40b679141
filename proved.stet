// The promises in SPEC.md, NOTES.md and README.md that go beyond one call's own claims, proved of
// the functions that a user calls. They're grouped by subject: readings, rounding and remainders,
// fractions, totals, series, and last a check of the claims' own terms.
//
// This file has no "pub module" line, so the package's users can't import it.

// This covers every call of the package. In as_typed.stet, it would make `stet add` report guards.
must terminate

import ./as_typed {
  Fraction, Problem, Series, fraction_refusal, is_multiple, is_multiple_of_fraction, reading,
  remainder, remainder_by_fraction, round, round_to_fraction, round_to_multiple, series,
  series_by_fraction, sum,
}
import ./meaning {
  ExactSeries, follows_ieee, is_nearest, is_on, quotient, rounded, size_of, snapped, stored,
  taken_as, ten, typed, typed_sum,
}
import ./readings

// ## Readings

// Any decimal of up to fifteen digits is read as it was typed.
pub proof fn a_typed_number_is_read_as_typed(x: F64, digits: Int, exponent: Int) {
  require size_of(digits) < 1_000_000_000_000_000, exponent >= -323
  require x.is_finite(), is_nearest(x, digits * ten(exponent))
  claim reading(x).value() == digits * ten(exponent)

  meaning.nearest_reads_back(x, digits, exponent)
}

spec fn read_alike(x: F64, y: F64) -> Bool {
  x.is_finite() and y.is_finite() and typed(x) == typed(y)
}

// Wherever a law says `read_alike`, it means just those values for which `reading` returns the
// same.
pub proof fn same_readings_read_alike(x: F64, y: F64) {
  claim if reading(x) returns a and reading(y) returns b { (a == b) == read_alike(x, y) }

  if reading(x) returns a and reading(y) returns b { readings.value_has_one_reading(a, b) }
}

// ## Rounding, multiples and remainders

// A remainder never has the opposite sign to its divisor, and no answer is a negative zero.
pub proof fn answers_have_the_right_sign(x: F64, step: F64, places: Int, mode: Round) {
  require follows_ieee()
  claim if remainder(x, step) returns left {
    if typed(step) > 0 { left.value >= 0.0 } else { left.value <= 0.0 }
  }

  claim if remainder(x, step) returns found { not identical(found.value, -0.0) }
  claim if round(x, places, mode) returns found { not identical(found.value, -0.0) }
  claim if round_to_multiple(x, step, mode) returns found { not identical(found.value, -0.0) }
}

// Rounding an already rounded value to the same places changes nothing, even in another mode.
pub proof fn rounding_again_changes_nothing(x: F64, places: Int, mode: Round, again: Round) {
  require follows_ieee(), round(x, places, mode) succeeds

  spec once = round(x, places, mode).value
  claim identical(round(once, places, again).value, once)

  decimal = rounded(typed(x), ten(-places), mode)
  meaning.rounding_reads_back(x, -places, mode, once)
  meaning.multiple_stays(meaning.rounded_count(typed(x), ten(-places), mode), ten(-places), again)
  meaning.nearest_is_unique(round(once, places, again).value, decimal, once, decimal)
}

// Values with the same reading round alike.
pub proof fn same_reading_same_rounding(x: F64, y: F64, places: Int, mode: Round) {
  require follows_ieee(), read_alike(x, y)
  claim if round(x, places, mode) returns a { identical(round(y, places, mode).value, a.value) }
  claim if round(x, places, mode) fails :too_large { round(y, places, mode) fails :too_large }

  decimal = rounded(typed(x), ten(-places), mode)
  if round(x, places, mode) returns a and round(y, places, mode) returns b {
    meaning.nearest_is_unique(a.value, decimal, b.value, decimal)
  }
}

// Values and steps with the same readings have the same multiples.
pub proof fn same_reading_same_multiple(x: F64, y: F64, x_step: F64, y_step: F64, mode: Round) {
  require follows_ieee(), read_alike(x, y), read_alike(x_step, y_step)
  claim if round_to_multiple(x, x_step, mode) returns a {
    identical(round_to_multiple(y, y_step, mode).value, a.value)
  }

  claim if round_to_multiple(x, x_step, mode) fails a {
    round_to_multiple(y, y_step, mode) fails b and a == b
  }

  if round_to_multiple(x, x_step, mode) returns a and round_to_multiple(y, y_step, mode) returns b {
    decimal = rounded(typed(x), size_of(typed(x_step)), mode)
    meaning.nearest_is_unique(a.value, decimal, b.value, decimal)
  }
}

// Values and divisors with the same readings leave the same remainder.
pub proof fn same_reading_same_remainder(x: F64, y: F64, x_step: F64, y_step: F64) {
  require follows_ieee(), read_alike(x, y), read_alike(x_step, y_step)
  claim if remainder(x, x_step) returns a { identical(remainder(y, y_step).value, a.value) }
  claim if is_multiple(x, x_step) returns a { is_multiple(y, y_step).value == a.value }

  if remainder(x, x_step) returns a and remainder(y, y_step) returns b {
    decimal = meaning.left_over(typed(x), typed(x_step))
    meaning.nearest_is_unique(a.value, decimal, b.value, decimal)
  }
}

// ## Rounding and remainders with a fraction

// A number is a multiple of a fraction exactly when it's on one, however large the count. Every
// mode then returns the nearest that it's on, and of two equally near, the one further from zero.
pub proof fn a_number_is_the_multiple_it_is_on(x: F64, step: Fraction, count: Int, mode: Round) {
  require fraction_refusal(x, step) is none

  spec (number, multiple) = (typed(x) * step.denominator, count * step.unit())
  spec taken = taken_as(typed(x), step.unit(), step.denominator)
  claim if is_on(typed(x), multiple, step.denominator) {
    is_multiple_of_fraction(x, step).value and meaning.is_preferred(taken, multiple, number)
  }

  claim if is_multiple_of_fraction(x, step).value {
    meaning.left_over(taken, step.unit()) == 0
      and is_on(typed(x), taken, step.denominator)
      and is_nearest(round_to_fraction(x, step, mode).value, quotient(taken, step.denominator))
  }

  meaning.reading_passes_for_itself(x, typed(x))
  meaning.multiple_on_is_nearest(typed(x), step.unit(), step.denominator, count)
  meaning.multiple_on_is_on(typed(x), step.unit(), step.denominator)
  unfold meaning.rounded_to_fraction(typed(x), step.unit(), step.denominator, mode)
}

// No rounding to a fraction changes how a multiple of it reads, and it leaves no remainder.
pub proof fn a_multiple_of_a_fraction_stays(x: F64, step: Fraction, mode: Round) {
  require is_multiple_of_fraction(x, step) returns found and found.value
  claim read_alike(round_to_fraction(x, step, mode).value, x)
  claim identical(remainder_by_fraction(x, step).value, 0.0)

  meaning.multiple_on_is_on(typed(x), step.unit(), step.denominator)
  if round_to_fraction(x, step, mode) returns kept {
    meaning.passes_by_double(kept.value, step.rounded(x, mode), typed(x))
  }

  zero = quotient(0, step.denominator)
  meaning.nearest_is_unique(remainder_by_fraction(x, step).value, zero, 0.0, zero)
}

// Whatever is rounded to a fraction comes back as a multiple of it, so the law above applies to it.
pub proof fn rounding_to_a_fraction_gives_a_multiple(x: F64, step: Fraction, mode: Round) {
  require round_to_fraction(x, step, mode) succeeds

  spec once = round_to_fraction(x, step, mode).value
  claim is_multiple_of_fraction(once, step).value

  multiple = meaning.rounded_to_fraction(typed(x), step.unit(), step.denominator, mode)
  meaning.fraction_rounds_to_multiple(typed(x), step.unit(), step.denominator, mode)
  meaning.passes_by_double(once, step.rounded(x, mode), typed(once))
  a_number_is_the_multiple_it_is_on(
    once,
    step,
    meaning.rounded_count(multiple, step.unit(), :floor),
    mode,
  )
}

// A timesheet's floor never shows more time than was worked, or its ceiling less.
pub proof fn floors_and_ceilings_keep_their_sides(x: F64, step: Fraction) {
  require fraction_refusal(x, step) is none

  spec below = as_typed.floor_to_fraction(x, step).value
  spec above = as_typed.ceiling_to_fraction(x, step).value
  claim typed(below) <= typed(x) <= typed(above)

  meaning.fraction_rounds_to_side(x, step.unit(), step.denominator, :floor, below)
  meaning.fraction_rounds_to_side(x, step.unit(), step.denominator, :ceiling, above)
}

// A time that's on a whole minute, divided by a number of minutes, leaves a time that's on a whole
// minute. The same goes for any other denominator.
pub proof fn a_remainder_keeps_its_unit(x: F64, divisor: Fraction) {
  require fraction_refusal(x, divisor) is none

  spec unit = Fraction { ..divisor, numerator: 1 }
  spec left = remainder_by_fraction(x, divisor).value
  claim if is_multiple_of_fraction(x, unit).value { is_multiple_of_fraction(left, unit).value }

  if is_multiple_of_fraction(x, unit).value {
    taken = meaning.dividend(typed(x), divisor.unit(), divisor.denominator)
    exact = meaning.left_over(taken, divisor.value())
    meaning.remainder_is_whole(typed(x), divisor.numerator, divisor.denominator)
    meaning.passes_by_double(left, divisor.left_over(x), typed(left))
    a_number_is_the_multiple_it_is_on(
      left,
      unit,
      meaning.rounded_count(exact, ten(0), :floor),
      :floor,
    )
  }
}

// Values with the same reading get the same answers with a fraction.
pub proof fn same_reading_same_fraction_answers(x: F64, y: F64, step: Fraction, mode: Round) {
  require read_alike(x, y), fraction_refusal(x, step) is none
  claim identical(round_to_fraction(x, step, mode).value, round_to_fraction(y, step, mode).value)
  claim identical(remainder_by_fraction(x, step).value, remainder_by_fraction(y, step).value)
  claim is_multiple_of_fraction(x, step).value == is_multiple_of_fraction(y, step).value

  if round_to_fraction(x, step, mode) returns a and round_to_fraction(y, step, mode) returns b {
    meaning.nearest_is_unique(a.value, step.rounded(x, mode), b.value, step.rounded(x, mode))
  }

  if remainder_by_fraction(x, step) returns a and remainder_by_fraction(y, step) returns b {
    meaning.nearest_is_unique(a.value, step.left_over(x), b.value, step.left_over(x))
  }
}

// ## Totals

// A column of prices that balances on paper totals exactly 0. On paper, each price is a pair of up
// to fifteen digits and an exponent.
pub proof fn a_balanced_column_totals_zero(prices: [F64], on_paper: [(Int, Int)]) {
  require follows_ieee(), prices.size == on_paper.size
  require every price in on_paper { size_of(price.0) < 1_000_000_000_000_000 and price.1 >= -323 }
  require every i, x in prices { x.is_finite() and is_nearest(x, paper_value(on_paper[i])) }
  require on_paper.sum(price => paper_value(price)) == 0
  claim sum(prices) returns total and identical(total.value, 0.0)

  prove every i in 0..prices.size { typed(prices[i]) == paper_value(on_paper[i]) } by {
    meaning.nearest_reads_back(prices[i], on_paper[i].0, on_paper[i].1)
  }
}

spec fn paper_value(price: (Int, Int)) -> Int { price.0 * ten(price.1) }

// Sorting a column, or putting it in any other order, never changes its total.
pub proof fn any_order_same_total(xs: [F64], ys: [F64]) {
  require follows_ieee(), is_permutation(xs, ys)
  claim if sum(xs) returns a { identical(sum(ys).value, a.value) }
  claim if sum(xs) fails a { sum(ys) fails b and a == b }

  if sum(xs) returns a and sum(ys) returns b {
    meaning.nearest_is_unique(a.value, typed_sum(xs), b.value, typed_sum(xs))
  }
}

// Columns whose numbers have the same readings have the same total.
pub proof fn same_reading_same_total(xs: [F64], ys: [F64]) {
  require follows_ieee(), xs.size == ys.size, every i, x in xs { read_alike(x, ys[i]) }
  claim if sum(xs) returns a { identical(sum(ys).value, a.value) }
  claim if sum(xs) fails a { sum(ys) fails b and a == b }

  prove typed_sum(xs) == typed_sum(ys)

  if sum(xs) returns a and sum(ys) returns b {
    meaning.nearest_is_unique(a.value, typed_sum(xs), b.value, typed_sum(xs))
  }
}

// ## Series

// Each law of a series is stated once, for a step of either kind.
pub type Step = double(F64) | fraction(Fraction)

// The step's exact value, and what it takes a start or an end to be. With a fraction, both are
// multiplied by the denominator.
spec fn Step.value(self) -> Int {
  match self {
    :double(step) => typed(step)
    :fraction(step) => step.value()
  }
}

spec fn Step.endpoint(self, x: F64) -> Int {
  match self {
    :double(_) => typed(x)
    :fraction(step) => snapped(typed(x), step.denominator)
  }
}

spec fn Step.ideal(self, start: F64, end: F64) -> ExactSeries {
  ExactSeries {
    first: @endpoint(start),
    last: @endpoint(end),
    step: @value(),
    denominator: if self is :fraction(step) { step.denominator } else { 1 },
    seen_end: typed(end),
  }
}

spec fn Step.refusal(self, start: F64) -> Problem? {
  match self {
    :double(step) => as_typed.refusal(start, step)
    :fraction(step) => fraction_refusal(start, step)
  }
}

spec fn Step.is_like(self, other: Step) -> Bool {
  match (self, other) {
    (:double(x), :double(y)) => read_alike(x, y)
    (:fraction(a), :fraction(b)) => a == b
    else => false
  }
}

// Makes the call that a user would make for this kind of step.
fn series_by(start: F64, end: F64, step: Step) -> Series fails Problem {
  spec ideal = step.ideal(start, end)
  claim if as_typed.series_refusal(step.refusal(start), end, ideal) is some(reason) {
    fails problem and problem == reason
  } else {
    succeeds and ideal.step != 0 and ideal.denominator > 0 and result.follows(ideal)
  }

  match step {
    :double(double) => series(start, end, double).value
    :fraction(fraction) => series_by_fraction(start, end, fraction).value
  }
}

// A series says that it includes its end exactly when some count of the exact steps lands on it.
pub proof fn a_series_includes_its_end_when_steps_land(
  start: F64,
  end: F64,
  step: Step,
  count: Int,
) {
  require series_by(start, end, step) succeeds

  spec found = series_by(start, end, step)
  spec span = step.endpoint(end) - step.endpoint(start)
  claim if count >= 0 and count * step.value() == span { found.includes_end() }
  claim if found.includes_end() {
    found.size() > 0 and (found.size() - 1) * step.value() == span
  }

  if count * step.value() == span { meaning.steps_scale(span, step.value(), count, 1) }
}

// If it says so, its last item reads as the end. If it doesn't, no item does.
pub proof fn a_series_shows_its_end_only_if_included(start: F64, end: F64, step: Step, index: Int) {
  require follows_ieee(), series_by(start, end, step) succeeds

  spec found = series_by(start, end, step)
  spec is_end = found.includes_end() and index == found.size() - 1
  claim if is_end {
    found.get(index) is some(last) and read_alike(last.value, end)
  }

  claim if not found.includes_end() and found.get(index) is some(item) {
    not read_alike(item.value, end)
  }

  // A double doesn't snap the end, so that item is also the nearest double to the end's reading.
  claim if is_end and step is :double(_) {
    found.get(index) is some(last) and is_nearest(last.value, typed(end))
  }

  meaning.reading_passes_for_itself(end, typed(end))
  if step is :fraction(fraction) { meaning.snapped_is_on(typed(end), fraction.denominator) }
  if found.get(index) is some(item) {
    prove found.exact_item(index) == step.ideal(start, end).item(index)
    meaning.passes_by_double(item.value, found.exact_item(index), typed(end))
  }
}

// However many steps are left out, a series begins with its start, unless the step leads away from
// the end as that reads.
pub proof fn a_series_keeps_its_start(start: F64, end: F64, step: Step) {
  require follows_ieee(), series_by(start, end, step) succeeds

  spec found = series_by(start, end, step)
  spec leads_away = if step.value() > 0 {
    typed(end) < typed(start)
  } else {
    typed(end) > typed(start)
  }

  claim (found.size() == 0) == leads_away
  claim if found.get(0) is some(first) { read_alike(first.value, start) }

  ideal = step.ideal(start, end)
  meaning.reading_passes_for_itself(start, typed(start))
  meaning.reading_passes_for_itself(start, typed(end))
  if step is :fraction(fraction) {
    meaning.snapped_is_on(typed(start), fraction.denominator)
    meaning.snapping_keeps_order(start, end, fraction.denominator)
    meaning.snapping_keeps_order(end, start, fraction.denominator)
  }

  prove (ideal.count() < 0) == leads_away
  prove meaning.passes_for(ideal.item(0), typed(end)) == (ideal.first == ideal.last)
  a_series_includes_its_end_when_steps_land(start, end, step, 0)
  if found.get(0) is some(first) {
    meaning.passes_by_double(first.value, found.exact_item(0), typed(start))
  }
}

// Series whose numbers have the same readings have the same size, end and items.
pub proof fn same_reading_same_series(x: (F64, F64, Step), y: (F64, F64, Step), index: Int) {
  require follows_ieee(), read_alike(x.0, y.0), read_alike(x.1, y.1), x.2.is_like(y.2)
  claim if series_by(x.0, x.1, x.2) fails a { series_by(y.0, y.1, y.2) fails b and a == b }
  claim if series_by(x.0, x.1, x.2) returns a and series_by(y.0, y.1, y.2) returns b {
    a.size() == b.size()
      and a.includes_end() == b.includes_end()
      and identical(a.get(index)?.value, b.get(index)?.value)
  }

  ideal = x.2.ideal(x.0, x.1)
  prove y.2.ideal(y.0, y.1) == ideal
  if series_by(x.0, x.1, x.2) returns a and series_by(y.0, y.1, y.2) returns b {
    meaning.series_has_one_size(ideal, a.size(), b.size())
    if a.get(index) is some(item) and b.get(index) is some(other) {
      meaning.nearest_is_unique(item.value, ideal.item(index), other.value, ideal.item(index))
    }
  }
}

// Whatever numbers a series came from, listing it takes no more than 8 MB unless its caller asks
// for more, and any series that fits in that is listed.
pub proof fn numbers_alone_cannot_fill_memory(found: Series) {
  claim if found.values() returns items { items.value.size <= 1 << 20 }
  claim if found.values() fails _ { found.size() > 1 << 20 }
}

// ## The claims' own terms

// The terms mean what they should on numbers that can be checked by hand. If the assumption were
// worded so that it's false, every claim that rests on it would be empty, so it's tried here too.
pub proof fn the_terms_fit_examples() {
  claim stored(0.75) * 100 == 75 * ten(0), stored(1.005) < 1005 * ten(-3)
  claim typed(1.005) == 1005 * ten(-3), typed(-2.0 / 3.0) == -666_666_666_666_667 * ten(-15)
  claim rounded(typed(1.005), ten(-2), :half_up) == 101 * ten(-2)
  claim meaning.left_over(typed(0.3), typed(0.1)) == 0,
    meaning.left_over(-ten(0), 3 * ten(0)) == 2 * ten(0)
  claim is_nearest(0.3, 3 * ten(-1)),
    not is_nearest(0.1 + 0.2, 3 * ten(-1)),
    not is_nearest(-0.0, 0)
  claim is_nearest(1e23, ten(23)), is_nearest(F64.max_value(), meaning.largest())
  claim is_nearest(1.0 / 24.0, quotient(ten(0), 24)),
    not is_nearest(0.0416666666666667, quotient(ten(0), 24)),
    is_nearest(-13.0 / 30.0, quotient(-13 * ten(0), 30))
  claim every n in -20..21 {
    meaning.scales_to_nearest(n, 10.0, 1)
      and meaning.scales_to_nearest(n * 450_359_962_737_049, 1e22, 22)
  }
}

// What plain binary arithmetic gives: the usual formula for each call, worked out in doubles.

import ./powers

pub inline fn round(x: F64, places: Int, mode: Round) -> F64 {
  scale = if -308 <= places <= 308 { powers.float[places.abs()] } else { F64.infinity() }
  if places >= 0 { whole(x * scale, mode) / scale } else { whole(x / scale, mode) * scale }
}

pub inline fn round_to_multiple(x: F64, step: F64, mode: Round) -> F64 {
  whole(x / step.abs(), mode) * step.abs()
}

pub inline fn remainder(x: F64, divisor: F64) -> F64 { x - divisor * (x / divisor).floor() }

pub fn sum(numbers: [F64]) -> F64 {
  var total = 0.0
  for x in numbers { total += x }
  total
}

pub inline fn item(start: F64, step: F64, index: F64) -> F64 { start + index * step }

// Whether binary arithmetic finds this many items in a series, and the same answer to whether the
// last of them is the end.
pub fn has_extent(start: F64, end: F64, step: F64, size: Int, includes_end: Bool) -> Bool {
  require size >= 0

  last = ((end - start) / step).floor()
  if last < 0.0 { return size == 0 }
  last.to_int() == size - 1 and (item(start, step, last) == end) == includes_end
}

inline fn whole(x: F64, mode: Round) -> F64 {
  match mode {
    :down => x.trunc()
    :up => x.abs().ceil().copysign(x)
    :floor => x.floor()
    :ceiling => x.ceil()
    :half_up => x.round()
    :half_down => if (x - x.trunc()).abs() == 0.5 { x.trunc() } else { x.round() }
    :half_even => x.round_half_even()
  }
}

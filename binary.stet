// What plain binary arithmetic gives: the usual formula for each call, worked out in doubles.

import ./powers

pub inline fn round(x: F64, places: Int, mode: Round) -> F64 {
  scale = if -308 <= places <= 308 { powers.float[places.abs()] } else { F64.infinity() }
  if places >= 0 { whole(x * scale, mode) / scale } else { whole(x / scale, mode) * scale }
}

pub inline fn round_to_multiple(x: F64, step: F64, mode: Round) -> F64 {
  whole(x / step.abs(), mode) * step.abs()
}

pub inline fn remainder(x: F64, divisor: F64) -> F64 { x - divisor * (x / divisor).floor() }

inline fn whole(x: F64, mode: Round) -> F64 {
  match mode {
    :down => x.trunc()
    :up => x.abs().ceil().copysign(x)
    :floor => x.floor()
    :ceiling => x.ceil()
    :half_up => x.round()
    :half_down => if (x - x.trunc()).abs() == 0.5 { x.trunc() } else { x.round() }
    :half_even => x.round_half_even()
  }
}

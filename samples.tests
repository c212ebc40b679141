// Random doubles for the tests, which favor the ones that are hard to get right.

import random { Rng }
import ./readings

fn signed(edit rng: Rng, x: F64) -> F64 {
  if rng.chance(0.3) { -x } else { x }
}

pub fn parse(text: Str) -> F64 { text.to_float() else panic("{text} isn't a double") }

// A number as someone might type it, with up to fifteen digits, whose last one is at this place.
pub fn typed(edit rng: Rng, exponent: Int) -> F64 {
  var digits = rng.below(Int(10).pow(1 + rng.below(15)))
  if rng.chance(0.2) { digits += 5 - digits % 10 }
  if rng.chance(0.1) { digits = Int(10).pow(rng.below(15)) - rng.below(2) }
  signed(edit rng, parse("{digits}e{exponent}"))
}

// A finite double that's up to 40 doubles away from x.
pub fn nudged(edit rng: Rng, x: F64) -> F64 {
  bits = i128(x.abs().bits()) + rng.below(81) - 40
  F64.from_bits(u64(bits.clamp(0, F64.max_value().bits()))).copysign(x)
}

// Any finite double.
pub fn double(edit rng: Rng) -> F64 {
  x = match rng.below(10) {
    0 | 1 => signed(edit rng, F64.from_bits(rng.next() % F64.infinity().bits()))
    2 => typed(edit rng, rng.below(618) - 324)
    3 => signed(edit rng, F64.from_bits(rng.next() >> (10 + rng.below(54))))
    4 => signed(edit rng, F64(rng.next() >> (11 + rng.below(53))).ldexp(rng.below(60) - 30))
    5 => signed(edit rng, parse("1.{rng.below(79_769_313_486_232).zero_pad(14)}e308"))
    else => typed(edit rng, rng.below(30) - 20)
  }

  if rng.chance(0.3) { nudged(edit rng, x) } else { x }
}

pub fn mode(edit rng: Rng) -> Round { Round.all[rng.below(Round.all.size)] }

// Most of these fall among x's digits, or just outside them.
pub fn places(edit rng: Rng, x: F64) -> Int {
  if x == 0.0 or rng.chance(0.1) { return rng.below(700) - 350 }
  rng.below(21) - 3 - (x.abs().log10().to_int() else panic("x is finite"))
}

// A double with the same reading as x. It's x itself only if no other turns up.
pub fn twin(edit rng: Rng, x: F64) -> F64 {
  for _ in 0..20 {
    other = nudged(edit rng, x)
    if readings.of(other) == readings.of(x) { return other }
  }

  x
}

// A number and a step that doesn't read as zero. Many of the numbers are a whole count of half
// steps, as worked out in binary.
pub fn number_and_step(edit rng: Rng) -> (F64, F64) {
  loop {
    step = if rng.chance(0.5) { double(edit rng) } else { typed(edit rng, rng.below(8) - 6) }
    x = match rng.below(4) {
      0 => double(edit rng)
      1 => step * (rng.float() - 0.5) * F64(10).powi(rng.below(24) - 3)
      else => step * F64((rng.below(2001) - 1000) >> rng.below(10)) / 2.0
    }

    if x.is_finite() and step.abs() > 5e-324 { return (x, step) }
  }
}

// A list of finite numbers. Many have last digits at about the same place, or are so far apart that
// they only just fit in one Term, and some cancel an earlier one.
pub fn column(edit rng: Rng) -> List<F64> {
  place = if rng.chance(0.7) { rng.below(8) - 6 } else { rng.below(595) - 324 }
  spread = 1 + rng.below(24)
  chance_of_any = [0.0, 0.1, 1.0][rng.below(3)]
  var numbers = List<F64>()
  for index in 0..rng.below(12) {
    x = if index > 0 and rng.chance(0.3) {
      -numbers[rng.below(index)]
    } else if rng.chance(chance_of_any) {
      double(edit rng)
    } else {
      exponent = place + rng.below(spread)
      typed(edit rng, exponent)
    }

    numbers.push(x)
  }

  numbers
}

// A numerator's size, or a denominator.
pub fn whole(edit rng: Rng) -> Int {
  match rng.below(5) {
    0 => [1, 3, 7, 24, 96, 1440, 86_400][rng.below(7)]
    1 => 1 + rng.below(60)
    2 => 999_999_999_999_999 - rng.below(1 << rng.below(50))
    else => 1 + rng.below(Int(10).pow(1 + rng.below(15)) - 1)
  }
}

// A number, a numerator that isn't zero and a denominator. Many of the numbers are at or near a
// whole count of half steps, and many have a last digit that's about the size of a step.
pub fn number_and_fraction(edit rng: Rng) -> (F64, Int, Int) {
  numerator = whole(edit rng) * if rng.chance(0.3) { -1 } else { 1 }
  denominator = whole(edit rng)
  step = F64(numerator) / F64(denominator)
  x = match rng.below(6) {
    0 => double(edit rng)
    1 => step * rng.float() * F64(10).powi(13 + rng.below(4))
    2 => F64(10).pow(step.abs().log10().round() + F64(13 + rng.below(3)))
    else => step * F64(rng.below(1 << rng.below(52))) / 2.0
  }

  near = if rng.chance(0.4) { nudged(edit rng, x) } else { x }
  (signed(edit rng, near), numerator, denominator)
}

// The numbers at which the code changes its method, or has no answer, with both signs.
pub fn extremes() -> List<F64> {
  sizes = [
    0.0,
    5e-324,
    1e-323,
    F64.smallest_normal(),
    1e-8,
    1.0,
    999_999_999_999_999.0,
    1e23,
    F64.max_value(),
    F64.infinity(),
    F64.nan(),
  ]
  sizes.flat_map(size => [size, -size])
}

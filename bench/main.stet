// Times each call on ordinary numbers, and on those that take its slowest paths.

import as_typed
import random { Rng }
import extra/timing

// There are too many for the processor to learn which way each one branches.
fn numbers(make: fn(edit Rng) -> F64) -> timing.Inputs<F64> {
  var rng = random.new(1), made = List<F64>()
  for _ in 0..100_000 { made.push(make(edit rng)) }
  timing.inputs(made)
}

fn columns(make: fn(edit Rng) -> F64) -> timing.Inputs<List<F64>> {
  var rng = random.new(1), made = List<List<F64>>()
  for _ in 0..100 { made.push(List.filled_by(1000, _ => make(edit rng))) }
  timing.inputs(made)
}

fn main() {
  prices = numbers((edit rng) => F64(rng.below(2_000_000) - 1_000_000) / 1000.0)
  computed = numbers((edit rng) => (rng.float() - 0.5) * 2000.0)
  any_size = numbers((edit rng) => (1.0 + rng.float()).ldexp(rng.below(2000) - 1000))
  subnormal = numbers((edit rng) => F64.from_bits(rng.next() >> 20))
  past_53_bits = numbers((edit rng) => 1e16 + 8e15 * rng.float())
  times = numbers((edit rng) => 46_000.0 + F64(rng.below(500_000)) / 1440.0)
  quarter_hour = as_typed.Fraction(15, 1440)
  price_columns = columns((edit rng) => F64(rng.below(2_000_000) - 1_000_000) / 100.0)
  mixed_columns = columns((edit rng) => (1.0 + rng.float()).ldexp(rng.below(2000) - 1000))

  report = timing.run((edit bench) => {
    bench.time("binary round, for scale", computed, x => (x * 100.0).round() / 100.0)
    bench.time("reading", any_size, x => as_typed.reading(x))
    bench.time("round computed", computed, x => as_typed.round(x, 2))
    bench.time("round prices", prices, x => as_typed.round(x, 2))
    bench.time("floor prices", prices, x => as_typed.round(x, 2, :floor))
    bench.time("round rounded prices", prices, x => as_typed.round(x, 3, :floor))
    bench.time("round any size", any_size, x => as_typed.round(x, 2))
    bench.time("floor_to_multiple", prices, x => as_typed.floor_to_multiple(x, 0.05))
    bench.time("remainder", prices, x => as_typed.remainder(x, 0.05))
    bench.time("is_multiple", prices, x => as_typed.is_multiple(x, 0.05))
    bench.time("sum of two", prices, x => as_typed.sum([x, -19.99]))
    bench.time("sum of 1,000 prices", price_columns, column => as_typed.sum(column))
    bench.time("series", prices, x => as_typed.series(x, 1000.0, 0.05).value.size())
    bench.time("series of 1,000 values", prices, x => {
      as_typed.series(x, x + 49.96, 0.05).value.values()
    })

    bench.time("round_to_fraction", times, x => as_typed.round_to_fraction(x, quarter_hour))
    bench.time("remainder_by_fraction", times, x => as_typed.remainder_by_fraction(x, quarter_hour))
    bench.time("series_by_fraction", times, x => {
      as_typed.series_by_fraction(x, 47_000.0, quarter_hour).value.size()
    })

    bench.time("1,000 quarter hours", times, x => {
      as_typed.series_by_fraction(x, x + 10.41, quarter_hour).value.values()
    })

    bench.time(
      "slow: fraction, any size",
      any_size,
      x => as_typed.round_to_fraction(x, quarter_hour),
    )
    bench.time("slow: 1,000 long steps", computed, x => {
      as_typed.series(x, x + 333.1, 1.0 / 3.0).value.values()
    })

    bench.time("slow: long step", prices, x => as_typed.floor_to_multiple(x, 1.0 / 3.0))
    bench.time("slow: huge quotient", any_size, x => as_typed.remainder(x, 7e-300))
    bench.time("slow: subnormal", subnormal, x => as_typed.round(x, 320))
    bench.time("slow: ties", past_53_bits, x => as_typed.floor_to_multiple(x, 3.0))
    bench.time("slow: sum of 1,000 sizes", mixed_columns, column => as_typed.sum(column))
  })

  Console.print(report.text())
}

# as_typed
Spreadsheet rounding, remainders, multiples and series for Stet. Each double is treated as its fifteen-digit decimal, so 1.005 rounds to 1.01 and 0.3 is a multiple of 0.1. Each call works exactly on those decimals, returns the nearest double, and says whether plain binary arithmetic would have disagreed.

Add it to a project with `stet add PATH_TO_THIS_FOLDER local/as_typed`.

```stet
import local/as_typed

fn main() {
  price = as_typed.round(1.005, 2)
  Console.print("{price.value} {price.binary_disagrees}")  // 1.01 true

  Console.print("{as_typed.floor_to_multiple(0.3, 0.1).value}")  // 0.3
  Console.print("{as_typed.remainder(19.99, 1.0).value}")  // 0.99

  tenths = as_typed.series(0.0, 0.3, 0.1).value
  Console.print("{tenths.values().value} {tenths.includes_end()}")  // [0, 0.1, 0.2, 0.3] true
}
```

demo/main.stet is a longer example. Build it with `stet build demo/main.stet -o tmp/demo`.

## Calls
Each of these returns an `Answer { value, binary_disagrees }`. The flag is true if the formula in the last column, worked out in doubles, gives another value. That depends on the very doubles that you pass, so two with the same reading get the same value but may get different flags.

| Call | In a spreadsheet | Binary formula |
|-|-|-|
| `round(x, places = 0, mode = :half_up)` | ROUND, or ROUNDUP by `:up`, ROUNDDOWN and TRUNC by `:down`, and INT by `:floor` | `round(x * 10^places) / 10^places`, or for negative places `round(x / 10^-places) * 10^-places` |
| `round_to_multiple(x, step, mode = :half_up)` | MROUND | `round(x / step) * step` |
| `floor_to_multiple(x, step)` | FLOOR.MATH | `floor(x / step) * step` |
| `ceiling_to_multiple(x, step)` | CEILING.MATH | `ceil(x / step) * step` |
| `remainder(x, divisor)` | MOD, which has the divisor's sign | `x - divisor * floor(x / divisor)` |
| `is_multiple(x, step)` | MOD(x, step) = 0 | That remainder is 0 |
| `series(start, end, step)` | Fill Series | There are `floor((end - start) / step) + 1` items, and whether the last is `end` |
| A series' `get(index)` and `values()` | | `start + index * step` |

- `mode` is any of Stet's seven `Round` modes. `:half_up` takes ties away from zero.
- Rounding to a multiple ignores the step's sign.
- A series also has `size()` and `includes_end()`. It's empty if the step leads away from the end. It stores no items, but `values()` takes eight bytes for each, so call `values(max_size: n)` if the numbers came from outside, or it may run out of memory.
- `reading(x)` returns the fifteen `digits` and the `exponent` that x is taken to be. A number below 1e-309 has fewer digits, as NOTES.md explains.
- A call fails with `:not_finite` for an infinity or a NaN, `:zero_step` for a step or divisor that reads as zero (where some spreadsheet functions give 0), `:too_large` for an answer beyond the doubles, and `:too_many_steps` for a series whose size doesn't fit in an Int, or is more than `values` may list.

## Speed
bench/main.stet times each call. On one core of a server, rounding a price takes about 12 ns, a multiple or a remainder 20 ns, and starting a series 100 ns. A list of 100 million items takes 0.3 s. Numbers of unusual sizes, and steps with many digits, take 30 to 250 ns. A subnormal answer, or a wide one at the very middle of two doubles, takes up to about 1 µs and allocates.

## What's proved and what's tested
**Proved:** the whole-number step that rounds a fifteen-digit reading to some places gives what its mode describes, and doesn't move a reading that's already at those places. The proof takes the table of powers of ten as given.

**Only tested:** everything else, which includes that table, reading a double, finding the nearest double, and the shortcuts in doubles that most ordinary calls take in place of the proved step.
- Every call's value and flag are compared with a slow model in big integers, on random numbers that favor ties and the ends of the range.
- Rounding twice changes nothing, values with the same reading give the same result, and a series ends on its endpoint exactly when the steps land on it.
- For each of the 2,047 binary exponents, a test works out how near any double can come to a tie, and shows that 128-bit powers of ten are enough to tell them apart.
- Random bits, and all combinations of extreme numbers, give a finite answer or a true reason for failing.

**Checked at run time:** some overflows and indexes in the wide arithmetic aren't proved impossible, and would panic rather than give a wrong answer.

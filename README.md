# as_typed
Spreadsheet rounding, remainders, multiples and series for Stet. Each double is treated as its fifteen-digit decimal, so 1.005 rounds to 1.01 and 0.3 is a multiple of 0.1. Each call works exactly on those decimals, returns the nearest double, and says whether plain binary arithmetic would have disagreed.

Add it to a project with `stet add PATH_TO_THIS_FOLDER local/as_typed`.

```stet
import local/as_typed

fn main() {
  price = as_typed.round(1.005, 2)
  Console.print("{price.value} {price.binary_disagrees}")  // 1.01 true

  Console.print("{as_typed.floor_to_multiple(0.3, 0.1).value}")  // 0.3
  Console.print("{as_typed.remainder(19.99, 1.0).value}")  // 0.99

  tenths = as_typed.series(0.0, 0.3, 0.1).value
  Console.print("{tenths.values().value} {tenths.includes_end()}")  // [0, 0.1, 0.2, 0.3] true
}
```

demo/main.stet is a longer example. Build it with `stet build demo/main.stet -o tmp/demo`.

## Calls
Each of these returns an `Answer { value, binary_disagrees }`. The flag is true if the formula in the last column, worked out in doubles, gives another value. That depends on the very doubles that you pass, so two with the same reading get the same value but may get different flags.

| Call | In a spreadsheet | Binary formula |
|-|-|-|
| `round(x, places = 0, mode = :half_up)` | ROUND, or ROUNDUP by `:up`, ROUNDDOWN and TRUNC by `:down`, and INT by `:floor` | `round(x * 10^places) / 10^places`, or for negative places `round(x / 10^-places) * 10^-places` |
| `round_to_multiple(x, step, mode = :half_up)` | MROUND | `round(x / step) * step` |
| `floor_to_multiple(x, step)` | FLOOR.MATH | `floor(x / step) * step` |
| `ceiling_to_multiple(x, step)` | CEILING.MATH | `ceil(x / step) * step` |
| `remainder(x, divisor)` | MOD, which has the divisor's sign | `x - divisor * floor(x / divisor)` |
| `is_multiple(x, step)` | MOD(x, step) = 0 | That remainder is 0 |
| `series(start, end, step)` | Fill Series | There are `floor((end - start) / step) + 1` items, and whether the last is `end` |
| A series' `get(index)` and `values()` | | `start + index * step` |

- `mode` is any of Stet's seven `Round` modes. `:half_up` takes ties away from zero.
- Rounding to a multiple ignores the step's sign.
- A step is read as fifteen digits too, so 1/24 is 0.0416666666666667, and 0.5 isn't a multiple of it. For such fractions, scale your numbers so that the step is whole.
- A series also has `size()` and `includes_end()`. It's empty if the step leads away from the end. A step that misses the end but would read as it is left out, so 0 to 1 by 1/12 stops at eleven twelfths.
- A series stores no items, but `values()` takes eight bytes for each. So it lists at most 1,048,576, which is a spreadsheet's rows, unless you call `values(max_size: n)`.
- `reading(x)` returns the fifteen `digits` and the `exponent` that x is taken to be. A number below 1e-309 has fewer digits, as NOTES.md explains.
- A call fails with `:not_finite` for an infinity or a NaN, `:zero_step` for a step or divisor that reads as zero (where some spreadsheet functions give 0), `:too_large` for an answer beyond the doubles, and `:too_many_steps` for a series with more steps than an Int can count, or more items than `values` may list.

## Speed
bench/main.stet times each call. On one core of a server, rounding a price takes about 12 ns, a multiple or a remainder 20 ns, and starting a series 100 ns. A list of 100 million items takes 0.3 s. Numbers of unusual sizes, and steps with many digits, take 30 to 250 ns. A subnormal answer, or a wide one at the very middle of two doubles, takes up to about 1 µs and allocates.

## What's proved and what's tested
The claims are on the functions that you call, in as_typed.stet, and cover the shortcuts as well as the general code. proved.stet has those that compare calls. meaning.stet defines their terms in exact whole numbers, such as what a double reads as and which double is nearest, and calls none of the package's code.

**Proved, for every input:**
- Every finite double is read as its exact value rounded to fifteen digits, or to the 323rd place. So if a decimal is within the doubles' range and has up to fifteen digits, none of them beyond that place, its nearest double reads as that decimal.
- Two doubles have equal `Reading`s exactly when they read as the same decimal.
- `is_multiple` is true exactly when the one reading is a whole count of the other.
- A series' `includes_end()` is true exactly when the decimal steps land on the end, and it then has every step up to there.
- A call fails with `:not_finite`, `:zero_step` or `:too_many_steps` exactly when the list above says. A rounding, a multiple or a remainder is never an infinity or a NaN.
- Every call ends.
- No call panics, so a program that says `must not panic` can use the package. That doesn't cover running out of memory, but `values()` never lists more than 1,048,576 items unless you raise `max_size`.

**Proved, assuming that the processor follows IEEE 754:**
- A rounding, a multiple, a remainder or a series' item is the double nearest to the exact decimal answer, with ties going to even and no negative zero. A call fails with `:too_large` exactly when that answer is beyond the largest reading, which a remainder or an item never is.
- Rounding an already rounded value to the same places changes nothing, in any mode.
- Values with the same reading give the same values, and the same series.
- A series is empty only if its step leads away from the end, and otherwise begins with its start.
- If a series includes its end, that's its last item. If it doesn't, no item reads as the end, and it has every other step before the end.

The assumption is `follows_ieee` in meaning.stet: multiplying or dividing a whole double of up to 53 bits by a power of ten up to 10^22 gives the nearest double. Stet promises that, but its prover can't show it, so it's tested. The proofs also take the claims of Stet's library and its `big` package as given.

**Only tested:**
- `binary_disagrees`. Every call's flag and value are compared with a slow model in big integers, on random numbers that favor ties and the ends of the range.
- The default places and modes, and the problems' messages.
- That ordinary numbers take the shortcuts.

Some overflows and indexes are still checked at run time, although they're proved never to fail.

`stet add` and `stet prove` in your own project prove the claims that rule out a panic again, which takes about a minute the first time. After changing a proof here, run slow/as_a_user.sh to see that it still passes there.

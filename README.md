# as_typed
This Stet package works out roundings, multiples, remainders, totals and series as spreadsheet users expect. They expect 1.005 to round to 1.01, and 0.3 to be a multiple of 0.1, although the stored doubles say otherwise. Use it for prices, timesheets and other numbers that people type.

It treats each double as the fifteen-digit decimal that a person sees, which is called its *reading*. Each call works exactly on those readings, returns the nearest double, and says whether plain binary arithmetic would have disagreed.

## Getting started
Add the package to your project with `stet add PATH_TO_THIS_FOLDER local/as_typed`, which takes about a minute the first time. Then put this program in src/main.stet, and run it with `stet run src/main.stet`. The comments show what it prints.

```stet
import local/as_typed

fn main() {
  price = as_typed.round(1.005, 2)
  Console.print("{price.value} {price.binary_disagrees}")  // 1.01 true

  Console.print("{as_typed.floor_to_multiple(0.3, 0.1).value}")  // 0.3
  Console.print("{as_typed.remainder(19.99, 1.0).value}")  // 0.99

  tenths = as_typed.series(0.0, 0.3, 0.1).value
  Console.print("{tenths.values().value} {tenths.includes_end()}")  // [0, 0.1, 0.2, 0.3] true
}
```

demo/main.stet is a longer example, which `stet run demo/main.stet` runs from this folder. When you run `stet prove` in your project, expect [a line that begins with "Assumed"](#proving-your-own-program).

### When a call fails
A call that has no answer fails with a `Problem`, and never returns an infinity or a NaN. The failure passes up to your caller unless you catch it. You can catch one problem by its name, or catch them all and print their messages.

```stet
import local/as_typed

// Some spreadsheets give 0 for a step of zero.
fn floor_or_zero(x: F64, step: F64) -> F64 {
  floored = as_typed.floor_to_multiple(x, step) catch :zero_step { return 0.0 }
  floored.value
}

fn remainder_cell(x: F64, divisor: F64) -> Text {
  left = as_typed.remainder(x, divisor) catch problem { return "Error: {problem}" }
  "{left.value}"
}

fn main() {
  Console.print("{floor_or_zero(7.5, 0.0)}")  // 0
  Console.print(remainder_cell(7.5, 2.0))  // 1.5
  Console.print(remainder_cell(7.5, 0.0))  // Error: the step or divisor is zero
}
```

| Problem | When a call fails with it |
|-|-|
| `:not_finite` | A number is an infinity or a NaN. For a total, it can be anywhere in the list. |
| `:invalid_fraction` | A fraction's numerator or denominator has over fifteen digits, or its denominator is below 1. |
| `:zero_step` | A step or a divisor reads as zero, or is a fraction whose numerator is zero. |
| `:too_large` | The answer is beyond the range of the doubles. |
| `:too_many_steps` | A series has more items than an Int can count, or more than `values()` may list. |

If a call has several of these problems, it reports the first in the table.

## Calls
Each of these returns an `Answer { value, binary_disagrees }`. The flag is true if the formula in the last column, worked out in doubles, gives another value.

| Call | In a spreadsheet | Binary formula |
|-|-|-|
| `round(x, places = 0, mode = :half_up)` | ROUND, or ROUNDUP by `:up`, ROUNDDOWN and TRUNC by `:down`, and INT by `:floor` | `round(x * 10^places) / 10^places`, or for negative places `round(x / 10^-places) * 10^-places` |
| `round_to_multiple(x, step, mode = :half_up)` | MROUND | `round(x / step) * step` |
| `floor_to_multiple(x, step)` | FLOOR.MATH | `floor(x / step) * step` |
| `ceiling_to_multiple(x, step)` | CEILING.MATH | `ceil(x / step) * step` |
| `remainder(x, divisor)` | MOD, which has the divisor's sign | `x - divisor * floor(x / divisor)` |
| `is_multiple(x, step)` | MOD(x, step) = 0 | That remainder is 0 |
| [`sum(numbers)`](#totals) | SUM | `0 + first + … + last`, in that order |
| `series(start, end, step)` | Fill Series | There are `floor((end - start) / step) + 1` items, and whether the last is `end` |
| A series' `get(index)` and `values()` | | `start + index * step` |

- `mode` is any of Stet's seven `Round` modes. `:half_up` takes ties away from zero.
- Rounding to a multiple ignores the step's sign.
- For times of day, use [steps that are fractions](#times-and-other-fractions), since no double is exactly an hour or a minute.
- A series also has `size()` and `includes_end()`. It's empty if the step leads away from the end.

## Totals
`sum` adds up a list as you see it. To subtract a number, pass it negated.

```stet
import local/as_typed

fn main() {
  balance = as_typed.sum([0.1, 0.2, -0.3])
  Console.print("{balance.value} {balance.binary_disagrees}")  // 0 true
  Console.print("{as_typed.sum([1000.005, -1000.0]).value}")  // 0.005
}
```

An empty list totals 0. Nothing is rounded along the way, so the order never changes the value. For a total of times, see [rounding times to the second](#round-times-to-the-second).

## Times and other fractions
A step can also be an exact fraction. Spreadsheets keep a time as a fraction of a day, so an hour is `Fraction(60, 1440)`, and a quarter of an hour is `Fraction(15, 1440)`. **For a series or a remainder, the denominator is the unit that's kept:** 1440 for minutes, and 86400 for seconds. So don't reduce the fraction. By 1/24, which keeps only whole hours, this series would stop at 9:30.

```stet
import local/as_typed { Fraction }

fn main() {
  hour = Fraction(60, 1440)
  times = as_typed.series_by_fraction(8.5 / 24.0, 10.5 / 24.0, hour).value  // 8:30 to 10:30
  Console.print("{times.size()} {times.includes_end()}")  // 3 true
}
```

| With a double | With a `Fraction(numerator, denominator)` |
|-|-|
| `round_to_multiple` | `round_to_fraction(x, step, mode = :half_up)` |
| `floor_to_multiple` | `floor_to_fraction(x, step)` |
| `ceiling_to_multiple` | `ceiling_to_fraction(x, step)` |
| `remainder` | `remainder_by_fraction(x, divisor)` |
| `is_multiple` | `is_multiple_of_fraction(x, step)` |
| `series` | `series_by_fraction(start, end, step)` |

Each returns what its counterpart does. It has the same binary formula, whose step is the numerator divided by the denominator, in doubles. Rounding ignores the fraction's sign, and a remainder takes it.

### Round times to the second
**Round every computed or imported time to the second, including each shift and then their total.** This timesheet pays three shifts by the quarter hour:

```stet
import local/as_typed { Fraction }

fn to_second(time: F64) -> F64 { as_typed.round_to_fraction(time, Fraction(1, 86_400)).value }

fn main() {
  clock_in = to_second(46000.3541666667)  // 8:30, with its date
  clock_out = to_second(46000.7083333333)  // 17:00 that day
  shift = to_second(clock_out - clock_in)
  worked = to_second(as_typed.sum([shift, shift, shift]).value)

  paid = as_typed.floor_to_fraction(worked, Fraction(15, 1440)).value
  Console.print("{as_typed.round(paid * 24.0, 2).value} hours")  // 25.5 hours
}
```

A double is never guessed to be a fraction, so a time that's out in its last digit can otherwise lose a whole step:
- 13:20, worked out as `13.0 / 24.0 + 20.0 / 1440.0`, floors to 13:19. 2:07, typed as 0.0881944444444444, floors to 2:06.
- The date takes five of a time's digits. `46000.7083333333 - 46000.3541666667` reads as 0.354166666598758, where eight and a half hours is 0.354166666666667, so it would pay 8.25 hours.
- With only their total rounded, 100,000 of those shifts would pay 849,999.75 hours for 850,000.
- With only the shifts rounded, three of eight hours total 0.999999999999999, and would pay 23.75.

### Take the date off a time
To get the time of day, take a dated time's remainder by a day of seconds, `Fraction(86_400, 86_400)`, or of minutes, `Fraction(1440, 1440)`. A divisor of 1 or `Fraction(1, 1)` won't do it exactly: here it leaves a time that floors to the quarter hour as 16:45.

```stet
import local/as_typed { Fraction }

fn main() {
  dated = as_typed.round_to_fraction(46000.7083333333, Fraction(1, 86_400)).value  // 17:00
  time = as_typed.remainder_by_fraction(dated, Fraction(86_400, 86_400)).value
  Console.print("{time == 17.0 / 24.0}")  // true
  Console.print("{as_typed.remainder(dated, 1.0).value}")  // 0.7083333333
}
```

## Fine points
Most programs won't meet these limits and rules.

### Readings and flags
- `reading(x)` returns the fifteen `digits` and the `exponent` that x is taken to be. A number below 1e-309 has fewer digits, as NOTES.md explains.
- `binary_disagrees` depends on the very doubles that you pass, so two with the same reading get the same value but may get different flags.
- A step that's a double is read as fifteen digits too, and is never guessed to be a fraction. So `1.0 / 24.0` is 0.0416666666666667, and 0.5 isn't a multiple of it.

### Long and large answers
- Multiples and remainders aren't cut to fifteen digits, which brings two limits:
  - A remainder can come back equal to its divisor. That of 0.3 - (0.1 + 0.2) by 1 is 1, and the same can happen with a fraction.
  - Flooring twice to a double step with many digits can lose a step. With the step `1.0 / 3.0`, 1.5 floors to 1.333333333333332, and that floors to 0.999999999999999. With `Fraction(1, 3)` it stays at 4/3.
- A total isn't cut to fifteen digits either, but a call that you pass it to reads only fifteen.
- Only the whole total can be `:too_large`, so 1e308, 1e308 and -1e308 total 1e308.

### A series' end and length
- A step that misses the end but would read as it is left out, so 0 to 1 by the double `1.0 / 12.0` stops at eleven twelfths. There can be several such steps. From 1e15 to 1e15 + 10 by 3, those at 6 and 9 both go.
- A series stores no items, but `values()` takes eight bytes for each. So it lists at most 1,048,576, which is a spreadsheet's rows, unless you call `values(max_size: n)`.

### When a number is on a fraction
A third has no exact decimal, so the calls that take a fraction have to decide which numbers stand for its multiples.
- A number is *on* an exact value if that value's nearest double reads as the number does. So 0.333333333333333 is on 8/24.
- A number that's on a multiple of the fraction is taken as that multiple: every mode returns it, and the remainder is 0. If it's on several, it's the one nearest its reading, and of two equally near, the one further from zero.
- In rounding, a number that's only on the point halfway between two multiples is a tie. Any other number is taken as its reading.
- A very large number can read as a halfway point, and is then a tie too. So 10000000000000.1 rounds up by `Fraction(1, 4)`, but down by the double 0.25.
- A series takes its start and its end each as a multiple of 1/denominator if it's on one, and otherwise as its reading. It includes its end if exact steps from that start land on that end. The fraction isn't reduced, so 50/1440 keeps to whole minutes.
- In a remainder, a number that's on no multiple of the fraction is taken just as a series takes its start. So 9:30 by 60/1440 leaves exactly 30 minutes.

## Speed
bench/main.stet times each call. On one core of a server, rounding a price takes about 12 ns, a multiple or a remainder 20 ns, and starting a series 100 ns. A list of 100 million items takes 0.3 s. Numbers of unusual sizes, and steps with many digits, take 30 to 250 ns. A subnormal answer, or a wide one at the very middle of two doubles, takes up to about 1 µs and allocates.

With a fraction, a rounding takes about 200 ns, a remainder 250 ns, starting a series 300 ns, and each item 40 ns. Numbers of unusual sizes allocate, and can take a few µs.

A total takes about 20 ns for each number, so 20 ms for a spreadsheet's 1,048,576 rows. If their sizes are more than about 10^18 apart, it allocates, and each can take 0.3 µs.

## What's proved and what's tested
The claims are on the functions that you call, in as_typed.stet, and cover the shortcuts as well as the general code. proved.stet has those that compare calls. meaning.stet defines their terms in exact whole numbers, such as what a double reads as and which double is nearest, and calls none of the package's code. Its `rounded_to_fraction`, `dividend` and `snapped` give the exact answers for a fraction, and its `ExactSeries` gives those for a series.

**Proved, for every input:**
- A finite double is read as its exact value rounded to fifteen digits, or to the 323rd place if that's coarser. So a number that you type with no more digits than that is read as you typed it.
- Two doubles have equal `Reading`s exactly when they read as the same decimal.
- `is_multiple` is true exactly when the number's reading is a whole multiple of the step's.
- A series' `includes_end()` is true exactly when the exact steps land on the end, and it then has every step up to there. With a fraction, landing depends on the denominator: 8:30 to 10:30 lands by `Fraction(60, 1440)`, but not by `Fraction(1, 24)`.
- A call fails with `:not_finite`, `:zero_step`, `:invalid_fraction` or `:too_many_steps` exactly when [the table of problems](#when-a-call-fails) says.
- A rounding, a multiple, a remainder or a total is never an infinity or a NaN.
- With a fraction, a rounding or a remainder is the double nearest to the exact answer. It's never a negative zero, and never `:too_large`.
- `is_multiple_of_fraction` is true exactly when the number is [on](#when-a-number-is-on-a-fraction) a multiple of the fraction. Every mode then returns the nearest multiple that it's on, which reads as the number does, and the remainder is 0.
- Whatever you round to a fraction comes back on a multiple of it, so rounding it again keeps its reading. It may not keep the very same double (see NOTES.md).
- A time that's on a whole minute, divided by a number of minutes over 1440, leaves a time that's on a whole minute. The same goes for any other denominator.
- A floor to a fraction never reads as more than the number, or a ceiling as less.
- Every call ends.
- No call panics, so a program that says `must not panic` can use the package. That doesn't cover running out of memory, but `values()` never lists more than 1,048,576 items unless you raise `max_size`.

**Proved, assuming that the processor follows IEEE 754:**
- A rounding, a multiple, a remainder, a total or a series' item is the double nearest to the exact answer. If two doubles are equally near, it's the even one, and it's never a negative zero.
- A call fails with `:too_large` exactly when its exact answer is beyond ±1.79769313486232e308. A remainder or a series' item never is.
- Rounding an already rounded value to the same places changes nothing, in any mode.
- Numbers with the same reading give the same values, and the same series.
- A column of prices that balances on paper totals exactly 0. That's for prices passed as you'd type them, with up to fifteen digits and none beyond the 323rd place. A subtotal from `sum` can be longer than that.
- Putting a list in another order changes neither its total's value nor how it fails.
- A series is empty exactly when its step leads away from the end. Otherwise its first item reads as its start.
- If a series includes its end, its last item reads as the end. If it doesn't, it has each step before the end, except for any that would read as the end.

The rules for a series hold for both kinds of step. Its first and last items needn't be the very doubles that you passed: from 0 to `0.1 + 0.2` by 0.1, the last is 0.3.

The assumption is `follows_ieee` in meaning.stet: multiplying or dividing a whole double of up to 53 bits by a power of ten up to 10^22 gives the nearest double. Stet promises that, but its prover can't show it, so it's tested. The proofs also take the claims of Stet's library and its `big` package as given.

**Only tested:**
- `binary_disagrees` is only tested. Flags and values are compared with a slow model in big integers, on random numbers that favor ties and the ends of the range.
- Tests cover the default places and modes, the order of the arguments in `Fraction(numerator, denominator)`, and the problems' messages.
- Tests show that times come out on the right minute if you [round them to the second](#round-times-to-the-second). They draw times and timesheets with dates up to the year 9999.
- Tests show that ordinary numbers take the shortcuts.

Some overflows and indexes are still checked at run time, although they're proved never to fail.

### Proving your own program
`stet add` and `stet prove` in your own project prove the claims that rule out a panic again, which takes about a minute the first time.

If your program makes a series, `stet prove` passes, but also prints a line that begins with "Assumed". It can name the package's `Steps.between`, `Steps.by_decimal`, `Steps.by_fraction` and `Steps.size_short_of`. That's expected, and you needn't do anything about it. It doesn't assume that the claims on those functions are true. It assumes only that working them out, along with any code that they call, comes to an end without a panic.

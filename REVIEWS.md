# Reviews

## 2027-01-07, at e6aa5db
**No bug found.**

### What I tried
I added the package to a new program, and called it from an optimized build.
- 2,000,000 calls against a separate oracle in exact fractions. They covered every call and mode, ties and the doubles beside them, subnormals, the largest doubles, infinities, NaNs, extreme places, invalid fractions, series near the limit of an Int, columns built to cancel, and totals at the middle of two doubles. Every value, flag and failure agreed.
- The largest inputs. A total of 20 million numbers took from 0.25 s, for cents, to 5.6 s, for wildly different sizes. `values()` listed 1,048,576 items and refused one more, and no list of about a million took a second.
- README.md's three examples and the limits that it names, the demo and the benchmark. They behave as it says.

### For the owner to decide
These follow the rules as written, but could hurt a user.

1. **An hourly series that starts at half past usually misses its end.** `series_by_fraction(8.5 / 24.0, 10.5 / 24.0, Fraction(1, 24))` gives 8:30 and 9:30, but not 10:30, and `binary_disagrees` is false. Of the day's 276 pairs of half-past times, 199 miss their end, and 40 of those have no flag. With `Fraction(60, 1440)`, none do. README.md gives the rule, but also says that an hour is `Fraction(1, 24)`. Should it advise minutes or seconds for a series of times?
2. **A column can balance on paper and not total 0, if an amount has sixteen digits.** 10000000000000.01, -10000000000000 and -0.01 total -0.01. `sum` can make such an amount itself: 20000000 and 0.12345678 total 20000000.12345678, and those two less that total give -2e-8. So subtotals and running balances can lose digits that one whole column keeps. README.md gives the limit of fifteen digits, but the ticket and rule 10 of NOTES.md don't. Should rule 10 have it?
3. **Rounding to the second doesn't save a very long total of dated times.** Take the timesheet's shift, as 46000.7083333333 and -46000.3541666667, 100,000 times over. Totaled, rounded to the second and floored to the quarter hour, as README.md advises, it pays 849,999.75 hours for 850,000. With 80,000 shifts it's right. Should README.md advise rounding each shift to the second too?

I also saw a remainder equal to its divisor, a step lost by flooring twice, steps left out before a series' end, and a second ceiling to 3/4 that moves the double. The owner has settled those already.

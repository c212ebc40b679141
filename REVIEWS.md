# Reviews
The owner has settled questions 1 to 6. README.md and NOTES.md say what holds now.

## 2027-01-07, at e6aa5db
**No bug found.**

### What I tried
I added the package to a new program, and called it from an optimized build.
- 2,000,000 calls against a separate oracle in exact fractions. They covered every call and mode, ties and the doubles beside them, subnormals, the largest doubles, infinities, NaNs, extreme places, invalid fractions, series near the limit of an Int, columns built to cancel, and totals at the middle of two doubles. Every value, flag and failure agreed.
- The largest inputs. A total of 20 million numbers took from 0.25 s, for cents, to 5.6 s, for wildly different sizes. `values()` listed 1,048,576 items and refused one more, and no list of about a million took a second.
- README.md's three examples and the limits that it names, the demo and the benchmark. They behave as it says.

### For the owner to decide
These follow the rules as written, but could hurt a user.

1. **An hourly series that starts at half past usually misses its end.** `series_by_fraction(8.5 / 24.0, 10.5 / 24.0, Fraction(1, 24))` gives 8:30 and 9:30, but not 10:30, and `binary_disagrees` is false. Of the day's 276 pairs of half-past times, 199 miss their end, and 40 of those have no flag. With `Fraction(60, 1440)`, none do. README.md gives the rule, but also says that an hour is `Fraction(1, 24)`. Should it advise minutes or seconds for a series of times?
2. **A column can balance on paper and not total 0, if an amount has sixteen digits.** 10000000000000.01, -10000000000000 and -0.01 total -0.01. `sum` can make such an amount itself: 20000000 and 0.12345678 total 20000000.12345678, and those two less that total give -2e-8. So subtotals and running balances can lose digits that one whole column keeps. README.md gives the limit of fifteen digits, but the ticket and rule 10 of NOTES.md don't. Should rule 10 have it?
3. **Rounding to the second doesn't save a very long total of dated times.** Take the timesheet's shift, as 46000.7083333333 and -46000.3541666667, 100,000 times over. Totaled, rounded to the second and floored to the quarter hour, as README.md advises, it pays 849,999.75 hours for 850,000. With 80,000 shifts it's right. Should README.md advise rounding each shift to the second too?

I also saw a remainder equal to its divisor, a step lost by flooring twice, steps left out before a series' end, and a second ceiling to 3/4 that moves the double. The owner has settled those already.

## 2027-01-07, a second review, at d1c36ef
**No bug found.**

### What I tried
The first review used one optimized build, and mostly single calls. So I tried other builds, and chains of calls.
- 200,000 calls against a new oracle in exact fractions, in development, plain, `--min`, JavaScript and Wasm builds, and on several threads in a release. They favored powers of two and ten, counts near 2^32, 2^53 and 2^63, and indexes outside a series. Every value, flag and failure agreed. So did 400 calls with literal arguments, both at run time and as constants. All of it ran on x86-64.
- Input built from a known answer. README.md's timesheet was right for a start at every minute of the day, on three dates, with shifts of up to a day that last whole quarter hours or a minute less. So were 40,000 prices times a tax rate, and a day's dated half-minute ties, in all seven modes. I also wrote every second of the day in four ways, which led to question 5.
- Changing one argument to compare times. The slowest series of a million items starts at 1e-300 and has a fraction as its step. It took 1.6 s, and the slowest total of a million took 0.5 s.
- `stet release` of the package, and slow/as_a_user.sh. Both pass.

### For the owner to decide
These also follow the rules as written, but could hurt a user. Questions 1 to 3 above are still open.

4. **A time that comes from a remainder can lose a whole step when it's floored.** MOD(x, 1) is the usual way to take the date off a time. For README.md's 17:00, `remainder(46000.7083333333, 1.0)` is 0.7083333333. Floored to `Fraction(15, 1440)`, that's 16:45, and the floor has no flag. Of that day's 96 quarter hours, 32 lose a step. It happens with no date and only fractions too: 9:30 by `Fraction(60, 1440)` leaves 0.020833333333333, which floors to 15 minutes for 30. Rounding to the second first mends them all. README.md advises that for a difference and a total. Should it for a remainder too?
5. **A time that's built from hours and minutes isn't always on its minute.** `13.0 / 24.0 + 20.0 / 1440.0` floors to 13:19 by `Fraction(1, 1440)`, with no flag, and a series by the minute from 0 to it stops at 13:19. It reads as 0.555555555555555, and the double nearest to 13:20 reads as 0.555555555555556. Of the day's 1,440 minutes, 14 floor a minute early, and the ceilings of 8 are a minute late. A time that's typed correctly to fifteen digits can miss too: 2:07 is 0.0881944444444444, which floors to 2:06, since the double nearest to 2:07 reads as 0.0881944444444445. No quarter hour missed. Should README.md advise rounding every computed or imported time to the second?
6. **A very large number can round to the further multiple of a fraction.** 10000000000000.1 rounds to 10000000000000 by the double 0.25, but to 10000000000000.25 by `Fraction(1, 4)`. The halfway point, 10000000000000.125, reads as the number does, so it's a tie. Few users will have such a number. Should README.md say that the two kinds of step can differ there?

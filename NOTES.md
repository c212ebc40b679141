# Notes

## Open questions
None.

## Rules that must always hold
They cover steps that are fractions too, whose exact answers and landings are given under "Fractions".
1. A number is treated as the fifteen digits that I see: 1.005 rounds to 1.01, and 0.3 is a multiple of 0.1.
2. I get the double that's nearest to the exact answer.
3. Rounding an already rounded value to the same places changes nothing. Rounding to a fraction twice keeps the reading.
4. Values with the same fifteen-digit reading always give the same value.
5. A series includes its endpoint exactly when the exact steps land on it.
6. I'm told exactly when plain binary arithmetic would have given another answer.
7. No number crashes my program, or comes back as an infinity or a NaN. A call with no answer says why.
8. A number that shows as a multiple of my fraction is one: no rounding to that fraction changes what I see, and it leaves no remainder.
9. Whatever I round to a fraction comes back as such a number.
10. A column of prices that balances on paper totals exactly 0, for amounts of up to fifteen digits.
11. A time that's on a whole minute, divided by a number of minutes over 1440, leaves a time that's on a whole minute. The same goes for any other denominator.
12. Times handled as README.md advises come out on the right minute.

## Other rules
- A double that's exactly halfway between two readings takes the one further from zero, so 1000000000000005 reads as 1000000000000010.
- A reading stops at the 323rd decimal place, so a number below 1e-309 has fewer than fifteen digits. That keeps rule 3: 3e-320 reads as it was typed, and 5e-324 reads as 0.
- An answer that's exactly halfway between two doubles takes the even one.
- The largest doubles read as 1.79769313486232e308, which is a little more than any double. An answer up to that size comes back as the largest double, and only one beyond it is too large.
- No answer is a negative zero.
- A multiple, a remainder or a total isn't cut to fifteen digits.
- A double is never guessed to be a fraction.
- `binary_disagrees` is about the very doubles that were passed, so it can differ for two with the same reading.
- A series that doesn't land on its end leaves out every step that reads as the end. That can be many: from 1e15 to 1e15 + 10 by 3, the steps at 6 and 9 both go.
- `values()` lists at most 1,048,576 items, unless the caller passes `max_size`.

### Totals
- A total's exact answer is the sum of the readings, so their order makes no difference to its value. An empty list totals 0.
- An infinity or a NaN anywhere in the list fails as not finite, whatever the rest adds up to.
- Only the whole total can be too large. 1e308, 1e308 and -1e308 total 1e308.
- The binary formula starts from 0 and adds the doubles from first to last.

### Fractions
- A number is *on* an exact value if that value's nearest double has the same reading as the number.
- A number that's on a multiple of the fraction is taken as that multiple. If it's on several, it's the one nearest its reading, and of two equally near, the one further from zero.
- In rounding, a number that's on no multiple, but on the point halfway between two, is a tie. Any other number is taken as its reading.
- Rounding to a fraction twice needn't keep the very same double, since the first answer can be on several multiples. The ceiling of 1e14 to 3/4 is 100000000000000.5, and the ceiling of that is 100000000000001.25. Both read as 100000000000001.
- A series takes its start and its end each as a multiple of 1/denominator if it's on one, and otherwise as its reading. The denominator isn't reduced. The steps land if exact steps from that start reach exactly that end.
- In a remainder, a number that's on no multiple of the fraction is taken just as a series takes its start.
- The binary formulas use the numerator divided by the denominator, in doubles, as the step.
- A numerator or a denominator may have fifteen digits, and a denominator is at least 1.
- If a call has several faults, an infinity or a NaN is reported first, then an invalid fraction, and then a zero numerator.

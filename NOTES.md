# Notes

## Open questions
None.

## Rules that must always hold
They cover steps that are fractions too. README.md says what the exact answers are for those.
1. A number is treated as the fifteen digits that I see, so values with the same reading always give the same value. 1.005 rounds to 1.01, and 0.3 is a multiple of 0.1.
2. I get the double that's nearest to the exact answer. So a column of prices that balances on paper totals exactly 0, for amounts of up to fifteen digits.
3. Rounding an already rounded value to the same places changes nothing.
4. A series includes its endpoint exactly when the exact steps land on it.
5. I'm told exactly when plain binary arithmetic would have given another answer.
6. No number crashes my program, or comes back as an infinity or a NaN. A call with no answer says why.
7. A number that shows as a multiple of my fraction is one: no rounding to that fraction changes what I see, and it leaves no remainder. Whatever I round to a fraction comes back as such a number, so rounding it again keeps its reading.
8. A time that's on a whole minute, divided by a number of minutes over 1440, leaves a time that's on a whole minute. The same goes for any other denominator.
9. Times handled as README.md advises come out on the right minute.

## Other rules
- A double that's exactly halfway between two readings takes the one further from zero, so 1000000000000005 reads as 1000000000000010.
- A reading stops at the 323rd decimal place in order to keep rule 3. So 3e-320 reads as it was typed, and 5e-324 reads as 0.
- The largest doubles read as 1.79769313486232e308, which is a little more than any double. An answer between the largest double and that reading comes back as the largest double.
- A second rounding to a fraction can pick another multiple with the same reading, since the first answer can be on several. The ceiling of 1e14 to 3/4 is 100000000000000.5, and the ceiling of that is 100000000000001.25. Both read as 100000000000001.

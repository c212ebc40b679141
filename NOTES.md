# Notes

## Open questions
1. **What does a number below 1e-309 read as?** A double that small holds fewer than fifteen digits, and there the spec's rules collide. 3e-320 would read as 2.99996660154805e-320, so flooring 3.5e-320 to 320 places would give 3e-320, and flooring that again would give 2e-320. We keep "rounding again changes nothing": a reading stops at the 323rd decimal place. So 3e-320 reads as it was typed, and 5e-324 reads as 0.
2. **What if a series' last step misses the endpoint by less than fifteen digits can show?** From 0 to 1 by 1/12, the last step is 0.9999999999999996, which reads as 1. We keep "includes its endpoint exactly when the steps land on it", and leave out every such step. That can be many where the step is finer than the endpoint's last digit: from 1e15 to 1e15 + 10 by 3, the steps at 6 and 9 both go. The alternative is to keep them all, so that a list can show the endpoint while `includes_end()` is false.
3. **Should a multiple or a remainder be cut to fifteen digits?** We don't cut it, as the spec asks for the nearest double. So a multiple can have more digits than the next call reads: 1.5 floored to a multiple of 1/3 is 1.333333333333332, which `is_multiple` refuses, and flooring that again gives 0.999999999999999. And a remainder can equal its divisor: that of 0.3 - (0.1 + 0.2) by 1 is 1.
4. **How long a list should `values()` make by default?** The spec gives no limit, but without one a small step runs the program out of memory, against rule 7. We stop at 1,048,576 items, which is a spreadsheet's rows and takes 8 MB. A caller who wants more passes `max_size`.
5. **Are steps such as 1/24 meant to work?** Spreadsheets use them for times of day, but 1/24 reads as 0.0416666666666667, which is a little too much. So 0.5, or noon, floored to the hour gives 11:00, where binary gives noon. We follow the spec, and `binary_disagrees` is true. The alternative is to cut the quotient to fifteen digits before flooring it.
6. **Is `binary_disagrees` part of the "same result" for the same reading?** It can't be, if it's about the doubles that were passed: rounding 1.005 to two places sets it, and rounding the next double up doesn't. We promise only the same value. The alternative is to work out the binary formula on each reading's nearest double, which would miss the error in 0.1 + 0.2.

## Rules that must always hold
1. A number is treated as the fifteen digits that I see: 1.005 rounds to 1.01, and 0.3 is a multiple of 0.1.
2. I get the double that's nearest to the exact decimal answer.
3. Rounding an already rounded value to the same places changes nothing.
4. Values with the same fifteen-digit reading always give the same value.
5. A series includes its endpoint exactly when the decimal steps land on it.
6. I'm told exactly when plain binary arithmetic would have given another answer.
7. No number crashes my program, or comes back as an infinity or a NaN. A call with no answer says why.

## Other rules
- A double that's exactly halfway between two readings takes the one further from zero, so 1000000000000005 reads as 1000000000000010.
- An answer that's exactly halfway between two doubles takes the even one.
- The largest doubles read as 1.79769313486232e308, which is a little more than any double. An answer up to that size comes back as the largest double, and only one beyond it is too large.
- No answer is a negative zero.

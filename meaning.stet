// The terms that the claims are written in. Nothing here runs, or calls the package's code.
//
// A claim's numbers are whole, and may be of any size. So every value is a count of grains, where a
// grain is 10^-323 * 2^-1200. That's fine enough for every double and every decimal to be whole.

part proofs/meaning

import big

// 10^n in grains, for an n of -323 or more.
pub spec fn ten(n: Int) -> Int {
  opaque

  claim result > 0

  pow10(n + 323) * pow2(1200)
}

// 2^n in grains, for an n of -1200 or more.
pub spec fn two(n: Int) -> Int {
  opaque

  claim result > 0

  pow2(n + 1200) * pow10(323)
}

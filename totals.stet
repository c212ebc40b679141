// Adds up readings. Nothing is rounded until the end, so their order makes no difference.

import big { Integer }
import ./meaning { follows_ieee, is_nearest, ten }
import ./nearest
import ./readings { Reading, min_exponent }
import ./terms { Term }

// An ordinary column fits in `recent`, and allocates nothing. When a number won't fit there with
// those before it, they move to `earlier`, which is a count of the finest place.
pub type Total { recent: Term, earlier: Integer }

pub spec fn Total.value(self) -> Int { @recent.value() + @earlier.value() * ten(min_exponent) }

pub inline fn Total.new() -> Total {
  claim result.value() == 0

  Total { recent: terms.zero, earlier: Integer.from_int(0) }
}

pub inline fn Total.add(edit self, x: Reading) {
  claim @value() == (old self).value() + x.value()

  term = Term.from_reading(x)
  if @recent.checked_add(term) is some(sum) {
    @recent = sum
  } else {
    @earlier = @count()
    @recent = term
  }
}

// Returns an infinity if the total is beyond the largest reading.
pub inline fn Total.nearest_double(self) -> F64 {
  claim if follows_ieee() { is_nearest(result, @value()) }

  if @earlier.is_zero() { nearest.of(@recent) } else { nearest.of_count(@count(), min_exponent) }
}

// The whole total, as a count of the finest place.
fn Total.count(self) -> Integer {
  claim result.value() * ten(min_exponent) == @value()

  @earlier.add(@recent.count_of(min_exponent))
}

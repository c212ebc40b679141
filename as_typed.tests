test "a reading has fifteen digits, and only a finite number has one" {
  expect reading(1.005) == Reading { digits: 100_500_000_000_000, exponent: -14 }
  expect reading(F64.nan()) fails :not_finite
}

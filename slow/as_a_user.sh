#!/bin/sh
# Adds the package to a new program that must not panic, and proves that program. A user's project
# searches for the package's proofs again, without proofs/found/, which takes about a minute.
# Then it runs the examples in README.md there.
set -eu

package=$(cd "$(dirname "$0")/.." && pwd)
work=$(mktemp -d)
trap 'rm -rf "$work"' EXIT
cd "$work"

stet new . tool empty > /dev/null
stet add "$package" local/as_typed > added.txt 2>&1 || { cat added.txt; exit 1; }
if grep -E 'panic|guard' added.txt; then exit 1; fi

rm -f src/main.tests
cat > src/main.stet <<'END'
must not panic

import local/as_typed

fn main() {
  for arg in Env.args() {
    x = arg.to_float() else continue
    call_everything(x) catch _ {}
  }
}

fn call_everything(x: F64) {
  _ = as_typed.round(x, 2)
  _ = as_typed.floor_to_multiple(x, 0.05)
  _ = as_typed.remainder(1.0, x)
  _ = as_typed.is_multiple(x, 0.1)
  _ = as_typed.sum([x, 0.1, -0.3])
  found = as_typed.series(0.0, x, 0.1).value
  _ = found.get(3)
  _ = found.values(max_size: 10)

  step = as_typed.Fraction(x.to_int() else 15, 1440)
  _ = as_typed.floor_to_fraction(x, step)
  _ = as_typed.remainder_by_fraction(x, step)
  _ = as_typed.is_multiple_of_fraction(x, step)
  _ = as_typed.series_by_fraction(0.0, x, step).value.get(3)
}
END
stet prove --fresh

# Each example has to print what the comments on its Console.print lines say.
awk '/^```/ { file = /stet/ ? "example" ++n ".txt" : ""; next } file { print > file }' \
  "$package/README.md"
for example in example*.txt; do
  cp "$example" src/main.stet
  sed -n 's|.*Console.print.*  // ||p' "$example" > expected.txt
  stet run src/main.stet > printed.txt
  diff expected.txt printed.txt
done

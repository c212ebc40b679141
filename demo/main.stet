// A program that uses the package. It prints some answers, and marks those that plain binary
// arithmetic would have got wrong.

import as_typed { Answer, Fraction }

fn show<T: Shown>(formula: Str, answer: Answer<T>) {
  remark = if answer.binary_disagrees { "  (binary disagrees)" } else { "" }
  Console.print("{formula.pad_end(27)}{answer.value}{remark}")
}

fn main() {
  show("ROUND(1.005, 2)", as_typed.round(1.005, 2))
  show("ROUND(1250, -2)", as_typed.round(1250.0, -2))
  show("ROUNDDOWN(4.35, 2)", as_typed.round(4.35, 2, :down))
  show("MROUND(1.025, 0.05)", as_typed.round_to_multiple(1.025, 0.05))
  show("FLOOR.MATH(0.3, 0.1)", as_typed.floor_to_multiple(0.3, 0.1))
  show("MOD(19.99, 1)", as_typed.remainder(19.99, 1.0))
  show("MOD(0.3, 0.1) = 0", as_typed.is_multiple(0.3, 0.1))
  show("SUM(0.1, 0.2, -0.3)", as_typed.sum([0.1, 0.2, -0.3]))

  hour = Fraction(60, 1440)
  show("FLOOR.MATH(8:00, 60/1440)", as_typed.floor_to_fraction(0.333333333333333, hour))

  tenths = as_typed.series(0.0, 0.3, 0.1).value
  for index in 0..tenths.size() {
    show("0 to 0.3 by 0.1, #{index + 1}", tenths.get(index) else panic("it's inside the series"))
  }

  _ = as_typed.remainder(1.0, 0.0) catch problem {
    Console.print("{"MOD(1, 0)".pad_end(27)}fails: {problem}")
  }
}

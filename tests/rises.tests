// With no absolute tolerance, a variable can rise from exactly zero, and is still accurate while
// it's small.

import dde { Change, Fraction, History, Options, Run, Tolerance, solve_with }

fn only_relative(relative: F64 = 1e-6) -> Options {
  Options { tolerance: Tolerance { relative, absolute: 0.0 } }
}

// Each compartment drains into the next.
fn chain(_time: F64, y: [F64], _delayed: [List<F64>]) -> List<F64> {
  List.filled_by(y.size, i => if i == 0 { -y[0] } else { y[i - 1] - y[i] })
}

fn dosed_at_2(count: Size, options: Options) -> Run {
  history = History(Fraction(0), List.filled(count, 0.0))
  solve_with([], history, [Change.add(Fraction(2), 0, 100.0)], Fraction(12), chain, options)
}

test "a dose goes through a long chain of empty compartments" {
  (count, last) = each((6, 3.783327), (12, 11.373640))
  expect dosed_at_2(count, only_relative()).state.values[count - 1].is_near(last, 0.0001)
}

test "it does at a tight tolerance too" {
  expect dosed_at_2(6, only_relative(1e-12)).state.values[5].is_near(3.78332748021, 1e-8)
}

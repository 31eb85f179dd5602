// Every run ends, however short its steps get.

import dde { Fraction, History, resume, solve }
import ./helpers { decay }

// Stock comes in at 1 a day, and goes out at 2 a day while there is any. It runs out at time 1,
// and from then on each step crosses the switch.
fn restock(_time: F64, stock: [F64], _delayed: [List<F64>]) -> List<F64> {
  [if stock[0] > 0.0 { -1.0 } else { 1.0 }]
}

test "a run that chatters at a switch in its rate ends" {
  expect solve(
    [],
    History(Fraction(0), [1.0]),
    Fraction(3),
    restock,
    step_limit: 1000,
  ) fails :too_many_steps(time) and time.is_near(1.0, 1e-4)
}

test "each run may take exactly as many steps as its limit" {
  state = solve([], History(Fraction(0), [1.0]), Fraction(1), decay).state
  whole = resume(state, Fraction(9), decay)
  times = whole.solution.step_times()
  steps = times.size - 1
  expect resume(state, Fraction(9), decay, steps) == whole

  fewer = each(0..steps)
  expect resume(state, Fraction(9), decay, fewer) fails :too_many_steps(time)
    and time == times[fewer].to_float()
}

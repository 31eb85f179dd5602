// Every run ends, however short its steps get.

import dde { Fraction, History, solve }

// Stock comes in at 1 a day, and goes out at 2 a day while there is any. It runs out at time 1,
// and from then on each step crosses the switch.
fn restock(_time: F64, stock: [F64], _delayed: [List<F64>]) -> List<F64> {
  [if stock[0] > 0.0 { -1.0 } else { 1.0 }]
}

test "a run that chatters at a switch in its rate ends" {
  var calls = 0
  expect solve([], History(Fraction(0), [1.0]), Fraction(3), (time, stock, delayed) => {
    calls += 1
    expect calls < 100_000_000
    restock(time, stock, delayed)
  }) fails _
}

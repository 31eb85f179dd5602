// A brief pulse in the past has to arrive, however calm things are by the time that it does.

import dde { Fraction, History, solve }
import math { pi }

// The second variable adds up what the first one was, a delay ago.
fn deliver(change: F64, delayed: [F64]) -> List<F64> { [change, delayed[0]] }

test "a bump in the history arrives" {
  history =
    History.curve(Fraction(-1), Fraction(0), t => [(-10_000.0 * (t + 0.5).powi(2)).exp(), 0.0])
  run = solve([Fraction(1)], history, Fraction(1), (_, _, delayed) => deliver(0.0, delayed[0]))
  expect run.state.values[1].is_near(pi.sqrt() / 100.0, 1e-7)
}

test "a burst of orders on day 5 is delivered, however long that takes" {
  lead_time = each(30, 90, 180, 365, 730)
  history = History.constant(Fraction(-lead_time), Fraction(0), [0.0, 10.0])
  run = solve([Fraction(lead_time)], history, Fraction(2 * lead_time), (day, _, delayed) => {
    deliver(-2.0 * (day - 5.0) * (-(day - 5.0).powi(2)).exp(), delayed[0])
  })

  expect run.solution.at(5.0) is some([orders, _]) and orders.is_near(1.0, 1e-5)
  expect run.state.values[1].is_near(10.0 + pi.sqrt(), 1e-3)
}

// A solution ends at a pole in its rate, even if rounding keeps the rate finite there.

import dde { Fraction, History, solve }
import math { pi }

test "tan t isn't followed past its pole" {
  history = History.constant(Fraction(-1), Fraction(0), [0.0])
  expect solve([Fraction(1, 1000)], history, Fraction(2), (t, _, _) => [
    t.cos().powi(-2),
  ]) fails :step_too_small(time) and time.is_near(pi / 2.0, 1e-9)
}

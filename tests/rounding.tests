// A history's function is followed in spite of its rounding, and any function is taken or refused
// within a limit on work.

import dde { Fraction, History, solve }
import math { tau }

// Follows a function from -delay to 0, and stops the test if that takes more than so many calls.
fn follow(delay: Int, max_calls: Int, value_at: fn(F64) -> F64) -> History {
  var calls = 0
  History.curve(Fraction(-delay), Fraction(0), time => {
    calls += 1
    if calls > max_calls { panic("the fit has run away") }
    [value_at(time)]
  })
}

// Solves y' = y(t - delay) for one delay.
fn end_after(history: History) -> F64 {
  delay = history.end.minus(history.start)
  solve([delay], history, delay, (_, _, delayed) => [delayed[0][0]]).state.values[0]
}

fn expect_end(delay: Int, answer: F64, value_at: fn(F64) -> F64) {
  expect end_after(follow(delay, 20_000, value_at)).is_near(answer, 0.00001)
}

test "a wave with a large phase is followed" { expect_end(1, 0.525234, t => (t + 100_000.0).sin()) }

test "so is slow growth, less its start" {
  expect_end(1, -0.5, t => 1_000_000.0 * ((t / 1_000_000.0).exp() - 1.0))
}

test "so is a hanging chain" {
  expect_end(10, 0.016667, t => 10_000.0 * ((t / 10_000.0).cosh() - 1.0))
}

test "so is a weekly cycle by day number" {
  expect_end(7, 0.781831, t => (tau * (t + 20_826.0) / 7.0).sin())
}

test "so is a wave that's been added to a large number" {
  expect_end(1, -0.459698, t => (30_000.0 + t.sin()) - 30_000.0)
}

test "a jump is still refused" {
  expect follow(1, 20_000, t => F64(Int(t >= -0.3))) fails :rough_history(time)
    and time.is_near(-0.3, 1e-12)
}

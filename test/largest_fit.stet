// Draws histories that reach the limit on work, which takes too long for an unoptimized test.

import dde { Fraction, History, solve }

// Returns none if the function is refused. Each variable has the same values.
fn follow(variables: Size, max_calls: Int, value_at: fn(F64) -> F64) -> History? {
  var calls = 0
  History.curve(Fraction(-1), Fraction(0), time => {
    calls += 1
    if calls > max_calls { panic("the fit has gone past its limit") }
    List.filled(variables, value_at(time))
  }) catch :rough_history(_) {
    none
  }
}

fn main() {
  fast = follow(1, 20_000_000, t => (10_000.0 * t).sin()) else panic("a fast wave was refused")
  run = solve([Fraction(1)], fast, Fraction(1), (_, _, delayed) => [delayed[0][0]])
  if not run.state.values[0].is_near(-0.00019522, 1e-7) { panic("a fast wave's area is wrong") }

  // Each of these may be taken or refused. The limits are those in README.md.
  _ = follow(1, 20_000_000, t => (10_000_000.0 * t).sin())
  _ = follow(1, 20_000_000, t => (1.0 / (t - 1e-12)).sin())
  _ = follow(1, 20_000_000, t => (1e9 * t).sin().abs())
  _ = follow(991, 200_000, t => (10_000.0 * t).sin())
}

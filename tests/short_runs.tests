// A run can be only a few ticks long, or less than one. It has to be right, or fail.

import dde { Fraction, History, solve }

fn tenth_to_the(digits: Size) -> Fraction {
  Fraction.parse("1/1" + "0".repeat(digits)) else panic("it's a fraction")
}

test "a decay that's too fast for the ticks fails, and says why" {
  until = tenth_to_the(each(15, 18, 21))
  speed = 1.0 / until.to_float()
  expect solve([], History(Fraction(0), [1.0]), until, (_, y, _) => [
    -speed * y[0],
  ]) fails :step_too_small(time) and time.is_near(until.to_float(), 1e-19)
}

test "a slow decay over a very short run succeeds" {
  run = solve([], History(Fraction(0), [1.0]), tenth_to_the(21), (_, y, _) => [-y[0]])
  expect run.state.values == [1.0]
}

// The state remembers the options, however many runs it has been through.

import dde { Fraction, History, Options, Run, Tolerance, resume, solve }
import ./helpers { decay }

// Returns the third run of y' = -y, which goes from time 2 to 9.
fn third_run(options: Options) -> Run {
  history = History.constant(Fraction(-1), Fraction(0), [1.0])
  first = solve([Fraction(1)], history, Fraction(1, 3), decay, options)
  resume(resume(first.state, Fraction(2), decay).state, Fraction(9), decay)
}

test "a later run keeps the limit on a step" {
  max_step = Fraction(1, 32)
  expect third_run(Options { max_step }).solution.step_times()
    == List.filled_by(7 * 32 + 1, i => Fraction(2 * 32 + i, 32))
}

test "a later run keeps the depth" {
  depth = each(2, 7)
  expect third_run(Options { depth }).echoes.map(echo => echo.time)
    == List.filled_by(depth - 2, i => Fraction(i + 3))
}

test "a later run keeps the tolerance" {
  run = third_run(Options { tolerance: Tolerance { relative: 1e-12, absolute: 0.0 } })
  expect run.state.values[0].ln().is_near(-9.0, 1e-11)
}

test "a limit on a step that's longer than any run is no limit" {
  limited = third_run(Options { max_step: Fraction(Int.max_value()) })
  expect limited.solution.step_times() == third_run(Options {}).solution.step_times()
}

// The options, which a state remembers until it's given new ones. A greater depth has to work out
// past echoes again, and is in deepening.tests.

import dde { Change, Fraction, History, Options, Run, Tolerance, resume, solve, solve_with }
import ./helpers {
  blood, decay, deliver, feedback, feedback_at, held, keeps_limit, listed, reloaded, solve_plain,
  starting_at, tenth_to_the, unreached,
}

// Returns the third run of y' = -y, which goes from time 2 to 9.
fn third_run(options: Options) -> Run {
  history = History.constant(Fraction(-1), Fraction(0), [1.0])
  first = solve([Fraction(1)], history, Fraction(1, 3), decay, options)
  resume(resume(first.state, Fraction(2), decay).state, Fraction(9), decay)
}

test "a later run keeps the limit on a step" {
  max_step = Fraction(1, 32)
  expect third_run(Options { max_step }).solution.step_times()
    == List.filled_by(7 * 32 + 1, i => Fraction(2 * 32 + i, 32))
}

test "a later run keeps the depth" {
  depth = each(2, 7)
  expect third_run(Options { depth }).echoes.map(echo => echo.time)
    == List.filled_by(depth - 2, i => Fraction(i + 3))
}

test "a later run keeps the tolerance" {
  run = third_run(Options { tolerance: Tolerance { relative: 1e-12, absolute: 0.0 } })
  expect run.state.values[0].ln().is_near(-9.0, 1e-11)
}

test "a limit on a step that's longer than any run is no limit" {
  limited = third_run(Options { max_step: Fraction(Int.max_value()) })
  expect limited.solution.step_times() == third_run(Options {}).solution.step_times()
}

test "a limit on the step finds a brief pulse after a long calm" {
  max_step = Fraction(1, 10)
  run = solve_plain(0.0, 99, (time, _) => (-100.0 * (time - 70.0).powi(2)).exp(), Options {
    max_step,
  })

  expect run.state.values[0].is_near(0.177245385, 1e-6)
  expect keeps_limit(run, max_step)
}

test "a limit that no step could meet is refused" {
  tiny = Fraction(1, Int.max_value())
  max_step = each(Fraction(0), Fraction(-1), tiny.times(tiny))
  expect solve_plain(0.0, 1, (_, _) => 1.0, Options { max_step }) fails :bad_max_step(_)
}

test "a tighter tolerance applies from the state's time on" {
  options = Options { tolerance: Tolerance { relative: 1e-3 } }
  first = solve([], starting_at(1.0), Fraction(1), decay, options).state
  careful = first.with_tolerance(Tolerance { relative: 1e-12, absolute: 0.0 })
  state = each(careful, reloaded(resume(careful, Fraction(1), unreached).state))
  run = resume(state, Fraction(2), decay)
  expect run.solution.at(1.0) == first.values
  expect (run.state.values[0] / first.values[0]).is_near(F64(-1).exp(), 1e-10)
}

fn stock(day: F64, _values: [F64], delayed: [List<F64>]) -> List<F64> {
  demand = if 200.0 <= day < 207.0 { 20.0 } else { 10.0 }
  [max(0.0, 10.0 + 0.1 * (100.0 - delayed[0][0])) - demand]
}

test "short steps find a busy week after a calm half year" {
  calm = solve([Fraction(7)], held(7, [100.0]), Fraction(190), stock).state
  run = resume(calm.with_max_step(Fraction(1, 2)), Fraction(214), stock)
  expect keeps_limit(run, Fraction(1, 2))
  expect run.solution.at(207.0) is some([low]) and low.is_near(30.0, 0.001)
  expect run.state.values[0].is_near(54.5, 0.001)
}

test "a bad tolerance is refused before any solving" {
  tolerance = each(Tolerance { relative: 0.0 }, Tolerance { absolute: F64.nan() })
  expect feedback_at(Fraction(3, 2)).with_tolerance(tolerance) fails :bad_tolerance
}

test "a longest step is refused as it is at the start, however fine a change has made the ticks" {
  max_step = each(Fraction(0), Fraction(-1), tenth_to_the(25))
  changes: List<Change> = each([], [Change.switch(tenth_to_the(30))])
  expect feedback_at(Fraction(3, 2), changes: changes).with_max_step(max_step) fails :bad_max_step(
    named
  ) and named == max_step
  expect solve_with([Fraction(1)], held(1, [1.0]), changes, Fraction(6), unreached, Options {
    max_step,
  }) fails :bad_max_step(_)
}

test "a lesser depth lists fewer echoes, and the solution is as good" {
  (depth, echoes) = each((3, "2@2 3@3"), (0, ""))
  run = resume(feedback_at(Fraction(3, 2)).with_depth(depth), Fraction(6), feedback)
  expect listed(run.echoes) == echoes and run.solution.events().is_empty()
  expect run.state.values[0].is_near(-41.0 / 720.0, 1e-5)
}

test "a pulse between two changes still arrives sharply once the depth is 0" {
  changes = [Change.set(Fraction(200), 0, 100.0), Change.set(Fraction(200_001, 1000), 0, 0.0)]
  first = solve_with([Fraction(90)], held(90, [0.0, 0.0]), changes, Fraction(250), deliver)
  run = resume(first.state.with_depth(0), Fraction(400), deliver)
  expect run.echoes.is_empty() and run.state.values[1].is_near(0.1, 1e-9)
}

test "the options that the state already has change nothing" {
  options = Options { max_step: Fraction(3) }
  state = solve([Fraction(17)], held(17, [1.2]), Fraction(40), blood, options).state
  same = state.with_tolerance(Tolerance {}).with_depth(5).with_max_step(Fraction(3))
  expect resume(same, Fraction(340), blood) == resume(state, Fraction(340), blood)
}

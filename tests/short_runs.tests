// A run can be only a few ticks long, or less than one. It has to be right, or fail.

import dde { Fraction, History, Options, Tolerance, resume, solve }
import math { pi }
import ./helpers { tenth_to_the }

test "a decay that's too fast for the ticks fails, and says why" {
  until = tenth_to_the(each(15, 18, 21))
  speed = 1.0 / until.to_float()
  expect solve([], History(Fraction(0), [1.0]), until, (_, y, _) => [
    -speed * y[0],
  ]) fails :step_too_small(time) and time.is_near(until.to_float(), 1e-19)
}

test "a slow decay over a very short run succeeds" {
  run = solve([], History(Fraction(0), [1.0]), tenth_to_the(21), (_, y, _) => [-y[0]])
  expect run.state.values == [1.0]
}

// The last two have no slope at the start, and the wave has none at the end either.
type Motion = decay | ramp | wave

// `share` is how much of the run has gone by.
fn Motion.rate(self, share: F64, value: F64) -> F64 {
  match self {
    :decay => -value
    :ramp => 2.0 * share
    :wave => pi * (pi * share).sin()
  }
}

fn Motion.at(self, share: F64) -> F64 {
  match self {
    :decay => (-share).exp()
    :ramp => 1.0 + share * share
    :wave => 2.0 - (pi * share).cos()
  }
}

type Halvings = u8 where it <= 100
type Count = u8 where it >= 1

test "a run of any length, in any number of stages, is right or fails" (
  motion: Motion,
  halvings: Halvings,
  divisor: Count,
  stages: Count,
) {
  var until = Fraction(1, divisor)
  for _ in 0..halvings { until = until.times(Fraction(1, 2)) }

  length = until.to_float()
  var state = solve([], History(Fraction(0), [1.0]), Fraction(0), (_, _, _) => [0.0]).state
  for stage in 1..=Int(stages) {
    run = resume(state, until.times(Fraction(stage, stages)), (time, y, _) => {
      [motion.rate(time / length, y[0]) / length]
    }) catch :step_too_small(_) {
      // Only a run of under a few million ticks has a reason to.
      expect length < 2e-13
      return
    }

    (middle, end) = ((F64(stage) - 0.5) / F64(stages), F64(stage) / F64(stages))
    expect run.solution.at(middle * length) is some([y]) and y.is_near(motion.at(middle), 1e-5)
    expect run.state.values[0].is_near(motion.at(end), 1e-5)
    state = run.state
  }
}

test "a run or a stage of any length succeeds if nothing moves by more than the tolerance" {
  (until, motion) = (tenth_to_the(each(0..=40)), each(Motion.all))
  length = until.to_float()
  history = History.constant(Fraction(-1), Fraction(0), [1.0])
  var state = solve([Fraction(1)], history, Fraction(0), (_, _, _) => [0.0]).state
  for stage in 1..=3 {
    state = resume(state, until.times(Fraction(stage, 3)), (time, y, _) => {
      [3e-7 * motion.rate(time / length, y[0]) / length]
    }).state
  }

  expect state.values[0].is_near(1.0, 1e-6)
  expect resume(state, Fraction(1_000_000), (_, _, _) => [0.0]) succeeds
}

test "a run can end between two ticks at zero, with no absolute tolerance" {
  options = Options { tolerance: Tolerance { absolute: 0.0 } }
  run = solve([], History(Fraction(0), [1.0]), Fraction(1, 3), (_, _, _) => [-3.0], options)
  expect run.state.values[0].is_near(0.0, 1e-15)
  expect resume(run.state, Fraction(1, 3), (_, _, _) => [-3.0]).state == run.state
}

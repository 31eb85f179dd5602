import ./tests/helpers { feedback, held, listed }

test "y' = -y(t - 1) gives the textbook's values" {
  run = solve([Fraction(1)], held(1, [1.0]), Fraction(3), feedback)
  expect run.state.time() == Fraction(3) and run.state.values[0].is_near(-1.0 / 6.0, 1e-14)
  expect listed(run.echoes) == "1@1 2@2 3@3"
}

test "echoes that coincide are listed once, though floats would tell them apart" {
  delays = [Fraction(1, 10), Fraction(2, 10), Fraction(3, 10), Fraction(1, 10)]
  run = solve(delays, held(1, [1.0]), Fraction(9), feedback, Options { depth: 2 })
  expect listed(run.echoes) == "1/10@1 1/5@1 3/10@1 2/5@2 1/2@2 3/5@2"
}

test "echoes that differ are both listed, though floats couldn't tell them apart" {
  longer = Fraction(1).plus(Fraction(1, Int.max_value()))
  run = solve([Fraction(1), longer], held(2, [1.0]), Fraction(3, 2), feedback)
  expect run.echoes.map(echo => echo.time) == [Fraction(1), longer]
  expect run.state.values[0].is_near(-1.5, 1e-14)
}

test "a corner and a jump in the history echo too" {
  var history = History.constant(Fraction(4), Fraction(13, 3), [0.0])
  history.line_to(Fraction(5), [3.0])
  history.jump_to([10.0])
  run = solve([Fraction(1)], history, Fraction(13, 2), feedback)
  expect listed(run.echoes) == "16/3@1 6@1 19/3@2"

  // It falls by 1 until time 6, and then by the integral of 10 - 9/4 (t - 16/3)² from 5 to 11/2.
  expect run.state.values[0].is_near(9.0 - 5.0 + 0.75 / 216.0, 1e-13)
}

test "a short history is refused, and the missing span is named" {
  expect solve([Fraction(1), Fraction(5, 2)], held(2, [1.0]), Fraction(1), feedback) fails problem
    and problem == :short_history(Span { from: Fraction(-5, 2), to: Fraction(-2) })
    and "{problem}" == "the history is too short: it's missing -5/2 to -2"
}

test "other bad input is refused" {
  (one, history) = (Fraction(1), held(1, [1.0]))
  expect solve([Fraction(-1)], history, one, feedback) fails :negative_delay(_)
  expect solve([one], history, Fraction(-1), feedback) fails :not_forward(_)
  expect solve([one], history, Fraction(Int.max_value()), feedback) fails :out_of_range(_)
  expect solve([one], history, one, (_, _, _) => [1.0, 2.0]) fails :wrong_size(_)
  expect solve([one], history, one, (_, _, _) => []) fails :wrong_size(_)
  expect History(one, [1.0, F64.nan()]) fails :not_finite(_)

  tolerance = each(
    Tolerance { relative: 0.0 },
    Tolerance { relative: F64.epsilon() / 2.0 },
    Tolerance { relative: F64.infinity() },
    Tolerance { relative: F64.nan() },
    Tolerance { absolute: -1.0 },
    Tolerance { absolute: F64.infinity() },
  )

  expect solve([one], history, one, feedback, Options { tolerance }) fails :bad_tolerance
}

data OutOfStock { time: F64 }

test "the rate function's own failure is passed on" {
  expect solve([Fraction(1)], held(1, [1.0]), Fraction(9), (time, values, delayed) => {
    if values[0] < -0.1 { fail OutOfStock { time } }
    feedback(time, values, delayed)
  }) fails OutOfStock { .. }
}

test "the solution can be read anywhere in the run, and nowhere else" {
  solution = solve([Fraction(1)], held(1, [1.0]), Fraction(2), feedback).solution
  expect solution.at(0.0) == [1.0]
  expect solution.at(1.5) is some([value]) and value.is_near(-0.375, 1e-14)
  expect solution.at(2.0) is some([value]) and value.is_near(-0.5, 1e-14)
  expect solution.at(each(-1e-9, 2.000001, F64.nan(), F64.infinity())) is none
}

test "a run of no length has the initial values" {
  run = solve([Fraction(1)], held(1, [1.0]), Fraction(0), feedback)
  expect run.solution.at(0.0) == [1.0] and run.solution.step_times() == [Fraction(0)]
  expect run.echoes.is_empty() and run.state.values == [1.0]
}

test "the steps land on an echo and on the end, even when the end is a hair later" {
  hair = Fraction(1, Int.max_value()).times(Fraction(1, Int.max_value()))
  until = Fraction(1).plus(each(Fraction(0), hair, Fraction(1, 3)))
  times = solve([Fraction(1)], held(1, [1.0]), until, feedback).solution.step_times()
  expect times.first() == Fraction(0) and times.has(Fraction(1)) and times.last() == until
  expect every i in 1..times.size { times[i - 1].is_less_than(times[i]) }
}

test "an end between two ticks stands for the earlier one" {
  hair = Fraction(1, Int.max_value()).times(Fraction(1, Int.max_value()))
  until = each(hair, Fraction(1, 3_000_000))
  run = solve([Fraction(1)], held(1, [1.0]), until, feedback)
  expect run.solution.step_times() == [Fraction(0), until]
}

test "an echo a hair after the end waits for the next run" {
  hair = Fraction(1, Int.max_value()).times(Fraction(1, Int.max_value()))
  first = solve([Fraction(1)], held(1, [1.0]), Fraction(1).minus(hair), feedback)
  expect first.echoes.is_empty()
  expect listed(resume(first.state, Fraction(3, 2), feedback).echoes) == "1@1"
}

test "a rate can depend on the time, and there needn't be any delay" {
  history = History(Fraction(10), [F64(10).sin(), 1.0])
  run = solve([], history, Fraction(20), (time, y, _) => [time.cos(), -y[1]])
  expect run.echoes.is_empty()
  for i in 100..=200 {
    time = F64(i) / 10.0
    [wave, decay] = run.solution.at(time) else panic("it's inside the run")
    expect wave.is_near(time.sin(), 1e-5) and decay.is_near((10.0 - time).exp(), 1e-6)
  }
}

test "a later run gives the rate its own times, and joins the one before" {
  (start, pause) = (Fraction(10), Fraction(each(91..=99), 7))
  first = solve([], History(start, [F64(10).sin()]), pause, (time, _, _) => [time.cos()])
  second = resume(first.state, Fraction(20), (time, _, _) => [time.cos()])
  expect second.state.values[0].is_near(F64(20).sin(), 1e-5)
  expect first.solution.at(pause.to_float()) == first.state.values
  expect second.solution.at(pause.to_float()) == first.state.values
}

// Far from the start, y' = -y(t - d) decays like e^(-rt), where r = e^(rd).
test "a tiny delay doesn't force tiny steps, and still has its effect" {
  delay = Fraction(1, each(100, 10_000, 1_000_000_000))
  options = Options { tolerance: Tolerance { relative: 1e-9, absolute: 0.0 } }
  history = History.constant(Fraction(0).minus(delay), Fraction(0), [1.0])
  solution = solve([delay], history, Fraction(10), feedback, options).solution
  expect solution.step_times().size < 300

  var decay = 1.0
  for _ in 0..20 { decay = (decay * delay.to_float()).exp() }
  ([early], [late]) =
    (solution.at(2.0) else [], solution.at(10.0) else []) else panic("they're inside")
  expect (early / late).ln().is_near(8.0 * decay, 1e-8)
}

test "each problem says what went wrong" {
  (problem, message) = each(
    (Problem.rough_history(0.5), "the history's function isn't smooth near time 0.5"),
    (Problem.negative_delay(Fraction(-1, 3)), "a delay can't be negative, but one is -1/3"),
    (Problem.wrong_size(Sizes { expected: 1, found: 2 }), "expected 1 number, but got 2"),
    (Problem.not_finite(2.5), "a value or a rate isn't finite at time 2.5"),
    (Problem.step_too_small(1.0), "no step is short enough to meet the tolerance at time 1"),
    (Problem.too_many_steps(1.5), "the run used up its step_limit, and only got to time 1.5"),
  )

  expect "{problem}" == message
}

test "a refusal says what was wrong with the end or the options" {
  (until, options, message) = each(
    (-1, Options {}, "time has to move forward, and not from 0 to -1"),
    (
      Int(10).pow(18),
      Options {},
      "1000000000000000000 is too far to reach exactly with these delays and kinks",
    ),
    (1, Options { max_step: Fraction(0) }, "steps can't be as short as the max_step of 0"),
    (
      1,
      Options { tolerance: Tolerance { relative: 0.0 } },
      "a tolerance has to be finite, with relative >= 2^-52 and absolute >= 0",
    ),
  )

  expect solve([Fraction(1)], held(1, [1.0]), Fraction(until), feedback, options) fails problem
    and "{problem}" == message
}

// A change can be at any fraction, whatever the earlier runs were given.

import dde { Change, Fraction, History, Options, Tolerance, resume, resume_with, solve, solve_with }
import ./helpers { breed, deliver, feedback, held, listed, starting_at, still, tenth_to_the }

fn dose(time: Fraction) -> Change { Change.add(time, 0, 1.0) }

test "a change at a third is exact, whether it's given at the start or later" {
  (delays, history, changes) = ([Fraction(1)], held(1, [1.0]), [dose(Fraction(1, 3))])
  state = solve(delays, history, Fraction(1, each(3, 4)), feedback).state
  run = each(
    resume_with(state, changes, Fraction(3), feedback),
    solve_with(delays, history, changes, Fraction(3), feedback),
  )

  times = run.solution.step_times()
  expect run.state.values[0].is_near(-11.0 / 18.0, 1e-14)
  expect listed(run.echoes) == "1@1 4/3@1 2@2 7/3@2 3@3"
  expect times.has(Fraction(1, 3)) and run.echoes.all(echo => times.has(echo.time))
}

test "each of many runs can bring a new denominator" {
  var state = solve([Fraction(1)], held(1, [0.0, 0.0]), Fraction(0), still, Options {
    depth: each(0, 5),
  }).state

  var delivered = 0.0
  wait = Fraction(each(0, 1), 2)
  for day in 1..=500 {
    time = Fraction(day).plus(Fraction(1, 1000 + day))
    state = resume(state, time.minus(wait), deliver).state
    run = resume_with(state, [dose(time)], time, deliver)
    expect run.solution.events().map(event => event.time) == [time]
    state = run.state
    delivered += 599.0 - time.to_float()
  }

  values = resume(state, Fraction(600), deliver).state.values
  expect values[0] == 500.0 and values[1].is_near(delivered, 1e-8)
}

test "a fine time or period is kept exactly, or refused as out of range" {
  digits = each(1..=60)
  time = Fraction(1).plus(tenth_to_the(digits))
  change = each(dose(time), dose(Fraction(0)).repeated(time, 2))
  state = solve([Fraction(1)], held(1, [1.0]), Fraction(0), feedback).state
  if digits > 36 {
    expect resume_with(
      state,
      [dose(Fraction(1, 5)), change],
      Fraction(each(0, 3)),
      feedback,
    ) fails :out_of_range(named) and named == time
  } else {
    run = resume_with(state, [change], Fraction(3), feedback)
    expect run.solution.events().last()?.time == time
    expect run.echoes.any(echo => echo.time == time.plus(Fraction(1)))
  }
}

test "a fine time that's long past doesn't limit how far a run can go" {
  changes = [dose(tenth_to_the(35))]
  state = solve_with([Fraction(1)], held(1, [0.0]), changes, Fraction(9), still).state
  expect resume(state, Fraction(1_000_000_000), still).state.values == [1.0]
}

test "a first time that's out of reach is refused, but a time that never comes does no harm" {
  (far, fine) = (Fraction(Int.max_value()), tenth_to_the(60))
  expect solve_with([], starting_at(0.0), [dose(far)], Fraction(2), still) fails :out_of_range(time)
    and time == far

  once = dose(Fraction(1))
  changes = [once.repeated(far), once.repeated(fine, 1), dose(far.plus(fine)).repeated(fine, 0)]
  expect solve_with([], starting_at(0.0), changes, Fraction(2), still).state.values == [2.0]
}

test "a pulse of any width still arrives whole after a change with another denominator" {
  (width, has_jumps) = (tenth_to_the(each(1..=30)), each(false, true))
  (start, height) = (Fraction(-1, 2), 1.0 / width.to_float())
  var history = History.constant(Fraction(-1), start, [0.0, 0.0])
  if has_jumps { history.jump_to([height, 0.0]) }
  history.line_to(start.plus(width), [height, 0.0])
  if has_jumps { history.jump_to([0.0, 0.0]) }
  history.line_to(start.plus(width).plus(width), [0.0, 0.0])
  history.hold_until(Fraction(0))

  changes = [Change.switch(Fraction(1, 7))]
  run = solve_with([Fraction(1)], history, changes, Fraction(1), deliver, Options { depth: 0 })

  // A peak's three corners aren't tracked, and each can add an error of about the tolerance.
  expect run.state.values[1].is_near(1.0, if has_jumps { 1e-14 } else { 1e-5 })
}

test "a jump stays in its place when a run stops a hair later and takes a change there" {
  (start, width) = (Fraction(each(0, 1)), tenth_to_the(25))
  end = start.plus(width)
  first = solve_with(
    [Fraction(1)],
    held(1, [0.0, 0.0]),
    [Change.set(start, 0, 1e25)],
    end,
    still,
    Options { depth: each(0, 5) },
  )
  second = resume_with(first.state, [Change.set(end, 0, 0.0)], Fraction(3), deliver)
  expect second.state.values[1].is_near(1.0, 1e-14)
}

test "a curving past is as good as before after many new denominators" {
  options = Options { tolerance: Tolerance { relative: 1e-11, absolute: 0.0 } }
  var state = solve([Fraction(1)], held(1, [0.5]), Fraction(0), breed, options).state
  var plain = copy state
  for year in 1..=60 {
    // The two harvests are so close that they make no difference.
    (time, until) = (Fraction(year), Fraction(year).plus(Fraction(1, 3)))
    later = if year % 7 == 0 { time.plus(Fraction(1, 10_000_000_000_000 + year)) } else { time }
    plain = resume_with(plain, [Change.multiply(time, 0, 0.7)], until, breed).state
    state = resume_with(state, [Change.multiply(later, 0, 0.7)], until, breed).state
    expect state.values[0].is_near(plain.values[0], 1e-11)
  }
}

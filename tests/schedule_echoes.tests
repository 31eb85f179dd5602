// A change is a kink, and its jump arrives through each delay.

import bytes
import dde { Change, Fraction, Options, resume, resume_with, solve, solve_with }
import json
import ./helpers { breed, deliver, held, listed, reloaded, still }

test "an echo that falls on a change keeps its depth, and the count starts afresh" {
  (delays, options) = ([Fraction(1), Fraction(0)], Options { depth: 3 })
  changes = [Change.switch(Fraction(2))]
  whole = solve_with(delays, held(1, [0.0]), changes, Fraction(9), still, options)
  expect listed(whole.echoes) == "1@1 2@2 3@1 4@2 5@3"

  first = solve(delays, held(1, [0.0]), Fraction(2), still, options)
  expect first.echoes + resume_with(first.state, changes, Fraction(9), still).echoes == whole.echoes
}

test "a short pulse between two changes arrives sharply at a depth of 0" {
  (start, width) = (Fraction(200), Fraction(1, each(1000, 1024)))
  changes = [Change.set(start, 0, 100.0), Change.set(start.plus(width), 0, 0.0)]
  (history, pause) = (held(90, [0.0, 0.0]), Fraction(each(200, 250, 400)))
  first = solve_with([Fraction(90)], history, changes, pause, deliver, Options { depth: 0 })
  second = resume(reloaded(first.state), Fraction(400), deliver)
  expect second.state.values[1].is_near(100.0 * width.to_float(), 1e-15)
  expect first.echoes.is_empty() and second.echoes.is_empty()
}

test "so does a jump whose delay is far shorter than the steps before it" {
  (history, changes) = (held(1, [0.0, 0.0]), [Change.set(Fraction(1000), 0, 1.0)])
  run = solve_with([Fraction(1)], history, changes, Fraction(2000), deliver, Options { depth: 0 })
  expect run.solution.step_times().has(Fraction(1001)) and run.state.values[1].is_near(999.0, 1e-10)
}

test "a yearly harvest echoes each year, and the state doesn't grow" {
  harvest = Change.multiply(Fraction(3, 4), 0, 0.7).repeated(Fraction(1))
  run = solve_with([Fraction(1)], held(1, [0.5]), [harvest], Fraction(10), breed)
  expect run.state.values[0].is_near(0.5871, 2e-5)
  expect listed(run.echoes)
    == "1@1 7/4@1 2@2 11/4@1 3@3 15/4@1 4@4 19/4@1 5@5 23/4@1 27/4@1 31/4@1 35/4@1 39/4@1"

  early = resume(run.state, Fraction(100), breed).state
  late = resume(early, Fraction(10_000), breed).state
  expect [early, late].all(state => state.values[0].is_near(0.58703, 2e-5))
  expect json.encode(late).size < 2 * json.encode(early).size
  expect bytes.encode(late).size < 2 * bytes.encode(early).size
}

test "100,000 separate changes can be given latest first" {
  changes = List.filled_by(100_000, i => Change.add(Fraction(100_000 - i, 10), 0, 1.0))
  run = solve_with([Fraction(1)], held(1, [0.0]), changes, Fraction(10_000), still)
  expect run.state.values == [100_000.0]
}

test "a repeat with a tiny period runs into the step limit" {
  changes = [Change.add(Fraction(0), 0, 1.0).repeated(Fraction(1, 1_000_000_000))]
  (delays, until) = ([Fraction(1)], Fraction(10_000))
  expect solve_with(
    delays,
    held(1, [0.0]),
    changes,
    until,
    still,
    step_limit: 1000,
  ) fails :too_many_steps(time) and time.is_near(1e-6, 1e-15)
}

// A state doesn't grow with the length of a run, or with the changes that it has made.

import bytes
import dde { Change, Fraction, Options, resume, resume_with, solve, solve_with }
import json
import ./helpers { blood, breed, feedback, feedback_at, held, listed, reloaded, still }

test "the state doesn't grow with the length of the run" {
  run = solve([Fraction(17)], held(17, [1.2]), Fraction(each(200, 20_000)), blood)
  expect bytes.encode(run.state).size < 3_000
}

test "a harvest can settle cheaply in a state that doesn't grow, and go on at the default depth" {
  (delays, history) = ([Fraction(1)], held(1, [0.5]))
  harvest = [Change.multiply(Fraction(3, 4), 0, 0.7).repeated(Fraction(3, 2))]
  early = solve_with(delays, history, harvest, Fraction(99), breed, Options { depth: 0 }).state
  late = resume(early, Fraction(9999), breed).state
  expect bytes.encode(late).size < 2 * bytes.encode(early).size
  expect listed(resume(late.with_depth(5), Fraction(10_000), breed).echoes) == "39997/4@1 39999/4@3"
}

test "a harvest's state doesn't grow at a very great depth" {
  harvest = [Change.multiply(Fraction(1), 0, 0.9).repeated(Fraction(1))]
  (until, options) = (Fraction(each(100, 10_000)), Options { depth: 1_000_000 })
  state = solve_with([Fraction(1)], held(1, [0.5]), harvest, until, breed, options).state
  expect state.values[0].is_near(0.84180, 0.0001) and json.encode(state).size < 3000
}

type Sixths = u8 where 1 <= it <= 6
type Few = List<Sixths> where 1 <= it.size <= 3

// Every period goes evenly into both times, so the same echoes are still to come at each.
test "no state grows with its changes, at any depth that it has or had" (
  delays: Few,
  periods: Few,
  doublings: (Sixths, Sixths),
  is_staged: Bool,
) {
  (first_depth, depth) = (Size(1 << (4 * Int(doublings.0))), Size(1 << (4 * Int(doublings.1))))
  changes = periods.map(period => Change.add(Fraction(0), 0, 1.0).repeated(Fraction(period, 6)))
  lengths = delays.map(delay => Fraction(delay, 6))
  start =
    solve_with(lengths, held(1, [0.0]), changes, Fraction(0), still, Options { depth: first_depth })
  early = resume(start.state.with_depth(depth), Fraction(20), still).state
  var late = copy early
  for stage in (if is_staged { 3 } else { 12 })..=12 {
    late = resume(reloaded(late), Fraction(10 * stage), still).state
  }

  expect json.encode(late).size < json.encode(early).size * 11 / 10
  expect late.with_depth(0).with_depth(5) succeeds
}

test "changes in runs of no length don't make the state grow" {
  var state = feedback_at(Fraction(1), 0)
  for _ in 0..1000 {
    state = resume_with(state, [Change.switch(Fraction(1))], Fraction(1), feedback).state
  }

  expect bytes.encode(state).size < 1000
}

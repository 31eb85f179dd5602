// A greater depth lists every echo that it would have listed all along, or else is refused.

import bytes
import dde { Change, Fraction, Options, State, Tolerance, TooDeep, resume, resume_with, solve_with }
import json
import ./helpers {
  breed, echoes_until, feedback, feedback_at, held, listed, reloaded, starting_at, still,
}

test "echoes that were too deep come back, counted from the joints and changes" {
  state = reloaded(feedback_at(Fraction(5, 2), each(0, 1, 2), [Change.switch(Fraction(1, 3))]))
  expect echoes_until(9, state.with_depth(4)) == "3@3 10/3@3 4@4 13/3@4"
}

test "so do those that a lesser depth dropped" {
  state = feedback_at(Fraction(5, 2), 5).with_depth(0).with_depth(5)
  expect echoes_until(9, state) == "3@3 4@4 5@5"
}

test "a change still echoes exactly after the grid has been remade without it" {
  first = feedback_at(Fraction(2), 0, [Change.switch(Fraction(1, 3))])
  second = resume_with(first, [Change.switch(Fraction(15, 7))], Fraction(3), feedback).state
  expect echoes_until(5, second.with_depth(4)) == "22/7@1 10/3@3 4@4 29/7@2 13/3@4"
}

test "the solution goes on from the same past, though the grid is remade for a greater depth" {
  first = feedback_at(Fraction(2), 0, [Change.add(Fraction(1, 3), 0, 1.0)])
  state = resume_with(first, [Change.switch(Fraction(15, 7))], Fraction(3), feedback).state
  careful = state.with_tolerance(Tolerance { relative: 1e-12, absolute: 1e-12 })
  (deep, shallow) =
    (resume(careful.with_depth(5), Fraction(6), feedback), resume(careful, Fraction(6), feedback))
  expect deep.solution.at(3.0) == state.values
  expect deep.state.values[0].is_near(shallow.state.values[0], 1e-9)
}

test "a lone joint serves any depth" {
  expect echoes_until(103, feedback_at(Fraction(100), 0).with_depth(102)) == "101@101 102@102"
}

test "so does an equation with no delays" {
  changes = [Change.switch(Fraction(0)).repeated(Fraction(1))]
  state = solve_with([], starting_at(1.0), changes, Fraction(9), still, Options { depth: 0 }).state
  expect resume(state.with_depth(1 << 56), Fraction(20), still).echoes.is_empty()
}

test "a harvest can settle cheaply in a state that doesn't grow, and go on at the default depth" {
  (delays, history) = ([Fraction(1)], held(1, [0.5]))
  harvest = [Change.multiply(Fraction(3, 4), 0, 0.7).repeated(Fraction(3, 2))]
  early = solve_with(delays, history, harvest, Fraction(99), breed, Options { depth: 0 }).state
  late = resume(early, Fraction(9999), breed).state
  expect bytes.encode(late).size < 2 * bytes.encode(early).size
  expect listed(resume(late.with_depth(5), Fraction(10_000), breed).echoes) == "39997/4@1 39999/4@3"
}

test "a harvest's state doesn't grow at a very great depth" {
  harvest = [Change.multiply(Fraction(1), 0, 0.9).repeated(Fraction(1))]
  (until, options) = (Fraction(each(100, 10_000)), Options { depth: 1_000_000 })
  state = solve_with([Fraction(1)], held(1, [0.5]), harvest, until, breed, options).state
  expect state.values[0].is_near(0.84180, 0.0001) and json.encode(state).size < 3000
}

type Sixths = u8 where 1 <= it <= 6
type Few = List<Sixths> where 1 <= it.size <= 3

// Every period goes evenly into both times, so the same echoes are still to come at each.
test "no state grows with its changes, at any depth that it has or had" (
  delays: Few,
  periods: Few,
  doublings: (Sixths, Sixths),
  is_staged: Bool,
) {
  (first_depth, depth) = (Size(1 << (4 * Int(doublings.0))), Size(1 << (4 * Int(doublings.1))))
  changes = periods.map(period => Change.add(Fraction(0), 0, 1.0).repeated(Fraction(period, 6)))
  lengths = delays.map(delay => Fraction(delay, 6))
  start =
    solve_with(lengths, held(1, [0.0]), changes, Fraction(0), still, Options { depth: first_depth })
  early = resume(start.state.with_depth(depth), Fraction(20), still).state
  var late = copy early
  for stage in (if is_staged { 3 } else { 12 })..=12 {
    late = resume(reloaded(late), Fraction(10 * stage), still).state
  }

  expect json.encode(late).size < json.encode(early).size * 11 / 10
  expect late.with_depth(0).with_depth(5) succeeds
}

test "changes in runs of no length don't make the state grow" {
  var state = feedback_at(Fraction(1), 0)
  for _ in 0..1000 {
    state = resume_with(state, [Change.switch(Fraction(1))], Fraction(1), feedback).state
  }

  expect bytes.encode(state).size < 1000
}

test "a depth is refused just while a forgotten kink could still echo within it" {
  state = feedback_at(Fraction(7), 1, [Change.switch(Fraction(1, 3)), Change.switch(Fraction(1))])
  expect state.with_depth(7) fails TooDeep(refused)
    and "{refused}" == "the state has forgotten kinks that a depth of 7 needs, and takes at most 6"
  expect echoes_until(20, state.with_depth(6)) == ""
  expect echoes_until(20, resume(state, Fraction(22, 3), feedback).state.with_depth(7)) == "8@7"
}

test "a state that was edited to have roots in its future doesn't panic" {
  text = json.encode(feedback_at(Fraction(7), 1, [Change.switch(Fraction(6))]))
  (root, forgotten) = (`"times":["6"]`, `"forgotten":"0"`)
  expect text.contains(root) and text.contains(forgotten)
  expect json.decode<State>(text.replace(root, `"times":["9","6"]`)).with_depth(3) succeeds
  expect json.decode<State>(text.replace(forgotten, `"forgotten":"9"`)).with_depth(3) fails TooDeep(
    _
  )
}

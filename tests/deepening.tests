// A greater depth lists every echo that it would have listed all along, or else is refused.

import dde {
  Change, Fraction, History, Options, State, Tolerance, TooDeep, resume, resume_with, solve,
  solve_with,
}
import json
import ./helpers { echoes_until, feedback, feedback_at, reloaded, starting_at, still }

test "echoes that were too deep come back, counted from the joints and changes" {
  state = reloaded(feedback_at(Fraction(5, 2), each(0, 1, 2), [Change.switch(Fraction(1, 3))]))
  expect echoes_until(9, state.with_depth(4)) == "3@3 10/3@3 4@4 13/3@4"
}

test "so do those that a lesser depth dropped" {
  state = feedback_at(Fraction(5, 2), 5).with_depth(0).with_depth(5)
  expect echoes_until(9, state) == "3@3 4@4 5@5"
}

test "a change still echoes exactly after the grid has been remade without it" {
  first = feedback_at(Fraction(2), 0, [Change.switch(Fraction(1, 3))])
  second = resume_with(first, [Change.switch(Fraction(15, 7))], Fraction(3), feedback).state
  expect echoes_until(5, second.with_depth(4)) == "22/7@1 10/3@3 4@4 29/7@2 13/3@4"
}

test "the solution goes on from the same past, though the grid is remade for a greater depth" {
  first = feedback_at(Fraction(2), 0, [Change.add(Fraction(1, 3), 0, 1.0)])
  state = resume_with(first, [Change.switch(Fraction(15, 7))], Fraction(3), feedback).state
  careful = state.with_tolerance(Tolerance { relative: 1e-12, absolute: 1e-12 })
  (deep, shallow) =
    (resume(careful.with_depth(5), Fraction(6), feedback), resume(careful, Fraction(6), feedback))
  expect deep.solution.at(3.0) == state.values
  expect deep.state.values[0].is_near(shallow.state.values[0], 1e-9)
}

test "a lone joint serves any depth" {
  expect echoes_until(103, feedback_at(Fraction(100), 0).with_depth(102)) == "101@101 102@102"
}

test "so does an equation with no delays" {
  changes = [Change.switch(Fraction(0)).repeated(Fraction(1))]
  state = solve_with([], starting_at(1.0), changes, Fraction(9), still, Options { depth: 0 }).state
  expect resume(state.with_depth(1 << 56), Fraction(20), still).echoes.is_empty()
}

test "a depth is refused just while a forgotten kink could still echo within it" {
  state = feedback_at(Fraction(7), 1, [Change.switch(Fraction(1, 3)), Change.switch(Fraction(1))])
  expect state.with_depth(7) fails TooDeep(refused)
    and "{refused}" == "the state has forgotten kinks that a depth of 7 needs, and takes at most 6"
  expect echoes_until(20, state.with_depth(6)) == ""
  expect echoes_until(20, resume(state, Fraction(22, 3), feedback).state.with_depth(7)) == "8@7"
}

test "a state that's too young to have dropped an echo takes any depth, though it forgot a joint" {
  var history = History.constant(Fraction(-1), Fraction(-1, 2), [1.0])
  history.hold_until(Fraction(0))
  young = solve([Fraction(1)], history, Fraction(7), feedback, Options { depth: 8 }).state
  expect echoes_until(20, young.with_depth(9)) == "15/2@8 8@8 17/2@9 9@9"

  older = resume(young, Fraction(29, 4), feedback).state
  expect older.with_depth(9) fails TooDeep { depth: 9, greatest: 8 }
}

test "a repeating schedule can keep a depth beyond the default, but can't get it back" {
  state =
    feedback_at(Fraction(100), 8, [Change.multiply(Fraction(1), 0, 0.9).repeated(Fraction(1))])
  expect state.with_depth(8) succeeds
  expect state.with_depth(2).with_depth(8) fails TooDeep { depth: 8, greatest: 5 }
}

test "a state that was edited to have roots in its future doesn't panic" {
  text = json.encode(feedback_at(Fraction(7), 1, [Change.switch(Fraction(6))]))
  (root, forgotten) = (`"times":["6"]`, `"forgotten":"0"`)
  expect text.contains(root) and text.contains(forgotten)
  expect json.decode<State>(text.replace(root, `"times":["9","6"]`)).with_depth(3) succeeds
  expect json.decode<State>(text.replace(forgotten, `"forgotten":"9"`)).with_depth(3) fails TooDeep(
    _
  )
}

// Saving a state, and carrying on from it later.

import bytes
import dde { Fraction, History, Run, State, resume, solve }
import json

// Mackey and Glass's model of blood cells. It's chaotic, so any slip in a saved state would grow.
fn blood(_time: F64, cells: [F64], delayed: [List<F64>]) -> List<F64> {
  [0.2 * delayed[0][0] / (1.0 + delayed[0][0].powi(10)) - 0.1 * cells[0]]
}

fn blood_until(until: Fraction) -> Run {
  solve([Fraction(17)], History.constant(Fraction(-17), Fraction(0), [1.2]), until, blood)
}

test "a saved state carries on exactly as the original does" {
  state = blood_until(each(Fraction(0), Fraction(10, 3), Fraction(34), Fraction(200))).state
  saved =
    each(json.try_decode<State>(json.encode(state)), bytes.try_decode<State>(bytes.encode(state)))
  restored = saved else panic("a state reads back")
  (expected, found) = (resume(state, Fraction(900), blood), resume(restored, Fraction(900), blood))
  expect found.state.values == expected.state.values and found.echoes == expected.echoes
  expect found.solution.step_times() == expected.solution.step_times()
}

test "the state doesn't grow with the length of the run" {
  expect bytes.encode(blood_until(Fraction(each(200, 20_000))).state).size < 3_000
}

test "a state whose parts disagree isn't read" {
  text = json.encode(blood_until(Fraction(20)).state)
  (before, after) = each(
    (`"time":"20"`, `"time":"25"`),
    (`"values":[`, `"values":[1,`),
    (`"delays":["`, `"delays":["1`),
    (`"max_depth":5`, `"max_depth":1`),
    (`"start":"`, `"start":"-`),
    (`"next_length":"`, `"next_length":"-`),
    (`"relative":`, `"relative":-`),
  )

  expect text.contains(before) and json.try_decode<State>(text.replace(before, after)) is none
}

// Saving a state, and carrying on from it later.

import bytes
import dde { Fraction, History, Options, Run, State, Tolerance, resume, solve }
import json
import ./helpers { blood }
import ./model { Case, Cells, Legs }

fn blood_until(until: Fraction) -> Run {
  solve([Fraction(17)], History.constant(Fraction(-17), Fraction(0), [1.2]), until, blood)
}

test "a saved state carries on exactly as the original does" {
  state = blood_until(each(Fraction(0), Fraction(10, 3), Fraction(34), Fraction(200))).state
  saved =
    each(json.try_decode<State>(json.encode(state)), bytes.try_decode<State>(bytes.encode(state)))
  restored = saved else panic("a state reads back")
  (expected, found) = (resume(state, Fraction(900), blood), resume(restored, Fraction(900), blood))
  expect found.state.values == expected.state.values and found.echoes == expected.echoes
  expect found.solution.step_times() == expected.solution.step_times()
}

// Saves the state in each format, and expects the same run from what's read back.
fn expect_same_when_saved(
  state: State,
  until: Fraction,
  rate: fn(F64, [F64], [List<F64>]) -> List<F64>,
) {
  expected = resume(state, until, rate)
  from_json = json.decode<State>(json.encode(state))
  from_bytes = bytes.try_decode<State>(bytes.encode(state)) else panic("a state reads back")
  for restored in [from_json, from_bytes] {
    expect restored == state and resume(restored, until, rate) == expected
  }
}

test "any system can be saved wherever it's stopped, with any options" (
  case: Case,
  legs: Legs,
  depth: Cells,
  digits: (Cells, Cells),
  step: Cells?,
) {
  (relative, absolute) = (F64(0.1).powi(digits.0 + 2), F64(0.1).powi(digits.1 + 2))
  max_step = step.map(size => Fraction(size + 1, 13))
  options = Options { tolerance: Tolerance { relative, absolute }, depth, max_step }
  for run in case.solve_in_legs(legs, options) {
    until = run.state.time().plus(Fraction(2))
    expect_same_when_saved(run.state, until, (_, _, delayed) => case.rate(delayed))
  }
}

test "a fitted history can be saved, with the largest and smallest numbers" {
  start = Fraction(-1_800_000_000, 7)
  delays = [Fraction(1), Fraction(0), Fraction(1, 1_000_003)]
  history = History.curve(start.minus(Fraction(1)), start, time => {
    [(time - start.to_float()).sin(), F64.max_value(), 5e-324]
  })

  until = start.plus(Fraction(each(0, 1), 3))
  state = solve(delays, history, until, (_, _, delayed) => [delayed[0][0], 0.0, 0.0]).state
  expect_same_when_saved(state, start.plus(Fraction(2)), (_, _, delayed) => {
    [delayed[0][0], 0.0, 0.0]
  })
}

test "a state with no delays can be saved" {
  state = solve([], History(Fraction(0), [1.0, 0.0]), Fraction(1), (_, y, _) => [y[1], -y[0]]).state
  expect_same_when_saved(state, Fraction(9), (_, y, _) => [y[1], -y[0]])
}

test "a state whose parts disagree isn't read" {
  text = json.encode(blood_until(Fraction(20)).state)
  (before, after) = each(
    (`"time":"20"`, `"time":"25"`),
    (`"values":[`, `"values":[1,`),
    (`"delays":["`, `"delays":["1`),
    (`"max_depth":5`, `"max_depth":1`),
    (`"start":"`, `"start":"-`),
    (`"next_length":"`, `"next_length":"-`),
    (`"relative":`, `"relative":-`),
  )

  expect text.contains(before) and json.try_decode<State>(text.replace(before, after)) is none
}

test "a state isn't read if any one step has the wrong number of variables" {
  parts =
    json.encode(blood_until(Fraction(20)).state).split_text(`"curves":[`).map(part => "{part}")
  var damaged = copy parts
  step = each(1..parts.size)
  damaged[step] = parts[step].cut('}').0 + "}," + parts[step]
  expect json.try_decode<State>(parts.join(`"curves":[`)) is not none
  expect json.try_decode<State>(damaged.join(`"curves":[`)) is none
}

// Stages that each end a thousandth later add three digits to the time.
test "a state can be saved however many digits its time has" {
  var until = Fraction(1)
  for _ in 0..1700 { until = until.times(Fraction(1001, 1000)) }
  expect_same_when_saved(blood_until(until).state, Fraction(9), blood)
}

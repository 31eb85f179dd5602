// States that earlier versions saved still resume, and take changes and new options. Those versions
// wrote the files in golden/, so they mustn't be written again.

import bytes
import dde { Change, Fraction, Options, State, Tolerance, TooDeep, resume, resume_with, solve }
import json
import ./helpers {
  accumulate, echoes_until, feedback, feedback_at, keeps_limit, listed, reloaded, starting_at,
  still, unreached,
}

// `accumulate` at time 1/300, with a delay of 90 and a depth of 0. Its history is 100 from -40 to
// -39, and otherwise 0.
const orders_json: [u8] = embed "golden/orders.json"
const orders_bytes: [u8] = embed "golden/orders.bin"

// `feedback` at time 3/2, from the version before schedules.
const feedback_json: [u8] = embed "golden/feedback.json"
const feedback_bytes: [u8] = embed "golden/feedback.bin"

// `still` at time 1, from the same version. It has only counted its max_step of 1/10 in ticks.
const limited_json: [u8] = embed "golden/limited.json"

// `feedback` at time 3/2, after a change that added 1 at 1/3, from the version before new options.
const dosed_json: [u8] = embed "golden/dosed.json"
const dosed_bytes: [u8] = embed "golden/dosed.bin"

test "one day's orders arrive from a state that an earlier version saved" {
  saved =
    each(json.try_decode<State>(orders_json.utf8_lossy()), bytes.try_decode<State>(orders_bytes))
  run = resume(saved else panic("an old state still reads"), Fraction(90), accumulate)
  expect run.state.values[0].is_near(100.0, 0.02)
}

test "a state that an earlier version saved takes changes" {
  saved = each(
    json.try_decode<State>(feedback_json.utf8_lossy()),
    bytes.try_decode<State>(feedback_bytes),
  )
  state = saved else panic("an old state still reads")
  run = resume_with(state, [Change.add(Fraction(12, 7), 0, 1.0)], Fraction(3), feedback)
  expect run.state.values[0].is_near(23.0 / 42.0, 1e-14) and listed(run.echoes) == "2@2 19/7@1 3@3"
}

test "the limit on a step still holds, in a state of either version" {
  max_step = Fraction(1, 10)
  fresh = solve([], starting_at(1.0), Fraction(1), still, Options { max_step }).state
  state = each(reloaded(fresh), json.decode<State>(limited_json))
  run = resume_with(state, [Change.add(Fraction(12, 7), 0, 1.0)], Fraction(3), still)

  // The steps are no shorter than they need be, apart from the three that follow the change.
  expect run.solution.step_times().size == 22 + 3
  expect keeps_limit(run, max_step)
}

test "the longest step stays until it's removed, in a state of either version" {
  max_step = Fraction(1, 10)
  fresh = solve([], starting_at(1.0), Fraction(1), still, Options { max_step }).state
  state = each(fresh, json.decode<State>(limited_json))
  loose = state.with_tolerance(Tolerance { relative: 1e-3 })
  expect keeps_limit(resume(loose, Fraction(1000), still), max_step)

  // A new grid mustn't bring the limit back.
  changes: List<Change> = each([], [Change.switch(Fraction(12, 7))])
  free = reloaded(state.with_max_step(none))
  expect resume_with(free, changes, Fraction(1000), still).solution.step_times().size < 100
}

test "new options are saved and go with new changes, in a state of either version" {
  first = each(
    feedback_at(Fraction(3, 2), changes: [Change.add(Fraction(1, 3), 0, 1.0)]),
    json.decode<State>(dosed_json),
    bytes.try_decode<State>(dosed_bytes) else panic("an old state still reads"),
  )

  changed = first.with_depth(2).with_max_step(Fraction(1, 7))
  state = each(changed, reloaded(resume(changed, Fraction(3, 2), unreached).state))
  run = resume_with(state, [Change.add(Fraction(12, 7), 0, 1.0)], Fraction(4), feedback)
  expect listed(run.echoes) == "2@2 7/3@2 19/7@1 26/7@2"
  expect run.solution.events().map(event => event.time) == [Fraction(12, 7)]
  expect keeps_limit(run, Fraction(1, 7)) and run.state.values[0].is_near(-0.363725, 1e-5)
}

test "an old state takes any depth while it's too young to have dropped an echo" {
  expect echoes_until(9, json.decode<State>(dosed_json).with_depth(7))
    == "2@2 7/3@2 3@3 10/3@3 4@4 13/3@4 5@5 16/3@5 6@6 19/3@6 7@7 22/3@7"

  state = json.decode<State>(feedback_json)
  expect echoes_until(9, resume(state, Fraction(4), feedback).state.with_depth(6)) == "5@5 6@6"
  expect resume(state, Fraction(9, 2), feedback).state.with_depth(6) fails TooDeep {
    depth: 6,
    greatest: 5,
  }
}

test "after that, it takes one once all that it may have lost has stopped echoing" {
  orders = json.decode<State>(orders_json)
  expect orders.with_depth(1) fails TooDeep { depth: 1, greatest: 0 }

  later = resume_with(orders, [Change.switch(Fraction(100))], Fraction(180), still).state
  expect later.with_depth(3) fails TooDeep { depth: 3, greatest: 2 }
  expect listed(resume(later.with_depth(2), Fraction(900), still).echoes) == "190@1 280@2"

  dosed = json.decode<State>(dosed_json).with_depth(1)
  expect resume(dosed, Fraction(4), feedback).state.with_depth(4) fails TooDeep { greatest: 2, .. }
  expect echoes_until(9, resume(dosed, Fraction(11, 2), feedback).state.with_depth(4)) == ""
}

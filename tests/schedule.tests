// Making changes at known times, and carrying them from one run to the next.

import dde {
  BadChange, Change, Flaw, Fraction, History, Run, State, resume, resume_with, solve, solve_with,
}
import json
import ./helpers { reloaded, starting_at, still, tenth_to_the, unreached }

fn clear_drug(_time: F64, values: [F64], _delayed: [List<F64>]) -> List<F64> { [-0.1 * values[0]] }

fn events_of(run: Run) -> Text {
  run.solution.events()
    .map(event => "{event.time}: {shown(event.before)} to {shown(event.after)}")
    .join(", ")
}

fn shown(values: [F64]) -> Text { "{(values[0] * 1000.0).round() / 1000.0}" }

test "a dose is repeated so many times in all" {
  doses = Change.add(Fraction(0), 0, 100.0).repeated(Fraction(8), times: 3)
  run = solve_with([], starting_at(0.0), [doses], Fraction(24), clear_drug)
  expect events_of(run) == "0: 0 to 100, 8: 44.933 to 144.933, 16: 65.123 to 165.123"
  expect shown(run.state.values) == "74.194" and run.echoes.is_empty()
}

test "a dose at the very end is made by that run, and not by the next" {
  doses = Change.add(Fraction(0), 0, 100.0).repeated(Fraction(8))
  run = solve_with([], starting_at(0.0), [doses], Fraction(24), clear_drug)
  expect events_of(run).ends_with("16: 65.123 to 165.123, 24: 74.194 to 174.194")
  expect shown(run.state.values) == "174.194"
  expect events_of(resume(reloaded(run.state), Fraction(each(24, 25)), clear_drug)) == ""
  expect events_of(resume(reloaded(run.state), Fraction(32), clear_drug)) == "32: 78.271 to 178.271"
}

test "changes at one time are made in the order given, with an earlier run's first" {
  (one, two) = (Fraction(1), Fraction(2))
  changes = [Change.set(two, 0, 7.0), Change.add(one, 0, 5.0), Change.multiply(one, 0, 2.0)]
  first = solve_with([], starting_at(10.0), changes, one, still)
  expect first.state.values == [30.0]

  more = [Change.add(one, 0, 1.0), Change.multiply(two, 0, 3.0)]
  second = resume_with(reloaded(first.state), more, Fraction(3), still)
  expect events_of(second) == "1: 30 to 31, 2: 31 to 21" and second.state.values == [21.0]
}

type Denominator = u16 where it > 0

test "the solution has the new values from a change's own float, and the old ones until then" (
  start: i16,
  denominator: Denominator,
  legs: [u16; 2],
) {
  from = Fraction(start, 7)
  time = from.plus(Fraction(Int(legs[0]) + 1, denominator))
  until = time.plus(Fraction(legs[1], 3))
  run = solve_with([], History(from, [1.0]), [Change.set(time, 0, 2.0)], until, still)
  nearest = time.to_float()
  expect run.solution.at(nearest) == [2.0]
  expect run.solution.at(nearest.nextafter(-F64.infinity())) == [1.0]
  expect until == time or run.solution.at(nearest.nextafter(F64.infinity())) == [2.0]
}

test "a run of no length makes what's due, and a repeat of zero times does nothing" {
  dose = Change.add(Fraction(0), 0, 1.0)
  run = solve_with([], starting_at(0.0), [dose, dose.repeated(Fraction(1), 0)], Fraction(0), still)
  expect events_of(run) == "0: 0 to 1" and run.solution.step_times() == [Fraction(0)]
  expect events_of(resume(run.state, Fraction(9), still)) == ""
}

test "a switch is listed and stepped onto, even when the end is a hair later" {
  until = Fraction(1).plus(tenth_to_the(40))
  run = solve_with([], starting_at(3.0), [Change.switch(Fraction(1))], until, still)
  expect events_of(run) == "1: 3 to 3"
  expect run.solution.step_times().last_items(2) == [Fraction(1), until]
}

test "an end that's a hair after a change is judged by the new values" {
  until = Fraction(1).plus(tenth_to_the(20))
  changes = [Change.set(Fraction(1), 0, 0.0)]
  expect solve_with([], starting_at(0.0), changes, until, (_, _, _) => [
    1e20,
  ]) fails :step_too_small(_)
}

test "a bad change is refused before any solving, even if the run would end before it" {
  good = Change.add(Fraction(5), 0, 1.0)
  (bad, flaw) = each(
    (Change.add(Fraction(-1), 0, 1.0), Flaw.before_start),
    (good.repeated(Fraction(0)), Flaw.period_not_positive),
    (good.repeated(Fraction(-1), 0), Flaw.period_not_positive),
    (Change.add(Fraction(5), 1, 1.0), Flaw.no_such_variable),
    (Change.add(Fraction(5), 0, F64.nan()), Flaw.number_not_finite),
    (Change.set(Fraction(5), 0, F64.infinity()), Flaw.number_not_finite),
  )

  until = Fraction(each(1, 9))
  expect solve_with([], starting_at(0.0), [good, bad], until, unreached) fails BadChange(refused)
    and refused == BadChange { index: 1, flaw }
}

test "a new change can't be before the state's time" {
  state = solve([], starting_at(0.0), Fraction(1), still).state
  expect resume_with(state, [Change.switch(Fraction(1, 2))], Fraction(2), still) fails BadChange {
    index: 0,
    flaw: :before_start,
  }
}

test "a change that makes a value infinite fails, even if the run ends there or the next mends it" {
  changes = [Change.multiply(Fraction(1), 0, 1e200), Change.set(Fraction(1), 0, 0.0)]
  (count, until) = (each(1, 2), Fraction(each(1, 2)))
  expect solve_with([], starting_at(1e200), changes[..count], until, still) fails :not_finite(time)
    and time == 1.0
}

test "a state isn't read if a change is overdue, or its variable doesn't exist" {
  state =
    solve_with([], starting_at(0.0), [Change.add(Fraction(5), 0, 1.0)], Fraction(1), still).state
  text = json.encode(state)
  (before, after) = each((`"time":"5"`, `"time":"1"`), (`"variable":0`, `"variable":1`))
  expect text.contains(before) and json.try_decode<State>(text.replace(before, after)) is none
}

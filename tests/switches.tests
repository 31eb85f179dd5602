// Each side of a switch is solved with its own rate.

import dde { Change, Fraction, History, Options, Tolerance, resume, solve_with }
import ./helpers { held, listed, reloaded, tenth_to_the }

type Test = less | at_most

fn Test.is_before(self, time: F64, switch: F64) -> Bool {
  match self {
    :less => time < switch
    :at_most => time <= switch
  }
}

test "a week of doubled demand isn't stepped over, however its ends are tested" {
  (start, end) = (each(Test.all), each(Test.all))
  week = [200, 207].map(day => Change.switch(Fraction(day)))
  run = solve_with([Fraction(7)], held(7, [100.0]), week, Fraction(250), (time, _, delayed) => {
    demand = if not start.is_before(time, 200.0) and end.is_before(time, 207.0) {
      20.0
    } else {
      10.0
    }

    [max(0.0, 10.0 + 0.1 * (100.0 - delayed[0][0])) - demand]
  })

  for (day, stock) in [(200.0, 100.0), (207.0, 30.0), (214.0, 54.5)] {
    expect run.solution.at(day) is some([y]) and y.is_near(stock, 1e-9)
  }

  expect listed(run.echoes) == "7@1 14@2 21@3 28@4 35@5 207@1 214@1 221@2 228@3 235@4 242@5"
}

// A hair is far less than the gap between two floats.
type Hairs = i8 where -1 <= it <= 1

fn nudged(time: Fraction, hairs: Hairs) -> Fraction {
  time.plus(tenth_to_the(24).times(Fraction(hairs)))
}

test "neither side's rate leaks into the other, with a stop or a dose on the switch or a hair away" (
  comparison: Test,
  start: i32,
  thirds: u8,
  pause: Hairs,
  dose: Hairs?,
) {
  switch = Fraction(start, 7).plus(Fraction(Int(thirds) + 1, 3))
  var changes: List<Change> = [Change.switch(switch)]
  if dose is some(hairs) { changes.push(Change.add(nudged(switch, hairs), 0, 0.0)) }

  history = History(Fraction(start, 7), [0.0])
  first = solve_with(
    [],
    history,
    changes,
    nudged(switch, pause),
    (time, _, _) => comparison.ramp(time, switch),
  )
  second = resume(
    reloaded(first.state),
    switch.plus(Fraction(1)),
    (time, _, _) => comparison.ramp(time, switch),
  )
  events = first.solution.events() + second.solution.events()
  expect events.first_where(event => event.time == switch)?.before == [0.0]
  expect second.state.values[0].is_near(1.0, 1e-14)
}

fn Test.ramp(self, time: F64, switch: Fraction) -> List<F64> {
  [if @is_before(time, switch.to_float()) { 0.0 } else { 1.0 }]
}

test "a switch can repeat, from the very start" {
  switches = [Change.switch(Fraction(0)).repeated(Fraction(1))]
  is_closed_at_end = each(false, true)
  run = solve_with([], held(0, [0.0]), switches, Fraction(100), (time, _, _) => {
    [if is_closed_at_end { time.ceil() } else { time.floor() + 1.0 }]
  })

  expect run.state.values[0].is_near(5050.0, 1e-10)
}

test "only a switch can take the rate's time outside the run" {
  changes = [Change.add(nudged(Fraction(1), 1), 0, 1.0)]
  run = solve_with([], History(Fraction(1), [0.0]), changes, Fraction(2), (time, _, _) => [
    1.5 * (time - 1.0).sqrt(),
  ])
  expect run.state.values[0].is_near(2.0, 1e-5)
}

test "a pole at a switch or a dose still ends the run" {
  (time, order) = (Fraction(each(1, 3, 5, 11, 2027), 3), each(1, 2))
  change = each(Change.switch(time), Change.set(time, 0, 0.0))
  options = Options { tolerance: Tolerance { relative: each(1e-3, 1e-5) } }
  expect solve_with([], held(0, [0.0]), [change], Fraction(999), (now, _, _) => {
    [if now <= time.to_float() { (time.to_float() - now).powi(-order) } else { 0.0 }]
  }, options) fails :step_too_small(end) | :not_finite(end) and end.is_near(time.to_float(), 1e-9)
}

test "so does one that a switch begins on" {
  (time, order) = (Fraction(each(0, 1, 3, 5, 11, 2027), 3), each(1, 2))
  options = Options { tolerance: Tolerance { relative: each(1e-3, 1e-5) } }
  expect solve_with([], held(0, [0.0]), [Change.switch(time)], Fraction(999), (now, _, _) => {
    [if now > time.to_float() { (now - time.to_float()).powi(-order) } else { 0.0 }]
  }, options) fails :step_too_small(end) | :not_finite(end) and end.is_near(time.to_float(), 1e-9)
}

// A dose is absorbed at this rate, which starts from 0 and adds up to 1.
fn absorption(since: F64) -> F64 {
  if since > 0.0 { since * (-since).exp() } else { 0.0 }
}

test "what a change sets off isn't stepped over, however calm it was before" {
  (time, until) = (Fraction(5000), Fraction(10_000))
  switched = solve_with([], held(0, [0.0]), [Change.switch(time)], until, (now, _, _) => {
    [absorption(now - 5000.0)]
  })

  timed = solve_with([], held(0, [0.0, 999.0]), [Change.set(time, 1, 0.0)], until, (_, y, _) => {
    [absorption(y[1]), 1.0]
  })

  expect switched.state.values[0].is_near(1.0, 1e-5) and timed.state.values[0].is_near(1.0, 1e-5)
}

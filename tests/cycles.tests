// A steady cycle in the rate isn't missed, however evenly its period goes into a step.

import dde { Fraction, History, Options, Tolerance, resume, solve }
import math { tau }
import ./schedule { starting_at }

// It holds 0 until half a delay ago, and then 1.
fn restocked(delay: Int) -> History {
  var history = History.constant(Fraction(-delay), Fraction(-delay, 2), [0.0])
  history.jump_to([1.0])
  history.hold_until(Fraction(0))
  history
}

fn daily_use(day: F64, _values: [F64], delayed: [List<F64>]) -> List<F64> {
  [delayed[0][0] * (1.0 + (tau * day).cos())]
}

test "a daily cycle acts on last quarter's stock" {
  (until, stock) = each((180, 91.0), (200, 111.0), (270, 181.0))
  run = solve([Fraction(180)], restocked(180), Fraction(until), daily_use)
  expect run.state.values[0].is_near(stock, 0.001)
}

test "it does at a tight tolerance too" {
  options = Options { tolerance: Tolerance { relative: 1e-12, absolute: 1e-12 } }
  run = solve([Fraction(180)], restocked(180), Fraction(180), daily_use, options)
  expect run.state.values[0].is_near(91.0, 0.001)
}

test "a fast signal's energy adds up" {
  frequency = each(45_000.0, 90_000.0, 91_000.0, 900_000.0)
  run = solve([], starting_at(0.0), Fraction(1, 100), (time, _, _) => {
    [(tau * frequency * time).sin().powi(2)]
  })

  expect run.state.values[0].is_near(0.005, 0.00001)
}

fn tide(day: F64, _values: [F64], _delayed: [List<F64>]) -> List<F64> { [(tau * day).cos()] }

test "a cycle is followed after the tolerance is tightened" {
  rough = Options { tolerance: Tolerance { relative: 1e-3 } }
  state = solve([], starting_at(100_000.0), Fraction(365), tide, rough).state
  run = resume(state.with_tolerance(Tolerance { relative: 1e-10 }), Fraction(455), tide)
  expect run.state.values[0].is_near(state.values[0], 0.01)
}

fn late_demand(day: F64, _values: [F64], _delayed: [List<F64>]) -> List<F64> {
  [if day < 200.0 { 0.0 } else { (tau * day).cos() - 1.0 }]
}

test "a cycle is followed after steps that were kept short" {
  var state = solve([], starting_at(200.0), Fraction(190), late_demand).state
  if each(true, false) {
    state = resume(state.with_max_step(Fraction(1, 24)), Fraction(214), late_demand).state
  } else {
    for hour in 190 * 24..=214 * 24 { state = resume(state, Fraction(hour, 24), late_demand).state }
  }

  run = resume(state.with_max_step(none), Fraction(304), late_demand)
  expect run.state.values[0].is_near(96.0, 0.01)
}

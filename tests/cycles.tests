// A steady cycle in the rate isn't missed, however evenly its period goes into a step.

import dde { Fraction, History, Options, Run, Tolerance, resume, solve }
import math { pi, tau }
import ./helpers { starting_at, still }

// It holds 0 until half a delay ago, and then 1.
fn restocked(delay: Int) -> History {
  var history = History.constant(Fraction(-delay), Fraction(-delay, 2), [0.0])
  history.jump_to([1.0])
  history.hold_until(Fraction(0))
  history
}

fn daily_use(day: F64, _values: [F64], delayed: [List<F64>]) -> List<F64> {
  [delayed[0][0] * (1.0 + (tau * day).cos())]
}

test "a daily cycle acts on last quarter's stock" {
  (until, stock) = each((180, 91.0), (200, 111.0), (270, 181.0))
  run = solve([Fraction(180)], restocked(180), Fraction(until), daily_use)
  expect run.state.values[0].is_near(stock, 0.001)
}

test "it does at a tight tolerance too" {
  options = Options { tolerance: Tolerance { relative: 1e-12, absolute: 1e-12 } }
  run = solve([Fraction(180)], restocked(180), Fraction(180), daily_use, options)
  expect run.state.values[0].is_near(91.0, 0.001)
}

test "so does a cycle of narrow crests" {
  run = solve([Fraction(180)], restocked(180), Fraction(180), (day, _, delayed) => {
    [delayed[0][0] * (15.0 * pi * day).sin().powi(20)]
  })

  expect run.state.values[0].is_near(16.858, 0.01)
}

test "a fast signal's energy adds up" {
  frequency = each(45_000.0, 90_000.0, 91_000.0, 900_000.0)
  run = solve([], starting_at(0.0), Fraction(1, 100), (time, _, _) => {
    [(tau * frequency * time).sin().powi(2)]
  })

  expect run.state.values[0].is_near(0.005, 0.00001)
}

fn tide(day: F64, _values: [F64], _delayed: [List<F64>]) -> List<F64> { [(tau * day).cos()] }

test "a cycle is followed after the tolerance is tightened" {
  rough = Options { tolerance: Tolerance { relative: 1e-3 } }
  state = solve([], starting_at(100_000.0), Fraction(365), tide, rough).state
  run = resume(state.with_tolerance(Tolerance { relative: 1e-10 }), Fraction(455), tide)
  expect run.state.values[0].is_near(state.values[0], 0.01)
}

fn late_demand(day: F64, _values: [F64], _delayed: [List<F64>]) -> List<F64> {
  [if day < 200.0 { 0.0 } else { (tau * day).cos() - 1.0 }]
}

test "a cycle is followed after steps that were kept short" {
  var state = solve([], starting_at(200.0), Fraction(190), late_demand).state
  if each(true, false) {
    state = resume(state.with_max_step(Fraction(1, 24)), Fraction(214), late_demand).state
  } else {
    for hour in 190 * 24..=214 * 24 { state = resume(state, Fraction(hour, 24), late_demand).state }
  }

  run = resume(state.with_max_step(none), Fraction(304), late_demand)
  expect run.state.values[0].is_near(96.0, 0.01)
}

// A crest is as smooth as a wave, but is close to nothing for half of its period.
type Shape = wave | crest

// What the period goes evenly into. That's one unit of time long, but for the first step.
type Whole = first_step | run | longest_step | delay

data Cycle { shape: Shape, phase: u8, whole: Whole }

// Its mean is 1.
fn Cycle.at(self, turns: F64) -> F64 {
  wave = 1.0 - (tau * (turns + F64(@phase) / 256.0)).cos()
  if @shape == :wave { wave } else { wave.powi(4) * 8.0 / 35.0 }
}

// Adds up so many cycles, which come to 1. All is calm before them, so that the steps are long.
fn Cycle.add_up(self, count: Int, step_limit: Size = 1_000_000) -> Run {
  (cycles, calm) = (F64(count), solve([], starting_at(0.0), Fraction(1000), still).state)
  match @whole {
    :first_step => solve([], starting_at(0.0), Fraction(1, 1000), (time, _, _) => {
      [1000.0 * @at(1000.0 * cycles * time)]
    }, step_limit: step_limit)
    :run =>
      resume(calm, Fraction(1001), (time, _, _) => [@at(cycles * (time - 1000.0))], step_limit)
    :longest_step => resume(calm.with_max_step(Fraction(1)), Fraction(1002), (time, _, _) => {
      [@at(cycles * (time - 1000.0)) / 2.0]
    }, step_limit)
    :delay => {
      var history = History.constant(Fraction(-99), Fraction(-1), [0.0])
      history.jump_to([1.0])
      history.hold_until(Fraction(0))
      history.jump_to([0.0])
      solve([Fraction(99)], history, Fraction(99), (time, _, delayed) => {
        [delayed[0][0] * @at(cycles * (time - 98.0))]
      }, step_limit: step_limit)
    }
  }
}

type Few = u8 where 1 <= it <= 4
type Power = u8 where it <= 2

// A round number, which has only small factors.
data Count { few: Few, twos: Power, threes: Power, fives: Power }

fn Count.value(self) -> Int {
  @few * Int(2).pow(@twos) * Int(3).pow(@threes) * Int(5).pow(@fives)
}

test "any whole number of cycles adds up to their mean" (cycle: Cycle, count: Count) {
  expect cycle.add_up(count.value()).state.values[0].is_near(1.0, 0.001)
}

// Following these would take too long, so it's enough that a run doesn't get to its end.
test "no run passes over many cycles in a few steps" (cycle: Cycle, count: Count, factor: u8) {
  expect cycle.add_up(360 * count.value() * (Int(factor) + 1), 30) fails :too_many_steps(_)
}

test "a calm run still takes long steps, and few calls of the rate" {
  var calls = 0
  run = solve([], starting_at(1.0), Fraction(1_000_000), (_, _, _) => {
    calls += 1
    [1.0]
  })

  expect run.solution.step_times().size < 20 and calls < 200
}

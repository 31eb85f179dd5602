// Systems of several variables. Any one of them may be the one that needs a short step.

import dde { Fraction, History, Run, solve }

// Where the one lively variable is, among others that never change.
data Place { index: Size, variables: Size }

const alone = Place { index: 0, variables: 1 }

fn each_place() -> Place {
  variables = each(2, 3, 9)
  Place { index: each(0..variables), variables }
}

// The idle ones are large, so that an error would pass if it were measured against their size.
const idle_value = 1e9

fn Place.spread(self, lively: F64, idle: F64) -> List<F64> {
  List.filled_by(@variables, i => if i == @index { lively } else { idle })
}

// Solves y' = rate(y, y(t - delay)) for the lively variable, from time 0 to 3.
fn Place.solve(self, delay: Fraction, before: fn(F64) -> F64, rate: fn(F64, F64) -> F64) -> Run {
  history = History.curve(Fraction(-1), Fraction(0), time => @spread(before(time), idle_value))
  solve([delay], history, Fraction(3), (_, values, delayed) => {
    @spread(rate(values[@index], delayed[0][@index]), 0.0)
  })
}

fn Place.expect_same_as_alone(
  self,
  delay: Fraction,
  before: fn(F64) -> F64,
  rate: fn(F64, F64) -> F64,
) {
  expected = alone.solve(delay, before, rate).solution
  found = @solve(delay, before, rate).solution
  expect found.step_times() == expected.step_times()
  for i in 0..=30 {
    time = F64(i) / 10.0
    expect expected.at(time) is some([value]) and found.at(time) == @spread(value, idle_value)
  }
}

test "each variable's error limits the steps" {
  each_place()
    .expect_same_as_alone(Fraction(1), _ => 0.1, (y, delayed) => 3.0 * y * (1.0 - delayed))
}

test "each variable's history is fitted to its function" {
  each_place()
    .expect_same_as_alone(Fraction(1), time => (9.0 * time).sin(), (_, delayed) => delayed)
}

test "each variable has to settle, in a step that's longer than a delay" {
  each_place().expect_same_as_alone(Fraction(1, 10_000), _ => 1.0, (_, delayed) => -delayed)
}

test "any one variable can end a run or spoil a history" {
  (place, one) = (each_place(), Fraction(1))
  expect place.solve(one, _ => 1.0, (y, _) => y * y) fails :step_too_small(time)
    and time.is_near(1.0, 1e-5)

  expect place.solve(one, _ => 0.5, (y, _) => 1.0 + (1.0 - y).sqrt() * 0.0) fails :not_finite(time)
    and time.is_near(0.5, 1e-6)

  expect place.solve(one, _ => 1.0, (_, _) => F64.nan()) fails :not_finite(time) and time == 0.0
  expect place.solve(one, t => 1.0 / t, (_, _) => 0.0) fails :not_finite(time) and time == 0.0
  expect place.solve(one, t => F64(Int(t > -0.3)), (_, _) => 0.0) fails :rough_history(time)
    and time.is_near(-0.3, 1e-12)
}

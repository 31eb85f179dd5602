// A solution that reaches values where its rate isn't finite comes to rest at their edge, or fails
// there. One that's only a little past zero is in levels.tests.

import dde { Fraction, History, solve }
import ./helpers { solve_plain }

test "a solution that outgrows a float is reported" {
  expect solve_plain(1.0, 800, (_, y) => y) fails :not_finite(time) and 700.0 < time < 710.0
}

test "a solution that creeps up to the largest float is reported" {
  (half, arrival) = (F64.max_value() / 2.0, F64(each(100..120)))
  expect solve_plain(half, 999, (_, _) => half / arrival) fails :not_finite(time)
    and time.is_near(arrival, 1e-9)
}

test "a rate that stops being finite at some time is reported at that time" {
  expect solve_plain(1.0, 9, (t, _) => if t > 5.0 { F64.nan() } else { 1.0 }) fails :not_finite(
    time
  ) and time.is_near(5.0, 1e-12)
}

test "a solution that runs into values where the rate isn't finite is reported" {
  edge = each(0.0, 1.0, 1e6)
  expect solve_plain(edge - 0.5, 9, (_, y) => 1.0 + (edge - y).sqrt() * 0.0) fails :not_finite(time)
    and time.is_near(0.5, 1e-6)
}

// Rounding decides how near the steps get, and some starts leave them a float or two short.
test "such values are reported from any start, and the run doesn't crawl forever" {
  gap = F64(each(1..=60)) / 61.0
  var calls = 0
  expect solve_plain(1.0 - gap, 9, (_, y) => {
    calls += 1
    expect calls < 10_000
    1.0 + (1.0 - y).sqrt() * 0.0
  }) fails :not_finite(time) and time.is_near(gap, 1e-12)
}

test "a solution that comes to rest at the edge of such values carries on" {
  run = solve_plain(F64(each(0..20)) / 20.0, 1_000_000_000, (_, y) => (1.0 - y).sqrt().powi(2))
  expect run.state.values == [1.0]
}

test "a tank that drains stays empty" {
  expect solve_plain(1.0, 3, (_, level) => -level.sqrt()).state.values == [0.0]
}

test "a solution isn't held one float short of where it comes to rest" {
  expect solve_plain(-1.1875, 99, (_, y) => (-1.0 - y).pow(0.3)).state.values == [-1.0]
}

type Tenths = u8 where 1 <= it <= 9
type Edge = i8 where -1 <= it <= 1

// The gap to the edge closes at a rate of gap^power, so gap^(1 - power) falls in a straight line.
test "a solution comes to rest at any edge, from either side" (
  edge: Edge,
  is_above: Bool,
  tenths: Tenths,
  distance: u8,
) {
  side = if is_above { 1.0 } else { -1.0 }
  (power, gap) = (F64(tenths) / 10.0, F64(distance) / 16.0)
  run = solve_plain(
    F64(edge) + side * gap,
    99,
    (_, y) => -side * (side * (y - F64(edge))).pow(power),
  )
  expect run.state.values == [F64(edge)]

  arrival = gap.pow(1.0 - power) / (1.0 - power)
  left = gap * F64(0.5).pow(1.0 / (1.0 - power))
  expect run.solution.at(arrival / 2.0) is some([y]) and y.is_near(F64(edge) + side * left, 1e-4)
}

test "a step that overshoots into such values is only tried again" {
  var overshoots = 0
  run = solve_plain(1.0, 100, (_, y) => {
    if y < 0.0 { overshoots += 1 }
    -y.sqrt() * y.sqrt()
  })

  expect overshoots > 0 and run.state.values[0].is_near(0.0, 1e-9)
}

test "a system that runs into an edge between two of its variables is reported" {
  (level, speed, meeting) = (each(1.0, 1e6), each(2.0, 1.001), F64(each(1..=20)) / 7.0)
  history = History(Fraction(0), [level + meeting * (speed - 1.0), level])
  var calls = 0
  expect solve([], history, Fraction(9), (_, y, _) => {
    calls += 1
    expect calls < 10_000
    [1.0 + (y[0] - y[1]).sqrt() * 0.0, speed]
  }) fails :not_finite(time) and time.is_near(meeting, 1e-5)
}

test "a system can run along such an edge, even if its steps overshoot another" {
  var overshoots = 0
  run = solve([], History(Fraction(0), [1.0, 1.0]), Fraction(100), (_, y, _) => {
    if y[0] < 0.0 { overshoots += 1 }
    y.map(value => (y[0] - y[1]).sqrt() - value.sqrt() * value.sqrt())
  })

  expect overshoots > 0 and run.state.values.all(value => value.is_near(0.0, 1e-9))
}

test "tanks that drain into one another all come to rest, and leave a tiny variable alone" {
  (level, delay) = (F64(each(1..=12)) / 4.0, Fraction(each(1, 7), 3))
  history = History.constant(Fraction(-3), Fraction(0), [1e-12, 1.0, level])
  run = solve([delay], history, Fraction(30), (_, y, delayed) => {
    [-y[0] / 30.0, max(delayed[0][2], 0.0).sqrt() - y[1].sqrt(), -y[2].sqrt()]
  })

  expect run.state.values is [tiny, lower, upper]
    and lower == 0.0
    and upper == 0.0
    and tiny.is_near(1e-12 / F64(1).exp(), 1e-15)
}

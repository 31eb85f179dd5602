// Equations that a solver could hang on, or answer wrongly without saying so.

import dde { Fraction, History, Options, Tolerance, solve }
import ./helpers { solve_plain }

test "a solution that blows up is reported near the time when it does" {
  expect solve_plain(1.0, 2, (_, y) => y * y) fails :step_too_small(time)
    and time.is_near(1.0, 1e-5)
}

test "a solution that outgrows a float is reported" {
  expect solve_plain(1.0, 800, (_, y) => y) fails :not_finite(time) and 700.0 < time < 710.0
}

test "a solution that creeps up to the largest float is reported" {
  (half, arrival) = (F64.max_value() / 2.0, F64(each(100..120)))
  expect solve_plain(half, 999, (_, _) => half / arrival) fails :not_finite(time)
    and time.is_near(arrival, 1e-9)
}

test "a rate that stops being finite at some time is reported at that time" {
  expect solve_plain(1.0, 9, (t, _) => if t > 5.0 { F64.nan() } else { 1.0 }) fails :not_finite(
    time
  ) and time.is_near(5.0, 1e-12)
}

test "a solution that runs into values where the rate isn't finite is reported" {
  edge = each(0.0, 1.0, 1e6)
  expect solve_plain(edge - 0.5, 9, (_, y) => 1.0 + (edge - y).sqrt() * 0.0) fails :not_finite(time)
    and time.is_near(0.5, 1e-6)
}

// Rounding decides how near the steps get, and some starts leave them a float or two short.
test "such values are reported from any start, and the run doesn't crawl forever" {
  gap = F64(each(1..=60)) / 61.0
  var calls = 0
  expect solve_plain(1.0 - gap, 9, (_, y) => {
    calls += 1
    expect calls < 10_000
    1.0 + (1.0 - y).sqrt() * 0.0
  }) fails :not_finite(time) and time.is_near(gap, 1e-12)
}

test "a solution that comes to rest at the edge of such values carries on" {
  run = solve_plain(F64(each(0..20)) / 20.0, 1_000_000_000, (_, y) => (1.0 - y).sqrt().powi(2))
  expect run.state.values == [1.0]
}

test "a tank that drains stays empty" {
  expect solve_plain(1.0, 3, (_, level) => -level.sqrt()).state.values == [0.0]
}

test "a solution isn't held one float short of where it comes to rest" {
  expect solve_plain(-1.1875, 99, (_, y) => (-1.0 - y).pow(0.3)).state.values == [-1.0]
}

type Tenths = u8 where 1 <= it <= 9
type Edge = i8 where -1 <= it <= 1

// The gap to the edge closes at a rate of gap^power, so gap^(1 - power) falls in a straight line.
test "a solution comes to rest at any edge, from either side" (
  edge: Edge,
  is_above: Bool,
  tenths: Tenths,
  distance: u8,
) {
  side = if is_above { 1.0 } else { -1.0 }
  (power, gap) = (F64(tenths) / 10.0, F64(distance) / 16.0)
  run = solve_plain(
    F64(edge) + side * gap,
    99,
    (_, y) => -side * (side * (y - F64(edge))).pow(power),
  )
  expect run.state.values == [F64(edge)]

  arrival = gap.pow(1.0 - power) / (1.0 - power)
  left = gap * F64(0.5).pow(1.0 / (1.0 - power))
  expect run.solution.at(arrival / 2.0) is some([y]) and y.is_near(F64(edge) + side * left, 1e-4)
}

test "a step that overshoots into such values is only tried again" {
  var overshoots = 0
  run = solve_plain(1.0, 100, (_, y) => {
    if y < 0.0 { overshoots += 1 }
    -y.sqrt() * y.sqrt()
  })

  expect overshoots > 0 and run.state.values[0].is_near(0.0, 1e-9)
}

test "a switch in the rate function is stepped through" {
  run = solve_plain(0.0, 9, (time, _) => if time < 3.3 { 1.0 } else { -1.0 })
  expect run.state.values[0].is_near(3.3 - 5.7, 1e-4)
}

test "the tightest tolerance can be met" {
  options = Options { tolerance: Tolerance { relative: F64.epsilon(), absolute: 0.0 } }
  expect solve_plain(1.0, 1, (_, y) => y, options).state.values[0].is_near(F64(1).exp(), 1e-13)
}

test "a value that stays zero meets a tolerance that's only relative" {
  options = Options { tolerance: Tolerance { absolute: 0.0 } }
  expect solve_plain(0.0, 9, (_, y) => y, options).state.values == [0.0]
}

test "a population that almost dies out recovers, if there's no absolute tolerance" {
  history = History.constant(Fraction(-1), Fraction(0), [0.1])
  options = Options { tolerance: Tolerance { absolute: 0.0 } }
  run = solve([Fraction(1)], history, Fraction(40), (_, y, delayed) => {
    [4.0 * y[0] * (1.0 - delayed[0][0])]
  }, options)

  expect run.state.values[0].is_near(0.02968, 1e-5)
}

// The solution is sin t, which allows long steps, but the feedback keeps those from settling.
test "strong feedback through a tiny delay doesn't spoil the solution" {
  (delay, gain, limit) = (Fraction(1, 100_000), each(10.0, 100.0, 1000.0), each(1e-3, 1e-6, 1e-9))
  history = History.curve(Fraction(-1), Fraction(0), time => [time.sin()])
  options = Options { tolerance: Tolerance { relative: F64.epsilon(), absolute: limit } }
  run = solve([delay], history, Fraction(3), (time, _, delayed) => {
    [time.cos() - gain * (delayed[0][0] - (time - 1e-5).sin())]
  }, options)

  for i in 0..=300 {
    time = F64(i) / 100.0
    expect run.solution.at(time) is some([y]) and y.is_near(time.sin(), limit)
  }
}

test "the scale of time and the size of the start make no difference" {
  delay = each(Fraction(1, 7_000_000_000_000), Fraction(1, 3), Fraction(86_400_000_000_000))
  start = each(Fraction(0), Fraction(-1_800_000_000, 7))
  history = History.constant(start.minus(delay), start, [1.0])
  until = start.plus(delay.times(Fraction(3)))
  run = solve([delay], history, until, (_, _, delayed) => [-delayed[0][0] / delay.to_float()])
  expect run.state.values[0].is_near(-1.0 / 6.0, 1e-13)
  expect run.echoes.size == 3 and run.echoes[2].time == until
}

test "a run that starts late is read as accurately as any other" {
  epoch = each(1_800_000_000, -1_800_000_000)
  start = Fraction(epoch).plus(Fraction(each(0, 1), 7))
  options = Options { tolerance: Tolerance { relative: 1e-12, absolute: 0.0 } }
  history = History(start, [start.minus(Fraction(epoch)).to_float().exp()])
  first = solve([], history, start.plus(Fraction(1, 3)), (_, y, _) => [y[0]], options)
  second = dde.resume(first.state, Fraction(epoch + 1), (_, y, _) => [y[0]])
  expect first.solution.at(start.to_float()) == history.values
  expect first.solution.at(F64(epoch) + 0.25) is some([y]) and y.is_near(F64(0.25).exp(), 1e-11)
  expect second.solution.at(F64(epoch) + 0.75) is some([y]) and y.is_near(F64(0.75).exp(), 1e-11)
}

test "delays whose denominators are too much for the ticks are refused" {
  delays = List.filled_by(3, i => Fraction(Int.max_value() - i - 1, Int.max_value() - i))
  history = History.constant(Fraction(-1), Fraction(0), [1.0])
  expect solve(delays, history, Fraction(1), (_, _, _) => [0.0]) fails :out_of_range(_)
}

test "a start that's beyond every float is refused" {
  start = Fraction.parse("9".repeat(400)) else panic("it's a whole number")
  expect solve([], History(start, [1.0]), start, (_, _, _) => [0.0]) fails :out_of_range(time)
    and time == start
}

// A level that's never negative can be a little past zero as it's solved, and the rate may take its
// root. That mustn't fail the run, unless the level really does go past.

import dde { Change, Fraction, History, Options, Tolerance, resume, solve, solve_with }
import ./helpers { chain, held, reloaded }

test "a drug's delayed effect lasts for three days" {
  dose = Change.add(Fraction(0), 0, 100.0)
  run = solve_with([Fraction(3)], held(3, [0.0, 0.0]), [dose], Fraction(72), (_, y, delayed) => {
    x = delayed[0][0].pow(1.5)
    [-y[0], x / (1.0 + x)]
  })

  expect run.state.values[1].is_near(4.6058, 0.001)
}

test "the root of a delayed decay adds up" {
  delay = each(3, 4, 5, 7, 10)
  run = solve([Fraction(delay)], held(delay, [1.0, 0.0]), Fraction(100), (_, y, delayed) => {
    [-y[0], delayed[0][0].sqrt()]
  })

  expect run.state.values[1].is_near(F64(delay + 2), 0.01)
}

test "so does the root of a history that begins tiny" {
  history = History.curve(Fraction(-30), Fraction(0), t => [(2.0 * t).exp()])
  run = solve([Fraction(30)], history, Fraction(30), (_, _, delayed) => [delayed[0][0].sqrt()])
  expect run.state.values[0].is_near(2.0, 0.001)
}

// The last variable adds up the root of a chain's last compartment.
fn chain_and_root(time: F64, y: [F64], delayed: [List<F64>]) -> List<F64> {
  count = y.size - 1
  chain(time, y[..count], delayed) + [y[count - 1].sqrt()]
}

test "so does the root of a compartment that begins empty" {
  (count, total) = each((5, 28.5887), (7, 26.2952))
  history = History(Fraction(0), List.filled(count + 1, 0.0))
  run = solve_with([], history, [Change.add(Fraction(0), 0, 100.0)], Fraction(10), chain_and_root)
  expect run.state.values[count].is_near(total, 0.001)
}

test "a tank drains to exactly zero beside such a chain" {
  history = History(Fraction(0), List.filled(6, 0.0) + [1.0])
  dose = Change.add(Fraction(0), 0, 100.0)
  run = solve_with([], history, [dose], Fraction(10), (time, y, delayed) => {
    chain_and_root(time, y[..6], delayed) + [-y[6].sqrt()]
  })

  expect run.state.values[5].is_near(28.5887, 0.001) and run.state.values[6] == 0.0
}

// The first variable stays as it is. The others add up its root, and a large multiple of it.
fn root_and_multiple(_time: F64, _values: [F64], delayed: [List<F64>]) -> List<F64> {
  [0.0, 1.0 + delayed[0][0].sqrt(), 1e10 * delayed[0][0]]
}

test "a level counts as zero only in the rate that needs it, and within the tolerance in force" {
  history = held(1, [-1e-10, 0.0, 0.0])
  state = solve([Fraction(1)], history, Fraction(2), root_and_multiple).state
  expect state.values is [a, b, c]
    and a == -1e-10
    and b.is_near(2.0, 1e-9)
    and c.is_near(-2.0, 1e-9)
  expect resume(state, Fraction(3), root_and_multiple).state.values[1].is_near(3.0, 1e-9)

  tighter = state.with_tolerance(Tolerance { absolute: 1e-11 })
  expect resume(tighter, Fraction(3), root_and_multiple) fails :not_finite(time) and time == 2.0
}

test "a level that really goes negative still fails there" {
  expect solve([Fraction(1)], held(1, [1.0, 0.0]), Fraction(3), (_, _, delayed) => {
    [-1.0, delayed[0][0].sqrt()]
  }) fails :not_finite(time) and time.is_near(2.0, 0.001)
}

// A level can as well be one that's never positive.
type Side = above | below

fn Side.sign(self) -> F64 {
  if self == :above { 1.0 } else { -1.0 }
}

type Digits = u8 where 3 <= it <= 12
type Delay = u8 where it <= 10

// The rate reads it through a delay, which may be zero, or else from the current values.
data Level { side: Side, delay: Delay? }

fn Level.lag(self) -> Int { @delay else 0 }

// Returns how far the level is on its own side of zero.
fn Level.read(self, index: Size, values: [F64], delayed: [List<F64>]) -> F64 {
  @side.sign() * if @delay is none { values[index] } else { delayed[index][index] }
}

fn with_absolute(digits: Digits) -> Options {
  Options { tolerance: Tolerance { absolute: F64(0.1).powi(digits) } }
}

type Levels = List<(Level, u8)> where 1 <= it.size <= 4

test "any levels that are past zero within the tolerance count as zero" (
  levels: Levels,
  digits: Digits,
) {
  options = with_absolute(digits)
  values = levels.map(((level, depth)) => {
    -level.side.sign() * options.tolerance.absolute * (F64(depth) / 255.0)
  })

  delays = levels.map(((level, _)) => Fraction(level.lag()))
  run = solve(delays, held(10, values + [0.0]), Fraction(20), (_, y, delayed) => {
    roots = List.filled_by(levels.size, i => levels[i].0.read(i, y, delayed).sqrt())
    List.filled(levels.size, 0.0) + [1.0 + roots.sum()]
  }, options)

  expect run.state.values[levels.size].is_near(20.0, 1e-9)
}

test "another value that's as small doesn't have to be zero too" (level: Level, other: Side) {
  (past_zero, small) = (-1e-10 * level.side.sign(), 1e-10 * other.sign())
  history = held(10, [past_zero, small, 0.0])
  run = solve([Fraction(level.lag())], history, Fraction(20), (_, y, delayed) => {
    [0.0, -y[1] / 20.0, level.read(0, y, delayed).sqrt() + y[1] / y[1]]
  })

  expect (run.state.values[1] / small).ln().is_near(-1.0, 1e-3)
  expect run.state.values[2].is_near(20.0, 1e-9)
}

type Tenths = u8 where 5 <= it <= 25

test "any power of a decay adds up, wherever it's stopped and saved" (
  level: Level,
  tenths: Tenths,
  pause: u8,
) {
  power = F64(tenths) / 10.0 + 0.01
  history = held(10, [level.side.sign(), 0.0])
  var state = solve([Fraction(level.lag())], history, Fraction(0), (_, _, _) => [0.0, 0.0]).state
  for until in [Fraction(pause, 3), Fraction(100)] {
    state = resume(reloaded(state), until, (_, y, delayed) => {
      [-y[0], level.read(0, y, delayed).pow(power)]
    }).state
  }

  // Where a shorter step can keep the level on its own side, nothing is lost to the absolute
  // tolerance.
  allowed = if level.lag() == 0 { 1e-5 } else { 0.002 }
  expect state.values[1].is_near(F64(level.lag()) + 1.0 / power, allowed)
}

test "a level that goes past zero by more than the tolerance fails there" (
  level: Level,
  digits: Digits,
  start: u8,
) {
  (options, sign) = (with_absolute(digits), level.side.sign())
  history = held(10, [sign * F64(start) / 16.0, 0.0])
  expect solve([Fraction(level.lag())], history, Fraction(99), (_, y, delayed) => {
    [-sign, level.read(0, y, delayed).sqrt()]
  }, options) fails :not_finite(time)
    and time.is_near(F64(start) / 16.0 + F64(level.lag()) + options.tolerance.absolute, 1e-12)
}

// The level sinks to the square of the inflow, where only very short steps would keep it positive.
test "a tank whose inflow dies away doesn't use up the steps" {
  run = solve(
    [],
    History(Fraction(0), [1.0, 0.0, 0.0]),
    Fraction(40),
    (_, y, _) => { [-y[0], y[0] - y[1].sqrt(), y[1].sqrt()] },
    Options { tolerance: Tolerance { absolute: 1e-7 } },
    200_000,
  )

  expect run.state.values is [_, level, drained]
    and level.is_near(0.0, 1e-7)
    and drained.is_near(1.0, 1e-5)
}

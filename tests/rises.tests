// With no absolute tolerance, a variable can rise from exactly zero, and is still accurate while
// it's small.

import dde { Change, Fraction, History, Options, Run, Tolerance, resume, solve, solve_with }
import ./helpers { chain, held, starting_at, tenth_to_the }

fn only_relative(relative: F64 = 1e-6) -> Options {
  Options { tolerance: Tolerance { relative, absolute: 0.0 } }
}

fn dosed_at_2(count: Size, options: Options) -> Run {
  history = History(Fraction(0), List.filled(count, 0.0))
  solve_with([], history, [Change.add(Fraction(2), 0, 100.0)], Fraction(12), chain, options)
}

test "a dose goes through a long chain of empty compartments" {
  (count, last) = each((6, 3.783327), (12, 11.373640))
  expect dosed_at_2(count, only_relative()).state.values[count - 1].is_near(last, 0.0001)
}

test "it does at a tight tolerance too" {
  expect dosed_at_2(6, only_relative(1e-12)).state.values[5].is_near(3.78332748021, 1e-8)
}

test "a chain that's emptied rises again in the same run" {
  dose = Change.add(Fraction(2), 0, 100.0)
  emptying = List.filled_by(6, i => Change.set(Fraction(12), i, 0.0))
  changes = [dose] + emptying + [Change { ..dose, time: Fraction(12) }]
  history = History(Fraction(0), List.filled(6, 0.0))
  run = solve_with([], history, changes, Fraction(22), chain, only_relative())
  expect run.state.values[5].is_near(3.783327, 0.0001)
}

test "a run fails if it ends before a rise has outgrown its first errors" {
  (history, dose) = (History(Fraction(0), List.filled(6, 0.0)), Change.add(Fraction(0), 0, 100.0))
  state = solve_with([], history, [dose], Fraction(0), chain, only_relative()).state
  expect resume(state, Fraction(1, 1 << 62), chain) fails :step_too_small(time) and time == 0.0
}

// Returns what a dose of 1 leaves in this compartment, counting from 0.
fn level_in(compartment: Int, elapsed: F64) -> F64 {
  var level = (-elapsed).exp()
  for i in 1..=compartment { level *= elapsed / F64(i) }
  level
}

type Count = u8 where 1 <= it <= 16
type Digits = u8 where 3 <= it <= 8
type Speed = i8 where -3 <= it <= 9

test "each compartment of any chain is accurate for its size, from just after the dose" (
  count: Count,
  digits: Digits,
  speed: Speed,
) {
  (relative, rate) = (F64(0.1).powi(digits), F64(10).powi(speed))
  until = Fraction(10_000).times(tenth_to_the(Size(speed + 3)))
  history = History(Fraction(0), List.filled(count, 0.0))
  run = solve_with([], history, [Change.add(Fraction(0), 0, 1.0)], until, (time, y, delayed) => {
    chain(time, y, delayed).map(slope => rate * slope)
  }, only_relative(relative))

  // The tolerance goes by a step's larger end, so a step from zero isn't held to it all along.
  early = run.solution.step_times().map(time => time.to_float()).first_where(time => time >= 1e-9)
  for time in [early else panic("the run is longer"), max(1e-9, 0.01 / rate), 9.0 / rate] {
    for i, value in run.solution.at(time) else panic("it's inside the run") {
      expect (value / level_in(i, rate * time)).is_near(1.0, 100.0 * relative)
    }
  }
}

// The later ones are too small for a float at first.
test "so is the last of a hundred" {
  run = dosed_at_2(100, only_relative(1e-4))
  expect (run.state.values[99] / level_in(99, 10.0)).is_near(100.0, 1.0)
}

// How the rate comes to know that the rise has begun.
type Onset = start | switch | unannounced | delayed
type Tenths = u8 where 10 <= it <= 90

test "a variable can rise as any power of the time, however that begins" (
  onset: Onset,
  tenths: Tenths,
  begins: u8,
  digits: Digits,
) {
  (power, relative) = (F64(tenths) / 10.0, F64(0.1).powi(digits))
  start = Fraction(if onset == :start { Int(begins) } else { 0 })
  history = History.constant(start.minus(Fraction(256)), start, [0.0, 0.0])
  changes: List<Change> = if onset == :switch { [Change.switch(Fraction(begins))] } else { [] }
  run = solve_with(
    [Fraction(begins)],
    history,
    changes,
    Fraction(Int(begins) + 1),
    (time, _, delayed) => {
      elapsed = if onset == :delayed { delayed[0][0] } else { max(time - F64(begins), 0.0) }
      [1.0, (power + 1.0) * elapsed.pow(power)]
    },
    only_relative(relative),
  )

  expect run.state.values[1].is_near(1.0, 100.0 * relative)
}

test "the rate can take the root of such a compartment, now or through a delay" {
  (count, delay) = (each(5, 6, 7, 12), each(0, 1))
  (history, dose) = (held(1, List.filled(count + 1, 0.0)), Change.add(Fraction(0), 0, 100.0))
  runs = [only_relative(), Options {}].map(options => {
    solve_with([Fraction(delay)], history, [dose], Fraction(10), (time, y, delayed) => {
      chain(time, y[..count], delayed) + [delayed[0][count - 1].sqrt()]
    }, options)
  })

  expect runs[0].state.values[count].is_near(runs[1].state.values[count], 0.001)
}

test "a solution that rises from zero and blows up still fails" {
  expect solve([], starting_at(0.0), Fraction(2), (time, y, _) => {
    [6.0 * time.powi(5) * (1.0 + y[0]).powi(2)]
  }, only_relative()) fails :step_too_small(time) and time.is_near(1.0, 1e-5)
}

test "so does one that reaches a pole just after it has left zero, and it names the pole's time" {
  (power, absolute) = (each(1, 2), each(0.0, 1e-9))
  expect solve(
    [],
    starting_at(0.0),
    Fraction(2),
    (time, _, _) => { [(1.234e-6 - time).abs().powi(-power)] },
    Options { tolerance: Tolerance { absolute } },
  ) fails :step_too_small(time) and time.is_near(1.234e-6, 1e-15)
}

test "a rise that's too fast for the ticks is right, or fails and says why" {
  (until, lengths) = (tenth_to_the(each(12..=21)), each(1, 1000))
  speed = 1.0 / until.to_float()
  history = History(Fraction(0), [1.0, 0.0, 0.0, 0.0, 0.0, 0.0])
  run = solve([], history, until.times(Fraction(lengths, 3)), (time, y, delayed) => {
    chain(time, y, delayed).map(slope => speed * slope)
  }, only_relative()) catch :step_too_small(_) {
    expect speed > 1e12
    return
  }

  expect (run.state.values[5] / level_in(5, F64(lengths) / 3.0)).is_near(1.0, 1e-3)
}

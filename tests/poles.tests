// A solution ends where it blows up, or at a pole in its rate, even if rounding keeps that finite.

import dde { Fraction, History, Options, Tolerance, solve }
import math { pi }
import ./helpers { solve_plain }

test "a solution that blows up is reported near the time when it does" {
  expect solve_plain(1.0, 2, (_, y) => y * y) fails :step_too_small(time)
    and time.is_near(1.0, 1e-5)
}

test "tan t isn't followed past its pole" {
  history = History.constant(Fraction(-1), Fraction(0), [0.0])
  expect solve([Fraction(1, 1000)], history, Fraction(2), (t, _, _) => [
    t.cos().powi(-2),
  ]) fails :step_too_small(time) and time.is_near(pi / 2.0, 1e-9)
}

// Each of these tells the rate how long it's been since the start.
type Timer = time | variable | delayed_variable

// A loose tolerance is the likeliest to pass a pole, and a tight one takes seconds to reach it.
type Digits = u8 where 3 <= it <= 5

type Order = u8 where 1 <= it <= 2

test "a pole ends the run, whichever of the rate's arguments it's in" (
  timer: Timer,
  start: i32,
  speed: u8,
  order: Order,
  digits: Digits,
) {
  var history = History(Fraction(Int(start) - 2), [0.0, -2.0])
  history.line_to(Fraction(start), [0.0, 0.0])
  frequency = 1.0 + F64(speed) / 256.0
  options = Options { tolerance: Tolerance { relative: F64(0.1).powi(digits) } }
  expect solve([Fraction(2)], history, Fraction(Int(start) + 2), (time, y, delayed) => {
    elapsed = match timer {
      :time => time - F64(start)
      :variable => y[1]
      :delayed_variable => delayed[0][1] + 2.0
    }

    [(frequency * elapsed).tan().powi(order), 1.0]
  }, options) fails :step_too_small(end) and (end - F64(start)).is_near(pi / 2.0 / frequency, 1e-4)
}

// Each of these needs steps that are shorter than the gap between two floats of the time.
test "a switch, a steep ramp or a spike with a small area isn't taken for a pole" {
  (start, height) = (each(0, 1_800_000_000), each(1.0, 1e8))
  run = solve(
    [],
    History(Fraction(start), [0.0, 0.0, 0.0, 1.0]),
    Fraction(start + 2),
    (time, _, _) => {
      since = time - F64(start + 1)
      switches = [0.0, 1.0].map(moment => if since >= moment { height } else { 0.0 })
      switches + [height * max(since - 0.5, 0.0), 1e-4 / (since + 1.0).cos().abs().sqrt()]
    },
  )

  expect run.state.values is [switched, _, ramped, _]
    and (switched / height).is_near(1.0, 1e-5)
    and (ramped / height).is_near(0.125, 1e-5)
}

test "a pole at the very end of a run is reported, without looking past that end" {
  history = History(Fraction(2027), [0.0])
  expect solve([], history, Fraction(2028), (time, _, _) => {
    expect time <= 2028.0
    [(pi / 2.0 * (time - 2027.0)).tan()]
  }) fails :step_too_small(_)
}

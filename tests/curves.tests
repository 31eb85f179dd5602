// Histories that are given as functions.

import bytes
import dde { Fraction, History, Options, Tolerance, solve }
import math { pi }
import ./helpers { accumulate }

const tight = Options { tolerance: Tolerance { relative: 1e-10, absolute: 1e-10 } }

// Solves y' = y(t - 1) for one unit of time, and returns what that added, which is the history's
// area.
fn area_under(history: History) -> F64 {
  until = history.end.plus(Fraction(1))
  run = solve([Fraction(1)], history, until, accumulate, tight)
  run.state.values[0] - history.values[0]
}

test "a wave that solves the equation carries on unchanged" {
  history =
    History.curve(Fraction(-1), Fraction(0), t => [(pi / 2.0 * t).sin(), (pi / 2.0 * t).cos()])
  run = solve(
    [Fraction(1)],
    history,
    Fraction(20),
    (_, _, delayed) => delayed[0].map(y => -pi / 2.0 * y),
    tight,
  )
  expect run.echoes.map(echo => echo.time) == List.filled_by(5, i => Fraction(i + 1))
  for i in 0..=200 {
    time = F64(i) / 10.0
    [sine, cosine] = run.solution.at(time) else panic("it's inside the run")
    expect sine.is_near((pi / 2.0 * time).sin(), 2e-9)
      and cosine.is_near((pi / 2.0 * time).cos(), 2e-9)
  }
}

test "the rate is given the history's values to within the fit's tolerance" {
  (limit, speed) = (each(1e-4, 1e-8, 1e-13), F64(each(1..=12)))
  tolerance = Tolerance { relative: F64.epsilon(), absolute: limit }
  history = History.curve(Fraction(-1), Fraction(0), t => [(speed * t).sin()], tolerance)

  // The fit is only checked near where its error peaks, so the peaks can be a little higher.
  _ = solve(
    [Fraction(1)],
    history,
    Fraction(1),
    (time, _, delayed) => {
      expect delayed[0][0].is_near((speed * (time - 1.0)).sin(), 1.1 * limit)
      [0.0]
    },
    Options { max_step: Fraction(1, 97) },
  )
}

test "a bump is found in any part of a function's span" {
  middle = each(-0.93, -0.68, -0.31, -0.07)
  history =
    History.curve(Fraction(-1), Fraction(0), t => [(-10_000.0 * (t - middle).powi(2)).exp()])
  expect area_under(history).is_near(pi.sqrt() / 100.0, 1e-9)
}

test "a fast wave isn't mistaken for a constant" {
  history = History.curve(Fraction(-1), Fraction(0), t => [1.0 + (16.0 * pi * t).sin().powi(2)])
  expect area_under(history).is_near(1.5, 1e-9)
}

test "a function can be steeper at its end than a tick can show" {
  expect area_under(History.curve(Fraction(-1), Fraction(0), t => [(-t).sqrt()]))
    .is_near(2.0 / 3.0, 1e-8)
}

test "a spike that's narrower than a tick isn't lost without a word" {
  history = History.curve(Fraction(0), Fraction(1), t => [1e21 * (-1e21 * t).exp()])
  expect area_under(history) fails :rough_history(time) and time.is_near(0.0, 1e-19)
}

type Halvings = u8 where it <= 100

test "a spike of any width arrives or is refused, and one that doesn't matter isn't refused" (
  halvings: Halvings,
  has_own_stroke: Bool,
) {
  var span = Fraction(1, 2)
  for _ in 0..halvings { span = span.times(Fraction(1, 2)) }

  (width, end) = (span.to_float() / 30.0, if has_own_stroke { span } else { Fraction(1, 2) })
  for height in [1.0, 1.0 / width] {
    var history = History.curve(Fraction(0), end, t => [height * (-t / width).exp()])
    history.jump_to([0.0])
    history.hold_until(Fraction(1))
    area = area_under(history) catch :rough_history(_) {
      expect height > 1e17
      continue
    }

    expect area.is_near(height * width, 1e-8)
  }
}

test "a function can start late" {
  start = 1_800_000_000
  history = History.curve(Fraction(start), Fraction(start + 1), t => [(t - F64(start)).exp()])
  expect area_under(history).is_near(F64(1).exp() - 1.0, 1e-9)
}

test "the joint between two functions echoes" {
  var history = History.curve(Fraction(-1), Fraction(-1, 3), t => [t * t])
  history.curve_to(Fraction(0), _ => [6.0])
  expect area_under(history).is_near(26.0 / 81.0 + 2.0, 1e-12)

  run = solve([Fraction(1)], history, Fraction(1), accumulate)
  expect run.echoes.map(echo => echo.time) == [Fraction(2, 3), Fraction(1)]
}

test "a function that can't be fitted is refused, and changes nothing" {
  var history = History(Fraction(-1), [0.0])
  jump = each(-0.3, 0.0)
  expect history.curve_to(Fraction(0), t => [F64(Int(t >= jump))]) fails :rough_history(time)
    and time.is_near(jump, 1e-12)

  expect history.curve_to(Fraction(0), _ => [F64(Random.below(1000))]) fails :rough_history(_)
  expect history.curve_to(Fraction(0), t => [1.0 / t]) fails :not_finite(_)
  expect history.curve_to(Fraction(0), t => [t, t]) fails :wrong_size(_)
  expect history.curve_to(Fraction(0), t => [t], Tolerance { relative: 0.0 }) fails :bad_tolerance
  expect history.end == Fraction(-1) and history.values == [0.0]
}

test "a daily cycle in Unix time can be fitted" {
  (noon, day) = (1_800_014_400, 86_400.0)
  history =
    History.curve(Fraction(noon - 86_400), Fraction(noon), t => [(2.0 * pi * t / day).sin()])
  expect area_under(history).is_near(pi / day, 1e-10)
}

test "so can a population that rises smoothly from nothing to a million" {
  history = History.curve(Fraction(-30), Fraction(0), t => [5e5 * (1.0 + (t + 0.5).tanh())])
  expect area_under(history).is_near(5e5, 1e-4)
}

type Digits = u8 where it <= 12
type Shape = wave | rise | fall

// A smooth function over the unit of time before `end`, written with no care about rounding.
data Smooth { shape: Shape, end: i32, digits: Digits }

fn Smooth.height(self) -> F64 { F64(10).powi(@digits) }

fn Smooth.at(self, time: F64) -> F64 {
  middle = F64(@end) - 0.5
  @height() * match @shape {
    :wave => (7.0 * time).sin()
    :rise => 1.0 + (40.0 * time - 40.0 * middle).tanh()
    :fall => 1.0 - (40.0 * time - 40.0 * middle).tanh()
  }
}

test "a smooth function of any size, at any time, is fitted as closely as its rounding allows" (
  smooth: Smooth,
) {
  (from, to) = (Fraction(Int(smooth.end) - 1), Fraction(smooth.end))
  history = History.curve(from, to, t => [smooth.at(t)])
  allowed = smooth.height() * (4e-10 + 400.0 * F64.epsilon() * F64(smooth.end).abs())
  _ = solve([Fraction(1)], history, to.plus(Fraction(1)), (time, _, delayed) => {
    expect delayed[0][0].is_near(smooth.at(time - 1.0), allowed)
    [0.0]
  })
}

// At these times and sizes, the rounding is about as large as the tolerance.
test "its rounding doesn't make the state large" {
  end = i32(each(0, 7, 3000, 10_000, 65_535))
  smooth = Smooth { shape: each(Shape.all), end, digits: u8(each(0, 6)) }
  history = History.curve(Fraction(Int(end) - 1), Fraction(end), t => [smooth.at(t)])
  state = solve([Fraction(1)], history, history.end, (_, _, _) => [0.0]).state
  expect bytes.encode(state).size < 50_000
}

test "a jump in such a function isn't taken for rounding" (smooth: Smooth, place: u16) {
  (from, to) = (Fraction(Int(smooth.end) - 1), Fraction(smooth.end))
  jump = F64(smooth.end) - F64(place) / 65_537.0
  expect History.curve(from, to, t => [
    smooth.at(t) + smooth.height() * F64(Int(t >= jump)),
  ]) fails :rough_history(time) and time.is_near(jump, 1e-4)
}

test "a function with little rounding keeps its tolerance, even beside one with a lot" {
  (noisy, growth) = (Smooth { shape: :rise, end: 0, digits: 9 }, each(30.0, 60.0, 200.0))
  history = History.curve(Fraction(-1), Fraction(0), t => [noisy.at(t), (growth * (t + 1.0)).exp()])
  _ = solve([Fraction(1)], history, Fraction(1), (time, _, delayed) => {
    expect delayed[0][1].ln().is_near(growth * time, 1e-9)
    [0.0, 0.0]
  })
}

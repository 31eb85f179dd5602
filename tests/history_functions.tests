// A history follows its function, and keeps a brief bump in it, or else refuses it. A function's
// own rounding is in history_rounding.tests.

import bytes
import dde { Fraction, History, Options, Run, Tolerance, solve }
import math { pi }
import ./helpers { accumulate, area_under }

test "a wave that solves the equation carries on unchanged" {
  history =
    History.curve(Fraction(-1), Fraction(0), t => [(pi / 2.0 * t).sin(), (pi / 2.0 * t).cos()])
  run = solve(
    [Fraction(1)],
    history,
    Fraction(20),
    (_, _, delayed) => delayed[0].map(y => -pi / 2.0 * y),
    Options { tolerance: Tolerance { relative: 1e-10, absolute: 1e-10 } },
  )
  expect run.echoes.map(echo => echo.time) == List.filled_by(5, i => Fraction(i + 1))
  for i in 0..=200 {
    time = F64(i) / 10.0
    [sine, cosine] = run.solution.at(time) else panic("it's inside the run")
    expect sine.is_near((pi / 2.0 * time).sin(), 2e-9)
      and cosine.is_near((pi / 2.0 * time).cos(), 2e-9)
  }
}

test "the rate is given the history's values to within the fit's tolerance" {
  (limit, speed) = (each(1e-4, 1e-8, 1e-13), F64(each(1..=12)))
  tolerance = Tolerance { relative: F64.epsilon(), absolute: limit }
  history = History.curve(Fraction(-1), Fraction(0), t => [(speed * t).sin()], tolerance)

  // The fit is only checked near where its error peaks, so the peaks can be a little higher.
  _ = solve(
    [Fraction(1)],
    history,
    Fraction(1),
    (time, _, delayed) => {
      expect delayed[0][0].is_near((speed * (time - 1.0)).sin(), 1.1 * limit)
      [0.0]
    },
    Options { max_step: Fraction(1, 97) },
  )
}

test "a bump is found in any part of a function's span" {
  middle = each(-0.93, -0.68, -0.31, -0.07)
  history =
    History.curve(Fraction(-1), Fraction(0), t => [(-10_000.0 * (t - middle).powi(2)).exp()])
  expect area_under(history).is_near(pi.sqrt() / 100.0, 1e-9)
}

test "a fast wave isn't mistaken for a constant" {
  history = History.curve(Fraction(-1), Fraction(0), t => [1.0 + (16.0 * pi * t).sin().powi(2)])
  expect area_under(history).is_near(1.5, 1e-9)
}

test "a function can be steeper at its end than a tick can show" {
  expect area_under(History.curve(Fraction(-1), Fraction(0), t => [(-t).sqrt()]))
    .is_near(2.0 / 3.0, 1e-8)
}

test "a spike that's narrower than a tick isn't lost without a word" {
  history = History.curve(Fraction(0), Fraction(1), t => [1e21 * (-1e21 * t).exp()])
  expect area_under(history) fails :rough_history(time) and time.is_near(0.0, 1e-19)
}

type Halvings = u8 where it <= 100

test "a spike of any width arrives or is refused, and one that doesn't matter isn't refused" (
  halvings: Halvings,
  has_own_stroke: Bool,
) {
  var span = Fraction(1, 2)
  for _ in 0..halvings { span = span.times(Fraction(1, 2)) }

  (width, end) = (span.to_float() / 30.0, if has_own_stroke { span } else { Fraction(1, 2) })
  for height in [1.0, 1.0 / width] {
    var history = History.curve(Fraction(0), end, t => [height * (-t / width).exp()])
    history.jump_to([0.0])
    history.hold_until(Fraction(1))
    area = area_under(history) catch :rough_history(_) {
      expect height > 1e17
      continue
    }

    expect area.is_near(height * width, 1e-8)
  }
}

test "a function can start late" {
  start = 1_800_000_000
  history = History.curve(Fraction(start), Fraction(start + 1), t => [(t - F64(start)).exp()])
  expect area_under(history).is_near(F64(1).exp() - 1.0, 1e-9)
}

test "the joint between two functions echoes" {
  var history = History.curve(Fraction(-1), Fraction(-1, 3), t => [t * t])
  history.curve_to(Fraction(0), _ => [6.0])
  expect area_under(history).is_near(26.0 / 81.0 + 2.0, 1e-12)

  run = solve([Fraction(1)], history, Fraction(1), accumulate)
  expect run.echoes.map(echo => echo.time) == [Fraction(2, 3), Fraction(1)]
}

test "a function that can't be fitted is refused, and changes nothing" {
  var history = History(Fraction(-1), [0.0])
  jump = each(-0.3, 0.0)
  expect history.curve_to(Fraction(0), t => [F64(Int(t >= jump))]) fails :rough_history(time)
    and time.is_near(jump, 1e-12)

  expect history.curve_to(Fraction(0), _ => [F64(Random.below(1000))]) fails :rough_history(_)
  expect history.curve_to(Fraction(0), t => [1.0 / t]) fails :not_finite(_)
  expect history.curve_to(Fraction(0), t => [t, t]) fails :wrong_size(_)
  expect history.curve_to(Fraction(0), t => [t], Tolerance { relative: 0.0 }) fails :bad_tolerance
  expect history.end == Fraction(-1) and history.values == [0.0]
}

// Adds up a year of births, which are flat but for one breeding season.
fn births(peak: Int, width: F64) -> Run {
  var history = History.curve(Fraction(-365), Fraction(0), day => {
    [100.0 + 1000.0 * (-((day - F64(peak)) / width).powi(2)).exp()]
  })

  history.jump_to([0.0])
  solve([Fraction(365)], history, Fraction(365), accumulate)
}

test "a breeding season of three weeks is counted, and makes no echo" {
  run = births(-150, 5.0)
  expect run.state.values[0].is_near(45_362.27, 0.5)
  expect run.echoes.map(echo => echo.time) == [Fraction(365)]
}

test "a breeding season of two days is counted, whatever its date" {
  expect births(each(-340..=-21), 0.5).state.values[0].is_near(37_386.23, 0.5)
}

data Stroke { start: i16, extra_sevenths: u16 }

fn Stroke.from(self) -> Fraction { Fraction(@start) }

fn Stroke.length(self) -> Fraction { Fraction(1 + Int(@extra_sevenths), 7) }

// The function is given the share of the stroke that has gone by.
fn Stroke.follow(self, value_at: fn(F64) -> F64) -> History {
  length = @length().to_float()
  History.curve(@from(), @from().plus(@length()), time => [value_at((time - F64(@start)) / length)])
}

test "a function is looked at in places no more than a thousandth of its stroke apart" (
  stroke: Stroke,
  speed: u8,
) {
  var shares: List<F64> = [0.0, 1.0]
  _ = stroke.follow(share => {
    shares.push(share)
    (-F64(speed) * share).exp()
  })

  shares.sort()
  expect every i in 1..shares.size { shares[i] - shares[i - 1] <= 0.001 }
}

fn Stroke.mean_of(self, value_at: fn(F64) -> F64) -> F64 {
  var history = @follow(value_at)
  history.jump_to([0.0])
  run = solve([@length()], history, history.end.plus(@length()), accumulate)
  run.state.values[0] / @length().to_float()
}

// It has an area of 1, and no tails that would give it away from outside.
fn bump(share: F64, middle: F64, width: F64) -> F64 {
  max(1.0 - (2.0 * (share - middle) / width).powi(2), 0.0).powi(4) * 315.0 / 128.0 / width
}

test "any bump that's a thousandth of its stroke wide is kept" (stroke: Stroke, place: u16) {
  middle = 0.001 + 0.998 * F64(place) / 65_535.0
  expect stroke.mean_of(share => 1.0 + bump(share, middle, 0.001)).is_near(2.0, 1e-4)
}

test "a narrower bump is kept if it's at any place that was looked at" (look: i16) {
  stroke = Stroke { start: 0, extra_sevenths: 6 }
  var shares = List<F64>()
  _ = stroke.follow(share => {
    if 0.0 < share < 1.0 { shares.push(share) }
    1.0
  })

  middle = shares[Int(look).floor_mod(shares.size)]
  expect stroke.mean_of(share => 1.0 + bump(share, middle, 1e-6)).is_near(2.0, 1e-4)
}

test "a function with no bump leaves a small state" {
  stroke = Stroke { start: -20, extra_sevenths: 139 }
  (height, limit) = each((0.0, 250), (1.0, 30_000))
  history = stroke.follow(share => height * (20.0 * share - 20.0).sin())
  state = solve([stroke.length()], history, history.end, (_, _, _) => [0.0]).state
  expect bytes.encode(state).size < limit
}

test "a function isn't refused for being 0/0 at a round time" {
  expect History.curve(Fraction(-3), Fraction(7), time => [time.sin() / time]) succeeds
}

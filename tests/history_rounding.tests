// A history's function is followed promptly in spite of its rounding, and a jump or a bump isn't
// taken for rounding.

import bytes
import dde { Fraction, History, Options, solve }
import math { pi, tau }
import ./helpers { accumulate, area_under }

test "a daily cycle in Unix time can be fitted" {
  (noon, day) = (1_800_014_400, 86_400.0)
  history =
    History.curve(Fraction(noon - 86_400), Fraction(noon), t => [(2.0 * pi * t / day).sin()])
  expect area_under(history).is_near(pi / day, 1e-10)
}

test "so can a population that rises smoothly from nothing to a million" {
  history = History.curve(Fraction(-30), Fraction(0), t => [5e5 * (1.0 + (t + 0.5).tanh())])
  expect area_under(history).is_near(5e5, 1e-4)
}

type Magnitude = u8 where it <= 12
type Course = wave | rise | fall

// A smooth function over the unit of time before `end`, written with no care about rounding.
data Smooth { shape: Course, end: i32, digits: Magnitude }

fn Smooth.height(self) -> F64 { F64(10).powi(@digits) }

fn Smooth.at(self, time: F64) -> F64 {
  middle = F64(@end) - 0.5
  @height() * match @shape {
    :wave => (7.0 * time).sin()
    :rise => 1.0 + (40.0 * time - 40.0 * middle).tanh()
    :fall => 1.0 - (40.0 * time - 40.0 * middle).tanh()
  }
}

test "a smooth function of any size, at any time, is fitted as closely as its rounding allows" (
  smooth: Smooth,
) {
  (from, to) = (Fraction(Int(smooth.end) - 1), Fraction(smooth.end))
  history = History.curve(from, to, t => [smooth.at(t)])
  allowed = smooth.height() * (4e-10 + 400.0 * F64.epsilon() * F64(smooth.end).abs())
  _ = solve([Fraction(1)], history, to.plus(Fraction(1)), (time, _, delayed) => {
    expect delayed[0][0].is_near(smooth.at(time - 1.0), allowed)
    [0.0]
  })
}

// At these times and sizes, the rounding is about as large as the tolerance.
test "its rounding doesn't make the state large" {
  end = i32(each(0, 7, 3000, 10_000, 65_535))
  smooth = Smooth { shape: each(Course.all), end, digits: u8(each(0, 6)) }
  history = History.curve(Fraction(Int(end) - 1), Fraction(end), t => [smooth.at(t)])
  state = solve([Fraction(1)], history, history.end, (_, _, _) => [0.0]).state
  expect bytes.encode(state).size < 50_000
}

test "a jump in such a function isn't taken for rounding" (smooth: Smooth, place: u16) {
  (from, to) = (Fraction(Int(smooth.end) - 1), Fraction(smooth.end))
  jump = F64(smooth.end) - F64(place) / 65_537.0
  expect History.curve(from, to, t => [
    smooth.at(t) + smooth.height() * F64(Int(t >= jump)),
  ]) fails :rough_history(time) and time.is_near(jump, 1e-4)
}

test "a function with little rounding keeps its tolerance, even beside one with a lot" {
  (noisy, growth) = (Smooth { shape: :rise, end: 0, digits: 9 }, each(30.0, 60.0, 200.0))
  history = History.curve(Fraction(-1), Fraction(0), t => [noisy.at(t), (growth * (t + 1.0)).exp()])
  _ = solve([Fraction(1)], history, Fraction(1), (time, _, delayed) => {
    expect delayed[0][1].ln().is_near(growth * time, 1e-9)
    [0.0, 0.0]
  })
}

// Follows a function from -delay to 0, and stops the test if that takes more than so many calls.
fn follow(delay: Int, max_calls: Int, value_at: fn(F64) -> F64) -> History {
  var calls = 0
  History.curve(Fraction(-delay), Fraction(0), time => {
    calls += 1
    if calls > max_calls { panic("the fit has run away") }
    [value_at(time)]
  })
}

// Solves y' = y(t - delay) for one delay.
fn end_after(history: History) -> F64 {
  delay = history.end.minus(history.start)
  solve([delay], history, delay, accumulate).state.values[0]
}

fn expect_end(delay: Int, answer: F64, value_at: fn(F64) -> F64) {
  expect end_after(follow(delay, 20_000, value_at)).is_near(answer, 0.00001)
}

test "a wave with a large phase is followed" { expect_end(1, 0.525234, t => (t + 100_000.0).sin()) }

test "so is slow growth, less its start" {
  expect_end(1, -0.5, t => 1_000_000.0 * ((t / 1_000_000.0).exp() - 1.0))
}

test "so is a hanging chain" {
  expect_end(10, 0.016667, t => 10_000.0 * ((t / 10_000.0).cosh() - 1.0))
}

test "so is a weekly cycle by day number" {
  expect_end(7, 0.781831, t => (tau * (t + 20_826.0) / 7.0).sin())
}

test "so is a wave that's been added to a large number" {
  expect_end(1, -0.459698, t => (30_000.0 + t.sin()) - 30_000.0)
}

test "a jump is still refused" {
  expect follow(1, 20_000, t => F64(Int(t >= -0.3))) fails :rough_history(time)
    and time.is_near(-0.3, 1e-12)
}

// Each is at most 1 in size, and has a slope of at most 10.
type Shape = wave | bowl | rise | decay

fn Shape.at(self, time: F64) -> F64 {
  match self {
    :wave => (tau * time).sin()
    :bowl => time * time
    :rise => (1.0 + (20.0 * time + 10.0).tanh()) / 2.0
    :decay => (-10.0 * (time + 1.0)).exp()
  }
}

// The value or the time is rounded to a coarse grid, or every float has an error of its own.
type Flaw = value | time | scatter

// Its rounding is under 10^-digits of its height.
type Digits = u8 where 9 <= it <= 16
type Power = i8 where -3 <= it <= 12

data Rounded { shape: Shape, flaw: Flaw, digits: Digits, fineness: u8, power: Power }

fn Rounded.height(self) -> F64 { F64(10).powi(@power) }

fn Rounded.error(self) -> F64 {
  0.99 * F64(0.1).powi(@digits) / (1.0 + F64(@fineness) / 28.0)
}

fn Rounded.at(self, time: F64) -> F64 {
  @height() * match @flaw {
    :value => to_nearest(2.0 * @error(), @shape.at(time))
    :time => @shape.at(to_nearest(@error() / 5.0, time))
    :scatter => @shape.at(time) + @error() * scatter(time)
  }
}

fn to_nearest(unit: F64, number: F64) -> F64 { (number / unit).round() * unit }

// Returns a number from -1 to 1, which has nothing to do with that of the next float.
fn scatter(time: F64) -> F64 {
  var bits = time.bits()
  for _ in 0..2 { bits = (bits ^ (bits >> 31)) *% 0x9e37_79b9_7f4a_7c15 }
  F64(bits >> 48) / 32_768.0 - 1.0
}

// Reads a history from -1 to 0 as a rate function does, and checks each value that it's given.
fn expect_values(history: History, is_right: fn(F64, F64) -> Bool) {
  _ = solve(
    [Fraction(1)],
    history,
    Fraction(1),
    (time, _, delayed) => {
      expect is_right(time - 1.0, delayed[0][0])
      [0.0]
    },
    Options { max_step: Fraction(1, 97) },
  )
}

test "any rounding under a billionth is allowed for, promptly and no more than it has to be" (
  rounded: Rounded,
) {
  expect_values(follow(1, 50_000, time => rounded.at(time)), (time, value) => {
    right = rounded.height() * rounded.shape.at(time)
    allowed = rounded.height() * (10.0 * rounded.error() + 1e-14) + 2e-10 * right.abs() + 2e-12
    value.is_near(right, allowed)
  })
}

test "a jump that's well above such rounding is refused" (rounded: Rounded, place: u16) {
  (jump, size) = (-F64(place) / 65_537.0, 1e-7 * rounded.height())
  expect follow(1, 100_000, time => {
    rounded.at(time) + size * F64(Int(time >= jump))
  }) fails :rough_history(time) and time.is_near(jump, 1e-9)
}

test "a smooth bump or ripple isn't taken for rounding, however small it is beside the rest" (
  place: u8,
  is_ripple: Bool,
) {
  middle = -0.2 - F64(place) / 400.0
  expect_values(follow(1, 50_000, time => detailed(time, middle, is_ripple)), (time, value) => {
    value.is_near(detailed(time, middle, is_ripple), 2e-12 + 2e-10 * value.abs())
  })
}

// It's 1 at time 0, and before -0.1 there's only a detail of half a billionth.
fn detailed(time: F64, middle: F64, is_ripple: Bool) -> F64 {
  since = 300.0 * (time - middle)
  (400.0 * time).exp() + 5e-10 * if is_ripple { since.sin() } else { (-since * since).exp() }
}

test "rounding where a function is large doesn't spoil it where it's small" {
  history = follow(1, 50_000, time => 1e9 * (-40.0 * ((time + 10_001.0) - 10_000.0)).exp())
  expect_values(history, (time, value) => {
    value.is_near(1e9 * (-40.0 * (time + 1.0)).exp(), 1e-9 * value + 2e-12)
  })
}

test "rounding that's about as large as the tolerance doesn't hold up the fit" {
  bowl = Rounded { shape: :bowl, flaw: :time, digits: 13, fineness: 2, power: 7 }
  expect follow(
    1,
    50_000,
    time => bowl.at(time) + F64(Int(time >= -14.0 / 65_537.0)),
  ) fails :rough_history(_)

  decay = Rounded { shape: :decay, flaw: :time, digits: 10, fineness: 13, power: 3 }
  expect follow(1, 50_000, time => decay.at(time)) succeeds
}

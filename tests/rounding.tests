// A history's function is followed in spite of its rounding, and any function is taken or refused
// within a limit on work.

import dde { Fraction, History, Options, solve }
import math { tau }
import ./helpers { accumulate }

// Follows a function from -delay to 0, and stops the test if that takes more than so many calls.
fn follow(delay: Int, max_calls: Int, value_at: fn(F64) -> F64) -> History {
  var calls = 0
  History.curve(Fraction(-delay), Fraction(0), time => {
    calls += 1
    if calls > max_calls { panic("the fit has run away") }
    [value_at(time)]
  })
}

// Solves y' = y(t - delay) for one delay.
fn end_after(history: History) -> F64 {
  delay = history.end.minus(history.start)
  solve([delay], history, delay, accumulate).state.values[0]
}

fn expect_end(delay: Int, answer: F64, value_at: fn(F64) -> F64) {
  expect end_after(follow(delay, 20_000, value_at)).is_near(answer, 0.00001)
}

test "a wave with a large phase is followed" { expect_end(1, 0.525234, t => (t + 100_000.0).sin()) }

test "so is slow growth, less its start" {
  expect_end(1, -0.5, t => 1_000_000.0 * ((t / 1_000_000.0).exp() - 1.0))
}

test "so is a hanging chain" {
  expect_end(10, 0.016667, t => 10_000.0 * ((t / 10_000.0).cosh() - 1.0))
}

test "so is a weekly cycle by day number" {
  expect_end(7, 0.781831, t => (tau * (t + 20_826.0) / 7.0).sin())
}

test "so is a wave that's been added to a large number" {
  expect_end(1, -0.459698, t => (30_000.0 + t.sin()) - 30_000.0)
}

test "a jump is still refused" {
  expect follow(1, 20_000, t => F64(Int(t >= -0.3))) fails :rough_history(time)
    and time.is_near(-0.3, 1e-12)
}

// Each is at most 1 in size, and has a slope of at most 10.
type Shape = wave | bowl | rise | decay

fn Shape.at(self, time: F64) -> F64 {
  match self {
    :wave => (tau * time).sin()
    :bowl => time * time
    :rise => (1.0 + (20.0 * time + 10.0).tanh()) / 2.0
    :decay => (-10.0 * (time + 1.0)).exp()
  }
}

// The value or the time is rounded to a coarse grid, or every float has an error of its own.
type Flaw = value | time | scatter

// Its rounding is under 10^-digits of its height.
type Digits = u8 where 9 <= it <= 16
type Power = i8 where -3 <= it <= 12

data Rounded { shape: Shape, flaw: Flaw, digits: Digits, fineness: u8, power: Power }

fn Rounded.height(self) -> F64 { F64(10).powi(@power) }

fn Rounded.error(self) -> F64 {
  0.99 * F64(0.1).powi(@digits) / (1.0 + F64(@fineness) / 28.0)
}

fn Rounded.at(self, time: F64) -> F64 {
  @height() * match @flaw {
    :value => to_nearest(2.0 * @error(), @shape.at(time))
    :time => @shape.at(to_nearest(@error() / 5.0, time))
    :scatter => @shape.at(time) + @error() * scatter(time)
  }
}

fn to_nearest(unit: F64, number: F64) -> F64 { (number / unit).round() * unit }

// Returns a number from -1 to 1, which has nothing to do with that of the next float.
fn scatter(time: F64) -> F64 {
  var bits = time.bits()
  for _ in 0..2 { bits = (bits ^ (bits >> 31)) *% 0x9e37_79b9_7f4a_7c15 }
  F64(bits >> 48) / 32_768.0 - 1.0
}

// Reads a history from -1 to 0 as a rate function does, and checks each value that it's given.
fn expect_values(history: History, is_right: fn(F64, F64) -> Bool) {
  _ = solve(
    [Fraction(1)],
    history,
    Fraction(1),
    (time, _, delayed) => {
      expect is_right(time - 1.0, delayed[0][0])
      [0.0]
    },
    Options { max_step: Fraction(1, 97) },
  )
}

test "any rounding under a billionth is allowed for, promptly and no more than it has to be" (
  rounded: Rounded,
) {
  expect_values(follow(1, 50_000, time => rounded.at(time)), (time, value) => {
    right = rounded.height() * rounded.shape.at(time)
    allowed = rounded.height() * (10.0 * rounded.error() + 1e-14) + 2e-10 * right.abs() + 2e-12
    value.is_near(right, allowed)
  })
}

test "a jump that's well above such rounding is refused" (rounded: Rounded, place: u16) {
  (jump, size) = (-F64(place) / 65_537.0, 1e-7 * rounded.height())
  expect follow(1, 100_000, time => {
    rounded.at(time) + size * F64(Int(time >= jump))
  }) fails :rough_history(time) and time.is_near(jump, 1e-9)
}

test "a smooth bump or ripple isn't taken for rounding, however small it is beside the rest" (
  place: u8,
  is_ripple: Bool,
) {
  middle = -0.2 - F64(place) / 400.0
  expect_values(follow(1, 50_000, time => detailed(time, middle, is_ripple)), (time, value) => {
    value.is_near(detailed(time, middle, is_ripple), 2e-12 + 2e-10 * value.abs())
  })
}

// It's 1 at time 0, and before -0.1 there's only a detail of half a billionth.
fn detailed(time: F64, middle: F64, is_ripple: Bool) -> F64 {
  since = 300.0 * (time - middle)
  (400.0 * time).exp() + 5e-10 * if is_ripple { since.sin() } else { (-since * since).exp() }
}

test "rounding where a function is large doesn't spoil it where it's small" {
  history = follow(1, 50_000, time => 1e9 * (-40.0 * ((time + 10_001.0) - 10_000.0)).exp())
  expect_values(history, (time, value) => {
    value.is_near(1e9 * (-40.0 * (time + 1.0)).exp(), 1e-9 * value + 2e-12)
  })
}

test "rounding that's about as large as the tolerance doesn't hold up the fit" {
  bowl = Rounded { shape: :bowl, flaw: :time, digits: 13, fineness: 2, power: 7 }
  expect follow(
    1,
    50_000,
    time => bowl.at(time) + F64(Int(time >= -14.0 / 65_537.0)),
  ) fails :rough_history(_)

  decay = Rounded { shape: :decay, flaw: :time, digits: 10, fineness: 13, power: 3 }
  expect follow(1, 50_000, time => decay.at(time)) succeeds
}

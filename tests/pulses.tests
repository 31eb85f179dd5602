// A brief pulse in the past has to arrive, however calm things are by the time that it does. The
// depth decides which echoes are listed, and never whether something arrives.

import dde { Fraction, History, Options, State, Tolerance, resume, solve }
import json
import math { pi }
import ./helpers { accumulate, deliver }

test "a bump in the history arrives" {
  history =
    History.curve(Fraction(-1), Fraction(0), t => [(-10_000.0 * (t + 0.5).powi(2)).exp(), 0.0])
  run = solve([Fraction(1)], history, Fraction(1), deliver)
  expect run.state.values[1].is_near(pi.sqrt() / 100.0, 1e-7)
}

test "a burst of orders on day 5 is delivered, however long that takes" {
  lead_time = each(30, 90, 180, 365, 730)
  history = History.constant(Fraction(-lead_time), Fraction(0), [0.0, 10.0])
  run = solve([Fraction(lead_time)], history, Fraction(2 * lead_time), (day, _, delayed) => {
    [-2.0 * (day - 5.0) * (-(day - 5.0).powi(2)).exp(), delayed[0][0]]
  })

  expect run.solution.at(5.0) is some([orders, _]) and orders.is_near(1.0, 1e-5)
  expect run.state.values[1].is_near(10.0 + pi.sqrt(), 1e-3)
}

type Count = u8 where 1 <= it <= 100
type Weeks = List<Count> where 1 <= it.size <= 3

// A bell curve of area 1, which peaks so many days before or after the start.
data Bell { is_in_history: Bool, days: Count, sharpness: Count }

fn Bell.peak(self) -> Int {
  if @is_in_history { -Int(@days) } else { @days }
}

fn Bell.width(self) -> F64 { 1.0 / (5.0 + F64(@sharpness)) }

fn Bell.at(self, time: F64) -> F64 {
  (-((time - F64(@peak())) / @width()).powi(2)).exp() / (@width() * pi.sqrt())
}

fn Bell.rate(self, time: F64, delayed: [List<F64>]) -> List<F64> {
  slope = -2.0 * (time - F64(@peak())) / @width().powi(2) * @at(time)
  [slope, delayed.sum(values => values[0])]
}

test "any pulse that the past holds arrives in full through each delay" (
  bell: Bell,
  lead_times: Weeks,
  stock: u8,
) {
  // The pulse covers the middle of a stroke or the end of a run, so it's sure to get into the past.
  var history = History.constant(Fraction(-999), Fraction(-2 * Int(bell.days)), [0.0, 0.0])
  history.curve_to(Fraction(0), time => [bell.at(time), F64(stock)])
  pause = Fraction(bell.days).minus(Fraction(1, 100))

  delays = lead_times.map(weeks => Fraction(100 + 7 * Int(weeks)))
  options = Options { tolerance: Tolerance { relative: 1e-8 } }
  first = solve(delays, history, pause, (time, _, delayed) => bell.rate(time, delayed), options)
  run = resume(first.state, Fraction(999), (time, _, delayed) => bell.rate(time, delayed))
  expect run.state.values[1].is_near(F64(stock) + F64(delays.size), 0.01)
}

fn one_day_of_orders() -> History {
  var history = History.constant(Fraction(-90), Fraction(-40), [0.0])
  history.jump_to([100.0])
  history.hold_until(Fraction(-39))
  history.jump_to([0.0])
  history.hold_until(Fraction(0))
  history
}

test "one day's orders arrive at a depth of 0" {
  run = solve([Fraction(90)], one_day_of_orders(), Fraction(90), accumulate, Options { depth: 0 })
  expect run.state.values[0].is_near(100.0, 0.02) and run.echoes.is_empty()
}

test "they still arrive if the state is saved on the way" {
  first = solve([Fraction(90)], one_day_of_orders(), Fraction(20), accumulate, Options { depth: 0 })
  run = resume(json.decode<State>(json.encode(first.state)), Fraction(90), accumulate)
  expect run.state.values[0].is_near(100.0, 0.02)
  expect first.echoes.is_empty() and run.echoes.is_empty()
}

test "a pulse in the solution arrives through the next delay at a depth of 1" {
  var history = History.constant(Fraction(-90), Fraction(-40), [0.0, 0.0, 0.0])
  for (value, end) in [(1.0, -39), (-1.0, -38), (0.0, 0)] {
    history.jump_to([value, 0.0, 0.0])
    history.hold_until(Fraction(end))
  }

  run = solve(
    [Fraction(90)],
    history,
    Fraction(180),
    (_, _, delayed) => { [0.0, delayed[0][0], delayed[0][1]] },
    Options { depth: 1 },
  )

  expect run.solution.at(51.0) is some([_, peak, _]) and peak.is_near(1.0, 0.001)
  expect run.state.values is [_, b, c] and b.is_near(0.0, 0.001) and c.is_near(1.0, 0.001)
  expect run.echoes.map(echo => echo.time) == [50, 51, 52, 90].map(day => Fraction(day))
}

// These take one or two pieces each, and only the block has jumps.
type Shape = block | peak | arch | bell

type Day = u8 where 2 <= it <= 29
type Digits = u8 where it <= 6
type Depth = u8 where it <= 3
type LeadTimes = List<Day> where 1 <= it.size <= 3
type Pauses = List<u8> where it.size <= 3

// A pulse of area 1 in the first of three variables, in a month that's otherwise calm.
data Pulse { shape: Shape, days_ago: Day, shortness: Digits, is_drawn_daily: Bool }

fn Pulse.start(self) -> Fraction { Fraction(-Int(@days_ago)) }

fn Pulse.width(self) -> Fraction { Fraction(1, Int(10).pow(@shortness)) }

fn Pulse.middle(self) -> Fraction { @start().plus(@width().times(Fraction(1, 2))) }

// The first variable is `base`, plus `scale` times the pulse.
fn Pulse.history(self, base: F64, scale: F64) -> History {
  (end, height) = (@start().plus(@width()), scale / @width().to_float())
  var history = History(Fraction(-60), level(base))
  @stay_calm(edit history, -Int(@days_ago))
  match @shape {
    :block => {
      history.jump_to(level(base + height))
      history.hold_until(end)
    }
    :peak => {
      history.line_to(@middle(), level(base + 2.0 * height))
      history.line_to(end, level(base))
    }
    :arch | :bell => history.curve_to(end, time => {
      share = (time + F64(@days_ago)) / (end.to_float() + F64(@days_ago))
      arch = share * (1.0 - share)
      level(base + height * if @shape == :arch { 6.0 * arch } else { 30.0 * arch * arch })
    })
  }

  history.jump_to(level(base))
  @stay_calm(edit history, 0)
  history
}

fn level(value: F64) -> List<F64> { [value, 0.0, 0.0] }

fn Pulse.stay_calm(self, edit history: History, last_day: Int) {
  for day in -60..last_day {
    if @is_drawn_daily and history.end.is_less_than(Fraction(day)) {
      history.hold_until(Fraction(day))
    }
  }

  history.hold_until(Fraction(last_day))
}

// Returns the values on day 120, having stopped after each of the pauses, in thirds of a day.
fn values_at_end(
  delays: [Fraction],
  history: History,
  options: Options,
  pauses: [u8],
  rate: fn(F64, [F64], [List<F64>]) -> List<F64>,
) -> List<F64> {
  var state = solve(delays, history, Fraction(0), rate, options).state
  for pause in pauses.sorted() { state = resume(state, Fraction(pause, 3), rate).state }
  resume(state, Fraction(120), rate).state.values
}

test "any stroke arrives through each delay at any depth, even one within the tolerance" (
  pulse: Pulse,
  lead_times: LeadTimes,
  depth: Depth,
  pauses: Pauses,
) {
  delays = lead_times.map(days => Fraction(30 + days))
  for (base, scale) in [(0.0, 1.0), (0.0, 1e-20), (1e7, 1.0)] {
    values = values_at_end(
      delays,
      pulse.history(base, scale),
      Options { depth },
      pauses,
      (_, _, delayed) => { [0.0, delayed.sum(then => (then[0] - base) / scale), 0.0] },
    )

    expect (values[1] / F64(delays.size)).is_near(1.0, 1e-5)
  }
}

// The mean cube of how much of a pulse has arrived, while it's arriving.
table mean_cube(shape: Shape) -> F64 {
  :block => 1.0 / 4.0
  :peak  => 13.0 / 40.0
  :arch  => 43.0 / 140.0
  :bell  => 26.0 / 77.0
}

// The second variable is what has come in through one delay and not yet left through the next,
// which makes a pulse of a few steps. The third adds up its cube, which leaves out the tiny
// error that the second keeps afterward.
test "so does a short pulse that the solution makes" (
  pulse: Pulse,
  lead_times: LeadTimes,
  depth: Depth,
  pauses: Pauses,
) {
  stay = pulse.width()
  delays = [Fraction(30), Fraction(30).plus(stay)] + lead_times.map(days => Fraction(30 + days))
  options = Options { depth }
  values = values_at_end(delays, pulse.history(0.0, 1.0), options, pauses, (_, _, delayed) => {
    [
      0.0,
      delayed[0][0] - delayed[1][0],
      delayed[2..].sum(then => then[1].powi(3)) / stay.to_float(),
    ]
  })

  expect (values[2] / F64(lead_times.size)).is_near(2.0 * mean_cube(pulse.shape), 1e-4)
}

test "a stroke arrives at any depth with no absolute tolerance" (pulse: Pulse, depth: Depth) {
  options = Options { depth, tolerance: Tolerance { absolute: 0.0 } }
  values = values_at_end([Fraction(30)], pulse.history(0.0, 1.0), options, [], (_, _, delayed) => {
    [0.0, delayed[0][0], 0.0]
  })

  expect values[1].is_near(1.0, 1e-5)
}

test "a stroke that's only a tick or a few long arrives at a depth of 0" {
  width = Fraction(each(1, 2, 3, 100), 1 << 32).times(Fraction(1, 1 << 32))
  var history = History.constant(Fraction(-1), Fraction(0), [0.0])
  history.curve_to(width, time => {
    share = time / width.to_float()
    [6.0 * share * (1.0 - share) / width.to_float()]
  })

  history.hold_until(Fraction(1))
  run = solve([Fraction(2)], history, Fraction(3), accumulate, Options { depth: 0 })
  expect run.state.values[0].is_near(1.0, 1e-5)
}

// The fit has about six pieces for each step, and a call for each piece would double the work.
test "a smooth past costs few calls of the rate, at any depth" {
  history = History.curve(Fraction(-400), Fraction(0), time => [1.0 + 0.5 * time.sin()])
  delays = [Fraction(100), Fraction(1411, 10), Fraction(31_400, 101)]
  var calls = 0
  _ = solve(
    delays,
    history,
    Fraction(365),
    (_, y, delayed) => {
      calls += 1
      [delayed.sum(then => then[0]) / 4.0 - y[0]]
    },
    Options { depth: each(0, 1, 5) },
  )

  expect calls < 11_000
}

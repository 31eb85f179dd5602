// A brief pulse in the past has to arrive, however calm things are by the time that it does.

import dde { Fraction, History, Options, Tolerance, resume, solve }
import math { pi }
import ./helpers { deliver }

test "a bump in the history arrives" {
  history =
    History.curve(Fraction(-1), Fraction(0), t => [(-10_000.0 * (t + 0.5).powi(2)).exp(), 0.0])
  run = solve([Fraction(1)], history, Fraction(1), deliver)
  expect run.state.values[1].is_near(pi.sqrt() / 100.0, 1e-7)
}

test "a burst of orders on day 5 is delivered, however long that takes" {
  lead_time = each(30, 90, 180, 365, 730)
  history = History.constant(Fraction(-lead_time), Fraction(0), [0.0, 10.0])
  run = solve([Fraction(lead_time)], history, Fraction(2 * lead_time), (day, _, delayed) => {
    [-2.0 * (day - 5.0) * (-(day - 5.0).powi(2)).exp(), delayed[0][0]]
  })

  expect run.solution.at(5.0) is some([orders, _]) and orders.is_near(1.0, 1e-5)
  expect run.state.values[1].is_near(10.0 + pi.sqrt(), 1e-3)
}

type Day = u8 where 1 <= it <= 100
type LeadTimes = List<Day> where 1 <= it.size <= 3

// A bell curve of area 1, which peaks so many days before or after the start.
data Pulse { is_in_history: Bool, days: Day, sharpness: Day }

fn Pulse.peak(self) -> Int {
  if @is_in_history { -Int(@days) } else { @days }
}

fn Pulse.width(self) -> F64 { 1.0 / (5.0 + F64(@sharpness)) }

fn Pulse.at(self, time: F64) -> F64 {
  (-((time - F64(@peak())) / @width()).powi(2)).exp() / (@width() * pi.sqrt())
}

fn Pulse.rate(self, time: F64, delayed: [List<F64>]) -> List<F64> {
  slope = -2.0 * (time - F64(@peak())) / @width().powi(2) * @at(time)
  [slope, delayed.sum(values => values[0])]
}

test "any pulse that the past holds arrives in full through each delay" (
  pulse: Pulse,
  lead_times: LeadTimes,
  stock: u8,
) {
  // The pulse covers the middle of a stroke or the end of a run, so it's sure to get into the past.
  var history = History.constant(Fraction(-999), Fraction(-2 * Int(pulse.days)), [0.0, 0.0])
  history.curve_to(Fraction(0), time => [pulse.at(time), F64(stock)])
  pause = Fraction(pulse.days).minus(Fraction(1, 100))

  delays = lead_times.map(days => Fraction(100 + 7 * Int(days)))
  options = Options { tolerance: Tolerance { relative: 1e-8 } }
  first = solve(delays, history, pause, (time, _, delayed) => pulse.rate(time, delayed), options)
  run = resume(first.state, Fraction(999), (time, _, delayed) => pulse.rate(time, delayed))
  expect run.state.values[1].is_near(F64(stock) + F64(delays.size), 0.01)
}

// A short season in a history's function isn't lost, however flat the rest of its stroke is.

import bytes
import dde { Fraction, History, Run, solve }
import ./helpers { accumulate }

// Adds up a year of births, which are flat but for one breeding season.
fn births(peak: Int, width: F64) -> Run {
  var history = History.curve(Fraction(-365), Fraction(0), day => {
    [100.0 + 1000.0 * (-((day - F64(peak)) / width).powi(2)).exp()]
  })

  history.jump_to([0.0])
  solve([Fraction(365)], history, Fraction(365), accumulate)
}

test "a breeding season of three weeks is counted, and makes no echo" {
  run = births(-150, 5.0)
  expect run.state.values[0].is_near(45_362.27, 0.5)
  expect run.echoes.map(echo => echo.time) == [Fraction(365)]
}

test "a breeding season of two days is counted, whatever its date" {
  expect births(each(-340..=-21), 0.5).state.values[0].is_near(37_386.23, 0.5)
}

data Stroke { start: i16, extra_sevenths: u16 }

fn Stroke.from(self) -> Fraction { Fraction(@start) }

fn Stroke.length(self) -> Fraction { Fraction(1 + Int(@extra_sevenths), 7) }

// The function is given the share of the stroke that has gone by.
fn Stroke.follow(self, value_at: fn(F64) -> F64) -> History {
  length = @length().to_float()
  History.curve(@from(), @from().plus(@length()), time => [value_at((time - F64(@start)) / length)])
}

test "a function is looked at in places no more than a thousandth of its stroke apart" (
  stroke: Stroke,
  speed: u8,
) {
  var shares: List<F64> = [0.0, 1.0]
  _ = stroke.follow(share => {
    shares.push(share)
    (-F64(speed) * share).exp()
  })

  shares.sort()
  expect every i in 1..shares.size { shares[i] - shares[i - 1] <= 0.001 }
}

fn Stroke.mean_of(self, value_at: fn(F64) -> F64) -> F64 {
  var history = @follow(value_at)
  history.jump_to([0.0])
  run = solve([@length()], history, history.end.plus(@length()), accumulate)
  run.state.values[0] / @length().to_float()
}

// It has an area of 1, and no tails that would give it away from outside.
fn bump(share: F64, middle: F64, width: F64) -> F64 {
  max(1.0 - (2.0 * (share - middle) / width).powi(2), 0.0).powi(4) * 315.0 / 128.0 / width
}

test "any bump that's a thousandth of its stroke wide is kept" (stroke: Stroke, place: u16) {
  middle = 0.001 + 0.998 * F64(place) / 65_535.0
  expect stroke.mean_of(share => 1.0 + bump(share, middle, 0.001)).is_near(2.0, 1e-4)
}

test "a narrower bump is kept if it's at any place that was looked at" (look: i16) {
  stroke = Stroke { start: 0, extra_sevenths: 6 }
  var shares = List<F64>()
  _ = stroke.follow(share => {
    if 0.0 < share < 1.0 { shares.push(share) }
    1.0
  })

  middle = shares[Int(look).floor_mod(shares.size)]
  expect stroke.mean_of(share => 1.0 + bump(share, middle, 1e-6)).is_near(2.0, 1e-4)
}

test "a function with no bump leaves a small state" {
  stroke = Stroke { start: -20, extra_sevenths: 139 }
  (height, limit) = each((0.0, 250), (1.0, 30_000))
  history = stroke.follow(share => height * (20.0 * share - 20.0).sin())
  state = solve([stroke.length()], history, history.end, (_, _, _) => [0.0]).state
  expect bytes.encode(state).size < limit
}

test "a function isn't refused for being 0/0 at a round time" {
  expect History.curve(Fraction(-3), Fraction(7), time => [time.sin() / time]) succeeds
}

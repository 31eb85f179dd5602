// Calls the caller's rate function, with the delayed values that it needs.

import ./grid { Delay, FloatGrid, Tick }
import ./past { Past }
import ./piece { Piece }
import ./problem { Problem, Sizes }

pub type Equation {
  pub readonly delays: List<Delay>,
  pub grid: FloatGrid,
  // Room for the values at each delay, which every call reuses.
  delayed: List<List<F64>>,
  // A value from the past that's this close to zero counts as zero, if a rate isn't finite
  // otherwise.
  margin: F64,
  // So do a step's own values, if this is set. A shorter step is more accurate, where one will do.
  pub is_lenient: Bool = false,
  // These variables have only just left zero, and then any value of theirs is close enough.
  pub unsteady: List<Size> = [],
}

pub fn Equation.new(
  take delays: List<Delay>,
  grid: FloatGrid,
  variables: Size,
  margin: F64 = 0.0,
) -> Equation {
  claim result.delays == old delays

  Equation { delayed: List.filled(delays.size, List.filled(variables, 0.0)), delays, grid, margin }
}

// Returns the slope at a tick of the step that starts where the past ends. A delay that lands
// inside that step reads `guess`. For a time between two ticks, `offset` is the part of a tick to
// add, which leads on from the step's start, or back from a later tick.
pub fn Equation.slope_at<E>(
  edit self,
  tick: Tick,
  values: [F64],
  past: Past,
  guess: Piece?,
  rate: fn(F64, [F64], [List<F64>]) -> List<F64> fails E,
  offset: F64 = 0.0,
) -> List<F64> fails Problem | E {
  proved require past.end <= tick and past.serves(@delays)
  proved require every delay in @delays {
    delay == 0 or tick - delay <= past.end or guess is not none
  }

  claim @delays == old @delays

  for i, delay in @delays {
    then = tick - delay
    if delay == 0 {
      @delayed[i].copy_from(values)
    } else if then > past.end and guess is some(piece) {
      piece.write_values(then, offset, edit @delayed[i])
    } else {
      // A step that starts or ends on the echo of a jump has to see its own side of that jump.
      piece = past.piece_after(if tick == past.end { then } else { then - 1 })
      piece.write_values(then, offset, edit @delayed[i])
    }
  }

  @call(@grid.time_of(tick, offset), tick - past.end, values, rate)
}

// Returns the slope where the past ends, with each of the rate's arguments moved on by so many of
// its own rounding errors, or back if that's negative. Returns none if that leaves the run.
pub fn Equation.slope_beside<E>(
  edit self,
  roundings: F64,
  values: [F64],
  slope: [F64],
  past: Past,
  rate: fn(F64, [F64], [List<F64>]) -> List<F64> fails E,
) -> List<F64>? fails Problem | E {
  proved require past.serves(@delays)

  time = @grid.time_of(past.end) + roundings * @grid.rounding_at(past.end)
  if not (@grid.from <= time <= @grid.to) { return none }

  shift = roundings * F64.epsilon()
  moved = List.filled_by(values.size, i => values[i] + shift * values[i].copysign(slope[i]))
  for i, delay in @delays {
    if delay == 0 {
      @delayed[i].copy_from(moved)
    } else {
      piece = past.piece_after(past.end - delay)
      share = piece.share_at(past.end - delay)
      @delayed[i] = piece.curves.map(curve => {
        curve.at(share) + shift * curve.magnitude().copysign(curve.slope_at(share))
      })
    }
  }

  @call(time, 0, moved, rate)
}

// Returns the slope so many ticks into a step. Each rate that isn't finite is tried again with
// small values at zero, and the others are kept as they are.
fn Equation.call<E>(
  self,
  time: F64,
  elapsed: i128,
  values: [F64],
  rate: fn(F64, [F64], [List<F64>]) -> List<F64> fails E,
) -> List<F64> fails Problem | E {
  var slope = checked_slope(time, values, @delayed, rate)
  if are_finite(slope) { return slope }

  for guess in @guesses(values) {
    current = if @is_lenient { @zeroed(values, guess) } else { copy values }
    delayed = List.filled_by(@delays.size, i => {
      is_past = @delays[i] >= max(elapsed, 1)
      if is_past or @is_lenient { @zeroed(@delayed[i], guess) } else { @delayed[i] }
    })

    if current == values and delayed == @delayed { continue }
    for i, other in checked_slope(time, current, delayed, rate) {
      if not slope[i].is_finite() { slope[i] = other }
    }

    if are_finite(slope) { break }
  }

  slope
}

// Only the rate function knows which values are past zero, or on which side. This is a guess at
// that, for one variable or for all of them.
data Guess { side: Side, variable: Size? = none }

type Side = below | above | either

// A rate may need one small value to be zero and another not to be. Trying each by itself is slow
// in a large system, so that waits until the steps are in trouble.
fn Equation.guesses(self, values: [F64]) -> List<Guess> {
  var guesses = Side.all.map(side => Guess { side })
  if not @is_lenient { return guesses }
  for variable, value in values {
    if @is_small(variable, value) or @delayed.any(then => @is_small(variable, then[variable])) {
      guesses.append(Side.all.map(side => Guess { side, variable }))
    }
  }

  guesses
}

pub fn Equation.is_small(self, variable: Size, value: F64) -> Bool {
  is_close = value.abs() <= max(@margin, F64.smallest_normal())
  value != 0.0 and (is_close or (@is_lenient and @unsteady.has(variable)))
}

fn Equation.zeroed(self, values: [F64], guess: Guess) -> List<F64> {
  List.filled_by(values.size, i => {
    is_on_side = guess.side == :either or (guess.side == :below) == (values[i] < 0.0)
    is_meant = is_on_side and (guess.variable else i) == i
    if is_meant and @is_small(i, values[i]) { 0.0 } else { values[i] }
  })
}

pub fn are_finite(numbers: [F64]) -> Bool { numbers.all(number => number.is_finite()) }

fn checked_slope<E>(
  time: F64,
  values: [F64],
  delayed: [List<F64>],
  rate: fn(F64, [F64], [List<F64>]) -> List<F64> fails E,
) -> List<F64> fails Problem | E {
  slope = rate(time, values, delayed)
  if slope.size != values.size {
    fail Problem.wrong_size(Sizes { expected: values.size, found: slope.size })
  }

  slope
}

// Says whether a step of this length would need values from inside itself.
pub fn Equation.looks_inside(self, length: i128) -> Bool {
  @delays.any(delay => 0 < delay < length)
}

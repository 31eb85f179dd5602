// Calls the caller's rate function, with the delayed values that it needs.

import ./grid { Delay, FloatGrid, Tick }
import ./past { Past }
import ./piece { Piece }
import ./problem { Problem, Sizes }
import ./zeros { Zeros }

pub type Equation {
  pub readonly delays: List<Delay>,
  pub grid: FloatGrid,
  // Room for the values at each delay, which every call reuses.
  delayed: List<List<F64>>,
}

pub fn Equation.new(take delays: List<Delay>, grid: FloatGrid, variables: Size) -> Equation {
  claim result.delays == old delays

  Equation { delayed: List.filled(delays.size, List.filled(variables, 0.0)), delays, grid }
}

// Returns the slope at a tick of the step that starts where the past ends. A delay that lands
// inside that step reads `guess`. For a time between two ticks, `offset` is the part of a tick to
// add, which leads on from the step's start, or back from a later tick.
pub fn Equation.slope_at<E>(
  edit self,
  tick: Tick,
  values: [F64],
  past: Past,
  guess: Piece?,
  zeros: Zeros,
  rate: fn(F64, [F64], [List<F64>]) -> List<F64> fails E,
  offset: F64 = 0.0,
) -> List<F64> fails Problem | E {
  proved require past.end <= tick and past.serves(@delays)
  proved require every delay in @delays {
    delay == 0 or tick - delay <= past.end or guess is not none
  }

  claim @delays == old @delays

  for i, delay in @delays {
    then = tick - delay
    if delay == 0 {
      @delayed[i].copy_from(values)
    } else if then > past.end and guess is some(piece) {
      piece.write_values(then, offset, edit @delayed[i])
    } else {
      // A step that starts or ends on the echo of a jump has to see its own side of that jump.
      piece = past.piece_after(if tick == past.end { then } else { then - 1 })
      piece.write_values(then, offset, edit @delayed[i])
    }
  }

  @call(@grid.time_of(tick, offset), tick - past.end, values, zeros, rate)
}

// Returns the slope where the past ends, with each of the rate's arguments moved on by so many of
// its own rounding errors, or back if that's negative. Returns none if that leaves the run.
pub fn Equation.slope_beside<E>(
  edit self,
  roundings: F64,
  values: [F64],
  slope: [F64],
  past: Past,
  zeros: Zeros,
  rate: fn(F64, [F64], [List<F64>]) -> List<F64> fails E,
) -> List<F64>? fails Problem | E {
  proved require past.serves(@delays)

  time = @grid.time_of(past.end) + roundings * @grid.rounding_at(past.end)
  if not (@grid.from <= time <= @grid.to) { return none }

  shift = roundings * F64.epsilon()
  moved = List.filled_by(values.size, i => values[i] + shift * values[i].copysign(slope[i]))
  for i, delay in @delays {
    if delay == 0 {
      @delayed[i].copy_from(moved)
    } else {
      piece = past.piece_after(past.end - delay)
      share = piece.share_at(past.end - delay)
      @delayed[i] = piece.curves.map(curve => {
        curve.at(share) + shift * curve.magnitude().copysign(curve.slope_at(share))
      })
    }
  }

  @call(time, 0, moved, zeros, rate)
}

// Returns the slope so many ticks into a step. Each rate that isn't finite is tried again with
// small values at zero, and the others are kept as they are.
fn Equation.call<E>(
  self,
  time: F64,
  elapsed: i128,
  values: [F64],
  zeros: Zeros,
  rate: fn(F64, [F64], [List<F64>]) -> List<F64> fails E,
) -> List<F64> fails Problem | E {
  var slope = checked_slope(time, values, @delayed, rate)
  if are_finite(slope) { return slope }

  for zeroing in zeros.zeroings(values, @delayed) {
    current = zeros.apply(zeroing, values, is_from_past: false)
    delayed = List.filled_by(@delays.size, i => {
      zeros.apply(zeroing, @delayed[i], is_from_past: @delays[i] >= max(elapsed, 1))
    })

    if current == values and delayed == @delayed { continue }
    for i, other in checked_slope(time, current, delayed, rate) {
      if not slope[i].is_finite() { slope[i] = other }
    }

    if are_finite(slope) { break }
  }

  slope
}

pub fn are_finite(numbers: [F64]) -> Bool { numbers.all(number => number.is_finite()) }

fn checked_slope<E>(
  time: F64,
  values: [F64],
  delayed: [List<F64>],
  rate: fn(F64, [F64], [List<F64>]) -> List<F64> fails E,
) -> List<F64> fails Problem | E {
  slope = rate(time, values, delayed)
  if slope.size != values.size {
    fail Problem.wrong_size(Sizes { expected: values.size, found: slope.size })
  }

  slope
}

// Says whether a step of this length would need values from inside itself.
pub fn Equation.looks_inside(self, length: i128) -> Bool {
  @delays.any(delay => 0 < delay < length)
}

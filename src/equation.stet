// Calls the caller's rate function, with the delayed values that it needs.

import ./grid { Delay, FloatGrid, Tick }
import ./past { Past }
import ./problem { Problem, Sizes }

pub type Equation {
  pub readonly delays: List<Delay>,
  pub readonly grid: FloatGrid,
  // Room for the values at each delay, which every call reuses.
  delayed: List<List<F64>>,
}

pub fn Equation.new(take delays: List<Delay>, grid: FloatGrid, variables: Size) -> Equation {
  claim result.delays == old delays

  Equation { delayed: List.filled(delays.size, List.filled(variables, 0.0)), delays, grid }
}

// Returns the slope at a tick of the step that starts where the past ends.
pub fn Equation.slope_at<E>(
  edit self,
  tick: Tick,
  values: [F64],
  past: Past,
  rate: fn(F64, [F64], [List<F64>]) -> List<F64> fails E,
) -> List<F64> fails Problem | E {
  proved require past.end <= tick and past.serves(@delays)
  proved require every delay in @delays { delay == 0 or tick - delay <= past.end }

  claim @delays == old @delays

  for i, delay in @delays {
    if delay == 0 {
      @delayed[i].copy_from(values)
      continue
    }

    // A step that starts or ends on the echo of a jump has to see its own side of that jump.
    then = tick - delay
    piece = past.piece_after(if tick == past.end { then } else { then - 1 })
    piece.write_values(then, edit @delayed[i])
  }

  slope = rate(@grid.time_of(tick), values, @delayed)
  if slope.size != values.size {
    fail Problem.wrong_size(Sizes { expected: values.size, found: slope.size })
  }

  slope
}

// Checks the part of a tick that's left between a run's last step and its end.

part of stepper

// Lobatto's places and weights for a mean over a span. One place will do if all have the same time.
const mean_weights: List<(F64, F64)> = [
  (0.0, 1.0 / 12.0),
  (0.2763932, 5.0 / 12.0),
  (0.7236068, 5.0 / 12.0),
  (1.0, 1.0 / 12.0),
]

const midpoint_weight: List<(F64, F64)> = [(0.5, 1.0)]

// A run's end can be a part of a tick after its last step's, whose values then stand for it. This
// fails if one of them would move by more than that step's tolerance on the way.
pub fn Stepper.check_remainder<E>(
  edit self,
  offset: F64,
  past: Past,
  last_step: read Piece?,
  rate: fn(F64, [F64], [List<F64>]) -> List<F64> fails E,
) fails Problem | E {
  proved require past.serves(@equation.delays)

  if offset == 0.0 { return }

  @zeros.note_last_tick()
  grid = @equation.grid
  time = grid.time_of(past.end)
  weights = if grid.time_of(past.end, offset) == time { midpoint_weight } else { mean_weights }
  var moves = List.filled(@values.size, 0.0)
  for (share, weight) in weights {
    slopes = @equation.slope_at(past.end, @values, past, none, @zeros, rate, share * offset)
    for i, slope in slopes {
      moves[i] += weight * slope.abs() * offset / grid.ticks_per_unit
    }
  }

  if not are_finite(moves) { fail Problem.not_finite(time) }
  for i, move in moves {
    size = last_step.map(step => step.curves[i].magnitude()) else @values[i].abs()
    if @tolerance.weigh(move, size) > 1.0 { fail Problem.step_too_small(time) }
  }
}

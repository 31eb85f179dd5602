// Gives a state new options, for the runs that follow it.

part of state

pub fn State.with_tolerance(take self, tolerance: Tolerance) -> State fails Problem {
  tolerance.verify()
  @tolerance = tolerance
  self
}

// With none, there's no limit.
pub fn State.with_max_step(take self, max_step: Fraction?) -> State fails Problem {
  // A change can make the ticks finer for a while, and a limit mustn't rely on that.
  if max_step != @max_step and @position.schedule.was_used() {
    _ = max_length_of(max_step, @position.grid.coarsest(@delays()))
  }

  @max_length = max_length_of(max_step, @position.grid)
  @max_step = max_step
  self
}

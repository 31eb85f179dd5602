// Gives a state new options, for the runs that follow it.

part of state

// The state has forgotten a kink that could still echo within `depth`. It would take any depth up
// to `greatest`. This isn't a case of Problem, since a program may match all of those.
pub data TooDeep { depth: Size, greatest: Size }

pub TooDeep is Shown {
  fn text(self) -> Text {
    "the state has forgotten kinks that a depth of {@depth} needs, and takes at most {@greatest}"
  }
}

pub fn State.with_tolerance(take self, tolerance: Tolerance) -> State fails Problem {
  tolerance.verify()
  @tolerance = tolerance
  self
}

// With none, there's no limit.
pub fn State.with_max_step(take self, max_step: Fraction?) -> State fails Problem {
  // A change can make the ticks finer for a while, and a limit mustn't rely on that.
  if max_step != @max_step and @position.schedule.was_used() {
    _ = max_length_of(max_step, @position.grid.coarsest(@delays()))
  }

  @max_length = max_length_of(max_step, @position.grid)
  @max_step = max_step
  self
}

pub fn State.with_depth(take self, depth: Size) -> State fails TooDeep {
  if depth == @echoes.max_depth { return self }
  if depth > @echoes.max_depth and not @is_young() {
    fail TooDeep { depth, greatest: @echoes.max_depth }
  }

  @echoes.set_depth(depth)
  self
}

// Says whether it's too early for any echo to have been too deep to follow. The first can come just
// after the start, and each of the others takes at least the shortest delay.
fn State.is_young(self) -> Bool {
  start = @position.grid.time_of(0)
  @delays().all(delay => {
    delay.sign() == 0 or not start.is_less_than(@time().back_by(delay, @echoes.max_depth - 1))
  })
}

// Gives a state new options, for the runs that follow it.

part of state

// The state has forgotten a kink that could still echo within `depth`. It would take any depth up
// to `greatest`. This isn't a case of Problem, since a program may match all of those.
pub data TooDeep { depth: Size, greatest: Size }

pub TooDeep is Shown {
  fn text(self) -> Text {
    "the state has forgotten kinks that a depth of {@depth} needs, and takes at most {@greatest}"
  }
}

pub fn State.with_tolerance(take self, tolerance: Tolerance) -> State fails Problem {
  tolerance.verify()
  @tolerance = tolerance
  self
}

// With none, there's no limit.
pub fn State.with_max_step(take self, max_step: Fraction?) -> State fails Problem {
  // A change can make the ticks finer for a while, and a limit mustn't rely on that.
  if max_step != @max_step and @position.schedule.was_used() {
    _ = max_length_of(max_step, @position.grid.coarsest(@delays()))
  }

  @max_length = max_length_of(max_step, @position.grid)
  @max_step = max_step
  self
}

// Later runs have the echoes that they'd have had with this depth all along.
pub fn State.with_depth(take self, depth: Size) -> State fails Problem | TooDeep {
  if depth == @echoes.max_depth { return self }
  if depth < @echoes.max_depth or @is_young() { @echoes.set_depth(depth) } else { @deepen(depth) }
  self
}

// Finds the kinks that were too deep until now, by following each recent root again.
fn State.deepen(edit self, depth: Size) fails Problem | TooDeep {
  @allow_for_lost_roots()
  (now, longest) = (@time(), @position.grid.length_of(@echoes.longest_delay()))
  horizon = now.back_by(longest, depth)
  if @roots.forgotten is some(time) and horizon.is_less_than(time) {
    known = depth.partition_point(count => not now.back_by(longest, count + 1).is_less_than(time))
    fail TooDeep { depth, greatest: max(@echoes.max_depth, known) }
  }

  // The grid may have been remade without them.
  recent = @roots.times
    .filter(time => horizon.is_less_than(time) and not now.is_less_than(time))
    .into_list()
  @make_room(recent.map(Change.switch), now)
  var ticks = recent.map(time => @position.grid.exact_tick_at(time))
  ticks.sort()
  ticks.dedup()
  @echoes = Echoes.replayed(@echoes.delays, depth, ticks, @echoes.now)
}

// A state from an earlier version has no roots, and may have made a change at any time so far.
fn State.allow_for_lost_roots(edit self) {
  if not @roots.times.is_empty() or @roots.forgotten is not none { return }
  @roots.forget(if @position.schedule.was_used() { @time() } else { @position.grid.time_of(0) })
}

// Says whether it's too early for any echo to have been too deep to follow. The first can come just
// after the start, and each of the others takes at least the shortest delay.
fn State.is_young(self) -> Bool {
  start = @position.grid.time_of(0)
  @delays().all(delay => {
    delay.sign() == 0 or not start.is_less_than(@time().back_by(delay, @echoes.max_depth - 1))
  })
}

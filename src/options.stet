// The options, and how a state is given new ones for the runs that follow it.

part of state

pub data Options {
  // The error that's allowed in each step.
  tolerance: Tolerance = Tolerance {},
  // How many times a kink is followed through a delay.
  depth: Size = default_depth,
  // Steps grow while nothing happens, and could then miss a brief pulse in the rate function.
  max_step: Fraction? = none,
}

// The state has forgotten a kink that could still echo within `depth`. It would take any depth up
// to `greatest`. This isn't a case of Problem, since a program may match all of those.
pub data TooDeep { depth: Size, greatest: Size }

pub TooDeep is Shown {
  fn text(self) -> Text {
    "the state has forgotten kinks that a depth of {@depth} needs, and takes at most {@greatest}"
  }
}

pub fn State.with_tolerance(take self, tolerance: Tolerance) -> State fails Problem {
  claim if tolerance.is_usable() { succeeds } else { fails Problem.bad_tolerance }
  claim if succeeds { identical(result, State { ..old self, tolerance }) }
  claim every setup: Setup {
    if succeeds and continues(old self, setup) {
      continues(result, setup.with_tolerance(tolerance))
    }
  } by {
    options_keep_state(setup, setup.with_tolerance(tolerance).options, old self, result)
  }

  tolerance.verify()
  @tolerance = tolerance
  self
}

// With none, there's no limit.
pub fn State.with_max_step(take self, max_step: Fraction?) -> State fails Problem {
  claim if max_step is some(longest) and longest.sign() <= 0 { fails Problem.bad_max_step(_) }
  claim if max_step is none { succeeds }
  claim if succeeds {
    identical(result, State { ..old self, max_step, max_length: result.max_length })
  }

  claim every setup: Setup {
    if succeeds and continues(old self, setup) { continues(result, setup.with_max_step(max_step)) }
  } by {
    options_keep_state(setup, setup.with_max_step(max_step).options, old self, result)
  }

  claim every setup: Setup {
    if succeeds and continues(old self, setup) and max_step == setup.options.max_step {
      identical(result, old self)
    }
  }

  // A change can make the ticks finer for a while, and a limit mustn't rely on that.
  if max_step != @max_step and @may_have_finer_ticks() {
    _ = max_length_of(max_step, Grid(@position.grid.start(), @delays(), []))
  }

  max_length = max_length_of(max_step, @position.grid)
  proof limit_is_unique(max_length, @max_length, max_step, @grid())
  @max_length = max_length
  @max_step = max_step
  self
}

fn max_length_of(limit: Fraction?, grid: Grid) -> Length fails Problem {
  claim if succeeds { is_limit(result, limit, grid) }

  max_step = limit else return max_tick
  if max_step.sign() <= 0 { fail :bad_max_step(max_step) }

  // No run is long enough to meet a limit that's too large to count.
  ticks = grid.ticks_of(max_step) catch :out_of_range(_) { max_tick }
  Length.of(ticks) else fail :bad_max_step(max_step)
}

// Later runs have the echoes that they'd have had with this depth all along.
pub fn State.with_depth(take self, depth: Size) -> State fails Problem | TooDeep {
  claim if succeeds {
    result.time() == old @time() and identical(result.values, old @values)
  }

  claim every setup: Setup {
    if continues(old self, setup) {
      (if succeeds { continues(result, setup.with_depth(depth)) })
        and (if depth <= setup.options.depth { succeeds })
        and if succeeds and depth == setup.options.depth { identical(result, old self) }
    }
  }

  if depth == @echoes.max_depth { return self }
  if depth > @echoes.max_depth and not @is_young() {
    @deepen(depth)
    return self
  }

  spec before = self
  @echoes.set_depth(depth)
  prove every setup: Setup {
    if continues(before, setup) { continues(self, setup.with_depth(depth)) }
  } by {
    keeps_track_at_depth(setup, depth, before, @echoes)
    options_keep_state(setup, setup.with_depth(depth).options, before, self)
  }

  self
}

// Says whether it's too early for any echo to have been too deep to follow. The first can come just
// after the start, and each of the others takes at least the shortest delay.
fn State.is_young(self) -> Bool {
  claim every setup: Setup {
    if result and continues(self, setup) {
      setup.is_shallow(@time().exact(), setup.options.depth - 1)
    }
  }

  if @echoes.max_depth == 0 { return false }

  ticks = @echoes.shortest_delay()
  shortest = @position.grid.length_of(ticks)
  back = @time().back_by(shortest, @echoes.max_depth - 1)
  if @position.grid.start().is_less_than(back) { return false }

  prove every setup: Setup {
    if continues(self, setup) { setup.is_shallow(@time().exact(), setup.options.depth - 1) }
  } by {
    young_is_shallow(setup, self, ticks, shortest.exact(), back.exact())
  }

  true
}

// Finds the kinks that were too deep until now, by following each recent root again.
fn State.deepen(edit self, depth: Size) fails Problem | TooDeep {
  claim @time() == old @time() and identical(@values, old @values)
  claim every setup: Setup {
    if succeeds and continues(old self, setup) { continues(self, setup.with_depth(depth)) }
  }

  @allow_for_lost_roots()
  (now, longest) = (@time(), @longest_delay())
  horizon = now.back_by(longest, depth)
  if @roots.forgotten is some(time) and horizon.is_less_than(time) {
    known = depth.partition_point(count => not now.back_by(longest, count + 1).is_less_than(time))
    fail TooDeep { depth, greatest: max(@echoes.max_depth, known) }
  }

  // The grid may have been remade without them.
  recent = @roots.between(horizon, now)
  @make_ticks_for(recent)
  ticks = @position.grid.ordered_ticks(recent)

  spec before = self
  @echoes = Echoes.replayed(@echoes.delays, depth, ticks, @echoes.now)
  prove every setup: Setup {
    if continues(before, setup) and setup.has_longest_delay(longest.exact()) {
      continues(self, setup.with_depth(depth))
    }
  } by {
    deepening_keeps_track(setup, before, longest.exact(), horizon.exact(), recent, ticks, @echoes)
    options_keep_state(setup, setup.with_depth(depth).options, before, self)
  }
}

fn State.longest_delay(self) -> Fraction {
  claim every setup: Setup {
    if continues(self, setup) { setup.has_longest_delay(result.exact()) }
  } by {
    delays_compare_alike(setup, @grid(), @echoes.delays, @echoes.longest_delay(), result.exact())
  }

  @position.grid.length_of(@echoes.longest_delay())
}

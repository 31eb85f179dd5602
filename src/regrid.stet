// Moves a state to a new grid, when its own has no tick for a time that has to be exact.
//
// The new grid is made for the times that still have to be exact, and not by dividing the old
// ticks. Those would get finer with each new denominator, and soon be too many to count. So the
// other ends of the past's pieces are rounded, which moves them by less than a tick.

part of state

// Sees that the grid reaches `until`, and has a tick for each time of these changes.
internal fn State.make_room(edit self, changes: [Change], until: Fraction) fails Problem {
  claim @time() == old @time() and identical(@values, old @values) and identical(@roots, old @roots)
  claim every setup: Setup {
    if continues(old self, setup) { continues(self, setup) }
  }

  // A change that's long past may have left ticks that are too fine to count this far.
  is_too_fine = @may_have_finer_ticks() and not @position.grid.reaches(until)
  times = first_times_of(changes)
  if is_too_fine or not @has_ticks_for(times) { @regrid(times, latest_of(changes, until)) }
}

// Sees that the grid has a tick for each of these past times.
fn State.make_ticks_for(edit self, times: [Fraction]) fails Problem {
  claim @time() == old @time() and identical(@values, old @values) and identical(@roots, old @roots)
  claim every setup: Setup {
    if continues(old self, setup) { continues(self, setup) }
  }

  if not @has_ticks_for(times) { @regrid(times, @time()) }
}

fn State.has_ticks_for(self, times: [Fraction]) -> Bool {
  times.all(time => @position.grid.exact_tick(time) is not none)
}

// Says whether a change may have made the ticks finer than a new grid's would be.
fn State.may_have_finer_ticks(self) -> Bool { @position.schedule.has_had_changes() }

// Moves to a grid that reaches `until`, and also has a tick for each of these times.
fn State.regrid(edit self, added: [Fraction], until: Fraction) fails Problem {
  claim @time() == old @time() and identical(@values, old @values) and identical(@roots, old @roots)
  claim every setup: Setup {
    if continues(old self, setup) { continues(self, setup) }
  }

  old_grid = @position.grid
  (fixed, pending) = (@fixed_ticks(), @position.schedule.changes())
  kept = fixed.map(tick => old_grid.time_of(tick)) + first_times_of(pending)
  reach = Span { from: @kept_from(), to: latest_of(pending, until) }
  @move_to(old_grid.remade(@delays(), kept, added, reach), fixed.has(@past.end))
}

fn first_times_of(changes: [Change]) -> List<Fraction> {
  changes.flat_map(change => change.first_times())
}

fn latest_of(changes: [Change], time: Fraction) -> Fraction {
  var latest = time
  for change in changes {
    if change.is_ever_made() and latest.is_less_than(change.time) { latest = change.time }
  }

  latest
}

// Returns the ticks that mustn't be rounded. They're the start, the jumps, the kinks, and the ends
// of any piece that's so short that one tick would change its length by more than the tolerance.
fn State.fixed_ticks(self) -> List<Tick> fails Problem {
  grid = @position.grid
  var ticks = [Tick(0)] + @past.jump_ticks() + @echoes.sources.map(source => source.tick)
  if grid.exact_tick(@time()) is some(now) { ticks.push(now) }

  coarsest_tick = time_scale(@echoes.delays, grid.in_floats(@time(), @time())) / F64(resolution)
  shortest = coarsest_tick * (2.0 + 1.0 / @tolerance.relative)
  for piece in @past.pieces {
    if piece.length() < shortest { ticks.extend([piece.start, piece.end]) }
  }

  ticks
}

fn State.move_to(edit self, grid: Grid, is_end_fixed: Bool) fails Problem {
  proved require grid.start() == @position.grid.start()

  claim @time() == old @time() and identical(@values, old @values) and identical(@roots, old @roots)
  claim every setup: Setup {
    if continues(old self, setup) { continues(self, setup) }
  }

  (old_grid, time) = (@position.grid, @time())
  echoes = @echoes.moved(old_grid, grid, time)
  tick = echoes.now
  prove every setup: Setup {
    if continues(self, setup) { tracks(echoes, grid, time.exact(), setup) }
  } by {
    moving_keeps_track(setup, time.exact(), @echoes, old_grid, echoes, grid)
  }

  // A time that was between two ticks can have a later one now. The last piece is stretched to
  // that, or if its end is fixed, the values are held until then.
  var past = @past.moved(old_grid, grid, if is_end_fixed { none } else { tick })
  if past.end < tick {
    past.add(Piece { start: past.end, end: tick, curves: @values.map(first => Quartic { first }) })
  }

  past.forget_unreachable(echoes.delays)
  if tick < 0 or past.end != tick or not past.serves(echoes.delays) {
    panic("the grid keeps the start and every delay exact")
  }

  max_step = @max_step_in_force()
  max_length = max_length_of(max_step, grid)
  next_length =
    old_grid.length_of(@next_length).to_float() * grid.in_floats(time, time).ticks_per_unit

  // allow(slow-guard): The state and its position are checked once for each move.
  self = State {
    ..self,
    position: Position { ..@position, grid, tick },
    echoes,
    past,
    max_step,
    max_length,
    next_length: length_near(next_length),
  }
}

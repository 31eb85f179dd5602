// Makes up for what a state lacks if an earlier version saved it.
//
// A field that such a state doesn't have is read as its default. For the schedule and the past's
// jumps that's right, since it had no changes. Only the roots and `max_step` need more.

part of state

// A state from before roots were kept has forgotten its joints. If it has had a schedule, it may
// also have made a change at any time so far. Call this before the roots are read or added to.
internal fn State.allow_for_lost_roots(edit self) {
  claim identical(self, State { ..old self, roots: @roots })
  claim every setup: Setup {
    if continues(old self, setup) { continues(self, setup) }
  }

  if not @roots.times.is_empty() or @roots.forgotten is not none { return }
  @roots.forget(if @position.schedule.has_had_changes() { @time() } else { @position.grid.start() })
}

// A state from before `max_step` was kept has only counted its limit in ticks.
fn State.max_step_in_force(self) -> Fraction? {
  @max_step else if @max_length < max_tick { @position.grid.length_of(@max_length) } else { none }
}

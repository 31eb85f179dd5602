// Lemmas that turn what a run proves in ticks into the caller's terms.

part of state

// Echoes that begin with the joints in reach, each at its own tick, account for the whole history.
proof fn starts_tracked(
  setup: Setup,
  grid: Grid,
  kinks: [Fraction],
  ticks: [Tick],
  echoes: Echoes,
) {
  spec joints = setup.history.joints()
  spec start = setup.history.end.exact()

  require grid.is_at(0, start), echoes.now == 0, setup.changes.is_empty()
  require setup.fits(grid, echoes.delays), echoes.max_depth == setup.options.depth
  require ticks.size == kinks.size
  require every i in 0..ticks.size { grid.is_at(ticks[i], kinks[i].exact()) }
  require every kink in kinks { joints.has(kink) }
  require every joint in joints {
    every delay in setup.delays {
      if start.minus(delay.exact()).is_below(joint.exact()) { kinks.has(joint) }
    }
  }

  require every source in echoes.sources { source.depth == 0 and ticks.has(source.tick) }
  require every tick in ticks { echoes.follows(Kink { tick, depth: 0 }) }

  claim tracks(echoes, grid, start, setup)

  prove every i, tick in ticks { setup.has_kink(grid.time(tick), 0) } by {
    has_kink_alike(setup, kinks[i].exact(), grid.time(tick), 0)
  }

  compare_alike(grid, 0, start, 1, grid.time(1))
  prove every time: Exact {
    every depth: Size {
      if is_live(setup, time, depth, start) { has_source(echoes, grid, time, depth) }
    }
  } by {
    if joints.first_where(joint => joint.exact().is_same(time)) is some(joint)
        and setup.delays.find_where(delay => start.minus(delay.exact()).is_below(time)) is some(k) {
      same_compares_alike(joint.exact(), time)
      prove kinks.has(joint)
      if kinks.find(joint) is some(i) {
        carries_alike(grid, 0, start, ticks[i], time, echoes.delays[k], setup.delays[k].exact())
        prove echoes.follows(Kink { tick: ticks[i], depth: 0 })
      }
    }
  }
}

proof fn starts_accounted(setup: Setup, kinks: [Fraction], roots: Roots) {
  spec joints = setup.history.joints()
  spec start = setup.history.end.exact()

  require setup.changes.is_empty(), roots.times.items() == kinks
  require every kink in kinks { joints.has(kink) }
  require every joint in joints {
    every delay in setup.delays {
      if start.minus(delay.exact()).is_below(joint.exact()) { kinks.has(joint) }
    }
  }

  claim roots.account_for(setup, start)

  prove every time: Exact {
    if setup.has_root(time) and time.is_at_most(start) { roots.has(time) }
  } by {
    if joints.first_where(joint => joint.exact().is_same(time)) is some(joint) {
      same_compares_alike(joint.exact(), time)
      prove kinks.has(joint)
    }
  }
}

proof fn stays_accounted(setup: Setup, state: State, changes: [Change], trail: Trail, next: State) {
  spec whole = setup.adding(changes)
  spec (from, to) = (state.time().exact(), next.time().exact())

  require continues(state, setup), state.leads_to(changes, trail, next)

  claim next.roots.account_for(whole, to)

  leg_is_sound(setup, state, changes, trail, next)
  prove every root in next.roots.times { whole.has_kink(root.exact(), 0) } by {
    if state.roots.times.has(root) { adding_keeps_kinks(setup, changes, root.exact(), 0) }
  }

  prove every time: Exact {
    if whole.has_root(time) and time.is_at_most(to) { next.roots.cover(time) }
  } by {
    order_chains(time, setup.history.end.exact(), from)
    if time.is_at_most(from) { adding_leaves_past(setup, changes, from, time, 0) }
    prove is_marked(trail.marks, trail.grid, time)
      or (setup.has_root(time) and time.is_at_most(from))
  }
}

proof fn moving_keeps_track(
  setup: Setup,
  now: Exact,
  before: Echoes,
  from: Grid,
  after: Echoes,
  to: Grid,
) {
  require tracks(before, from, now, setup), after.max_depth == before.max_depth
  require before.moves_to(after.delays, after.sources.items(), from, to)

  claim tracks(after, to, now, setup)

  prove every i, source in after.sources { setup.has_kink(to.time(source.tick), source.depth) } by {
    has_kink_alike(setup, from.time(before.sources[i].tick), to.time(source.tick), source.depth)
  }

  prove every time: Exact {
    every depth: Size {
      if has_source(before, from, time, depth) { has_source(after, to, time, depth) }
    }
  } by {
    if before.sources.items()
          .find_where(source => from.is_at(source.tick, time) and source.depth <= depth)
        is some(i) {
      same_compares_alike(from.time(before.sources[i].tick), to.time(after.sources[i].tick))
    }
  }
}

proof fn sound_changes_are_ahead(changes: [Change], start: Fraction, variables: Size) {
  require are_sound(changes, start, variables)

  claim are_ahead(changes, start.exact())

  prove every time: Exact {
    if is_scheduled(changes, time) { start.exact().is_at_most(time) }
  } by {
    if changes.first_where(change => change.falls_at(time)) is some(change) {
      falls_no_earlier(change, time)
    }
  }
}

// Each time in the whole schedule is either marked, or waiting after the marks and from `now` on.
spec fn is_split(all: Schedule, marks: [Mark], waiting: Schedule, grid: Grid, now: Tick) -> Bool {
  every time: Exact {
    all.has_time(time) == (is_marked(marks, grid, time) or waiting.has_time(time))
      and if waiting.has_time(time) {
        grid.time(now).is_at_most(time)
          and every mark in marks { grid.time(mark.tick).is_below(time) }
      }
  }
}

proof fn starts_split(all: Schedule, grid: Grid, start: Tick, from: Exact, end: Tick, to: Exact) {
  require grid.rounds_to(start, from), grid.rounds_to(end, to), from.is_at_most(to)
  require every time: Exact {
    if all.has_time(time) { from.is_at_most(time) }
  }

  claim start <= end and is_split(all, [], all, grid, start)

  order_chains(grid.time(start), from, to)
}

proof fn is_next(
  all: Schedule,
  marks: [Mark],
  waiting: Schedule,
  grid: Grid,
  now: Tick,
  tick: Tick,
  time: Exact,
) {
  require is_split(all, marks, waiting, grid, now), waiting.has_time(time), grid.is_at(tick, time)

  claim now <= tick by { compare_alike(grid, now, grid.time(now), tick, time) }
  claim every mark in marks { mark.tick < tick } by {
    compare_alike(grid, mark.tick, grid.time(mark.tick), tick, time)
  }
}

proof fn ends_split(
  all: Schedule,
  marks: [Mark],
  waiting: Schedule,
  grid: Grid,
  now: Tick,
  end: Tick,
  to: Exact,
) {
  require is_split(all, marks, waiting, grid, now)
  require grid.rounds_to(end, to), every mark in marks { mark.tick <= end }
  require every time: Exact {
    if waiting.has_time(time) { to.is_below(time) }
  }

  claim every time: Exact {
    is_marked(marks, grid, time) == (all.has_time(time) and time.is_at_most(to))
      and waiting.has_time(time) == (all.has_time(time) and to.is_below(time))
  } by {
    if marks.first_where(mark => grid.is_at(mark.tick, time)) is some(mark) {
      compares_with_end(grid, end, to, mark.tick, time)
    }
  }
}

// The split still holds once the earliest time that was waiting has been marked.
proof fn stays_split(
  all: Schedule,
  marks: [Mark],
  waiting: Schedule,
  grid: Grid,
  last_stop: Tick,
  mark: Mark,
  now: Exact,
  left: Schedule,
) {
  require is_split(all, marks, waiting, grid, last_stop), grid.is_at(mark.tick, now)
  require every time: Exact {
    if time.is_same(now) { waiting.has_time(time) }
  }

  require every time: Exact {
    if waiting.has_time(time) { now.is_at_most(time) }
  }

  require every time: Exact {
    left.has_time(time) == (waiting.has_time(time) and now.is_below(time))
  }

  claim is_split(all, marks + [mark], left, grid, mark.tick)

  same_compares_alike(grid.time(mark.tick), now)
}

proof fn keeps_what_delays_reach(setup: Setup, state: State, kept_from: Exact) {
  require continues(state, setup), state.grid().is_at(state.past.start, kept_from)

  claim every delay in setup.delays {
    kept_from.is_at_most(state.time().exact().minus(delay.exact()))
  }

  (grid, now, time) = (state.grid(), state.past.end, state.time().exact())
  prove every i, delay in setup.delays { kept_from.is_at_most(time.minus(delay.exact())) } by {
    then = now - state.echoes.delays[i]
    goes_back_alike(grid, now, time, state.echoes.delays[i], delay.exact())
    ticks_are_in_order(grid, then, state.past.start)
  }
}

pub spec fn leg_of(setup: Setup, state: State, trail: Trail, next: State) -> Leg {
  Leg {
    setup,
    trail,
    from: state.time().exact(),
    start: state.echoes,
    to: next.time().exact(),
    end: next.echoes,
  }
}

pub proof fn leg_is_sound(
  setup: Setup,
  state: State,
  changes: [Change],
  trail: Trail,
  next: State,
) {
  spec whole = setup.adding(changes)
  spec from = state.time().exact()

  require continues(state, setup), state.leads_to(changes, trail, next)

  claim leg_of(whole, state, trail, next).is_sound()
  claim every time: Exact {
    is_marked(trail.marks, trail.grid, time)
      == if from.is_below(time) {
        whole.has_change(time) and time.is_at_most(next.time().exact())
      } else {
        is_scheduled(changes, time)
      }
  }

  grid = trail.grid
  prove every time: Exact {
    whole.has_change(time) == (setup.has_change(time) or is_scheduled(changes, time))
  }

  prove every time: Exact {
    if time.is_at_most(from) { time.is_at_most(next.time().exact()) }
  } by {
    order_chains(time, from, next.time().exact())
  }

  prove every source in state.echoes.sources {
    whole.has_kink(grid.time(source.tick), source.depth)
  } by {
    adding_keeps_kinks(setup, changes, grid.time(source.tick), source.depth)
  }

  prove every mark in trail.marks { whole.has_change(grid.time(mark.tick)) } by {
    prove is_marked(trail.marks, grid, grid.time(mark.tick))
  }

  prove every time: Exact {
    every depth: Size {
      if is_live(whole, time, depth, from) {
        has_source(state.echoes, grid, time, depth) or is_marked(trail.marks, grid, time)
      }
    }
  } by {
    adding_leaves_past(setup, changes, from, time, depth)
    prove is_live(setup, time, depth, from) or is_scheduled(changes, time)
  }
}

pub proof fn still_continues(
  setup: Setup,
  state: State,
  changes: [Change],
  trail: Trail,
  next: State,
) {
  require continues(state, setup), state.leads_to(changes, trail, next)

  claim continues(next, setup.adding(changes))

  (whole, from, to) = (setup.adding(changes), state.time().exact(), next.time().exact())
  leg_is_sound(setup, state, changes, trail, next)
  stays_accounted(setup, state, changes, trail, next)
  stays_tracked(leg_of(whole, state, trail, next))
  order_chains(setup.history.end.exact(), from, to)
  prove every time: Exact {
    next.position.schedule.has_time(time) == (whole.has_change(time) and to.is_below(time))
  } by {
    order_chains(from, to, time)
  }
}

pub proof fn steps_keep_limit(
  setup: Setup,
  state: State,
  changes: [Change],
  trail: Trail,
  next: State,
) {
  require continues(state, setup), state.leads_to(changes, trail, next)

  claim every piece in trail.pieces {
    setup.allows_step(trail.grid.length(piece.end - piece.start))
  } by {
    if setup.options.max_step is some(longest) {
      ticks = piece.end - piece.start
      ticks_are_in_order(trail.grid, state.max_length, ticks)
      order_chains(trail.grid.length(ticks), trail.grid.length(state.max_length), longest.exact())
    }
  }
}

// Why a state with new options is as good as one that had them all along.

part of state

proof fn options_keep_state(setup: Setup, options: Options, before: State, after: State) {
  spec changed = Setup { ..setup, options }

  require continues(before, setup)
  require identical(after.position, before.position), identical(after.roots, before.roots)
  require identical(after.tolerance, options.tolerance), after.max_step == options.max_step
  require is_limit(after.max_length, after.max_step, after.grid())
  require tracks(after.echoes, after.grid(), after.time().exact(), changed)
    or (identical(after.echoes, before.echoes) and options.depth == setup.options.depth)

  claim continues(after, changed)

  options_leave_kinks(setup, options)
  prove every time: Exact {
    every depth: Size {
      if options.depth == setup.options.depth
          and is_live(changed, time, depth, after.time().exact()) {
        is_live(setup, time, depth, after.time().exact())
      }
    }
  }
}

// No kink so far is too deep for the old depth, unless it's too deep for the new one as well.
proof fn keeps_track_at_depth(setup: Setup, depth: Size, state: State, echoes: Echoes) {
  spec changed = setup.with_depth(depth)
  spec now = state.time().exact()
  spec old_depth = setup.options.depth

  require continues(state, setup), depth < old_depth or setup.is_shallow(now, old_depth - 1)
  require echoes.delays == state.echoes.delays, echoes.max_depth == depth
  require every source in echoes.sources { state.echoes.sources.has(source) }
  require every source in state.echoes.sources {
    if source.depth < depth { echoes.sources.has(source) }
  }

  claim tracks(echoes, state.grid(), now, changed)

  options_leave_kinks(setup, changed.options)
  prove every time: Exact {
    every level: Size {
      if is_live(changed, time, level, now) { has_source(echoes, state.grid(), time, level) }
    }
  } by {
    if level < old_depth {
      // The old depth followed this one too.
      prove is_live(setup, time, level, now)
    } else {
      // Every kink so far is shallow, so this one was followed at a lesser depth.
      prove is_live(setup, time, old_depth - 1, now)
    }
  }
}

proof fn limit_is_unique(a: Length, b: Length, max_step: Fraction?, grid: Grid) {
  claim if is_limit(a, max_step, grid) and is_limit(b, max_step, grid) { a == b }

  if max_step is some(longest) { ticks_are_in_order(grid, a, b + 1) }
}

proof fn young_is_shallow(setup: Setup, state: State, ticks: Delay, shortest: Exact, back: Exact) {
  spec now = state.time().exact()
  spec count = setup.options.depth - 1

  require continues(state, setup), count >= 0, state.grid().length(ticks).is_same(shortest)
  require every delay in state.echoes.delays { delay == 0 or ticks <= delay }
  require back.is_same(now.minus(shortest.times(count))), back.is_at_most(setup.history.end.exact())

  claim setup.is_shallow(now, count)

  delays_compare_alike(setup, state.grid(), state.echoes.delays, ticks, shortest)
  same_compares_alike(back, now.minus(shortest.times(count)))
  prove every time: Exact {
    every depth: Size {
      if setup.has_kink(time, depth) and time.is_at_most(now) { setup.has_kink(time, count) }
    }
  } by {
    gone = shortest.times(count)
    minus_keeps_order(now, time, gone)
    order_chains(time.minus(gone), now.minus(gone), setup.history.end.exact())
    young_kink_is_shallow(setup, shortest, time, depth, count)
  }
}

// Nothing after the horizon is forgotten, so the recent roots are all that a replay needs.
proof fn deepening_keeps_track(
  setup: Setup,
  state: State,
  longest: Exact,
  horizon: Exact,
  recent: [Fraction],
  ticks: [Tick],
  echoes: Echoes,
) {
  spec now = state.time().exact()
  spec grid = state.grid()
  spec changed = setup.with_depth(echoes.max_depth)

  require continues(state, setup), setup.has_longest_delay(longest)
  require horizon.is_same(now.minus(longest.times(echoes.max_depth)))
  require state.roots.are_after(horizon, recent, now)
  require every tick in ticks {
    any root in recent { grid.is_at(tick, root.exact()) }
  }

  require every root in recent {
    any tick in ticks { grid.is_at(tick, root.exact()) }
  }

  require echoes.stem_from(ticks),
    echoes.delays == state.echoes.delays,
    echoes.now == state.echoes.now

  claim tracks(echoes, grid, now, changed)

  options_leave_kinks(setup, changed.options)
  starts_at_origin(grid)
  recent_are_roots(setup, state.roots, horizon, recent, now)
  same_compares_alike(horizon, now.minus(longest.times(echoes.max_depth)))
  prove every tick in ticks { changed.has_kink(grid.time(tick), 0) } by {
    if recent.first_where(root => grid.is_at(tick, root.exact())) is some(root) {
      has_kink_alike(setup, root.exact(), grid.time(tick), 0)
    }
  }

  ticks_stand_for(recent, ticks, grid)
  prove every time: Exact {
    if changed.has_root(time) { setup.has_root(time) }
  }

  replay_keeps_track(
    Replay { setup: changed, grid, delays: echoes.delays, ticks, now, longest },
    echoes,
  )
}

proof fn ticks_stand_for(times: [Fraction], ticks: [Tick], grid: Grid) {
  require every root in times {
    any tick in ticks { grid.is_at(tick, root.exact()) }
  }

  claim every time: Exact {
    every root in times {
      if root.exact().is_same(time) {
        any tick in ticks { grid.is_at(tick, time) }
      }
    }
  } by {
    same_compares_alike(root.exact(), time)
  }
}

// Lemmas that turn what a run proves in ticks into the caller's terms.

part of state

// A state's time may fall between ticks, but the same ticks come after it as after its own.
proof fn compares_with_state(state: State, tick: Int, time: Exact) {
  require state.grid().is_at(tick, time)

  claim state.time().exact().is_below(time) == (state.echoes.now < tick)

  compares_by_ticks(state.grid(), state.echoes.now, state.time().exact(), tick)
  same_compares_alike(state.grid().time(tick), time)
}

proof fn keeps_what_delays_reach(setup: Setup, state: State, kept_from: Exact) {
  require continues(state, setup), state.grid().is_at(state.past.start, kept_from)

  claim every delay in setup.delays {
    kept_from.is_at_most(state.time().exact().minus(delay.exact()))
  }

  (grid, now, time) = (state.grid(), state.past.end, state.time().exact())
  prove every i, delay in setup.delays { kept_from.is_at_most(time.minus(delay.exact())) } by {
    then = now - state.echoes.delays[i]
    goes_back_alike(grid, now, time, state.echoes.delays[i], delay.exact())
    ticks_are_in_order(grid, then, state.past.start)
  }
}

pub proof fn still_continues(setup: Setup, state: State, trail: Trail, next: State) {
  require continues(state, setup), state.leads_to(trail, next)

  claim continues(next, setup)

  stay_tracked(setup.chains(state.grid(), state.echoes.delays), trail, state.echoes, next.echoes)
}

pub proof fn steps_keep_limit(setup: Setup, state: State, trail: Trail, next: State) {
  require continues(state, setup), state.leads_to(trail, next)

  claim every piece in trail.pieces {
    setup.allows_step(trail.grid.length(piece.end - piece.start))
  } by {
    if setup.options.max_step is some(longest) {
      ticks = piece.end - piece.start
      ticks_are_in_order(trail.grid, state.max_length, ticks)
      order_chains(trail.grid.length(ticks), trail.grid.length(state.max_length), longest.exact())
    }
  }
}

pub proof fn listed_is_echo(
  setup: Setup,
  state: State,
  trail: Trail,
  next: State,
  kink: Kink,
  time: Exact,
) {
  require continues(state, setup), state.leads_to(trail, next)
  require trail.echoes.has(kink), trail.grid.is_at(kink.tick, time)

  claim setup.has_echo(time, kink.depth)
    and time.is_within(state.time().exact(), next.time().exact())

  known_is_reached(
    setup.chains(state.grid(), state.echoes.delays),
    trail,
    state.echoes,
    next.echoes,
    kink,
  )
  ticks_find_same_kinks(setup, state.grid(), state.echoes.delays, kink.tick, time, kink.depth)
  compares_with_state(next, kink.tick, time)
}

pub proof fn echo_is_listed(
  setup: Setup,
  state: State,
  trail: Trail,
  next: State,
  time: Exact,
  depth: Size,
) {
  require continues(state, setup), state.leads_to(trail, next)
  require setup.has_echo(time, depth), time.is_within(state.time().exact(), next.time().exact())

  claim any kink in trail.echoes {
    trail.grid.is_at(kink.tick, time) and kink.depth <= depth and trail.never_straddles(kink.tick)
  }

  (grid, delays) = (state.grid(), state.echoes.delays)
  tick = grid.tick_by(time)
  prove tick >= state.echoes.now by {
    compares_by_ticks(grid, tick, time, state.echoes.now)
    order_chains(grid.time(state.echoes.now), state.time().exact(), time)
  }

  if grid.time(tick).is_below(time) {
    no_kink_between_ticks(setup, grid, delays, tick, time, depth)
  }

  ticks_find_same_kinks(setup, grid, delays, tick, time, depth)
  compares_with_state(next, tick, time)
  reached_is_listed(setup.chains(grid, delays), trail, state.echoes, next.echoes, Kink {
    tick,
    depth,
  })
}

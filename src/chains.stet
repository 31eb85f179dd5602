// Only for proofs. A run knows just the recent kinks, and this shows that they're enough: it finds
// the end of every chain of delays that began in the history or at a change, however many runs came
// before it. Those may have had other grids, so the chains are in exact times.

import ./echoes { Echoes, Kink, is_echo }
import ./exact { Exact, minus_goes_back, minus_keeps_order, order_chains }
import ./grid { Grid, carries_alike, compares_with_end, goes_back_alike, is_positive_alike }
import ./setup as setups { Setup, has_kink_alike }
import ./trail { Trail, is_marked }

// The sources are kinks, and none that has an echo still to come is missing.
pub spec fn tracks(echoes: Echoes, grid: Grid, now: Exact, setup: Setup) -> Bool {
  has_true_sources(echoes, grid, setup) and every time: Exact {
    every depth: Size {
      if is_live(setup, time, depth, now) { has_source(echoes, grid, time, depth) }
    }
  }
}

pub spec fn has_true_sources(echoes: Echoes, grid: Grid, setup: Setup) -> Bool {
  setup.fits(grid, echoes.delays)
    and echoes.max_depth == setup.options.depth
    and every source in echoes.sources { setup.has_kink(grid.time(source.tick), source.depth) }
}

// There's been a kink at this time, and it has a tracked echo after `now`.
pub spec fn is_live(setup: Setup, time: Exact, depth: Size, now: Exact) -> Bool {
  setup.has_kink(time, depth)
    and depth < setup.options.depth
    and time.is_at_most(now)
    and setup.is_in_reach(time, now)
}

pub spec fn has_source(echoes: Echoes, grid: Grid, time: Exact, depth: Size) -> Bool {
  any source in echoes.sources { grid.is_at(source.tick, time) and source.depth <= depth }
}

// One run, with the time and the echoes at each end. The setup includes the changes that it added.
pub spec data Leg { setup: Setup, trail: Trail, from: Exact, start: Echoes, to: Exact, end: Echoes }

// The run began with the kinks that it needed, and marked just the times of its changes.
pub spec fn Leg.is_sound(self) -> Bool {
  grid = @trail.grid
  @trail.leads(@start, @end)
    and grid.rounds_to(@start.now, @from)
    and grid.rounds_to(@end.now, @to)
    and @setup.history.end.exact().is_at_most(@from)
    and @from.is_at_most(@to)
    and has_true_sources(@start, grid, @setup)
    and (every mark in @trail.marks { @setup.has_change(grid.time(mark.tick)) })
    and (every time: Exact {
      if @setup.has_change(time) and time.is_within(@from, @to) {
        is_marked(@trail.marks, grid, time)
      }
    })
    and every time: Exact {
      every depth: Size {
        if is_live(@setup, time, depth, @from) {
          has_source(@start, grid, time, depth) or is_marked(@trail.marks, grid, time)
        }
      }
    }
}

spec fn Leg.knows(self, time: Exact, depth: Int) -> Bool {
  any kink: Kink { @knows_as(kink, time, depth) }
}

spec fn Leg.knows_as(self, kink: Kink, time: Exact, depth: Int) -> Bool {
  @trail.knows(kink, @start) and @trail.grid.is_at(kink.tick, time) and kink.depth <= depth
}

pub spec fn Leg.lists(self, time: Exact, depth: Int) -> Bool {
  any echo in @trail.echoes {
    @trail.grid.is_at(echo.tick, time) and echo.depth <= depth and @trail.never_straddles(echo.tick)
  }
}

// A run makes up no kink.
pub proof fn known_is_kink(leg: Leg, kink: Kink, time: Exact) {
  require leg.is_sound(), leg.trail.knows(kink, leg.start), leg.trail.grid.is_at(kink.tick, time)
  decreases kink.depth

  claim leg.setup.has_kink(time, kink.depth)
  claim if leg.trail.echoes.has(kink) {
    leg.setup.has_echo(time, kink.depth) and time.is_within(leg.from, leg.to)
  }

  (setup, grid, delays) = (leg.setup, leg.trail.grid, leg.start.delays)
  if leg.trail.echoes.has(kink) {
    compares_with_end(grid, leg.start.now, leg.from, kink.tick, time)
    order_chains(setup.history.end.exact(), leg.from, time)
    prove every cause: Kink {
      if leg.trail.knows(cause, leg.start) and is_echo(kink, cause, delays) {
        setup.has_echo(time, kink.depth)
      }
    } by {
      if delays.find_where(delay => cause.tick + delay == kink.tick) is some(i) {
        delay = setup.delays[i].exact()
        is_positive_alike(grid, delays[i], delay)
        goes_back_alike(grid, kink.tick, time, delays[i], delay)
        known_is_kink(leg, cause, time.minus(delay))
      }
    }

    prove setup.has_echo(time, kink.depth)
  } else {
    has_kink_alike(setup, grid.time(kink.tick), time, kink.depth)
  }
}

// A run misses no echo.
pub proof fn echo_is_listed(leg: Leg, time: Exact, depth: Size) {
  require leg.is_sound(), leg.setup.has_echo(time, depth), time.is_within(leg.from, leg.to)
  decreases depth

  claim leg.lists(time, depth)

  (setup, grid) = (leg.setup, leg.trail.grid)
  if setup.delays.find_where(
    delay => delay.exact().is_positive() and setup.has_kink(time.minus(delay.exact()), depth - 1)
  ) is some(i) {
    (ticks, delay) = (leg.start.delays[i], setup.delays[i].exact())
    cause = time.minus(delay)
    minus_goes_back(time, delay)
    minus_keeps_order(leg.from, time, delay)
    order_chains(cause, time, leg.to)
    if setup.has_echo(cause, depth - 1) and cause.is_within(leg.from, leg.to) {
      echo_is_listed(leg, cause, depth - 1)
    }

    kink_is_known(leg, cause, depth - 1)
    prove every kink: Kink {
      if leg.knows_as(kink, cause, depth - 1) { leg.lists(time, depth) }
    } by {
      tick = kink.tick + ticks
      is_positive_alike(grid, ticks, delay)
      goes_back_alike(grid, tick, time, ticks, delay)
      compares_with_end(grid, leg.start.now, leg.from, tick, time)
      compares_with_end(grid, leg.end.now, leg.to, tick, time)
      prove leg.trail.lists(tick, kink.depth + 1) and leg.trail.never_straddles(tick)
    }
  }
}

// A kink that matters to a run came before it, or is one of its changes or its echoes.
proof fn kink_is_known(leg: Leg, time: Exact, depth: Size) {
  require leg.is_sound(), leg.setup.has_kink(time, depth), depth < leg.setup.options.depth
  require time.is_at_most(leg.to), leg.setup.is_in_reach(time, leg.from)
  require if leg.setup.has_echo(time, depth) and time.is_within(leg.from, leg.to) {
    leg.lists(time, depth)
  }

  claim leg.knows(time, depth)

  grid = leg.trail.grid
  order_chains(leg.setup.history.end.exact(), leg.from, time)
  prove is_live(leg.setup, time, depth, leg.from) or time.is_within(leg.from, leg.to)
  prove has_source(leg.start, grid, time, depth)
    or is_marked(leg.trail.marks, grid, time)
    or leg.lists(time, depth)
  if leg.trail.marks.first_where(mark => grid.is_at(mark.tick, time)) is some(mark) {
    prove leg.knows_as(Kink { tick: mark.tick, depth: 0 }, time, depth)
  } else if (leg.start.sources.items() + leg.trail.echoes).first_where(
    kink => grid.is_at(kink.tick, time) and kink.depth <= depth
  ) is some(kink) {
    prove leg.knows_as(kink, time, depth)
  }
}

// A run leaves the next one all that it needs.
pub proof fn stays_tracked(leg: Leg) {
  require leg.is_sound()

  claim tracks(leg.end, leg.trail.grid, leg.to, leg.setup)

  (setup, grid) = (leg.setup, leg.trail.grid)
  prove every source in leg.end.sources {
    setup.has_kink(grid.time(source.tick), source.depth)
  } by {
    known_is_kink(leg, source, grid.time(source.tick))
  }

  prove every time: Exact {
    every depth: Size {
      if is_live(setup, time, depth, leg.to) { has_source(leg.end, grid, time, depth) }
    }
  } by {
    live_kink_is_source(leg, time, depth)
  }
}

proof fn live_kink_is_source(leg: Leg, time: Exact, depth: Size) {
  require leg.is_sound(), is_live(leg.setup, time, depth, leg.to)

  claim has_source(leg.end, leg.trail.grid, time, depth)

  (setup, grid) = (leg.setup, leg.trail.grid)
  if setup.delays.find_where(delay => leg.to.minus(delay.exact()).is_below(time)) is some(i) {
    (ticks, delay) = (leg.start.delays[i], setup.delays[i].exact())
    minus_keeps_order(leg.to, leg.from, delay)
    order_chains(leg.from.minus(delay), leg.to.minus(delay), time)
    if setup.has_echo(time, depth) and time.is_within(leg.from, leg.to) {
      echo_is_listed(leg, time, depth)
    }

    kink_is_known(leg, time, depth)
    prove every kink: Kink {
      if leg.knows_as(kink, time, depth) { has_source(leg.end, grid, time, depth) }
    } by {
      carries_alike(grid, leg.end.now, leg.to, kink.tick, time, ticks, delay)
    }
  }
}

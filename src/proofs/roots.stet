// Why the roots that a state keeps are enough for a greater depth.

part of roots

pub spec fn Roots.has(self, time: Exact) -> Bool {
  any root in @times { root.exact().is_same(time) }
}

pub spec fn Roots.has_forgotten(self, time: Exact) -> Bool {
  @forgotten is some(latest) and time.is_at_most(latest.exact())
}

pub spec fn Roots.cover(self, time: Exact) -> Bool { @has(time) or @has_forgotten(time) }

// Each is a joint or a change, and none up to `now` has gone without a word.
pub spec fn Roots.account_for(self, setup: Setup, now: Exact) -> Bool {
  opaque
  (every root in @times { setup.has_kink(root.exact(), 0) }) and every time: Exact {
    if setup.has_root(time) and time.is_at_most(now) { @cover(time) }
  }
}

// These have come from the earlier roots and the marks, and cover all of both.
pub spec fn Roots.come_from(self, earlier: Roots, marks: [Mark], grid: Grid) -> Bool {
  opaque
  (every root in @times {
    earlier.times.has(root) or is_marked(marks, grid, root.exact())
  })
    and every time: Exact {
      if earlier.cover(time) or is_marked(marks, grid, time) { @cover(time) }
    }
}

proof fn marks_come_by(marks: [Mark], grid: Grid, last: Exact) {
  require are_ascending(marks), marks.size > 0, grid.is_at(marks[marks.size - 1].tick, last)

  claim every time: Exact {
    if is_marked(marks, grid, time) { time.is_at_most(last) }
  } by {
    if marks.first_where(mark => grid.is_at(mark.tick, time)) is some(mark) {
      compare_alike(grid, mark.tick, time, marks[marks.size - 1].tick, last)
    }
  }
}

// `recent` has just the roots after the horizon and up to `now`, and none of those is forgotten.
pub spec fn Roots.are_after(self, horizon: Exact, recent: [Fraction], now: Exact) -> Bool {
  (if @forgotten is some(latest) { latest.exact().is_at_most(horizon) })
    and (every root in recent { @times.has(root) })
    and every root in @times {
      if root.exact().is_within(horizon, now) { recent.has(root) }
    }
}

pub proof fn recent_are_roots(
  setup: Setup,
  roots: Roots,
  horizon: Exact,
  recent: [Fraction],
  now: Exact,
) {
  require roots.account_for(setup, now), roots.are_after(horizon, recent, now)

  claim every root in recent { setup.has_kink(root.exact(), 0) }
  claim every time: Exact {
    if setup.has_root(time) and time.is_within(horizon, now) {
      any root in recent { root.exact().is_same(time) }
    }
  } by {
    if roots.forgotten is some(latest) { order_chains(time, latest.exact(), horizon) }
    if roots.times.items().first_where(root => root.exact().is_same(time)) is some(root) {
      same_compares_alike(root.exact(), time)
    }
  }
}

// One replay. Its ticks are kinks, and include each root within `depth` longest delays of `now`.
pub spec data Replay {
  setup: Setup,
  grid: Grid,
  delays: List<Delay>,
  ticks: List<Tick>,
  now: Exact,
  longest: Exact,
}

spec fn Replay.is_within(self, time: Exact, count: Int) -> Bool {
  time.is_within(@now.minus(@longest.times(count)), @now)
}

pub spec fn Replay.is_sound(self) -> Bool {
  @setup.fits(@grid, @delays)
    and @grid.is_at(0, @setup.history.end.exact())
    and @setup.history.end.exact().is_at_most(@now)
    and @setup.has_longest_delay(@longest)
    and (every tick in @ticks { @setup.has_kink(@grid.time(tick), 0) })
    and every time: Exact {
      if @setup.has_root(time) and @is_within(time, @setup.options.depth) {
        any tick in @ticks { @grid.is_at(tick, time) }
      }
    }
}

proof fn reached_is_kink(replay: Replay, tick: Int, time: Exact, depth: Int) {
  require replay.is_sound(), replay.grid.is_at(tick, time)
  require is_reached(replay.ticks, replay.delays, tick, depth)
  decreases depth

  claim replay.setup.has_kink(time, depth)

  (setup, grid) = (replay.setup, replay.grid)
  if any root in replay.ticks { root == tick } {
    has_kink_alike(setup, grid.time(tick), time, 0)
  } else if replay.delays.find_where(
    delay => delay > 0 and is_reached(replay.ticks, replay.delays, tick - delay, depth - 1)
  ) is some(i) {
    (ticks, delay) = (replay.delays[i], setup.delays[i].exact())
    compare_alike(grid, 0, setup.history.end.exact(), tick, time)
    is_positive_alike(grid, ticks, delay)
    goes_back_alike(grid, tick, time, ticks, delay)
    reached_is_kink(replay, tick - ticks, time.minus(delay), depth - 1)
  }
}

// Each delay that leads back from a kink uses up at most one of the longest.
proof fn kink_is_reached(replay: Replay, time: Exact, depth: Int, count: Int) {
  spec start = replay.setup.history.end.exact()

  require replay.is_sound(), replay.is_within(time, count)
  require replay.setup.has_kink(time, depth), replay.setup.is_in_reach(time, start)
  require 0 <= depth, count + depth <= replay.setup.options.depth
  decreases depth

  claim replay.grid.is_at(replay.grid.tick_by(time), time)
  claim is_reached(replay.ticks, replay.delays, replay.grid.tick_by(time), depth)

  (setup, grid) = (replay.setup, replay.grid)
  if setup.has_kink(time, 0) {
    more_go_further_back(replay.now, replay.longest, count, setup.options.depth, time)
    prove setup.has_root(time) and replay.is_within(time, setup.options.depth)
  } else if setup.delays.find_where(
    delay => delay.exact().is_positive() and setup.has_kink(time.minus(delay.exact()), depth - 1)
  ) is some(i) {
    (ticks, delay) = (replay.delays[i], setup.delays[i].exact())
    cause = time.minus(delay)
    minus_goes_back(time, delay)
    order_chains(cause, time, replay.now)
    minus_keeps_order(start, time, delay)
    one_more_back(replay.now, replay.longest, count, time, delay)
    kink_is_reached(replay, cause, depth - 1, count + 1)

    tick = grid.tick_by(cause) + ticks
    is_positive_alike(grid, ticks, delay)
    goes_back_alike(grid, tick, time, ticks, delay)
    is_own_tick(grid, tick, time)
    compare_alike(grid, 0, start, tick, time)
  }
}

pub proof fn replay_keeps_track(replay: Replay, echoes: Echoes) {
  require replay.is_sound(), echoes.stem_from(replay.ticks), echoes.delays == replay.delays
  require echoes.max_depth == replay.setup.options.depth
  require 0 <= echoes.now, replay.grid.rounds_to(echoes.now, replay.now)

  claim tracks(echoes, replay.grid, replay.now, replay.setup)

  (setup, grid, now) = (replay.setup, replay.grid, replay.now)
  prove every source in echoes.sources { setup.has_kink(grid.time(source.tick), source.depth) } by {
    reached_is_kink(replay, source.tick, grid.time(source.tick), source.depth)
  }

  prove every time: Exact {
    every depth: Size {
      if is_live(setup, time, depth, now) { has_source(echoes, grid, time, depth) }
    }
  } by {
    live_kink_is_replayed(replay, echoes, time, depth)
  }
}

proof fn live_kink_is_replayed(replay: Replay, echoes: Echoes, time: Exact, depth: Size) {
  require replay.is_sound(), echoes.stem_from(replay.ticks), echoes.delays == replay.delays
  require echoes.max_depth == replay.setup.options.depth
  require 0 <= echoes.now, replay.grid.rounds_to(echoes.now, replay.now)
  require is_live(replay.setup, time, depth, replay.now)

  claim has_source(echoes, replay.grid, time, depth)

  (setup, grid, now) = (replay.setup, replay.grid, replay.now)
  if setup.delays.find_where(delay => now.minus(delay.exact()).is_below(time)) is some(i) {
    (start, delay) = (setup.history.end.exact(), setup.delays[i].exact())
    minus_keeps_order(now, start, delay)
    order_chains(start.minus(delay), now.minus(delay), time)
    minus_keeps_order(replay.longest, delay, now)
    order_chains(now.minus(replay.longest), now.minus(delay), time)
    kink_is_reached(replay, time, depth, 1)

    tick = grid.tick_by(time)
    compares_with_end(grid, echoes.now, now, tick, time)
    carries_alike(grid, echoes.now, now, tick, time, echoes.delays[i], delay)
  }
}

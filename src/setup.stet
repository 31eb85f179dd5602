// Only for claims: what the caller passed to `solve`, and what an echo is in those terms.

import ./chains { Chains, stands_for }
import ./echoes { Echoes, Kink }
import ./exact { Exact, order_chains, same_compares_alike }
import ./fraction { Fraction }
import ./grid { Delay, Grid, Tick, compares_by_ticks, goes_back_alike, ticks_are_in_order }
import ./history { History }
import ./state { Options }

pub spec data Setup { delays: List<Fraction>, history: History, options: Options }

// At most `depth` delays lead to this time from a joint in the history, and each lands after the
// start.
pub spec fn Setup.has_kink(self, time: Exact, depth: Int) -> Bool {
  decreases depth

  if time.is_at_most(@history.end.exact()) {
    return any joint in @history.joints() { joint.exact().is_same(time) }
  }

  depth > 0 and any delay in @delays { @has_kink(time.minus(delay.exact()), depth - 1) }
}

// After the start, a kink is an echo, and it's tracked if it isn't too deep.
pub spec fn Setup.has_echo(self, time: Exact, depth: Size) -> Bool {
  depth <= @options.depth and @has_kink(time, depth)
}

pub spec fn Setup.allows_step(self, length: Exact) -> Bool {
  if @options.max_step is some(longest) { length.is_at_most(longest.exact()) }
}

// The start is tick 0, these are the caller's delays, and each joint that they reach has a tick.
pub spec fn Setup.fits(self, grid: Grid, delays: [Delay]) -> Bool {
  grid.is_at(0, @history.end.exact())
    and delays.size == @delays.size
    and (every i in 0..delays.size { grid.length(delays[i]).is_same(@delays[i].exact()) })
    and every joint in @history.joints() {
      every delay in delays {
        if grid.time(-delay).is_below(joint.exact()) {
          any tick: Tick { grid.is_at(tick, joint.exact()) }
        }
      }
    }
}

pub spec fn Setup.chains(self, grid: Grid, delays: [Delay]) -> Chains {
  Chains { grid, joints: @history.joints(), delays }
}

// Counting in ticks finds the same kinks as counting in fractions.
pub proof fn ticks_find_same_kinks(
  setup: Setup,
  grid: Grid,
  delays: [Delay],
  tick: Int,
  time: Exact,
  depth: Int,
) {
  require setup.fits(grid, delays), grid.is_at(tick, time)
  decreases depth

  claim setup.has_kink(time, depth) == setup.chains(grid, delays).reach(tick, depth)

  same_compares_alike(grid.time(tick), time)
  same_compares_alike(grid.time(0), setup.history.end.exact())
  ticks_are_in_order(grid, 0, tick)
  if tick > 0 and depth > 0 {
    prove every i in 0..delays.size {
      setup.has_kink(time.minus(setup.delays[i].exact()), depth - 1)
        == setup.chains(grid, delays).reach(tick - delays[i], depth - 1)
    } by {
      goes_back_alike(grid, tick, time, delays[i], setup.delays[i].exact())
      ticks_find_same_kinks(
        setup,
        grid,
        delays,
        tick - delays[i],
        time.minus(setup.delays[i].exact()),
        depth - 1,
      )
    }
  }
}

// No kink that matters falls between two ticks.
pub proof fn no_kink_between_ticks(
  setup: Setup,
  grid: Grid,
  delays: [Delay],
  tick: Int,
  time: Exact,
  depth: Int,
) {
  require setup.fits(grid, delays), tick >= 0 or any delay in delays { tick + delay >= 0 }
  require grid.time(tick).is_below(time), time.is_below(grid.time(tick + 1))
  decreases depth

  claim not setup.has_kink(time, depth)

  if time.is_at_most(setup.history.end.exact()) {
    prove tick < 0 by { same_compares_alike(grid.time(0), setup.history.end.exact()) }

    prove every joint in setup.history.joints() { not joint.exact().is_same(time) } by {
      same_compares_alike(joint.exact(), time)
      prove every delay in delays {
        if tick + delay >= 0 { grid.time(-delay).is_below(joint.exact()) }
      } by {
        compares_by_ticks(grid, tick, time, -delay)
      }

      prove every other: Tick { not grid.is_at(other, joint.exact()) } by {
        compares_by_ticks(grid, tick, time, other)
      }
    }
  } else if depth > 0 {
    prove tick >= 0 by {
      compares_by_ticks(grid, tick, time, 0)
      same_compares_alike(grid.time(0), setup.history.end.exact())
    }

    prove every i in 0..delays.size {
      not setup.has_kink(time.minus(setup.delays[i].exact()), depth - 1)
    } by {
      goes_back_alike(grid, tick, time, delays[i], setup.delays[i].exact())
      goes_back_alike(grid, tick + 1, time, delays[i], setup.delays[i].exact())
      no_kink_between_ticks(
        setup,
        grid,
        delays,
        tick - delays[i],
        time.minus(setup.delays[i].exact()),
        depth - 1,
      )
    }
  }
}

// Echoes that begin with the joints in reach, each at its own tick, account for the whole history.
pub proof fn starts_tracked(
  setup: Setup,
  grid: Grid,
  kinks: [Fraction],
  ticks: [Tick],
  echoes: Echoes,
) {
  spec joints = setup.history.joints()
  spec start = setup.history.end.exact()
  spec delays = echoes.delays

  require grid.is_at(0, start), echoes.now == 0
  require delays.size == setup.delays.size, ticks.size == kinks.size
  require every i in 0..delays.size { grid.length(delays[i]).is_same(setup.delays[i].exact()) }
  require every i in 0..ticks.size { grid.is_at(ticks[i], kinks[i].exact()) }
  require every kink in kinks { joints.has(kink) }
  require every joint in joints {
    every delay in setup.delays {
      if start.minus(delay.exact()).is_below(joint.exact()) { kinks.has(joint) }
    }
  }

  require every source in echoes.sources { source.depth == 0 and ticks.has(source.tick) }
  require every tick in ticks { echoes.follows(Kink { tick, depth: 0 }) }

  claim setup.fits(grid, delays) and setup.chains(grid, delays).are_tracked_by(echoes)

  prove every joint in joints {
    every i in 0..delays.size {
      if grid.time(-delays[i]).is_below(joint.exact()) {
        any tick in ticks { grid.is_at(tick, joint.exact()) }
      }
    }
  } by {
    goes_back_alike(grid, 0, start, delays[i], setup.delays[i].exact())
  }

  prove every kink: Kink {
    if setup.chains(grid, delays).reach(kink.tick, kink.depth) and kink.tick <= 0 {
      stands_for(echoes, kink)
    }
  } by {
    if joints.first_where(joint => grid.is_at(kink.tick, joint.exact())) is some(joint)
        and delays.find_where(delay => kink.tick + delay > 0) is some(i) {
      same_compares_alike(grid.time(kink.tick), joint.exact())
      ticks_are_in_order(grid, -delays[i], kink.tick)
      prove grid.time(-delays[i]).is_below(joint.exact())
      prove every tick in ticks {
        if grid.is_at(tick, joint.exact()) { tick == kink.tick }
      } by {
        ticks_are_in_order(grid, tick, kink.tick)
        ticks_are_in_order(grid, kink.tick, tick)
      }

      prove ticks.has(kink.tick)
    }
  }
}

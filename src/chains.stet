// Only for proofs. A run knows just the recent kinks, and this shows that they're enough: it finds
// the end of every chain of delays that began in the history, however many runs came before it.

import ./echoes { Echoes, Kink, is_echo }
import ./fraction { Fraction }
import ./grid { Delay, Grid, Tick }
import ./trail { Trail }

pub spec data Chains { grid: Grid, joints: List<Fraction>, delays: List<Delay> }

// At most `depth` delays lead to this tick from a joint, and each lands after the start.
pub spec fn Chains.reach(self, tick: Int, depth: Int) -> Bool {
  decreases depth

  if tick <= 0 {
    return any joint in @joints { @grid.is_at(tick, joint.exact()) }
  }

  depth > 0 and any delay in @delays { @reach(tick - delay, depth - 1) }
}

// The sources are the ends of chains, and none that has an echo still to come is missing.
pub spec fn Chains.are_tracked_by(self, echoes: Echoes) -> Bool {
  echoes.delays == @delays
    and echoes.now >= 0
    and (every source in echoes.sources { @reach(source.tick, source.depth) })
    and every kink: Kink {
      if @reach(kink.tick, kink.depth) and kink.tick <= echoes.now { stands_for(echoes, kink) }
    }
}

// The kink is finished with, or a source at its tick has at least as many echoes left to make.
pub spec fn stands_for(echoes: Echoes, kink: Kink) -> Bool {
  kink.depth >= echoes.max_depth
    or (every delay in echoes.delays { kink.tick + delay <= echoes.now })
    or any source in echoes.sources { source.tick == kink.tick and source.depth <= kink.depth }
}

// A run makes up no echo.
pub proof fn known_is_reached(
  chains: Chains,
  trail: Trail,
  start: Echoes,
  end: Echoes,
  kink: Kink,
) {
  require chains.are_tracked_by(start), trail.leads(start, end), trail.knows(kink, start)
  decreases kink.depth

  claim chains.reach(kink.tick, kink.depth)

  prove every cause: Kink {
    if trail.knows(cause, start) and is_echo(kink, cause, start.delays) {
      chains.reach(cause.tick, cause.depth)
    }
  } by {
    known_is_reached(chains, trail, start, end, cause)
  }
}

// A run misses no echo.
pub proof fn reached_is_listed(
  chains: Chains,
  trail: Trail,
  start: Echoes,
  end: Echoes,
  kink: Kink,
) {
  require chains.are_tracked_by(start), trail.leads(start, end)
  require chains.reach(kink.tick, kink.depth)
  require start.now < kink.tick <= end.now, kink.depth <= start.max_depth
  decreases kink.depth

  claim trail.lists(kink.tick, kink.depth) and trail.never_straddles(kink.tick)

  if chains.delays.first_where(delay => chains.reach(kink.tick - delay, kink.depth - 1))
      is some(delay) {
    cause = Kink { tick: kink.tick - delay, depth: kink.depth - 1 }
    if cause.tick <= start.now {
      // The cause came before this run, so one of the state's sources stands for it.
      prove stands_for(start, cause)
      if start.sources.items()
            .first_where(source => source.tick == cause.tick and source.depth <= cause.depth)
          is some(source) {
        prove trail.knows(source, start)
      }
    } else {
      reached_is_listed(chains, trail, start, end, cause)
      if delay > 0
          and trail.echoes.first_where(
            echo => echo.tick == cause.tick and echo.depth <= cause.depth
          ) is some(echo) {
        prove trail.knows(echo, start)
      }
    }
  }
}

// A run leaves the next one all that it needs.
pub proof fn stay_tracked(chains: Chains, trail: Trail, start: Echoes, end: Echoes) {
  require chains.are_tracked_by(start), trail.leads(start, end)

  claim chains.are_tracked_by(end)

  prove start.now <= end.now
  prove every source in end.sources { chains.reach(source.tick, source.depth) } by {
    known_is_reached(chains, trail, start, end, source)
  }

  prove every kink: Kink {
    if chains.reach(kink.tick, kink.depth) and kink.tick <= end.now { stands_for(end, kink) }
  } by {
    if kink.tick <= start.now {
      prove stands_for(start, kink)
    } else if kink.depth < start.max_depth {
      reached_is_listed(chains, trail, start, end, kink)
    }
  }
}

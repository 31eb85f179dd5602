// Why replaying the roots finds just the kinks that lead from them.

part of echoes

// At most `depth` delays lead to this tick from a root, and each lands after the start.
pub spec fn is_reached(roots: [Tick], delays: [Delay], tick: Int, depth: Int) -> Bool {
  decreases depth

  (any root in roots { root == tick })
    or (tick > 0 and depth > 0 and any delay in delays {
      delay > 0 and is_reached(roots, delays, tick - delay, depth - 1)
    })
}

// The sources lead from these roots, and no kink so far that does is missing.
pub spec fn Echoes.stem_from(self, roots: [Tick]) -> Bool {
  (every source in @sources { is_reached(roots, @delays, source.tick, source.depth) })
    and every kink: Kink {
      if kink.tick <= @now and is_reached(roots, @delays, kink.tick, kink.depth) { @follows(kink) }
    }
}

// Nothing is reached before the next stop, and what's reached there is a root or a source's echo.
proof fn is_next_echo(roots: [Tick], echoes: Echoes, stop: Tick, tick: Int, depth: Int) {
  require echoes.stem_from(roots), echoes.is_clear_until(stop), 0 <= echoes.now < tick <= stop
  require every root in roots { not (echoes.now < root < stop) }
  require is_reached(roots, echoes.delays, tick, depth), depth <= echoes.max_depth
  decreases depth

  claim tick == stop
  claim roots.has(stop) or any source in echoes.sources {
    source.depth < depth and any delay in echoes.delays { source.tick + delay == stop }
  }

  if depth > 0
      and echoes.delays.first_where(
        delay => delay > 0 and is_reached(roots, echoes.delays, tick - delay, depth - 1)
      ) is some(delay) {
    if tick - delay > echoes.now { is_next_echo(roots, echoes, stop, tick - delay, depth - 1) }
  }
}

proof fn roots_ascend(roots: [Tick]) {
  require every i in 1..roots.size { roots[i - 1] < roots[i] }

  claim every j in 0..roots.size {
    every i in 0..j { roots[i] < roots[j] }
  }
}

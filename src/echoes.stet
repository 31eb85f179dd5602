// Works out when kinks echo forward.
//
// A kink echoes once for each delay, that much later, and each echo is a kink one level deeper.
// Listing them all in advance could take exponential time, so this keeps only the recent kinks, and
// finds the next echo from those. Echoes that coincide then need no merging, and one that would
// have fallen before the start is never seen.

import bytes { Bytes }
import json { Json }
import ./exact { same_compares_alike }
import ./fraction { Fraction }
import ./grid { Delay, Grid, Tick, carries_alike, compare_alike, compares_with_end }
import ./problem { Problem }

part proofs/echoes

// Each echo is a derivative smoother than the last, and after five a fifth-order method can't tell
// that it's there.
pub const default_depth = 5

// A kink in the starting history has depth 0, and so does a scheduled change.
pub data Kink { tick: Tick, depth: Size }

pub type Echoes {
  pub readonly delays: List<Delay>,
  pub readonly max_depth: Size,
  pub readonly now: Tick,
  // The kinks that have echoes still to come, oldest first.
  pub readonly sources: Deque<Kink>,
}
  claim every i in 1..@sources.size { @sources[i - 1].tick < @sources[i].tick }
  claim every source in @sources { source.tick <= @now and source.depth < @max_depth }
  claim every source in @sources { is_pending(source, @delays, @now) }

pub Echoes is Json, Bytes

fn is_pending(kink: Kink, delays: [Delay], now: Tick) -> Bool {
  delays.any(delay => kink.tick + delay > now)
}

// Starts at tick 0, given the history's kinks.
pub fn Echoes.new(take delays: List<Delay>, max_depth: Size, kinks: [Tick]) -> Echoes {
  require every i in 1..kinks.size { kinks[i - 1] < kinks[i] }
  require every tick in kinks { tick <= 0 }

  claim result.delays == old delays and result.max_depth == max_depth and result.now == 0
  claim every source in result.sources { source.depth == 0 and kinks.has(source.tick) }
  claim every tick in kinks { result.follows(Kink { tick, depth: 0 }) }

  var sources = Deque<Kink>()
  for tick in kinks {
    kink = Kink { tick, depth: 0 }
    if max_depth > 0 and is_pending(kink, delays, 0) { sources.push_back(kink) }
  }

  Echoes { delays, max_depth, now: 0, sources }
}

// Works out the echoes as they'd be at `now`, given the joints and changes until then, in order.
pub fn Echoes.replayed(delays: [Delay], max_depth: Size, roots: [Tick], now: Tick) -> Echoes {
  require 0 <= now and every i in 1..roots.size { roots[i - 1] < roots[i] }

  claim result.delays == delays and result.max_depth == max_depth and result.now == now
  claim result.stem_from(roots)

  proof roots_ascend(roots)
  var made = roots.partition_point(tick => tick <= 0)
  var echoes = Echoes(delays, max_depth, roots[..made])
  while echoes.now < now {
    invariant echoes.delays == delays and echoes.max_depth == max_depth and 0 <= echoes.now <= now
    invariant 0 <= made <= roots.size
      and every i, root in roots { (i < made) == (root <= echoes.now) }
    invariant echoes.stem_from(roots)

    spec before = echoes
    stop = echoes.next_stop(min(roots.get(made) else now, now))
    _ = echoes.advance(stop)
    if roots.get(made) == stop {
      echoes.add_kink()
      made += 1
    }

    prove every kink: Kink {
      if kink.tick <= stop and is_reached(roots, delays, kink.tick, kink.depth) {
        echoes.follows(kink)
      }
    } by {
      if kink.tick > before.now and kink.depth < max_depth {
        is_next_echo(roots, before, stop, kink.tick, kink.depth)
      }
    }
  }

  echoes
}

// Returns the same delays and kinks on another grid. `time` is what `now` stands for.
pub fn Echoes.moved(self, from: Grid, to: Grid, time: Fraction) -> Echoes fails Problem {
  proved require from.rounds_to(@now, time.exact())

  claim if succeeds {
    result.max_depth == @max_depth and to.rounds_to(result.now, time.exact())
  }

  claim if succeeds { @moves_to(result.delays, result.sources.items(), from, to) }

  now = to.tick_at(time)
  delays = @delays.map(delay => from.move_delay(delay, to))
  var sources = Deque<Kink>()
  for at, source in @sources {
    invariant sources.size == at

    sources.push_back(Kink { ..source, tick: from.move_tick(source.tick, to) })
  }

  proof stay_in_order(self, delays, sources.items(), from, to, now, time)
  Echoes { delays, max_depth: @max_depth, now, sources }
}

pub fn Echoes.longest_delay(self) -> Delay { @delays.max() else 0 }

// This leaves out a zero delay, unless there's no other.
pub fn Echoes.shortest_delay(self) -> Delay {
  claim every delay in @delays { delay == 0 or result <= delay }

  @delays.filter(delay => delay > 0).min() else 0
}

// Follows kinks to this depth from now on. That can't bring back one that was too deep until now.
pub fn Echoes.set_depth(edit self, max_depth: Size) {
  claim @delays == old @delays and @now == old @now and @max_depth == max_depth
  claim every source in @sources { (old @sources).has(source) }
  claim every source in old @sources {
    if source.depth < max_depth { @sources.has(source) }
  }

  proof is_ascending(@sources.items())
  @sources.retain(source => source.depth < max_depth)
  @max_depth = max_depth
}

// Returns how far a step may go, which is to the next echo or to `end`, whichever comes first.
pub fn Echoes.next_stop(self, end: Tick) -> Tick {
  require @now < end

  claim @now < result <= end and @is_clear_until(result)
  claim result == end or any source in @sources { @delays.any(d => source.tick + d == result) }

  var stop = end
  for delay in @delays {
    proof is_ascending(@sources.items())
    if @sources.get(@count_until(@now - delay)) is some(source) and source.tick + delay < stop {
      stop = source.tick + delay
    }
  }

  stop
}

// Moves on to `tick`, and returns the echo that falls there, if one does.
pub fn Echoes.advance(edit self, tick: Tick) -> Kink? {
  proved require @now < tick and @is_clear_until(tick)

  claim @now == tick and @delays == old @delays and @max_depth == old @max_depth
  claim result == (old self).echo_at(tick)
  claim every source in old @sources { @follows(source) }
  claim if result is some(echo) { @follows(echo) }
  claim every source in @sources { result == source or (old @sources).has(source) }

  found = @echo_at(tick)
  @now = tick
  if found is some(echo) and echo.depth < @max_depth { @sources.push_back(echo) }
  while @sources.first() is some(oldest) and not is_pending(oldest, @delays, tick) {
    @sources.pop_front()
  }

  proof is_ascending(@sources.items())
  found
}

// Makes a new kink now. The count starts afresh, so it takes the place of any echo here.
pub fn Echoes.add_kink(edit self) {
  spec added = Kink { tick: old @now, depth: 0 }

  claim @now == old @now and @delays == old @delays and @max_depth == old @max_depth
  claim @follows(added) and every source in old @sources { @follows(source) }
  claim every source in @sources { source == added or (old @sources).has(source) }

  kink = Kink { tick: @now, depth: 0 }
  if @max_depth == 0 or not is_pending(kink, @delays, @now) { return }
  if @sources.last()?.tick == @now { @sources.pop_back() }
  @sources.push_back(kink)
}

// If several echoes coincide, the shallowest counts, since it has the most echoes left to make.
fn Echoes.echo_at(self, tick: Tick) -> Kink? {
  proved require @now < tick

  claim if result is some(echo) {
    echo.tick == tick and any source in @sources { is_echo(echo, source, @delays) }
  }

  claim every source in @sources {
    every delay in @delays {
      if source.tick + delay == tick { result is some(echo) and echo.depth <= source.depth + 1 }
    }
  }

  var found: Kink? = none
  for delay in @delays {
    source = @sources.get(@count_until(tick - delay) - 1) else continue
    if source.tick + delay != tick { continue }
    if found is some(echo) and echo.depth <= source.depth { continue }
    found = Kink { tick, depth: source.depth + 1 }
  }

  found
}

// Returns the number of sources at or before this tick.
fn Echoes.count_until(self, tick: i128) -> Size {
  claim result <= @sources.size
  claim every i in 0..@sources.size { (i < result) == (@sources[i].tick <= tick) }

  proof is_ascending(@sources.items())
  @sources.size.partition_point(i => @sources[i].tick <= tick)
}

pub spec fn is_echo(echo: Kink, source: Kink, delays: [Delay]) -> Bool {
  echo.depth == source.depth + 1
    and source.tick < echo.tick
    and any delay in delays { source.tick + delay == echo.tick }
}

// No echo falls strictly between now and this tick.
pub spec fn Echoes.is_clear_until(self, tick: Tick) -> Bool {
  every source in @sources {
    every delay in @delays { not (@now < source.tick + delay < tick) }
  }
}

// The kink is remembered with at least as many echoes left to make, unless it's too deep to track
// or all of its echoes have passed.
pub spec fn Echoes.follows(self, kink: Kink) -> Bool {
  kink.depth >= @max_depth
    or (every delay in @delays { kink.tick + delay <= @now })
    or any source in @sources { source.tick == kink.tick and source.depth <= kink.depth }
}

// These delays and sources on one grid are the same as its own on another.
pub spec fn Echoes.moves_to(self, delays: [Delay], sources: [Kink], from: Grid, to: Grid) -> Bool {
  delays.size == @delays.size
    and sources.size == @sources.size
    and (every i in 0..delays.size { to.length(delays[i]).is_same(from.length(@delays[i])) })
    and every i in 0..sources.size { is_moved(@sources[i], sources[i], from, to) }
}

spec fn is_moved(before: Kink, after: Kink, from: Grid, to: Grid) -> Bool {
  after.depth == before.depth and to.is_at(after.tick, from.time(before.tick))
}

proof fn stay_in_order(
  echoes: Echoes,
  delays: [Delay],
  sources: [Kink],
  from: Grid,
  to: Grid,
  now: Tick,
  time: Fraction,
) {
  require echoes.moves_to(delays, sources, from, to)
  require from.rounds_to(echoes.now, time.exact()), to.rounds_to(now, time.exact())

  claim every i in 1..sources.size { sources[i - 1].tick < sources[i].tick } by {
    (a, b) = (echoes.sources[i - 1].tick, echoes.sources[i].tick)
    compare_alike(from, a, from.time(a), b, from.time(b))
  }

  claim every i, source in sources {
    source.tick <= now and any delay in delays { source.tick + delay > now }
  } by {
    tick = echoes.sources[i].tick
    compares_with_end(from, echoes.now, time.exact(), tick, from.time(tick))
    if echoes.delays.find_where(delay => tick + delay > echoes.now) is some(k) {
      length = from.length(echoes.delays[k])
      carries_alike(from, echoes.now, time.exact(), tick, from.time(tick), echoes.delays[k], length)
      carries_alike(to, now, time.exact(), source.tick, from.time(tick), delays[k], length)
    }
  }
}

proof fn is_ascending(kinks: [Kink]) {
  require every i in 1..kinks.size { kinks[i - 1].tick < kinks[i].tick }

  claim every j in 0..kinks.size {
    every i in 0..j { kinks[i].tick < kinks[j].tick }
  }
}

// Lemmas about ticks and the times that they stand for.

part of grid

proof fn stays_whole(length: Exact, scale: Int, factor: Int) {
  require is_whole(length, scale)

  claim is_whole(length, scale * factor)
}

proof fn same_is_whole(a: Exact, b: Exact, scale: Int) {
  require a.is_same(b)

  claim if is_whole(a, scale) { is_whole(b, scale) } by {
    count = (a.numerator * scale).floor_div(a.denominator)
    prove a.numerator * scale == count * a.denominator
  }
}

proof fn compares_from_origin(grid: Grid, tick: Int, time: Exact, length: Exact) {
  require length.is_same(time.minus(grid.origin.exact()))

  claim grid.time(tick).is_below(time) == grid.length(tick).is_below(length)
  claim time.is_below(grid.time(tick)) == length.is_below(grid.length(tick))

  origin = grid.origin.exact()
  minus_keeps_order(grid.time(tick), time, origin)
  minus_keeps_order(time, grid.time(tick), origin)
  same_compares_alike(length, time.minus(origin))
  same_compares_alike(grid.length(tick), grid.time(tick).minus(origin))
}

pub proof fn ticks_are_in_order(grid: Grid, a: Int, b: Int) {
  claim grid.time(a).is_below(grid.time(b)) == (a < b)
  claim grid.length(a).is_below(grid.length(b)) == (a < b)

  minus_keeps_order(grid.length(-b), grid.length(-a), grid.origin.exact())
}

// A time compares with every other tick as its own tick does.
pub proof fn compares_by_ticks(grid: Grid, tick: Int, time: Exact, other: Int) {
  require grid.rounds_to(tick, time)

  claim time.is_below(grid.time(other)) == (tick < other)
  claim if other < tick { grid.time(other).is_below(time) }

  ticks_are_in_order(grid, other, tick)
  ticks_are_in_order(grid, other, tick + 1)
}

// A tick and a time compare as before, once each has gone back by the same delay.
pub proof fn goes_back_alike(grid: Grid, tick: Int, time: Exact, ticks: Int, delay: Exact) {
  require grid.length(ticks).is_same(delay)

  claim grid.time(tick - ticks).is_below(time.minus(delay)) == grid.time(tick).is_below(time)
  claim time.minus(delay).is_below(grid.time(tick - ticks)) == time.is_below(grid.time(tick))

  moved = grid.time(tick).minus(grid.length(ticks))
  same_compares_alike(grid.time(tick - ticks), moved)
  minus_keeps_order(grid.length(ticks), delay, grid.time(tick))
  same_compares_alike(moved, grid.time(tick).minus(delay))
  minus_keeps_order(grid.time(tick), time, delay)
  minus_keeps_order(time, grid.time(tick), delay)
}

// Every time has a tick that it rounds to, even if that's too large for a Tick.
pub spec fn Grid.tick_by(self, time: Exact) -> Int {
  opaque

  claim @rounds_to(result, time) by {
    compares_from_origin(self, result, time, time.minus(@origin.exact()))
    compares_from_origin(self, result + 1, time, time.minus(@origin.exact()))
  }

  length = time.minus(@origin.exact())
  (length.numerator * @ticks_per_unit.value()).floor_div(length.denominator)
}

// Two ticks compare as the times that they stand for do.
pub proof fn compare_alike(grid: Grid, a: Int, a_time: Exact, b: Int, b_time: Exact) {
  require grid.is_at(a, a_time), grid.is_at(b, b_time)

  claim a_time.is_below(b_time) == (a < b) and b_time.is_below(a_time) == (b < a)

  ticks_are_in_order(grid, a, b)
  ticks_are_in_order(grid, b, a)
  same_compares_alike(grid.time(a), a_time)
  same_compares_alike(grid.time(b), b_time)
}

// A run's end may fall between ticks, but the same ticks come after it as after its own.
pub proof fn compares_with_end(grid: Grid, end: Int, end_time: Exact, tick: Int, time: Exact) {
  require grid.rounds_to(end, end_time), grid.is_at(tick, time)

  claim end_time.is_below(time) == (end < tick)

  compares_by_ticks(grid, end, end_time, tick)
}

// A delay carries a tick past a run's end just if it carries the tick's time past it.
pub proof fn carries_alike(
  grid: Grid,
  end: Int,
  end_time: Exact,
  tick: Int,
  time: Exact,
  ticks: Int,
  delay: Exact,
) {
  require grid.rounds_to(end, end_time), grid.is_at(tick, time), grid.length(ticks).is_same(delay)

  claim end_time.minus(delay).is_below(time) == (end < tick + ticks)

  goes_back_alike(grid, end, end_time, ticks, delay)
  goes_back_alike(grid, end + 1, end_time, ticks, delay)
  compares_with_end(grid, end - ticks, end_time.minus(delay), tick, time)
}

pub proof fn is_positive_alike(grid: Grid, ticks: Int, length: Exact) {
  require grid.length(ticks).is_same(length)

  claim (ticks > 0) == length.is_positive()
}

pub proof fn is_own_tick(grid: Grid, tick: Int, time: Exact) {
  require grid.is_at(tick, time)

  claim grid.tick_by(time) == tick

  compares_by_ticks(grid, grid.tick_by(time), time, tick)
}

pub proof fn starts_at_origin(grid: Grid) { claim grid.is_at(0, grid.origin.exact()) }

pub proof fn lengths_compare_alike(grid: Grid, a: Int, a_length: Exact, b: Int, b_length: Exact) {
  require grid.length(a).is_same(a_length), grid.length(b).is_same(b_length)

  claim a_length.is_below(b_length) == (a < b) and b_length.is_below(a_length) == (b < a)

  ticks_are_in_order(grid, a, b)
  ticks_are_in_order(grid, b, a)
}

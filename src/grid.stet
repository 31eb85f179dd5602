// The solver counts time in whole ticks from the start, so that adding and subtracting delays
// never rounds. A grid converts between those and the caller's times.

import big { Integer }
import bytes { Bytes }
import json { Json }
import ./exact { Exact, minus_keeps_order, order_chains, same_compares_alike }
import ./fraction { Fraction, ratio }
import ./problem { Problem, Span }

part proofs/grid

// This leaves room in an i128 to add and subtract ticks.
pub const max_tick: i128 = 1 << 122

pub type Tick = i128 where -max_tick <= it <= max_tick
pub type Delay = i128 where 0 <= it <= max_tick

// One unit of time has at least this many ticks, and so does the shortest delay. In all but the
// shortest runs, that's finer than a float can tell.
pub const resolution: i128 = 1 << 64

pub type Grid { origin: Fraction, ticks_per_unit: Integer }
  where not ticks_per_unit.negative and not ticks_per_unit.is_zero()

pub Grid is Json, Bytes

// Returns a grid on which each delay and each kink is a whole number of ticks, and so each echo is.
pub fn Grid.new(origin: Fraction, delays: [Fraction], kinks: [Fraction]) -> Grid {
  claim result.origin == origin and result.is_at(0, origin.exact())
  claim every delay in delays { result.divides(delay.exact()) }
  claim every kink in kinks { result.has_tick_at(kink.exact()) }

  lengths = kinks.map(kink => kink.minus(origin)) + delays
  ticks_per_unit = common_denominator(lengths)
  var shortest = Fraction(1)
  for delay in delays {
    if delay.sign() > 0 and delay.is_less_than(shortest) { shortest = delay }
  }

  bits = ticks_in(shortest, ticks_per_unit).numerator.magnitude.bit_length()
  missing_bits = Integer.from_i128(resolution).magnitude.bit_length() - bits
  grid = Grid { origin, ticks_per_unit: ticks_per_unit.shl(max(missing_bits, 0)) }
  prove every length in lengths { grid.divides(length.exact()) } by {
    stays_whole(length.exact(), ticks_per_unit.value(), Int(2).power(max(missing_bits, 0)))
  }

  prove every i in 0..kinks.size { grid.has_tick_at(kinks[i].exact()) } by {
    same_is_whole(
      lengths[i].exact(),
      kinks[i].exact().minus(origin.exact()),
      grid.ticks_per_unit.value(),
    )
  }

  prove every i in 0..delays.size { grid.divides(delays[i].exact()) } by {
    prove lengths[kinks.size + i] == delays[i]
  }

  grid
}

// Returns the time of tick 0.
pub fn Grid.start(self) -> Fraction { @origin }

// Returns a grid from the same origin, which covers `reach` and has a tick for each of these times.
// It fails with the first of the added ones that's too fine for that.
pub fn Grid.remade(
  self,
  delays: [Fraction],
  kept: [Fraction],
  added: [Fraction],
  reach: Span,
) -> Grid fails Problem {
  claim if succeeds { result.origin == @origin }

  var common = common_denominator(kept.map(time => time.minus(@origin)))
  var grid = @divided_by(common, delays)
  ends = delays.map(delay => @origin.minus(delay)) + [reach.from, reach.to]
  if ends.first_where(end => not grid.reaches(end)) is some(end) { fail :out_of_range(end) }

  for time in added {
    factor = ticks_in(time.minus(@origin), common).denominator
    if factor.to_int() == 1 { continue }

    common = common.mul(factor)
    grid = @divided_by(common, delays)
    if not ends.all(end => grid.reaches(end)) { fail :out_of_range(time) }
  }

  grid
}

// Returns a grid from the same origin, on which a unit of time can be cut into so many parts.
fn Grid.divided_by(self, parts: Integer, delays: [Fraction]) -> Grid {
  Grid(@origin, delays, [@origin.plus(ratio(Integer.from_int(1), parts))])
}

fn common_denominator(lengths: [Fraction]) -> Integer {
  claim every length in lengths { is_whole(length.exact(), result.value()) }

  var common = Integer.from_int(1)
  for at, length in lengths {
    invariant every seen in lengths[..at] { is_whole(seen.exact(), common.value()) }

    ticks = ticks_in(length, common)
    spec next = common.value() * ticks.denominator.value()
    prove every seen in lengths[..at] { is_whole(seen.exact(), next) } by {
      stays_whole(seen.exact(), common.value(), ticks.denominator.value())
    }

    common = common.mul(ticks.denominator)
  }

  common
}

fn ticks_in(length: Fraction, ticks_per_unit: Integer) -> Fraction {
  ratio(length.numerator.mul(ticks_per_unit), length.denominator)
}

// Returns the last tick that isn't after this time.
pub fn Grid.tick_at(self, time: Fraction) -> Tick fails Problem {
  claim if succeeds { @rounds_to(result, time.exact()) }
  claim if succeeds and @has_tick_at(time.exact()) { @is_at(result, time.exact()) }
  claim succeeds or fails :out_of_range(_)

  @last_tick_by(time) else fail :out_of_range(time)
}

// Returns the tick that's at exactly this time, if there is one.
pub fn Grid.exact_tick(self, time: Fraction) -> Tick? {
  claim if result is some(tick) { @is_at(tick, time.exact()) }

  tick = try @last_tick_by(time)
  if @time_of(tick) == time { tick } else { none }
}

pub fn Grid.exact_tick_at(self, time: Fraction) -> Tick fails Problem {
  claim if succeeds { @is_at(result, time.exact()) }

  @exact_tick(time) else fail :out_of_range(time)
}

// Returns the ticks that are at exactly these times, once each and in order.
pub fn Grid.ordered_ticks(self, times: [Fraction]) -> List<Tick> fails Problem {
  claim if succeeds {
    (every tick in result {
      any time in times { @is_at(tick, time.exact()) }
    })
      and every time in times {
        any tick in result { @is_at(tick, time.exact()) }
      }
  }

  var ticks = times.map(time => @exact_tick_at(time))
  ticks.sort()
  ticks.dedup()
  ticks
}

pub fn Grid.reaches(self, time: Fraction) -> Bool { @last_tick_by(time) is not none }

// Returns how far this time is after its tick, as a part of a tick.
pub fn Grid.offset_at(self, time: Fraction) -> F64 {
  length = time.minus(@origin)
  ticks = length.numerator.mul(@ticks_per_unit).div_rem_floor(length.denominator)
    else panic("a denominator is never zero")
  ticks.remainder.divide_to_float(length.denominator) else panic("a part is less than 1")
}

pub fn Grid.is_tick_of(self, tick: Tick, time: Fraction) -> Bool {
  claim if result { @rounds_to(tick, time.exact()) }

  @last_tick_by(time) == tick
}

fn Grid.last_tick_by(self, time: Fraction) -> Tick? {
  claim if result is some(tick) { @rounds_to(tick, time.exact()) }
  claim if result is some(tick) and @has_tick_at(time.exact()) { @is_at(tick, time.exact()) }

  length = time.minus(@origin)
  tick = try @whole_ticks(length)
  proof {
    same_is_whole(time.exact().minus(@origin.exact()), length.exact(), @ticks_per_unit.value())
    compares_from_origin(self, tick, time.exact(), length.exact())
    compares_from_origin(self, tick + 1, time.exact(), length.exact())
  }

  tick
}

// Rounds down, and is exact for each delay that the grid was made for.
pub fn Grid.ticks_of(self, length: Fraction) -> Delay fails Problem {
  require length.sign() >= 0

  claim if succeeds { @counts(result, length.exact()) }
  claim if succeeds and @divides(length.exact()) { @length(result).is_same(length.exact()) }
  claim if fails {
    fails :out_of_range(_) and @length(max_tick).is_below(length.exact())
  }

  Delay(@whole_ticks(length) else fail :out_of_range(length))
}

fn Grid.whole_ticks(self, length: Fraction) -> Tick? {
  claim if result is some(count) { @counts(count, length.exact()) }
  claim if result is some(count) and @divides(length.exact()) {
    @length(count).is_same(length.exact())
  }

  claim if result is none and length.numerator.value() >= 0 {
    @length(max_tick).is_below(length.exact())
  }

  ticks = length.numerator.mul(@ticks_per_unit).div_rounded(length.denominator, :floor)
    else panic("a denominator is never zero")
  Tick.of(try ticks.to_i128())
}

pub fn Grid.length_of(self, ticks: Tick) -> Fraction {
  claim @length(ticks).is_same(result.exact())

  ratio(Integer.from_i128(ticks), @ticks_per_unit)
}

pub fn Grid.time_of(self, tick: Tick) -> Fraction {
  claim @is_at(tick, result.exact())

  length = @length_of(tick)
  time = @origin.plus(length)
  proof compares_from_origin(self, tick, time.exact(), length.exact())
  time
}

// Returns the other grid's tick for exactly the same time.
pub fn Grid.move_tick(self, tick: Tick, other: Grid) -> Tick fails Problem {
  claim if succeeds { other.is_at(result, @time(tick)) }

  time = @time_of(tick)
  proof same_compares_alike(@time(tick), time.exact())
  other.exact_tick_at(time)
}

// Returns exactly the same delay in the other grid's ticks.
pub fn Grid.move_delay(self, delay: Delay, other: Grid) -> Delay fails Problem {
  claim if succeeds { other.length(result).is_same(@length(delay)) }

  length = @length_of(delay)
  proof same_compares_alike(@length(delay), length.exact())
  ticks = other.ticks_of(length)
  if other.length_of(ticks) != length { fail :out_of_range(length) }
  ticks
}

// A quick conversion between ticks and floats, for one run.
pub data FloatGrid { origin: F64, ticks_per_unit: F64, from: F64, to: F64 }

pub fn Grid.in_floats(self, from: Fraction, to: Fraction) -> FloatGrid fails Problem {
  floats = FloatGrid {
    origin: @origin.to_float(),
    ticks_per_unit: @ticks_per_unit.to_float() else fail :out_of_range(to),
    from: from.to_float(),
    to: to.to_float(),
  }

  if not floats.origin.is_finite() { fail :out_of_range(@origin) }
  floats
}

// Rounding is kept from taking a time outside the run, where a rate may not be defined.
pub fn FloatGrid.time_of(self, tick: i128, offset: F64 = 0.0) -> F64 {
  (@origin + (F64(tick) + offset) / @ticks_per_unit).clamp(@from, @to)
}

pub fn FloatGrid.length_of(self, ticks: i128) -> F64 { F64(ticks) / @ticks_per_unit }

// Returns about how far rounding may move this tick's time.
pub fn FloatGrid.rounding_at(self, tick: i128) -> F64 {
  F64.epsilon() * max(@time_of(tick).abs(), @length_of(tick))
}

// How long so many ticks are.
pub spec fn Grid.length(self, ticks: Int) -> Exact {
  opaque
  Exact { numerator: ticks, denominator: @ticks_per_unit.value() }
}

// The time that a tick stands for.
pub spec fn Grid.time(self, tick: Int) -> Exact {
  opaque
  @origin.exact().minus(@length(-tick))
}

pub spec fn Grid.is_at(self, tick: Int, time: Exact) -> Bool { @time(tick).is_same(time) }

// The tick is the last one that isn't after the time.
pub spec fn Grid.rounds_to(self, tick: Int, time: Exact) -> Bool {
  @time(tick).is_at_most(time) and time.is_below(@time(tick + 1))
}

// So many whole ticks fit in the length, and no more.
pub spec fn Grid.counts(self, ticks: Int, length: Exact) -> Bool {
  @length(ticks).is_at_most(length) and length.is_below(@length(ticks + 1))
}

// The length is a whole number of ticks.
pub spec fn Grid.divides(self, length: Exact) -> Bool { is_whole(length, @ticks_per_unit.value()) }

pub spec fn Grid.has_tick_at(self, time: Exact) -> Bool { @divides(time.minus(@origin.exact())) }

spec fn is_whole(length: Exact, scale: Int) -> Bool {
  opaque
  (length.numerator * scale).floor_mod(length.denominator) == 0
}

// The solver counts time in whole ticks from the start, so that adding and subtracting delays
// never rounds. A grid converts between those and the caller's times.

import big { Integer }
import bytes { Bytes }
import json { Json }
import ./fraction { Fraction, ratio }
import ./problem { Problem }

// This leaves room in an i128 to subtract two ticks, and multiply the difference by up to 15.
pub const max_tick: i128 = 1 << 122

pub type Tick = i128 where -max_tick <= it <= max_tick
pub type Delay = i128 where 0 <= it <= max_tick

// One unit of time has at least this many ticks, and so does the shortest delay. That's finer than
// a float can tell, so a step loses nothing by ending on a tick.
pub const resolution: i128 = 1 << 64

pub type Grid { origin: Fraction, ticks_per_unit: Integer }
  where not ticks_per_unit.negative and not ticks_per_unit.is_zero()

pub Grid is Json, Bytes

// Returns a grid on which each delay and each kink is a whole number of ticks, and so each echo is.
pub fn Grid.new(origin: Fraction, delays: [Fraction], kinks: [Fraction]) -> Grid {
  var ticks_per_unit = Integer.from_int(1), shortest = Fraction(1)
  for length in kinks.map(kink => kink.minus(origin)) + delays {
    ticks_per_unit = ticks_per_unit.mul(ticks_in(length, ticks_per_unit).denominator)
  }

  for delay in delays {
    if delay.sign() > 0 and delay.is_less_than(shortest) { shortest = delay }
  }

  bits = ticks_in(shortest, ticks_per_unit).numerator.magnitude.bit_length()
  missing_bits = Integer.from_i128(resolution).magnitude.bit_length() - bits
  Grid { origin, ticks_per_unit: ticks_per_unit.shl(max(missing_bits, 0)) }
}

fn ticks_in(length: Fraction, ticks_per_unit: Integer) -> Fraction {
  ratio(length.numerator.mul(ticks_per_unit), length.denominator)
}

// Returns the last tick that isn't after this time.
pub fn Grid.tick_at(self, time: Fraction) -> Tick fails Problem {
  @whole_ticks(time.minus(@origin)) else fail :out_of_range(time)
}

pub fn Grid.is_tick_of(self, tick: Tick, time: Fraction) -> Bool {
  @whole_ticks(time.minus(@origin)) == tick
}

// Rounds down, and is exact for each delay that the grid was made for.
pub fn Grid.ticks_of(self, length: Fraction) -> Delay fails Problem {
  require length.sign() >= 0

  Delay(@whole_ticks(length) else fail :out_of_range(length))
}

fn Grid.whole_ticks(self, length: Fraction) -> Tick? {
  ticks = length.numerator.mul(@ticks_per_unit).div_rounded(length.denominator, :floor)
    else panic("a denominator is never zero")
  Tick.of(try ticks.to_i128())
}

pub fn Grid.time_of(self, tick: Tick) -> Fraction {
  @origin.plus(ratio(Integer.from_i128(tick), @ticks_per_unit))
}

// A quick conversion between ticks and floats, for one run.
pub data FloatGrid { origin: F64, ticks_per_unit: F64, from: F64, to: F64 }

pub fn Grid.in_floats(self, from: Fraction, to: Fraction) -> FloatGrid fails Problem {
  floats = FloatGrid {
    origin: @origin.to_float(),
    ticks_per_unit: @ticks_per_unit.to_float() else fail :out_of_range(to),
    from: from.to_float(),
    to: to.to_float(),
  }

  if not floats.origin.is_finite() { fail :out_of_range(@origin) }
  floats
}

// Rounding is kept from taking a time outside the run, where a rate may not be defined.
pub fn FloatGrid.time_of(self, tick: i128) -> F64 { (@origin + @length_of(tick)).clamp(@from, @to) }

pub fn FloatGrid.length_of(self, ticks: i128) -> F64 { F64(ticks) / @ticks_per_unit }

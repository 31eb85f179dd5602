// The solution over one run, which can be read at any time within it.

import ./echoes { Kink }
import ./fraction { Fraction, fraction_of }
import ./grid { FloatGrid, Grid, Tick }
import ./piece { Piece }
import ./problem { Problem, Span }

pub type Solution {
  pub readonly start: Fraction,
  pub readonly end: Fraction,
  grid: Grid,
  floats: FloatGrid,
  // Times are measured from the first step's start, since rounding each step's own time to a float
  // would spoil a run that starts late. `lead` is how far the start's float is after that tick.
  first_tick: Tick,
  lead: F64,
  // One for each step.
  pieces: List<Piece>,
  end_values: List<F64>,
  ends_on_echo: Bool,
}

pub fn solution_of(
  span: Span,
  take grid: Grid,
  take pieces: List<Piece>,
  echoes: [Kink],
  take end_values: List<F64>,
) -> Solution fails Problem {
  floats = grid.in_floats(span.from, span.to)
  first_tick = pieces.first()?.start else 0
  Solution {
    start: span.from,
    end: span.to,
    floats,
    first_tick,
    lead: fraction_of(floats.from).minus(grid.time_of(first_tick)).to_float(),
    ends_on_echo: echoes.last() is some(echo) and echo.tick == pieces.last()?.end,
    grid,
    pieces,
    end_values,
  }
}

// Returns the values at this time, or none if it's outside the run.
pub fn Solution.at(self, time: F64) -> List<F64>? {
  if not (@floats.from <= time <= @floats.to) { return none }

  // The floats that are nearest to the run's ends stand for those ends.
  elapsed = if time == @floats.from { 0.0 } else { time - @floats.from + @lead }
  ticks = elapsed * @floats.ticks_per_unit
  step = @pieces.partition_point(piece => F64(piece.end - @first_tick) <= ticks)
  if step == @pieces.size or time == @floats.to { return @end_values }

  piece = @pieces[step]
  share = (ticks - F64(piece.start - @first_tick)) / F64(piece.end - piece.start)
  piece.curves.map(curve => curve.at(share))
}

// Returns the run's start, and then the exact time at which each step ended.
pub fn Solution.step_times(self) -> List<Fraction> {
  var times: List<Fraction> = [@start]
  for piece in @pieces { times.push(@grid.time_of(piece.end)) }

  // An end that falls between two ticks was solved to the one before. That tick stands for it,
  // unless it's an echo's own time.
  if times.last() != @end {
    if not @pieces.is_empty() and not @ends_on_echo { _ = times.pop() }
    times.push(@end)
  }

  times
}

// The solution over one run, which can be read at any time within it.

import ./echoes { Kink }
import ./fraction { Fraction }
import ./grid { FloatGrid, Grid }
import ./piece { Piece }
import ./problem { Problem, Span }

pub type Solution {
  pub readonly start: Fraction,
  pub readonly end: Fraction,
  grid: Grid,
  floats: FloatGrid,
  // One for each step.
  pieces: List<Piece>,
  end_values: List<F64>,
  ends_on_echo: Bool,
}

pub fn solution_of(
  span: Span,
  take grid: Grid,
  take pieces: List<Piece>,
  echoes: [Kink],
  take end_values: List<F64>,
) -> Solution fails Problem {
  Solution {
    start: span.from,
    end: span.to,
    floats: grid.in_floats(span.from, span.to),
    ends_on_echo: echoes.last() is some(echo) and echo.tick == pieces.last()?.end,
    grid,
    pieces,
    end_values,
  }
}

// Returns the values at this time, or none if it's outside the run.
pub fn Solution.at(self, time: F64) -> List<F64>? {
  if not (@floats.from <= time <= @floats.to) { return none }

  step = @pieces.partition_point(piece => @floats.time_of(piece.end) <= time)
  if step == @pieces.size or time == @floats.to { return @end_values }

  piece = @pieces[step]
  (from, to) = (@floats.time_of(piece.start), @floats.time_of(piece.end))

  // Only rounding can put the first step's start after the run's.
  share = if time <= from { 0.0 } else { (time - from) / (to - from) }
  piece.curves.map(curve => curve.at(share))
}

// Returns the run's start, and then the exact time at which each step ended.
pub fn Solution.step_times(self) -> List<Fraction> {
  var times: List<Fraction> = [@start]
  for piece in @pieces { times.push(@grid.time_of(piece.end)) }

  // An end that falls between two ticks was solved to the one before. That tick stands for it,
  // unless it's an echo's own time.
  if times.last() != @end {
    if not @pieces.is_empty() and not @ends_on_echo { _ = times.pop() }
    times.push(@end)
  }

  times
}

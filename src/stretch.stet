// A part of a history, with a polynomial for each variable. It becomes a piece once there's a grid.

import ./fraction { Fraction }
import ./piece { Quartic }
import ./problem { Span }

pub data Stretch {
  span: Span,
  curves: List<Quartic>,
  // Where a hold or a line ends up. Its rise can be too large to give these back.
  line_ends: List<F64>? = none,
}

// Drops the part of a hold or a line that's before this time, and may be too long to count in
// ticks. A fitted curve is left whole, since it's only accurate for the size of its whole stretch.
pub fn Stretch.trim_to(edit self, time: Fraction) {
  ends = @line_ends else return
  if not @span.from.is_less_than(time) { return }

  kept = @span.to.minus(time).share_of(@span.to.minus(@span.from))
  for i, edit curve in @curves {
    first = ends[i] - kept * curve.rise
    curve = Quartic { first, rise: ends[i] - first }
  }

  @span.from = time
}

// Chooses how long a step to try.

import ./grid { Delay, FloatGrid, max_tick }
import ./past { Past }

pub type Length = i128 where 1 <= it <= max_tick

pub fn length_near(ticks: F64) -> Length { Length(i128(ticks.clamp(1.0, F64(max_tick)))) }

// The first step is a thousandth of a unit of time or of the shortest delay, since a long one could
// pass its error test by luck. Starting too short only costs a few steps.
pub fn first_length(delays: [Delay], grid: FloatGrid) -> Length {
  length_near(time_scale(delays, grid) / 1000.0)
}

// Returns the ticks in a unit of time or in the shortest delay, whichever is less.
pub fn time_scale(delays: [Delay], grid: FloatGrid) -> F64 {
  var scale = grid.ticks_per_unit
  for delay in delays {
    if delay > 0 { scale = min(scale, F64(delay)) }
  }

  scale
}

// The limits on how fast a step's length changes, and the margin that it leaves. The two
// mustn't cancel, or a solution that's a float short of an edge could go back and forth forever
// between a step that's too short to move it and one that overshoots.
const max_growth = 5.0
const min_growth = 0.25
const safety = 0.9

// Returns the length to try next, after a step that had this error. The `planned` length is what
// that step would have had if nothing had cut it short.
pub fn length_after(tried: Length, error: F64, planned: Length) -> Length {
  growth = (safety * error.pow(-0.2)).clamp(min_growth, max_growth)
  proposed = length_near(F64(tried) * growth)

  // A step that a stop cut very short is no reason to shorten the next.
  if growth == max_growth { max(proposed, planned) } else { proposed }
}

// A step that reads from inside itself takes about this many rounds to settle, so it has to span
// more delays than that to pay.
const usual_rounds = 4

// A step only samples the past, and a long one could miss a pulse there. But a smooth pulse took
// many pieces to follow, so a step that reads only this many through each delay ends inside it, and
// a sharp one is among its `blind_spots`. With fewer, an equation with many delays would take
// several times as many steps.
const max_pieces_read = 6

// Shortens a step for what it would read through the delays.
pub fn allowed_length(longest: Length, past: Past, delays: [Delay]) -> Length {
  claim result <= longest

  var wanted = longest
  for delay in delays {
    then = past.end - delay
    if past.end_of_next(max_pieces_read, then) is some(end) and end - then < wanted {
      wanted = end - then
    }
  }

  // A step no longer than every delay reads only what's already known, and so is cheaper.
  var length = wanted
  for delay in delays {
    if 0 < delay < length and wanted <= usual_rounds * delay { length = delay }
  }

  length
}

// Shortens a step to land on the stop, or to split what's left evenly and not leave a sliver.
pub fn length_toward_stop(wanted: Length, left: Length) -> Length {
  claim result <= min(wanted, left)

  if left <= wanted { left } else if left < 2 * wanted { left / 2 } else { wanted }
}

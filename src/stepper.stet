// Takes steps that are as long as the tolerance allows.

import ./details { blind_spots, next_jump, spot_offset }
import ./dormand_prince { Node, Trial, error_per_mismatch, extra_checkpoints, try_step }
import ./equation { Equation, are_finite }
import ./grid { Delay, FloatGrid, Tick, max_tick }
import ./lengths { Length, allowed_length, first_length, length_after, length_toward_stop }
import ./past { Past }
import ./piece { Piece, Quartic }
import ./problem { Problem }
import ./rises { Rises }
import ./tolerance { Tolerance }
import ./zeros { Zeros }

part stepper/edges, stepper/poles, stepper/remainder, stepper/trials

pub data Stepper {
  equation: Equation,
  tolerance: Tolerance,
  max_length: Length = max_tick,
  values: List<F64>,
  next_length: Length,
  // The slope at the end of the last step, if the next one can start with it.
  slope: List<F64>? = none,
  zeros: Zeros,
  rises: Rises = Rises(),
}

// Takes one step from the end of the past, to `stop` at the furthest.
pub fn Stepper.step<E>(
  edit self,
  past: Past,
  stop: Tick,
  rate: fn(F64, [F64], [List<F64>]) -> List<F64> fails E,
) -> Piece fails Problem | E {
  proved require 0 <= past.end < stop and past.serves(@equation.delays)

  claim if succeeds { result.start == past.end and result.end <= stop }
  claim if succeeds { result.end - result.start <= @max_length }
  claim if succeeds { result.curves.size == @values.size }
  claim @equation.delays == old @equation.delays and @values.size == old @values.size
  claim @max_length == old @max_length and identical(@tolerance, old @tolerance)

  @rises.watch(@values, past.end, past.end + first_length(@equation.delays, @equation.grid))
  var slope = @slope.take() else @equation.slope_at(past.end, @values, past, none, @zeros, rate)
  first_try = @next_length
  loop {
    allowed = allowed_length(min(@next_length, @max_length), past, @equation.delays)
    furthest = Tick(past.end + length_toward_stop(allowed, stop - past.end))
    jump = next_jump(past, @equation.delays, furthest)
    end = jump else furthest
    length = Length(end - past.end)
    @zeros.note_try(end, @rises)
    trial = @try_checked(end, slope, past, rate)
    @next_length = length_after(length, trial?.error else F64.infinity(), @next_length)
    if trial is some(good) and good.error <= 1.0 {
      var step = Piece { start: past.end, end, curves: good.curves }
      @rises.record(edit step, good.errors, @tolerance)
      @check_rises(end)
      for i, curve in step.curves { @values[i] = curve.last() }
      @zeros.note_step(@values)

      // The slope can jump at a stop too.
      if jump is none and end < stop { @slope = good.end_slope }
      return step
    }

    if trial is none and length == 1 and @land_on_zero(slope) {
      slope = @equation.slope_at(past.end, @values, past, none, @zeros, rate)
      continue
    }

    time = @equation.grid.time_of(past.end)
    is_crawling = length < (stop - past.end) / crawling_steps
    if trial is none {
      is_stuck = length == 1 or @is_at_edge(slope, is_crawling, past, rate)
      if @zeros.note_overshoot(is_stuck) {
        @next_length = first_try
        slope = @equation.slope_at(past.end, @values, past, none, @zeros, rate)
        continue
      }

      if is_stuck {
        // An error that was excused may be what has grown too large.
        @check_rises()
        fail Problem.not_finite(time)
      }
    }

    if length == 1 or @is_at_pole(slope, length, past, rate) { fail Problem.step_too_small(time) }
  }
}

// Fails if a variable has yet to outgrow an error that was excused. With no tick, all of them are
// due.
pub fn Stepper.check_rises(self, due_by: Tick? = none) fails Problem {
  if @rises.first_unpaid(due_by) is some(tick) {
    fail :step_too_small(@equation.grid.time_of(tick))
  }
}

// Earlier steps say nothing about new values or a new rate, so a change starts with a short one.
pub fn Stepper.restart(edit self) {
  @slope = none
  @next_length = min(@next_length, first_length(@equation.delays, @equation.grid))
}

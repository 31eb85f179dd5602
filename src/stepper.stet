// Takes steps that are as long as the tolerance allows.

import ./details { blind_spots, next_jump, spot_offset }
import ./dormand_prince { Node, Trial, error_from_slope, extra_checkpoints, try_step, worst_error }
import ./equation { Equation, are_finite }
import ./grid { Tick, max_tick }
import ./lengths { Length, allowed_length, first_length, length_after, length_toward_stop }
import ./past { Past }
import ./piece { Piece, Quartic }
import ./problem { Problem }
import ./rises { Rises }
import ./tolerance { Tolerance }
import ./zeros { Zeros }

part stepper/edges, stepper/poles, stepper/remainder, stepper/trials

pub data Stepper {
  equation: Equation,
  tolerance: Tolerance,
  max_length: Length = max_tick,
  values: List<F64>,
  next_length: Length,
  // The slope at the end of the last step, if the next one can start with it.
  slope: List<F64>? = none,
  zeros: Zeros,
  rises: Rises = Rises(),
}

// Takes one step from the end of the past, to `stop` at the furthest. It tries shorter and shorter
// ones until one meets the tolerance.
pub fn Stepper.step<E>(
  edit self,
  past: Past,
  stop: Tick,
  rate: fn(F64, [F64], [List<F64>]) -> List<F64> fails E,
) -> Piece fails Problem | E {
  proved require 0 <= past.end < stop and past.serves(@equation.delays)

  claim if succeeds { result.start == past.end and result.end <= stop }
  claim if succeeds { result.end - result.start <= @max_length }
  claim if succeeds { result.curves.size == @values.size }
  claim @equation.delays == old @equation.delays and @values.size == old @values.size
  claim @max_length == old @max_length and identical(@tolerance, old @tolerance)

  @rises.watch(@values, past.end, past.end + first_length(@equation.delays, @equation.grid))
  var slope = @slope.take() else @starting_slope(past, rate)
  first_try = @next_length
  loop {
    (end, can_slope_jump) = @next_end(past, stop)
    length = Length(end - past.end)
    @zeros.note_try(end, @rises)
    trial = @try_checked(end, slope, past, rate)
    @next_length = length_after(length, trial?.error else F64.infinity(), @next_length)
    if take trial is some(finite) {
      if finite.error <= 1.0 { return @accept(finite, past.end, end, can_slope_jump) }
    } else if @recover_from_overshoot(slope, length, first_try, stop, past, rate) {
      slope = @starting_slope(past, rate)
      continue
    }

    if length == 1 or @is_at_pole(slope, length, past, rate) {
      fail Problem.step_too_small(@equation.grid.time_of(past.end))
    }
  }
}

fn Stepper.starting_slope<E>(
  edit self,
  past: Past,
  rate: fn(F64, [F64], [List<F64>]) -> List<F64> fails E,
) -> List<F64> fails Problem | E {
  proved require past.serves(@equation.delays)

  claim @equation.delays == old @equation.delays

  @equation.slope_at(past.end, @values, past, none, @zeros, rate)
}

// Returns where the next try ends, and whether the slope can jump there. It can at the stop, and
// where a delay meets a jump.
fn Stepper.next_end(self, past: Past, stop: Tick) -> (Tick, Bool) {
  proved require 0 <= past.end < stop

  claim past.end < result.0 <= stop and result.0 - past.end <= @max_length

  allowed = allowed_length(min(@next_length, @max_length), past, @equation.delays)
  furthest = Tick(past.end + length_toward_stop(allowed, stop - past.end))
  jump = next_jump(past, @equation.delays, furthest)
  (jump else furthest, jump is not none or furthest == stop)
}

// Moves on to the end of a trial that has met the tolerance, and returns it as a step.
fn Stepper.accept(
  edit self,
  take trial: Trial,
  start: Tick,
  end: Tick,
  can_slope_jump: Bool,
) -> Piece fails Problem {
  require start < end

  claim if succeeds { result.start == start and result.end == end }
  claim if succeeds { result.curves.size == old trial.curves.size }

  var step = Piece { start, end, curves: take trial.curves }
  @rises.record(edit step, trial.errors, @tolerance)
  @check_rises(end)
  for i, curve in step.curves { @values[i] = curve.last() }
  @zeros.note_step(@values)
  if not can_slope_jump { @slope = trial.end_slope }
  step
}

// Fails if a variable has yet to outgrow an error that was excused. With no tick, all of them are
// due.
pub fn Stepper.check_rises(self, due_by: Tick? = none) fails Problem {
  if @rises.first_unpaid(due_by) is some(tick) {
    fail :step_too_small(@equation.grid.time_of(tick))
  }
}

// Earlier steps say nothing about new values or a new rate, so a change starts with a short one.
// There's no slope to drop, since a change is made at a stop.
pub fn Stepper.restart(edit self) {
  @next_length = min(@next_length, first_length(@equation.delays, @equation.grid))
}

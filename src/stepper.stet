// Takes steps that are as long as the tolerance allows.

import ./details { blind_spots, next_jump, spot_offset }
import ./dormand_prince { Node, Trial, error_per_mismatch, extra_checkpoints, try_step }
import ./equation { Equation, are_finite }
import ./grid { Delay, FloatGrid, Tick, max_tick }
import ./past { Past }
import ./piece { Piece, Quartic }
import ./problem { Problem }
import ./rises { Rises }
import ./tolerance { Tolerance }

pub type Length = i128 where 1 <= it <= max_tick

// The first step is a thousandth of a unit of time or of the shortest delay, since a long one could
// pass its error test by luck. Starting too short only costs a few steps.
pub fn first_length(delays: [Delay], grid: FloatGrid) -> Length {
  length_near(time_scale(delays, grid) / 1000.0)
}

// Returns the ticks in a unit of time or in the shortest delay, whichever is less.
pub fn time_scale(delays: [Delay], grid: FloatGrid) -> F64 {
  var scale = grid.ticks_per_unit
  for delay in delays {
    if delay > 0 { scale = min(scale, F64(delay)) }
  }

  scale
}

// The limits on how fast a step's length changes, and the margin that it leaves. The two
// mustn't cancel, or a solution that's a float short of an edge could go back and forth forever
// between a step that's too short to move it and one that overshoots.
const max_growth = 5.0
const min_growth = 0.25
const safety = 0.9

// A step that reads from inside itself is repeated until its curves move by less than this share of
// the tolerance. If they haven't settled after so many rounds, a shorter step will do better.
const settled_change = 0.1
const max_rounds = 8

// Settling takes about this many rounds, so a step has to span more delays than that to pay.
const usual_rounds = 4

// A step only samples the past, and a long one could miss a pulse there. But a smooth pulse took
// many pieces to follow, so a step that reads only this many through each delay ends inside it, and
// a sharp one is among its `blind_spots`. With fewer, an equation with many delays would take
// several times as many steps.
const max_pieces_read = 6

// Where a step has missed nothing, a blind spot can still show up to this many times its own error.
const usual_excess = 3.0

// A step is worth its `extra_checkpoints` if it's this share of the run so far. Few steps of a long
// run are, and the others have that many before them which would have met a steady cycle.
const major_share = 1.0 / 16.0

// A run is crawling if it would need more than this many steps to reach its next stop.
const crawling_steps = 1_000_000

// A step whose progress is rounded away can be a quarter of one that crosses an edge, so the edge
// is then within a few floats for each variable that it depends on.
const max_nudges = 32

// Shorter steps can keep a small value on its own side of zero, and they get this many tries.
// That's enough to follow a decay until it underflows, but a level that's held near zero would need
// more without end.
const max_overshoots = 10_000

// A step's stages can go several times as far as the step itself.
const landing_ticks = 32

// How far to each side of a possible pole the rate is looked at, in rounding errors.
const near_roundings = 8.0
const far_roundings = 64.0

pub data Stepper {
  equation: Equation,
  tolerance: Tolerance,
  max_length: Length = max_tick,
  values: List<F64>,
  next_length: Length,
  // The slope at the end of the last step, if the next one can start with it.
  slope: List<F64>? = none,
  // How many tries have met a rate that isn't finite, since no value was small.
  overshoots: Int = 0,
  rises: Rises = Rises(),
}

// Takes one step from the end of the past, to `stop` at the furthest.
pub fn Stepper.step<E>(
  edit self,
  past: Past,
  stop: Tick,
  rate: fn(F64, [F64], [List<F64>]) -> List<F64> fails E,
) -> Piece fails Problem | E {
  proved require 0 <= past.end < stop and past.serves(@equation.delays)

  claim if succeeds { result.start == past.end and result.end <= stop }
  claim if succeeds { result.end - result.start <= @max_length }
  claim if succeeds { result.curves.size == @values.size }
  claim @equation.delays == old @equation.delays and @values.size == old @values.size
  claim @max_length == old @max_length and identical(@tolerance, old @tolerance)

  @rises.watch(@values, past.end, past.end + first_length(@equation.delays, @equation.grid))
  var slope = @slope.take() else @equation.slope_at(past.end, @values, past, none, rate)
  first_try = @next_length
  loop {
    furthest = Tick(past.end + fit(@allowed_length(past), stop - past.end))
    jump = next_jump(past, @equation.delays, furthest)
    end = jump else furthest
    length = Length(end - past.end)
    if @equation.is_lenient { @equation.unsteady = @rises.unsteady_by(end) }
    trial = @try_checked(end, slope, past, rate)
    @adapt(length, trial?.error else F64.infinity())
    if trial is some(good) and good.error <= 1.0 {
      var step = Piece { start: past.end, end, curves: good.curves }
      @rises.record(edit step, good.errors, @tolerance)
      @check_rises(end)
      for i, curve in step.curves { @values[i] = curve.last() }
      if @overshoots > 0 and not any i, value in @values { @equation.is_small(i, value) } {
        @overshoots = 0
        @equation.is_lenient = false
      }

      // The slope can jump at a stop too.
      if jump is none and end < stop { @slope = good.end_slope }
      return step
    }

    if trial is none and length == 1 and @land_on_zero(slope) {
      slope = @equation.slope_at(past.end, @values, past, none, rate)
      continue
    }

    time = @equation.grid.time_of(past.end)
    is_crawling = length < (stop - past.end) / crawling_steps
    if trial is none {
      @overshoots += 1
      is_stuck = length == 1 or @is_at_edge(slope, is_crawling, past, rate)
      if not @equation.is_lenient and (is_stuck or @overshoots > max_overshoots) {
        @equation.is_lenient = true
        @next_length = first_try
        slope = @equation.slope_at(past.end, @values, past, none, rate)
        continue
      }

      if is_stuck {
        // An error that was excused may be what has grown too large.
        @check_rises()
        fail Problem.not_finite(time)
      }
    }

    if length == 1 or @is_at_pole(slope, length, past, rate) { fail Problem.step_too_small(time) }
  }
}

// Fails if a variable has yet to outgrow an error that was excused. With no tick, all of them are
// due.
pub fn Stepper.check_rises(self, due_by: Tick? = none) fails Problem {
  if @rises.first_unpaid(due_by) is some(tick) {
    fail :step_too_small(@equation.grid.time_of(tick))
  }
}

// Earlier steps say nothing about new values or a new rate, so a change starts with a short one.
pub fn Stepper.restart(edit self) {
  @slope = none
  @next_length = min(@next_length, first_length(@equation.delays, @equation.grid))
}

// Lobatto's places and weights for a mean over a span. One place will do if all have the same time.
const mean_weights: List<(F64, F64)> = [
  (0.0, 1.0 / 12.0),
  (0.2763932, 5.0 / 12.0),
  (0.7236068, 5.0 / 12.0),
  (1.0, 1.0 / 12.0),
]

const midpoint_weight: List<(F64, F64)> = [(0.5, 1.0)]

// A run's end can be a part of a tick after its last step's, whose values then stand for it. This
// fails if one of them would move by more than that step's tolerance on the way.
pub fn Stepper.check_remainder<E>(
  edit self,
  offset: F64,
  past: Past,
  last_step: read Piece?,
  rate: fn(F64, [F64], [List<F64>]) -> List<F64> fails E,
) fails Problem | E {
  proved require past.serves(@equation.delays)

  if offset == 0.0 { return }

  // There's no shorter step to try.
  @equation.is_lenient = true
  grid = @equation.grid
  time = grid.time_of(past.end)
  weights = if grid.time_of(past.end, offset) == time { midpoint_weight } else { mean_weights }
  var moves = List.filled(@values.size, 0.0)
  for (share, weight) in weights {
    for i, slope in @equation.slope_at(past.end, @values, past, none, rate, share * offset) {
      moves[i] += weight * slope.abs() * offset / grid.ticks_per_unit
    }
  }

  if not are_finite(moves) { fail Problem.not_finite(time) }
  for i, move in moves {
    size = last_step.map(step => step.curves[i].magnitude()) else @values[i].abs()
    if @tolerance.weigh(move, size) > 1.0 { fail Problem.step_too_small(time) }
  }
}

// Says whether a step of this length failed because it starts at a pole. Rounding keeps a rate such
// as tan t finite there, so short enough steps would climb over it and give a meaningless answer.
fn Stepper.is_at_pole<E>(
  edit self,
  slope: [F64],
  tried: Length,
  past: Past,
  rate: fn(F64, [F64], [List<F64>]) -> List<F64> fails E,
) -> Bool fails Problem | E {
  proved require past.serves(@equation.delays)

  claim @equation.delays == old @equation.delays

  length = @equation.grid.length_of(tried)
  if length > far_roundings * @equation.grid.rounding_at(past.end) { return false }

  // At either end of a run, there's only one side to look at.
  var sides = List<(List<F64>, List<F64>)>()
  for side in [-1.0, 1.0] {
    far = @equation.slope_beside(side * far_roundings, @values, slope, past, rate) else continue
    near = @equation.slope_beside(side * near_roundings, @values, slope, past, rate) else continue
    sides.push((near, far))
  }

  // A pole falls away on both sides, and keeps on falling. A switch or a ramp doesn't do both.
  for i, peak in slope {
    if @tolerance.weigh(length * peak, @values[i].abs()) > 1.0
        and sides.all(((near, _)) => falls(peak, near[i]))
        and sides.any(((near, far)) => falls(near[i], far[i])) {
      return true
    }
  }

  false
}

fn falls(from: F64, to: F64) -> Bool { to.abs() < from.abs() / 2.0 }

// Rounding lands a solution on most edges, but floats are too dense for that near zero, where even
// a step of one tick overshoots. So this sets each variable that's about to get there to zero, and
// says whether there were any.
fn Stepper.land_on_zero(edit self, slope: [F64]) -> Bool {
  soon = @equation.grid.length_of(landing_ticks)
  var has_landed = false
  for i, edit value in @values {
    if 0.0 < -value / slope[i] <= soon and @tolerance.weigh(value, value.abs()) <= 1.0 {
      value = 0.0
      has_landed = true
    }
  }

  has_landed
}

// Says whether the smallest move along the slope leaves the values for which the rate is finite.
// Shorter steps would then succeed only by being too short to change a float, and never arrive.
fn Stepper.is_at_edge<E>(
  edit self,
  slope: [F64],
  is_crawling: Bool,
  past: Past,
  rate: fn(F64, [F64], [List<F64>]) -> List<F64> fails E,
) -> Bool fails Problem | E {
  proved require past.serves(@equation.delays)

  claim @equation.delays == old @equation.delays

  if not are_finite(slope) { return true }

  nudged = List.filled_by(slope.size, i => nudge(@values[i], slope[i]))
  if not are_finite(nudged) { return true }
  if not are_finite(@equation.slope_at(past.end, nudged, past, none, rate)) { return true }

  // Rounding can also hold a solution a few floats short of an edge, and an edge can lie between
  // two variables, where nudging both keeps the gap. So each variable is walked on by itself. A
  // healthy solution may run along such an edge, so this only counts once the steps have shrunk to
  // a crawl.
  if not is_crawling { return false }
  for i in 0..slope.size {
    var moved = copy @values, heading = slope[i]
    for _ in 0..max_nudges {
      moved[i] = nudge(moved[i], heading)
      if not moved[i].is_finite() { return true }

      slope_there = @equation.slope_at(past.end, moved, past, none, rate)
      if not are_finite(slope_there) { return true }
      heading = slope_there[i]
    }
  }

  false
}

// Returns the next float in the direction of the slope.
fn nudge(value: F64, slope: F64) -> F64 {
  if slope == 0.0 { value } else { value.nextafter(F64.infinity().copysign(slope)) }
}

fn Stepper.allowed_length(self, past: Past) -> Length {
  claim result <= @max_length

  var wanted = min(@next_length, @max_length)
  for delay in @equation.delays {
    then = past.end - delay
    if past.end_of_next(max_pieces_read, then) is some(end) and end - then < wanted {
      wanted = end - then
    }
  }

  // A step no longer than every delay reads only what's already known, and so is cheaper.
  var length = wanted
  for delay in @equation.delays {
    if 0 < delay < length and wanted <= usual_rounds * delay { length = delay }
  }

  length
}

// Shortens a step to land on the stop, or to split what's left evenly and not leave a sliver.
fn fit(wanted: Length, left: Length) -> Length {
  claim result <= min(wanted, left)

  if left <= wanted { left } else if left < 2 * wanted { left / 2 } else { wanted }
}

// Tries a step, and checks its curves' slopes wherever its stages could have missed something.
fn Stepper.try_checked<E>(
  edit self,
  end: Tick,
  slope: [F64],
  past: Past,
  rate: fn(F64, [F64], [List<F64>]) -> List<F64> fails E,
) -> Trial? fails Problem | E {
  proved require past.serves(@equation.delays)

  claim @equation.delays == old @equation.delays
  claim if succeeds and result is some(trial) { trial.curves.size == @values.size }

  var trial = try @try_until(end, slope, past, rate)
  if trial.error > 1.0 {
    trial.error = @rises.error_of(trial, past.end, end, @tolerance)
  }

  if trial.error > 1.0 { return trial }

  length = @equation.grid.length_of(end - past.end)
  var spots = blind_spots(past, @equation.delays, end, @tolerance)
  if length >= major_share * (@equation.grid.time_of(end) - @equation.grid.from) {
    for node in extra_checkpoints { spots.push(place_of(node, past.end, end).0) }
  }

  for tick in spots {
    step = Piece { start: past.end, end, curves: trial.curves }
    share = step.share_at(tick, spot_offset)
    values = step.curves.map(curve => curve.at(share))
    for i, true_slope in @equation.slope_at(tick, values, past, step, rate, spot_offset) {
      mismatch = trial.curves[i].slope_at(share) - length * true_slope
      if not mismatch.is_finite() { return none }
      error = @tolerance.weigh(error_per_mismatch * mismatch, trial.curves[i].magnitude())
      if error > max(1.0, usual_excess * trial.error) and not @rises.excuses(i, past.end, end) {
        return Trial { ..trial, error }
      }
    }
  }

  trial
}

fn Stepper.try_until<E>(
  edit self,
  end: Tick,
  slope: [F64],
  past: Past,
  rate: fn(F64, [F64], [List<F64>]) -> List<F64> fails E,
) -> Trial? fails Problem | E {
  proved require past.serves(@equation.delays)

  claim @equation.delays == old @equation.delays
  claim if succeeds and result is some(trial) { trial.curves.size == @values.size }

  if not @equation.looks_inside(end - past.end) { return @try_once(end, slope, past, none, rate) }

  length = @equation.grid.length_of(end - past.end)
  var curves =
    List.filled_by(slope.size, i => Quartic { first: @values[i], rise: length * slope[i] })
  var rounds = 0
  loop {
    guess = Piece { start: past.end, end, curves }
    trial = try @try_once(end, slope, past, guess, rate)
    var change = 0.0
    for i, curve in trial.curves {
      change = max(change, @tolerance.weigh(curve.distance_to(guess.curves[i]), curve.magnitude()))
    }

    rounds += 1
    if change <= settled_change { return trial }
    if rounds == max_rounds {
      return Trial { ..trial, error: max(trial.error, change / settled_change) }
    }

    curves = trial.curves
  }
}

fn Stepper.try_once<E>(
  edit self,
  end: Tick,
  slope: [F64],
  past: Past,
  guess: Piece?,
  rate: fn(F64, [F64], [List<F64>]) -> List<F64> fails E,
) -> Trial? fails Problem | E {
  proved require past.serves(@equation.delays)
  proved require guess is not none or not @equation.looks_inside(end - past.end)

  claim @equation.delays == old @equation.delays
  claim if succeeds and result is some(trial) { trial.curves.size == @values.size }

  length = @equation.grid.length_of(end - past.end)
  try_step(@values, slope, length, @tolerance, (node, values) => {
    (tick, offset) = place_of(node, past.end, end)
    @equation.slope_at(tick, values, past, guess, rate, offset)
  })
}

// Returns a stage's tick, and its offset from that. The tick is rounded up, so that no later stage
// is mistaken for the step's start.
fn place_of(node: Node, start: Tick, end: Tick) -> (Tick, F64) {
  require start < end

  claim start < result.0 <= end

  // The length is divided first, since its product with `rest` could overflow.
  (length, rest) = (end - start, node.denominator - node.numerator)
  parts = length / node.denominator
  left = Int(length - parts * node.denominator) * rest
  ticks = parts * rest + left / node.denominator
  (end - ticks, -F64(left % node.denominator) / F64(node.denominator))
}

// Chooses the next length from the error of a step that was just tried.
fn Stepper.adapt(edit self, tried: Length, error: F64) {
  growth = (safety * error.pow(-0.2)).clamp(min_growth, max_growth)
  proposed = length_near(F64(tried) * growth)

  // A step that a stop cut very short is no reason to shorten the next.
  @next_length = if growth == max_growth { max(proposed, @next_length) } else { proposed }
}

pub fn length_near(ticks: F64) -> Length { Length(i128(ticks.clamp(1.0, F64(max_tick)))) }

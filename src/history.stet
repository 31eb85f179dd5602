// The history before the start, as the caller describes it.

import ./exact { minus_keeps_order, order_chains }
import ./fit { fit_stroke }
import ./fraction { Fraction, is_less }
import ./grid { Grid }
import ./past { Past }
import ./piece { Piece, Quartic }
import ./problem { Problem, Sizes, Span }
import ./stretch { Stretch }
import ./tolerance { Tolerance }

// A history is drawn forward in time, like a path. Solving starts where it ends.
pub type History {
  pub readonly start: Fraction,
  pub readonly end: Fraction,
  // The values at the end, after any jump there.
  pub readonly values: List<F64>,
  stretches: List<Stretch>,
  // Each time at which the drawing paused, the last of which is the end.
  kinks: List<Fraction>,
}
  claim @kinks.first() == @start and @kinks.last() == @end
  claim every kink in @kinks { kink.exact().is_at_most(@end.exact()) }

// The times at which a stroke begins or ends.
internal spec fn History.joints(self) -> [Fraction] { @kinks }

// This is well inside the solver's default, so that the fit adds nothing that a caller would see.
const fit_tolerance = Tolerance { relative: 1e-10, absolute: 1e-12 }

// Begins a history that's a single point so far.
pub fn History.new(time: Fraction, values: [F64]) -> History fails Problem {
  claim if succeeds { result.joints() == [time] }

  check_finite(values, time.to_float())
  History { start: time, end: time, values, stretches: [], kinks: [time] }
}

pub fn History.constant(from: Fraction, to: Fraction, values: [F64]) -> History fails Problem {
  claim if succeeds {
    result.joints() == if to == from { [from] } else { [from, to] }
  }

  var history = History(from, values)
  if to != from { history.hold_until(to) }
  history
}

// Returns a history that follows a smooth function, as `curve_to` does.
pub fn History.curve<E>(
  from: Fraction,
  to: Fraction,
  values_at: fn(F64) -> List<F64> fails E,
  tolerance: Tolerance = fit_tolerance,
) -> History fails Problem | E {
  claim if succeeds {
    result.joints() == if to == from { [from] } else { [from, to] }
  }

  var history = History(from, values_at(from.to_float()))
  if to != from { history.curve_to(to, values_at, tolerance) }
  history
}

pub fn History.hold_until(edit self, time: Fraction) fails Problem {
  claim @joints() == if succeeds { old @joints() + [time] } else { old @joints() }

  @line_to(time, @values)
}

pub fn History.line_to(edit self, time: Fraction, values: [F64]) fails Problem {
  claim @joints() == if succeeds { old @joints() + [time] } else { old @joints() }

  span = @span_to(time)
  check_values(values, @values.size, time.to_float())
  curves =
    List.filled_by(values.size, i => Quartic { first: @values[i], rise: values[i] - @values[i] })
  @stretches.push(Stretch { span, curves, line_ends: values })
  @pause_at(time, values)
}

// Follows a function until this time, jumping to it first if it starts elsewhere. It should be
// smooth, ends included. Give each side of a corner or a jump its own call, so that it's tracked.
// A bump that's narrower than a thousandth of the stroke can be missed.
pub fn History.curve_to<E>(
  edit self,
  time: Fraction,
  values_at: fn(F64) -> List<F64> fails E,
  tolerance: Tolerance = fit_tolerance,
) fails Problem | E {
  claim @joints() == if succeeds { old @joints() + [time] } else { old @joints() }

  tolerance.verify()
  variables = @values.size
  stretches =
    fit_stroke(@span_to(time), variables, tolerance, at => checked_values(at, variables, values_at))
  values = checked_values(time.to_float(), variables, values_at)
  @stretches.append(stretches)
  @pause_at(time, values)
}

// Changes the values at once. A jump at the very end sets the initial values.
pub fn History.jump_to(edit self, values: [F64]) fails Problem {
  claim @joints() == old @joints()

  check_values(values, @values.size, @end.to_float())
  @values = values
}

fn History.span_to(self, time: Fraction) -> Span fails Problem {
  span = Span { from: @end, to: time }
  if not @end.is_less_than(time) { fail :not_forward(span) }
  span
}

fn History.pause_at(edit self, time: Fraction, values: [F64]) {
  proved require is_less(@end, time)

  prove every kink in @kinks { kink.exact().is_at_most(time.exact()) } by {
    order_chains(kink.exact(), @end.exact(), time.exact())
  }

  @end = time
  @values = values
  @kinks.push(time)
}

fn checked_values<E>(
  time: F64,
  expected: Size,
  values_at: fn(F64) -> List<F64> fails E,
) -> List<F64> fails Problem | E {
  values = values_at(time)
  check_values(values, expected, time)
  values
}

fn check_values(values: [F64], expected: Size, time: F64) fails Problem {
  if values.size != expected { fail :wrong_size(Sizes { expected, found: values.size }) }
  check_finite(values, time)
}

fn check_finite(values: [F64], time: F64) fails Problem {
  if not values.all(value => value.is_finite()) { fail :not_finite(time) }
}

// Returns the span that a delay would reach and that this history doesn't cover, if there is one.
pub fn History.missing_span(self, delays: [Fraction]) -> Span? {
  claim (result is not none) == delays.any(delay => is_less(@end.minus(@start), delay))
  claim if result is some(span) {
    span.to == @start and any longest in delays {
      span.from == @end.minus(longest) and every delay in delays { not is_less(longest, delay) }
    }
  }

  longest = try longest_of(delays)
  length = @end.minus(@start)
  prove every delay in delays {
    if is_less(length, delay) { is_less(length, longest) }
  }

  if not length.is_less_than(longest) { return none }
  Span { from: @end.minus(longest), to: @start }
}

// Returns the kinks that the longest delay can reach, oldest first. Older ones never echo, and
// their denominators would only make the grid finer.
internal fn History.kinks_in_reach(self, delays: [Fraction]) -> List<Fraction> {
  claim every kink in result { @joints().has(kink) }
  claim every joint in @joints() {
    every delay in delays {
      if @end.exact().minus(delay.exact()).is_below(joint.exact()) { result.has(joint) }
    }
  }

  horizon = @horizon(delays)
  prove every joint in @kinks {
    every delay in delays {
      if @end.exact().minus(delay.exact()).is_below(joint.exact()) { is_less(horizon, joint) }
    }
  } by {
    order_chains(horizon.exact(), @end.exact().minus(delay.exact()), joint.exact())
  }

  @kinks.filter(kink => horizon.is_less_than(kink))
}

// Returns the part of the history that the longest delay can reach.
internal fn History.past_in_reach(
  self,
  delays: [Fraction],
  grid: Grid,
  tolerance: Tolerance,
) -> Past fails Problem {
  horizon = @horizon(delays)
  var stretches = @stretches.filter(stretch => horizon.is_less_than(stretch.span.to))
  if edit stretches.first() is some(oldest) { oldest.trim_to(horizon) }

  var past = Past(grid.tick_at(stretches.first()?.span.from else @end))
  var slivers = List<Stretch>()
  for stretch in take stretches {
    // A fit can cut finer than a tick, and a piece can't be that short.
    end = grid.tick_at(stretch.span.to)
    if end > past.end {
      past.add(Piece { start: past.end, end, curves: stretch.curves })
    } else {
      slivers.push(stretch)
    }
  }

  check_slivers(slivers, past, tolerance)
  past
}

// Refuses to leave out a stretch if one tick of it would move the past's mean beyond the tolerance.
fn check_slivers(slivers: [Stretch], past: Past, tolerance: Tolerance) fails Problem {
  first = slivers.first() else return
  ticks = F64(past.end - past.start)
  for i in 0..first.curves.size {
    var mean = 0.0
    for piece in past.pieces {
      mean += piece.curves[i].magnitude() * (piece.length() / ticks)
    }

    for sliver in slivers {
      if tolerance.weigh(sliver.curves[i].magnitude() / ticks, mean) > 1.0 {
        fail :rough_history(sliver.span.from.to_float())
      }
    }
  }
}

fn History.horizon(self, delays: [Fraction]) -> Fraction {
  claim every delay in delays { result.exact().is_at_most(@end.exact().minus(delay.exact())) }

  longest = longest_of(delays) else return @end
  horizon = @end.minus(longest)
  prove every delay in delays {
    horizon.exact().is_at_most(@end.exact().minus(delay.exact()))
  } by {
    minus_keeps_order(longest.exact(), delay.exact(), @end.exact())
    order_chains(
      horizon.exact(),
      @end.exact().minus(longest.exact()),
      @end.exact().minus(delay.exact()),
    )
  }

  horizon
}

fn longest_of(delays: [Fraction]) -> Fraction? {
  claim (result is none) == delays.is_empty()
  claim if result is some(longest) {
    delays.has(longest) and every delay in delays { not is_less(longest, delay) }
  }

  var longest = try delays.first()
  for at, delay in delays {
    invariant delays.has(longest) and every seen in delays[..at] { not is_less(longest, seen) }

    if longest.is_less_than(delay) { longest = delay }
  }

  longest
}

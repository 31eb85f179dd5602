// What the solver carries from one moment to the next, and the loop that moves it forward.

import bytes { Bytes }
import json { Json }
import ./chains { known_is_reached, reached_is_listed, stay_tracked }
import ./change { Change }
import ./details { jump_ticks }
import ./echoes { Echoes, Kink }
import ./equation { Equation }
import ./exact { Exact, order_chains, same_compares_alike }
import ./fraction { Fraction, is_less }
import ./grid {
  Delay, Grid, Tick, compares_by_ticks, goes_back_alike, max_tick, resolution, ticks_are_in_order,
}
import ./history { History }
import ./past { Past }
import ./piece { Piece, Quartic }
import ./problem { Problem, Span }
import ./schedule { Schedule }
import ./setup { Setup, no_kink_between_ticks, starts_tracked, ticks_find_same_kinks }
import ./stepper { Length, Stepper, first_length, length_near, time_scale }
import ./tolerance { Tolerance }
import ./trail { Mark, Trail }

part regrid, proofs/state

pub data Options {
  // The error that's allowed in each step.
  tolerance: Tolerance = Tolerance {},
  // How many times a kink is followed through a delay. Each echo is a derivative smoother than the
  // last, and after five a fifth-order method can't tell that it's there.
  depth: Size = 5,
  // Steps grow while nothing happens, and could then miss a brief pulse in the rate function.
  max_step: Fraction? = none,
}

// The time that the caller asked for, and the tick that stands for it.
data Position { grid: Grid, time: Fraction, tick: Tick } where grid.is_tick_of(tick, time)

// All that's needed to carry on from the end of a run, apart from the rate function.
pub type State {
  pub readonly values: List<F64>,
  position: Position,
  echoes: Echoes,
  past: Past,
  tolerance: Tolerance,
  max_step: Fraction? = none,
  max_length: Length,
  next_length: Length,
  schedule: Schedule = Schedule(),
} where tolerance.is_usable() and schedule.next_by(position.time) is none
  claim @past.has_variables(@values.size) and @schedule.has_variables(@values.size)
  claim 0 <= @past.end and @echoes.now == @past.end and @position.tick == @past.end

  // Every delay can reach its history, and one of them still needs the oldest piece.
  claim @past.serves(@echoes.delays)
  claim @past.is_needed_by(@echoes.delays)

pub State is Json { is_saved = true }
pub State is Bytes

pub fn State.time(self) -> Fraction { @position.time }

// Returns the earliest time whose values are still kept.
pub fn State.kept_from(self) -> Fraction {
  claim every setup: Setup {
    if continues(self, setup) {
      every delay in setup.delays {
        result.exact().is_at_most(@time().exact().minus(delay.exact()))
      }
    }
  } by {
    keeps_what_delays_reach(setup, self, result.exact())
  }

  @position.grid.time_of(@past.start)
}

// The state belongs to a `solve` of this setup. It has the same delays and options, and every kink
// of that history that has an echo still to come.
pub spec fn continues(state: State, setup: Setup) -> Bool {
  setup.fits(state.grid(), state.echoes.delays)
    and setup.chains(state.grid(), state.echoes.delays).are_tracked_by(state.echoes)
    and state.echoes.max_depth == setup.options.depth
    and identical(state.tolerance, setup.options.tolerance)
    and is_limit(state.max_length, setup.options.max_step, state.grid())
}

// The trail goes from this state to the next, with the same grid and options all the way.
internal spec fn State.leads_to(self, trail: Trail, next: State) -> Bool {
  trail.leads(@echoes, next.echoes)
    and trail.grid == @grid()
    and next.grid() == @grid()
    and identical(next.tolerance, @tolerance)
    and next.max_length == @max_length
    and every piece in trail.pieces { piece.end - piece.start <= @max_length }
}

spec fn State.grid(self) -> Grid { @position.grid }

// This is the most ticks that `max_step` allows.
spec fn is_limit(ticks: Length, max_step: Fraction?, grid: Grid) -> Bool {
  longest = max_step else return ticks == max_tick
  grid.length(ticks).is_at_most(longest.exact())
    and (ticks == max_tick or grid.counts(ticks, longest.exact()))
}

pub fn initial_state(delays: [Fraction], history: History, options: Options) -> State
    fails Problem {
  claim if history.missing_span(delays) is some(missing) {
    fails Problem.short_history(span) and span == missing
  }

  claim if fails Problem.short_history(_) { history.missing_span(delays) is not none }
  claim if succeeds { continues(result, Setup { delays, history, options }) }
  claim if succeeds {
    result.time() == history.end and identical(result.values, history.values)
  }

  if history.missing_span(delays) is some(span) { fail :short_history(span) }
  if delays.first_where(delay => delay.sign() < 0) is some(delay) { fail :negative_delay(delay) }
  options.tolerance.verify()

  kinks = history.kinks_in_reach(delays)
  grid = Grid(history.end, delays, kinks)
  var delay_ticks = List<Delay>(), kink_ticks = List<Tick>()
  for at, delay in delays {
    invariant delay_ticks.size == at
    invariant every i in 0..at { grid.length(delay_ticks[i]).is_same(delays[i].exact()) }

    delay_ticks.push(grid.ticks_of(delay))
  }

  for at, kink in kinks {
    invariant kink_ticks.size == at

    // Nothing is rounded, since the grid was made for these kinks.
    invariant every i in 0..at { grid.is_at(kink_ticks[i], kinks[i].exact()) }

    kink_ticks.push(grid.tick_at(kink))
  }

  echoes = Echoes(delay_ticks, options.depth, kink_ticks)
  proof starts_tracked(Setup { delays, history, options }, grid, kinks, kink_ticks, echoes)

  var past = history.past_in_reach(delays, grid, options.tolerance)
  past.forget_unreachable(delay_ticks)
  if past.end != 0 or not past.serves(delay_ticks) { panic("the grid keeps every delay exact") }
  if not past.has_variables(history.values.size) { panic("each stroke has every variable") }

  State {
    position: Position { grid, time: history.end, tick: 0 },
    values: history.values,
    echoes,
    past,
    tolerance: options.tolerance,
    max_step: options.max_step,
    max_length: max_length_of(options.max_step, grid),
    next_length: first_length(delay_ticks, grid.in_floats(history.end, history.end)),
  }
}

fn max_length_of(limit: Fraction?, grid: Grid) -> Length fails Problem {
  claim if succeeds { is_limit(result, limit, grid) }

  max_step = limit else return max_tick
  if max_step.sign() <= 0 { fail :bad_max_step(max_step) }

  // No run is long enough to meet a limit that's too large to count.
  ticks = grid.ticks_of(max_step) catch :out_of_range(_) { max_tick }
  Length.of(ticks) else fail :bad_max_step(max_step)
}

// Adds these changes to the schedule, and returns the steps that were taken and the state after
// them.
pub fn run_until<E>(
  take state: State,
  changes: [Change],
  until: Fraction,
  rate: fn(F64, [F64], [List<F64>]) -> List<F64> fails E,
  step_limit: Size,
) -> (Trail, State) fails Problem | E {
  proved require not is_less(until, state.time())

  claim if succeeds { (old state).leads_to(result.0, result.1) }
  claim if succeeds { result.0.pieces.size <= step_limit }
  claim if succeeds { result.1.time() == until }

  spec start = state.echoes
  State {
    position,
    values,
    tolerance,
    max_step,
    max_length,
    next_length,
    echoes: first_echoes,
    past: first_past,
    schedule: first_schedule,
  } = take state

  Position { grid, time, .. } = take position

  end = grid.tick_at(until)
  var echoes = first_echoes, past = first_past, schedule = first_schedule, trail = Trail { grid }
  floats = grid.in_floats(time, until)
  equation = Equation(echoes.delays, floats, values.size)
  var stepper = Stepper { equation, tolerance, max_length, values, next_length }
  schedule.add(changes)
  loop {
    stepper.equation.grid = schedule.between_switches(floats)
    due = schedule.next_by(until)
    stop = if due is some(at) { grid.exact_tick_at(at) } else { end }

    while past.end < stop {
      // The rules about echoes hold after every step, and so they hold at the end.
      invariant trail.leads(start, echoes)

      // So do the caller's limits on the steps.
      invariant trail.pieces.size <= step_limit
      invariant every piece in trail.pieces { piece.end - piece.start <= max_length }

      if trail.pieces.size == step_limit {
        fail Problem.too_many_steps(stepper.equation.grid.time_of(past.end))
      }

      piece = stepper.step(past, echoes.next_stop(stop), rate)
      past.add(piece)
      past.forget_unreachable(echoes.delays)
      trail.add(piece, edit echoes, proof_only(start))
    }

    now = due else break
    before = copy stepper.values
    schedule.make_due(now, edit stepper.values)
    stepper.restart()
    if before != stepper.values { past.add_jump() }
    mark = Mark { tick: stop, time: now.to_float(), before, after: stepper.values }
    trail.add_mark(mark, edit echoes)
  }

  if until != time {
    // After a change, the last step says nothing about how large the values are.
    last_step = if trail.marks.last()?.tick == end { none } else { trail.pieces.last() }
    stepper.check_remainder(grid.offset_at(until), past, last_step, rate)
  }

  schedule.forget_old_switch(floats.to)
  next = State {
    position: Position { grid, time: until, tick: past.end },
    values: stepper.values,
    echoes,
    past,
    tolerance,
    max_step,
    max_length,
    next_length: stepper.next_length,
    schedule,
  }

  (trail, next)
}

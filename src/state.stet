// What the solver carries from one moment to the next, and the loop that moves it forward.

import bytes { Bytes }
import json { Json }
import ./chains { Leg, has_source, is_live, stays_tracked, tracks }
import ./change { Change, are_ahead, are_sound, falls_no_earlier, is_scheduled }
import ./echoes { Echoes, Kink, default_depth }
import ./equation { Equation }
import ./exact { Exact, minus_keeps_order, order_chains, same_compares_alike }
import ./fraction { Fraction, is_less }
import ./grid {
  Delay, Grid, Tick, carries_alike, compare_alike, compares_with_end, goes_back_alike, max_tick,
  resolution, starts_at_origin, ticks_are_in_order,
}
import ./history { History }
import ./lengths { Length, first_length, length_near, time_scale }
import ./past { Past }
import ./piece { Piece, Quartic }
import ./problem { Problem, Span }
import ./progress { Progress }
import ./roots { Replay, Roots, recent_are_roots, replay_keeps_track }
import ./schedule { Schedule }
import ./setup {
  Setup, adding_keeps_kinks, adding_leaves_past, delays_compare_alike, has_kink_alike,
  options_leave_kinks, young_kink_is_shallow,
}
import ./stepper { Stepper }
import ./tolerance { Tolerance }
import ./trail { Mark, Trail, is_marked }
import ./zeros { Zeros }

part old_states, options, regrid, proofs/options, proofs/state

// The time that the caller asked for, the tick that stands for it, and the changes that come after
// it.
data Position { grid: Grid, time: Fraction, tick: Tick, schedule: Schedule = Schedule() }
  where grid.is_tick_of(tick, time) and schedule.next_by(time) is none

// All that's needed to carry on from the end of a run, apart from the rate function.
pub type State {
  pub readonly values: List<F64>,
  position: Position,
  echoes: Echoes,
  roots: Roots = Roots {},
  past: Past,
  tolerance: Tolerance,
  max_step: Fraction? = none,
  max_length: Length,
  next_length: Length,
} where tolerance.is_usable()
  claim @past.has_variables(@values.size) and @position.schedule.has_variables(@values.size)
  claim 0 <= @past.end and @echoes.now == @past.end and @position.tick == @past.end

  // Every delay can reach its history, and one of them still needs the oldest piece.
  claim @past.serves(@echoes.delays)
  claim @past.is_needed_by(@echoes.delays)

pub State is Json { is_saved = true }
pub State is Bytes

pub fn State.time(self) -> Fraction { @position.time }

fn State.delays(self) -> List<Fraction> {
  @echoes.delays.map(delay => @position.grid.length_of(delay))
}

// Returns the earliest time whose values are still kept.
pub fn State.kept_from(self) -> Fraction {
  claim every setup: Setup {
    if continues(self, setup) {
      every delay in setup.delays {
        result.exact().is_at_most(@time().exact().minus(delay.exact()))
      }
    }
  } by {
    keeps_what_delays_reach(setup, self, result.exact())
  }

  @position.grid.time_of(@past.start)
}

// The state belongs to a `solve` of this setup. It has the same delays and options, every kink that
// has an echo still to come, the roots that it hasn't said are forgotten, and just the changes that
// come after its time.
pub spec fn continues(state: State, setup: Setup) -> Bool {
  now = state.time().exact()
  setup.history.end.exact().is_at_most(now)
    and state.grid().start() == setup.history.end
    and tracks(state.echoes, state.grid(), now, setup)
    and state.roots.account_for(setup, now)
    and identical(state.tolerance, setup.options.tolerance)
    and state.max_step == setup.options.max_step
    and is_limit(state.max_length, state.max_step, state.grid())
    and every time: Exact {
      state.position.schedule.has_time(time) == (setup.has_change(time) and now.is_below(time))
    }
}

// The trail goes from this state to the next, with the same grid and options all the way. Of the
// state's changes and these, it marks those up to its end, and leaves the rest to come.
internal spec fn State.leads_to(self, changes: [Change], trail: Trail, next: State) -> Bool {
  (from, to) = (@time().exact(), next.time().exact())
  trail.leads(@echoes, next.echoes)
    and from.is_at_most(to)
    and trail.grid == @grid()
    and next.grid() == @grid()
    and next.roots.come_from(@roots, trail.marks, trail.grid)
    and identical(next.tolerance, @tolerance)
    and next.max_step == @max_step
    and next.max_length == @max_length
    and (every piece in trail.pieces { piece.end - piece.start <= @max_length })
    and are_ahead(changes, from)
    and every time: Exact {
      is_due = @position.schedule.has_time(time) or is_scheduled(changes, time)
      is_marked(trail.marks, trail.grid, time) == (is_due and time.is_at_most(to))
        and next.position.schedule.has_time(time) == (is_due and to.is_below(time))
    }
}

spec fn State.grid(self) -> Grid { @position.grid }

// This is the most ticks that `max_step` allows.
spec fn is_limit(ticks: Length, max_step: Fraction?, grid: Grid) -> Bool {
  longest = max_step else return ticks == max_tick
  grid.length(ticks).is_at_most(longest.exact())
    and (ticks == max_tick or grid.counts(ticks, longest.exact()))
}

pub fn initial_state(delays: [Fraction], history: History, options: Options) -> State
    fails Problem {
  claim if history.missing_span(delays) is some(missing) {
    fails Problem.short_history(span) and span == missing
  }

  claim if fails Problem.short_history(_) { history.missing_span(delays) is not none }
  claim if succeeds { continues(result, Setup { delays, history, options }) }
  claim if succeeds {
    result.time() == history.end and identical(result.values, history.values)
  }

  if history.missing_span(delays) is some(span) { fail :short_history(span) }
  if delays.first_where(delay => delay.sign() < 0) is some(delay) { fail :negative_delay(delay) }
  options.tolerance.verify()

  kinks = history.kinks_in_reach(delays)
  grid = Grid(history.end, delays, kinks)
  var delay_ticks = List<Delay>(), kink_ticks = List<Tick>()
  for at, delay in delays {
    invariant delay_ticks.size == at
    invariant every i in 0..at { grid.length(delay_ticks[i]).is_same(delays[i].exact()) }

    delay_ticks.push(grid.ticks_of(delay))
  }

  for at, kink in kinks {
    // Nothing is rounded, since the grid was made for these kinks.
    invariant every i in 0..at { grid.is_at(kink_ticks[i], kinks[i].exact()) }

    kink_ticks.push(grid.tick_at(kink))
  }

  echoes = Echoes(delay_ticks, options.depth, kink_ticks)
  proof starts_tracked(Setup { delays, history, options }, grid, kinks, kink_ticks, echoes)

  spec joints = kinks
  roots = Roots { times: Deque.of(kinks) }
  proof starts_accounted(Setup { delays, history, options }, joints, roots)

  var past = history.past_in_reach(delays, grid, options.tolerance)
  past.forget_unreachable(delay_ticks)
  if past.end != 0 or not past.serves(delay_ticks) { panic("the grid keeps every delay exact") }
  if not past.has_variables(history.values.size) { panic("each stroke has every variable") }

  State {
    position: Position { grid, time: history.end, tick: 0 },
    values: history.values,
    echoes,
    roots,
    past,
    tolerance: options.tolerance,
    max_step: options.max_step,
    max_length: max_length_of(options.max_step, grid),
    next_length: first_length(delay_ticks, grid.in_floats(history.end, history.end)),
  }
}

// Adds these changes to the schedule, and returns the steps that were taken and the state after
// them.
pub fn run_until<E>(
  take state: State,
  changes: [Change],
  until: Fraction,
  rate: fn(F64, [F64], [List<F64>]) -> List<F64> fails E,
  step_limit: Size,
) -> (Trail, State) fails Problem | E {
  proved require not is_less(until, state.time())
  proved require are_sound(changes, state.time(), state.values.size)

  claim if succeeds { (old state).leads_to(changes, result.0, result.1) }
  claim if succeeds { result.0.pieces.size <= step_limit }
  claim if succeeds { result.1.time() == until }

  spec start = state.echoes
  State {
    position,
    values,
    echoes,
    roots: known,
    past,
    tolerance,
    max_step,
    max_length,
    next_length,
  } = take state

  Position { grid, time, schedule: pending, .. } = take position

  end = grid.tick_at(until)
  floats = grid.in_floats(time, until)
  var schedule = pending
  schedule.add(changes)
  spec all = schedule
  proof sound_changes_are_ahead(changes, time, values.size)
  proof starts_split(all, grid, past.end, time.exact(), end, until.exact())

  equation = Equation(echoes.delays, floats, values.size)
  zeros = Zeros(tolerance.absolute)
  stepper = Stepper { equation, tolerance, max_length, values, next_length, zeros }
  var run = Progress { stepper, past, echoes, trail: Trail { grid } }
  spec first = run
  loop {
    // Each change has been made or is still to come.
    invariant run.past.end <= end and is_split(all, run.trail.marks, schedule, grid, run.past.end)
    invariant run.is_sound(start, step_limit) and run.has_settings_of(first)
    invariant schedule.has_variables(run.stepper.values.size)

    run.stepper.equation.grid = schedule.between_switches(floats)
    due = schedule.next_by(until) else break
    stop = grid.exact_tick_at(due)
    spec (marks, waiting, last_stop) = (run.trail.marks, schedule, run.past.end)
    proof is_next(all, marks, waiting, grid, last_stop, stop, due.exact())
    proof compares_with_end(grid, end, until.exact(), stop, due.exact())

    run.step_until(stop, rate, step_limit, proof_only(start))
    var changed = copy run.stepper.values
    schedule.make_due(due, edit changed)
    run.change_to(changed, due.to_float(), proof_only(step_limit), proof_only(start))
    proof stays_split(
      all,
      marks,
      waiting,
      grid,
      last_stop,
      run.trail.marks[marks.size],
      due.exact(),
      schedule,
    )
  }

  proof ends_split(all, run.trail.marks, schedule, grid, run.past.end, end, until.exact())
  run.step_until(end, rate, step_limit, proof_only(start))
  run.stepper.check_rises()
  if until != time {
    // After a change, the last step says nothing about how large the values are.
    last_step = if run.trail.marks.last()?.tick == end { none } else { run.trail.pieces.last() }
    run.stepper.check_remainder(grid.offset_at(until), run.past, last_step, rate)
  }

  schedule.forget_old_switch(floats.to)
  var roots = known
  roots.record(run.trail, run.echoes, until)
  next = State {
    position: Position { grid, time: until, tick: end, schedule },
    values: run.stepper.values,
    echoes: run.echoes,
    roots,
    past: run.past,
    tolerance,
    max_step,
    max_length,
    next_length: run.stepper.next_length,
  }

  (run.trail, next)
}

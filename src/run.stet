// What the caller gets from a run, and the rules that it's proved to keep.

import ./chains { echo_is_listed, known_is_kink }
import ./change { Change, are_ahead, are_sound, is_scheduled }
import ./exact { Exact, same_compares_alike }
import ./fraction { Fraction, is_less }
import ./grid { compare_alike, compares_with_end }
import ./problem { Problem, Span }
import ./setup as setups { Setup }
import ./solution as solutions { Solution, lands_on_kink, solution_of }
import ./state as states { State, continues, run_until }
import ./trail as trails { Trail }

part proofs/run

// `depth` is the fewest delays that lead here from a change or a kink in the history.
pub data Echo { time: Fraction, depth: Size }

pub data Run {
  solution: Solution,
  // The echoes after the run's start and up to its end, in order, with each time listed once.
  echoes: List<Echo>,
  state: State,
}

// What each run promises, given the delays, history and options that were passed to `solve`, and
// all the changes so far. Only its two ends say which echoes and changes it has after its start, so
// it makes no difference where earlier runs stopped.
pub spec fn keeps_rules(run: Run, setup: Setup) -> Bool {
  (from, to) = (run.solution.start.exact(), run.solution.end.exact())
  continues(run.state, setup)
    and run.solution.has_steps_allowed_by(setup)
    and lists_echoes(run, setup)
    and every time: Exact {
      if from.is_below(time) {
        run.solution.has_event_at(time) == (setup.has_change(time) and time.is_at_most(to))
          and if run.solution.has_event_at(time) { run.solution.lands_on(time) }
      }
    }
}

pub spec fn lists_echoes(run: Run, setup: Setup) -> Bool {
  (from, to) = (run.solution.start.exact(), run.solution.end.exact())
  (every i in 1..run.echoes.size { is_less(run.echoes[i - 1].time, run.echoes[i].time) })
    and (every echo in run.echoes {
      setup.has_echo(echo.time.exact(), echo.depth) and echo.time.exact().is_within(from, to)
    })
    and every time: Exact {
      every depth: Size {
        if setup.has_echo(time, depth) and time.is_within(from, to) { run.meets(time, depth) }
      }
    }
}

// The run has an event at its very start just if one of these new changes falls there. None of them
// falls earlier, and nor does an event.
pub spec fn starts_with(run: Run, changes: [Change]) -> Bool {
  from = run.solution.start.exact()
  are_ahead(changes, from) and every time: Exact {
    if time.is_at_most(from) {
      run.solution.has_event_at(time) == is_scheduled(changes, time)
    }
  }
}

// The run steps onto this time, and lists it at this depth or a shallower one.
spec fn Run.meets(self, time: Exact, depth: Size) -> Bool {
  @solution.lands_on(time)
    and any echo in @echoes { echo.time.exact().is_same(time) and echo.depth <= depth }
}

// Carries on from this state, with these changes added to its schedule. Every run is made here.
pub fn run_from<E>(
  take state: State,
  changes: [Change],
  until: Fraction,
  rate: fn(F64, [F64], [List<F64>]) -> List<F64> fails E,
  step_limit: Size,
) -> Run fails Problem | E {
  proved require are_sound(changes, state.time(), state.values.size)

  claim every setup: Setup {
    if succeeds and continues(old state, setup) {
      keeps_rules(result, setup.adding(changes)) and starts_with(result, changes)
    }
  }

  claim if succeeds { result.solution.step_count() <= step_limit }
  claim if succeeds { result.solution.start == old state.time() }
  claim if succeeds {
    result.solution.end == until and result.state.time() == until
  }

  claim if is_less(until, old state.time()) { fails Problem.not_forward(_) }

  span = Span { from: state.time(), to: until }
  if until.is_less_than(span.from) { fail Problem.not_forward(span) }

  state.allow_for_lost_roots()
  state.make_room(changes, until)
  spec first = state
  (trail, next) = run_until(state, changes, until, rate, step_limit)
  run_of(span, trail, next, changes, proof_only(first))
}

// `first` and `next` are the states at the two ends of the trail.
fn run_of(
  span: Span,
  take trail: Trail,
  take next: State,
  changes: [Change],
  first: ProofOnly<State>,
) -> Run fails Problem {
  proved require first.leads_to(changes, trail, next)
    and span.from == first.time()
    and span.to == next.time()

  claim every setup: Setup {
    if succeeds and continues(first, setup) {
      keeps_rules(result, setup.adding(changes)) and starts_with(result, changes)
    }
  }

  claim if succeeds {
    result.solution.start == span.from and result.solution.end == span.to
  }

  claim if succeeds { identical(result.state, old next) }
  claim if succeeds { result.solution.step_count() == old trail.pieces.size }

  spec steps = trail
  echoes = trail.echoes.map(echo => Echo { time: trail.grid.time_of(echo.tick), depth: echo.depth })
  solution = solution_of(span, trail, next.values)
  run = Run { solution, echoes, state: next }
  prove every setup: Setup {
    if continues(first, setup) {
      keeps_rules(run, setup.adding(changes)) and starts_with(run, changes)
    }
  } by {
    run_keeps_rules(setup, first, changes, steps, run)
  }

  run
}

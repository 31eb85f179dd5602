// What the solver carries from one moment to the next, and the loop that moves it forward.

import ./echoes { Echoes }
import ./equation { Equation }
import ./fraction { Fraction }
import ./grid { Grid, max_tick }
import ./history { History }
import ./past { Past }
import ./problem { Problem, Span }
import ./stepper { Length, Stepper, first_length }
import ./tolerance { Tolerance }
import ./trail { Trail }

pub data Options {
  // The error that's allowed in each step.
  tolerance: Tolerance = Tolerance {},
  // How many times a kink is followed through a delay. Each echo is a derivative smoother than the
  // last, and after five a fifth-order method can't tell that it's there.
  depth: Size = 5,
  // Steps grow while nothing happens, and could then miss a brief pulse in the rate function.
  max_step: Fraction? = none,
}

// All that's needed to carry on from `time`, apart from the rate function.
pub type State {
  pub readonly time: Fraction,
  pub readonly values: List<F64>,
  grid: Grid,
  echoes: Echoes,
  past: Past,
  tolerance: Tolerance,
  max_length: Length,
  next_length: Length,
}
  claim 0 <= @past.end and @echoes.now == @past.end

  // Every delay can reach its history, and one of them still needs the oldest piece.
  claim @past.serves(@echoes.delays)
  claim @past.is_needed_by(@echoes.delays)

// Returns the earliest time whose values are still kept.
pub fn State.kept_from(self) -> Fraction { @grid.time_of(@past.start) }

pub fn initial_state(delays: [Fraction], history: History, options: Options) -> State
    fails Problem {
  options.tolerance.verify()
  if delays.first_where(delay => delay.sign() < 0) is some(delay) { fail :negative_delay(delay) }
  if history.missing_span(delays) is some(span) { fail :short_history(span) }

  kinks = history.kinks_in_reach(delays)
  grid = Grid(history.end, delays, kinks)
  delay_ticks = delays.map(delay => grid.ticks_of(delay))
  var past = history.past_in_reach(delays, grid)
  past.forget_unreachable(delay_ticks)
  if past.end != 0 or not past.serves(delay_ticks) { panic("the grid keeps every delay exact") }

  State {
    time: history.end,
    values: history.values,
    echoes: Echoes(delay_ticks, options.depth, kinks.map(kink => grid.tick_at(kink))),
    past,
    tolerance: options.tolerance,
    max_length: max_length_of(options, grid),
    next_length: first_length(delay_ticks, grid.in_floats(history.end, history.end)),
    grid,
  }
}

fn max_length_of(options: Options, grid: Grid) -> Length fails Problem {
  max_step = options.max_step else return max_tick
  if max_step.sign() <= 0 { fail :bad_max_step(max_step) }
  Length.of(grid.ticks_of(max_step)) else fail :bad_max_step(max_step)
}

pub fn run_until<E>(
  edit state: State,
  until: Fraction,
  rate: fn(F64, [F64], [List<F64>]) -> List<F64> fails E,
) -> Trail fails Problem | E {
  claim if succeeds { result.leads(old state.echoes, state.echoes) }

  if until.is_less_than(state.time) {
    fail Problem.not_forward(Span { from: state.time, to: until })
  }

  end = state.grid.tick_at(until)
  var stepper = Stepper {
    equation: Equation(
      state.echoes.delays,
      state.grid.in_floats(state.time, until),
      state.values.size,
    ),
    tolerance: state.tolerance,
    max_length: state.max_length,
    values: state.values,
    next_length: state.next_length,
  }

  spec start = state.echoes
  var trail = Trail { grid: state.grid }
  while state.past.end < end {
    invariant 0 <= state.past.end and state.echoes.now == state.past.end
    invariant state.past.serves(start.delays) and state.past.is_needed_by(start.delays)
    invariant stepper.equation.delays == start.delays
    invariant trail.leads(start, state.echoes)

    piece = stepper.step(state.past, state.echoes.next_stop(end), rate)
    state.past.add(piece)
    state.past.forget_unreachable(state.echoes.delays)
    trail.add(piece, edit state.echoes, proof_only(start))
  }

  state.time = until
  state.values = stepper.values
  state.next_length = stepper.next_length
  trail
}

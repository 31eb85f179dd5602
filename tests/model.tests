// Compares the package with a plain version, on random linear systems. Their delays and their
// histories' kinks are whole numbers of cells, so within a cell the solution is a power series.
// So are the times and periods of their changes.

import dde { Change, Echo, Fraction, History, Options, Run, State, Tolerance, TooDeep }
import ./helpers { reloaded }

type Small = i8 where -4 <= it <= 4
pub type Cells = u8 where it <= 7
type Terms = List<Term> where 1 <= it.size <= 3
type Strokes = List<Stroke> where it.size <= 3
pub type Legs = List<u8> where it.size <= 4

const max_variables = 4

type Variables = u8 where 1 <= it <= max_variables

// A number for each variable. A smaller system uses the first few.
type Row = [Small; max_variables]

// Adds gains[v] / 4 * y[v + shift](t - delay) to the rate of each variable v. The shift wraps
// round.
data Term { delay: Cells, gains: Row, shift: Cells = 0 }

// A jump to `from`, and then a line to `to` that's one cell longer than `extra`.
data Stroke { from: Row, extra: Cells, to: Row }

pub data Case { variables: Variables, start: Small, terms: Terms, strokes: Strokes, initial: Row }

type Verb = add | multiply | set | switch

// A change that's given to the run with this number, for `wait` cells after the first that it could
// have. A repeat's period is one cell longer than `gap`.
data Push {
  run: Cells,
  wait: Cells,
  verb: Verb,
  variable: u8,
  number: Small,
  gap: Cells?,
  times: Cells?,
}

type Pushes = List<Push> where it.size <= 8

// The options that are given for one run. A `step` of 0 removes the limit.
data Tuning { depth: Cells?, step: Cells?, digits: Cells? }

type Tunings = List<Tuning> where it.size <= 5

// One time at which a push is made.
data Made { cell: Int, push: Push }

// Each variable's power series, in the share of one cell that has gone by.
type Cell = List<List<F64>>

const cells_per_unit = 6
const cells_solved = 30
const series_size = 16

// The history begins by holding 1 for long enough to serve any delay.
const lead_in = 7

pub fn Case.time(self, cell: Int) -> Fraction {
  Fraction(@start, 7).plus(Fraction(cell, cells_per_unit))
}

// The cells at which the history has a kink, up to the start, which is cell 0.
fn Case.kinks(self) -> List<Int> {
  var kinks: List<Int> = [0]
  for stroke in reverse @strokes { kinks.insert(0, kinks[0] - stroke.extra - 1) }
  kinks
}

fn Case.values(self, row: Row) -> List<F64> { row[..@variables].map(value => F64(value)) }

fn Case.history(self) -> History {
  kinks = @kinks()
  ones = List.filled(@variables, 1.0)
  var history = History.constant(@time(kinks[0] - lead_in), @time(kinks[0]), ones)
  for i, stroke in @strokes {
    history.jump_to(@values(stroke.from))
    history.line_to(@time(kinks[i + 1]), @values(stroke.to))
  }

  history.jump_to(@values(@initial))
  history
}

pub fn Case.rate(self, delayed: [List<F64>]) -> List<F64> {
  List.filled_by(@variables, v => {
    var sum = 0.0
    for i, term in @terms {
      sum += F64(term.gains[v]) / 4.0 * delayed[i][(v + term.shift) % @variables]
    }

    sum
  })
}

fn Case.solve(self, until: Fraction, options: Options) -> Run {
  delays = @terms.map(term => Fraction(term.delay, cells_per_unit))
  dde.solve(delays, @history(), until, (_, _, delayed) => @rate(delayed), options)
}

fn line(first: F64, rise: F64) -> List<F64> { [first, rise] + List.filled(series_size - 2, 0.0) }

fn Case.holding(self, value: F64) -> List<Cell> {
  List.filled(lead_in, List.filled(@variables, line(value, 0.0)))
}

// Returns the solved cells.
fn Case.series(self, plan: [Made]) -> List<Cell> {
  var cells = @holding(1.0)
  for stroke in @strokes {
    for i in 0..=Int(stroke.extra) {
      cells.push(List.filled_by(@variables, v => {
        rise = F64(stroke.to[v] - stroke.from[v]) / F64(stroke.extra + 1)
        line(F64(stroke.from[v]) + F64(i) * rise, rise)
      }))
    }
  }

  @series_after(cells, @values(@initial), plan)
}

fn Case.series_after(self, take cells: List<Cell>, initial: [F64], plan: [Made]) -> List<Cell> {
  first = cells.size
  var values = copy initial
  for cell in first..first + cells_solved {
    make(plan, cell - first, edit values)
    cells.push(values.map(value => List.filled(1, value)))
    for power in 1..series_size {
      delayed = @terms.map(term => cells[cell - term.delay].map(series => series[power - 1]))
      for v, slope in @rate(delayed) { cells[cell][v].push(slope / F64(power * cells_per_unit)) }
    }

    values = cells[cell].map(series => series.sum())
  }

  cells.split_off(first)
}

fn make(plan: [Made], cell: Int, edit values: [F64]) {
  for made in plan.filter(made => made.cell == cell) {
    (v, number) = (made.push.variable % values.size, F64(made.push.number) / 4.0)
    match made.push.verb {
      :add => values[v] += number
      :multiply => values[v] *= number
      :set => values[v] = number
      :switch => {}
    }
  }
}

// The fewest delays that lead from a kink to this cell, if `limit` are enough.
fn Case.depth_at(self, cell: Int, limit: Int, plan: [Made]) -> Int? {
  if cell <= 0 {
    return if @kinks().has(cell) { 0 } else { none }
  }

  if limit == 0 { return none }
  depths = @terms.filter(term => term.delay > 0).filter_map(term => {
    cause = cell - term.delay
    if plan.any(made => made.cell == cause) { some(0) } else { @depth_at(cause, limit - 1, plan) }
  })

  depths.min().map(depth => depth + 1)
}

fn Case.echoes(self, limit: Int, plan: [Made] = []) -> List<Echo> {
  List
    .filled_by(cells_solved, i => i + 1)
    .filter_map(cell => @depth_at(cell, limit, plan)
      .map(depth => Echo { time: @time(cell), depth }))
}

// The worst error at a few points in each cell, as a share of the solution's size so far. An
// unstable equation magnifies an error even where its solution happens to stay small, so the size
// is at least what a nudge of 1 to a variable at the start has grown to.
fn Case.worst_error(self, runs: [Run], plan: [Made] = []) -> F64 {
  nudges = List.filled_by(@variables, nudged => {
    @series_after(@holding(0.0), List.filled_by(@variables, v => F64(Int(v == nudged))), [])
  })

  var worst = 0.0, size = 1.0
  for at, cell in @series(plan) {
    for series in nudges.flat_map(nudge => nudge[at]) { size = max(size, series[0].abs()) }
    for share in [0.0, 0.3, 0.75] {
      exact = cell.map(series => value_of(series, share))
      for value in exact { size = max(size, value.abs()) }

      time = @time(at).to_float() + share / F64(cells_per_unit)
      found = runs.filter_map(run => run.solution.at(time)).last() else panic("a run covers it")
      expect found.size == exact.size
      for v, value in exact { worst = max(worst, (found[v] - value).abs() / size) }
    }
  }

  worst
}

fn value_of(series: [F64], share: F64) -> F64 {
  var value = 0.0
  for coefficient in reverse series { value = value * share + coefficient }
  value
}

// Stops after each leg, which is some elevenths of a cell, and then goes on to the end.
pub fn Case.solve_in_legs(self, legs: [u8], options: Options) -> List<Run> {
  var runs: List<Run> = [@solve(@time(0), options)], gone = 0
  for leg in legs.map(leg => Int(leg)) + [cells_solved * 11] {
    gone = min(gone + leg, cells_solved * 11)
    until = @time(0).plus(Fraction(gone, cells_per_unit * 11))
    runs.push(dde.resume(runs[runs.size - 1].state, until, (_, _, delayed) => @rate(delayed)))
  }

  runs
}

// Solves in legs too, saving the state after each. The plan has each time at which a change should
// be made, with those that were given earlier first.
fn Case.solve_pushed(
  self,
  legs: [u8],
  pushes: [Push],
  options: Options,
) -> (List<Run>, List<Made>) {
  @solve_tuned(legs, pushes, options, (_, state) => state)
}

// `tune` is given each leg's number, and may give its state new options.
fn Case.solve_tuned(
  self,
  legs: [u8],
  pushes: [Push],
  options: Options,
  tune: fn(Int, State) -> State,
) -> (List<Run>, List<Made>) {
  var runs: List<Run> = [@solve(@time(0), options)], plan = List<Made>(), gone = 0
  for number, leg in legs.map(leg => Int(leg) / 2) + [cells_solved * 11] {
    // This one is never reached, but its denominator calls for a new grid.
    var changes: List<Change> = [Change.switch(@time(99).plus(Fraction(1, leg + 1)))]
    for push in pushes.filter(push => push.run % (legs.size + 1) == number) {
      first = gone.ceil_div(11) + push.wait
      changes.push(@change(push, first))
      for cell in first..=cells_solved {
        if push.is_due(cell - first) { plan.push(Made { cell, push }) }
      }
    }

    gone = min(gone + leg, cells_solved * 11)
    until = @time(0).plus(Fraction(gone, cells_per_unit * 11))
    state = reloaded(tune(number, reloaded(runs[runs.size - 1].state)))
    runs.push(dde.resume_with(state, changes, until, (_, _, delayed) => @rate(delayed)))
  }

  (runs, plan)
}

fn Push.is_due(self, cells_since_first: Int) -> Bool {
  period = Int(@gap else return cells_since_first == 0) + 1
  is_over = @times is some(times) and cells_since_first / period >= times
  cells_since_first % period == 0 and not is_over
}

fn Case.change(self, push: Push, first: Int) -> Change {
  (time, v, number) = (@time(first), push.variable % @variables, F64(push.number) / 4.0)
  once = match push.verb {
    :add => Change.add(time, v, number)
    :multiply => Change.multiply(time, v, number)
    :set => Change.set(time, v, number)
    :switch => Change.switch(time)
  }

  gap = push.gap else return once
  once.repeated(Fraction(gap + 1, cells_per_unit), push.times.map(times => Size(times)))
}

test "the solution is close to the exact one, wherever it's stopped" (case: Case, legs: Legs) {
  for limit in [1e-4, 1e-7, 1e-10] {
    options = Options { tolerance: Tolerance { relative: limit, absolute: limit } }
    expect case.worst_error(case.solve_in_legs(legs, options)) < 10.0 * limit
  }
}

test "every echo is listed once and stepped onto" (case: Case, legs: Legs, depth: Cells) {
  runs = case.solve_in_legs(legs, Options { depth })
  echoes = case.echoes(depth)
  expect runs.flat_map(run => run.echoes) == echoes

  for run in runs {
    times = run.solution.step_times()
    for i in 1..times.size {
      (from, to) = (times[i - 1], times[i])
      expect from.is_less_than(to)
      expect not echoes.any(echo => from.is_less_than(echo.time) and echo.time.is_less_than(to))
    }
  }
}

test "the state goes back to the step that the longest delay is in" (case: Case) {
  run = case.solve(case.time(cells_solved), Options {})
  horizon = case.time(cells_solved - Int(case.terms.map(term => term.delay).max() else 0))
  expect run.state.kept_from()
    == run.solution.step_times().last_where(time => not horizon.is_less_than(time))
}

// In the first the rate depends only on the past, and in the second the estimate's terms cancel.
test "the curve is accurate where the estimate for a step's end is too hopeful" {
  cases: List<Terms> = [
    [Term { delay: 1, gains: [3; max_variables] }],
    [Term { delay: 0, gains: [2; max_variables] }, Term { delay: 4, gains: [-4; max_variables] }],
  ]
  case = Case {
    variables: 1,
    start: 0,
    terms: cases[each(0, 1)],
    strokes: [],
    initial: [0; max_variables],
  }

  options = Options { tolerance: Tolerance { relative: 1e-10, absolute: 1e-10 } }
  expect case.worst_error(case.solve_in_legs([], options)) < 2e-10
}

test "with a schedule, the solution is close to the exact one" (
  case: Case,
  legs: Legs,
  pushes: Pushes,
) {
  for limit in [1e-4, 1e-7, 1e-10] {
    options = Options { tolerance: Tolerance { relative: limit, absolute: limit } }
    (runs, plan) = case.solve_pushed(legs, pushes, options)
    expect case.worst_error(runs, plan) < 10.0 * limit
  }
}

test "each change is made once, in its order and at its time" (
  case: Case,
  legs: Legs,
  pushes: Pushes,
) {
  idle = Case { ..case, terms: case.terms.map(term => Term { ..term, gains: [0; max_variables] }) }
  (runs, plan) = idle.solve_pushed(legs, pushes, Options {})
  events = runs.flat_map(run => run.solution.events())
  expect events.all(event => plan.any(made => case.time(made.cell) == event.time))

  var values = case.values(case.initial)
  for cell in 0..=cells_solved {
    if not plan.any(made => made.cell == cell) { continue }

    // A run that starts here can add to what the last one did.
    here = events.filter(event => event.time == case.time(cell))
    expect here.first()?.before == values
    make(plan, cell, edit values)
    expect here.last()?.after == values
  }

  expect runs.last()?.state.values == values
}

test "changes and their echoes are listed once and stepped onto" (
  case: Case,
  legs: Legs,
  pushes: Pushes,
  depth: Cells,
) {
  (runs, plan) = case.solve_pushed(legs, pushes, Options { depth })
  expect runs.flat_map(run => run.echoes) == case.echoes(depth, plan)

  for run in runs {
    (times, events) = (run.solution.step_times(), run.solution.events())
    expect every i in 1..times.size { times[i - 1].is_less_than(times[i]) }
    expect every i in 1..events.size { events[i - 1].time.is_less_than(events[i].time) }
    expect events.all(event => times.has(event.time))
      and run.echoes.all(echo => times.has(echo.time))
  }
}

test "a step ends wherever a delay meets a change's jump, even at a depth of 0" (
  case: Case,
  legs: Legs,
  pushes: Pushes,
) {
  (runs, _) = case.solve_pushed(legs, pushes, Options { depth: 0 })
  times = runs.flat_map(run => run.solution.step_times())
  for event in runs.flat_map(run => run.solution.events()) {
    if event.before == event.after { continue }
    for term in case.terms {
      arrival = event.time.plus(Fraction(term.delay, cells_per_unit))
      expect times.has(arrival) or case.time(cells_solved).is_less_than(arrival)
    }
  }
}

// Gives the state these options, and notes them in `current`. Only a depth that's beyond the
// default may be refused, and then the greatest that's offered has to be taken.
fn Tuning.apply(self, take state: State, edit current: Options) -> State {
  if @digits is some(digits) {
    limit = F64(0.1).powi(digits + 3)
    current.tolerance = Tolerance { relative: limit, absolute: limit }
    state = state.with_tolerance(current.tolerance)
  }

  if @step is some(step) {
    current.max_step = if step == 0 { none } else { Fraction(step, 13) }
    state = state.with_max_step(current.max_step)
  }

  depth = @depth else return state
  current.depth = depth
  state.with_depth(depth) catch TooDeep(refused) {
    expect 5 <= refused.greatest < depth
    current.depth = refused.greatest
    state.with_depth(refused.greatest)
  }
}

test "each run has the echoes and the longest step of the options that are then in force" (
  case: Case,
  legs: Legs,
  pushes: Pushes,
  depth: Cells,
  tunings: Tunings,
) {
  var current = Options { depth }, in_force: List<Options> = [current]
  (runs, plan) = case.solve_tuned(legs, pushes, Options { depth }, (number, state) => {
    tuned = if tunings.get(number) is some(tuning) {
      tuning.apply(state, edit current)
    } else {
      state
    }

    in_force.push(current)
    tuned
  })

  (plain, _) = case.solve_pushed(legs, pushes, Options { depth })
  for at, run in runs {
    (from, to, times) = (run.solution.start, run.solution.end, run.solution.step_times())
    expect run.echoes == case.echoes(in_force[at].depth, plan)
      .filter(echo => from.is_less_than(echo.time) and not to.is_less_than(echo.time))
    expect run.echoes.all(echo => times.has(echo.time))
    expect run.solution.events().map(event => event.time)
      == plain[at].solution.events().map(event => event.time)

    // The last time is the run's end, which can be up to a tick after the last step's.
    max_step = in_force[at].max_step else continue
    for i in 1..times.size {
      tick = if i == times.size - 1 {
        Fraction(1, 1 << 32).times(Fraction(1, 1 << 32))
      } else {
        Fraction(0)
      }

      expect not max_step.plus(tick).is_less_than(times[i].minus(times[i - 1]))
    }
  }
}

test "with new options, the solution is as close as the loosest tolerance asks" (
  case: Case,
  legs: Legs,
  pushes: Pushes,
  tunings: Tunings,
) {
  options = Options { tolerance: Tolerance { relative: 1e-10, absolute: 1e-10 } }
  var current = copy options, loosest = 1e-10
  (runs, plan) = case.solve_tuned(legs, pushes, options, (number, state) => {
    tuning = tunings.get(number) else return state

    // Each kink beyond the depth can add an error, so this keeps to the default or more.
    tuned = Tuning { ..tuning, depth: tuning.depth.map(depth => max(depth, 5)) }.apply(
      state,
      edit current,
    )
    loosest = max(loosest, current.tolerance.relative)
    tuned
  })

  expect case.worst_error(runs, plan) < 10.0 * loosest
}

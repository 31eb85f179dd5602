// Compares the package with a plain version, on random linear systems. Their delays and their
// histories' kinks are whole numbers of cells, so within a cell the solution is a power series.

import dde { Echo, Fraction, History, Options, Run, Tolerance }

type Small = i8 where -4 <= it <= 4
pub type Cells = u8 where it <= 7
type Terms = List<Term> where 1 <= it.size <= 3
type Strokes = List<Stroke> where it.size <= 3
pub type Legs = List<u8> where it.size <= 4

const max_variables = 4

type Variables = u8 where 1 <= it <= max_variables

// A number for each variable. A smaller system uses the first few.
type Row = [Small; max_variables]

// Adds gains[v] / 4 * y[v + shift](t - delay) to the rate of each variable v. The shift wraps
// round.
data Term { delay: Cells, gains: Row, shift: Cells = 0 }

// A jump to `from`, and then a line to `to` that's one cell longer than `extra`.
data Stroke { from: Row, extra: Cells, to: Row }

pub data Case { variables: Variables, start: Small, terms: Terms, strokes: Strokes, initial: Row }

// Each variable's power series, in the share of one cell that has gone by.
type Cell = List<List<F64>>

const cells_per_unit = 6
const cells_solved = 30
const series_size = 16

// The history begins by holding 1 for long enough to serve any delay.
const lead_in = 7

pub fn Case.time(self, cell: Int) -> Fraction {
  Fraction(@start, 7).plus(Fraction(cell, cells_per_unit))
}

// The cells at which the history has a kink, up to the start, which is cell 0.
fn Case.kinks(self) -> List<Int> {
  var kinks: List<Int> = [0]
  for stroke in reverse @strokes { kinks.insert(0, kinks[0] - stroke.extra - 1) }
  kinks
}

fn Case.values(self, row: Row) -> List<F64> { row[..@variables].map(value => F64(value)) }

fn Case.history(self) -> History {
  kinks = @kinks()
  ones = List.filled(@variables, 1.0)
  var history = History.constant(@time(kinks[0] - lead_in), @time(kinks[0]), ones)
  for i, stroke in @strokes {
    history.jump_to(@values(stroke.from))
    history.line_to(@time(kinks[i + 1]), @values(stroke.to))
  }

  history.jump_to(@values(@initial))
  history
}

pub fn Case.rate(self, delayed: [List<F64>]) -> List<F64> {
  List.filled_by(@variables, v => {
    var sum = 0.0
    for i, term in @terms {
      sum += F64(term.gains[v]) / 4.0 * delayed[i][(v + term.shift) % @variables]
    }

    sum
  })
}

fn Case.solve(self, until: Fraction, options: Options) -> Run {
  delays = @terms.map(term => Fraction(term.delay, cells_per_unit))
  dde.solve(delays, @history(), until, (_, _, delayed) => @rate(delayed), options)
}

fn line(first: F64, rise: F64) -> List<F64> { [first, rise] + List.filled(series_size - 2, 0.0) }

fn Case.holding(self, value: F64) -> List<Cell> {
  List.filled(lead_in, List.filled(@variables, line(value, 0.0)))
}

// Returns the solved cells.
fn Case.series(self) -> List<Cell> {
  var cells = @holding(1.0)
  for stroke in @strokes {
    for i in 0..=Int(stroke.extra) {
      cells.push(List.filled_by(@variables, v => {
        rise = F64(stroke.to[v] - stroke.from[v]) / F64(stroke.extra + 1)
        line(F64(stroke.from[v]) + F64(i) * rise, rise)
      }))
    }
  }

  @series_after(cells, @values(@initial))
}

fn Case.series_after(self, take cells: List<Cell>, initial: [F64]) -> List<Cell> {
  first = cells.size
  var values = copy initial
  for cell in first..first + cells_solved {
    cells.push(values.map(value => List.filled(1, value)))
    for power in 1..series_size {
      delayed = @terms.map(term => cells[cell - term.delay].map(series => series[power - 1]))
      for v, slope in @rate(delayed) { cells[cell][v].push(slope / F64(power * cells_per_unit)) }
    }

    values = cells[cell].map(series => series.sum())
  }

  cells.split_off(first)
}

// The fewest delays that lead from a kink to this cell, if `limit` are enough.
fn Case.depth_at(self, cell: Int, limit: Int) -> Int? {
  if cell <= 0 {
    return if @kinks().has(cell) { 0 } else { none }
  }

  if limit == 0 { return none }
  depths = @terms
    .filter(term => term.delay > 0)
    .filter_map(term => @depth_at(cell - term.delay, limit - 1))
  depths.min().map(depth => depth + 1)
}

fn Case.echoes(self, limit: Int) -> List<Echo> {
  List
    .filled_by(cells_solved, i => i + 1)
    .filter_map(cell => @depth_at(cell, limit).map(depth => Echo { time: @time(cell), depth }))
}

// The worst error at a few points in each cell, as a share of the solution's size so far. An
// unstable equation magnifies an error even where its solution happens to stay small, so the size
// is at least what a nudge of 1 to a variable at the start has grown to.
fn Case.worst_error(self, runs: [Run]) -> F64 {
  nudges = List.filled_by(@variables, nudged => {
    @series_after(@holding(0.0), List.filled_by(@variables, v => F64(Int(v == nudged))))
  })

  var worst = 0.0, size = 1.0
  for at, cell in @series() {
    for series in nudges.flat_map(nudge => nudge[at]) { size = max(size, series[0].abs()) }
    for share in [0.0, 0.3, 0.75] {
      exact = cell.map(series => value_of(series, share))
      for value in exact { size = max(size, value.abs()) }

      time = @time(at).to_float() + share / F64(cells_per_unit)
      found = runs.filter_map(run => run.solution.at(time)).first() else panic("a run covers it")
      expect found.size == exact.size
      for v, value in exact { worst = max(worst, (found[v] - value).abs() / size) }
    }
  }

  worst
}

fn value_of(series: [F64], share: F64) -> F64 {
  var value = 0.0
  for coefficient in reverse series { value = value * share + coefficient }
  value
}

// Stops after each leg, which is some elevenths of a cell, and then goes on to the end.
pub fn Case.solve_in_legs(self, legs: [u8], options: Options) -> List<Run> {
  var runs: List<Run> = [@solve(@time(0), options)], gone = 0
  for leg in legs.map(leg => Int(leg)) + [cells_solved * 11] {
    gone = min(gone + leg, cells_solved * 11)
    until = @time(0).plus(Fraction(gone, cells_per_unit * 11))
    runs.push(dde.resume(runs[runs.size - 1].state, until, (_, _, delayed) => @rate(delayed)))
  }

  runs
}

test "the solution is close to the exact one, wherever it's stopped" (case: Case, legs: Legs) {
  for limit in [1e-4, 1e-7, 1e-10] {
    options = Options { tolerance: Tolerance { relative: limit, absolute: limit } }
    expect case.worst_error(case.solve_in_legs(legs, options)) < 10.0 * limit
  }
}

test "every echo is listed once and stepped onto" (case: Case, legs: Legs, depth: Cells) {
  runs = case.solve_in_legs(legs, Options { depth })
  echoes = case.echoes(depth)
  expect runs.flat_map(run => run.echoes) == echoes

  for run in runs {
    times = run.solution.step_times()
    for i in 1..times.size {
      (from, to) = (times[i - 1], times[i])
      expect from.is_less_than(to)
      expect not echoes.any(echo => from.is_less_than(echo.time) and echo.time.is_less_than(to))
    }
  }
}

test "the state goes back to the step that the longest delay is in" (case: Case) {
  run = case.solve(case.time(cells_solved), Options {})
  horizon = case.time(cells_solved - Int(case.terms.map(term => term.delay).max() else 0))
  expect run.state.kept_from()
    == run.solution.step_times().last_where(time => not horizon.is_less_than(time))
}

// In the first the rate depends only on the past, and in the second the estimate's terms cancel.
test "the curve is accurate where the estimate for a step's end is too hopeful" {
  cases: List<Terms> = [
    [Term { delay: 1, gains: [3; max_variables] }],
    [Term { delay: 0, gains: [2; max_variables] }, Term { delay: 4, gains: [-4; max_variables] }],
  ]
  case = Case {
    variables: 1,
    start: 0,
    terms: cases[each(0, 1)],
    strokes: [],
    initial: [0; max_variables],
  }

  options = Options { tolerance: Tolerance { relative: 1e-10, absolute: 1e-10 } }
  expect case.worst_error(case.solve_in_legs([], options)) < 2e-10
}

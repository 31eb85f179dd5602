// The solution over one run, which can be read at any time within it.

import ./echoes { Echoes }
import ./exact { Exact, same_compares_alike }
import ./fraction { Fraction, fraction_of, is_less }
import ./grid { FloatGrid, Grid, Tick, compare_alike, ticks_are_in_order }
import ./piece { Piece }
import ./problem { Problem, Span }
import ./setup { Setup }
import ./trail { Mark, Trail, are_ascending, is_marked }

// A time at which changes were made, with the values just before the first and after the last.
pub data Event { time: Fraction, before: List<F64>, after: List<F64> }

pub type Solution {
  pub readonly start: Fraction,
  pub readonly end: Fraction,
  grid: Grid,
  floats: FloatGrid,
  // Times are measured from the first step's start, since rounding each step's own time to a float
  // would spoil a run that starts late. `lead` is how far the start's float is after that tick.
  first_tick: Tick,
  lead: F64,
  // One for each step.
  pieces: List<Piece>,
  marks: List<Mark>,
  end_values: List<F64>,
  ends_on_kink: Bool,
}
  claim are_ascending(@marks)

pub fn solution_of(span: Span, take trail: Trail, take end_values: List<F64>) -> Solution
    fails Problem {
  proved require are_ascending(trail.marks)

  claim if succeeds { result.start == span.from and result.end == span.to }
  claim if succeeds { result.is_made_of(old trail) }

  floats = trail.grid.in_floats(span.from, span.to)
  first_tick = trail.pieces.first()?.start else 0
  Solution {
    start: span.from,
    end: span.to,
    floats,
    first_tick,
    lead: fraction_of(floats.from).minus(trail.grid.time_of(first_tick)).to_float(),
    ends_on_kink: trail.ends_on_kink(),
    grid: trail.grid,
    pieces: trail.pieces,
    marks: trail.marks,
    end_values,
  }
}

// Returns the values at this time, or none if it's outside the run.
pub fn Solution.at(self, time: F64) -> List<F64>? {
  if not (@floats.from <= time <= @floats.to) { return none }

  // The floats that are nearest to the run's ends stand for those ends.
  if time == @floats.to { return @end_values }
  elapsed = if time == @floats.from { 0.0 } else { time - @floats.from + @lead }
  ticks = elapsed * @floats.ticks_per_unit

  // So does the one that's nearest to a change, and rounding mustn't take any other across it.
  made = @marks.partition_point(mark => mark.time <= time)
  if @marks.get(made - 1) is some(last)
      and (time == last.time or ticks < F64(last.tick - @first_tick)) {
    return last.after
  }

  if @marks.get(made) is some(next) and ticks >= F64(next.tick - @first_tick) { return next.before }

  step = @pieces.partition_point(piece => F64(piece.end - @first_tick) <= ticks)
  piece = @pieces.get(step) else return @end_values
  share = (ticks - F64(piece.start - @first_tick)) / F64(piece.end - piece.start)
  piece.curves.map(curve => curve.at(share))
}

// Returns the run's start, and then the exact time at which each step ended.
pub fn Solution.step_times(self) -> List<Fraction> {
  claim every time: Exact {
    if @lands_on(time) {
      any end in result { end.exact().is_same(time) }
    }
  }

  var times: List<Fraction> = [@start]
  for at, piece in @pieces {
    invariant times.size == at + 1
    invariant every i in 0..at { @grid.is_at(@pieces[i].end, times[i + 1].exact()) }

    times.push(@grid.time_of(piece.end))
  }

  // An end that falls between two ticks was solved to the one before. That tick stands for it,
  // unless it's an echo's or a change's own time.
  if times.last() != @end {
    if not @pieces.is_empty() and not @ends_on_kink { _ = times.pop() }
    times.push(@end)
  }

  prove every time: Exact {
    every i in 0..@pieces.size {
      if @step_ends_at(i, time) { i + 1 < times.size and times[i + 1].exact().is_same(time) }
    }
  } by {
    same_compares_alike(@grid.time(@pieces[i].end), time)
  }

  times
}

// Returns each time at which this run made changes, once and in order.
pub fn Solution.events(self) -> List<Event> {
  claim @has_events(result)

  events = @marks.map(mark => Event {
    time: @grid.time_of(mark.tick),
    before: mark.before,
    after: mark.after,
  })

  proof events_match_marks(events, @marks, @grid)
  events
}

internal spec fn Solution.has_event_at(self, time: Exact) -> Bool { is_marked(@marks, @grid, time) }

// These have just the times of its events, once each and in order.
pub spec fn Solution.has_events(self, events: [Event]) -> Bool {
  (every i in 1..events.size { is_less(events[i - 1].time, events[i].time) })
    and every time: Exact {
      @has_event_at(time) == any event in events { event.time.exact().is_same(time) }
    }
}

pub spec fn Solution.step_count(self) -> Size { @pieces.size }

// A step ends at exactly this time, and none straddles it.
internal spec fn Solution.lands_on(self, time: Exact) -> Bool {
  (any i in 0..@pieces.size { @step_ends_at(i, time) }) and not any piece in @pieces {
    @grid.time(piece.start).is_below(time) and time.is_below(@grid.time(piece.end))
  }
}

// The last step only counts if it ends on a kink, since otherwise it stands for the run's end.
spec fn Solution.step_ends_at(self, step: Int, time: Exact) -> Bool {
  0 <= step < @pieces.size
    and @grid.is_at(@pieces[step].end, time)
    and (step < @pieces.size - 1 or @ends_on_kink)
}

internal spec fn Solution.has_steps_allowed_by(self, setup: Setup) -> Bool {
  every piece in @pieces { setup.allows_step(@grid.length(piece.end - piece.start)) }
}

pub spec fn Solution.has_steps_within(self, longest: Fraction) -> Bool {
  every piece in @pieces {
    @grid.length(piece.end - piece.start).is_at_most(longest.exact())
  }
}

internal spec fn Solution.is_made_of(self, trail: Trail) -> Bool {
  @grid == trail.grid
    and identical(@pieces, trail.pieces)
    and identical(@marks, trail.marks)
    and @ends_on_kink == trail.ends_on_kink()
}

pub proof fn lands_on_kink(solution: Solution, trail: Trail, tick: Tick, time: Exact) {
  require solution.is_made_of(trail), trail.grid.is_at(tick, time), trail.never_straddles(tick)
  require (any echo in trail.echoes { echo.tick == tick })
    or any mark in trail.marks { mark.tick == tick }
  require any piece in trail.pieces { piece.end == tick }
  require any start: Echoes {
    any end: Echoes { trail.leads(start, end) }
  }

  claim solution.lands_on(time)

  same_compares_alike(trail.grid.time(tick), time)
  prove every piece in trail.pieces {
    not (trail.grid.time(piece.start).is_below(time) and time.is_below(trail.grid.time(piece.end)))
  } by {
    ticks_are_in_order(trail.grid, piece.start, tick)
    ticks_are_in_order(trail.grid, tick, piece.end)
  }
}

proof fn events_match_marks(events: [Event], marks: [Mark], grid: Grid) {
  require are_ascending(marks), events.size == marks.size
  require every i in 0..marks.size { grid.is_at(marks[i].tick, events[i].time.exact()) }

  claim every time: Exact {
    is_marked(marks, grid, time) == any event in events { event.time.exact().is_same(time) }
  } by {
    prove every i in 0..marks.size {
      grid.is_at(marks[i].tick, time) == events[i].time.exact().is_same(time)
    }
  }

  claim every i in 1..events.size { is_less(events[i - 1].time, events[i].time) } by {
    compare_alike(
      grid,
      marks[i - 1].tick,
      events[i - 1].time.exact(),
      marks[i].tick,
      events[i].time.exact(),
    )
  }
}

// Why a run keeps its rules.

part of run

proof fn run_keeps_rules(earlier: Setup, first: State, changes: [Change], trail: Trail, run: Run) {
  spec setup = earlier.adding(changes)

  require continues(first, earlier), first.leads_to(changes, trail, run.state)
  require run.solution.is_made_of(trail)
  require run.solution.start == first.time(), run.solution.end == run.state.time()
  require run.echoes.size == trail.echoes.size
  require every i, echo in run.echoes {
    trail.grid.is_at(trail.echoes[i].tick, echo.time.exact())
      and echo.depth == trail.echoes[i].depth
  }

  claim keeps_rules(run, setup) and starts_with(run, changes)

  (from, to) = (run.solution.start.exact(), run.solution.end.exact())
  leg = states.leg_of(setup, first, trail, run.state)
  states.leg_is_sound(earlier, first, changes, trail, run.state)
  states.still_continues(earlier, first, changes, trail, run.state)
  states.steps_keep_limit(earlier, first, changes, trail, run.state)
  prove every time: Exact {
    if from.is_below(time) and run.solution.has_event_at(time) { run.solution.lands_on(time) }
  } by {
    if trail.marks.first_where(mark => trail.grid.is_at(mark.tick, time)) is some(mark) {
      compares_with_end(trail.grid, leg.start.now, from, mark.tick, time)
      lands_on_kink(run.solution, trail, mark.tick, time)
    }
  }

  prove every i in 1..run.echoes.size {
    run.echoes[i - 1].time.exact().is_below(run.echoes[i].time.exact())
  } by {
    compare_alike(
      trail.grid,
      trail.echoes[i - 1].tick,
      run.echoes[i - 1].time.exact(),
      trail.echoes[i].tick,
      run.echoes[i].time.exact(),
    )
  }

  prove every i, echo in run.echoes {
    setup.has_echo(echo.time.exact(), echo.depth) and echo.time.exact().is_within(from, to)
  } by {
    known_is_kink(leg, trail.echoes[i], echo.time.exact())
  }

  prove every time: Exact {
    every depth: Size {
      if setup.has_echo(time, depth) and time.is_within(from, to) { run.meets(time, depth) }
    }
  } by {
    echo_is_listed(leg, time, depth)
    prove every i, kink in trail.echoes {
      if trail.grid.is_at(kink.tick, time)
          and kink.depth <= depth
          and trail.never_straddles(kink.tick) {
        run.meets(time, depth)
      }
    }
  }
}

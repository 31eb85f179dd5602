// Why a run keeps its rules.

part of run

proof fn run_keeps_rules(setup: Setup, first: State, trail: Trail, run: Run) {
  require continues(first, setup), first.leads_to(trail, run.state)
  require run.solution.is_made_of(trail)
  require run.solution.start == first.time(), run.solution.end == run.state.time()
  require run.echoes.size == trail.echoes.size
  require every i, echo in run.echoes {
    trail.grid.is_at(trail.echoes[i].tick, echo.time.exact())
      and echo.depth == trail.echoes[i].depth
  }

  claim keeps_rules(run, setup)

  (from, to) = (run.solution.start.exact(), run.solution.end.exact())
  states.still_continues(setup, first, trail, run.state)
  states.steps_keep_limit(setup, first, trail, run.state)
  prove every i in 1..run.echoes.size {
    run.echoes[i - 1].time.exact().is_below(run.echoes[i].time.exact())
  } by {
    (earlier, later) = (trail.echoes[i - 1].tick, trail.echoes[i].tick)
    ticks_are_in_order(trail.grid, earlier, later)
    same_compares_alike(trail.grid.time(earlier), run.echoes[i - 1].time.exact())
    same_compares_alike(trail.grid.time(later), run.echoes[i].time.exact())
  }

  prove every i, echo in run.echoes {
    setup.has_echo(echo.time.exact(), echo.depth) and echo.time.exact().is_within(from, to)
  } by {
    states.listed_is_echo(setup, first, trail, run.state, trail.echoes[i], echo.time.exact())
  }

  prove every time: Exact {
    every depth: Size {
      if setup.has_echo(time, depth) and time.is_within(from, to) { run.meets(time, depth) }
    }
  } by {
    states.echo_is_listed(setup, first, trail, run.state, time, depth)
    prove every i, kink in trail.echoes {
      if trail.grid.is_at(kink.tick, time)
          and kink.depth <= depth
          and trail.never_straddles(kink.tick) {
        run.meets(time, depth)
      }
    } by {
      lands_on_echo(run.solution, trail, kink, time)
      same_compares_alike(trail.grid.time(kink.tick), time)
      prove run.echoes[i].time.exact().is_same(time)
    }
  }
}

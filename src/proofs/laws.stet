// The terms and lemmas that proved.stet uses.

import ../change { Change, falls_once, is_scheduled }
import ../exact { Exact, minus_goes_back, order_chains, same_compares_alike }
import ../fraction { Fraction, is_less }
import ../history as histories { History }
import ../run as runs { Echo, Run, keeps_rules, lists_echoes, starts_with }
import ../setup as setups { Setup, adding_leaves_echoes }
import ../solution as solutions { Event, Solution }

pub spec fn same_echoes(a: [Echo], b: [Echo]) -> Bool {
  (every echo in a { is_among(echo, b) }) and every echo in b { is_among(echo, a) }
}

spec fn is_among(echo: Echo, echoes: [Echo]) -> Bool {
  any other in echoes {
    other.time.exact().is_same(echo.time.exact()) and other.depth == echo.depth
  }
}

// Each time in the run that's one delay after a joint is among `times`.
pub spec fn has_first_echoes(
  times: [Fraction],
  delays: [Fraction],
  history: History,
  until: Fraction,
) -> Bool {
  every time: Exact {
    if time.is_within(history.end.exact(), until.exact()) and follows_joint(time, delays, history) {
      any other in times { other.exact().is_same(time) }
    }
  }
}

spec fn follows_joint(time: Exact, delays: [Fraction], history: History) -> Bool {
  any delay in delays {
    any joint in history.joints() { joint.exact().is_same(time.minus(delay.exact())) }
  }
}

pub proof fn first_echoes_are_met(setup: Setup, run: Run, times: [Fraction]) {
  require keeps_rules(run, setup), setup.options.depth > 0, run.solution.start == setup.history.end
  require every time: Exact {
    if run.solution.lands_on(time) {
      any other in times { other.exact().is_same(time) }
    }
  }

  claim has_first_echoes(times, setup.delays, setup.history, run.solution.end)

  prove every time: Exact {
    every delay in setup.delays {
      every joint in setup.history.joints() {
        if joint.exact().is_same(time.minus(delay.exact())) {
          setup.has_echo(time, 1) or time.is_at_most(setup.history.end.exact())
        }
      }
    }
  } by {
    cause = time.minus(delay.exact())
    minus_goes_back(time, delay.exact())
    same_compares_alike(joint.exact(), cause)
    order_chains(time, cause, setup.history.end.exact())
  }
}

pub proof fn stopping_changes_no_echo(
  earlier: Setup,
  late: [Change],
  whole: Run,
  first: Run,
  second: Run,
) {
  spec setup = earlier.adding(late)
  spec pause = first.solution.end

  require keeps_rules(whole, setup), keeps_rules(first, earlier), keeps_rules(second, setup)
  require starts_with(second, late)
  require first.solution.start == whole.solution.start, second.solution.end == whole.solution.end
  require second.solution.start == pause
  require not is_less(pause, whole.solution.start), not is_less(whole.solution.end, pause)

  claim same_echoes(whole.echoes, first.echoes + second.echoes)

  (from, middle, to) =
    (whole.solution.start.exact(), first.solution.end.exact(), whole.solution.end.exact())
  prove every time: Exact {
    every depth: Size {
      if time.is_at_most(middle) { setup.has_echo(time, depth) == earlier.has_echo(time, depth) }
    }
  } by {
    adding_leaves_echoes(earlier, late, middle, time, depth)
  }

  prove lists_echoes(first, setup)
  prove every echo in whole.echoes {
    is_among(echo, first.echoes) or is_among(echo, second.echoes)
  } by {
    runs_agree(setup, whole, first, echo)
    runs_agree(setup, whole, second, echo)
  }

  prove every echo in first.echoes { is_among(echo, whole.echoes) } by {
    order_chains(echo.time.exact(), middle, to)
    runs_agree(setup, first, whole, echo)
  }

  prove every echo in second.echoes { is_among(echo, whole.echoes) } by {
    order_chains(from, middle, echo.time.exact())
    runs_agree(setup, second, whole, echo)
  }
}

pub proof fn same_setup_has_same_echoes(setup: Setup, a: Run, b: Run) {
  require lists_echoes(a, setup), lists_echoes(b, setup)
  require a.solution.start == b.solution.start, a.solution.end == b.solution.end

  claim same_echoes(a.echoes, b.echoes)

  prove every echo in a.echoes { is_among(echo, b.echoes) } by { runs_agree(setup, a, b, echo) }
  prove every echo in b.echoes { is_among(echo, a.echoes) } by { runs_agree(setup, b, a, echo) }
}

// Two runs list the same echoes where they overlap.
proof fn runs_agree(setup: Setup, a: Run, b: Run, echo: Echo) {
  require lists_echoes(a, setup), lists_echoes(b, setup), a.echoes.has(echo)

  claim if echo.time.exact().is_within(b.solution.start.exact(), b.solution.end.exact()) {
    is_among(echo, b.echoes)
  } by {
    time = echo.time.exact()
    prove setup.has_echo(time, echo.depth)
    if b.echoes.first_where(other => other.time.exact().is_same(time) and other.depth <= echo.depth)
        is some(other) {
      same_compares_alike(time, other.time.exact())
      prove setup.has_echo(other.time.exact(), other.depth)
      prove any own in a.echoes { own.time.exact().is_same(time) and own.depth <= other.depth }
      prove every i in 0..a.echoes.size {
        every j in 0..i { a.echoes[j].time.exact().is_below(a.echoes[i].time.exact()) }
      } by {
        is_later(a.echoes, j, i)
      }
    }
  }
}

proof fn is_later(echoes: [Echo], earlier: Int, later: Int) {
  require every i in 1..echoes.size { is_less(echoes[i - 1].time, echoes[i].time) }
  require 0 <= earlier < later < echoes.size
  decreases later

  claim echoes[earlier].time.exact().is_below(echoes[later].time.exact())

  if earlier < later - 1 {
    is_later(echoes, earlier, later - 1)
    order_chains(
      echoes[earlier].time.exact(),
      echoes[later - 1].time.exact(),
      echoes[later].time.exact(),
    )
  }
}

pub spec fn is_by(time: Fraction, until: Fraction) -> Bool {
  time.exact().is_at_most(until.exact())
}

pub spec fn is_made_once(time: Fraction, events: [Event]) -> Bool {
  events.size == 1 and events[0].time.exact().is_same(time.exact())
}

pub proof fn stopping_loses_no_change(
  setup: Setup,
  first: Run,
  second: Run,
  before: [Event],
  after: [Event],
) {
  require setup.changes.size == 1, setup.changes[0].repeat is none
  require keeps_rules(first, setup), starts_with(first, setup.changes)
  require keeps_rules(second, setup), starts_with(second, [])
  require second.solution.start == first.solution.end,
    not is_less(first.solution.end, first.solution.start)
  require first.solution.has_events(before), second.solution.has_events(after)

  claim if is_by(setup.changes[0].time, second.solution.end) {
    is_made_once(setup.changes[0].time, before + after)
  }

  due = setup.changes[0].time.exact()
  prove every time: Exact { setup.has_change(time) == time.is_same(due) } by {
    falls_once(setup.changes[0], time)
  }

  order_chains(due, first.solution.start.exact(), first.solution.end.exact())
  prove setup.has_change(due)
    and first.solution.start.exact().is_at_most(first.solution.end.exact())
  lists_one_time(first.solution, before, due)
  lists_one_time(second.solution, after, due)
}

proof fn lists_one_time(solution: Solution, events: [Event], due: Exact) {
  require solution.has_events(events)
  require every time: Exact {
    if solution.has_event_at(time) { time.is_same(due) }
  }

  claim every event in events { event.time.exact().is_same(due) }
  claim events.size == if solution.has_event_at(due) { 1 } else { 0 }

  if events.size > 1 {
    order_chains(events[0].time.exact(), events[1].time.exact(), due)
  }
}

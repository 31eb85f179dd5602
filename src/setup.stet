// Only for claims: what the caller has passed so far, and what an echo is in those terms.

import ./change { Change, are_ahead, falls_alike, is_scheduled }
import ./exact {
  Exact, minus_goes_back, minus_keeps_order, one_fewer_back, order_chains, same_compares_alike,
}
import ./fraction { Fraction }
import ./grid { Delay, Grid, is_positive_alike, lengths_compare_alike }
import ./history { History }
import ./state { Options }
import ./tolerance { Tolerance }

pub spec data Setup {
  delays: List<Fraction>,
  history: History,
  options: Options,
  changes: List<Change> = [],
}

pub spec fn Setup.adding(self, changes: [Change]) -> Setup {
  Setup { ..self, changes: @changes + changes }
}

pub spec fn Setup.with_tolerance(self, tolerance: Tolerance) -> Setup {
  Setup { ..self, options: Options { ..@options, tolerance } }
}

pub spec fn Setup.with_max_step(self, max_step: Fraction?) -> Setup {
  Setup { ..self, options: Options { ..@options, max_step } }
}

pub spec fn Setup.with_depth(self, depth: Size) -> Setup {
  Setup { ..self, options: Options { ..@options, depth } }
}

pub spec fn Setup.has_change(self, time: Exact) -> Bool { is_scheduled(@changes, time) }

// At most `depth` delays lead to this time from a change or a joint in the history, and each lands
// after the start.
pub spec fn Setup.has_kink(self, time: Exact, depth: Int) -> Bool {
  decreases depth

  if @has_change(time) { return true }
  if time.is_at_most(@history.end.exact()) {
    return any joint in @history.joints() { joint.exact().is_same(time) }
  }

  depth > 0 and any delay in @delays {
    delay.exact().is_positive() and @has_kink(time.minus(delay.exact()), depth - 1)
  }
}

// After the start, an echo is one delay after a kink, and it's tracked if it isn't too deep.
pub spec fn Setup.has_echo(self, time: Exact, depth: Size) -> Bool {
  0 < depth <= @options.depth and any delay in @delays {
    delay.exact().is_positive() and @has_kink(time.minus(delay.exact()), depth - 1)
  }
}

// Some delay has yet to carry this time past `now`.
pub spec fn Setup.is_in_reach(self, time: Exact, now: Exact) -> Bool {
  any delay in @delays { now.minus(delay.exact()).is_below(time) }
}

// A change or a joint is at this time, and has an echo after the start.
pub spec fn Setup.has_root(self, time: Exact) -> Bool {
  @has_kink(time, 0) and @is_in_reach(time, @history.end.exact())
}

pub spec fn Setup.has_longest_delay(self, longest: Exact) -> Bool {
  longest.numerator >= 0 and every delay in @delays { delay.exact().is_at_most(longest) }
}

// Each kink up to `now` is within this depth.
pub spec fn Setup.is_shallow(self, now: Exact, limit: Int) -> Bool {
  limit >= 0 and every time: Exact {
    every depth: Size {
      if @has_kink(time, depth) and time.is_at_most(now) { @has_kink(time, limit) }
    }
  }
}

pub spec fn Setup.allows_step(self, length: Exact) -> Bool {
  if @options.max_step is some(longest) { length.is_at_most(longest.exact()) }
}

// These are the caller's delays.
pub spec fn Setup.fits(self, grid: Grid, delays: [Delay]) -> Bool {
  delays.size == @delays.size
    and every i in 0..delays.size { grid.length(delays[i]).is_same(@delays[i].exact()) }
}

// It makes no difference how a kink's time is written.
pub proof fn has_kink_alike(setup: Setup, time: Exact, same: Exact, depth: Int) {
  require setup.has_kink(time, depth), time.is_same(same)
  decreases depth

  claim setup.has_kink(same, depth)

  same_compares_alike(time, same)
  if setup.changes.first_where(change => change.falls_at(time)) is some(change) {
    falls_alike(change, time, same)
  } else if depth > 0 {
    prove every delay in setup.delays {
      if setup.has_kink(time.minus(delay.exact()), depth - 1) {
        setup.has_kink(same.minus(delay.exact()), depth - 1)
      }
    } by {
      minus_keeps_order(same, time, delay.exact())
      has_kink_alike(setup, time.minus(delay.exact()), same.minus(delay.exact()), depth - 1)
    }
  }
}

pub proof fn first_changes_are_all(setup: Setup, changes: [Change]) {
  claim if setup.changes.is_empty() { identical(setup.adding(changes), Setup { ..setup, changes }) }
}

pub proof fn adding_keeps_kinks(setup: Setup, changes: [Change], time: Exact, depth: Int) {
  require setup.has_kink(time, depth)
  decreases depth

  claim setup.adding(changes).has_kink(time, depth)

  if depth > 0 {
    prove every delay in setup.delays {
      if setup.has_kink(time.minus(delay.exact()), depth - 1) {
        setup.adding(changes).has_kink(time.minus(delay.exact()), depth - 1)
      }
    } by {
      adding_keeps_kinks(setup, changes, time.minus(delay.exact()), depth - 1)
    }
  }
}

// Changes from `now` on have no echoes until after it.
pub proof fn adding_leaves_past(
  setup: Setup,
  changes: [Change],
  now: Exact,
  time: Exact,
  depth: Int,
) {
  require are_ahead(changes, now)
  require setup.adding(changes).has_kink(time, depth), time.is_at_most(now)
  decreases depth

  claim setup.has_kink(time, depth) or is_scheduled(changes, time)

  if depth > 0 {
    prove every delay in setup.delays {
      if delay.exact().is_positive()
          and setup.adding(changes).has_kink(time.minus(delay.exact()), depth - 1) {
        setup.has_kink(time.minus(delay.exact()), depth - 1)
      }
    } by {
      cause = time.minus(delay.exact())
      minus_goes_back(time, delay.exact())
      order_chains(cause, time, now)
      adding_leaves_past(setup, changes, now, cause, depth - 1)
    }
  }
}

pub proof fn adding_leaves_echoes(
  setup: Setup,
  changes: [Change],
  now: Exact,
  time: Exact,
  depth: Size,
) {
  require are_ahead(changes, now), time.is_at_most(now)

  claim setup.adding(changes).has_echo(time, depth) == setup.has_echo(time, depth)

  prove every delay in setup.delays {
    if delay.exact().is_positive() {
      setup.adding(changes).has_kink(time.minus(delay.exact()), depth - 1)
        == setup.has_kink(time.minus(delay.exact()), depth - 1)
    }
  } by {
    cause = time.minus(delay.exact())
    minus_goes_back(time, delay.exact())
    order_chains(cause, time, now)
    if setup.has_kink(cause, depth - 1) {
      adding_keeps_kinks(setup, changes, cause, depth - 1)
    } else if setup.adding(changes).has_kink(cause, depth - 1) {
      adding_leaves_past(setup, changes, now, cause, depth - 1)
    }
  }
}

pub proof fn options_leave_kinks(setup: Setup, options: Options) {
  claim every time: Exact {
    every depth: Int {
      Setup { ..setup, options }.has_kink(time, depth) == setup.has_kink(time, depth)
    }
  } by {
    options_leave_kink(setup, options, time, depth)
  }
}

proof fn options_leave_kink(setup: Setup, options: Options, time: Exact, depth: Int) {
  decreases depth

  claim Setup { ..setup, options }.has_kink(time, depth) == setup.has_kink(time, depth)

  if depth > 0 {
    prove every delay in setup.delays {
      Setup { ..setup, options }.has_kink(time.minus(delay.exact()), depth - 1)
        == setup.has_kink(time.minus(delay.exact()), depth - 1)
    } by {
      options_leave_kink(setup, options, time.minus(delay.exact()), depth - 1)
    }
  }
}

// A chain of more than `count` delays doesn't fit between the start and this time.
pub proof fn young_kink_is_shallow(
  setup: Setup,
  shortest: Exact,
  time: Exact,
  depth: Int,
  count: Int,
) {
  require every delay in setup.delays {
    if delay.exact().is_positive() { shortest.is_at_most(delay.exact()) }
  }

  require count >= 0, time.minus(shortest.times(count)).is_at_most(setup.history.end.exact())
  require setup.has_kink(time, depth)
  decreases depth

  claim setup.has_kink(time, count)

  if not setup.has_kink(time, 0)
      and setup.delays.first_where(
        delay => delay.exact().is_positive()
          and setup.has_kink(time.minus(delay.exact()), depth - 1)
      ) is some(link) {
    one_fewer_back(setup.history.end.exact(), shortest, count, time, link.exact())
    young_kink_is_shallow(setup, shortest, time.minus(link.exact()), depth - 1, count - 1)
  }
}

// The caller's delays compare with a length as their ticks do.
pub proof fn delays_compare_alike(
  setup: Setup,
  grid: Grid,
  delays: [Delay],
  ticks: Int,
  length: Exact,
) {
  require setup.fits(grid, delays), grid.length(ticks).is_same(length)

  claim every i, delay in setup.delays {
    delay.exact().is_below(length) == (delays[i] < ticks)
      and length.is_below(delay.exact()) == (ticks < delays[i])
      and delay.exact().is_positive() == (delays[i] > 0)
  } by {
    lengths_compare_alike(grid, delays[i], delay.exact(), ticks, length)
  }
}

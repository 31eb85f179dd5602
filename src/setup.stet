// Only for claims: what the caller has passed so far, and what an echo is in those terms.

import ./change { Change, are_ahead, falls_alike, is_scheduled }
import ./exact { Exact, minus_goes_back, minus_keeps_order, order_chains, same_compares_alike }
import ./fraction { Fraction }
import ./grid { Delay, Grid }
import ./history { History }
import ./state { Options }

pub spec data Setup {
  delays: List<Fraction>,
  history: History,
  options: Options,
  changes: List<Change> = [],
}

pub spec fn Setup.adding(self, changes: [Change]) -> Setup {
  Setup { ..self, changes: @changes + changes }
}

pub spec fn Setup.has_change(self, time: Exact) -> Bool { is_scheduled(@changes, time) }

// At most `depth` delays lead to this time from a change or a joint in the history, and each lands
// after the start.
pub spec fn Setup.has_kink(self, time: Exact, depth: Int) -> Bool {
  decreases depth

  if @has_change(time) { return true }
  if time.is_at_most(@history.end.exact()) {
    return any joint in @history.joints() { joint.exact().is_same(time) }
  }

  depth > 0 and any delay in @delays {
    delay.exact().is_positive() and @has_kink(time.minus(delay.exact()), depth - 1)
  }
}

// After the start, an echo is one delay after a kink, and it's tracked if it isn't too deep.
pub spec fn Setup.has_echo(self, time: Exact, depth: Size) -> Bool {
  0 < depth <= @options.depth and any delay in @delays {
    delay.exact().is_positive() and @has_kink(time.minus(delay.exact()), depth - 1)
  }
}

// Some delay has yet to carry this time past `now`.
pub spec fn Setup.is_in_reach(self, time: Exact, now: Exact) -> Bool {
  any delay in @delays { now.minus(delay.exact()).is_below(time) }
}

pub spec fn Setup.allows_step(self, length: Exact) -> Bool {
  if @options.max_step is some(longest) { length.is_at_most(longest.exact()) }
}

// These are the caller's delays.
pub spec fn Setup.fits(self, grid: Grid, delays: [Delay]) -> Bool {
  delays.size == @delays.size
    and every i in 0..delays.size { grid.length(delays[i]).is_same(@delays[i].exact()) }
}

// It makes no difference how a kink's time is written.
pub proof fn has_kink_alike(setup: Setup, time: Exact, same: Exact, depth: Int) {
  require setup.has_kink(time, depth), time.is_same(same)
  decreases depth

  claim setup.has_kink(same, depth)

  same_compares_alike(time, same)
  if setup.changes.first_where(change => change.falls_at(time)) is some(change) {
    falls_alike(change, time, same)
  } else if depth > 0 {
    prove every delay in setup.delays {
      if setup.has_kink(time.minus(delay.exact()), depth - 1) {
        setup.has_kink(same.minus(delay.exact()), depth - 1)
      }
    } by {
      minus_keeps_order(same, time, delay.exact())
      has_kink_alike(setup, time.minus(delay.exact()), same.minus(delay.exact()), depth - 1)
    }
  }
}

pub proof fn adding_keeps_kinks(setup: Setup, changes: [Change], time: Exact, depth: Int) {
  require setup.has_kink(time, depth)
  decreases depth

  claim setup.adding(changes).has_kink(time, depth)

  if depth > 0 {
    prove every delay in setup.delays {
      if setup.has_kink(time.minus(delay.exact()), depth - 1) {
        setup.adding(changes).has_kink(time.minus(delay.exact()), depth - 1)
      }
    } by {
      adding_keeps_kinks(setup, changes, time.minus(delay.exact()), depth - 1)
    }
  }
}

// Changes from `now` on have no echoes until after it.
pub proof fn adding_leaves_past(
  setup: Setup,
  changes: [Change],
  now: Exact,
  time: Exact,
  depth: Int,
) {
  require are_ahead(changes, now)
  require setup.adding(changes).has_kink(time, depth), time.is_at_most(now)
  decreases depth

  claim setup.has_kink(time, depth) or is_scheduled(changes, time)

  if depth > 0 {
    prove every delay in setup.delays {
      if delay.exact().is_positive()
          and setup.adding(changes).has_kink(time.minus(delay.exact()), depth - 1) {
        setup.has_kink(time.minus(delay.exact()), depth - 1)
      }
    } by {
      cause = time.minus(delay.exact())
      minus_goes_back(time, delay.exact())
      order_chains(cause, time, now)
      adding_leaves_past(setup, changes, now, cause, depth - 1)
    }
  }
}

pub proof fn adding_leaves_echoes(
  setup: Setup,
  changes: [Change],
  now: Exact,
  time: Exact,
  depth: Size,
) {
  require are_ahead(changes, now), time.is_at_most(now)

  claim setup.adding(changes).has_echo(time, depth) == setup.has_echo(time, depth)

  prove every delay in setup.delays {
    if delay.exact().is_positive() {
      setup.adding(changes).has_kink(time.minus(delay.exact()), depth - 1)
        == setup.has_kink(time.minus(delay.exact()), depth - 1)
    }
  } by {
    cause = time.minus(delay.exact())
    minus_goes_back(time, delay.exact())
    order_chains(cause, time, now)
    if setup.has_kink(cause, depth - 1) {
      adding_keeps_kinks(setup, changes, cause, depth - 1)
    } else if setup.adding(changes).has_kink(cause, depth - 1) {
      adding_leaves_past(setup, changes, now, cause, depth - 1)
    }
  }
}

// The changes that are still to come.

import bytes { Bytes }
import json { Json }
import ./change { Change, falls_no_earlier, is_scheduled }
import ./exact { Exact, order_chains }
import ./fraction { Fraction }
import ./grid { FloatGrid }
import ./problem { Problem }
import ./queue { Queue }

// Switches have their own queue, since a step has to know the next one, whatever comes before it.
pub type Schedule {
  edits: Queue,
  switches: Queue,
  // The time of the last switch, for as long as rounding could take a step back to it.
  last_switch: F64?,
} where not (last_switch is some(time) and time.is_nan())

pub Schedule is Json, Bytes

// A change is still to be made at this time.
pub spec fn Schedule.has_time(self, time: Exact) -> Bool {
  opaque
  @edits.has_time(time) or @switches.has_time(time)
}

pub fn Schedule.new() -> Schedule {
  claim every time: Exact { not result.has_time(time) }

  Schedule { edits: Queue(), switches: Queue(), last_switch: none }
}

pub fn Schedule.add(edit self, changes: [Change]) {
  claim every time: Exact {
    @has_time(time) == ((old self).has_time(time) or is_scheduled(changes, time))
  }

  claim every count: Size {
    if (old self).has_variables(count)
        and every change in changes { change.action.flaw(count) is none } {
      @has_variables(count)
    }
  }

  for at, change in changes {
    invariant every time: Exact {
      @has_time(time) == ((old self).has_time(time) or is_scheduled(changes[..at], time))
    }

    if not change.is_ever_made() { continue }
    if change.action is :switch { @switches.add(change) } else { @edits.add(change) }
  }
}

// Returns the time of the next change, unless that's after `until`.
pub fn Schedule.next_by(self, until: Fraction) -> Fraction? {
  claim if result is some(next) { next.exact().is_at_most(until.exact()) }
  claim every time: Exact {
    if result is some(next) and time.is_same(next.exact()) { @has_time(time) }
  }

  claim every time: Exact {
    if @has_time(time) {
      if result is some(next) {
        next.exact().is_at_most(time)
      } else {
        until.exact().is_below(time)
      }
    }
  }

  next_edit = @edits.next_by(until) else return @switches.next_by(until)
  next = @switches.next_by(next_edit) else return next_edit
  prove every time: Exact {
    if next_edit.exact().is_at_most(time) { next.exact().is_at_most(time) }
  }

  next
}

// Makes the changes that are due by this time.
pub fn Schedule.make_due(edit self, now: Fraction, edit values: [F64]) fails Problem {
  claim every time: Exact {
    @has_time(time) == ((old self).has_time(time) and now.exact().is_below(time))
  }

  claim every count: Size {
    if (old self).has_variables(count) { @has_variables(count) }
  }

  if not @switches.take_due(now).is_empty() { @last_switch = now.to_float() }
  for action in @edits.take_due(now) {
    if not action.apply(edit values) { fail :not_finite(now.to_float()) }
  }
}

// Keeps the rate function's times strictly between the last switch and the next, so that it makes
// no difference whether it tests them with < or with <=.
pub fn Schedule.between_switches(self, run: FloatGrid) -> FloatGrid {
  low = @last_switch.map(float_after) else -F64.infinity()
  next = @switches.next_time()?.to_float() else F64.infinity()
  high = max(low, next.nextafter(-F64.infinity()))
  FloatGrid { ..run, from: run.from.clamp(low, high), to: run.to.clamp(low, high) }
}

pub fn Schedule.forget_old_switch(edit self, now: F64) {
  if @last_switch is some(time) and float_after(time) < now { @last_switch = none }
}

fn float_after(time: F64) -> F64 { time.nextafter(F64.infinity()) }

// This stays true once they have all been made.
pub fn Schedule.has_had_changes(self) -> Bool {
  @edits.has_had_changes() or @switches.has_had_changes()
}

// These are in no particular order.
pub fn Schedule.changes(self) -> List<Change> { @edits.changes() + @switches.changes() }

pub fn Schedule.has_variables(self, count: Size) -> Bool { @edits.has_variables(count) }

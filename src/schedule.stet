// The changes that are still to come.

import bytes { Bytes }
import json { Json }
import ./change { Change }
import ./fraction { Fraction }
import ./grid { FloatGrid }
import ./problem { Problem }
import ./queue { Queue }

// Switches have their own queue, since a step has to know the next one, whatever comes before it.
pub type Schedule {
  edits: Queue,
  switches: Queue,
  // The time of the last switch, for as long as rounding could take a step back to it.
  last_switch: F64?,
} where not (last_switch is some(time) and time.is_nan())

pub Schedule is Json, Bytes

pub fn Schedule.new() -> Schedule {
  Schedule { edits: Queue(), switches: Queue(), last_switch: none }
}

pub fn Schedule.add(edit self, changes: [Change]) {
  for change in changes {
    if not change.is_ever_made() { continue }
    if change.action is :switch { @switches.add(change) } else { @edits.add(change) }
  }
}

// Returns the time of the next change, unless that's after `until`.
pub fn Schedule.next_by(self, until: Fraction) -> Fraction? {
  next_edit = @edits.next_by(until) else return @switches.next_by(until)
  @switches.next_by(next_edit) else next_edit
}

// Makes the changes that are due by this time.
pub fn Schedule.make_due(edit self, time: Fraction, edit values: [F64]) fails Problem {
  if not @switches.take_due(time).is_empty() { @last_switch = time.to_float() }
  for action in @edits.take_due(time) {
    if not action.apply(edit values) { fail :not_finite(time.to_float()) }
  }
}

// Keeps the rate function's times strictly between the last switch and the next, so that it makes
// no difference whether it tests them with < or with <=.
pub fn Schedule.between_switches(self, run: FloatGrid) -> FloatGrid {
  low = @last_switch.map(float_after) else -F64.infinity()
  next = @switches.next_time()?.to_float() else F64.infinity()
  high = max(low, next.nextafter(-F64.infinity()))
  FloatGrid { ..run, from: run.from.clamp(low, high), to: run.to.clamp(low, high) }
}

pub fn Schedule.forget_old_switch(edit self, now: F64) {
  if @last_switch is some(time) and float_after(time) < now { @last_switch = none }
}

fn float_after(time: F64) -> F64 { time.nextafter(F64.infinity()) }

pub fn Schedule.was_used(self) -> Bool { @edits.was_used() or @switches.was_used() }

// These are in no particular order.
pub fn Schedule.changes(self) -> List<Change> { @edits.changes() + @switches.changes() }

pub fn Schedule.has_variables(self, count: Size) -> Bool { @edits.has_variables(count) }

// The changes that are still to come.

import bytes { Bytes }
import json { Json }
import ./change { Change }
import ./fraction { Fraction }
import ./problem { Problem }
import ./queue { Queue }

pub type Schedule { queue: Queue }

pub Schedule is Json, Bytes

pub fn Schedule.new() -> Schedule { Schedule { queue: Queue() } }

pub fn Schedule.add(edit self, changes: [Change]) {
  for change in changes {
    if change.is_ever_made() { @queue.add(change) }
  }
}

// Returns the time of the next change, unless that's after `until`.
pub fn Schedule.next_by(self, until: Fraction) -> Fraction? {
  next = try @queue.next_time()
  if until.is_less_than(next) { none } else { next }
}

// Makes the changes that are due by this time.
pub fn Schedule.make_due(edit self, time: Fraction, edit values: [F64]) fails Problem {
  for action in @queue.take_due(time) {
    if not action.apply(edit values) { fail :not_finite(time.to_float()) }
  }
}

pub fn Schedule.was_used(self) -> Bool { @queue.was_used() }

// These are in no particular order.
pub fn Schedule.changes(self) -> List<Change> { @queue.changes() }

pub fn Schedule.has_variables(self, count: Size) -> Bool { @queue.has_variables(count) }

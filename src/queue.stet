// Changes in the order that they're to be made. A repeat has one entry, for its next time.

import bytes { Bytes }
import json { Json }
import ./change { Action, Change }
import ./fraction { Fraction }

// `rank` is how many changes were given before this one.
pub data Entry { change: Change, rank: Size } where change.is_ever_made() and change.moves_forward()

// The entries are a binary heap. The standard Heap has no ==, which callers use on states.
pub type Queue { entries: List<Entry>, next_rank: Size }

pub data SavedQueue { entries: List<Entry>, next_rank: Size }

pub SavedQueue is Json, Bytes

pub Queue is StandIn {
  rejection = "must have a next rank that's above its entries' ranks"

  fn stand_in(self) -> SavedQueue { SavedQueue { entries: @entries, next_rank: @next_rank } }

  fn from_stand_in(take saved: SavedQueue) -> Queue? {
    var queue = Queue { entries: [], next_rank: saved.next_rank }
    for entry in take saved.entries {
      if entry.rank >= queue.next_rank { return none }
      push(edit queue.entries, entry)
    }

    queue
  }
}

pub fn Queue.new() -> Queue { Queue { entries: [], next_rank: 0 } }

pub fn Queue.add(edit self, change: Change) {
  push(edit @entries, Entry { change, rank: @next_rank })
  @next_rank += 1
}

pub fn Queue.next_time(self) -> Fraction? { @entries.first()?.change.time }

// Returns the next time, unless that's after `until`.
pub fn Queue.next_by(self, until: Fraction) -> Fraction? {
  next = try @next_time()
  if until.is_less_than(next) { none } else { next }
}

pub fn Queue.was_used(self) -> Bool { @next_rank > 0 }

// These are in no particular order.
pub fn Queue.changes(self) -> List<Change> { @entries.map(entry => entry.change) }

pub fn Queue.has_variables(self, count: Size) -> Bool {
  @entries.all(entry => entry.change.action.flaw(count) is none)
}

// Removes what's due by this time, and returns it in order.
pub fn Queue.take_due(edit self, time: Fraction) -> List<Action> {
  var actions = List<Action>()
  while @next_by(time) is not none {
    Entry { change, rank } = pop(edit @entries)
    actions.push(change.action)
    if change.rest() is some(rest) { push(edit @entries, Entry { change: rest, rank }) }
  }

  actions
}

fn comes_before(a: Entry, b: Entry) -> Bool {
  (time, other) = (a.change.time, b.change.time)
  if a.rank < b.rank { not other.is_less_than(time) } else { time.is_less_than(other) }
}

fn push(edit heap: List<Entry>, take entry: Entry) {
  var at = heap.size
  heap.push(entry)
  while at > 0 and comes_before(heap[at], heap[(at - 1) / 2]) {
    heap.swap(at, (at - 1) / 2)
    at = (at - 1) / 2
  }
}

fn pop(edit heap: List<Entry>) -> Entry {
  require not heap.is_empty()

  first = heap.swap_remove(0)
  var at = 0
  while earlier_child(heap, at) is some(child) and comes_before(heap[child], heap[at]) {
    heap.swap(at, child)
    at = child
  }

  first
}

fn earlier_child(heap: [Entry], parent: Size) -> Size? {
  (left, right) = (2 * parent + 1, 2 * parent + 2)
  if left >= heap.size { return none }
  if right < heap.size and comes_before(heap[right], heap[left]) { right } else { left }
}

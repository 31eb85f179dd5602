// Changes in the order that they're to be made. A repeat has one entry, for its next time.

import bytes { Bytes }
import json { Json }
import ./change { Action, Change, falls_at_first, falls_no_earlier, rest_falls_later }
import ./exact { Exact, order_chains, same_compares_alike }
import ./fraction { Fraction }

part proofs/queue

// `rank` is how many changes were given before this one.
pub data Entry { change: Change, rank: Size } where change.is_ever_made() and change.moves_forward()

// The entries are a binary heap. The standard Heap has no ==, which callers use on states.
pub type Queue { entries: List<Entry>, next_rank: Size }
  claim is_ordered(@entries)

// One of the changes is still to be made at this time.
pub spec fn Queue.has_time(self, time: Exact) -> Bool {
  any entry in @entries { entry.change.falls_at(time) }
}

pub data SavedQueue { entries: List<Entry>, next_rank: Size }

pub SavedQueue is Json, Bytes

pub Queue is StandIn {
  rejection = "must have a next rank that's above its entries' ranks"

  fn stand_in(self) -> SavedQueue { SavedQueue { entries: @entries, next_rank: @next_rank } }

  fn from_stand_in(take saved: SavedQueue) -> Queue? {
    var queue = Queue { entries: [], next_rank: saved.next_rank }
    for entry in take saved.entries {
      if entry.rank >= queue.next_rank { return none }
      push(edit queue.entries, entry)
    }

    queue
  }
}

pub fn Queue.new() -> Queue { Queue { entries: [], next_rank: 0 } }

pub fn Queue.add(edit self, change: Change) {
  claim every time: Exact {
    @has_time(time) == ((old self).has_time(time) or change.falls_at(time))
  }

  claim every count: Size {
    if (old self).has_variables(count) and change.action.flaw(count) is none {
      @has_variables(count)
    }
  }

  push(edit @entries, Entry { change, rank: @next_rank })
  @next_rank += 1
}

pub fn Queue.next_time(self) -> Fraction? { @entries.first()?.change.time }

// Returns the next time, unless that's after `until`.
pub fn Queue.next_by(self, until: Fraction) -> Fraction? {
  claim if result is some(next) { next.exact().is_at_most(until.exact()) }
  claim every time: Exact {
    if result is some(next) and time.is_same(next.exact()) { @has_time(time) }
  } by {
    falls_at_first(@entries[0].change, time)
  }

  claim every time: Exact {
    if @has_time(time) {
      if result is some(next) {
        next.exact().is_at_most(time)
      } else {
        until.exact().is_below(time)
      }
    }
  } by {
    nothing_precedes_root(self, time)
    order_chains(until.exact(), @entries[0].time(), time)
  }

  next = try @next_time()
  if until.is_less_than(next) { none } else { next }
}

pub fn Queue.has_had_changes(self) -> Bool { @next_rank > 0 }

// These are in no particular order.
pub fn Queue.changes(self) -> List<Change> { @entries.map(entry => entry.change) }

pub fn Queue.has_variables(self, count: Size) -> Bool {
  @entries.all(entry => entry.change.action.flaw(count) is none)
}

// Removes what's due by this time, and returns it in order.
pub fn Queue.take_due(edit self, now: Fraction) -> List<Action> {
  claim every time: Exact {
    @has_time(time) == ((old self).has_time(time) and now.exact().is_below(time))
  }

  claim every count: Size {
    if (old self).has_variables(count) { @has_variables(count) }
  }

  var actions = List<Action>()
  while @next_by(now) is not none {
    invariant every time: Exact {
      if now.exact().is_below(time) { @has_time(time) == (old self).has_time(time) }
    }

    prove every time: Exact {
      if now.exact().is_below(time) { @entries[0].time().is_below(time) }
    } by {
      order_chains(@entries[0].time(), now.exact(), time)
    }

    actions.push(@take_first())
  }

  actions
}

fn Queue.take_first(edit self) -> Action {
  require not @entries.is_empty()

  claim every time: Exact {
    if (old @entries[0]).time().is_below(time) { @has_time(time) == (old self).has_time(time) }
  }

  claim every count: Size {
    if (old self).has_variables(count) { @has_variables(count) }
  }

  Entry { change, rank } = pop(edit @entries)
  left = change.rest()
  prove every time: Exact {
    if change.time.exact().is_below(time) {
      change.falls_at(time) == (left is some(rest) and rest.falls_at(time))
    }
  } by {
    rest_falls_later(change, left, time)
  }

  if left is some(rest) { push(edit @entries, Entry { change: rest, rank }) }
  change.action
}

fn comes_before(a: Entry, b: Entry) -> Bool {
  claim if result { a.time().is_at_most(b.time()) } else { b.time().is_at_most(a.time()) }

  (time, other) = (a.change.time, b.change.time)
  if a.rank < b.rank { not other.is_less_than(time) } else { time.is_less_than(other) }
}

fn push(edit heap: List<Entry>, take entry: Entry) {
  proved require is_ordered(heap)

  claim is_ordered(heap) and has_one_more(heap, old heap, old entry)

  var at = heap.size
  heap.push(entry)
  while at > 0 and comes_before(heap[at], heap[(at - 1) / 2]) {
    // Only the new entry can be out of order.
    invariant 0 <= at < heap.size and is_rising(heap, at)

    spec before = heap
    heap.swap(at, (at - 1) / 2)
    proof rises(before, heap, at)
    at = (at - 1) / 2
  }
}

fn pop(edit heap: List<Entry>) -> Entry {
  require not heap.is_empty()
  proved require is_ordered(heap)

  claim is_ordered(heap) and identical(result, old heap[0]) and has_one_more(old heap, heap, result)

  first = heap.swap_remove(0)
  var at = 0
  while earlier_child(heap, at) is some(child) {
    // Only the entry that took the first one's place can be out of order.
    invariant 0 <= at and is_sinking(heap, at)

    if not comes_before(heap[child], heap[at]) {
      proof has_sunk(heap, at, child)
      break
    }

    spec before = heap
    heap.swap(at, child)
    proof sinks(before, heap, at, child)
    at = child
  }

  first
}

fn earlier_child(heap: [Entry], parent: Size) -> Size? {
  claim if result is some(child) {
    is_earlier_child(heap, parent, child)
  } else {
    2 * parent + 1 >= heap.size
  }

  (left, right) = (2 * parent + 1, 2 * parent + 2)
  if left >= heap.size { return none }
  if right < heap.size and comes_before(heap[right], heap[left]) { right } else { left }
}

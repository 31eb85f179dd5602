// Why the heap stays in order of time, and neither loses an entry nor makes one up.

part of queue

spec fn Entry.time(self) -> Exact { @change.time.exact() }

spec fn precedes(heap: [Entry], earlier: Int, later: Int) -> Bool {
  0 <= earlier < heap.size
    and 0 <= later < heap.size
    and heap[earlier].time().is_at_most(heap[later].time())
}

spec fn is_ordered(heap: [Entry]) -> Bool {
  every i in 1..heap.size { precedes(heap, (i - 1) / 2, i) }
}

// Only the entry at `at` can be too early for its place.
spec fn is_rising(heap: [Entry], at: Int) -> Bool {
  is_bridged(heap, at) and every i in 1..heap.size { i == at or precedes(heap, (i - 1) / 2, i) }
}

// Only the entry at `at` can be too late for its place.
spec fn is_sinking(heap: [Entry], at: Int) -> Bool {
  is_bridged(heap, at)
    and every i in 1..heap.size { (i - 1) / 2 == at or precedes(heap, (i - 1) / 2, i) }
}

spec fn is_bridged(heap: [Entry], at: Int) -> Bool {
  at == 0 or precedes_children(heap, (at - 1) / 2, at)
}

spec fn precedes_children(heap: [Entry], earlier: Int, parent: Int) -> Bool {
  (2 * parent + 1 >= heap.size or precedes(heap, earlier, 2 * parent + 1))
    and (2 * parent + 2 >= heap.size or precedes(heap, earlier, 2 * parent + 2))
}

spec fn is_earlier_child(heap: [Entry], parent: Int, child: Int) -> Bool {
  0 < child < heap.size and (child - 1) / 2 == parent and precedes_children(heap, child, parent)
}

spec fn is_swap(before: [Entry], after: [Entry], a: Int, b: Int) -> Bool {
  0 <= a < before.size
    and 0 <= b < before.size
    and identical(after, before.with_item_at(a, before[b]).with_item_at(b, before[a]))
}

spec fn holds(heap: [Entry], entry: Entry) -> Bool {
  any other in heap { identical(other, entry) }
}

spec fn has_one_more(more: [Entry], fewer: [Entry], extra: Entry) -> Bool {
  holds(more, extra)
    and (every entry in fewer { holds(more, entry) })
    and every entry in more { identical(entry, extra) or holds(fewer, entry) }
}

proof fn rises(before: [Entry], after: [Entry], at: Int) {
  spec parent = (at - 1) / 2

  require at > 0,
    is_rising(before, at),
    precedes(before, at, parent),
    is_swap(before, after, at, parent)

  claim is_rising(after, parent)

  precedes_in_turn(before, at, parent)
  if parent > 0 { precedes_in_turn(before, (parent - 1) / 2, parent) }
}

proof fn sinks(before: [Entry], after: [Entry], at: Int, child: Int) {
  require is_sinking(before, at), is_earlier_child(before, at, child), precedes(before, child, at)
  require is_swap(before, after, at, child)

  claim is_sinking(after, child)
}

proof fn has_sunk(heap: [Entry], at: Int, child: Int) {
  require is_sinking(heap, at), is_earlier_child(heap, at, child), precedes(heap, at, child)

  claim is_ordered(heap)

  precedes_in_turn(heap, at, child)
}

proof fn precedes_in_turn(heap: [Entry], a: Int, b: Int) {
  require precedes(heap, a, b)

  claim every c in 0..heap.size {
    if precedes(heap, b, c) { precedes(heap, a, c) }
  }
}

proof fn root_precedes(heap: [Entry], at: Int) {
  require is_ordered(heap), 0 <= at < heap.size
  decreases at

  claim precedes(heap, 0, at)

  if at > 0 { root_precedes(heap, (at - 1) / 2) }
}

proof fn nothing_precedes_root(queue: Queue, time: Exact) {
  require queue.has_time(time)

  claim queue.entries[0].time().is_at_most(time)

  prove every i, entry in queue.entries {
    if entry.change.falls_at(time) { queue.entries[0].time().is_at_most(time) }
  } by {
    root_precedes(queue.entries, i)
    falls_no_earlier(entry.change, time)
  }
}

import json

fn mark(time: Int, label: Int) -> Change { Change.set(Fraction(time), label, 0.0) }

test "changes come out by time, and a repeat keeps its place at each tie" {
  var queue = Queue()
  changes = [mark(3, 0), mark(1, 1).repeated(Fraction(2), 2), mark(3, 2), mark(1, 3)]
  for change in changes { queue.add(change) }

  expect queue.next_time() == Fraction(1)
  expect queue.take_due(Fraction(1)) == [1, 3].map(i => changes[i].action)
  expect queue.next_time() == Fraction(3)
  expect queue.take_due(Fraction(3)) == [0, 1, 2].map(i => changes[i].action)
  expect queue.next_time() is none
}

test "any changes come out as a stable sort has them" (times: List<u8>) {
  changes = List.filled_by(times.size, i => mark(times[i] % 16, i))
  var queue = Queue()
  for change in changes { queue.add(change) }

  expect queue.take_due(Fraction(16))
    == changes.sorted_by(change => change.time.to_float()).map(change => change.action)
}

test "a saved queue isn't read if a repeat or a rank makes no sense" {
  var queue = Queue()
  queue.add(mark(1, 0).repeated(Fraction(5), 2))
  queue.add(mark(2, 1))
  text = json.encode(queue)
  expect json.try_decode<Queue>(text) is some(restored) and restored == queue

  (before, after) = each(
    (`"period":"5"`, `"period":"0"`),
    (`"times":2`, `"times":0`),
    (`"next_rank":2`, `"next_rank":1`),
  )

  expect text.contains(before) and json.try_decode<Queue>(text.replace(before, after)) is none
}

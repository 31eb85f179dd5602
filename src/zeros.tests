const margin = 1e-9
const below = Zeroing { side: :below }

fn Zeros.counts_own(self, value: F64) -> Bool {
  @apply(below, [value], is_from_past: false) == [0.0]
}

test "a value from the past counts as zero within the margin, on the chosen side" {
  expect Zeros(margin).apply(below, [-1e-9, -2e-9, 1e-9], is_from_past: true) == [0.0, -2e-9, 1e-9]
}

test "a step's own value counts from when the steps are stuck, until none is small" {
  var zeros = Zeros(margin)
  expect not zeros.note_overshoot(is_stuck: false) and not zeros.counts_own(-1e-10)
  expect zeros.note_overshoot(is_stuck: true) and zeros.counts_own(-1e-10)
  expect not zeros.note_overshoot(is_stuck: true)

  zeros.note_step([1.0, 1e-10])
  expect zeros.counts_own(-1e-10)
  zeros.note_step([1.0, 0.0])
  expect not zeros.counts_own(-1e-10)
}

test "so does any value of a variable that has only just left zero" {
  var zeros = Zeros(margin), rises = Rises()
  rises.watch([0.0], now: 0, due: 1000)
  expect zeros.note_overshoot(is_stuck: true)

  zeros.note_try(1, rises)
  expect zeros.counts_own(-1.0)
  zeros.note_try(999, rises)
  expect not zeros.counts_own(-1.0)
}

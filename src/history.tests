fn flat(from: Int, to: Int) -> History { History.constant(Fraction(from), Fraction(to), [1.0]) }

test "the missing span runs from the longest delay's reach to the history's start" {
  expect flat(3, 5).missing_span([Fraction(1), Fraction(7, 3), Fraction(9, 4)])
    == Span { from: Fraction(8, 3), to: Fraction(3) }
}

test "a history exactly as long as the longest delay is enough, and a hair less isn't" {
  expect flat(3, 5).missing_span([Fraction(2), Fraction(1)]) is none
  expect flat(3, 5).missing_span([Fraction(2).plus(Fraction(1, Int.max_value()))]) is not none
}

test "a single point is enough only if nothing is delayed" {
  expect flat(0, 0).missing_span([]) is none and flat(0, 0).missing_span([Fraction(0)]) is none
  expect flat(0, 0).missing_span([Fraction(1)]) == Span { from: Fraction(-1), to: Fraction(0) }
}

test "a stroke that's refused leaves the history as it was" {
  var history = flat(-1, 0)
  expect history.hold_until(Fraction(each(-1, 0))) fails :not_forward(_)
  expect history.line_to(Fraction(1), [1.0, 2.0]) fails :wrong_size(Sizes { expected: 1, found: 2 })
  expect history.line_to(Fraction(1), [F64.nan()]) fails :not_finite(_)
  expect history.jump_to([F64.infinity()]) fails :not_finite(_)
  expect history.jump_to([]) fails :wrong_size(_)
  expect history == flat(-1, 0)
}

test "only what the longest delay reaches is put on the grid" {
  var history = flat(-9, -4)
  history.line_to(Fraction(-1), [7.0])
  history.jump_to([2.0])
  history.hold_until(Fraction(0))

  delays = [Fraction(1), Fraction(4)]
  kinks = history.kinks_in_reach(delays)
  expect kinks == [Fraction(-1), Fraction(0)]

  grid = Grid(Fraction(0), delays, kinks)
  past = history.past_in_reach(delays, grid, Tolerance {})
  expect grid.time_of(past.start) == Fraction(-4) and past.end == 0
  expect past.pieces.map(piece => piece.curves[0])
    == [Quartic { first: 1.0, rise: 6.0 }, Quartic { first: 2.0 }]
}

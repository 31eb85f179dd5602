test "each action changes just its own variable" {
  (change, expected) = each(
    (Change.add(Fraction(0), 1, 3.0), 8.0),
    (Change.multiply(Fraction(0), 1, 3.0), 15.0),
    (Change.set(Fraction(0), 1, 3.0), 3.0),
    (Change.switch(Fraction(0)), 5.0),
  )

  var values = [4.0, 5.0, 6.0]
  expect change.action.apply(edit values) and values == [4.0, expected, 6.0]
}

test "a repeat counts down, unless it has no end" {
  (first, second, period) =
    (Change.switch(Fraction(1, 2)), Change.switch(Fraction(5, 6)), Fraction(1, 3))
  expect first.repeated(period).rest() == second.repeated(period)
  expect first.repeated(period, 2).rest() == second.repeated(period, 1)
  expect first.repeated(period, 1).rest() is none and first.rest() is none
}

test "a refusal says which change, and why" {
  changes = [Change.switch(Fraction(0)), Change.add(Fraction(0), each(-1, 2), 1.0)]
  expect verify_changes(changes, Fraction(0), 2) fails bad
    and "{bad}" == "the change at index 1 is refused: its variable doesn't exist"
}

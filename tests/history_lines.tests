// It makes no difference how long before the delays' reach a hold or a line begins.

import dde { Fraction, History, solve }
import ./helpers { feedback, held }

test "a hold of a billion seconds serves a delay of a nanosecond" {
  history = History.constant(Fraction(-1_000_000_000), Fraction(0), [1.0])
  run = solve([Fraction(1, 1_000_000_000)], history, Fraction(1), feedback)
  expect run.state.values[0].is_near(0.36788, 1e-5)
}

test "a line can begin 10^18 delays ago" {
  var history = History(Fraction(-Int(10).pow(18)), [0.0])
  history.line_to(Fraction(0), [1.0])
  run = solve([Fraction(1)], history, Fraction(2), feedback)
  expect run.state.values[0].is_near(-0.5, 1e-5)
  expect run.echoes.map(echo => echo.time) == [Fraction(1), Fraction(2)]
}

// This goes past the largest float.
type Digits = u16 where it <= 400

fn long_ago(digits: Digits) -> Fraction {
  Fraction.parse("-7{"0".repeat(digits)}/3") else panic("it's a fraction")
}

test "a hold gives the same run, however long ago it begins" (digits: Digits, value: i8) {
  runs = [long_ago(digits), Fraction(-1)].map(start => {
    solve(
      [Fraction(1)],
      History.constant(start, Fraction(0), [F64(value)]),
      Fraction(1, 2),
      feedback,
    )
  })

  expect runs[0] == runs[1]
}

// The line's first value is so large that adding its last would round that away.
test "a line is read as accurately, however long ago it begins" (
  digits: u8,
  slope: i8,
  last: i8,
  held: u8,
) {
  (start, corner) = (long_ago(digits), Fraction(-Int(held), 257))
  var history = History(start, [F64(last) + F64(slope) * start.minus(corner).to_float()])
  history.line_to(corner, [F64(last)])
  history.jump_to([0.0])
  if held > 0 { history.hold_until(Fraction(0)) }

  reached = 1.0 + corner.to_float()
  area = reached * (F64(last) - F64(slope) * reached / 2.0)
  expect solve([Fraction(1)], history, Fraction(1), feedback).state.values[0].is_near(-area, 1e-9)
}

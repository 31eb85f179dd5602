// A level that's never negative can be a little past zero as it's solved, and the rate may take its
// root. That mustn't fail the run, unless the level really does go past.

import dde { Change, Fraction, History, solve, solve_with }
import ./schedule_echoes { held }

test "a drug's delayed effect lasts for three days" {
  dose = Change.add(Fraction(0), 0, 100.0)
  run = solve_with([Fraction(3)], held(3, [0.0, 0.0]), [dose], Fraction(72), (_, y, delayed) => {
    x = delayed[0][0].pow(1.5)
    [-y[0], x / (1.0 + x)]
  })

  expect run.state.values[1].is_near(4.6058, 0.001)
}

test "the root of a delayed decay adds up" {
  delay = each(3, 4, 5, 7, 10)
  run = solve([Fraction(delay)], held(delay, [1.0, 0.0]), Fraction(100), (_, y, delayed) => {
    [-y[0], delayed[0][0].sqrt()]
  })

  expect run.state.values[1].is_near(F64(delay + 2), 0.01)
}

test "so does the root of a history that begins tiny" {
  history = History.curve(Fraction(-30), Fraction(0), t => [(2.0 * t).exp()])
  run = solve([Fraction(30)], history, Fraction(30), (_, _, delayed) => [delayed[0][0].sqrt()])
  expect run.state.values[0].is_near(2.0, 0.001)
}

// Each compartment drains into the next, and the last variable adds up the root of the last one.
fn chain_and_root(_time: F64, y: [F64], _delayed: [List<F64>]) -> List<F64> {
  last = y.size - 2
  List.filled_by(last + 1, i => if i == 0 { -y[0] } else { y[i - 1] - y[i] }) + [y[last].sqrt()]
}

test "so does the root of a compartment that begins empty" {
  (count, total) = each((5, 28.5887), (7, 26.2952))
  history = History(Fraction(0), List.filled(count + 1, 0.0))
  run = solve_with([], history, [Change.add(Fraction(0), 0, 100.0)], Fraction(10), chain_and_root)
  expect run.state.values[count].is_near(total, 0.001)
}

test "a level that really goes negative still fails there" {
  expect solve([Fraction(1)], held(1, [1.0, 0.0]), Fraction(3), (_, _, delayed) => {
    [-1.0, delayed[0][0].sqrt()]
  }) fails :not_finite(time) and time.is_near(2.0, 0.001)
}

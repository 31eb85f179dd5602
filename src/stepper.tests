import ./grid { Delay, FloatGrid, resolution }

const unit: i128 = 1000

// The past is 1 from time -2 to -1, and 3 from then until 0.
fn past_with_jump() -> Past {
  var past = Past(-2 * unit)
  past.add(Piece { start: -2 * unit, end: -unit, curves: [Quartic { first: 1.0 }] })
  past.add(Piece { start: -unit, end: 0, curves: [Quartic { first: 3.0 }] })
  past
}

fn stepper_for(take delays: List<Delay>) -> Stepper {
  grid = FloatGrid { origin: 0.0, ticks_per_unit: F64(unit), from: 0.0, to: 9.0 }
  Stepper {
    equation: Equation(delays, grid, 1),
    tolerance: Tolerance {},
    values: [1.0],
    next_length: unit,
    zeros: Zeros(0.0),
  }
}

test "a step that ends on a jump's echo reads the values before the jump" {
  var stepper = stepper_for([2 * unit])
  piece = stepper.step(past_with_jump(), unit, (_, _, delayed) => [delayed[0][0]])
  expect piece.end == unit and stepper.values[0].is_near(2.0, 1e-14)
  expect stepper.slope is none
}

test "a step that starts on a jump's echo reads the values after the jump" {
  var stepper = stepper_for([unit])
  piece = stepper.step(past_with_jump(), unit, (_, _, delayed) => [delayed[0][0]])
  expect piece.end == unit and stepper.values[0].is_near(4.0, 1e-14)
}

test "a step is shortened until it meets the tolerance" {
  var stepper = stepper_for([0])
  piece = stepper.step(past_with_jump(), unit, (_, _, delayed) => [-5.0 * delayed[0][0]])
  expect piece.end < unit / 10
  expect stepper.values[0].is_near((-5.0 * F64(piece.end) / F64(unit)).exp(), 1e-6)
}

test "a step meets the tolerance all along its curve, whatever length is tried first" {
  tolerance = Tolerance { relative: F64.epsilon(), absolute: 1e-6 }
  grid = FloatGrid { origin: 0.0, ticks_per_unit: F64(resolution), from: 0.0, to: 9.0 }
  next_length = resolution / 100 * each(1..=100)
  equation = Equation([], grid, 1)
  var stepper = Stepper { equation, tolerance, values: [1.0], next_length, zeros: Zeros(0.0) }
  piece = stepper.step(Past(0), 9 * resolution, (time, _, _) => [5.0 * time.powi(4)])
  for i in 0..=20 {
    share = F64(i) / 20.0
    time = share * grid.length_of(piece.end)
    expect piece.curves[0].at(share).is_near(1.0 + time.powi(5), 1e-6)
  }
}

test "a step of a few ticks has its stages at their own times" {
  var past = Past(-unit), stepper = stepper_for([unit])
  past.add(Piece { start: -unit, end: 0, curves: [Quartic { first: 0.0, rise: 1.0 }] })
  ticks = i128(each(1..=7))
  piece = stepper.step(past, ticks, (time, _, delayed) => [1e6 * (time + delayed[0][0])])
  expect piece.end == ticks and stepper.values[0].is_near(F64(1 + ticks * ticks), 1e-12)
}

test "it gives up when even one tick is too long" {
  var stepper = stepper_for([])
  past = past_with_jump()
  expect stepper.step(past, unit, (_, y, _) => [-1e6 * y[0]]) fails Problem.step_too_small(_)
  expect stepper.step(past, unit, (_, _, _) => [F64.nan()]) fails Problem.not_finite(_)
}

// One step of y' = -y² cos t from y(0) = 1, whose solution is 1 / (1 + sin t).
fn step_of(length: F64) -> Trial {
  tolerance = Tolerance { relative: 0.0, absolute: 1.0 }
  trial = try_step([1.0], [-1.0], length, tolerance, (node, y) => {
    [-y[0] * y[0] * (length * node.share()).cos()]
  })

  trial else panic("the step is finite")
}

fn error_at(share: F64, length: F64) -> F64 {
  (step_of(length).curves[0].at(share) - 1.0 / (1.0 + (share * length).sin())).abs()
}

// A wrong coefficient would lower one of these orders.
test "errors shrink with the step as a fifth-order method's should" {
  expect (error_at(1.0, 0.02) / error_at(1.0, 0.01)).log2() > 5.7
  expect (error_at(0.3, 0.02) / error_at(0.3, 0.01)).log2() > 4.7
  expect (step_of(0.02).error / step_of(0.01).error).log2().is_near(5.0, 0.3)
}

test "the last slope is the one at the step's result" {
  trial = step_of(0.1)
  y = trial.curves[0].at(1.0)
  expect trial.end_slope == [-y * y * F64(0.1).cos()]
}

test "a slope that isn't finite spoils the step, and is never passed on" {
  bad_call = each(1..=8)
  var calls = 0
  trial = try_step([1.0], [1.0], 0.1, Tolerance {}, (_, y) => {
    expect y[0].is_finite()
    calls += 1
    [if calls == bad_call { F64.nan() } else { 1.0 }]
  })

  expect trial is none
}

test "the error estimate covers the whole curve" {
  tolerance = Tolerance { relative: 0.0, absolute: 1.0 }
  trial = try_step([0.0], [0.0], 1.0, tolerance, (node, _) => { [5.0 * node.share().powi(4)] })

  share = F64(each(0..=20)) / 20.0
  expect trial is some(step) and step.curves[0].at(share).is_near(share.powi(5), step.error)
}

test "the method's own estimate counts, even if the curve passes both of its checks" {
  tolerance = Tolerance { relative: 0.0, absolute: 1.0 }
  first = try_step([0.0], [1.0], 1.0, tolerance, (_, _) => [0.0]) else panic("the step is finite")
  var calls = 0
  second = try_step([0.0], [1.0], 1.0, tolerance, (node, _) => {
    calls += 1
    [if calls <= stages.size { 0.0 } else { first.curves[0].slope_at(node.share()) }]
  })

  expect second?.error == 71.0 / 57600.0
}

// One step of Dormand and Prince's fifth-order method, with its fourth-order error estimate and
// interpolant. The coefficients are from Hairer, Nørsett and Wanner, "Solving Ordinary Differential
// Equations I", sections II.5 and II.6. Nothing here knows about delays.

import ./piece { Quartic }
import ./tolerance { Tolerance }

// How far through the step a stage is. It's kept exact so that it can be turned into a tick.
pub data Node { numerator: Int, denominator: Int } where 1 <= numerator <= denominator <= 10

data Stage { node: Node, weights: List<F64> }

// These follow the slope at the start. The last one's values are the step's result, so its slope
// can start the next step.
const stages: List<Stage> = [
  stage(1, 5, [1.0 / 5.0]),
  stage(3, 10, [3.0 / 40.0, 9.0 / 40.0]),
  stage(4, 5, [44.0 / 45.0, -56.0 / 15.0, 32.0 / 9.0]),
  stage(8, 9, [19372.0 / 6561.0, -25360.0 / 2187.0, 64448.0 / 6561.0, -212.0 / 729.0]),
  stage(1, 1, [9017.0 / 3168.0, -355.0 / 33.0, 46732.0 / 5247.0, 49.0 / 176.0, -5103.0 / 18656.0]),
  stage(1, 1, result_weights),
]

const result_weights: List<F64> = [
  35.0 / 384.0,
  0.0,
  500.0 / 1113.0,
  125.0 / 192.0,
  -2187.0 / 6784.0,
  11.0 / 84.0,
]

const error_weights: List<F64> = [
  71.0 / 57600.0,
  0.0,
  -71.0 / 16695.0,
  71.0 / 1920.0,
  -17253.0 / 339200.0,
  22.0 / 525.0,
  -1.0 / 40.0,
]

const bend_weights: List<F64> = [
  -12715105075.0 / 11282082432.0,
  0.0,
  87487479700.0 / 32700410799.0,
  -10690763975.0 / 1880347072.0,
  701980252875.0 / 199316789632.0,
  -1453857185.0 / 822651844.0,
  69997945.0 / 29380423.0,
]

fn stage(numerator: Int, denominator: Int, take weights: List<F64>) -> Stage {
  Stage { node: Node { numerator, denominator }, weights }
}

pub data Trial {
  curves: List<Quartic>,
  end_slope: List<F64>,
  // The worst variable's estimated error, as a multiple of what the tolerance allows.
  error: F64,
}

// Tries a step of this length. Returns none if it meets a number that isn't finite.
pub fn try_step<E>(
  values: [F64],
  slope: [F64],
  length: F64,
  tolerance: Tolerance,
  slope_at: fn(Node, [F64]) -> List<F64> fails E,
) -> Trial? fails E {
  claim if succeeds and result is some(trial) { trial.curves.size == values.size }

  var slopes = List<List<F64>>(), reached = copy values
  slopes.reserve(stages.size + 1)
  slopes.push(slope)
  for next in stages {
    for i, value in values {
      reached[i] = value + length * combine(next.weights, slopes, i)
      if not reached[i].is_finite() { return none }
    }

    slopes.push(slope_at(next.node, reached))
  }

  var curves = List<Quartic>(), error = 0.0
  for i, value in values {
    curve = interpolate(value, length, slopes, i)
    estimate = length * combine(error_weights, slopes, i)
    if not estimate.is_finite() or not curve.bends.all(bend => bend.is_finite()) { return none }
    error = max(error, tolerance.weigh(estimate, max(value.abs(), reached[i].abs())))
    curves.push(curve)
  }

  Trial { curves, end_slope: slopes.remove(stages.size), error }
}

// Returns a curve that has the step's value and slope at each end.
fn interpolate(first: F64, length: F64, slopes: [List<F64>], variable: Size) -> Quartic {
  rise = length * combine(result_weights, slopes, variable)
  start_bend = length * slopes[0][variable] - rise
  end_bend = rise - length * slopes[stages.size][variable] - start_bend
  middle_bend = length * combine(bend_weights, slopes, variable)
  Quartic { first, rise, bends: [start_bend, end_bend, middle_bend] }
}

fn combine(weights: [F64], slopes: [List<F64>], variable: Size) -> F64 {
  var sum = 0.0
  for i, weight in weights { sum += weight * slopes[i][variable] }
  sum
}

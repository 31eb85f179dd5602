// One step of Dormand and Prince's fifth-order method, with its fourth-order error estimate and
// interpolant. The coefficients are from Hairer, Nørsett and Wanner, "Solving Ordinary Differential
// Equations I", sections II.5 and II.6. Nothing here knows about delays.

import ./piece { Quartic }
import ./tolerance { Tolerance }

// How far through the step a stage is. It's kept exact so that it can be turned into a tick.
pub data Node { numerator: Int, denominator: Int } where 1 <= numerator <= denominator <= prime

fn Node.share(self) -> F64 { F64(@numerator) / F64(@denominator) }

data Stage { node: Node, weights: List<F64> }

// These follow the slope at the start. The last one's values are the step's result, so its slope
// can start the next step.
const stages: List<Stage> = [
  stage(1, 5, [1.0 / 5.0]),
  stage(3, 10, [3.0 / 40.0, 9.0 / 40.0]),
  stage(4, 5, [44.0 / 45.0, -56.0 / 15.0, 32.0 / 9.0]),
  stage(8, 9, [19372.0 / 6561.0, -25360.0 / 2187.0, 64448.0 / 6561.0, -212.0 / 729.0]),
  stage(1, 1, [9017.0 / 3168.0, -355.0 / 33.0, 46732.0 / 5247.0, 49.0 / 176.0, -5103.0 / 18656.0]),
  stage(1, 1, result_weights),
]

const result_weights: List<F64> = [
  35.0 / 384.0,
  0.0,
  500.0 / 1113.0,
  125.0 / 192.0,
  -2187.0 / 6784.0,
  11.0 / 84.0,
]

const error_weights: List<F64> = [
  71.0 / 57600.0,
  0.0,
  -71.0 / 16695.0,
  71.0 / 1920.0,
  -17253.0 / 339200.0,
  22.0 / 525.0,
  -1.0 / 40.0,
]

const bend_weights: List<F64> = [
  -12715105075.0 / 11282082432.0,
  0.0,
  87487479700.0 / 32700410799.0,
  -10690763975.0 / 1880347072.0,
  701980252875.0 / 199316789632.0,
  -1453857185.0 / 822651844.0,
  69997945.0 / 29380423.0,
]

// Every stage is at a whole number of ninetieths, so a step that spans a multiple of 90 cycles
// would see a constant. The other places that it looks at are fractions of this prime. Their
// numerators came from a search for those that meet such a cycle at well spread phases.
const prime = 1_000_000_007

fn uneven(numerator: Int) -> Node { Node { numerator, denominator: prime } }

// The method's own estimate is for the step's end, but delays and callers read the curve all along
// it, where the error can be dozens of times as large. So the curve's slope is compared with the
// true one at two points. To leading order its error is s²(1 - s)²(a + bs), and whatever a and b
// are, that's under a third of the worse mismatch at these two.
const checkpoints = [uneven(205_929_067), uneven(792_677_482)]
const error_per_mismatch = 1.0 / 3.0

// Both checkpoints can fall where a cycle is flat. With these too, a step sees a cycle that its
// stages are in time with at as many phases as it sees any other.
pub const extra_checkpoints = [121_147_863, 421_503_403, 520_734_139, 652_475_418].map(uneven)

fn stage(numerator: Int, denominator: Int, take weights: List<F64>) -> Stage {
  Stage { node: Node { numerator, denominator }, weights }
}

pub data Trial {
  curves: List<Quartic>,
  end_slope: List<F64>,
  // Each variable's estimated error.
  errors: List<F64>,
  // The worst of those, as a multiple of what the tolerance allows.
  error: F64,
}

// Tries a step of this length. Returns none if it meets a number that isn't finite.
pub fn try_step<E>(
  values: [F64],
  slope: [F64],
  length: F64,
  tolerance: Tolerance,
  slope_at: fn(Node, [F64]) -> List<F64> fails E,
) -> Trial? fails E {
  claim if succeeds and result is some(trial) { trial.curves.size == values.size }

  var slopes = List<List<F64>>(), reached = copy values
  slopes.reserve(stages.size + 1)
  slopes.push(slope)
  for next in stages {
    for i, value in values {
      reached[i] = value + length * combine(next.weights, slopes, i)
      if not reached[i].is_finite() { return none }
    }

    slopes.push(slope_at(next.node, reached))
  }

  curves = List.filled_by(values.size, i => interpolate(values[i], length, slopes, i))
  var errors = List.filled_by(values.size, i => (length * combine(error_weights, slopes, i)).abs())
  for node in checkpoints {
    for i, curve in curves {
      reached[i] = curve.at(node.share())
      if not reached[i].is_finite() { return none }
    }

    for i, true_slope in slope_at(node, reached) {
      if not errors[i].is_finite() { return none }
      errors[i] = max(errors[i], try error_from_slope(curves[i], node.share(), length, true_slope))
    }
  }

  error = worst_error(curves, tolerance, i => errors[i])
  Trial { curves, end_slope: slopes.remove(stages.size), errors, error }
}

// Estimates a curve's error from the true slope at this share of a step of this length. Returns
// none if that isn't finite.
pub fn error_from_slope(curve: Quartic, share: F64, length: F64, true_slope: F64) -> F64? {
  mismatch = curve.slope_at(share) - length * true_slope
  if mismatch.is_finite() { error_per_mismatch * mismatch.abs() } else { none }
}

// Returns the worst of the variables' errors, as a multiple of what the tolerance allows its curve.
pub fn worst_error(curves: [Quartic], tolerance: Tolerance, error_of: fn(Size) -> F64) -> F64 {
  var worst = 0.0
  for i, curve in curves {
    worst = max(worst, tolerance.weigh(error_of(i), curve.magnitude()))
  }

  worst
}

// Returns a curve that has the step's value and slope at each end.
fn interpolate(first: F64, length: F64, slopes: [List<F64>], variable: Size) -> Quartic {
  rise = length * combine(result_weights, slopes, variable)
  start_bend = length * slopes[0][variable] - rise
  end_bend = rise - length * slopes[stages.size][variable] - start_bend
  middle_bend = length * combine(bend_weights, slopes, variable)
  Quartic { first, rise, bends: [start_bend, end_bend, middle_bend] }
}

fn combine(weights: [F64], slopes: [List<F64>], variable: Size) -> F64 {
  var sum = 0.0
  for i, weight in weights { sum += weight * slopes[i][variable] }
  sum
}

// Samples a function in one span, draws curves through the samples, and measures how they miss.

import ../piece { Quartic }
import ../tolerance { Tolerance }

// In a span of fewer floats, the checks would fall on the fitted points and pass anything.
pub const fewest_floats = 64.0

pub fn floats_in(from: F64, to: F64) -> F64 {
  largest = max(from.abs(), to.abs())
  (to - from) / (largest.nextafter(F64.infinity()) - largest)
}

pub fn has_room_to_fit(from: F64, to: F64) -> Bool { floats_in(from, to) >= fewest_floats }

pub data Sample { time: F64, values: List<F64> }

pub fn sample<E>(from: F64, to: F64, share: F64, values_at: fn(F64) -> List<F64> fails E) -> Sample
    fails E {
  time = from + share * (to - from)
  Sample { time, values: values_at(time) }
}

// The share is worked out from the rounded time, or a late start would look like noise.
fn Sample.share(self, from: F64, to: F64) -> F64 { (@time - from) / (to - from) }

// The curves pass through the function at both ends and at these shares of the way, which are
// Chebyshev's points.
const fitted_shares = [0.1464466, 0.5, 0.8535534]

// Returns a curve for each variable, and the samples between the ends that they pass through.
pub fn interpolate<E>(
  from: F64,
  to: F64,
  values_at: fn(F64) -> List<F64> fails E,
) -> (List<Quartic>, List<Sample>) fails E {
  (first, last) = (values_at(from), values_at(to))
  inner = fitted_shares.map(share => sample(from, to, share, values_at))
  curves = List.filled_by(first.size, i => {
    through(first[i], last[i], inner.map(point => (point.share(from, to), point.values[i])))
  })

  (curves, inner)
}

// What's left after the straight line is s(1 - s) times a parabola, which three samples decide.
fn through(first: F64, last: F64, inner: [(F64, F64)]) -> Quartic {
  rise = last - first
  [(s1, g1), (s2, g2), (s3, g3)] = inner.map(((s, value)) => {
    (s, (value - first - s * rise) / (s * (1.0 - s)))
  }) else panic("there are three fitted shares")

  early_slope = (g2 - g1) / (s2 - s1)
  square = ((g3 - g2) / (s3 - s2) - early_slope) / (s3 - s1)
  linear = early_slope - square * (s1 + s2)
  Quartic { first, rise, bends: [g1 - (linear + square * s1) * s1, linear + square, -square] }
}

// One variable's curve over a span is further from a sample than the tolerance allows. `error` is
// how far the sample's `value` is above the curve.
pub data Miss {
  variable: Size,
  curve: Quartic,
  from: F64,
  to: F64,
  time: F64,
  value: F64,
  error: F64,
}

// Returns none if this variable's curve is within the tolerance of the sample.
pub fn Sample.miss(
  self,
  variable: Size,
  curve: Quartic,
  from: F64,
  to: F64,
  tolerance: Tolerance,
) -> Miss? {
  value = @values[variable]
  error = try excess_error(curve, @share(from, to), value, tolerance)
  Miss { variable, curve, from, to, time: @time, value, error }
}

// Returns how far this value is above the curve, if it's further either way than the tolerance.
pub fn excess_error(curve: Quartic, share: F64, value: F64, tolerance: Tolerance) -> F64? {
  error = value - curve.at(share)
  if tolerance.weigh(error, max(curve.magnitude(), value.abs())) <= 1.0 { none } else { error }
}

// The span is about to be too short to fit, so nothing smooth would make a curve miss.
pub fn Miss.is_in_tiny_span(self) -> Bool { floats_in(@from, @to) < 4.0 * fewest_floats }

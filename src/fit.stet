// Fits polynomials to a function, so that a history holds plain data that can be kept and saved.

import ./piece { Quartic }
import ./tolerance { Tolerance }

// The curves pass through the function at both ends and at these shares of the way, which are
// Chebyshev's points.
const fitted_shares = [0.1464466, 0.5, 0.8535534]

// They're checked in between, at uneven places that a periodic function won't line up with.
const checked_shares = [0.0613, 0.3183, 0.6931, 0.9428]

data Sample { share: F64, values: List<F64> }

// In a span of only a few floats, the checks would fall on the fitted points and pass anything.
pub fn has_room_to_fit(from: F64, to: F64) -> Bool {
  largest = max(from.abs(), to.abs())
  to - from >= 64.0 * (largest.nextafter(F64.infinity()) - largest)
}

// Returns a curve for each variable, or none if this span is too long to meet the tolerance.
pub fn fit<E>(
  from: F64,
  to: F64,
  tolerance: Tolerance,
  values_at: fn(F64) -> List<F64> fails E,
) -> List<Quartic>? fails E {
  (first, last) = (values_at(from), values_at(to))
  inner = fitted_shares.map(share => sample(from, to, share, values_at))
  curves = List.filled_by(first.size, i => through(first[i], last[i], inner, i))
  for share in checked_shares {
    checked = sample(from, to, share, values_at)
    for i, curve in curves {
      error = curve.at(checked.share) - checked.values[i]
      size = max(curve.magnitude(), checked.values[i].abs())
      if not (tolerance.weigh(error, size) <= 1.0) { return none }
    }
  }

  curves
}

// The share is worked out again from the rounded time, or a late start would look like noise.
fn sample<E>(from: F64, to: F64, share: F64, values_at: fn(F64) -> List<F64> fails E) -> Sample
    fails E {
  time = from + share * (to - from)
  Sample { share: (time - from) / (to - from), values: values_at(time) }
}

// What's left after the straight line is s(1 - s) times a parabola, which three samples decide.
fn through(first: F64, last: F64, inner: [Sample], variable: Size) -> Quartic {
  rise = last - first
  [(s1, g1), (s2, g2), (s3, g3)] = inner.map(point => {
    s = point.share
    (s, (point.values[variable] - first - s * rise) / (s * (1.0 - s)))
  }) else panic("there are three fitted shares")

  early_slope = (g2 - g1) / (s2 - s1)
  square = ((g3 - g2) / (s3 - s2) - early_slope) / (s3 - s1)
  linear = early_slope - square * (s1 + s2)
  Quartic { first, rise, bends: [g1 - (linear + square * s1) * s1, linear + square, -square] }
}

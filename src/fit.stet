// Fits polynomials to a function, so that a history holds plain data that can be kept and saved.

import ./piece { Quartic }
import ./tolerance { Tolerance }

// The curves pass through the function at both ends and at these shares of the way, which are
// Chebyshev's points.
const fitted_shares = [0.1464466, 0.5, 0.8535534]

// They're checked in between, at uneven places that a periodic function won't line up with.
const checked_shares = [0.0613, 0.3183, 0.6931, 0.9428]

data Sample { share: F64, values: List<F64> }

// In a span of fewer floats, the checks would fall on the fitted points and pass anything.
const fewest_floats = 64.0

// A good fit can differ from a function by this many of its rounding errors.
const roundings = 4.0

pub fn has_room_to_fit(from: F64, to: F64) -> Bool { floats_in(from, to) >= fewest_floats }

fn floats_in(from: F64, to: F64) -> F64 {
  largest = max(from.abs(), to.abs())
  (to - from) / (largest.nextafter(F64.infinity()) - largest)
}

// Fits the spans of one function.
pub type Fitter { tolerance: Tolerance, variables: List<Variable> }

// What the spans so far have shown. A variable is noisy once it has missed the tolerance in one
// that's almost too short to halve. Only then is its rounding allowed for, since many have far
// less.
data Variable { largest: F64 = 0.0, is_noisy: Bool = false }

pub fn Fitter.new(tolerance: Tolerance, variables: Size) -> Fitter {
  Fitter { tolerance, variables: List.filled(variables, Variable {}) }
}

// Returns a curve for each variable, or none if this span is too long to meet the tolerance.
pub fn Fitter.fit<E>(
  edit self,
  from: F64,
  to: F64,
  values_at: fn(F64) -> List<F64> fails E,
) -> List<Quartic>? fails E {
  (first, last) = (values_at(from), values_at(to))
  inner = fitted_shares.map(share => sample(from, to, share, values_at))
  curves = List.filled_by(first.size, i => through(first[i], last[i], inner, i))
  for i, edit variable in @variables {
    variable.largest = max(variable.largest, curves[i].magnitude())
  }

  for share in checked_shares {
    checked = sample(from, to, share, values_at)
    for i, curve in curves {
      error = curve.at(checked.share) - checked.values[i]
      size = max(curve.magnitude(), checked.values[i].abs())
      if @tolerance.weigh(error, size) <= 1.0 { continue }

      edit variable = @variables[i]
      floats = floats_in(from, to)
      if floats < 4.0 * fewest_floats { variable.is_noisy = true }

      // A function rounds the time by a float or two, and its terms can be as large as it ever is.
      rounding = 2.0 * (curve.rise.abs() / floats) + F64.epsilon() * variable.largest
      if not (variable.is_noisy and error.abs() < roundings * rounding) { return none }
    }
  }

  curves
}

// The share is worked out again from the rounded time, or a late start would look like noise.
fn sample<E>(from: F64, to: F64, share: F64, values_at: fn(F64) -> List<F64> fails E) -> Sample
    fails E {
  time = from + share * (to - from)
  Sample { share: (time - from) / (to - from), values: values_at(time) }
}

// What's left after the straight line is s(1 - s) times a parabola, which three samples decide.
fn through(first: F64, last: F64, inner: [Sample], variable: Size) -> Quartic {
  rise = last - first
  [(s1, g1), (s2, g2), (s3, g3)] = inner.map(point => {
    s = point.share
    (s, (point.values[variable] - first - s * rise) / (s * (1.0 - s)))
  }) else panic("there are three fitted shares")

  early_slope = (g2 - g1) / (s2 - s1)
  square = ((g3 - g2) / (s3 - s2) - early_slope) / (s3 - s1)
  linear = early_slope - square * (s1 + s2)
  Quartic { first, rise, bends: [g1 - (linear + square * s1) * s1, linear + square, -square] }
}

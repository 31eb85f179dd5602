// Fits polynomials to a function, so that a history holds plain data that can be kept and saved.

import ./piece { Quartic }
import ./tolerance { Tolerance }

// The curves pass through the function at both ends and at these shares of the way, which are
// Chebyshev's points.
const fitted_shares = [0.1464466, 0.5, 0.8535534]

// They're checked in between, at uneven places that a periodic function won't line up with.
const checked_shares = [0.0613, 0.3183, 0.6931, 0.9428]

// A whole stroke is first looked at in this many places, which leaves them under a thousandth of it
// apart. Each is this far into its own part of the stroke, to keep off the round times at which a
// function such as sin t / t isn't defined.
const surveyed_places = 1024
const surveyed_share = 0.4342945

pub data Sample { time: F64, values: List<F64> }

// The share is worked out from the rounded time, or a late start would look like noise.
fn Sample.share(self, from: F64, to: F64) -> F64 { (@time - from) / (to - from) }

// In a span of fewer floats, the checks would fall on the fitted points and pass anything.
const fewest_floats = 64.0

// A good fit can differ from a function by this many of its rounding errors.
const roundings = 4.0

// If a curve misses by little, then only rounding would make one miss in this share of its span.
const close_up_share = 1e-5

pub fn has_room_to_fit(from: F64, to: F64) -> Bool { floats_in(from, to) >= fewest_floats }

fn floats_in(from: F64, to: F64) -> F64 {
  largest = max(from.abs(), to.abs())
  (to - from) / (largest.nextafter(F64.infinity()) - largest)
}

// Fits the spans of one function.
pub type Fitter { tolerance: Tolerance, variables: List<Variable> }

// What the spans so far have shown. A variable is noisy once it has missed the tolerance in one
// that's too short for any other cause. Only then is its rounding allowed for, since many have far
// less.
data Variable { largest: F64 = 0.0, is_noisy: Bool = false }

pub fn Fitter.new(tolerance: Tolerance, variables: Size) -> Fitter {
  Fitter { tolerance, variables: List.filled(variables, Variable {}) }
}

// Looks at a function all along its stroke, to find the bumps that a span's own checks would miss.
pub fn survey<E>(from: F64, to: F64, values_at: fn(F64) -> List<F64> fails E) -> List<Sample>
    fails E {
  List.filled_by(surveyed_places, i => {
    sample(from, to, (F64(i) + surveyed_share) / F64(surveyed_places), values_at)
  })
}

// Returns a curve for each variable, or none if this span is too long to meet the tolerance. The
// curves have to agree with all that's been `seen` inside the span, and this adds what it sees.
pub fn Fitter.fit<E>(
  edit self,
  from: F64,
  to: F64,
  edit seen: List<Sample>,
  values_at: fn(F64) -> List<F64> fails E,
) -> List<Quartic>? fails E {
  (curves, inner) = interpolate(from, to, values_at)
  for i, edit variable in @variables {
    variable.largest = max(variable.largest, curves[i].magnitude())
  }

  for share in checked_shares { seen.push(sample(from, to, share, values_at)) }
  is_close = seen.all(checked => @agrees(curves, from, to, checked, values_at))
  seen.append(inner)
  if is_close { curves } else { none }
}

// Says whether each curve is as close to this sample as the tolerance or its rounding allows.
fn Fitter.agrees<E>(
  edit self,
  curves: [Quartic],
  from: F64,
  to: F64,
  checked: Sample,
  values_at: fn(F64) -> List<F64> fails E,
) -> Bool fails E {
  for i, curve in curves {
    error = @miss(curve, checked.share(from, to), checked.values[i]) else continue
    floats = floats_in(from, to)
    if floats < 4.0 * fewest_floats { @variables[i].is_noisy = true }

    // A function rounds the time by a float or two, and its terms can be as large as it ever is.
    rounding = 2.0 * (curve.rise.abs() / floats) + F64.epsilon() * @variables[i].largest
    if not (error < roundings * rounding) { return false }
    if @variables[i].is_noisy { continue }

    // Halving can take millions of spans to show up rounding that's close to the tolerance, since
    // many pass by luck. So this skips ahead, to a short span around the sample.
    zoom = max(close_up_share, fewest_floats / floats)
    start = checked.time - zoom * (checked.time - from)
    end = checked.time + zoom * (to - checked.time)
    (close_up, _) = interpolate(start, end, values_at)
    if @miss(close_up[i], checked.share(start, end), checked.values[i]) is none { return false }
    @variables[i].is_noisy = true
  }

  true
}

// Returns how far the curve is from this value, if that's more than the tolerance.
fn Fitter.miss(self, curve: Quartic, share: F64, value: F64) -> F64? {
  error = (curve.at(share) - value).abs()
  if @tolerance.weigh(error, max(curve.magnitude(), value.abs())) <= 1.0 { none } else { error }
}

// Returns a curve for each variable, and the samples between the ends that they pass through.
fn interpolate<E>(
  from: F64,
  to: F64,
  values_at: fn(F64) -> List<F64> fails E,
) -> (List<Quartic>, List<Sample>) fails E {
  (first, last) = (values_at(from), values_at(to))
  inner = fitted_shares.map(share => sample(from, to, share, values_at))
  curves = List.filled_by(first.size, i => {
    through(first[i], last[i], inner.map(point => (point.share(from, to), point.values[i])))
  })

  (curves, inner)
}

fn sample<E>(from: F64, to: F64, share: F64, values_at: fn(F64) -> List<F64> fails E) -> Sample
    fails E {
  time = from + share * (to - from)
  Sample { time, values: values_at(time) }
}

// What's left after the straight line is s(1 - s) times a parabola, which three samples decide.
fn through(first: F64, last: F64, inner: [(F64, F64)]) -> Quartic {
  rise = last - first
  [(s1, g1), (s2, g2), (s3, g3)] = inner.map(((s, value)) => {
    (s, (value - first - s * rise) / (s * (1.0 - s)))
  }) else panic("there are three fitted shares")

  early_slope = (g2 - g1) / (s2 - s1)
  square = ((g3 - g2) / (s3 - s2) - early_slope) / (s3 - s1)
  linear = early_slope - square * (s1 + s2)
  Quartic { first, rise, bends: [g1 - (linear + square * s1) * s1, linear + square, -square] }
}

// Allows for the rounding that any function can have, which follows from its size and its slope.

import ../piece { Quartic }
import ../tolerance { Tolerance }
import ./samples { Miss, excess_error, fewest_floats, floats_in, interpolate }

// A good fit can differ from a function by this many of its rounding errors.
const roundings = 4.0

// If a curve misses by little, then only rounding would make one miss in this share of its span.
const close_up_share = 1e-5

// What the spans so far have shown of one variable.
pub type Noise {
  // Its largest size at any span's end.
  largest: F64 = 0.0,
  // It has missed the tolerance in a span that's too short for any other cause. Only then is its
  // rounding allowed for, since many functions have far less.
  is_confirmed: Bool = false,
}

pub fn Noise.new() -> Noise { Noise {} }

pub fn Noise.note_curve(edit self, curve: Quartic) { @largest = max(@largest, curve.magnitude()) }

pub fn Noise.note_miss(edit self, miss: Miss) {
  if miss.is_in_tiny_span() { @is_confirmed = true }
}

// A function rounds the time by a float or two, and its terms can be as large as it ever is.
pub fn Noise.rounding_at(self, miss: Miss) -> F64 {
  2.0 * (miss.curve.rise.abs() / floats_in(miss.from, miss.to)) + F64.epsilon() * @largest
}

// Returns true if noise explains this miss. If it could, and has yet to be confirmed, this calls
// the function to find out.
pub fn Noise.try_to_explain<E>(
  edit self,
  miss: Miss,
  tolerance: Tolerance,
  values_at: fn(F64) -> List<F64> fails E,
) -> Bool fails E {
  if not (miss.error.abs() < roundings * @rounding_at(miss)) { return false }
  if not @is_confirmed {
    @is_confirmed = close_up_error(miss, tolerance, values_at) is not none
  }

  @is_confirmed
}

// Halving can take millions of spans to show up rounding that's close to the tolerance, since many
// pass by luck. So this skips ahead to a short span around the sample, and returns the error there
// if it's still a miss.
fn close_up_error<E>(
  miss: Miss,
  tolerance: Tolerance,
  values_at: fn(F64) -> List<F64> fails E,
) -> F64? fails E {
  zoom = max(close_up_share, fewest_floats / floats_in(miss.from, miss.to))
  from = miss.time - zoom * (miss.time - miss.from)
  to = miss.time + zoom * (miss.to - miss.time)
  (curves, _) = interpolate(from, to, values_at)
  excess_error(curves[miss.variable], (miss.time - from) / (to - from), miss.value, tolerance)
}

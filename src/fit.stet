// Fits polynomials to a function, so that a history holds plain data that can be kept and saved.

import ./fraction { Fraction }
import ./piece { Quartic }
import ./problem { Problem, Span }
import ./stretch { Stretch }
import ./tolerance { Tolerance }

// The curves pass through the function at both ends and at these shares of the way, which are
// Chebyshev's points.
const fitted_shares = [0.1464466, 0.5, 0.8535534]

// They're checked in between, at uneven places that a periodic function won't line up with.
const checked_shares = [0.0613, 0.3183, 0.6931, 0.9428]

// A whole stroke is first looked at in this many places, which leaves them under a thousandth of it
// apart. Each is this far into its own part of the stroke, to keep off the round times at which a
// function such as sin t / t isn't defined.
const surveyed_places = 1024
const surveyed_share = 0.4342945

data Sample { time: F64, values: List<F64> }

// The share is worked out from the rounded time, or a late start would look like noise.
fn Sample.share(self, from: F64, to: F64) -> F64 { (@time - from) / (to - from) }

// In a span of fewer floats, the checks would fall on the fitted points and pass anything.
const fewest_floats = 64.0

// A good fit can differ from a function by this many of its rounding errors.
const roundings = 4.0

// If a curve misses by little, then only rounding would make one miss in this share of its span.
const close_up_share = 1e-5

// Rounding of a billionth of a function's peak can move it by twice that from one float to the
// next.
const max_stair_share = 2e-9

// A good fit can differ from a function by this many of its stairs.
const stairs = 3.0

// The search for a stair stops here, since floats are far too dense near zero to reach the next
// one.
const max_halvings = 64

// Returns stretches that follow a function all along a stroke. It halves each span that's too long
// to fit, and gives up if one gets too short, or the function has been called too often.
pub fn fit_stroke<E>(
  stroke: Span,
  variables: Size,
  tolerance: Tolerance,
  values_at: fn(F64) -> List<F64> fails E,
) -> List<Stretch> fails Problem | E {
  var fitter = Fitter(tolerance, variables)
  surveyed = survey(stroke.from.to_float(), stroke.to.to_float(), values_at)
  var calls = surveyed.size + 2  // The history also makes one at each end of the stroke.
  var stretches = List<Stretch>(), to_fit: List<(Span, List<Sample>)> = [(stroke, surveyed)]
  while to_fit.pop() is some((span, known)) {
    (from, to) = (span.from.to_float(), span.to.to_float())
    if not has_room_to_fit(from, to) { fail Problem.rough_history(from) }

    var seen = known
    fitted = fitter.fit(from, to, edit seen, time => {
      if calls >= max_calls(variables) { fail Problem.rough_history(from) }
      calls += 1
      values_at(time)
    })

    if fitted is some(curves) {
      stretches.push(Stretch { span, curves })
    } else {
      middle = span.from.plus(span.to).times(Fraction(1, 2))
      cut = middle.to_float()
      to_fit.push((Span { from: middle, to: span.to }, seen.filter(sample => sample.time > cut)))
      to_fit.push((Span { from: span.from, to: middle }, seen.filter(sample => sample.time < cut)))
    }
  }

  stretches
}

fn has_room_to_fit(from: F64, to: F64) -> Bool { floats_in(from, to) >= fewest_floats }

// Returns how often a function may be called for one stroke. A piece takes 18 calls or more, and
// its times take as much memory as nine variables do, so this keeps to about half a gigabyte. A
// huge system still gets a thousand pieces.
fn max_calls(variables: Size) -> Size { max(200_000_000 / (9 + variables), 20_000) }

// It's about to be too short to fit, so nothing smooth would make a curve miss.
fn is_tiny(from: F64, to: F64) -> Bool { floats_in(from, to) < 4.0 * fewest_floats }

fn floats_in(from: F64, to: F64) -> F64 {
  largest = max(from.abs(), to.abs())
  (to - from) / (largest.nextafter(F64.infinity()) - largest)
}

// Fits the spans of one function.
type Fitter { tolerance: Tolerance, variables: List<Variable> }

// What the spans so far have shown. A variable is noisy once it has missed the tolerance in one
// that's too short for any other cause. Only then is its rounding allowed for, since many have far
// less.
data Variable {
  // This is the largest at any span's end, and `peak` is the largest at any place that was looked
  // at.
  largest: F64 = 0.0,
  peak: F64 = 0.0,
  is_noisy: Bool = false,
  stair: Stair = Stair {},
  // How many misses since then were small enough to be rounding.
  doubts: Size = 0,
}

// A function that rounds larger numbers inside it moves in stairs, which nothing outside predicts.
// This is one that was found, and the function's size there.
data Stair { height: F64 = 0.0, size: F64 = 0.0 }

// Rounding may shrink with the function, so where that's smaller it has to be found again.
fn Stair.height_at(self, size: F64) -> F64 {
  if size < @size { @height * (size / @size) } else { @height }
}

fn Fitter.new(tolerance: Tolerance, variables: Size) -> Fitter {
  Fitter { tolerance, variables: List.filled(variables, Variable {}) }
}

// Looks at a function all along its stroke, to find the bumps that a span's own checks would miss.
fn survey<E>(from: F64, to: F64, values_at: fn(F64) -> List<F64> fails E) -> List<Sample> fails E {
  List.filled_by(surveyed_places, i => {
    sample(from, to, (F64(i) + surveyed_share) / F64(surveyed_places), values_at)
  })
}

// Returns a curve for each variable, or none if this span is too long to meet the tolerance. The
// curves have to agree with all that's been `seen` inside the span, and this adds what it sees.
fn Fitter.fit<E>(
  edit self,
  from: F64,
  to: F64,
  edit seen: List<Sample>,
  values_at: fn(F64) -> List<F64> fails E,
) -> List<Quartic>? fails E {
  (curves, inner) = interpolate(from, to, values_at)
  for share in checked_shares { seen.push(sample(from, to, share, values_at)) }
  for i, edit variable in @variables {
    variable.largest = max(variable.largest, curves[i].magnitude())
    variable.peak = max(variable.peak, variable.largest)
    for checked in seen { variable.peak = max(variable.peak, checked.values[i].abs()) }
  }

  is_close = seen.all(checked => @agrees(curves, from, to, checked, values_at))
  seen.append(inner)
  if is_close { curves } else { none }
}

// Says whether each curve is as close to this sample as the tolerance or its rounding allows.
fn Fitter.agrees<E>(
  edit self,
  curves: [Quartic],
  from: F64,
  to: F64,
  checked: Sample,
  values_at: fn(F64) -> List<F64> fails E,
) -> Bool fails E {
  for i, curve in curves {
    error = @miss(curve, checked.share(from, to), checked.values[i]) else continue
    if is_tiny(from, to) { @variables[i].is_noisy = true }

    size = max(curve.magnitude(), checked.values[i].abs())
    if error.abs() <= stairs * @variables[i].stair.height_at(size) { continue }

    // A function rounds the time by a float or two, and its terms can be as large as it ever is.
    rounding =
      2.0 * (curve.rise.abs() / floats_in(from, to)) + F64.epsilon() * @variables[i].largest
    if error.abs() < roundings * rounding
        and (@variables[i].is_noisy or @misses_close_up(i, from, to, checked, values_at)) {
      @variables[i].is_noisy = true
      continue
    }

    highest = max_stair_share * @variables[i].peak + rounding
    if not (error.abs() <= stairs * highest) { return false }

    // Most such misses are smooth, so searches get rarer while they find nothing.
    doubts = @variables[i].doubts
    @variables[i].doubts += 1
    if doubts.isqrt().pow(2) != doubts and not is_tiny(from, to) { return false }

    height = find_stair(from, to, checked.time, error, time => {
      values_at(time)[i] - curve.at((time - from) / (to - from))
    })

    if not (height <= highest and error.abs() <= stairs * height) { return false }
    @variables[i].stair = Stair { height, size }
    @variables[i].doubts = 0
  }

  true
}

// Halving can take millions of spans to show up rounding that's close to the tolerance, since many
// pass by luck. So this skips ahead, to a short span around the sample.
fn Fitter.misses_close_up<E>(
  self,
  variable: Size,
  from: F64,
  to: F64,
  checked: Sample,
  values_at: fn(F64) -> List<F64> fails E,
) -> Bool fails E {
  zoom = max(close_up_share, fewest_floats / floats_in(from, to))
  start = checked.time - zoom * (checked.time - from)
  end = checked.time + zoom * (to - checked.time)
  (close_up, _) = interpolate(start, end, values_at)
  @miss(close_up[variable], checked.share(start, end), checked.values[variable]) is not none
}

// Looks for a stair that would explain a curve's `error` at this time, and returns its height,
// or 0. That's how far the miss moves between two floats that are next to each other.
fn find_stair<E>(from: F64, to: F64, time: F64, error: F64, miss_at: fn(F64) -> F64 fails E) -> F64
    fails E {
  if is_tiny(from, to) { return highest_stair(from, to, miss_at) }

  // This keeps the half in which the miss moves more. A smooth one fades that way, however fine its
  // detail. A stair can be lost too, but then a later search will find it.
  var low = from, high = time, low_miss = 0.0, high_miss = error
  for _ in 0..max_halvings {
    middle = low + (high - low) / 2.0
    if not (low < middle < high) { break }

    miss = miss_at(middle)
    if (miss - low_miss).abs() > (high_miss - miss).abs() {
      (high, high_miss) = (middle, miss)
    } else {
      (low, low_miss) = (middle, miss)
    }
  }

  (high_miss - low_miss).abs()
}

fn highest_stair<E>(from: F64, to: F64, miss_at: fn(F64) -> F64 fails E) -> F64 fails E {
  var time = from, miss = 0.0, height = 0.0
  while time < to {
    time = time.nextafter(to)
    before = replace(edit miss, miss_at(time))
    height = max(height, (miss - before).abs())
  }

  height
}

// Returns how far this value is above the curve, if it's further either way than the tolerance.
fn Fitter.miss(self, curve: Quartic, share: F64, value: F64) -> F64? {
  error = value - curve.at(share)
  if @tolerance.weigh(error, max(curve.magnitude(), value.abs())) <= 1.0 { none } else { error }
}

// Returns a curve for each variable, and the samples between the ends that they pass through.
fn interpolate<E>(
  from: F64,
  to: F64,
  values_at: fn(F64) -> List<F64> fails E,
) -> (List<Quartic>, List<Sample>) fails E {
  (first, last) = (values_at(from), values_at(to))
  inner = fitted_shares.map(share => sample(from, to, share, values_at))
  curves = List.filled_by(first.size, i => {
    through(first[i], last[i], inner.map(point => (point.share(from, to), point.values[i])))
  })

  (curves, inner)
}

fn sample<E>(from: F64, to: F64, share: F64, values_at: fn(F64) -> List<F64> fails E) -> Sample
    fails E {
  time = from + share * (to - from)
  Sample { time, values: values_at(time) }
}

// What's left after the straight line is s(1 - s) times a parabola, which three samples decide.
fn through(first: F64, last: F64, inner: [(F64, F64)]) -> Quartic {
  rise = last - first
  [(s1, g1), (s2, g2), (s3, g3)] = inner.map(((s, value)) => {
    (s, (value - first - s * rise) / (s * (1.0 - s)))
  }) else panic("there are three fitted shares")

  early_slope = (g2 - g1) / (s2 - s1)
  square = ((g3 - g2) / (s3 - s2) - early_slope) / (s3 - s1)
  linear = early_slope - square * (s1 + s2)
  Quartic { first, rise, bends: [g1 - (linear + square * s1) * s1, linear + square, -square] }
}

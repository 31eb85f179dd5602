// Fits polynomials to a function, so that a history holds plain data that can be kept and saved.

import ./fit/noise { Noise }
import ./fit/samples { Miss, Sample, has_room_to_fit, interpolate, sample }
import ./fit/stairs { Stairs }
import ./fraction { Fraction }
import ./piece { Quartic }
import ./problem { Problem, Span }
import ./stretch { Stretch }
import ./tolerance { Tolerance }

// Curves are checked between the samples that they pass through, at uneven places that a periodic
// function won't line up with.
const checked_shares = [0.0613, 0.3183, 0.6931, 0.9428]

// A whole stroke is first looked at in this many places, which leaves them under a thousandth of it
// apart. Each is this far into its own part of the stroke, to keep off the round times at which a
// function such as sin t / t isn't defined.
const surveyed_places = 1024
const surveyed_share = 0.4342945

// Returns stretches that follow a function all along a stroke. It halves each span that's too long
// to fit, and gives up if one gets too short, or the function has been called too often.
pub fn fit_stroke<E>(
  stroke: Span,
  variables: Size,
  tolerance: Tolerance,
  values_at: fn(F64) -> List<F64> fails E,
) -> List<Stretch> fails Problem | E {
  var fitter = Fitter(tolerance, variables)
  surveyed = survey(stroke.from.to_float(), stroke.to.to_float(), values_at)
  var calls = surveyed.size + 2  // The history also makes one at each end of the stroke.
  var stretches = List<Stretch>(), to_fit: List<(Span, List<Sample>)> = [(stroke, surveyed)]
  while to_fit.pop() is some((span, known)) {
    (from, to) = (span.from.to_float(), span.to.to_float())
    if not has_room_to_fit(from, to) { fail Problem.rough_history(from) }

    var seen = known
    fitted = fitter.fit(from, to, edit seen, time => {
      if calls >= max_calls(variables) { fail Problem.rough_history(from) }
      calls += 1
      values_at(time)
    })

    if fitted is some(curves) {
      stretches.push(Stretch { span, curves })
    } else {
      middle = span.from.plus(span.to).times(Fraction(1, 2))
      cut = middle.to_float()
      to_fit.push((Span { from: middle, to: span.to }, seen.filter(sample => sample.time > cut)))
      to_fit.push((Span { from: span.from, to: middle }, seen.filter(sample => sample.time < cut)))
    }
  }

  stretches
}

// Returns how often a function may be called for one stroke. A piece takes 18 calls or more, and
// its times take as much memory as nine variables do, so this keeps to about half a gigabyte. A
// huge system still gets a thousand pieces.
fn max_calls(variables: Size) -> Size { max(200_000_000 / (9 + variables), 20_000) }

// Looks at a function all along its stroke, to find the bumps that a span's own checks would miss.
fn survey<E>(from: F64, to: F64, values_at: fn(F64) -> List<F64> fails E) -> List<Sample> fails E {
  List.filled_by(surveyed_places, i => {
    sample(from, to, (F64(i) + surveyed_share) / F64(surveyed_places), values_at)
  })
}

// Fits the spans of one function, and learns each variable's rounding from them.
type Fitter { tolerance: Tolerance, roundings: List<Rounding> }

fn Fitter.new(tolerance: Tolerance, variables: Size) -> Fitter {
  Fitter { tolerance, roundings: List.filled(variables, Rounding {}) }
}

// Returns a curve for each variable, if they agree with all that's been `seen` inside the span, as
// closely as the tolerance or their rounding allows. If not, what this saw is added for the halves.
fn Fitter.fit<E>(
  edit self,
  from: F64,
  to: F64,
  edit seen: List<Sample>,
  values_at: fn(F64) -> List<F64> fails E,
) -> List<Quartic>? fails E {
  (curves, inner) = interpolate(from, to, values_at)
  for share in checked_shares { seen.push(sample(from, to, share, values_at)) }
  for i, edit rounding in @roundings {
    rounding.noise.note_curve(curves[i])
    rounding.stairs.note_size(curves[i].magnitude())
    for checked in seen { rounding.stairs.note_size(checked.values[i].abs()) }
  }

  for at in 0..seen.size {
    for i, curve in curves {
      miss = seen[at].miss(i, curve, from, to, @tolerance) else continue
      if not @roundings[i].try_to_explain(miss, @tolerance, values_at) {
        seen.append(inner)
        return none
      }
    }
  }

  curves
}

// The two kinds of rounding that a variable can have.
data Rounding { noise: Noise = Noise(), stairs: Stairs = Stairs() }

// Returns true if rounding explains this miss. The explanations that take fewer calls of the
// function are tried first, and what they find is kept for later spans.
fn Rounding.try_to_explain<E>(
  edit self,
  miss: Miss,
  tolerance: Tolerance,
  values_at: fn(F64) -> List<F64> fails E,
) -> Bool fails E {
  @noise.note_miss(miss)
  if @stairs.already_explain(miss) { return true }
  if @noise.try_to_explain(miss, tolerance, values_at) { return true }
  @stairs.try_to_explain(miss, @noise.rounding_at(miss), values_at)
}

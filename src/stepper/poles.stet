// Tells a pole in the rate from a place where a shorter step would do.

part of stepper

// How far to each side of a possible pole the rate is looked at, in rounding errors.
const near_roundings = 8.0
const far_roundings = 64.0

// Says whether a step of this length failed because it starts at a pole. Rounding keeps a rate such
// as tan t finite there, so short enough steps would climb over it and give a meaningless answer.
fn Stepper.is_at_pole<E>(
  edit self,
  slope: [F64],
  tried: Length,
  past: Past,
  rate: fn(F64, [F64], [List<F64>]) -> List<F64> fails E,
) -> Bool fails Problem | E {
  proved require past.serves(@equation.delays)

  claim @equation.delays == old @equation.delays

  length = @equation.grid.length_of(tried)
  if length > far_roundings * @equation.grid.rounding_at(past.end) { return false }

  // At either end of a run, there's only one side to look at.
  var sides = List<(List<F64>, List<F64>)>()
  for side in [-1.0, 1.0] {
    far = @equation.slope_beside(side * far_roundings, @values, slope, past, @zeros, rate)
      else continue
    near = @equation.slope_beside(side * near_roundings, @values, slope, past, @zeros, rate)
      else continue
    sides.push((near, far))
  }

  // A pole falls away on both sides, and keeps on falling. A switch or a ramp doesn't do both.
  for i, peak in slope {
    if @tolerance.weigh(length * peak, @values[i].abs()) > 1.0
        and sides.all(((near, _)) => falls(peak, near[i]))
        and sides.any(((near, far)) => falls(near[i], far[i])) {
      return true
    }
  }

  false
}

fn falls(from: F64, to: F64) -> Bool { to.abs() < from.abs() / 2.0 }

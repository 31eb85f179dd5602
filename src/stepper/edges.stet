// Deals with the edge of the values for which the rate is finite.

part of stepper

// A run is crawling if it would need more than this many steps to reach its next stop.
const crawling_steps = 1_000_000

// A step whose progress is rounded away can be a quarter of one that crosses an edge, so the edge
// is then within a few floats for each variable that it depends on.
const max_nudges = 32

// A step's stages can go several times as far as the step itself.
const landing_ticks = 32

// Deals with a try that met a rate that isn't finite. Returns true if the step should start again
// with a new slope, or false if it should only be shorter. Fails if neither would help.
fn Stepper.recover_from_overshoot<E>(
  edit self,
  slope: [F64],
  tried: Length,
  first_try: Length,
  stop: Tick,
  past: Past,
  rate: fn(F64, [F64], [List<F64>]) -> List<F64> fails E,
) -> Bool fails Problem | E {
  proved require past.serves(@equation.delays)

  claim @equation.delays == old @equation.delays and @values.size == old @values.size

  if tried == 1 and @land_on_zero(slope) { return true }

  is_crawling = tried < (stop - past.end) / crawling_steps
  is_stuck = tried == 1 or @is_at_edge(slope, is_crawling, past, rate)
  has_turned_lenient = @zeros.note_overshoot(is_stuck)
  if has_turned_lenient {
    @next_length = first_try
    return true
  }

  if not is_stuck { return false }

  // An error that was excused may be what has grown too large.
  @check_rises()
  fail Problem.not_finite(@equation.grid.time_of(past.end))
}

// Rounding lands a solution on most edges, but floats are too dense for that near zero, where even
// a step of one tick overshoots. So this sets each variable that's about to get there to zero, and
// says whether there were any.
fn Stepper.land_on_zero(edit self, slope: [F64]) -> Bool {
  soon = @equation.grid.length_of(landing_ticks)
  var has_landed = false
  for i, edit value in @values {
    if 0.0 < -value / slope[i] <= soon and @tolerance.weigh(value, value.abs()) <= 1.0 {
      value = 0.0
      has_landed = true
    }
  }

  has_landed
}

// Says whether the smallest move along the slope leaves the values for which the rate is finite.
// Shorter steps would then succeed only by being too short to change a float, and never arrive.
fn Stepper.is_at_edge<E>(
  edit self,
  slope: [F64],
  is_crawling: Bool,
  past: Past,
  rate: fn(F64, [F64], [List<F64>]) -> List<F64> fails E,
) -> Bool fails Problem | E {
  proved require past.serves(@equation.delays)

  claim @equation.delays == old @equation.delays

  if not are_finite(slope) { return true }

  nudged = List.filled_by(slope.size, i => nudge(@values[i], slope[i]))
  if not are_finite(nudged) { return true }
  if not are_finite(@equation.slope_at(past.end, nudged, past, none, @zeros, rate)) { return true }

  // Rounding can also hold a solution a few floats short of an edge, and an edge can lie between
  // two variables, where nudging both keeps the gap. So each variable is walked on by itself. A
  // healthy solution may run along such an edge, so this only counts once the steps have shrunk to
  // a crawl.
  if not is_crawling { return false }
  for i in 0..slope.size {
    var moved = copy @values, heading = slope[i]
    for _ in 0..max_nudges {
      moved[i] = nudge(moved[i], heading)
      if not moved[i].is_finite() { return true }

      slope_there = @equation.slope_at(past.end, moved, past, none, @zeros, rate)
      if not are_finite(slope_there) { return true }
      heading = slope_there[i]
    }
  }

  false
}

// Returns the next float in the direction of the slope.
fn nudge(value: F64, slope: F64) -> F64 {
  if slope == 0.0 { value } else { value.nextafter(F64.infinity().copysign(slope)) }
}

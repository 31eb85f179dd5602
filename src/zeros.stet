// Decides when a small value counts as zero.
//
// A level that's never negative can be solved a little past zero, and a rate that takes its root
// then isn't finite. Just that rate is worked out again, with small values at zero. The solution
// keeps them as they were solved.
//
// - A value from the past can count as zero whenever it's within the margin.
// - A step's own values can only while this is lenient, since a shorter step is more accurate.
// - While it's lenient, so can any value of a variable that has only just left zero.
// - It turns lenient when shorter steps can't help, or have been tried too often. It turns strict
//   again after a step that leaves no value small.

import ./grid { Tick }
import ./rises { Rises }

// Shorter steps can keep a small value on its own side of zero, and they get this many tries.
// That's enough to follow a decay until it underflows, but a level that's held near zero would need
// more without end.
const max_overshoots = 10_000

pub type Zeros {
  margin: F64,
  is_lenient: Bool = false,
  // How many tries have met a rate that isn't finite, since no value was small.
  overshoots: Int = 0,
  // The variables that had only just left zero, in the last try that was lenient.
  unsteady: List<Size> = [],
}

// The margin is the absolute tolerance.
pub fn Zeros.new(margin: F64) -> Zeros { Zeros { margin } }

// Notes that a step is about to be tried until this tick.
pub fn Zeros.note_try(edit self, end: Tick, rises: Rises) {
  if @is_lenient { @unsteady = rises.unsteady_by(end) }
}

// Notes that a try met a rate that isn't finite, and returns true if that has made this lenient.
// It's stuck if no shorter step would do better.
pub fn Zeros.note_overshoot(edit self, is_stuck: Bool) -> Bool {
  @overshoots += 1
  if @is_lenient { return false }
  @is_lenient = is_stuck or @overshoots > max_overshoots
  @is_lenient
}

// Notes that a step was taken, and ended with these values.
pub fn Zeros.note_step(edit self, values: [F64]) {
  if @overshoots > 0 and not any i, value in values { @is_small(i, value) } {
    @overshoots = 0
    @is_lenient = false
  }
}

// Notes that only a part of a tick is left of the run, so there's no shorter step to try.
pub fn Zeros.note_last_tick(edit self) { @is_lenient = true }

fn Zeros.is_small(self, variable: Size, value: F64) -> Bool {
  is_close = value.abs() <= max(@margin, F64.smallest_normal())
  value != 0.0 and (is_close or (@is_lenient and @unsteady.has(variable)))
}

// Only the rate function knows which values are past zero, or on which side. This is one choice of
// the small values to put at zero, for one variable or for all of them.
pub type Zeroing { side: Side, variable: Size? = none }

type Side = below | above | either

// Returns the choices to try, in order. A rate may need one small value to be zero and another not
// to be. Trying each by itself is slow in a large system, so that waits until this is lenient.
pub fn Zeros.zeroings(self, values: [F64], delayed: [List<F64>]) -> List<Zeroing> {
  var zeroings = Side.all.map(side => Zeroing { side })
  if not @is_lenient { return zeroings }
  for variable, value in values {
    if @is_small(variable, value) or delayed.any(then => @is_small(variable, then[variable])) {
      zeroings.append(Side.all.map(side => Zeroing { side, variable }))
    }
  }

  zeroings
}

// Returns these values, with zero for each chosen one that can count as that.
pub fn Zeros.apply(self, zeroing: Zeroing, values: [F64], is_from_past: Bool) -> List<F64> {
  if not is_from_past and not @is_lenient { return values }
  List.filled_by(values.size, i => {
    is_on_side = zeroing.side == :either or (zeroing.side == :below) == (values[i] < 0.0)
    is_chosen = is_on_side and (zeroing.variable else i) == i
    if is_chosen and @is_small(i, values[i]) { 0.0 } else { values[i] }
  })
}

// Lets a variable rise from exactly zero, where a relative tolerance alone allows no error.
//
// One that rises as a high power of the time looks the same at every scale, so its first steps are
// wrong by the same share of it however short they are. But it soon dwarfs those errors. So in the
// shortest steps it may go over the tolerance, and owes that error until it has outgrown it.

import ./dormand_prince { Trial, worst_error }
import ./grid { Tick }
import ./piece { Piece }
import ./tolerance { Tolerance }

// At first only a step of one tick is excused, and after each round of excuses a longer one is.
// That's slow enough for a smooth rise to stop needing them almost at once, and yet gets past a
// rate that moves in stairs as the time goes from one float to the next.
const excuses_per_round = 8

// For this many ticks, a step's stages can put a variable on the wrong side of zero.
const unsteady_ticks = 64

// It has until the tick that's `due` to outgrow its debt.
data Rise { left_zero: Tick, due: i128, excuses: Size = 0, debt: Debt? = none }

// The sum of the errors that were excused, and where the first of those steps began.
data Debt { error: F64, since: Tick }

fn Rise.is_unsteady(self, end: Tick) -> Bool { end - @left_zero <= unsteady_ticks }

// There's a rise for each variable that has been at zero in this run.
pub type Rises { by_variable: List<Rise?> }

pub fn Rises.new() -> Rises { Rises { by_variable: [] } }

// Starts a rise for each variable that begins a step at zero.
pub fn Rises.watch(edit self, values: [F64], now: Tick, due: i128) {
  @by_variable.grow_to(values.size, none)
  for i, value in values {
    if value == 0.0 { @by_variable[i] = Rise { left_zero: now, due } }
  }
}

// Says whether this variable may go over the tolerance in a step from `start` to `end`.
pub fn Rises.excuses(self, variable: Size, start: Tick, end: Tick) -> Bool {
  rise = @by_variable[variable] else return false
  rounds = i128(rise.excuses / excuses_per_round)
  end <= rise.due and end - start <= 1 + rounds * rounds
}

// Returns a trial's error, leaving out the variables that are excused.
pub fn Rises.error_of(self, trial: Trial, start: Tick, end: Tick, tolerance: Tolerance) -> F64 {
  // A step that's far longer than any that's excused can also fail for not settling.
  if not any i in 0..trial.curves.size { @excuses(i, start, end) } { return trial.error }

  worst_error(trial.curves, tolerance, i => {
    if @excuses(i, start, end) { 0.0 } else { trial.errors[i] }
  })
}

pub fn Rises.unsteady_by(self, end: Tick) -> List<Size> {
  var variables = List<Size>()
  for i, found in @by_variable {
    if found is some(rise) and rise.is_unsteady(end) { variables.push(i) }
  }

  variables
}

// Notes the errors of a step that's been taken. An unsteady variable's excused curve is made
// straight, since its bends mean nothing and could take it across zero.
pub fn Rises.record(edit self, edit step: Piece, errors: [F64], tolerance: Tolerance) {
  claim step.start == old step.start and step.end == old step.end
  claim step.curves.size == old step.curves.size

  (start, end) = (step.start, step.end)
  for i, edit curve in step.curves {
    edit rise = @by_variable[i] else continue
    if end > rise.due { continue }
    if tolerance.weigh(errors[i], curve.magnitude()) > 1.0 {
      rise.excuses += 1
      debt = rise.debt else Debt { error: 0.0, since: start }
      rise.debt = Debt { ..debt, error: debt.error + errors[i] }
      if rise.is_unsteady(end) { curve.bends = [0.0; 3] }
    } else if rise.debt is some(debt) and tolerance.weigh(debt.error, curve.magnitude()) <= 1.0 {
      rise.debt = none
    }
  }
}

// Returns where a debt began that's still owed, and that's due by this tick if there is one.
pub fn Rises.first_unpaid(self, due_by: Tick?) -> Tick? {
  for found in @by_variable {
    if found is some(rise) and rise.debt is some(debt) and rise.due <= (due_by else rise.due) {
      return debt.since
    }
  }

  none
}

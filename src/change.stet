// One entry of a schedule, as the caller describes it.

import ./exact { Exact, minus_keeps_order, order_chains, same_compares_alike }
import ./fraction { Fraction }

part proofs/change

// A variable is named by its place among the values, counting from 0.
pub data Operand { variable: Int, number: F64 }

pub type Action = add(Operand) | multiply(Operand) | set(Operand) | switch

// `times` counts the first time too. With none, there's no end.
pub data Repeat { period: Fraction, times: Size? = none }

pub data Change { time: Fraction, action: Action, repeat: Repeat? = none }

pub fn Change.add(time: Fraction, variable: Int, amount: F64) -> Change {
  Change { time, action: :add(Operand { variable, number: amount }) }
}

pub fn Change.multiply(time: Fraction, variable: Int, factor: F64) -> Change {
  Change { time, action: :multiply(Operand { variable, number: factor }) }
}

pub fn Change.set(time: Fraction, variable: Int, value: F64) -> Change {
  Change { time, action: :set(Operand { variable, number: value }) }
}

// Leaves the values alone, and says that the rate function behaves differently from this time on.
pub fn Change.switch(time: Fraction) -> Change { Change { time, action: :switch } }

// Returns a change that's made so many times in all, or without end.
pub fn Change.repeated(self, period: Fraction, times: Size? = none) -> Change {
  Change { ..self, repeat: Repeat { period, times } }
}

// How many periods have gone by since a change was first made.
spec data Turn { number: Int }

// The change is to be made at this time.
internal spec fn Change.falls_at(self, time: Exact) -> Bool {
  opaque
  any turn: Turn { @has_turn_at(turn, time) }
}

spec fn Change.has_turn_at(self, turn: Turn, time: Exact) -> Bool {
  repeat = @repeat else return turn.number == 0 and time.is_same(@time.exact())
  turn.number >= 0
    and (if repeat.times is some(times) { turn.number < times })
    and time.minus(repeat.period.exact().times(turn.number)).is_same(@time.exact())
}

pub spec fn is_scheduled(changes: [Change], time: Exact) -> Bool {
  any change in changes { change.falls_at(time) }
}

// None of the changes falls before this time.
pub spec fn are_ahead(changes: [Change], now: Exact) -> Bool {
  every time: Exact {
    if is_scheduled(changes, time) { now.is_at_most(time) }
  }
}

internal fn Change.is_ever_made(self) -> Bool { @repeat?.times != 0 }

// Returns what's left of a repeat once it has been made for the first time.
internal fn Change.rest(self) -> Change? {
  claim @leaves(result)

  Repeat { period, times } = try @repeat
  if times is some(0 | 1) { return none }
  Change { ..self, time: @time.plus(period) }.repeated(period, times.map(count => Size(count - 1)))
}

internal spec fn Change.leaves(self, left: Change?) -> Bool {
  repeat = @repeat else return left is none
  rest = left else return repeat.times is some(0 | 1)
  later = rest.repeat else return false
  identical(rest.action, @action)
    and rest.time.exact().minus(@time.exact()).is_same(repeat.period.exact())
    and later.period == repeat.period
    and if repeat.times is some(times) {
      times > 1 and later.times is some(fewer) and fewer == times - 1
    } else {
      later.times is none
    }
}

// Returns up to two. A grid that has ticks for those has one for each later time too.
internal fn Change.first_times(self) -> List<Fraction> {
  if not @is_ever_made() { return [] }
  if @rest() is some(rest) { [@time, rest.time] } else { [@time] }
}

// Returns false if the variable's new value isn't finite.
internal fn Action.apply(self, edit values: [F64]) -> Bool {
  (variable, value) = match self {
    :add(operand) => (operand.variable, values[operand.variable] + operand.number)
    :multiply(operand) => (operand.variable, values[operand.variable] * operand.number)
    :set(operand) => (operand.variable, operand.number)
    :switch => return true
  }

  values[variable] = value
  value.is_finite()
}

pub table Flaw        | message: Str {
  before_start        | "its first time is before the run's start"
  period_not_positive | "its period isn't positive"
  no_such_variable    | "its variable doesn't exist"
  number_not_finite   | "its number isn't finite"
}

// `index` is the change's place in the list that was passed, counting from 0. This isn't a case of
// Problem, since a program with no schedule may match all of those.
pub data BadChange { index: Size, flaw: Flaw }

pub BadChange is Shown {
  fn text(self) -> Text { "the change at index {@index} is refused: {@flaw.message}" }
}

// Refuses the first change that has a flaw, for a run from `start` with so many variables.
pub fn verify_changes(changes: [Change], start: Fraction, variables: Size) fails BadChange {
  claim succeeds == are_sound(changes, start, variables)

  for index, change in changes {
    if change.flaw(start, variables) is some(flaw) { fail BadChange { index, flaw } }
  }
}

pub spec fn are_sound(changes: [Change], start: Fraction, variables: Size) -> Bool {
  every change in changes {
    start.exact().is_at_most(change.time.exact())
      and change.moves_forward()
      and change.action.flaw(variables) is none
  }
}

fn Change.flaw(self, start: Fraction, variables: Size) -> Flaw? {
  if @time.is_less_than(start) { return :before_start }
  if not @moves_forward() { return :period_not_positive }
  @action.flaw(variables)
}

internal fn Change.moves_forward(self) -> Bool {
  repeat = @repeat else return true
  repeat.period.sign() > 0
}

internal fn Action.flaw(self, variables: Size) -> Flaw? {
  :add(operand) | :multiply(operand) | :set(operand) = self else return none
  if not (0 <= operand.variable < variables) { return :no_such_variable }
  if operand.number.is_finite() { none } else { :number_not_finite }
}

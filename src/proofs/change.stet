// Lemmas about the times at which a change falls.

part of change

pub proof fn falls_alike(change: Change, time: Exact, same: Exact) {
  require change.falls_at(time), time.is_same(same)

  claim change.falls_at(same)

  prove every turn: Turn {
    if change.has_turn_at(turn, time) { change.has_turn_at(turn, same) }
  } by {
    same_compares_alike(time, same)
    if change.repeat is some(repeat) {
      gone = repeat.period.exact().times(turn.number)
      minus_keeps_order(time, same, gone)
      minus_keeps_order(same, time, gone)
      same_compares_alike(time.minus(gone), same.minus(gone))
    }
  }
}

pub proof fn falls_no_earlier(change: Change, time: Exact) {
  require change.falls_at(time), change.moves_forward()

  claim change.is_ever_made() and change.time.exact().is_at_most(time)

  prove every turn: Turn {
    if change.has_turn_at(turn, time) {
      change.is_ever_made() and change.time.exact().is_at_most(time)
    }
  } by {
    if change.repeat is some(repeat) { periods_go_back(time, repeat.period.exact(), turn.number) }
  }
}

// A change falls at its first time, and then just where the rest of it does.
pub proof fn rest_falls_later(change: Change, left: Change?, time: Exact) {
  require change.is_ever_made(), change.moves_forward(), change.leaves(left)

  claim change.falls_at(time)
    == (time.is_same(change.time.exact()) or (left is some(rest) and rest.falls_at(time)))

  falls_at_first(change, time)
  if change.repeat is some(repeat) and left is some(rest) {
    (first, second, period) = (change.time.exact(), rest.time.exact(), repeat.period.exact())
    prove every turn: Turn {
      if rest.has_turn_at(turn, time) { change.has_turn_at(Turn { number: turn.number + 1 }, time) }
    } by {
      one_period_on(first, second, period, turn.number, time)
    }

    prove every turn: Turn {
      if change.has_turn_at(turn, time) and turn.number > 0 {
        rest.has_turn_at(Turn { number: turn.number - 1 }, time)
      }
    } by {
      one_period_on(first, second, period, turn.number - 1, time)
    }
  }
}

pub proof fn falls_at_first(change: Change, time: Exact) {
  require change.is_ever_made()

  claim change.has_turn_at(Turn { number: 0 }, time) == time.is_same(change.time.exact())
  claim if time.is_same(change.time.exact()) { change.falls_at(time) }
}

proof fn periods_go_back(time: Exact, period: Exact, count: Int) {
  claim if count == 0 { time.minus(period.times(count)).is_same(time) }
  claim if count >= 0 and period.is_positive() { time.minus(period.times(count)).is_at_most(time) }
}

proof fn one_period_on(first: Exact, second: Exact, period: Exact, count: Int, time: Exact) {
  require second.minus(first).is_same(period)

  claim time.minus(period.times(count)).is_same(second)
    == time.minus(period.times(count + 1)).is_same(first)

  back = time.minus(period.times(count))
  same_compares_alike(second.minus(period), first)
  same_compares_alike(back.minus(period), time.minus(period.times(count + 1)))
  minus_keeps_order(back, second, period)
  minus_keeps_order(second, back, period)
}

pub proof fn falls_once(change: Change, time: Exact) {
  require change.repeat is none

  claim change.falls_at(time) == time.is_same(change.time.exact())
}

// Tries a step to a given end, and finds its error.

part of stepper

// A step that reads from inside itself is repeated until its curves move by less than this share of
// the tolerance. If they haven't settled after so many rounds, a shorter step will do better.
const settled_change = 0.1
const max_rounds = 8

// Where a step has missed nothing, a blind spot can still show up to this many times its own error.
const usual_excess = 3.0

// A step is worth its `extra_checkpoints` if it's this share of the run so far. Few steps of a long
// run are, and the others have that many before them which would have met a steady cycle.
const major_share = 1.0 / 16.0

// Tries a step, and checks its curves' slopes wherever its stages could have missed something.
fn Stepper.try_checked<E>(
  edit self,
  end: Tick,
  slope: [F64],
  past: Past,
  rate: fn(F64, [F64], [List<F64>]) -> List<F64> fails E,
) -> Trial? fails Problem | E {
  proved require past.serves(@equation.delays)

  claim @equation.delays == old @equation.delays
  claim if succeeds and result is some(trial) { trial.curves.size == @values.size }

  var trial = try @try_settled(end, slope, past, rate)
  if trial.error > 1.0 {
    trial.error = @rises.error_of(trial, past.end, end, @tolerance)
  }

  if trial.error > 1.0 { return trial }

  length = @equation.grid.length_of(end - past.end)
  var spots = blind_spots(past, @equation.delays, end, @tolerance)
  if length >= major_share * (@equation.grid.time_of(end) - @equation.grid.from) {
    for node in extra_checkpoints { spots.push(place_of(node, past.end, end).0) }
  }

  for tick in spots {
    step = Piece { start: past.end, end, curves: trial.curves }
    share = step.share_at(tick, spot_offset)
    values = step.curves.map(curve => curve.at(share))
    for i, true_slope in @equation.slope_at(tick, values, past, step, @zeros, rate, spot_offset) {
      curve = trial.curves[i]
      estimate = try error_from_slope(curve, share, length, true_slope)
      error = @tolerance.weigh(estimate, curve.magnitude())
      if error > max(1.0, usual_excess * trial.error) and not @rises.excuses(i, past.end, end) {
        return Trial { ..trial, error }
      }
    }
  }

  trial
}

// Tries a step. One that reads from inside itself reads a guess at its curves, until they settle.
fn Stepper.try_settled<E>(
  edit self,
  end: Tick,
  slope: [F64],
  past: Past,
  rate: fn(F64, [F64], [List<F64>]) -> List<F64> fails E,
) -> Trial? fails Problem | E {
  proved require past.serves(@equation.delays)

  claim @equation.delays == old @equation.delays
  claim if succeeds and result is some(trial) { trial.curves.size == @values.size }

  if not @equation.looks_inside(end - past.end) { return @try_once(end, slope, past, none, rate) }

  length = @equation.grid.length_of(end - past.end)
  var curves =
    List.filled_by(slope.size, i => Quartic { first: @values[i], rise: length * slope[i] })
  var rounds = 0
  loop {
    guess = Piece { start: past.end, end, curves }
    trial = try @try_once(end, slope, past, guess, rate)
    change =
      worst_error(trial.curves, @tolerance, i => trial.curves[i].distance_to(guess.curves[i]))
    rounds += 1
    if change <= settled_change { return trial }
    if rounds == max_rounds {
      return Trial { ..trial, error: max(trial.error, change / settled_change) }
    }

    curves = trial.curves
  }
}

fn Stepper.try_once<E>(
  edit self,
  end: Tick,
  slope: [F64],
  past: Past,
  guess: Piece?,
  rate: fn(F64, [F64], [List<F64>]) -> List<F64> fails E,
) -> Trial? fails Problem | E {
  proved require past.serves(@equation.delays)
  proved require guess is not none or not @equation.looks_inside(end - past.end)

  claim @equation.delays == old @equation.delays
  claim if succeeds and result is some(trial) { trial.curves.size == @values.size }

  length = @equation.grid.length_of(end - past.end)
  try_step(@values, slope, length, @tolerance, (node, values) => {
    (tick, offset) = place_of(node, past.end, end)
    @equation.slope_at(tick, values, past, guess, @zeros, rate, offset)
  })
}

// Returns a stage's tick, and its offset from that. The tick is rounded up, so that no later stage
// is mistaken for the step's start.
fn place_of(node: Node, start: Tick, end: Tick) -> (Tick, F64) {
  require start < end

  claim start < result.0 <= end

  // The length is divided first, since its product with `rest` could overflow.
  (length, rest) = (end - start, node.denominator - node.numerator)
  parts = length / node.denominator
  left = Int(length - parts * node.denominator) * rest
  ticks = parts * rest + left / node.denominator
  (end - ticks, -F64(left % node.denominator) / F64(node.denominator))
}

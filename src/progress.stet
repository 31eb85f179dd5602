// A run that's under way, and the two things that move it on: steps and changes.

import ./echoes { Echoes }
import ./grid { Tick }
import ./past { Past }
import ./problem { Problem }
import ./stepper { Stepper }
import ./trail { Mark, Trail }

pub data Progress { stepper: Stepper, past: Past, echoes: Echoes, trail: Trail }

// Its parts agree, and it has kept the rules about echoes and the caller's limits on the steps.
// `start` is what the echoes were as the run began.
pub spec fn Progress.is_sound(self, start: Echoes, step_limit: Size) -> Bool {
  @trail.leads(start, @echoes)
    and @trail.pieces.size <= step_limit
    and (every piece in @trail.pieces { piece.end - piece.start <= @stepper.max_length })
    and 0 <= @past.end
    and @echoes.now == @past.end
    and @stepper.equation.delays == start.delays
    and @past.has_variables(@stepper.values.size)
    and @past.serves(@echoes.delays)
    and @past.is_needed_by(@echoes.delays)
}

pub spec fn Progress.has_settings_of(self, other: Progress) -> Bool {
  @trail.grid == other.trail.grid
    and @stepper.values.size == other.stepper.values.size
    and @stepper.max_length == other.stepper.max_length
    and identical(@stepper.tolerance, other.stepper.tolerance)
}

pub fn Progress.step_until<E>(
  edit self,
  stop: Tick,
  rate: fn(F64, [F64], [List<F64>]) -> List<F64> fails E,
  step_limit: Size,
  start: ProofOnly<Echoes>,
) fails Problem | E {
  proved require @is_sound(start, step_limit) and @past.end <= stop

  claim if succeeds { @is_sound(start, step_limit) and @past.end == stop }
  claim @has_settings_of(old self) and identical(@trail.marks, old @trail.marks)

  while @past.end < stop {
    // The rules hold after every step, and so they hold at the end.
    invariant @is_sound(start, step_limit) and @past.end <= stop

    if @trail.pieces.size == step_limit {
      fail Problem.too_many_steps(@stepper.equation.grid.time_of(@past.end))
    }

    piece = @stepper.step(@past, @echoes.next_stop(stop), rate)
    @past.add(piece)
    @past.forget_unreachable(@echoes.delays)
    @trail.add(piece, edit @echoes, start)
  }
}

// Carries on from the values that the changes at this time have left.
pub fn Progress.change_to(
  edit self,
  take values: List<F64>,
  time: F64,
  step_limit: ProofOnly<Size>,
  start: ProofOnly<Echoes>,
) {
  proved require @is_sound(start, step_limit) and values.size == @stepper.values.size
  proved require every mark in @trail.marks { mark.tick < @past.end }

  claim @is_sound(start, step_limit) and @past.end == old @past.end and @has_settings_of(old self)
  claim @trail.marks.last() is some(mark)
    and mark.tick == @past.end
    and identical(@trail.marks, old @trail.marks + [mark])

  before = replace(edit @stepper.values, values)
  @stepper.restart()
  if before != @stepper.values { @past.add_jump() }
  @trail.add_mark(
    Mark { tick: @past.end, time, before, after: @stepper.values },
    edit @echoes,
    start,
  )
}

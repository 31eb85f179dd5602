// The record of one run, and the rules about echoes that it's proved to keep.

import ./echoes { Echoes, Kink, is_echo }
import ./exact { Exact }
import ./grid { Grid, Tick }
import ./piece { Piece }

// The run's steps, and the echoes and changes that they landed on.
pub data Trail {
  grid: Grid,
  pieces: List<Piece> = [],
  echoes: List<Kink> = [],
  marks: List<Mark> = [],
}

// A tick at which changes were made, with the values on each side of it. `time` is the float
// that's nearest to it.
pub data Mark { tick: Tick, time: F64, before: List<F64>, after: List<F64> }

// Records a step, and moves the echoes on to its end. `start` is what they were as the run began.
pub fn Trail.add(edit self, take piece: Piece, edit current: Echoes, start: ProofOnly<Echoes>) {
  proved require @leads(start, current)
  proved require piece.start == current.now and current.is_clear_until(piece.end)

  claim current.now == old piece.end and @leads(start, current)

  if current.advance(piece.end) is some(echo) { @echoes.push(echo) }
  @pieces.push(piece)
}

// Records the changes that were just made, which are a kink even if nothing moved.
pub fn Trail.add_mark(edit self, take mark: Mark, edit current: Echoes, start: ProofOnly<Echoes>) {
  proved require @leads(start, current) and mark.tick == current.now
  proved require every earlier in @marks { earlier.tick < mark.tick }

  claim current.now == old current.now and @leads(start, current)
  claim identical(@marks, old @marks + [old mark]) and identical(@pieces, old @pieces)

  current.add_kink()
  @marks.push(mark)
}

pub fn Trail.ends_on_kink(self) -> Bool {
  end = @pieces.last()?.end else return false
  @echoes.last()?.tick == end or @marks.last()?.tick == end
}

// All the rules, for a run that began with the kinks in `start` and has reached `current`.
pub spec fn Trail.leads(self, start: Echoes, current: Echoes) -> Bool {
  current.delays == start.delays
    and current.max_depth == start.max_depth
    and @covers(start.now, current.now)
    and @lists_once(start.now, current.now)
    and @lands_on_marks(start.now, current.now)
    and (every echo in @echoes { @has_cause(echo, start) })
    and (every echo in @echoes {
      any piece in @pieces { piece.end == echo.tick }
    })
    and (every source in current.sources { @knows(source, start) })
    and every kink: Kink {
      if @knows(kink, start) and kink.depth < start.max_depth {
        current.follows(kink) and every delay in start.delays {
          @never_straddles(kink.tick + delay)
            and if start.now < kink.tick + delay <= current.now and delay > 0 {
              @lists(kink.tick + delay, kink.depth + 1)
            }
        }
      }
    }
}

// The steps follow one another from `from` to `to`.
spec fn Trail.covers(self, from: i128, to: i128) -> Bool {
  (if @pieces.is_empty() {
    from == to
  } else {
    @pieces[0].start == from and @pieces[@pieces.size - 1].end == to
  })
    and (every i in 1..@pieces.size { @pieces[i - 1].end == @pieces[i].start })
    and every piece in @pieces { from <= piece.start and piece.end <= to }
}

// The echoes lie within the run, and each is later than the one before.
spec fn Trail.lists_once(self, from: i128, to: i128) -> Bool {
  (every echo in @echoes { from < echo.tick <= to })
    and every i in 1..@echoes.size { @echoes[i - 1].tick < @echoes[i].tick }
}

// Each mark is later than the one before, and is at the run's start or between two of its steps.
spec fn Trail.lands_on_marks(self, from: i128, to: i128) -> Bool {
  are_ascending(@marks) and every mark in @marks {
    from <= mark.tick <= to
      and @never_straddles(mark.tick)
      and (mark.tick == from or any piece in @pieces { piece.end == mark.tick })
  }
}

pub spec fn are_ascending(marks: [Mark]) -> Bool {
  every i in 1..marks.size { marks[i - 1].tick < marks[i].tick }
}

pub spec fn is_marked(marks: [Mark], grid: Grid, time: Exact) -> Bool {
  any mark in marks { grid.is_at(mark.tick, time) }
}

// The kink is one that the run began with, an echo that it listed or a change that it made.
pub spec fn Trail.knows(self, kink: Kink, start: Echoes) -> Bool {
  (any source in start.sources { source == kink })
    or (any echo in @echoes { echo == kink })
    or (kink.depth == 0 and any mark in @marks { mark.tick == kink.tick })
}

// The echo is one delay after a known kink, and within the tracked depth.
spec fn Trail.has_cause(self, echo: Kink, start: Echoes) -> Bool {
  echo.depth <= start.max_depth
    and any kink: Kink { @knows(kink, start) and is_echo(echo, kink, start.delays) }
}

pub spec fn Trail.never_straddles(self, tick: i128) -> Bool {
  every piece in @pieces { not (piece.start < tick < piece.end) }
}

pub spec fn Trail.lists(self, tick: i128, depth: Int) -> Bool {
  any echo in @echoes { echo.tick == tick and echo.depth <= depth }
}

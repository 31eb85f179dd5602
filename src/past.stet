// The part of the history and the solution that a delay can still reach.

import bytes { Bytes }
import json { Json }
import ./grid { Delay, Grid, Tick }
import ./piece { Piece }
import ./problem { Problem }

// The pieces cover the ticks from `start` to `end`, with no gap.
pub type Past {
  pub readonly start: Tick,
  pub readonly end: Tick,
  pub readonly pieces: Deque<Piece>,
  // The ticks at which a scheduled change moved the values. `first_jump` has the history's too.
  pub readonly jumps: Deque<Tick> = Deque(),
}
  claim if @pieces.is_empty() {
    @start == @end
  } else {
    @pieces[0].start == @start and @pieces[@pieces.size - 1].end == @end
  }

  claim every i in 1..@pieces.size { @pieces[i - 1].end == @pieces[i].start }
  claim every i in 1..@jumps.size { @jumps[i - 1] < @jumps[i] }
  claim every tick in @jumps { tick <= @end }

pub Past is Json, Bytes

pub fn Past.new(start: Tick) -> Past {
  claim result.start == start and result.end == start and result.pieces.is_empty()

  Past { start, end: start, pieces: Deque() }
}

pub fn Past.add(edit self, take piece: Piece) {
  require piece.start == @end

  claim @start == old @start and @end == old piece.end
  claim identical(@pieces.items(), old @pieces.items() + [old piece])

  @end = piece.end
  @pieces.push_back(piece)
}

// Returns this past on another grid, with each tick rounded down. If there's a `new_end`, the last
// piece is stretched to that.
pub fn Past.moved(self, from: Grid, to: Grid, new_end: Tick?) -> Past fails Problem {
  claim every count: Size {
    if succeeds and @has_variables(count) { result.has_variables(count) }
  }

  var past = Past(to.tick_at(from.time_of(@start)))
  for piece in @pieces {
    invariant every count: Size {
      if @has_variables(count) { past.has_variables(count) }
    }

    end = if piece.end == @end and new_end is some(tick) {
      tick
    } else {
      to.tick_at(from.time_of(piece.end))
    }

    past.add(Piece { start: past.end, end, curves: piece.curves })
    if @change_jump_after(piece.start) == piece.end { past.add_jump() }
  }

  past
}

// Notes that the values jump at the end. A past with no pieces has no delay to carry that.
pub fn Past.add_jump(edit self) {
  if @start < @end and @jumps.last() != @end { @jumps.push_back(@end) }
}

// Returns the first tick after `from`, and up to `to`, at which the values jump.
//
// Only this has to know that a saved state has its jumps in two forms. The history's show in its
// pieces. The changes' are listed, and none is before the start.
pub fn Past.first_jump(self, from: i128, to: i128) -> Tick? {
  claim if result is some(jump) { from < jump <= to }

  jump = try (@history_jump(from, to) else @change_jump_after(from))
  if jump <= to { jump } else { none }
}

// Returns each tick at which the values jump, in order.
pub fn Past.jump_ticks(self) -> List<Tick> {
  var ticks = List<Tick>()
  while @first_jump(ticks.last() else @start, @end) is some(jump) { ticks.push(jump) }
  ticks
}

fn Past.history_jump(self, from: i128, to: i128) -> Tick? {
  claim if result is some(jump) { from < jump }

  if from >= 0 { return none }
  for i in @count_until(from)..@pieces.size - 1 {
    piece = @pieces[i]
    if piece.end > min(to, 0) { break }
    if is_jump_between(piece, @pieces[i + 1]) { return piece.end }
  }

  none
}

// In the history, a curve's rise is the difference of its ends, so with no jump this rounds alike.
fn is_jump_between(piece: Piece, next: Piece) -> Bool {
  any i, curve in piece.curves { curve.rise != next.curves[i].first - curve.first }
}

fn Past.change_jump_after(self, tick: i128) -> Tick? {
  claim if result is some(jump) { tick < jump }

  @jumps.get(@jumps.size.partition_point(i => @jumps[i] <= tick))
}

// Drops the pieces that no delay can reach any more, and only those.
pub fn Past.forget_unreachable(edit self, delays: [Delay]) {
  claim @end == old @end and @is_needed_by(delays)
  claim if (old self).serves(delays) { @serves(delays) }
  claim @pieces.size <= old @pieces.size
  claim identical(@pieces.items(), (old @pieces).items()[old @pieces.size - @pieces.size..])

  while not @is_needed_by(delays) {
    @start = @pieces[0].end
    @pieces.pop_front()
  }

  while @jumps.first() is some(oldest) and oldest <= @start { @jumps.pop_front() }
}

// Returns the piece that runs from this tick to the next. Where the history jumps, that's the one
// with the values after the jump.
pub fn Past.piece_after(self, tick: i128) -> read Piece {
  proved require @start <= tick < @end

  claim result.start <= tick < result.end

  @pieces[@count_until(tick)]
}

// Returns where the next `count` pieces after this tick end, if there are more than that.
pub fn Past.end_of_next(self, count: Size, tick: i128) -> Tick? {
  @pieces.get(@count_until(tick) + count)?.start
}

// Returns the number of pieces that end at or before this tick.
pub inline fn Past.count_until(self, tick: i128) -> Size {
  claim every i in 0..@pieces.size { (i < result) == (@pieces[i].end <= tick) }

  proof ends_ascend(self)
  @pieces.size.partition_point(i => @pieces[i].end <= tick)
}

// Every delay lands on something that's still kept.
pub fn Past.serves(self, delays: [Delay]) -> Bool { delays.all(delay => @start + delay <= @end) }

// Some delay lands before the end of the oldest piece, and so it has yet to read every piece.
pub fn Past.is_needed_by(self, delays: [Delay]) -> Bool {
  @pieces.is_empty() or delays.any(delay => @pieces[0].end + delay > @end)
}

pub fn Past.has_variables(self, count: Size) -> Bool {
  @pieces.all(piece => piece.curves.size == count)
}

// `is_needed_by` only looks at the oldest piece, and this says that it speaks for all of them.
pub proof fn keeps_nothing_out_of_reach(past: Past, delays: [Delay]) {
  claim past.is_needed_by(delays) == every piece in past.pieces {
    any delay in delays { past.end - delay < piece.end }
  }

  prove every i in 0..past.pieces.size { past.pieces[0].end <= past.pieces[i].end }
}

proof fn ends_ascend(past: Past) {
  claim every j in 0..past.pieces.size {
    every i in 0..j { past.pieces[i].end < past.pieces[j].end }
  }
}

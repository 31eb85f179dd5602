// Finds what a step could miss in the part of the past that it reads. This goes by the past's
// pieces and jumps, and not by the echoes, so it's the same at every depth, and after any stop.

import ./grid { Delay, Tick }
import ./past { Past }
import ./piece { Piece }
import ./tolerance { Tolerance }

// Returns the first tick after the past's end, up to `end`, at which a delay meets a jump. No step
// across one is accurate, so steps stop there even if it isn't a tracked echo.
pub fn next_jump(past: Past, delays: [Delay], end: Tick) -> Tick? {
  claim if result is some(tick) { past.end < tick <= end }

  var found: Tick? = none
  for delay in delays {
    if past.first_jump(past.end - delay, (found else end) - delay) is some(jump) {
      found = Tick(jump + delay)
    }
  }

  found
}

// An arc is one piece, or several in a row that follow the same curves. If it has at least this
// share of a step's length, then two of the step's stages fall well inside it.
const well_read_share = 2.0 / 3.0

// Each spot is this far from its tick, so that it's inside even an arc of one tick.
pub const spot_offset = -0.4

// Returns the ticks at which a step from the past's end to `end` has to be checked, so that no arc
// of the past can hide between its stages.
pub fn blind_spots(past: Past, delays: [Delay], end: Tick, tolerance: Tolerance) -> List<Tick> {
  require past.end < end

  claim every tick in result { past.end < tick <= end }

  var spots = List<Tick>()
  for delay in delays {
    var at = past.count_until(past.end - delay)
    while past.pieces.get(at) is some(first) and first.start + delay < end {
      invariant every tick in spots { past.end < tick <= end }
      invariant every i in at..past.pieces.size { past.end - delay < past.pieces[i].end }

      at = end_of_arc(past, at, end - delay, tolerance)
      last = past.pieces[at - 1]
      if F64(last.end - first.start) >= well_read_share * F64(end - past.end) { continue }

      // One spot serves each delay for which it's well inside an arc. A new one goes at an uneven
      // place, where a pulse is unlikely to pass through zero.
      (from, to) = (max(first.start + delay, past.end), min(last.end + delay, end))
      margin = (to - from) / 4
      if not spots.any(tick => from + margin < tick <= to - margin) {
        spots.push(Tick(to - (to - from) * 5 / 13))
      }
    }
  }

  spots
}

// Returns the index after the arc that begins with this piece, looking no further than `limit`.
fn end_of_arc(past: Past, first: Size, limit: i128, tolerance: Tolerance) -> Size {
  require first < past.pieces.size

  claim first < result <= past.pieces.size
  claim past.pieces[first].start < past.pieces[result - 1].end

  for i in first + 1..past.pieces.size {
    piece = past.pieces[i]
    if piece.start >= limit or not carries_on(past.pieces[i - 1], piece, tolerance) { return i }
  }

  past.pieces.size
}

// A rate can magnify a pulse that's within the tolerance, so one is only overlooked if it's also
// under this share of how far its curve bends. On a level or straight past, none is.
const overlooked_share = 0.001

const compared_share = 0.4142136

// Says whether a piece is just more of the curves before it, as most of a fitted function's are.
fn carries_on(before: Piece, piece: Piece, tolerance: Tolerance) -> Bool {
  share = 1.0 + compared_share * piece.length() / before.length()
  for i, curve in piece.curves {
    surprise = (curve.at(compared_share) - before.curves[i].at(share)).abs()
    is_slight = surprise <= overlooked_share * curve.bends[0].abs()
    if not is_slight or tolerance.weigh(surprise, curve.magnitude()) > 1.0 { return false }
  }

  true
}

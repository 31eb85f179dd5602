// The history and the solution are both made of pieces, with a polynomial for each variable.

import ./grid { Tick }

// A straight line, plus three bends that are zero at both of its ends.
pub data Quartic { first: F64, rise: F64 = 0.0, bends: [F64; 3] = [0.0; 3] }

// `share` runs from 0 at the start of the piece to 1 at its end.
pub fn Quartic.at(self, share: F64) -> F64 {
  rest = 1.0 - share
  @first + share * (@rise + rest * (@bends[0] + share * (@bends[1] + rest * @bends[2])))
}

pub fn Quartic.last(self) -> F64 { @first + @rise }

// Returns the derivative with respect to `share`.
pub fn Quartic.slope_at(self, share: F64) -> F64 {
  rest = 1.0 - share
  bend = @bends[0] + share * (@bends[1] + rest * @bends[2])
  @rise + (rest - share) * bend + share * rest * (@bends[1] + (rest - share) * @bends[2])
}

// Returns a bound on how far apart two curves get.
pub fn Quartic.distance_to(self, other: Quartic) -> F64 {
  var distance = (@first - other.first).abs() + (@rise - other.rise).abs()
  for i, bend in @bends { distance += (bend - other.bends[i]).abs() / 4.0 }
  distance
}

// Returns the size that a relative tolerance is measured against.
pub fn Quartic.magnitude(self) -> F64 { max(@first.abs(), @last().abs()) }

pub data Piece { start: Tick, end: Tick, curves: List<Quartic> } where start < end

pub fn Piece.length(self) -> F64 { F64(@end - @start) }

// `offset` is a part of a tick, which is added to `tick`.
pub fn Piece.share_at(self, tick: i128, offset: F64 = 0.0) -> F64 {
  (F64(tick - @start) + offset) / @length()
}

pub fn Piece.write_values(self, tick: i128, offset: F64, edit values: [F64]) {
  require values.size == @curves.size

  share = @share_at(tick, offset)
  for i, curve in @curves { values[i] = curve.at(share) }
}

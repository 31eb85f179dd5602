import ./piece { Quartic }

// The value rises from 0 to 10 over the first ten ticks, and then jumps to 50 and stays there.
fn ramp_and_jump() -> Past {
  var past = Past(-10)
  past.add(Piece { start: -10, end: 0, curves: [Quartic { first: 0.0, rise: 10.0 }] })
  past.add(Piece { start: 0, end: 4, curves: [Quartic { first: 50.0 }] })
  past
}

fn value_of(piece: Piece, tick: i128) -> F64 {
  var values = [0.0]
  piece.write_values(tick, 0.0, edit values)
  values[0]
}

test "values are read between a piece's ends" {
  expect value_of(ramp_and_jump().piece_after(-5), -5) == 5.0
}

test "a jump can be read from either side" {
  past = ramp_and_jump()
  expect value_of(past.piece_after(-1), 0) == 10.0
  expect value_of(past.piece_after(0), 0) == 50.0
}

test "the history's jumps and the changes' are found alike" {
  var past = Past(-9)
  for (end, first) in [(-6, 1.0), (-3, 1.0), (0, 2.0), (4, 2.0), (8, 3.0)] {
    if past.end == 4 { past.add_jump() }
    past.add(Piece { start: past.end, end, curves: [Quartic { first }] })
  }

  expect past.jump_ticks() == [-3, 4]
  expect past.first_jump(-9, -4) is none and past.first_jump(-9, -3) == -3
  expect past.first_jump(-3, 3) is none and past.first_jump(-3, 4) == 4
  expect past.first_jump(4, 8) is none
}

test "a piece is kept until all of it is out of reach" {
  var past = ramp_and_jump()
  past.forget_unreachable([1, 5])
  expect past == ramp_and_jump()
  past.forget_unreachable([1, 4])
  expect past.start == 0 and past.pieces.size == 1
  past.forget_unreachable([0])
  expect past == Past(4)
}

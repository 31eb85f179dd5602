type Denominator = u8 where it > 0

test "every echo falls exactly on a tick" (
  origin: (i8, Denominator),
  kink: (i8, Denominator),
  lengths: [(u8, Denominator); 3],
) {
  (start, corner) = (Fraction(origin.0, origin.1), Fraction(kink.0, kink.1))
  delays = lengths.map(length => Fraction(length.0, length.1))
  grid = Grid(start, delays, [corner])
  expect grid.tick_at(start) == 0

  var time = corner, tick = grid.tick_at(corner)
  for delay in delays {
    time = time.plus(delay)
    tick += grid.ticks_of(delay)
    expect grid.time_of(tick) == time and grid.tick_at(time) == tick
    expect delay.sign() == 0 or grid.ticks_of(delay) >= resolution
  }

  expect grid.ticks_of(Fraction(1)) >= resolution
}

test "a time between two ticks gets the earlier one" {
  grid = Grid(Fraction(0), [Fraction(1)], [])
  time = Fraction(each(-1, 1), 3)
  tick = grid.tick_at(time)
  expect grid.time_of(tick).is_less_than(time) and time.is_less_than(grid.time_of(tick + 1))
}

test "a time that's too far from the start is refused" {
  grid = Grid(Fraction(0), [Fraction(1)], [])
  expect grid.tick_at(Fraction(1 << 58)) == max_tick

  far = Fraction(each((1 << 58) + 1, Int.max_value(), Int.min_value()))
  expect grid.tick_at(far) fails :out_of_range(time) and time == far
}

test "a run's last tick isn't rounded past its end" {
  (from, to) = (Fraction(1, 10), Fraction(3, 10))
  grid = Grid(from, [Fraction(1, 5)], [])
  expect 0.1 + 0.2 > 0.3 and grid.in_floats(from, to).time_of(grid.tick_at(to)) == 0.3
}

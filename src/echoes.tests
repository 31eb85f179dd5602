type ShortDelay = u8 where it <= 12
type ShortDelays = List<ShortDelay> where it.size <= 3
type Depth = u8 where it <= 4

// Takes steps of at most `stride` ticks, and returns the tick and depth of each echo that it meets.
fn walk(take echoes: Echoes, end: Tick, stride: i128) -> List<(Int, Int)> {
  var met = List<(Int, Int)>()
  while echoes.now < end {
    tick = min(echoes.next_stop(end), echoes.now + stride)
    if echoes.advance(tick) is some(echo) { met.push((Int(echo.tick), echo.depth)) }
  }

  met
}

// The plain version: tries every chain of delays from every kink, one level at a time.
fn every_echo(delays: [Int], max_depth: Int, kinks: [Int], end: Int) -> List<(Int, Int)> {
  var depths = Map<Int, Int>(), level = copy kinks
  for depth in 1..=max_depth {
    level = level.flat_map(time => delays.filter(d => d > 0).map(d => time + d)).filter(t => t > 0)
    for time in level {
      if time <= end and not depths.has(time) { depths[time] = depth }
    }
  }

  depths.map((time, depth) => (time, depth)).sorted()
}

test "echoes that coincide are met once, at the shallowest depth" {
  // 6 is both 3 + 3 and 2 + 2 + 2, and only the first of those leads on to 9.
  expect walk(Echoes([2, 3], 3, [0]), 20, 100)
    == [(2, 1), (3, 1), (4, 2), (5, 2), (6, 2), (7, 3), (8, 3), (9, 3)]
}

test "a kink doesn't echo inside the history, where the equation doesn't apply" {
  // -7 + 4 is in the history, so nothing happens at -7 + 4 + 4.
  expect walk(Echoes([4, 10], 2, [-7]), 20, 100) == [(3, 1), (7, 2), (13, 2)]
}

test "kinks are forgotten once their echoes have passed" {
  var echoes = Echoes([5], 1, [-9, -5, -2, 0])
  expect echoes.sources.map(source => source.tick) == [-2, 0]
  expect echoes.advance(3) is not none and echoes.sources.size == 1
  expect echoes.advance(5) is not none and echoes.sources.is_empty()
}

test "the echoes are those of the plain version, whatever the steps" (
  delays: ShortDelays,
  max_depth: Depth,
  ages: ShortDelays,
  end: u8,
  stride: ShortDelay,
) {
  var kinks = ages.map(age => -Int(age)).sorted()
  kinks.dedup()
  echoes = Echoes(delays.map(delay => Delay(delay)), max_depth, kinks.map(kink => Tick(kink)))
  expect walk(echoes, end, stride + 1)
    == every_echo(delays.map(delay => Int(delay)), max_depth, kinks, end)
}

test "echoes that are worked out again are as they'd have been all along" (
  delays: ShortDelays,
  max_depth: Depth,
  ages: ShortDelays,
  pause: ShortDelay,
) {
  var roots = ages.map(age => Int(pause) - age).sorted()
  roots.dedup()
  ticks = delays.map(delay => Delay(delay))
  echoes = Echoes.replayed(ticks, max_depth, roots.map(root => Tick(root)), pause)
  expect walk(echoes, 99, 99)
    == every_echo(delays.map(delay => Int(delay)), max_depth, roots, 99)
      .filter(echo => echo.0 > pause)
}

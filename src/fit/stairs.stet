// Allows for a function that rounds larger numbers inside it, and so moves in stairs. Nothing
// outside predicts those, so they have to be found and measured.

import ./samples { Miss }

// Rounding of a billionth of a function's peak can move it by twice that from one float to the
// next.
const max_stair_share = 2e-9

// A good fit can differ from a function by this many of its stairs.
const stairs_per_miss = 3.0

// The search for a stair stops here, since floats are far too dense near zero to reach the next
// one.
const max_halvings = 64

// A stair that was found, and the function's size there.
data Stair { height: F64 = 0.0, size: F64 = 0.0 }

// Rounding may shrink with the function, so where that's smaller it has to be found again.
fn Stair.height_at(self, size: F64) -> F64 {
  if size < @size { @height * (size / @size) } else { @height }
}

// What the spans so far have shown of one variable.
pub type Stairs {
  // Its largest size at any place that was looked at.
  peak: F64 = 0.0,
  latest: Stair = Stair {},
  // How many misses since that one was found were small enough to be stairs.
  doubts: Size = 0,
}

pub fn Stairs.new() -> Stairs { Stairs {} }

pub fn Stairs.note_size(edit self, size: F64) { @peak = max(@peak, size) }

// Says whether the stair that's already known explains this miss.
pub fn Stairs.already_explain(self, miss: Miss) -> Bool {
  is_within_stairs(miss, @latest.height_at(size_at(miss)))
}

// Returns true if a new stair explains this miss. If one could, this may call the function to look
// for it. A stair can be higher by the `noise` that any function has.
pub fn Stairs.try_to_explain<E>(
  edit self,
  miss: Miss,
  noise: F64,
  values_at: fn(F64) -> List<F64> fails E,
) -> Bool fails E {
  highest = max_stair_share * @peak + noise
  if not is_within_stairs(miss, highest) { return false }

  // Most such misses are smooth, so searches get rarer while they find nothing.
  is_search_due = @doubts.isqrt().pow(2) == @doubts or miss.is_in_tiny_span()
  @doubts += 1
  if not is_search_due { return false }

  height = find_stair(miss, time => {
    values_at(time)[miss.variable] - miss.curve.at((time - miss.from) / (miss.to - miss.from))
  })

  if not (height <= highest and is_within_stairs(miss, height)) { return false }
  @latest = Stair { height, size: size_at(miss) }
  @doubts = 0
  true
}

fn is_within_stairs(miss: Miss, height: F64) -> Bool {
  miss.error.abs() <= stairs_per_miss * height
}

fn size_at(miss: Miss) -> F64 { max(miss.curve.magnitude(), miss.value.abs()) }

// Looks for a stair that would explain this miss, and returns its height, or 0. That's how far the
// curve's error moves between two floats that are next to each other.
fn find_stair<E>(miss: Miss, error_at: fn(F64) -> F64 fails E) -> F64 fails E {
  if miss.is_in_tiny_span() { return highest_stair(miss.from, miss.to, error_at) }

  // This keeps the half in which the error moves more. A smooth one fades that way, however fine
  // its detail. A stair can be lost too, but then a later search will find it.
  var low = miss.from, high = miss.time, low_error = 0.0, high_error = miss.error
  for _ in 0..max_halvings {
    middle = low + (high - low) / 2.0
    if not (low < middle < high) { break }

    error = error_at(middle)
    if (error - low_error).abs() > (high_error - error).abs() {
      (high, high_error) = (middle, error)
    } else {
      (low, low_error) = (middle, error)
    }
  }

  (high_error - low_error).abs()
}

fn highest_stair<E>(from: F64, to: F64, error_at: fn(F64) -> F64 fails E) -> F64 fails E {
  var time = from, error = 0.0, height = 0.0
  while time < to {
    time = time.nextafter(to)
    before = replace(edit error, error_at(time))
    height = max(height, (error - before).abs())
  }

  height
}

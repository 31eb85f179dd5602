// Every way in which the package refuses its input or gives up.

import ./fraction { Fraction }

pub type Problem =
  // This time or delay is too large to count in ticks that are fine enough to keep echoes exact.
  | out_of_range(Fraction)

pub Problem is Shown {
  fn text(self) -> Text {
    match self {
      :out_of_range(time) => "{time} is too far to reach exactly with these delays and kinks"
    }
  }
}

// Every way in which the package refuses its input or gives up.

import ./fraction { Fraction }

pub data Span { from: Fraction, to: Fraction }
pub data Sizes { expected: Size, found: Size }

pub type Problem =
  // The longest delay reaches back into this span, which the history doesn't cover.
  | short_history(Span)
  // A history's function jumps near this time, or changes too sharply to be fitted within the
  // limit on work.
  | rough_history(F64)
  | negative_delay(Fraction)
  // Time was asked to run from the span's start to an end that doesn't come after it.
  | not_forward(Span)
  // There wasn't one number for each variable.
  | wrong_size(Sizes)
  | bad_tolerance
  | bad_max_step(Fraction)
  // A value or a rate at this time is NaN or infinite.
  | not_finite(F64)
  // No step from this time meets the tolerance, which usually means that the solution blows up.
  // It may also move too fast for the ticks, which a smaller unit of time mends.
  | step_too_small(F64)
  // The run had used up its `step_limit` by this time.
  | too_many_steps(F64)
  // This time or delay is too large to count in ticks that are fine enough to keep echoes exact.
  | out_of_range(Fraction)

pub Problem is Shown {
  fn text(self) -> Text {
    match self {
      :short_history(span) => "the history is too short: it's missing {span.from} to {span.to}"
      :rough_history(time) => "the history's function isn't smooth near time {time}"
      :negative_delay(delay) => "a delay can't be negative, but one is {delay}"
      :not_forward(span) => "time has to move forward, and not from {span.from} to {span.to}"
      :wrong_size(sizes) => "expected {sizes.expected.with_noun("number")}, but got {sizes.found}"
      :bad_tolerance => "a tolerance has to be finite, with relative >= 2^-52 and absolute >= 0"
      :bad_max_step(length) => "steps can't be as short as the max_step of {length}"
      :not_finite(time) => "a value or a rate isn't finite at time {time}"
      :step_too_small(time) => "no step is short enough to meet the tolerance at time {time}"
      :too_many_steps(time) => "the run used up its step_limit, and only got to time {time}"
      :out_of_range(time) => "{time} is too far to reach exactly with these delays and kinks"
    }
  }
}

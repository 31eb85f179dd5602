# Notes

## Rules that must always hold
These hold with or without a schedule, and wherever I stop, save and continue.

1. No step straddles an echo within the tracked depth.
2. Every such echo is listed, in order, and echoes that coincide are listed once.
3. History is thrown away only when no delay can reach it. The state keeps no more of it than that,
   and doesn't grow with the changes made, at any depth.
4. A history that's shorter than the longest delay is refused, and I'm told which span is missing.
   One that's long enough is never refused as short.
5. Stopping and continuing with the same options gives me the same echoes as one long run, and the
   same solution to within the tolerance. Giving those options again changes no answer.
6. I get a solution that's as accurate as I asked for, or else a failure that says why not, apart
   from the limits that README.md lists.
7. Whatever the past holds arrives through each delay, at every depth.
8. Each scheduled change is made exactly once, at exactly its time, and no step straddles it.
9. No step is longer than the longest step that's in force for its run.

## Other rules
### Runs and options
- A run may have no length.
- A run that fails returns no partial solution. A failure in stepping, or in following a history's
  function, names the time that it had got to.
- A solution fails where it reaches a pole in its rate, even if rounding keeps the rate finite. One that
  runs into values where its rate isn't finite fails as `:not_finite`, but one that comes to rest at
  their edge carries on.
- `at` takes a float at its exact value, but the floats nearest a run's ends and its changes stand for
  those times.
- A relative tolerance below a float's precision is refused.
- A `max_step` that's too long to count in ticks is no limit.

### Delays and kinks
- A zero delay reads the current values and makes no echoes. A repeated delay, or none at all, is
  fine. A negative one is refused.
- A step ends where a delay meets a jump, in the history or from a change, even at a depth of 0.
- A change's time is a kink of depth 0, even if nothing moves, and isn't itself an echo. An echo that
  falls on it is still listed at its own depth.
- Resuming isn't a kink or an event, even with new options. Nor is a switch inside the rate function
  that isn't in the schedule, so the error control has to find that.

### Changes
- A repeat of zero times does nothing, but is refused for the same flaws as any other change.
- A change that makes a value infinite fails the run, even if the next would mend it.
- The rate function is never given a switch's own float, even if that takes it one float outside a run.

### The reach of the ticks
- An end that falls between two ticks is solved to the earlier one. If a value would move by more than
  the tolerance between the two, the run fails as `:step_too_small`. So can tiny stages that add up to
  that within a tick.
- Times reach 2^122 ticks either side of the start, which is over 10^17 times the shortest delay or
  one unit, whichever is less. It's less if the delays, kinks and changes have a huge common
  denominator. A time beyond that is refused as `:out_of_range`. So is a change whose first time is,
  even if the run ends before it.
- A hold or a line is cut short at the longest delay's reach, and is never refused for how far back
  it begins. A function's stroke can be, if the fitted piece that's in reach begins out of range.
- A function's detail that's finer than a tick is left out. If it would move the history's mean by
  more than the tolerance, `solve` refuses it as `:rough_history`.

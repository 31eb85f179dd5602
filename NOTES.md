# Notes

## Open questions about the spec
- **How is the history given?** The spec doesn't say. Here it's drawn like a path, from holds,
  lines, jumps and functions. Every joint in it is a kink, and so is the start.
- **How deep are echoes tracked?** The caller chooses, and the default is 5, the method's order.
  With a depth of 0, a short stroke of the history can be stepped over and have no effect. Should 0
  be refused?
- **Should `max_step` have a default?** It has none, so a pulse in the rate function can be missed
  without warning, even one of 30 days in a calm year. A default such as a hundredth of the run
  would find that one, but would make each short stage take a hundred steps.
- **Should ticks be finer for a very short run?** With no delay as short as the run, y' = -1e15 y is
  off by 4e-5 of itself at time 1e-15, and y' = -1e18 y by 2% at 1e-18, without warning. A smaller
  unit of time avoids it.
- **Should a stroke that begins too far back be cut short?** A hold of 10^9 s with a delay of 1 ns is
  refused as `:out_of_range`, though only its end is needed.
- **How many steps may a run take?** Here it's 5 million, unless the call passes a `step_limit`.

## Rules that must always hold
1. No step straddles an echo within the tracked depth.
2. Every such echo is listed, in order, and echoes that coincide are listed once.
3. History is thrown away only when no delay can reach it, and the state keeps no more than that.
4. A history that's shorter than the longest delay is refused, and I'm told which span is missing.
   One that's long enough is never refused as short.
5. Stopping and continuing gives me the same echoes as one long run, and the same solution to
   within the tolerance.
6. I get a solution that's as accurate as I asked for, or else a failure that says why not.

## Other rules
- A kink in the history echoes only where a delay carries it past the start, since the equation
  doesn't apply before then.
- A joint counts as a kink even if the history happens to be smooth there.
- A zero delay reads the current values and makes no echoes. A repeated delay, or none at all, is
  fine. A negative one is refused.
- A run may have no length, but can't go backward.
- An echo at the very end of a run is listed by that run, and not by the next.
- Resuming isn't a kink, and nor is a switch inside the rate function. Neither is echoed, and the
  error control has to find them.
- A tick is at most 2^-64 of the shortest delay, and of one unit of time. An end that falls between
  two ticks is solved to the earlier one.
- Times reach 2^122 ticks either side of the start, which is over 10^17 times the shortest delay or
  one unit, whichever is less. It's less if the delays and kinks have a huge common denominator. A
  time beyond that is refused as `:out_of_range`, and never rounded.
- A `max_step` that's too long to count in ticks is no limit.
- `at` takes a float at its exact value, but the floats nearest a run's ends stand for those ends.
- A solution that runs into values where its rate isn't finite fails as `:not_finite`. One that comes
  to rest at their edge carries on.
- A solution that reaches a pole in its rate fails there, even if rounding keeps the rate finite.
- A relative tolerance below a float's precision is refused.
- A run that fails returns no partial solution. A failure of the stepping names its time.

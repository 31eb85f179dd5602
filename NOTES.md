# Notes

## Open questions about the spec
None.

## Rules that must always hold
1. No step straddles an echo within the tracked depth.
2. Every such echo is listed, in order, and echoes that coincide are listed once.
3. History is thrown away only when no delay can reach it, and the state keeps no more than that.
4. A history that's shorter than the longest delay is refused, and I'm told which span is missing.
   One that's long enough is never refused as short.
5. Stopping and continuing with the same options gives me the same echoes as one long run, and the
   same solution to within the tolerance.
6. I get a solution that's as accurate as I asked for, or else a failure that says why not, apart
   from the limits that README.md lists.
7. Whatever the past holds arrives through each delay, at every depth, whether or not I stop and
   continue.
8. Each scheduled change is made exactly once, at exactly its time, and no step straddles it,
   wherever I stop, save and continue.
9. Rules 1 to 7 hold with a schedule as they do without one.
10. No step is longer than the longest step that's in force for its run, wherever I stop, save and
    continue.
11. Resuming with no new options, or with the ones that the state already has, changes no answer.
12. Drawing a history ends promptly and in bounded memory, whatever its function returns.
13. A state doesn't grow with the changes made, at any depth, and still gives every echo within its
    depth.

## Other rules
- A smooth cycle in the rate isn't missed because its period goes evenly into a step, a run, a delay
  or a unit of time, apart from the chance that README.md gives. A calm run still takes long steps.
- A kink in the history echoes only where a delay carries it past the start, since the equation
  doesn't apply before then.
- A joint counts as a kink even if the history happens to be smooth there.
- A step ends where a delay meets a jump in the history, even at a depth of 0, which lists no echo.
- A zero delay reads the current values and makes no echoes. A repeated delay, or none at all, is
  fine. A negative one is refused.
- A run may have no length, but can't go backward.
- An echo at the very end of a run is listed by that run, and not by the next.
- Resuming isn't a kink, and nor is a switch inside the rate function. Neither is echoed, and the
  error control has to find them.
- A tick is at most 2^-64 of the shortest delay, and of one unit of time. An end that falls between
  two ticks is solved to the earlier one. If a value would move by more than the tolerance between
  the two, the run fails as `:step_too_small`. So can tiny stages that add up to that within a tick.
- Times reach 2^122 ticks either side of the start, which is over 10^17 times the shortest delay or
  one unit, whichever is less. It's less if the delays, kinks and changes have a huge common
  denominator. A time beyond that is refused as `:out_of_range`, and never rounded.
- A hold or a line is cut short at the longest delay's reach, and is never refused for how far back
  it begins. A function's stroke can be, if the fitted piece that's in reach begins out of range.
- A function isn't refused for rounding of under a billionth of its largest size in the stroke. A jump
  of up to two billionths can't be told from that, so it may be taken. A greater one is refused.
- A function that reaches the limit on work is refused as `:rough_history`, at the time that the fit
  had got to.
- A function's detail that's finer than a tick is left out. If it would move the history's mean by
  more than the tolerance, `solve` refuses it as `:rough_history`.
- A `max_step` that's too long to count in ticks is no limit.
- `at` takes a float at its exact value, but the floats nearest a run's ends stand for those ends.
- A solution that runs into values where its rate isn't finite fails as `:not_finite`. One that comes
  to rest at their edge carries on.
- A current or delayed value that's past zero, on either side, by no more than the absolute tolerance
  doesn't fail a run whose rate would be finite with that value at zero. The solution keeps the value
  as it was solved, and a rate that's finite without that is used as it is.
- A solution that reaches a pole in its rate fails there, even if rounding keeps the rate finite.
- A variable that rises smoothly from exactly zero doesn't fail a run, even with no absolute tolerance.
  Its very first steps may go over the tolerance. It has to outgrow that error within a thousandth of a
  unit of time or of the shortest delay, and by the run's end, or the run fails as `:step_too_small`.
- A value below the smallest normal float, about 2e-308, is allowed the error that that one is.
- A relative tolerance below a float's precision is refused.
- A run that fails returns no partial solution. A failure of the stepping names its time.
- Changes at one time are made in the order that they were given, those of earlier runs first.
- A change at a run's very start is made at once. One at its very end is made by that run alone.
- At a change's time, the solution and the state give the values after it.
- A change's time is a kink of depth 0, even if nothing moves, and isn't itself an echo. An echo that
  falls on it is still listed at its own depth.
- A step ends where a delay meets a change's jump, at any depth.
- Each side of a switch is solved with its own rate, whether the rate function tests with < or <=.
- The state keeps the changes and the echoes that are to come, and the times of the joints and changes
  of the last five longest delays, whatever its depth. It also keeps the latest time, and the latest
  that it forgot.
- A change's time is never rounded. One that's too fine to keep is refused as `:out_of_range`.
- A change is refused before any solving if its first time is before the run's start, its period isn't
  positive, its variable doesn't exist or its number isn't finite. So is a repeat of zero times.
- A change that makes a value infinite fails as `:not_finite`, even if the next would mend it.
- A change whose first time is out of range is refused at once, even if the run ends before it.
- The float nearest a change's time stands for that time in `at`.
- The rate function is never given a switch's own float, even if that takes it one float outside a run.
- New options apply from the state's time on, and are saved. One that I don't give stays as it was.
  Changing one isn't a kink or an event, and leaves the schedule and the solved values alone.
- A new tolerance or longest step that would be refused at the start is refused in the same way.
- After a new depth, a run has the echoes that it would have had with that depth all along.
- A state that's too young to have dropped an echo takes any depth, even if it has forgotten a joint.
- After that, a greater depth is refused as `TooDeep` if a joint or a change that the state has
  forgotten could still echo within it, even if the state had that depth earlier. The failure gives the
  greatest depth that would do. It's refused as `:out_of_range` if the times that it needs are too fine
  to keep together.
- A state from an earlier version counts as having forgotten its joints, and if it has had a
  schedule, a change at its own time.

# Notes

## Open questions about the spec
- **How is the history given?** The spec doesn't say. Here it's drawn like a path, from holds,
  lines, jumps and functions. Every joint in it is a kink, and so is the start.
- **How deep are echoes tracked?** The caller chooses, and the default is 5, the method's order.

## Rules that must always hold
1. No step straddles an echo within the tracked depth.
2. Every such echo is listed, in order, and echoes that coincide are listed once.
3. History is thrown away only when no delay can reach it, and the state keeps no more than that.
4. A history that's shorter than the longest delay is refused, and I'm told which span is missing.
   One that's long enough is never refused as short.
5. Stopping and continuing gives me the same echoes as one long run, and the same solution to
   within the tolerance.
6. I get a solution that's as accurate as I asked for, or else a failure that says why not.

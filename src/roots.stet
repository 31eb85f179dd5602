// The joints and changes that echoes start from, which a greater depth has to go back to.
//
// Only the recent ones are kept, or the state would grow with every change. They're fractions, so
// that they have no say in the grid until they're needed.

import ./echoes { Echoes, default_depth }
import ./fraction { Fraction }
import ./grid { Grid }
import ./trail { Mark, Trail }

pub data Roots {
  // These are oldest first.
  times: Deque<Fraction> = Deque(),
  // Every root after this time is among them.
  forgotten: Fraction? = none,
}

// Adds the changes of a run that has ended at `now`, and forgets each root that's too old to echo
// within its depth or the default one. The latest always stays, so a lone root serves any depth.
pub fn Roots.record(edit self, trail: Trail, echoes: Echoes, now: Fraction) {
  if trail.marks.is_empty() and @times.size <= 1 { return }

  longest = trail.grid.length_of(echoes.longest_delay())
  horizon = now.back_by(longest, max(echoes.max_depth, default_depth))
  @add(trail.marks, trail.grid, horizon)
  while @times.size > 1 and not horizon.is_less_than(@times[0]) {
    @forget(@times[0])
    @times.pop_front()
  }
}

// A long run has many marks up to the horizon, and this saves working out the time of each.
fn Roots.add(edit self, marks: [Mark], grid: Grid, horizon: Fraction) {
  skipped = marks.find_last_where(mark => not horizon.is_less_than(grid.time_of(mark.tick))) else 0
  if skipped > 0 { @forget(grid.time_of(marks[skipped - 1].tick)) }
  for mark in marks[skipped..] {
    time = grid.time_of(mark.tick)
    if @times.last() != time { @times.push_back(time) }
  }
}

pub fn Roots.forget(edit self, time: Fraction) {
  if @forgotten is some(later) and time.is_less_than(later) { return }
  @forgotten = time
}

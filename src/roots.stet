// The joints and changes that echoes start from, which a greater depth has to go back to.
//
// Only the recent ones are kept, or the state would grow with every change. They're fractions, so
// that they have no say in the grid until they're needed.

import ./chains { has_source, is_live, tracks }
import ./echoes { Echoes, Kink, default_depth, is_reached }
import ./exact {
  Exact, minus_goes_back, minus_keeps_order, more_go_further_back, one_more_back, order_chains,
  same_compares_alike,
}
import ./fraction { Fraction, is_less }
import ./grid {
  Delay, Grid, Tick, carries_alike, compare_alike, compares_with_end, goes_back_alike, is_own_tick,
  is_positive_alike,
}
import ./setup { Setup, has_kink_alike }
import ./trail { Mark, Trail, are_ascending, is_marked }

part proofs/roots

pub data Roots {
  // These are oldest first.
  times: Deque<Fraction> = Deque(),
  // Every root after this time is among them.
  forgotten: Fraction? = none,
}

// Adds the changes of a run that has ended at `now`, and forgets each root that's too old to echo
// within the default depth. The state's own depth doesn't need them, since `Echoes` has its kinks.
// The latest always stays, so a lone root serves any depth.
pub fn Roots.record(edit self, trail: Trail, echoes: Echoes, now: Fraction) {
  proved require are_ascending(trail.marks)

  claim @come_from(old self, trail.marks, trail.grid)

  if trail.marks.is_empty() and @times.size <= 1 { return }

  longest = trail.grid.length_of(echoes.longest_delay())
  horizon = now.back_by(longest, default_depth)
  @add(trail.marks, trail.grid, horizon)
  while @times.size > 1 and not horizon.is_less_than(@times[0]) { @forget_oldest() }
}

fn Roots.forget_oldest(edit self) {
  require not @times.is_empty()

  claim every root in @times { (old @times).has(root) }
  claim every time: Exact {
    if (old self).cover(time) { @cover(time) }
  }

  @forget(@times[0])
  @times.pop_front()
}

// A long run has many marks up to the horizon, and this saves working out the time of each.
fn Roots.add(edit self, marks: [Mark], grid: Grid, horizon: Fraction) {
  proved require are_ascending(marks)

  claim @come_from(old self, marks, grid)

  skipped = marks.find_last_where(mark => not horizon.is_less_than(grid.time_of(mark.tick))) else 0
  if skipped > 0 {
    last = grid.time_of(marks[skipped - 1].tick)
    @forget(last)
    proof marks_come_by(marks[..skipped], grid, last.exact())
  }

  for i in skipped..marks.size {
    invariant @come_from(old self, marks[..i], grid)

    time = grid.time_of(marks[i].tick)
    if @times.last() != time { @times.push_back(time) }
  }
}

pub fn Roots.forget(edit self, time: Fraction) {
  claim identical(@times, old @times)
  claim every other: Exact {
    if (old self).has_forgotten(other) or other.is_at_most(time.exact()) { @has_forgotten(other) }
  }

  if @forgotten is some(later) and time.is_less_than(later) { return }
  @forgotten = time
}

pub fn Roots.between(self, horizon: Fraction, now: Fraction) -> List<Fraction> {
  claim if not (@forgotten is some(time) and is_less(horizon, time)) {
    @are_after(horizon.exact(), result, now.exact())
  }

  @times.into_list().filter(time => horizon.is_less_than(time) and not now.is_less_than(time))
}

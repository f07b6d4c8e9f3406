# Notes

## Open questions
SPEC.md doesn't settle these, and the times alone fit either answer. Each says what happens today.

- **Is a child that's barely longer than its parent skewed, or did it time out?** It timed out, if
  it begins during its parent. In a root of 0..100, a child at 90..190 is moved and gets all of the
  blame, but one at 90..191 stays and gets a tenth. Moving both would blame a real timeout for time
  before it began.
- **Which clock is a child on, if it just misses on its parent's and fits on the root's?** The
  root's. If a parent at 500..1500 is moved to 0..1000, its child at 500..900 moves with it, but one
  at 499..900 stays, where a sibling can hide it. Preferring the parent's clock would take a limit
  on how large a miss can be.
- **Which clock is unawaited work on, if its parent's is slow?** Its parent's, unless it would then
  begin before its parent. So work that was really on the root's clock can be moved long past the
  end, and reported as wholly clipped. No blame changes. Going by the nearer clock would instead
  move some work that really did begin late, in a branch whose clocks agree.

## Rules that must always hold
1. The timeline covers the root's duration exactly, with no gaps or overlaps.
2. Work that wasn't awaited never gets the blame, and nor does anything inside it.
3. A clock correction never changes an operation's duration, or leaves it beginning further outside
   its parent than it was recorded.
4. Anything that still sticks out is clipped and reported.
5. Nobody is blamed for a time when they weren't running.
6. Each share is that operation's time in the timeline, so the shares add up to the whole delay.
7. A trace whose clocks agree isn't shifted.
8. An awaited child that overlaps the next on the path by under half its length is followed, unless
   a sibling ended at least as near.
9. A valid trace is never refused, and a refusal names a fault that the trace really has.

## Other rules
- The root's own `is_awaited` is ignored, since it has no parent to wait for it.
- If the parent's clock and the root's put a child equally near its parent, it goes by the parent's.
- Of children that finish together, the walk follows the one that began first, and then the one
  that's listed first.
- A child that takes no time, once it's clipped, is passed over.
- In the ranking, equal shares are in the order that their spans were listed.
- If a trace has several faults, only one is reported, and a fault in its shape comes before one in
  its times.

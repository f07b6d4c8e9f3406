# Notes

## Rules that must always hold
1. The timeline covers the root's duration exactly, with no gaps or overlaps. Each share is that
   operation's time in it, so the shares add up to the whole delay.
2. Background work never gets the blame, and changing its times never changes the timeline or the
   shares, so long as the trace is still accepted. A span is background if it, or any span above it,
   wasn't awaited. The root never is.
3. Nobody is blamed for a time when they weren't running.
4. Rules 1 to 3 hold for a simplified analysis too, and time in a segment that's at least the
   minimum stays with its span.
5. The walk follows an awaited child that overlaps the next on the path by under half its length,
   unless a sibling ended at least as near. Simplifying can still fold that child away, if it's
   short.
6. A clock correction never changes an operation's duration, and anything that still sticks out is
   clipped and reported.
7. A trace whose clocks agree isn't shifted. If it names a clock, it's enough that every crossing is
   plausible as recorded.
8. In a trace that names no clock, a correction never leaves an operation beginning further outside
   its parent than it was recorded.
9. In a trace that names a clock, all spans on one clock move by the same amount, and those on the
   root's clock never move. In each of the two steps, if some shifts meet the requests of all of its
   crossings, the chosen shifts do. The second step can only choose among those that leave the first
   step's clocks where they are.
10. A valid trace is never refused, and a refusal names a fault that the trace really has. A valid
    trace names at most 1,000 clocks.

## Other rules
- In a trace that names no clock, if the parent's clock and the root's put a child equally near its
  parent, it goes by the parent's.
- The empty text is a clock's name like any other.
- The clock of a root that names none isn't listed, and doesn't count toward the 1,000.
- Of children that finish together, the walk follows the one that began first, and then the one
  that's listed first.
- A child that takes no time, once it's clipped, is passed over.
- In an analysis that was built by hand, a short segment keeps its span if `parents` is missing, or
  leads to nobody who was running.

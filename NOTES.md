# Notes

## Open questions
1. **In the second step for named clocks, should "plausible" go by the recorded times?** The ticket
   applies the same four rules again, and the first says "as recorded", so it does. Once any clock
   has moved in the first step, a background call that timed out therefore pulls its own clock
   early, even if it's plausible where the held clocks put it. No blame depends on this.

## Rules that must always hold
1. The timeline covers the root's duration exactly, with no gaps or overlaps. This and rules 2, 5
   and 6 hold for a simplified analysis too.
2. Work that wasn't awaited never gets the blame, and nor does anything inside it.
3. A clock correction never changes an operation's duration. In a trace that names no clock, it
   never leaves one beginning further outside its parent than it was recorded.
4. Anything that still sticks out is clipped and reported.
5. Nobody is blamed for a time when they weren't running.
6. Each share is that operation's time in the timeline, so the shares add up to the whole delay.
7. A trace whose clocks agree isn't shifted.
8. An awaited child that overlaps the next on the path by under half its length is followed, unless
   a sibling ended at least as near.
9. A valid trace is never refused, and a refusal names a fault that the trace really has. A valid
   trace names at most 1,000 clocks.
10. In a trace that names a clock, all spans on one clock move by the same amount, and those on the
    root's clock never move.
11. In such a trace, nothing moves if every crossing is plausible as recorded. In each of the two
    steps, if some shifts meet the requests of all of its crossings, the chosen shifts do. The
    second step can only choose among those that leave the first step's clocks where they are.
12. When an analysis is simplified, time in a segment that's at least the minimum stays with its
    span.
13. Changing the times of background work never changes the timeline or the shares, so long as the
    trace is still accepted. A span is background if it, or any span above it, wasn't awaited.

## Other rules
- The root's own `is_awaited` is ignored, since it has no parent to wait for it.
- In a trace that names no clock, if the parent's clock and the root's put a child equally near its
  parent, it goes by the parent's.
- The empty text is a clock's name like any other.
- The clock of a root that names none isn't listed, and doesn't count toward the 1,000.
- Of children that finish together, the walk follows the one that began first, and then the one
  that's listed first.
- A child that takes no time, once it's clipped, is passed over.
- In the ranking, equal shares are in the order that their spans were listed.
- If a trace has several faults, only one is reported. A fault in its shape comes first, then too
  many clocks, and then a fault in its times.
- In an analysis that was built by hand, a short segment keeps its span if `parents` is missing, or
  leads to nobody who was running.
- Rule 8 is about the walk. A child that was followed can still be folded away, if it's short.

# Notes

## Open questions
SPEC.md is silent on these. Each line says what the package does today.

- **Should a span be able to name its clock?** The spec gives only times, so skew is inferred from
  them, one branch at a time. An awaited child that really outlived its parent (a timeout) is
  therefore shifted if it's short enough to fit, and siblings from one skewed host that land outside
  their parent are each moved to its edge, where they overlap. Every such shift is reported.
- **Did a child that overlaps the next one on the path cause the delay?** No. The later child began
  while it was still running, so can't have been waiting for it. It gets no blame, however small
  the overlap.
- **What about a trace that has lost a span?** It's refused, and the orphan is named. Guessing a
  parent would put the blame in the wrong place without saying so.

## Rules that must always hold
1. The timeline covers the root's duration exactly, with no gaps or overlaps.
2. Work that wasn't awaited never gets the blame, and nor does anything inside it.
3. A clock correction never changes an operation's duration.
4. Anything that still sticks out is clipped and reported.
5. Nobody is blamed for a time when they weren't running.
6. Each share is that operation's time in the timeline, so the shares add up to the whole delay.
7. A trace whose clocks agree isn't shifted.

## Other rules
- The root's own `is_awaited` is ignored, since it has no parent to wait for it.
- Of children that finish together, the walk follows the one that began first, and then the one
  that's listed first.
- A child that takes no time, once it's clipped, is passed over.
- In the ranking, equal shares are in the order that their spans were listed.
- If a trace has several faults, only one is reported.

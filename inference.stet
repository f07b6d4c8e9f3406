// Infers a child's shift from its times and its parent's, for a trace that names no clock.
import ./interval { Interval }
import ./placement { Placement, is_placed }
import ./span { Span }
import ./tree { Tree }

// Returns the shift that README.md's step 1 gives a child whose parent has moved by `inherited`. It
// may not fit in an Int.
pub spec fn shift_by_rule(child: Span, parent: Span, inherited: Int) -> Int {
  // These are the shifts that would line the child's start, or its end, up with the parent's.
  to_start = parent.start + inherited - child.start
  to_end = parent.end + inherited - child.end
  if not child.is_awaited {
    if to_start <= inherited { return inherited }
    early_by = to_start - inherited
    late_by = child.start - (parent.end + inherited)
    return if to_start <= 0 and late_by < early_by { 0 } else { to_start }
  }

  if to_end < to_start {
    // The child is too long to fit, so it only has to begin during its parent.
    too_late = parent.end + inherited - child.start
    if to_start <= inherited < too_late { return inherited }
    return if to_start <= 0 < too_late { 0 } else { to_start }
  }

  // These are how far the child would stick out on its parent's clock, and on the root's.
  parent_miss = max(0, max(to_start - inherited, inherited - to_end))
  root_miss = max(0, max(to_start, -to_end))
  max(to_start, min(if root_miss < parent_miss { 0 } else { inherited }, to_end))
}

// Returns the shift that the rule gives the span at `at`, working down from the root.
pub spec fn total_shift(spans: [Span], tree: Tree, at: Int) -> Int {
  decreases tree.depths.get(at) else 0

  if not (0 <= at < spans.size and spans.size == tree.parents.size) { return 0 }
  parent = tree.parents[at] else return 0
  shift_by_rule(spans[at], spans[parent], total_shift(spans, tree, parent))
}

// Says all that's promised of the span at `at`.
pub spec fn is_well_placed(spans: [Span], tree: Tree, placements: [Placement], at: Int) -> Bool {
  placed = placements.get(at) else return false
  is_placed(spans, tree, placements, at, placed.shift)
    and if tree.parents[at] is some(parent) {
      above = placements[parent]
      placed.shift == shift_by_rule(spans[at], spans[parent], above.shift)
        and is_corrected(spans[at], placed, above)
        and stops_at_edge(spans[at], placed, above)
        and assumes_least_error(spans[at], placed, above)
        and stays_near(spans[at], spans[parent], placed, above)
        and if agrees_with(spans[at], spans[parent]) { placed.shift == above.shift }
    }
}

// Says that a child doesn't begin before its parent, and is inside it if it was awaited and can be.
pub spec fn is_corrected(span: Span, placed: Placement, parent: Placement) -> Bool {
  parent.corrected.start <= placed.corrected.start
    and if span.is_awaited and span.end - span.start <= parent.corrected.duration() {
      placed.corrected.end <= parent.corrected.end
    }
}

// Says that a child's recorded times are no reason to doubt its clock, given its parent's.
pub spec fn agrees_with(child: Span, parent: Span) -> Bool {
  parent.start <= child.start and (child.end <= parent.end or not child.is_awaited)
}

// Says that a child which is on neither its parent's clock nor the root's stops at its parent's
// edge. That's the start, unless it was awaited and fits.
pub spec fn stops_at_edge(span: Span, placed: Placement, parent: Placement) -> Bool {
  child = placed.corrected
  around = parent.corrected
  placed.shift == parent.shift
    or placed.shift == 0
    or child.start == around.start
    or (child.end == around.end and span.is_awaited and child.duration() <= around.duration())
}

// Returns how far off a child's clock is said to be, from the nearer of the two that are known: its
// parent's and the root's.
pub spec fn clock_error(shift: Int, parent: Placement) -> Int {
  min(max(shift - parent.shift, parent.shift - shift), max(shift, -shift))
}

// Says that a small error never causes a large move. No other place inside its parent would put an
// awaited child nearer to a clock that's known.
pub spec fn assumes_least_error(span: Span, placed: Placement, parent: Placement) -> Bool {
  around = parent.corrected
  every shift in around.start - span.start..=around.end - span.end {
    if span.is_awaited {
      clock_error(placed.shift, parent) <= clock_error(shift, parent)
    }
  }
}

// Says that no child, awaited or not, is left beginning further from its parent than it was
// recorded.
pub spec fn stays_near(child: Span, parent: Span, placed: Placement, above: Placement) -> Bool {
  distance(placed.corrected.start, above.corrected.start, above.corrected.end)
    <= distance(child.start, parent.start, parent.end)
}

// Returns how far a time is outside the stretch from `start` to `end`.
pub spec fn distance(time: Int, start: Int, end: Int) -> Int {
  max(0, max(start - time, time - end))
}

// Returns the child's shift, which may not fit in an Int.
pub fn infer_shift(child: Interval, is_awaited: Bool, parent: Placement) -> i128 {
  around = parent.corrected

  // A child is taken to be on its parent's clock, so that a branch moves as one.
  if is_plausible(child, parent.shift, is_awaited, around) { return parent.shift }

  // A host with a bad clock often calls hosts with good ones, whose times need no correction. Work
  // that wasn't awaited is plausible however late it is, so it also has to begin nearer that way.
  to_start = i128(around.start) - child.start
  if is_plausible(child, 0, is_awaited, around)
      and (is_awaited or i128(child.start) - around.end < to_start - parent.shift) {
    return 0
  }

  if not is_awaited or child.duration() > around.duration() { return to_start }

  // Otherwise it moves only as far as it has to, since nothing says how much further it really was.
  // The two clocks may put it on opposite sides of its parent, so it goes by the one that's nearer.
  to_end = i128(around.end) - child.end
  by_parent = i128(parent.shift).clamp(to_start, to_end)
  by_root = i128(0).clamp(to_start, to_end)
  if by_root.abs() < (by_parent - parent.shift).abs() { by_root } else { by_parent }
}

// Says whether a child could really have run when it would be after this shift.
pub fn is_plausible(child: Interval, shift: Int, is_awaited: Bool, parent: Interval) -> Bool {
  start = i128(child.start) + shift
  if start < parent.start { return false }
  if not is_awaited { return true }

  // No shift would make this child fit, so the parent must have stopped waiting for it.
  if child.duration() > parent.duration() { return start < parent.end }

  start + child.duration() <= parent.end
}

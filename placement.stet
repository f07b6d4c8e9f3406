// Puts every span on the root's clock, and clips it to its parent.
import ./inference { infer_shift, is_well_placed, shift_by_rule, total_shift }
import ./interval { Interval }
import ./span { Problem, Span }
import ./tree { Tree }

// Where a span ended up.
pub data Placement {
  // What was added to its recorded times.
  shift: Int,
  // Its times on the root's clock.
  corrected: Interval,
  // The part of that which is inside all of its ancestors. Only this part can get the blame.
  clipped: Interval,
}

// Says that a span was only moved, and by the amount that's reported.
pub spec fn is_rigid_move(span: Span, placed: Placement) -> Bool {
  placed.corrected.start == span.start + placed.shift
    and placed.corrected.end - placed.corrected.start == span.end - span.start
}

// Says that a span's duration, its shift and its corrected times each fit in an Int.
pub spec fn is_in_range(span: Span, shift: Int) -> Bool {
  span.end - span.start <= Int.max_value()
    and Int.min_value() <= shift <= Int.max_value()
    and Int.min_value() <= span.start + shift
    and span.end + shift <= Int.max_value()
}

// Says that no span ends before it starts, and that every answer fits in an Int.
pub spec fn has_usable_times(spans: [Span], tree: Tree) -> Bool {
  every at, span in spans {
    span.start <= span.end and is_in_range(span, total_shift(spans, tree, at))
  }
}

// Says that the times of the span that this problem names are unusable, for this very reason.
pub spec fn has_bad_times(spans: [Span], tree: Tree, problem: Problem) -> Bool {
  match problem {
    :ends_before_start(id) => any span in spans { span.id == id and span.end < span.start }
    :out_of_range(id) => any at, span in spans {
      span.id == id and not is_in_range(span, total_shift(spans, tree, at))
    }
    else => false
  }
}

// Returns a placement for each span, in the same order. It's for a trace that names no clock.
pub fn place_all(spans: [Span], tree: Tree) -> List<Placement> fails Problem {
  proved require tree.parents.size == spans.size
  claim if succeeds { result.size == spans.size }
  claim if succeeds {
    every at in 0..spans.size { is_well_placed(spans, tree, result, at) }
  }

  claim succeeds == has_usable_times(spans, tree)
  claim if fails problem { has_bad_times(spans, tree, problem) }

  // Every placement but the root's is replaced below.
  var placements = List.filled(spans.size, place_root(spans[tree.root]))
  order = tree.parents_first()
  for done, at in order {
    invariant is_well_placed(spans, tree, placements, tree.root)
    invariant every step in 0..done { is_well_placed(spans, tree, placements, order[step]) }
    invariant every step in 0..done {
      placements[order[step]].shift == total_shift(spans, tree, order[step])
    }

    if tree.parents[at] is some(parent) {
      // The parent has its right shift already, so an overflow here is really this span's.
      prove is_well_placed(spans, tree, placements, parent)
      prove placements[parent].shift == total_shift(spans, tree, parent)
      prove total_shift(spans, tree, at)
        == shift_by_rule(spans[at], spans[parent], placements[parent].shift)
      placements[at] = place_child(spans[at], placements[parent])
    }
  }

  placements
}

pub fn recorded_interval(span: Span) -> Interval fails Problem {
  if span.end < span.start { fail Problem.ends_before_start(span.id) }
  if span.end.checked_sub(span.start) is none { fail Problem.out_of_range(span.id) }
  Interval { start: span.start, end: span.end }
}

pub fn place_root(span: Span) -> Placement fails Problem {
  recorded = recorded_interval(span)
  Placement { shift: 0, corrected: recorded, clipped: recorded }
}

fn place_child(span: Span, parent: Placement) -> Placement fails Problem {
  recorded = recorded_interval(span)
  shift = infer_shift(recorded, span.is_awaited, parent) else fail Problem.out_of_range(span.id)
  end = recorded.end.checked_add(shift) else fail Problem.out_of_range(span.id)
  corrected = Interval { start: recorded.start + shift, end }
  Placement { shift, corrected, clipped: corrected.clipped_to(parent.clipped) }
}

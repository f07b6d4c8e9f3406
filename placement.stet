// Moves every span onto the root's clock, and clips it to its parent. If the trace names clocks,
// each span gets its clock's shift. Otherwise each child's is inferred once its parent is placed.
import ./clocks { Clocks, shift_of }
import ./inference { infer_shift, is_well_placed, total_shift }
import ./interval { Interval }
import ./span { Problem, Span }
import ./tree { Tree }

// Where a span ended up.
pub data Placement {
  // What was added to its recorded times.
  shift: Int,
  // Its times on the root's clock.
  corrected: Interval,
  // The part of that which is inside all of its ancestors. Only this part can get the blame.
  clipped: Interval,
}

// Says that a span was only moved, and by the amount that's reported.
spec fn is_rigid_move(span: Span, placed: Placement) -> Bool {
  placed.corrected.start == span.start + placed.shift
    and placed.corrected.end - placed.corrected.start == span.end - span.start
}

// Says that the span at `at` was only moved, by `shift`, and then clipped to its parent.
pub spec fn is_placed(
  spans: [Span],
  tree: Tree,
  placements: [Placement],
  at: Int,
  shift: Int,
) -> Bool {
  spans.size == tree.parents.size == placements.size
    and 0 <= at < spans.size
    and placements[at].shift == shift
    and is_rigid_move(spans[at], placements[at])
    and if tree.parents[at] is some(parent) {
      placements[at].clipped == placements[at].corrected.clipped_to(placements[parent].clipped)
    } else {
      shift == 0 and placements[at].clipped == placements[at].corrected
    }
}

// Returns the shift that the span at `at` should get, which may not fit in an Int.
pub spec fn due_shift(
  spans: [Span],
  tree: Tree,
  clocks: Clocks,
  by_clock: List<i128>?,
  at: Int,
) -> Int {
  if by_clock is some(shifts) { shift_of(clocks, shifts, at) } else { total_shift(spans, tree, at) }
}

// Says that a span's duration, its shift and its corrected times each fit in an Int.
spec fn is_in_range(span: Span, shift: Int) -> Bool {
  span.end - span.start <= Int.max_value()
    and Int.min_value() <= shift <= Int.max_value()
    and Int.min_value() <= span.start + shift
    and span.end + shift <= Int.max_value()
}

// Says that no span ends before it starts, and that every answer fits in an Int.
pub spec fn has_usable_times(
  spans: [Span],
  tree: Tree,
  clocks: Clocks,
  by_clock: List<i128>?,
) -> Bool {
  every at, span in spans {
    span.start <= span.end and is_in_range(span, due_shift(spans, tree, clocks, by_clock, at))
  }
}

// Says that the times of the span that this problem names are unusable, for this very reason.
pub spec fn has_bad_times(
  spans: [Span],
  tree: Tree,
  clocks: Clocks,
  by_clock: List<i128>?,
  problem: Problem,
) -> Bool {
  match problem {
    :ends_before_start(id) => any span in spans { span.id == id and span.end < span.start }
    :out_of_range(id) => any at, span in spans {
      span.id == id and not is_in_range(span, due_shift(spans, tree, clocks, by_clock, at))
    }
    else => false
  }
}

// Returns a placement for each span, in the same order. `by_clock` has each clock's shift, and is
// none if the trace names no clock.
pub fn place_all(
  spans: [Span],
  tree: Tree,
  clocks: Clocks,
  by_clock: List<i128>?,
) -> List<Placement> fails Problem {
  proved require spans.size == tree.parents.size == clocks.numbers.size
  proved require if by_clock is some(shifts) {
    shifts.size == clocks.count and shifts[clocks.numbers[tree.root]] == 0
  }

  claim succeeds == has_usable_times(spans, tree, clocks, by_clock)
  claim if fails problem { has_bad_times(spans, tree, clocks, by_clock, problem) }
  claim if succeeds { result.size == spans.size }
  claim if succeeds {
    every at in 0..spans.size {
      is_placed(spans, tree, result, at, due_shift(spans, tree, clocks, by_clock, at))
    }
  }

  claim if succeeds and by_clock is none {
    every at in 0..spans.size { is_well_placed(spans, tree, result, at) }
  }

  // Every placement but the root's is replaced below.
  whole = recorded_interval(spans[tree.root])
  var placements = List.filled(spans.size, Placement { shift: 0, corrected: whole, clipped: whole })
  order = tree.parents_first()
  for done, at in order {
    invariant is_placed(spans, tree, placements, tree.root, 0)
    invariant every step in 0..done {
      is_placed(
        spans,
        tree,
        placements,
        order[step],
        due_shift(spans, tree, clocks, by_clock, order[step]),
      )
    }

    parent = tree.parents[at] else continue
    recorded = recorded_interval(spans[at])
    shift = if by_clock is some(shifts) {
      shifts[clocks.numbers[at]]
    } else {
      infer_shift(recorded, spans[at].is_awaited, placements[parent])
    }

    // The parent has its right shift already, so an overflow here is really this span's.
    prove is_placed(
      spans,
      tree,
      placements,
      parent,
      due_shift(spans, tree, clocks, by_clock, parent),
    )
    prove shift == due_shift(spans, tree, clocks, by_clock, at)
    placements[at] =
      place_child(recorded, shift, placements[parent]) else fail Problem.out_of_range(spans[at].id)
  }

  placements
}

pub fn recorded_interval(span: Span) -> Interval fails Problem {
  if span.end < span.start { fail Problem.ends_before_start(span.id) }
  if span.end.checked_sub(span.start) is none { fail Problem.out_of_range(span.id) }
  Interval { start: span.start, end: span.end }
}

// Returns none if the shift or a corrected time doesn't fit in an Int.
fn place_child(recorded: Interval, wide_shift: i128, parent: Placement) -> Placement? {
  shift = try Int.of(wide_shift)
  start = try recorded.start.checked_add(shift)
  end = try recorded.end.checked_add(shift)
  corrected = Interval { start, end }
  Placement { shift, corrected, clipped: corrected.clipped_to(parent.clipped) }
}

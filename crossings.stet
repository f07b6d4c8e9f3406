// Places the spans of a trace that names its clocks. Each clock moves as one, by an amount that
// only the crossings decide. Those are the children that are on another clock than their parents.
import ./clocks { Clocks }
import ./interval { Interval }
import ./placement {
  Placement, is_in_range, is_plausible, is_rigid_move, place_root, recorded_interval,
}
import ./requests { Request, choose_shifts, meets_in_order, moves_least }
import ./span { Problem, Span }
import ./tree { Tree }

// Returns the parent of the span at `at`, if that's on another clock.
pub spec fn crossed_from(tree: Tree, clocks: Clocks, at: Int) -> Size? {
  if not (0 <= at < tree.parents.size == clocks.numbers.size) { return none }
  parent = tree.parents[at] else return none
  if clocks.numbers[at] == clocks.numbers[parent] { none } else { parent }
}

// Says that every crossing is plausible by README.md's table, with it and its parent as recorded.
pub spec fn all_plausible(spans: [Span], tree: Tree, clocks: Clocks) -> Bool {
  spans.size == tree.parents.size and every at, child in spans {
    if crossed_from(tree, clocks, at) is some(parent) { seems_right(child, spans[parent]) }
  }
}

pub spec fn seems_right(child: Span, parent: Span) -> Bool {
  is_longer = child.end - child.start > parent.end - parent.start
  parent.start <= child.start
    and if child.is_awaited {
      if is_longer { child.start < parent.end } else { child.end <= parent.end }
    }
}

// Returns what the crossings before `end` ask about their starts, in list order.
pub spec fn start_requests(spans: [Span], tree: Tree, clocks: Clocks, end: Int) -> [Request] {
  if not (0 < end <= spans.size == tree.parents.size) { return [] }
  at = end - 1
  earlier = start_requests(spans, tree, clocks, at)
  parent = crossed_from(tree, clocks, at) else return earlier
  gap = spans[parent].start - spans[at].start
  earlier + [Request { from: clocks.numbers[parent], to: clocks.numbers[at], gap }]
}

// Returns what the awaited ones ask about their ends.
pub spec fn end_requests(spans: [Span], tree: Tree, clocks: Clocks, end: Int) -> [Request] {
  if not (0 < end <= spans.size == tree.parents.size) { return [] }
  at = end - 1
  earlier = end_requests(spans, tree, clocks, at)
  parent = crossed_from(tree, clocks, at) else return earlier
  if not spans[at].is_awaited { return earlier }
  gap = spans[at].end - spans[parent].end
  earlier + [Request { from: clocks.numbers[at], to: clocks.numbers[parent], gap }]
}

// Says that these are the shifts that README.md's rules for named clocks give.
pub spec fn follow_rules(spans: [Span], tree: Tree, clocks: Clocks, shifts: [i128]) -> Bool {
  asked =
    start_requests(spans, tree, clocks, spans.size) + end_requests(spans, tree, clocks, spans.size)
  shifts.size == clocks.named.size + 1
    and clocks.numbers.size == tree.parents.size
    and if all_plausible(spans, tree, clocks) {
      every shift in shifts { shift == 0 }
    } else {
      meets_in_order(asked, shifts) and moves_least(asked, clocks.numbers[tree.root], shifts)
    }
}

// Says that no span ends before it starts, or lasts longer than an Int can hold.
pub spec fn has_usable_durations(spans: [Span]) -> Bool {
  every span in spans { 0 <= span.end - span.start <= Int.max_value() }
}

// Says that the recorded times of the span that this problem names are unusable, for this reason.
pub spec fn has_bad_duration(spans: [Span], problem: Problem) -> Bool {
  match problem {
    :ends_before_start(id) => any span in spans { span.id == id and span.end < span.start }
    :out_of_range(id) => any span in spans {
      span.id == id and span.end - span.start > Int.max_value()
    }
    else => false
  }
}

pub spec fn shift_of(clocks: Clocks, shifts: [i128], at: Int) -> Int {
  number = clocks.numbers.get(at) else return 0
  shifts.get(number) else 0
}

// Says that every span's shift and corrected times fit in an Int.
pub spec fn has_usable_shifts(spans: [Span], clocks: Clocks, shifts: [i128]) -> Bool {
  every at, span in spans { is_in_range(span, shift_of(clocks, shifts, at)) }
}

// Says that those of the span that this problem names don't.
pub spec fn has_bad_shift(spans: [Span], clocks: Clocks, shifts: [i128], problem: Problem) -> Bool {
  problem is :out_of_range(id) and any at, span in spans {
    span.id == id and not is_in_range(span, shift_of(clocks, shifts, at))
  }
}

// Says that the span at `at` was only moved, by `shift`, and then clipped to its parent.
pub spec fn is_placed(
  spans: [Span],
  tree: Tree,
  placements: [Placement],
  at: Int,
  shift: Int,
) -> Bool {
  spans.size == tree.parents.size == placements.size
    and 0 <= at < spans.size
    and placements[at].shift == shift
    and is_rigid_move(spans[at], placements[at])
    and if tree.parents[at] is some(parent) {
      placements[at].clipped == placements[at].corrected.clipped_to(placements[parent].clipped)
    } else {
      shift == 0 and placements[at].clipped == placements[at].corrected
    }
}

// Returns a placement for each span, in the same order.
pub fn place_by_clock(spans: [Span], tree: Tree, clocks: Clocks, shifts: [i128]) -> List<Placement>
    fails Problem {
  proved require spans.size == tree.parents.size == clocks.numbers.size
    and has_usable_durations(spans)
  proved require shifts.size == clocks.named.size + 1 and shifts[clocks.numbers[tree.root]] == 0
  claim succeeds == has_usable_shifts(spans, clocks, shifts)
  claim if fails problem { has_bad_shift(spans, clocks, shifts, problem) }
  claim if succeeds { result.size == spans.size }
  claim if succeeds {
    every at in 0..spans.size {
      is_placed(spans, tree, result, at, shift_of(clocks, shifts, at))
    }
  }

  // Every placement but the root's is replaced below.
  var placements = List.filled(spans.size, place_root(spans[tree.root]))
  order = tree.parents_first()
  for done, at in order {
    invariant is_placed(spans, tree, placements, tree.root, 0)
    invariant every step in 0..done {
      is_placed(spans, tree, placements, order[step], shift_of(clocks, shifts, order[step]))
    }

    if tree.parents[at] is some(parent) {
      placements[at] = place_shifted(spans[at], shifts[clocks.numbers[at]], placements[parent])
    }
  }

  placements
}

fn place_shifted(span: Span, wide_shift: i128, parent: Placement) -> Placement fails Problem {
  recorded = recorded_interval(span)
  shift = Int.of(wide_shift) else fail Problem.out_of_range(span.id)
  start = recorded.start.checked_add(shift) else fail Problem.out_of_range(span.id)
  end = recorded.end.checked_add(shift) else fail Problem.out_of_range(span.id)
  corrected = Interval { start, end }
  Placement { shift, corrected, clipped: corrected.clipped_to(parent.clipped) }
}

// Returns each clock's shift, which may not fit in an Int.
pub fn find_shifts(spans: [Span], tree: Tree, clocks: Clocks) -> List<i128> fails Problem {
  proved require spans.size == tree.parents.size == clocks.numbers.size
  claim succeeds == has_usable_durations(spans)
  claim if fails problem { has_bad_duration(spans, problem) }
  claim if succeeds { follow_rules(spans, tree, clocks, result) }

  // One span's bad times can move any clock, so they're refused before they get another blamed.
  recorded = spans.map(span => recorded_interval(span))

  var starts = List<Request>(), ends = List<Request>(), is_skewed = false
  for at, span in spans {
    invariant starts == start_requests(spans, tree, clocks, at)
    invariant ends == end_requests(spans, tree, clocks, at)

    invariant is_skewed == any earlier in 0..at {
      crossed_from(tree, clocks, earlier) is some(parent)
        and not seems_right(spans[earlier], spans[parent])
    }

    if tree.parents[at] is some(parent) and clocks.numbers[at] != clocks.numbers[parent] {
      own = clocks.numbers[at]
      above = clocks.numbers[parent]
      starts.push(Request { from: above, to: own, gap: i128(spans[parent].start) - span.start })
      if span.is_awaited {
        ends.push(Request { from: own, to: above, gap: i128(span.end) - spans[parent].end })
      }

      if not is_plausible(recorded[at], 0, span.is_awaited, recorded[parent]) { is_skewed = true }
    }
  }

  // The last number is only in use if the root names no clock.
  clock_count = clocks.named.size + 1
  if not is_skewed { return List.filled(clock_count, i128(0)) }
  choose_shifts(starts + ends, clock_count, clocks.numbers[tree.root])
}

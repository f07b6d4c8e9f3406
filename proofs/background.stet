// Follows two traces that differ only in their background's times, through each stage in turn.
part of proved

proof fn background_moves_no_segment(a: [Span], b: [Span]) {
  claim if analyze(a) returns before and analyze(b) returns after {
    if differ_only_in_background(a, Tree(a), b) { before.timeline == after.timeline }
  }

  if analyze(a) returns before
      and analyze(b) returns after
      and differ_only_in_background(a, Tree(a), b) {
    one = Trace { spans: a, tree: Tree(a), placements: before.placements }
    two = Trace { spans: b, tree: Tree(b), placements: after.placements }
    have_the_same_tree(a, one.tree, b, two.tree)
    prove names_a_clock(a) == names_a_clock(b)
    if names_a_clock(a) {
      a_on = Clocks(a, one.tree)
      b_on = Clocks(b, two.tree)
      have_the_same_clocks(one, a_on, two, b_on)
      prove every at in 0..a.size {
        if is_foreground(a, one.tree, at) { one.placements[at] == two.placements[at] }
      } by {
        clock_places_agree(
          one,
          a_on,
          find_shifts(a, one.tree, a_on),
          two,
          b_on,
          find_shifts(b, two.tree, b_on),
          at,
        )
      }
    } else {
      prove every at in 0..a.size {
        if is_foreground(a, one.tree, at) { one.placements[at] == two.placements[at] }
      } by {
        inferred_places_agree(one, two, at)
      }
    }

    prove is_its_timeline(one, before.timeline), is_its_timeline(two, after.timeline)
    timelines_agree(one, before.timeline, two, after.timeline)
  }
}

// Says that the two traces have the same tree, and the same foreground.
spec fn are_alike(a: [Span], a_tree: Tree, b: [Span], b_tree: Tree) -> Bool {
  a.size == a_tree.parents.size
    and a_tree.parents == b_tree.parents
    and a_tree.root == b_tree.root
    and differ_only_in_background(a, a_tree, b)
    and every at in 0..a.size { is_foreground(a, a_tree, at) == is_foreground(b, b_tree, at) }
}

proof fn have_the_same_tree(a: [Span], a_tree: Tree, b: [Span], b_tree: Tree) {
  require a.size == a_tree.parents.size, b.size == b_tree.parents.size
  require differ_only_in_background(a, a_tree, b), a.all_distinct(span => span.id)
  require every at, span in a { is_parent(a, span, a_tree.parents[at]) }
  require every at, span in b { is_parent(b, span, b_tree.parents[at]) }
  claim are_alike(a, a_tree, b, b_tree)

  prove every at in 0..a.size { is_foreground(a, a_tree, at) == is_foreground(b, b_tree, at) } by {
    is_foreground_in_both(a, a_tree, b, b_tree, at)
  }
}

proof fn is_foreground_in_both(a: [Span], a_tree: Tree, b: [Span], b_tree: Tree, at: Int) {
  require a.size == a_tree.parents.size, a_tree.parents == b_tree.parents, 0 <= at < a.size
  require differ_only_in_background(a, a_tree, b)
  claim is_foreground(a, a_tree, at) == is_foreground(b, b_tree, at)
  decreases a_tree.depths[at]

  if a_tree.parents[at] is some(parent) { is_foreground_in_both(a, a_tree, b, b_tree, parent) }
}

// Says that each span of the foreground ended up in the same place in both.
spec fn have_same_foreground(a: Trace, b: Trace) -> Bool {
  are_alike(a.spans, a.tree, b.spans, b.tree)
    and a.placements.size == b.placements.size == a.spans.size
    and every at in 0..a.spans.size {
      if is_foreground(a.spans, a.tree, at) { a.placements[at] == b.placements[at] }
    }
}

proof fn inferred_places_agree(a: Trace, b: Trace, at: Int) {
  require are_alike(a.spans, a.tree, b.spans, b.tree), is_foreground(a.spans, a.tree, at)
  require every other in 0..a.spans.size { is_well_placed(a.spans, a.tree, a.placements, other) }
  require every other in 0..b.spans.size { is_well_placed(b.spans, b.tree, b.placements, other) }
  claim a.placements[at] == b.placements[at]
  decreases a.depth(at)

  if a.tree.parents[at] is some(parent) { inferred_places_agree(a, b, parent) }
}

proof fn have_the_same_mentions(a: [Span], b: [Span], end: Int) {
  require a.size == b.size, every at, span in a { span.clock == b[at].clock }
  claim first_mentions(a, end) == first_mentions(b, end)

  if end > 0 {
    have_the_same_mentions(a, b, end - 1)
    prove is_first_mention(a, end - 1) == is_first_mention(b, end - 1)
  }
}

// Says that these are the clocks that a trace's names give.
spec fn are_its_clocks(spans: [Span], tree: Tree, on: Clocks) -> Bool {
  on.numbers.size == spans.size
    and are_listed(spans, spans.size, on.named)
    and every at in 0..spans.size { is_on_its_clock(spans, tree, on.named, on.numbers, at) }
}

proof fn have_the_same_clocks(a: Trace, a_on: Clocks, b: Trace, b_on: Clocks) {
  require are_alike(a.spans, a.tree, b.spans, b.tree)
  require are_its_clocks(a.spans, a.tree, a_on), are_its_clocks(b.spans, b.tree, b_on)
  claim a_on.named == b_on.named and a_on.numbers == b_on.numbers

  have_the_same_mentions(a.spans, b.spans, a.spans.size)
  prove every at in 0..a.spans.size { a_on.numbers[at] == b_on.numbers[at] } by {
    is_on_the_same_clock(a, a_on, b, b_on, at)
  }
}

proof fn is_on_the_same_clock(a: Trace, a_on: Clocks, b: Trace, b_on: Clocks, at: Int) {
  require are_alike(a.spans, a.tree, b.spans, b.tree),
    a_on.named == b_on.named,
    0 <= at < a.spans.size
  require are_its_clocks(a.spans, a.tree, a_on), are_its_clocks(b.spans, b.tree, b_on)
  claim a_on.numbers[at] == b_on.numbers[at]
  decreases a.depth(at)

  if a.tree.parents[at] is some(parent) { is_on_the_same_clock(a, a_on, b, b_on, parent) }
}

proof fn ask_the_same(a: Trace, a_on: Clocks, b: Trace, b_on: Clocks, end: Int) {
  require are_alike(a.spans, a.tree, b.spans, b.tree), a_on.numbers == b_on.numbers
  claim start_requests(a.spans, a.tree, a_on, :foreground, end)
    == start_requests(b.spans, b.tree, b_on, :foreground, end)
  claim end_requests(a.spans, a.tree, a_on, :foreground, end)
    == end_requests(b.spans, b.tree, b_on, :foreground, end)

  if 0 < end <= a.spans.size { ask_the_same(a, a_on, b, b_on, end - 1) }
}

proof fn first_steps_agree(
  a: Trace,
  a_on: Clocks,
  a_first: List<i128>,
  b: Trace,
  b_on: Clocks,
  b_first: List<i128>,
) {
  require are_alike(a.spans, a.tree, b.spans, b.tree),
    a_on.named == b_on.named,
    a_on.numbers == b_on.numbers
  require is_first_step(a.spans, a.tree, a_on, a_first),
    is_first_step(b.spans, b.tree, b_on, b_first)
  claim a_first == b_first

  ask_the_same(a, a_on, b, b_on, a.spans.size)

  if not all_plausible(a.spans, a.tree, a_on, :foreground) {
    // The four rules leave only one choice. Neither can be the first to do worse by a request.
    spec asked = all_requests(a.spans, a.tree, a_on, :foreground)
    prove meets_in_order(asked, a_first), meets_in_order(asked, b_first)
    prove every request in asked { shortfall(request, a_first) == shortfall(request, b_first) }
  }
}

// Says that each span moved with its clock, by the shift that the rules for named clocks give.
spec fn is_placed_by_clock(trace: Trace, on: Clocks, shifts: [i128]) -> Bool {
  follow_rules(trace.spans, trace.tree, on, shifts) and every at in 0..trace.spans.size {
    is_placed(trace.spans, trace.tree, trace.placements, at, shift_of(on, shifts, at))
  }
}

proof fn clock_places_agree(
  a: Trace,
  a_on: Clocks,
  a_shifts: [i128],
  b: Trace,
  b_on: Clocks,
  b_shifts: [i128],
  at: Int,
) {
  require are_alike(a.spans, a.tree, b.spans, b.tree),
    a_on.named == b_on.named,
    a_on.numbers == b_on.numbers
  require is_placed_by_clock(a, a_on, a_shifts), is_placed_by_clock(b, b_on, b_shifts)
  require is_foreground(a.spans, a.tree, at)
  claim a.placements[at] == b.placements[at]
  decreases a.depth(at)

  prove every a_first: List<i128> {
    every b_first: List<i128> {
      if is_first_step(a.spans, a.tree, a_on, a_first)
          and is_first_step(b.spans, b.tree, b_on, b_first) {
        a_first == b_first
      }
    }
  } by {
    first_steps_agree(a, a_on, a_first, b, b_on, b_first)
  }

  prove held_clocks(a.spans, a.tree, a_on)[a_on.numbers[at]],
    held_clocks(b.spans, b.tree, b_on)[b_on.numbers[at]]

  if a.tree.parents[at] is some(parent) {
    clock_places_agree(a, a_on, a_shifts, b, b_on, b_shifts, parent)
  }
}

proof fn follow_the_same_child(a: Trace, b: Trace, at: Int, reached: Int) {
  require have_same_foreground(a, b), is_foreground(a.spans, a.tree, at)
  claim a.followed(at, reached) == b.followed(at, reached)

  prove every child in 0..a.spans.size {
    a.counts(child, at, reached) == b.counts(child, at, reached)
      and if a.counts(child, at, reached) {
        a.start(child) == b.start(child) and a.end(child) == b.end(child)
      }
  }
}

proof fn blame_alike(a: Trace, b: Trace, at: Int, reached: Int, tick: Int) {
  require have_same_foreground(a, b), is_foreground(a.spans, a.tree, at)
  claim a.culprit_from(at, reached, tick) == b.culprit_from(at, reached, tick)
  decreases (Int.max_value() - a.depth(at), max(reached - tick, 0))

  follow_the_same_child(a, b, at, reached)
  if a.followed(at, reached) is some(child) {
    if tick < a.end(child) {
      if tick >= a.start(child) {
        blame_alike(a, b, child, a.end(child), tick)
      } else {
        blame_alike(a, b, at, a.start(child), tick)
      }
    }
  }
}

// Says that this is the timeline that the walk's rule gives.
spec fn is_its_timeline(trace: Trace, timeline: [Segment]) -> Bool {
  trace.has(trace.tree.root)
    and covers_exactly(timeline, trace.placements[trace.tree.root].clipped)
    and is_merged(timeline)
    and every segment in timeline { follows_rule(trace, segment) }
}

proof fn timelines_agree(a: Trace, a_line: [Segment], b: Trace, b_line: [Segment]) {
  require have_same_foreground(a, b), is_its_timeline(a, a_line), is_its_timeline(b, b_line)
  claim a_line == b_line

  prove every tick: Int { a.culprit(tick) == b.culprit(tick) } by {
    blame_alike(a, b, a.tree.root, a.end(a.tree.root), tick)
  }

  prove every step in 0..max(a_line.size, b_line.size) {
    step < a_line.size and step < b_line.size and a_line[step] == b_line[step]
  } by {
    segments_agree(a, a_line, b, b_line, step)
  }
}

proof fn segments_agree(a: Trace, a_line: [Segment], b: Trace, b_line: [Segment], step: Int) {
  require is_its_timeline(a, a_line),
    is_its_timeline(b, b_line),
    0 <= step < max(a_line.size, b_line.size)
  require a.placements[a.tree.root] == b.placements[b.tree.root]
  require every tick: Int { a.culprit(tick) == b.culprit(tick) }
  claim step < a_line.size and step < b_line.size and a_line[step] == b_line[step]

  if step > 0 { segments_agree(a, a_line, b, b_line, step - 1) }

  // Neither segment runs past the root's end.
  if step < a_line.size { ends_inside(a_line, a.placements[a.tree.root].clipped, step) }
  if step < b_line.size { ends_inside(b_line, b.placements[b.tree.root].clipped, step) }
  prove a.culprit(a_line[step].during.start) == a_line[step].span,
    b.culprit(b_line[step].during.start) == b_line[step].span

  // If one ended first, its next segment would have the same span.
  if a_line[step].during.end < b_line[step].during.end {
    prove a.culprit(a_line[step + 1].during.start) == a_line[step + 1].span
  } else if b_line[step].during.end < a_line[step].during.end {
    prove b.culprit(b_line[step + 1].during.start) == b_line[step + 1].span
  }
}

proof fn ends_inside(timeline: [Segment], whole: Interval, step: Int) {
  require covers_exactly(timeline, whole), 0 <= step < timeline.size
  claim timeline[step].during.end <= whole.end
  decreases timeline.size - step

  if step + 1 < timeline.size { ends_inside(timeline, whole, step + 1) }
}

// Gives README.md's rules for named clocks. Each clock moves as one, by an amount that only the
// crossings decide. Those are the children that are on another clock than their parents. steps.stet
// has the code that's proved to follow these rules.
import ./background { is_foreground }
import ./clocks { Clocks }
import ./requests { Request, is_best_around, keeps_held, meets_in_order, moves_least }
import ./span { Span }
import ./tree { Tree }

// Which crossings have a say. The rules are applied to the foreground's first, and then to all.
pub type Step = foreground | everything

// Returns the parent of the span at `at`, if that's on another clock.
pub spec fn crossed_from(tree: Tree, clocks: Clocks, at: Int) -> Size? {
  if not (0 <= at < tree.parents.size == clocks.numbers.size) { return none }
  parent = tree.parents[at] else return none
  if clocks.numbers[at] == clocks.numbers[parent] { none } else { parent }
}

// Returns that parent only if the crossing has a say in this step.
pub spec fn heard_from(spans: [Span], tree: Tree, clocks: Clocks, step: Step, at: Int) -> Size? {
  if step == :foreground and not is_foreground(spans, tree, at) { return none }
  crossed_from(tree, clocks, at)
}

// Says that each of a step's crossings is plausible by README.md's table, with it and its parent as
// recorded.
pub spec fn all_plausible(spans: [Span], tree: Tree, clocks: Clocks, step: Step) -> Bool {
  spans.size == tree.parents.size and every at, child in spans {
    if heard_from(spans, tree, clocks, step, at) is some(parent) {
      seems_right(child, spans[parent])
    }
  }
}

pub spec fn seems_right(child: Span, parent: Span) -> Bool {
  is_longer = child.end - child.start > parent.end - parent.start
  parent.start <= child.start
    and if child.is_awaited {
      if is_longer { child.start < parent.end } else { child.end <= parent.end }
    }
}

// Returns what a step's crossings before `end` ask about their starts, in list order.
pub spec fn start_requests(
  spans: [Span],
  tree: Tree,
  clocks: Clocks,
  step: Step,
  end: Int,
) -> [Request] {
  if not (0 < end <= spans.size == tree.parents.size) { return [] }
  at = end - 1
  earlier = start_requests(spans, tree, clocks, step, at)
  parent = heard_from(spans, tree, clocks, step, at) else return earlier
  gap = spans[parent].start - spans[at].start
  earlier + [Request { from: clocks.numbers[parent], to: clocks.numbers[at], gap }]
}

// Returns what the awaited ones ask about their ends.
pub spec fn end_requests(
  spans: [Span],
  tree: Tree,
  clocks: Clocks,
  step: Step,
  end: Int,
) -> [Request] {
  if not (0 < end <= spans.size == tree.parents.size) { return [] }
  at = end - 1
  earlier = end_requests(spans, tree, clocks, step, at)
  parent = heard_from(spans, tree, clocks, step, at) else return earlier
  if not spans[at].is_awaited { return earlier }
  gap = spans[at].end - spans[parent].end
  earlier + [Request { from: clocks.numbers[at], to: clocks.numbers[parent], gap }]
}

// Returns all that a step's crossings ask, in the order that it's granted.
pub spec fn all_requests(spans: [Span], tree: Tree, clocks: Clocks, step: Step) -> [Request] {
  start_requests(spans, tree, clocks, step, spans.size)
    + end_requests(spans, tree, clocks, step, spans.size)
}

// Says that some span on this clock isn't background.
pub spec fn has_foreground(spans: [Span], tree: Tree, clocks: Clocks, clock: Int) -> Bool {
  any at, number in clocks.numbers { number == clock and is_foreground(spans, tree, at) }
}

// Says of each clock whether it's held in the second step, where the first put it. The unnamed one
// always is, since it's the root's if it's in use at all.
pub spec fn held_clocks(spans: [Span], tree: Tree, clocks: Clocks) -> [Bool] {
  range_list(0, clocks.count)
    .map(clock => clock == clocks.unnamed or has_foreground(spans, tree, clocks, clock))
}

// Says that these are the shifts that README.md's rules for named clocks give.
pub spec fn follow_rules(spans: [Span], tree: Tree, clocks: Clocks, shifts: [i128]) -> Bool {
  any first: List<i128> {
    is_first_step(spans, tree, clocks, first) and is_second_step(spans, tree, clocks, first, shifts)
  }
}

// Says that these are the shifts that the four rules give for the foreground's crossings.
pub spec fn is_first_step(spans: [Span], tree: Tree, clocks: Clocks, shifts: [i128]) -> Bool {
  asked = all_requests(spans, tree, clocks, :foreground)
  shifts.size == clocks.count
    and clocks.numbers.size == tree.parents.size
    and if all_plausible(spans, tree, clocks, :foreground) {
      every shift in shifts { shift == 0 }
    } else {
      meets_in_order(asked, shifts) and moves_least(asked, clocks.numbers[tree.root], shifts)
    }
}

// Says that these are the ones that they give for all the crossings, around the held clocks.
// If one of those has gone further than an Int can hold, the trace will be refused for it, and the
// others stay put so that they aren't named instead.
pub spec fn is_second_step(
  spans: [Span],
  tree: Tree,
  clocks: Clocks,
  first: [i128],
  shifts: [i128],
) -> Bool {
  is_held = held_clocks(spans, tree, clocks)
  is_too_far = any clock, shift in shifts {
    has_foreground(spans, tree, clocks, clock) and not Int.min_value() <= shift <= Int.max_value()
  }

  keeps_held(is_held, first, shifts)
    and if all_plausible(spans, tree, clocks, :everything) or is_too_far {
      every clock, shift in shifts { is_held[clock] or shift == 0 }
    } else {
      is_best_around(all_requests(spans, tree, clocks, :everything), is_held, shifts)
    }
}

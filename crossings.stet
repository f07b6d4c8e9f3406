// Chooses the shifts of a trace that names its clocks. Each clock moves as one, by an amount that
// only the crossings decide. Those are the children that are on another clock than their parents.
part proofs/first_step

import ./background { find_foreground, is_awaited_by_root }
import ./clocks { Clocks }
import ./inference { is_plausible }
import ./interval { Interval }
import ./placement { recorded_interval }
import ./requests {
  Request, choose_around, choose_shifts, does_as_well, is_best_around, keeps_held, meets_in_order,
  moves_least,
}
import ./span { Problem, Span }
import ./tree { Tree }

// Which crossings have a say. The rules are applied to the foreground's first, and then to all.
pub type Step = foreground | everything

// Returns the parent of the span at `at`, if that's on another clock.
pub spec fn crossed_from(tree: Tree, clocks: Clocks, at: Int) -> Size? {
  if not (0 <= at < tree.parents.size == clocks.numbers.size) { return none }
  parent = tree.parents[at] else return none
  if clocks.numbers[at] == clocks.numbers[parent] { none } else { parent }
}

// Returns that parent only if the crossing has a say in this step.
pub spec fn heard_from(spans: [Span], tree: Tree, clocks: Clocks, step: Step, at: Int) -> Size? {
  if step == :foreground and not is_awaited_by_root(spans, tree, at) { return none }
  crossed_from(tree, clocks, at)
}

// Says that each of a step's crossings is plausible by README.md's table, with it and its parent as
// recorded.
pub spec fn all_plausible(spans: [Span], tree: Tree, clocks: Clocks, step: Step) -> Bool {
  spans.size == tree.parents.size and every at, child in spans {
    if heard_from(spans, tree, clocks, step, at) is some(parent) {
      seems_right(child, spans[parent])
    }
  }
}

pub spec fn seems_right(child: Span, parent: Span) -> Bool {
  is_longer = child.end - child.start > parent.end - parent.start
  parent.start <= child.start
    and if child.is_awaited {
      if is_longer { child.start < parent.end } else { child.end <= parent.end }
    }
}

// Returns what a step's crossings before `end` ask about their starts, in list order.
pub spec fn start_requests(
  spans: [Span],
  tree: Tree,
  clocks: Clocks,
  step: Step,
  end: Int,
) -> [Request] {
  if not (0 < end <= spans.size == tree.parents.size) { return [] }
  at = end - 1
  earlier = start_requests(spans, tree, clocks, step, at)
  parent = heard_from(spans, tree, clocks, step, at) else return earlier
  gap = spans[parent].start - spans[at].start
  earlier + [Request { from: clocks.numbers[parent], to: clocks.numbers[at], gap }]
}

// Returns what the awaited ones ask about their ends.
pub spec fn end_requests(
  spans: [Span],
  tree: Tree,
  clocks: Clocks,
  step: Step,
  end: Int,
) -> [Request] {
  if not (0 < end <= spans.size == tree.parents.size) { return [] }
  at = end - 1
  earlier = end_requests(spans, tree, clocks, step, at)
  parent = heard_from(spans, tree, clocks, step, at) else return earlier
  if not spans[at].is_awaited { return earlier }
  gap = spans[at].end - spans[parent].end
  earlier + [Request { from: clocks.numbers[at], to: clocks.numbers[parent], gap }]
}

// Returns all that a step's crossings ask, in the order that it's granted.
pub spec fn all_requests(spans: [Span], tree: Tree, clocks: Clocks, step: Step) -> [Request] {
  start_requests(spans, tree, clocks, step, spans.size)
    + end_requests(spans, tree, clocks, step, spans.size)
}

// Says that some span on this clock isn't background.
pub spec fn has_foreground(spans: [Span], tree: Tree, clocks: Clocks, clock: Int) -> Bool {
  any at, number in clocks.numbers { number == clock and is_awaited_by_root(spans, tree, at) }
}

// Says of each clock whether the first step settles it. The last is the root's, or else isn't in
// use.
pub spec fn settled_clocks(spans: [Span], tree: Tree, clocks: Clocks) -> [Bool] {
  range_list(0, clocks.named.size + 1)
    .map(clock => clock == clocks.named.size or has_foreground(spans, tree, clocks, clock))
}

// Says that these are the shifts that README.md's rules for named clocks give.
pub spec fn follow_rules(spans: [Span], tree: Tree, clocks: Clocks, shifts: [i128]) -> Bool {
  any first: List<i128> {
    is_first_step(spans, tree, clocks, first) and is_second_step(spans, tree, clocks, first, shifts)
  }
}

// Says that these are the shifts that the four rules give for the foreground's crossings.
pub spec fn is_first_step(spans: [Span], tree: Tree, clocks: Clocks, shifts: [i128]) -> Bool {
  asked = all_requests(spans, tree, clocks, :foreground)
  shifts.size == clocks.named.size + 1
    and clocks.numbers.size == tree.parents.size
    and if all_plausible(spans, tree, clocks, :foreground) {
      every shift in shifts { shift == 0 }
    } else {
      meets_in_order(asked, shifts) and moves_least(asked, clocks.numbers[tree.root], shifts)
    }
}

// Says that these are the ones that they give for all the crossings, with the settled clocks held.
// If one of those has gone further than an Int can hold, the trace will be refused for it, and the
// others stay put so that they aren't named instead.
pub spec fn is_second_step(
  spans: [Span],
  tree: Tree,
  clocks: Clocks,
  first: [i128],
  shifts: [i128],
) -> Bool {
  is_held = settled_clocks(spans, tree, clocks)
  is_too_far = any clock, shift in shifts {
    has_foreground(spans, tree, clocks, clock) and not Int.min_value() <= shift <= Int.max_value()
  }

  keeps_held(is_held, first, shifts)
    and if all_plausible(spans, tree, clocks, :everything) or is_too_far {
      every clock, shift in shifts { is_held[clock] or shift == 0 }
    } else {
      is_best_around(all_requests(spans, tree, clocks, :everything), is_held, shifts)
    }
}

// Says that no span ends before it starts, or lasts longer than an Int can hold.
pub spec fn has_usable_durations(spans: [Span]) -> Bool {
  every span in spans { 0 <= span.end - span.start < 1 << 63 }
}

// Says that the recorded times of the span that this problem names are unusable, for this reason.
pub spec fn has_bad_duration(spans: [Span], problem: Problem) -> Bool {
  match problem {
    :ends_before_start(id) => any span in spans { span.id == id and span.end < span.start }
    :out_of_range(id) => any span in spans {
      span.id == id and span.end - span.start > Int.max_value()
    }
    else => false
  }
}

// Returns each clock's shift, which may not fit in an Int.
pub fn find_shifts(spans: [Span], tree: Tree, clocks: Clocks) -> List<i128> fails Problem {
  proved require spans.size == tree.parents.size == clocks.numbers.size
  claim succeeds == has_usable_durations(spans)
  claim if fails problem { has_bad_duration(spans, problem) }
  claim if succeeds { follow_rules(spans, tree, clocks, result) }
  claim if succeeds and all_plausible(spans, tree, clocks, :everything) {
    every shift in result { shift == 0 }
  }

  // One span's bad times can move any clock, so they're refused before they get another blamed.
  recorded = spans.map(span => recorded_interval(span))
  is_foreground = find_foreground(spans, tree)

  // The last number is only in use if the root names no clock.
  clock_count = clocks.named.size + 1
  root = clocks.numbers[tree.root]
  first = if find_requests(spans, tree, clocks, :foreground, recorded, is_foreground)
      is some(asked) {
    choose_shifts(asked, clock_count, root)
  } else {
    List.filled(clock_count, i128(0))
  }

  is_held = find_settled(clocks, is_foreground)
  prove is_first_step(spans, tree, clocks, first)
  prove is_held == settled_clocks(spans, tree, clocks)
  prove every clock, shift in first {
    has_foreground(spans, tree, clocks, clock) or shift == 0
  } by {
    leaves_the_rest_alone(spans, tree, clocks, first, clock)
  }

  if not is_held.has(false) { return first }

  // A shift that doesn't fit gets the trace refused, wherever the other clocks go.
  var held_at = List<Int>()
  for shift in first { held_at.push(Int.of(shift) else return first) }

  asked = find_requests(spans, tree, clocks, :everything, recorded, is_foreground) else return first
  choose_around(asked, is_held, held_at, root)
}

// Returns what a step's crossings ask, or none if they're all plausible as they are.
fn find_requests(
  spans: [Span],
  tree: Tree,
  clocks: Clocks,
  step: Step,
  recorded: [Interval],
  is_foreground: [Bool],
) -> List<Request>? {
  proved require spans.size
      == tree.parents.size
      == clocks.numbers.size
      == recorded.size
      == is_foreground.size
    and every at, span in spans {
      recorded[at].start == span.start
        and recorded[at].end == span.end
        and is_foreground[at] == is_awaited_by_root(spans, tree, at)
    }

  claim (result is none) == all_plausible(spans, tree, clocks, step)
  claim if result is some(asked) {
    asked == all_requests(spans, tree, clocks, step) and every request in asked {
      request.from <= clocks.named.size
        and request.to <= clocks.named.size
        and request.is_between_times()
    }
  }

  var starts = List<Request>(), ends = List<Request>(), is_skewed = false
  for at, span in spans {
    invariant starts == start_requests(spans, tree, clocks, step, at)
    invariant ends == end_requests(spans, tree, clocks, step, at)

    invariant is_skewed == any earlier in 0..at {
      heard_from(spans, tree, clocks, step, earlier) is some(parent)
        and not seems_right(spans[earlier], spans[parent])
    }

    if step == :foreground and not is_foreground[at] { continue }
    if tree.parents[at] is some(parent) and clocks.numbers[at] != clocks.numbers[parent] {
      own = clocks.numbers[at]
      above = clocks.numbers[parent]
      starts.push(Request { from: above, to: own, gap: i128(spans[parent].start) - span.start })
      if span.is_awaited {
        ends.push(Request { from: own, to: above, gap: i128(span.end) - spans[parent].end })
      }

      if not is_plausible(recorded[at], 0, span.is_awaited, recorded[parent]) { is_skewed = true }
    }
  }

  if is_skewed { starts + ends } else { none }
}

// Says of each clock whether the first step settles it.
fn find_settled(clocks: Clocks, is_foreground: [Bool]) -> List<Bool> {
  proved require is_foreground.size == clocks.numbers.size
  claim result.size == clocks.named.size + 1 and every clock, is_done in result {
    is_done
      == (clock == clocks.named.size
        or any at, number in clocks.numbers { number == clock and is_foreground[at] })
  }

  var settled = List.filled_by(clocks.named.size + 1, clock => clock == clocks.named.size)
  for at, number in clocks.numbers {
    if is_foreground[at] { settled[number] = true }
  }

  settled
}

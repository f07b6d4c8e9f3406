// Chooses the shifts of a trace that names its clocks, in the two steps that crossings.stet states.
part proofs/first_step

import ./background { find_foreground, is_foreground }
import ./clocks { Clocks }
import ./crossings {
  Step, all_plausible, all_requests, end_requests, follow_rules, has_foreground, heard_from,
  is_first_step, seems_right, held_clocks, start_requests,
}
import ./inference { is_plausible }
import ./interval { Interval }
import ./placement { recorded_interval }
import ./requests { Request, choose_around, choose_shifts, does_as_well }
import ./span { Problem, Span }
import ./tree { Tree }

// Says that no span ends before it starts, or lasts longer than an Int can hold.
pub spec fn has_usable_durations(spans: [Span]) -> Bool {
  every span in spans { 0 <= span.end - span.start < 1 << 63 }
}

// Says that the recorded times of the span that this problem names are unusable, for this reason.
pub spec fn has_bad_duration(spans: [Span], problem: Problem) -> Bool {
  match problem {
    :ends_before_start(id) => any span in spans { span.id == id and span.end < span.start }
    :out_of_range(id) => any span in spans {
      span.id == id and span.end - span.start > Int.max_value()
    }
    else => false
  }
}

// Returns each clock's shift, which may not fit in an Int.
pub fn find_shifts(spans: [Span], tree: Tree, clocks: Clocks) -> List<i128> fails Problem {
  proved require spans.size == tree.parents.size == clocks.numbers.size
  claim succeeds == has_usable_durations(spans)
  claim if fails problem { has_bad_duration(spans, problem) }
  claim if succeeds { follow_rules(spans, tree, clocks, result) }
  claim if succeeds and all_plausible(spans, tree, clocks, :everything) {
    every shift in result { shift == 0 }
  }

  // One span's bad times can move any clock, so they're refused before they get another blamed.
  recorded = spans.map(span => recorded_interval(span))
  foreground = find_foreground(spans, tree)

  root = clocks.numbers[tree.root]
  first = if find_requests(spans, tree, clocks, :foreground, recorded, foreground) is some(asked) {
    choose_shifts(asked, clocks.count, root)
  } else {
    List.filled(clocks.count, i128(0))
  }

  is_held = find_held(clocks, foreground)
  prove is_first_step(spans, tree, clocks, first)
  prove is_held == held_clocks(spans, tree, clocks)
  prove every clock, shift in first {
    has_foreground(spans, tree, clocks, clock) or shift == 0
  } by {
    leaves_the_rest_alone(spans, tree, clocks, first, clock)
  }

  if not is_held.has(false) { return first }

  // A shift that doesn't fit gets the trace refused, wherever the other clocks go.
  var held_at = List<Int>()
  for shift in first { held_at.push(Int.of(shift) else return first) }

  asked = find_requests(spans, tree, clocks, :everything, recorded, foreground) else return first
  choose_around(asked, is_held, held_at, root)
}

// Returns what a step's crossings ask, or none if they're all plausible as they are.
fn find_requests(
  spans: [Span],
  tree: Tree,
  clocks: Clocks,
  step: Step,
  recorded: [Interval],
  foreground: [Bool],
) -> List<Request>? {
  proved require spans.size
      == tree.parents.size
      == clocks.numbers.size
      == recorded.size
      == foreground.size
    and every at, span in spans {
      recorded[at].start == span.start
        and recorded[at].end == span.end
        and foreground[at] == is_foreground(spans, tree, at)
    }

  claim (result is none) == all_plausible(spans, tree, clocks, step)
  claim if result is some(asked) {
    asked == all_requests(spans, tree, clocks, step) and every request in asked {
      request.from < clocks.count and request.to < clocks.count and request.has_room_for_shift()
    }
  }

  var starts = List<Request>(), ends = List<Request>(), is_skewed = false
  for at, span in spans {
    invariant starts == start_requests(spans, tree, clocks, step, at)
    invariant ends == end_requests(spans, tree, clocks, step, at)

    invariant is_skewed == any earlier in 0..at {
      heard_from(spans, tree, clocks, step, earlier) is some(parent)
        and not seems_right(spans[earlier], spans[parent])
    }

    if step == :foreground and not foreground[at] { continue }
    if tree.parents[at] is some(parent) and clocks.numbers[at] != clocks.numbers[parent] {
      own = clocks.numbers[at]
      above = clocks.numbers[parent]
      starts.push(Request { from: above, to: own, gap: i128(spans[parent].start) - span.start })
      if span.is_awaited {
        ends.push(Request { from: own, to: above, gap: i128(span.end) - spans[parent].end })
      }

      if not is_plausible(recorded[at], 0, span.is_awaited, recorded[parent]) { is_skewed = true }
    }
  }

  if is_skewed { starts + ends } else { none }
}

// Says of each clock whether it's held in the second step.
fn find_held(clocks: Clocks, foreground: [Bool]) -> List<Bool> {
  proved require foreground.size == clocks.numbers.size
  claim result.size == clocks.count and every clock, is_held in result {
    is_held
      == (clock == clocks.unnamed
        or any at, number in clocks.numbers { number == clock and foreground[at] })
  }

  var held = List.filled_by(clocks.count, clock => clock == clocks.unnamed)
  for at, number in clocks.numbers {
    if foreground[at] { held[number] = true }
  }

  held
}

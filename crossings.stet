// Places the spans of a trace that names its clocks. Each clock moves as one, by an amount that
// only the crossings decide. Those are the children that are on another clock than their parents.
import ./clocks { Clocks }
import ./interval { Interval }
import ./placement { Placement, is_plausible, place_root, recorded_interval }
import ./requests { Request, choose_shifts }
import ./span { Problem, Span }
import ./tree { Tree }

// Returns a placement for each span, in the same order.
pub fn place_by_clock(spans: [Span], tree: Tree, clocks: Clocks) -> List<Placement> fails Problem {
  shifts = find_shifts(spans, tree, clocks)

  // Every placement but the root's is replaced below.
  var placements = List.filled(spans.size, place_root(spans[tree.root]))
  for at in tree.parents_first() {
    if tree.parents[at] is some(parent) {
      placements[at] = place_shifted(spans[at], shifts[clocks.numbers[at]], placements[parent])
    }
  }

  placements
}

fn place_shifted(span: Span, wide_shift: i128, parent: Placement) -> Placement fails Problem {
  shift = Int.of(wide_shift) else fail Problem.out_of_range(span.id)
  start = span.start.checked_add(shift) else fail Problem.out_of_range(span.id)
  end = span.end.checked_add(shift) else fail Problem.out_of_range(span.id)
  corrected = Interval { start, end }
  Placement { shift, corrected, clipped: corrected.clipped_to(parent.clipped) }
}

// Returns each clock's shift, which may not fit in an Int.
pub fn find_shifts(spans: [Span], tree: Tree, clocks: Clocks) -> List<i128> fails Problem {
  // One span's bad times can move any clock, so they're refused before they get another blamed.
  recorded = spans.map(span => recorded_interval(span))

  var starts = List<Request>(), ends = List<Request>(), all_plausible = true
  for at, span in spans {
    if tree.parents[at] is some(parent) and clocks.numbers[at] != clocks.numbers[parent] {
      own = clocks.numbers[at]
      above = clocks.numbers[parent]
      starts.push(Request { from: above, to: own, gap: i128(spans[parent].start) - span.start })
      if span.is_awaited {
        ends.push(Request { from: own, to: above, gap: i128(span.end) - spans[parent].end })
      }

      if not is_plausible(recorded[at], 0, span.is_awaited, recorded[parent]) {
        all_plausible = false
      }
    }
  }

  // The last number is only in use if the root names no clock.
  clock_count = clocks.named.size + 1
  if all_plausible { return List.filled(clock_count, i128(0)) }
  choose_shifts(starts + ends, clock_count, clocks.numbers[tree.root])
}

// Relates clocks' numbers to their names, and the crossings' requests to where they end up.
part of proved

proof fn has_its_number(spans: [Span], tree: Tree, on: Clocks, at: Int) {
  require 0 <= at < spans.size
  require every other in 0..spans.size { is_on_its_clock(spans, tree, on.named, on.numbers, other) }
  claim if clock_of(spans, tree, at) is some(name) {
    on.named.find_where(first => first.name == name) == some(on.numbers[at])
  } else {
    on.numbers[at] == on.named.size
  }

  decreases tree.depths.get(at) else 0

  if tree.parents[at] is some(parent) { has_its_number(spans, tree, on, parent) }
}

proof fn chosen_shifts_fit(
  spans: [Span],
  tree: Tree,
  on: Clocks,
  other: List<i128>,
  chosen: [i128],
) {
  spec asked =
    start_requests(spans, tree, on, spans.size) + end_requests(spans, tree, on, spans.size)

  require other.size == chosen.size == on.named.size + 1
  require all_fit(spans, tree, on, other, spans.size), meets_in_order(asked, chosen)

  claim all_fit(spans, tree, on, chosen, spans.size)

  fitting_meets_requests(spans, tree, on, other, spans.size)

  // `other` misses no request, so it would have done better by the first that `chosen` missed.
  prove every request in asked { shortfall(request, chosen) == 0 }
}

proof fn fitting_meets_requests(spans: [Span], tree: Tree, on: Clocks, shifts: [i128], end: Int) {
  require 0 <= end <= spans.size == tree.parents.size, shifts.size == on.named.size + 1
  claim all_fit(spans, tree, on, shifts, end)
    == ((every request in start_requests(spans, tree, on, end) { shortfall(request, shifts) == 0 })
      and every request in end_requests(spans, tree, on, end) { shortfall(request, shifts) == 0 })

  if end > 0 { fitting_meets_requests(spans, tree, on, shifts, end - 1) }
}

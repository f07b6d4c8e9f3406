// Relates clocks' numbers to their names, and the crossings' requests to where they end up.
part of proved

proof fn has_its_number(spans: [Span], tree: Tree, on: Clocks, at: Int) {
  require 0 <= at < spans.size
  require every other in 0..spans.size { is_on_its_clock(spans, tree, on.named, on.numbers, other) }
  claim if clock_of(spans, tree, at) is some(name) {
    on.named.find_where(first => first.name == name) == some(on.numbers[at])
  } else {
    on.numbers[at] == on.unnamed
  }

  decreases tree.depths.get(at) else 0

  if tree.parents[at] is some(parent) { has_its_number(spans, tree, on, parent) }
}

proof fn first_step_fits(spans: [Span], tree: Tree, on: Clocks, other: List<i128>, chosen: [i128]) {
  spec asked = all_requests(spans, tree, on, :foreground)

  require other.size == on.count, follow_rules(spans, tree, on, chosen)
  require all_fit(spans, tree, on, :foreground, other, spans.size)

  claim all_fit(spans, tree, on, :foreground, chosen, spans.size)

  fitting_meets_requests(spans, tree, on, :foreground, other, spans.size)
  prove every first: List<i128> {
    if is_first_step(spans, tree, on, first) {
      all_fit(spans, tree, on, :foreground, first, spans.size)
    }
  } by {
    if is_first_step(spans, tree, on, first) and not all_plausible(spans, tree, on, :foreground) {
      // `other` misses no request, so it would have done better by the first that `first` missed.
      prove every request in asked { shortfall(request, first) == 0 }
      fitting_meets_requests(spans, tree, on, :foreground, first, spans.size)
    }
  }
}

proof fn second_step_fits(
  spans: [Span],
  tree: Tree,
  on: Clocks,
  other: List<i128>,
  chosen: List<i128>,
) {
  spec asked = all_requests(spans, tree, on, :everything)

  require follow_rules(spans, tree, on, chosen), has_usable_times(spans, tree, on, chosen)
  require keeps_held(held_clocks(spans, tree, on), chosen, other)
  require all_fit(spans, tree, on, :everything, other, spans.size)

  claim all_fit(spans, tree, on, :everything, chosen, spans.size)

  fitting_meets_requests(spans, tree, on, :everything, other, spans.size)
  if not all_plausible(spans, tree, on, :everything) {
    prove comes_no_nearer(asked, other, chosen)
    fitting_meets_requests(spans, tree, on, :everything, chosen, spans.size)
  }
}

proof fn fitting_meets_requests(
  spans: [Span],
  tree: Tree,
  on: Clocks,
  step: Step,
  shifts: [i128],
  end: Int,
) {
  require 0 <= end <= spans.size == tree.parents.size, shifts.size == on.count
  claim all_fit(spans, tree, on, step, shifts, end)
    == ((every request in start_requests(spans, tree, on, step, end) {
      shortfall(request, shifts) == 0
    })
      and every request in end_requests(spans, tree, on, step, end) {
        shortfall(request, shifts) == 0
      })

  if end > 0 {
    fitting_meets_requests(spans, tree, on, step, shifts, end - 1)
  }
}

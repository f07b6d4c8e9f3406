// Shows that the first step only moves the clocks that the second holds.
part of steps

proof fn leaves_the_rest_alone(
  spans: [Span],
  tree: Tree,
  clocks: Clocks,
  first: [i128],
  clock: Int,
) {
  spec asked = all_requests(spans, tree, clocks, :foreground)

  require is_first_step(spans, tree, clocks, first),
    0 <= clock < first.size,
    spans.size == tree.parents.size

  claim has_foreground(spans, tree, clocks, clock) or first[clock] == 0

  if not has_foreground(spans, tree, clocks, clock) {
    asks_nothing_of(spans, tree, clocks, clock, spans.size)
    unmoved = List<i128>.filled_by(first.size, at => if at == clock { 0 } else { first[at] })
    prove does_as_well(asked, asked.size, unmoved, first)
  }
}

proof fn asks_nothing_of(spans: [Span], tree: Tree, clocks: Clocks, clock: Int, end: Int) {
  require not has_foreground(spans, tree, clocks, clock)
  claim every request in start_requests(spans, tree, clocks, :foreground, end) {
    request.from != clock and request.to != clock
  }

  claim every request in end_requests(spans, tree, clocks, :foreground, end) {
    request.from != clock and request.to != clock
  }

  if end > 0 { asks_nothing_of(spans, tree, clocks, clock, end - 1) }
}

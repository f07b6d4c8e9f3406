// Follows a sliver's climb up a real tree.
part of proved

proof fn holder_is_foreground(
  spans: [Span],
  tree: Tree,
  analysis: Analysis,
  minimum: Int,
  at: Int,
) {
  require analysis.parents == tree.parents,
    spans.size == tree.parents.size,
    0 <= at < analysis.timeline.size
  require every segment in analysis.timeline { is_foreground(spans, tree, segment.span) }
  claim is_foreground(
    spans,
    tree,
    holder(analysis.timeline, analysis.parents, analysis.placements, minimum, at),
  )

  if at > 0 {
    holder_is_foreground(spans, tree, analysis, minimum, at - 1)
    before = holder(analysis.timeline, analysis.parents, analysis.placements, minimum, at - 1)
    climb_stays_in_foreground(
      spans,
      tree,
      analysis.placements,
      before,
      analysis.timeline[at].during,
      spans.size,
    )
  }
}

proof fn climb_stays_in_foreground(
  spans: [Span],
  tree: Tree,
  placements: [Placement],
  from: Size,
  during: Interval,
  steps: Int,
) {
  require is_foreground(spans, tree, from)
  claim if running_from(tree.parents, placements, from, during, steps) is some(found) {
    is_foreground(spans, tree, found)
  }

  decreases tree.depths[from]

  if tree.parents[from] is some(parent) {
    climb_stays_in_foreground(spans, tree, placements, parent, during, steps - 1)
  }
}

proof fn climb_finds_nearest(trace: Trace, from: Size, during: Interval, steps: Int) {
  require trace.has(from),
    trace.depth(from) <= steps,
    was_running(trace.placements, trace.tree.root, during)
  claim running_from(trace.tree.parents, trace.placements, from, during, steps) is some(found)
    and is_nearest_running(trace, found, from, during)
  decreases trace.depth(from)

  if trace.tree.parents[from] is some(parent) {
    climb_finds_nearest(trace, parent, during, steps - 1)
  }
}

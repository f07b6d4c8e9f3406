// Works down a tree whose clocks agree, to show that no span has to move.
part of proved

proof fn is_unshifted(spans: [Span], tree: Tree, placements: [Placement], at: Int) {
  require spans.size == tree.parents.size == placements.size, 0 <= at < spans.size
  require every other in 0..spans.size { is_well_placed(spans, tree, placements, other) }
  require every other, parent in tree.parents {
    if parent is some(above) { agrees_with(spans[other], spans[above]) }
  }

  claim placements[at].shift == 0
  decreases tree.depths[at]

  if tree.parents[at] is some(parent) { is_unshifted(spans, tree, placements, parent) }
}

proof fn needs_no_shift(spans: [Span], tree: Tree, at: Int) {
  require spans.size == tree.parents.size, 0 <= at < spans.size
  require every other, parent in tree.parents {
    if parent is some(above) { agrees_with(spans[other], spans[above]) }
  }

  claim total_shift(spans, tree, at) == 0
  decreases tree.depths[at]

  if tree.parents[at] is some(parent) { needs_no_shift(spans, tree, parent) }
}

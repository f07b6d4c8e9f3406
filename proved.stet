// Laws about whole traces, which follow from the claims on `analyze`. Users can't import this file.
import ./critpath { Placement, Span, analyze }
import ./placement { agrees_with, is_well_placed }
import ./tree { Tree }

// If no child starts before its parent, and no awaited one ends after it, nothing is shifted.
pub proof fn good_clocks_are_left_alone(spans: [Span]) {
  require all_agree(spans)
  claim if analyze(spans) returns analysis {
    analysis.corrections.is_empty() and every placed in analysis.placements { placed.shift == 0 }
  }

  if analyze(spans) returns analysis {
    prove every at in 0..spans.size { analysis.placements[at].shift == 0 } by {
      is_unshifted(spans, Tree(spans), analysis.placements, at)
    }
  }
}

pub spec fn all_agree(spans: [Span]) -> Bool {
  every child in spans {
    every parent in spans {
      if child.parent == some(parent.id) { agrees_with(child, parent) }
    }
  }
}

proof fn is_unshifted(spans: [Span], tree: Tree, placements: [Placement], at: Int) {
  require spans.size == tree.parents.size == placements.size, 0 <= at < spans.size
  require every other in 0..spans.size { is_well_placed(spans, tree, placements, other) }
  require every other, parent in tree.parents {
    if parent is some(above) { agrees_with(spans[other], spans[above]) }
  }

  claim placements[at].shift == 0
  decreases tree.depths[at]

  if tree.parents[at] is some(parent) { is_unshifted(spans, tree, placements, parent) }
}

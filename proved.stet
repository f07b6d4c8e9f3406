// Laws about whole traces, which follow from the claims on `analyze`. Users can't import this file.
import ./critpath { Placement, Span, analyze }
import ./placement { agrees_with, is_well_placed, total_shift }
import ./report { was_corrected }
import ./shape { is_one_tree }
import ./tree { Tree }

// If no child starts before its parent, and no awaited one ends after it, nothing is shifted.
pub proof fn good_clocks_are_left_alone(spans: [Span]) {
  require all_agree(spans)
  claim if analyze(spans) returns analysis {
    analysis.corrections.is_empty() and every placed in analysis.placements { placed.shift == 0 }
  }

  if analyze(spans) returns analysis {
    prove every at in 0..spans.size { analysis.placements[at].shift == 0 } by {
      is_unshifted(spans, Tree(spans), analysis.placements, at)
    }

    // Naming an entry saves the prover a long search.
    prove analysis.corrections.size == 0 by {
      if analysis.corrections.size > 0 {
        prove was_corrected(Tree(spans), analysis.placements, analysis.corrections[0].span)
      }
    }
  }
}

// A tree whose clocks agree is never refused, however near its times are to the limits of an Int.
pub proof fn good_traces_are_accepted(spans: [Span]) {
  require is_one_tree(spans), all_agree(spans)
  require every span in spans { 0 <= span.end - span.start <= Int.max_value() }
  claim analyze(spans) succeeds

  prove every at in 0..spans.size { total_shift(spans, Tree(spans), at) == 0 } by {
    needs_no_shift(spans, Tree(spans), at)
  }
}

pub spec fn all_agree(spans: [Span]) -> Bool {
  every child in spans {
    every parent in spans {
      if child.parent == some(parent.id) { agrees_with(child, parent) }
    }
  }
}

proof fn is_unshifted(spans: [Span], tree: Tree, placements: [Placement], at: Int) {
  require spans.size == tree.parents.size == placements.size, 0 <= at < spans.size
  require every other in 0..spans.size { is_well_placed(spans, tree, placements, other) }
  require every other, parent in tree.parents {
    if parent is some(above) { agrees_with(spans[other], spans[above]) }
  }

  claim placements[at].shift == 0
  decreases tree.depths[at]

  if tree.parents[at] is some(parent) { is_unshifted(spans, tree, placements, parent) }
}

proof fn needs_no_shift(spans: [Span], tree: Tree, at: Int) {
  require spans.size == tree.parents.size, 0 <= at < spans.size
  require every other, parent in tree.parents {
    if parent is some(above) { agrees_with(spans[other], spans[above]) }
  }

  claim total_shift(spans, tree, at) == 0
  decreases tree.depths[at]

  if tree.parents[at] is some(parent) { needs_no_shift(spans, tree, parent) }
}

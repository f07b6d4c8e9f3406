// Laws about whole traces, which follow from the claims on `analyze`. Users can't import this file.
part proofs/overlaps

import ./blame { Trace }
import ./clocks { Clocks, are_few_enough, names_a_clock }
import ./critpath { Placement, Segment, Span, analyze }
import ./crossings { all_plausible, find_shifts }
import ./placement { agrees_with, is_well_placed, total_shift }
import ./report { was_corrected }
import ./shape { is_one_tree }
import ./tree { Tree }
import ./walk { follows_rule, is_inside_root, is_nested }

// If no child starts before its parent, and no awaited one ends after it, nothing is shifted.
pub proof fn good_clocks_are_left_alone(spans: [Span]) {
  require all_agree(spans)
  claim if analyze(spans) returns analysis {
    analysis.corrections.is_empty() and every placed in analysis.placements { placed.shift == 0 }
  }

  if analyze(spans) returns analysis {
    prove every at in 0..spans.size { analysis.placements[at].shift == 0 } by {
      is_unshifted(spans, Tree(spans), analysis.placements, at)
    }

    // Naming an entry saves the prover a long search.
    prove analysis.corrections.size == 0 by {
      if analysis.corrections.size > 0 {
        prove was_corrected(Tree(spans), analysis.placements, analysis.corrections[0].span)
      }
    }
  }
}

// A tree whose clocks agree is never refused, however near its times are to the limits of an Int.
pub proof fn good_traces_are_accepted(spans: [Span]) {
  require is_one_tree(spans), all_agree(spans), are_few_enough(spans)
  require every span in spans { 0 <= span.end - span.start <= Int.max_value() }
  claim analyze(spans) succeeds

  prove every at in 0..spans.size { total_shift(spans, Tree(spans), at) == 0 } by {
    needs_no_shift(spans, Tree(spans), at)
  }

  prove all_plausible(spans, Tree(spans), Clocks(spans, Tree(spans)))
}

pub spec fn all_agree(spans: [Span]) -> Bool {
  every child in spans {
    every parent in spans {
      if child.parent == some(parent.id) { agrees_with(child, parent) }
    }
  }
}

proof fn is_unshifted(spans: [Span], tree: Tree, placements: [Placement], at: Int) {
  require spans.size == tree.parents.size == placements.size, 0 <= at < spans.size
  require every other in 0..spans.size { is_well_placed(spans, tree, placements, other) }
  require every other, parent in tree.parents {
    if parent is some(above) { agrees_with(spans[other], spans[above]) }
  }

  claim placements[at].shift == 0
  decreases tree.depths[at]

  if tree.parents[at] is some(parent) { is_unshifted(spans, tree, placements, parent) }
}

proof fn needs_no_shift(spans: [Span], tree: Tree, at: Int) {
  require spans.size == tree.parents.size, 0 <= at < spans.size
  require every other, parent in tree.parents {
    if parent is some(above) { agrees_with(spans[other], spans[above]) }
  }

  claim total_shift(spans, tree, at) == 0
  decreases tree.depths[at]

  if tree.parents[at] is some(parent) { needs_no_shift(spans, tree, parent) }
}

// An overlap doesn't cost a child its blame. If the timeline passes to `next` as that begins, and
// `child` runs into it by under half its own length, then the segment before belongs to `child` or
// to something inside it.
pub proof fn overlapped_child_is_followed(spans: [Span], child: Int, next: Int, step: Int) {
  claim if analyze(spans) returns analysis {
    trace = Trace { spans, tree: Tree(spans), placements: analysis.placements }
    if passes_to(trace, analysis.timeline, step, next) and is_nearest_overlap(trace, child, next) {
      is_within(trace, analysis.timeline[step - 1].span, child)
    }
  }

  if analyze(spans) returns analysis {
    trace = Trace { spans, tree: Tree(spans), placements: analysis.placements }
    if passes_to(trace, analysis.timeline, step, next) and is_nearest_overlap(trace, child, next) {
      prove is_nested(spans, trace.tree, trace.placements)
      prove follows_rule(trace, analysis.timeline[step]),
        follows_rule(trace, analysis.timeline[step - 1])
      prove analysis.timeline[step - 1].during.start
        < analysis.timeline[step - 1].during.end
        == trace.start(next)
      prove trace.culprit(trace.start(next)) == analysis.timeline[step].span
      prove trace.culprit(trace.start(next) - 1) == analysis.timeline[step - 1].span
      is_inside_root(spans, trace.tree, trace.placements, child)
      hands_over(trace, trace.tree.root, trace.end(trace.tree.root), child, next)
    }
  }
}

// Says that the segment at `step` isn't the first, begins as `next` does, and belongs to `next` or
// to something inside it.
pub spec fn passes_to(trace: Trace, timeline: [Segment], step: Int, next: Int) -> Bool {
  1 <= step < timeline.size
    and timeline[step].during.start == trace.start(next)
    and is_within(trace, timeline[step].span, next)
}

// Says that `at` is `top`, or one of its descendants.
pub spec fn is_within(trace: Trace, at: Int, top: Int) -> Bool {
  decreases trace.depth(at)

  at == top or (trace.parent(at) is some(parent) and is_within(trace, parent, top))
}

// Says that `child` was awaited and runs into its sibling `next` by under half its length, and that
// no other awaited sibling that had begun by then ended as near.
pub spec fn is_nearest_overlap(trace: Trace, child: Int, next: Int) -> Bool {
  parent = trace.parent(next) else return false
  moment = trace.start(next)
  overlap = trace.end(child) - moment
  trace.parent(child) == some(parent)
    and trace.spans[child].is_awaited
    and 0 <= 2 * overlap < trace.end(child) - trace.start(child)
    and every other, span in trace.spans {
      if other != child
          and trace.parent(other) == some(parent)
          and span.is_awaited
          and trace.start(other) < moment {
        not moment - overlap <= trace.end(other) <= moment + overlap
      }
    }
}

// Laws about whole traces, which follow from the claims on `analyze`. The laws come first, by
// subject, and then their terms. The longer proofs are in proofs/. Users can't import this file.
part proofs/background, proofs/good_clocks, proofs/named_clocks, proofs/overlaps, proofs/slivers

import ./background { is_foreground }
import ./blame { Trace }
import ./clocks {
  Clocks, are_few_enough, are_listed, first_mentions, is_first_mention, is_on_its_clock,
  names_a_clock, shift_of,
}
import ./critpath { Analysis, Interval, Placement, Segment, Span, analyze }
import ./crossings {
  Step, all_plausible, all_requests, end_requests, follow_rules, heard_from, held_clocks,
  is_first_step, start_requests,
}
import ./inference { agrees_with, is_well_placed, total_shift }
import ./placement { has_usable_times, is_placed }
import ./report { was_corrected }
import ./requests { comes_no_nearer, keeps_held, meets_in_order, shortfall }
import ./shape { is_one_tree }
import ./slivers { all_were_running, holder, is_timeline, running_from, was_running }
import ./steps { find_shifts }
import ./tree { Tree, is_parent }
import ./walk { covers_exactly, follows_rule, is_inside_root, is_merged, is_nested }

// ---- Clocks ----

// A tree whose clocks agree is never refused, however near its times are to the limits of an Int.
pub proof fn good_traces_are_accepted(spans: [Span]) {
  require is_one_tree(spans), all_agree(spans), are_few_enough(spans)
  require every span in spans { 0 <= span.end - span.start <= Int.max_value() }
  claim analyze(spans) never fails

  prove every at in 0..spans.size { total_shift(spans, Tree(spans), at) == 0 } by {
    needs_no_shift(spans, Tree(spans), at)
  }

  prove all_plausible(spans, Tree(spans), Clocks(spans, Tree(spans)), :everything)
}

// If no child starts before its parent, and no awaited one ends after it, nothing is shifted.
pub proof fn good_clocks_are_left_alone(spans: [Span]) {
  require all_agree(spans)
  claim if analyze(spans) returns analysis {
    analysis.corrections.is_empty() and every placed in analysis.placements { placed.shift == 0 }
  }

  if analyze(spans) returns analysis {
    prove every at in 0..spans.size { analysis.placements[at].shift == 0 } by {
      is_unshifted(spans, Tree(spans), analysis.placements, at)
    }

    // Naming an entry saves the prover a long search.
    prove analysis.corrections.size == 0 by {
      if analysis.corrections.size > 0 {
        prove was_corrected(Tree(spans), analysis.placements, analysis.corrections[0].span)
      }
    }
  }
}

// In a trace that names a clock, all spans on one clock move by the same amount, and those on the
// root's never move.
pub proof fn each_clock_moves_as_one(spans: [Span], a: Int, b: Int) {
  require names_a_clock(spans), 0 <= a < spans.size, 0 <= b < spans.size
  claim if analyze(spans) returns analysis {
    tree = Tree(spans)
    (if clock_of(spans, tree, a) == clock_of(spans, tree, b) {
      analysis.placements[a].shift == analysis.placements[b].shift
    })
      and if clock_of(spans, tree, a) == spans[tree.root].clock {
        analysis.placements[a].shift == 0
      }
  }

  if analyze(spans) returns _ {
    tree = Tree(spans)
    on = Clocks(spans, tree)
    has_its_number(spans, tree, on, a)
    has_its_number(spans, tree, on, b)
  }
}

// Nobody is cut short by a poor choice of shifts. If any would put every crossing of the foreground
// in its place, then so do the ones that are chosen, whatever the background asks.
pub proof fn foreground_fits_if_it_can(spans: [Span], other: List<i128>) {
  require names_a_clock(spans)
  claim if analyze(spans) returns analysis {
    tree = Tree(spans)
    on = Clocks(spans, tree)
    if other.size == on.count and all_fit(spans, tree, on, :foreground, other, spans.size) {
      are_in_place(spans, tree, on, :foreground, analysis.placements)
    }
  }

  if analyze(spans) returns _ {
    tree = Tree(spans)
    on = Clocks(spans, tree)
    if other.size == on.count and all_fit(spans, tree, on, :foreground, other, spans.size) {
      first_step_fits(spans, tree, on, other, find_shifts(spans, tree, on))
    }
  }
}

// The same goes for all the crossings, if those shifts leave the foreground where it was put.
pub proof fn crossings_fit_if_they_can(spans: [Span], other: List<i128>) {
  require names_a_clock(spans)
  claim if analyze(spans) returns analysis {
    tree = Tree(spans)
    on = Clocks(spans, tree)
    if keeps_held(held_clocks(spans, tree, on), find_shifts(spans, tree, on), other)
        and all_fit(spans, tree, on, :everything, other, spans.size) {
      are_in_place(spans, tree, on, :everything, analysis.placements)
    }
  }

  if analyze(spans) returns _ {
    tree = Tree(spans)
    on = Clocks(spans, tree)
    if keeps_held(held_clocks(spans, tree, on), find_shifts(spans, tree, on), other)
        and all_fit(spans, tree, on, :everything, other, spans.size) {
      second_step_fits(spans, tree, on, other, find_shifts(spans, tree, on))
    }
  }
}

// ---- Blame ----

// Work that nobody waited for has no say in the blame. Whatever other times it's given, the
// timeline and the shares are the same, so long as the trace is still accepted.
pub proof fn background_times_change_no_blame(a: [Span], b: [Span]) {
  claim if analyze(a) returns before and analyze(b) returns after {
    if differ_only_in_background(a, Tree(a), b) {
      before.timeline == after.timeline and before.shares == after.shares
    }
  }

  background_moves_no_segment(a, b)
}

// An overlap doesn't cost a child its blame. If the timeline passes to `next` as that begins, and
// `child` runs into it by under half its own length, then the segment before belongs to `child` or
// to something inside it.
pub proof fn overlapped_child_is_followed(spans: [Span], child: Int, next: Int, step: Int) {
  claim if analyze(spans) returns analysis {
    trace = Trace { spans, tree: Tree(spans), placements: analysis.placements }
    if passes_to(trace, analysis.timeline, step, next) and is_nearest_overlap(trace, child, next) {
      is_within(trace, analysis.timeline[step - 1].span, child)
    }
  }

  if analyze(spans) returns analysis {
    trace = Trace { spans, tree: Tree(spans), placements: analysis.placements }
    if passes_to(trace, analysis.timeline, step, next) and is_nearest_overlap(trace, child, next) {
      segment_before_is_the_childs(trace, analysis.timeline, step, child, next)
    }
  }
}

// ---- Simplifying ----

// Once an analysis is simplified, the rules that must always hold still do.
pub proof fn simplifying_keeps_the_rules(spans: [Span], minimum: Int) {
  claim if analyze(spans) returns analysis and analysis.simplified(minimum) returns simple {
    every root in spans {
      if root.parent is none {
        covers_exactly(simple.timeline, Interval { start: root.start, end: root.end })
          and simple.shares.sum() == root.end - root.start
      }
    }
  }

  claim if analyze(spans) returns analysis and analysis.simplified(minimum) returns simple {
    all_were_running(simple.timeline, analysis.placements)
      and every segment in simple.timeline { is_foreground(spans, Tree(spans), segment.span) }
  }

  if analyze(spans) returns analysis and analysis.simplified(minimum) returns _ {
    simplifying_spares_the_background(spans, Tree(spans), analysis, minimum)
  }
}

// Simplifying never brings background work into a timeline, however often it's done.
pub proof fn simplifying_spares_the_background(
  spans: [Span],
  tree: Tree,
  analysis: Analysis,
  minimum: Int,
) {
  require is_timeline(analysis.timeline, analysis.placements.size)
  require analysis.parents == tree.parents, spans.size == tree.parents.size
  require every segment in analysis.timeline { is_foreground(spans, tree, segment.span) }
  claim if analysis.simplified(minimum) returns simple {
    every segment in simple.timeline { is_foreground(spans, tree, segment.span) }
  }

  prove every at in 0..analysis.timeline.size {
    is_foreground(
      spans,
      tree,
      holder(analysis.timeline, analysis.parents, analysis.placements, minimum, at),
    )
  } by {
    holder_is_foreground(spans, tree, analysis, minimum, at)
  }
}

// No sliver is left with its own span for want of another. Each but the first goes to the nearest
// that was running throughout, of the span before it and that span's ancestors.
pub proof fn slivers_go_to_the_nearest(spans: [Span], minimum: Int, at: Int) {
  claim if analyze(spans) returns analysis and 1 <= at < analysis.timeline.size {
    trace = Trace { spans, tree: Tree(spans), placements: analysis.placements }
    during = analysis.timeline[at].during
    if during.end - during.start < minimum {
      is_nearest_running(
        trace,
        holder(analysis.timeline, analysis.parents, analysis.placements, minimum, at),
        holder(analysis.timeline, analysis.parents, analysis.placements, minimum, at - 1),
        during,
      )
    }
  }

  if analyze(spans) returns analysis and 1 <= at < analysis.timeline.size {
    trace = Trace { spans, tree: Tree(spans), placements: analysis.placements }
    before = holder(analysis.timeline, analysis.parents, analysis.placements, minimum, at - 1)
    holder_is_foreground(spans, trace.tree, analysis, minimum, at - 1)
    is_inside_root(spans, trace.tree, trace.placements, analysis.timeline[at].span)
    climb_finds_nearest(trace, before, analysis.timeline[at].during, spans.size)
  }
}

// A minimum of 1 or less changes nothing at all.
pub proof fn small_minimum_changes_nothing(spans: [Span], minimum: Int) {
  require minimum <= 1
  claim if analyze(spans) returns analysis and analysis.simplified(minimum) returns simple {
    simple == analysis
  }
}

// ---- The terms that these laws are worded with ----

// Says that no child starts before its parent, and that no awaited one ends after it.
pub spec fn all_agree(spans: [Span]) -> Bool {
  every child in spans {
    every parent in spans {
      if child.parent == some(parent.id) { agrees_with(child, parent) }
    }
  }
}

// Returns the name of a span's clock, which is none for that of a root that names none.
pub spec fn clock_of(spans: [Span], tree: Tree, at: Int) -> Text? {
  decreases tree.depths.get(at) else 0

  if not (0 <= at < spans.size == tree.parents.size) { return none }
  if spans[at].clock is not none { return spans[at].clock }
  parent = tree.parents[at] else return none
  clock_of(spans, tree, parent)
}

// Says that each of a step's crossings ended up in its place.
pub spec fn are_in_place(
  spans: [Span],
  tree: Tree,
  on: Clocks,
  step: Step,
  placements: [Placement],
) -> Bool {
  spans.size == tree.parents.size == placements.size and every at, child in spans {
    if heard_from(spans, tree, on, step, at) is some(parent) {
      fits(child, placements[at].shift, spans[parent], placements[parent].shift)
    }
  }
}

// Says that these shifts, one for each clock, put each of a step's crossings before `end` in its
// place.
pub spec fn all_fit(
  spans: [Span],
  tree: Tree,
  on: Clocks,
  step: Step,
  shifts: [i128],
  end: Int,
) -> Bool {
  end <= spans.size == tree.parents.size and every at in 0..end {
    if heard_from(spans, tree, on, step, at) is some(parent) {
      fits(spans[at], shift_of(on, shifts, at), spans[parent], shift_of(on, shifts, parent))
    }
  }
}

// Says that, once each is moved, a child doesn't begin before its parent, or end after it if it was
// awaited.
pub spec fn fits(child: Span, shift: Int, parent: Span, parent_shift: Int) -> Bool {
  parent.start + parent_shift <= child.start + shift
    and if child.is_awaited { child.end + shift <= parent.end + parent_shift }
}

// Says that `b` is `a`, apart from the times of any background spans.
pub spec fn differ_only_in_background(a: [Span], tree: Tree, b: [Span]) -> Bool {
  a.size == b.size and every at, span in a {
    if is_foreground(a, tree, at) {
      b[at] == span
    } else {
      b[at] == Span { ..span, start: b[at].start, end: b[at].end }
    }
  }
}

// Says that the segment at `step` isn't the first, begins as `next` does, and belongs to `next` or
// to something inside it.
pub spec fn passes_to(trace: Trace, timeline: [Segment], step: Int, next: Int) -> Bool {
  1 <= step < timeline.size
    and timeline[step].during.start == trace.start(next)
    and is_within(trace, timeline[step].span, next)
}

// Says that `at` is `top`, or one of its descendants.
pub spec fn is_within(trace: Trace, at: Int, top: Int) -> Bool {
  decreases trace.depth(at)

  at == top or (trace.parent(at) is some(parent) and is_within(trace, parent, top))
}

// Says that `child` was awaited and runs into its sibling `next` by under half its length, and that
// no other awaited sibling that had begun by then ended as near.
pub spec fn is_nearest_overlap(trace: Trace, child: Int, next: Int) -> Bool {
  parent = trace.parent(next) else return false
  moment = trace.start(next)
  overlap = trace.end(child) - moment
  trace.parent(child) == some(parent)
    and trace.spans[child].is_awaited
    and 0 <= 2 * overlap < trace.end(child) - trace.start(child)
    and every other, span in trace.spans {
      if other != child
          and trace.parent(other) == some(parent)
          and span.is_awaited
          and trace.start(other) < moment {
        not moment - overlap <= trace.end(other) <= moment + overlap
      }
    }
}

// Says that `found` is `from` or one of its ancestors, that it was running throughout, and that
// none nearer was.
pub spec fn is_nearest_running(trace: Trace, found: Int, from: Int, during: Interval) -> Bool {
  is_within(trace, from, found)
    and was_running(trace.placements, found, during)
    and every other in 0..trace.spans.size {
      if is_within(trace, from, other) and was_running(trace.placements, other, during) {
        is_within(trace, found, other)
      }
    }
}

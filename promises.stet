// Says what `analyze` promises. Only its claims use this, and proved.stet has the laws that follow.
import ./blame { Trace }
import ./clocks { Clocks, are_few_enough, has_too_many, is_on_its_clock, names_a_clock, shift_of }
import ./critpath { Analysis }
import ./crossings { follow_rules }
import ./inference { is_well_placed }
import ./interval { Interval }
import ./placement { has_bad_times, has_usable_times, is_placed }
import ./report { lists_clips, lists_clocks, lists_corrections }
import ./shape { has_bad_shape, is_one_tree }
import ./shares { time_blamed_on }
import ./span { Problem, Span }
import ./steps { find_shifts, has_bad_duration, has_usable_durations }
import ./tree { Tree, is_parent }
import ./walk { covers_exactly, follows_rule, hides_no_child, is_fair, is_merged }

// Says that the list is one tree, that it names few enough clocks, and that its times are usable.
pub spec fn is_valid(spans: [Span]) -> Bool fails Problem {
  if not (is_one_tree(spans) and are_few_enough(spans)) { return false }
  tree = Tree(spans)
  on = Clocks(spans, tree)
  if not names_a_clock(spans) { return has_usable_times(spans, tree, on, none) }
  has_usable_durations(spans) and has_usable_times(spans, tree, on, find_shifts(spans, tree, on))
}

// Says that the trace really has this problem, and none of a kind that's reported sooner.
pub spec fn has_fault(spans: [Span], problem: Problem) -> Bool fails Problem {
  if not is_one_tree(spans) { return has_bad_shape(spans, problem) }
  if not are_few_enough(spans) { return has_too_many(spans, problem) }
  tree = Tree(spans)
  on = Clocks(spans, tree)
  if not names_a_clock(spans) { return has_bad_times(spans, tree, on, none, problem) }
  if not has_usable_durations(spans) { return has_bad_duration(spans, problem) }
  has_bad_times(spans, tree, on, find_shifts(spans, tree, on), problem)
}

// Says that the tree which the other promises speak of is the one that the ids describe.
pub spec fn links_by_id(spans: [Span], tree: Tree, analysis: Analysis) -> Bool {
  spans.size == tree.parents.size == analysis.placements.size
    and analysis.parents == tree.parents
    and every at, span in spans { is_parent(spans, span, tree.parents[at]) }
}

// Says that each span was moved as README.md's rules give, and then clipped to its parent.
pub spec fn places_by_rule(spans: [Span], tree: Tree, analysis: Analysis) -> Bool fails Problem {
  if not names_a_clock(spans) {
    return every at in 0..spans.size { is_well_placed(spans, tree, analysis.placements, at) }
  }

  on = Clocks(spans, tree)
  shifts = find_shifts(spans, tree, on)
  follow_rules(spans, tree, on, shifts) and every at in 0..spans.size {
    is_on_its_clock(spans, tree, on.named, on.numbers, at)
      and is_placed(spans, tree, analysis.placements, at, shift_of(on, shifts, at))
  }
}

// Says that the timeline covers the root's duration exactly.
pub spec fn covers_the_root(spans: [Span], analysis: Analysis) -> Bool {
  every span in spans {
    if span.parent is none {
      covers_exactly(analysis.timeline, Interval { start: span.start, end: span.end })
    }
  }
}

// Says that each moment is blamed as the walk's rule gives. With `covers_the_root`, this allows
// only one timeline.
pub spec fn blames_by_rule(spans: [Span], tree: Tree, analysis: Analysis) -> Bool {
  trace = Trace { spans, tree, placements: analysis.placements }
  is_merged(analysis.timeline)
    and every segment in analysis.timeline { follows_rule(trace, segment) }
}

// Says, without looking at that rule, that nobody is blamed who shouldn't be.
pub spec fn blames_fairly(spans: [Span], tree: Tree, analysis: Analysis) -> Bool {
  every segment in analysis.timeline {
    is_fair(spans, tree, analysis.placements, segment)
      and hides_no_child(spans, tree, analysis.placements, segment)
  }
}

// Says that each share is its span's time in the timeline, and that they add up to the root's
// duration.
pub spec fn adds_up(spans: [Span], analysis: Analysis) -> Bool {
  analysis.shares.size == spans.size
    and (every at, time in analysis.shares { time == time_blamed_on(analysis.timeline, at) })
    and every span in spans {
      if span.parent is none { analysis.shares.sum() == span.end - span.start }
    }
}

// Says that each correction, clip and named clock is listed, and that nothing else is.
pub spec fn reports_every_change(spans: [Span], tree: Tree, analysis: Analysis) -> Bool {
  lists_corrections(tree, analysis.placements, analysis.corrections)
    and lists_clips(analysis.placements, analysis.clips)
    and lists_clocks(spans, analysis.placements, analysis.clocks)
}

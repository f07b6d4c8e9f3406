// Shows that the rule in blame.stet follows a child that runs into the next one.
part of proved

proof fn segment_before_is_the_childs(
  trace: Trace,
  timeline: [Segment],
  step: Int,
  child: Int,
  next: Int,
) {
  require is_nested(trace.spans, trace.tree, trace.placements), is_its_timeline(trace, timeline)
  require passes_to(trace, timeline, step, next), is_nearest_overlap(trace, child, next)
  claim is_within(trace, timeline[step - 1].span, child)

  prove follows_rule(trace, timeline[step]), follows_rule(trace, timeline[step - 1])
  prove timeline[step - 1].during.start < timeline[step - 1].during.end == trace.start(next)

  hands_over(trace, trace.tree.root, trace.end(trace.tree.root), child, next)
}

// This follows the walk for the first tick of `next`. Until it reaches `next`, the tick before
// takes the same route.
proof fn hands_over(trace: Trace, at: Int, reached: Int, child: Int, next: Int) {
  spec moment = trace.start(next)

  require is_nested(trace.spans, trace.tree, trace.placements),
    is_nearest_overlap(trace, child, next)
  require trace.has(at), trace.start(at) < moment
  require is_within(trace, trace.culprit_from(at, reached, moment), next)

  claim is_within(trace, trace.culprit_from(at, reached, moment - 1), child)

  decreases (Int.max_value() - trace.depth(at), max(reached - moment, 0))

  culprit = trace.culprit_from(at, reached, moment)
  begins_no_earlier(trace, culprit, next)
  if trace.followed(at, reached) is some(chosen) and moment < trace.end(chosen) {
    if moment < trace.start(chosen) {
      hands_over(trace, at, trace.start(chosen), child, next)
    } else if moment > trace.start(chosen) {
      hands_over(trace, chosen, trace.end(chosen), child, next)
    } else {
      // The culprit is inside both `chosen` and `next`, so they're the same span. The walk then
      // carries on from its start, where `child` is the best of its siblings.
      blames_within(trace, chosen, trace.end(chosen), moment)
      is_same_branch(trace, culprit, chosen, next)
      prove trace.is_best(child, at, moment)
      blames_within(trace, child, trace.end(child), moment - 1)
    }
  }
}

proof fn blames_within(trace: Trace, at: Int, reached: Int, tick: Int) {
  claim is_within(trace, trace.culprit_from(at, reached, tick), at)
  decreases (Int.max_value() - trace.depth(at), max(reached - tick, 0))

  if trace.followed(at, reached) is some(child) and tick < trace.end(child) {
    if tick < trace.start(child) {
      blames_within(trace, at, trace.start(child), tick)
    } else {
      blames_within(trace, child, trace.end(child), tick)
      is_within_parent(trace, trace.culprit_from(child, trace.end(child), tick), child, at)
    }
  }
}

proof fn is_within_parent(trace: Trace, at: Int, child: Int, parent: Int) {
  require is_within(trace, at, child), trace.parent(child) == some(parent)
  claim is_within(trace, at, parent)
  decreases trace.depth(at)

  if at != child and trace.parent(at) is some(above) {
    is_within_parent(trace, above, child, parent)
  }
}

proof fn begins_no_earlier(trace: Trace, at: Int, top: Int) {
  require is_nested(trace.spans, trace.tree, trace.placements), is_within(trace, at, top)
  claim trace.start(top) <= trace.start(at)
  decreases trace.depth(at)

  if at != top and trace.parent(at) is some(parent) { begins_no_earlier(trace, parent, top) }
}

// Of a span's ancestors that began at one moment, only one began later than its own parent.
proof fn is_same_branch(trace: Trace, at: Int, a: Int, b: Int) {
  require is_nested(trace.spans, trace.tree, trace.placements)
  require is_within(trace, at, a), is_within(trace, at, b), trace.start(a) == trace.start(b)
  require trace.parent(a) is some(above) and trace.start(above) < trace.start(a)
  require trace.parent(b) is some(over) and trace.start(over) < trace.start(b)
  claim a == b
  decreases trace.depth(at)

  if a != b and trace.parent(at) is some(parent) {
    if at == a {
      begins_no_earlier(trace, parent, b)
    } else if at == b {
      begins_no_earlier(trace, parent, a)
    } else {
      is_same_branch(trace, parent, a, b)
    }
  }
}

// Shows that each step of the walk keeps to the rule in blame.stet.
part of walk

// Returns who is to blame for an earlier tick if the walk carries on from this moment within `at`,
// going back up to each ancestor in turn.
spec fn resumed(trace: Trace, at: Int, reached: Int, tick: Int) -> Int {
  decreases trace.depth(at)

  if tick < trace.start(at) and trace.parent(at) is some(parent) {
    resumed(trace, parent, trace.start(at), tick)
  } else {
    trace.culprit_from(at, reached, tick)
  }
}

// Says that carrying on from here gives the rule's answer for every tick that isn't covered yet.
spec fn is_on_course(trace: Trace, at: Int, reached: Int, covered: Int) -> Bool {
  every tick in trace.start(trace.tree.root)..covered {
    resumed(trace, at, reached, tick) == trace.culprit(tick)
  }
}

proof fn follows_child(trace: Trace, candidates: [Candidate], chosen: Candidate, time: Int) {
  require is_nested(trace.spans, trace.tree, trace.placements), are_candidates(trace, candidates)
  require candidates.has(chosen), chosen.is_over_half_done(time)
  require every child in candidates {
    if child.parent == chosen.parent and child.is_over_half_done(time) {
      not child.ends_nearer(chosen, time)
        and if child.during.end == chosen.during.end {
          (chosen.during.start, chosen.span) <= (child.during.start, child.span)
        }
    }
  }

  claim trace.followed(chosen.parent, time) == some(Int(chosen.span))
}

proof fn follows_none(trace: Trace, candidates: [Candidate], parent: Int, time: Int) {
  require is_nested(trace.spans, trace.tree, trace.placements), are_candidates(trace, candidates)
  require every child in candidates {
    not (child.parent == parent and child.is_over_half_done(time))
  }

  claim trace.followed(parent, time) is none
}

proof fn goes_down(trace: Trace, at: Int, reached: Int, covered: Int, child: Int) {
  require is_nested(trace.spans, trace.tree, trace.placements)
  require is_on_course(trace, at, reached, covered), trace.followed(at, reached) == some(child)
  claim every tick in trace.end(child)..covered { trace.culprit(tick) == at }
  claim is_on_course(trace, child, trace.end(child), min(covered, trace.end(child)))
  claim if covered <= trace.start(child) { is_on_course(trace, at, trace.start(child), covered) }

  is_inside_root(trace.spans, trace.tree, trace.placements, at)
}

proof fn goes_up(trace: Trace, at: Int, reached: Int, covered: Int) {
  require is_nested(trace.spans, trace.tree, trace.placements),
    trace.has(at),
    trace.start(at) <= covered
  require is_on_course(trace, at, reached, covered), trace.followed(at, reached) is none
  claim every tick in trace.start(at)..covered { trace.culprit(tick) == at }
  claim is_on_course(trace, at, trace.start(at), trace.start(at))

  is_inside_root(trace.spans, trace.tree, trace.placements, at)
}

// Walks backward from the root's finish, to find who was responsible for each moment.
part proofs/course

import ./background { is_foreground }
import ./blame { Trace }
import ./interval { Interval }
import ./placement { Placement }
import ./span { Span }
import ./tree { Tree }

// A stretch of the timeline, and the position of the span that's responsible for it.
pub data Segment { span: Size, during: Interval }

// A child that the walk may follow.
data Candidate { parent: Size, span: Size, during: Interval }

// Says that there's a placement for each span, and that each child's is inside its parent's.
// Calling `contains` here would pass the gate, but break an importer's release. See
// slow/release.sh.
pub spec fn is_nested(spans: [Span], tree: Tree, placements: [Placement]) -> Bool {
  spans.size == tree.parents.size == placements.size and every at, parent in tree.parents {
    if parent is some(above) {
      placements[above].clipped.start <= placements[at].clipped.start
        and placements[at].clipped.end <= placements[above].clipped.end
    }
  }
}

// Says that each segment begins where the one before it ended, and that none is empty.
pub spec fn is_unbroken(timeline: [Segment]) -> Bool {
  (every segment in timeline { segment.during.start < segment.during.end })
    and every i in 1..timeline.size { timeline[i - 1].during.end == timeline[i].during.start }
}

// Says that the segments run unbroken from the start of `whole` to its end.
pub spec fn covers_exactly(timeline: [Segment], whole: Interval) -> Bool {
  is_unbroken(timeline)
    and if timeline.size == 0 {
      whole.start == whole.end
    } else {
      timeline[0].during.start == whole.start
        and timeline[timeline.size - 1].during.end == whole.end
    }
}

// Says that this span is an awaited child of `parent` that took some time.
pub spec fn is_awaited_child(
  spans: [Span],
  tree: Tree,
  placements: [Placement],
  at: Int,
  parent: Int,
) -> Bool {
  0 <= at < spans.size
    and at < tree.parents.size
    and at < placements.size
    and tree.parents[at] is some(above)
    and above == parent
    and spans[at].is_awaited
    and placements[at].clipped.start < placements[at].clipped.end
}

// Says that the segment's span was awaited and was running, and that it isn't taking the blame for
// an awaited child which finished during the segment or at its end.
pub spec fn is_fair(spans: [Span], tree: Tree, placements: [Placement], segment: Segment) -> Bool {
  segment.span < placements.size
    and is_foreground(spans, tree, segment.span)
    and placements[segment.span].clipped.contains(segment.during)
    and every at, placed in placements {
      if is_awaited_child(spans, tree, placements, at, segment.span) {
        not segment.during.start < placed.clipped.end <= segment.during.end
      }
    }
}

// Says that an overlap doesn't hand a child's delay to its parent. If an awaited child was over
// half done by the end of one of its parent's segments, that segment only reaches back to the end
// of a child that ended at least as near.
pub spec fn hides_no_child(
  spans: [Span],
  tree: Tree,
  placements: [Placement],
  segment: Segment,
) -> Bool {
  own = segment.during
  every at, child in placements {
    if is_awaited_child(spans, tree, placements, at, segment.span)
        and own.end - child.clipped.start > child.clipped.end - own.end {
      own.end - own.start <= max(child.clipped.end - own.end, own.end - child.clipped.end)
        and any other, nearest in placements {
          is_awaited_child(spans, tree, placements, other, segment.span)
            and nearest.clipped.end == own.start
        }
    }
  }
}

// Says that the rule blames this segment's span for every tick of it.
pub spec fn follows_rule(trace: Trace, segment: Segment) -> Bool {
  every tick in segment.during.start..segment.during.end { trace.culprit(tick) == segment.span }
}

// Says that no span's stretch of blame is split in two.
pub spec fn is_merged(timeline: [Segment]) -> Bool {
  every i in 1..timeline.size { timeline[i - 1].span != timeline[i].span }
}

// Returns the timeline, earliest segment first.
pub fn find_timeline(spans: [Span], tree: Tree, placements: [Placement]) -> List<Segment> {
  spec trace = Trace { spans, tree, placements }

  proved require is_nested(spans, tree, placements)
  claim covers_exactly(result, placements[tree.root].clipped)
  claim every segment in result { follows_rule(trace, segment) }
  claim is_merged(result)
  claim every segment in result { is_fair(spans, tree, placements, segment) }
  claim every segment in result { hides_no_child(spans, tree, placements, segment) }

  candidates = find_candidates(spans, tree, placements)
  whole = placements[tree.root].clipped
  var latest_first = List<Segment>(), at = tree.root, cursor = whole.end, covered = whole.end
  while covered > whole.start {
    // All that's after `covered` has been accounted for, and `at` was running just before it. The
    // cursor is the moment that the walk has reached within `at`. It's later than `covered` while
    // the walk is in the part of a child that overlaps the next one, which is left out.
    invariant at < spans.size and is_foreground(spans, tree, at)
    invariant covered <= cursor <= placements[at].clipped.end
    invariant covered == whole.start or placements[at].clipped.start < covered
    invariant reaches_back(latest_first, whole.end, covered)
    invariant every segment in latest_first { is_fair(spans, tree, placements, segment) }
    invariant every segment in latest_first { hides_no_child(spans, tree, placements, segment) }

    // What's been written follows the rule, and so will the rest. The last span to be blamed has
    // either been walked to its start or is above `at`, so it can't be blamed again next.
    invariant every segment in latest_first { follows_rule(trace, segment) }
    invariant is_on_course(trace, at, cursor, covered)
    invariant is_merged(latest_first)
    invariant if latest_first.last() is some(last) {
      placements[last.span].clipped.start == covered or tree.depths[last.span] < tree.depths[at]
    }

    decreases (covered - whole.start, Int.max_value() - tree.depths[at], cursor - whole.start)

    if child_to_follow(candidates, at, cursor) is some(child) {
      proof follows_child(trace, candidates, child, cursor)
      proof goes_down(trace, at, cursor, covered, child.span)

      // Any time since that child finished is this span's own.
      if child.during.end < covered {
        during = Interval { start: child.during.end, end: covered }
        latest_first.push(Segment { span: at, during })
        covered = during.start
      }

      // The walk goes into the child at its own end, unless all of it would be left out.
      if child.during.start < covered {
        cursor = child.during.end
        at = child.span
      } else {
        cursor = child.during.start
      }
    } else {
      proof follows_none(trace, candidates, at, cursor)
      proof goes_up(trace, at, cursor, covered)

      // The rest of this span is its own, and the walk goes back up to whatever came before it.
      during = Interval { start: placements[at].clipped.start, end: covered }
      latest_first.push(Segment { span: at, during })
      covered = during.start
      cursor = during.start
      at = nearest_begun_before(spans, tree, placements, at)
      proof is_inside_root(spans, tree, placements, at)
    }
  }

  latest_first.reverse()
  latest_first
}

// Returns the nearest ancestor that began before this span did, or else the root.
fn nearest_begun_before(spans: [Span], tree: Tree, placements: [Placement], from: Size) -> Size {
  spec trace = Trace { spans, tree, placements }

  proved require is_nested(spans, tree, placements) and is_foreground(spans, tree, from)
  claim is_foreground(spans, tree, result)
  claim placements[result].clipped.contains(placements[from].clipped)
  claim result == tree.root or placements[result].clipped.start < placements[from].clipped.start

  // Skipping the ancestors in between changes nobody's blame.
  claim every tick in placements[tree.root].clipped.start..placements[from].clipped.start {
    resumed(trace, result, trace.start(from), tick) == resumed(trace, from, trace.start(from), tick)
  }

  var at = from
  while placements[at].clipped.start == placements[from].clipped.start
      and tree.parents[at] is some(parent) {
    decreases tree.depths[at]

    at = parent
  }

  at
}

// Says that the segments, latest first, run back from `end` to `start` with no gaps.
spec fn reaches_back(segments: [Segment], end: Int, start: Int) -> Bool {
  (every segment in segments { segment.during.start < segment.during.end })
    and (every i in 1..segments.size { segments[i - 1].during.start == segments[i].during.end })
    and if segments.size == 0 {
      start == end
    } else {
      segments[0].during.end == end and segments[segments.size - 1].during.start == start
    }
}

pub proof fn is_inside_root(spans: [Span], tree: Tree, placements: [Placement], at: Int) {
  require is_nested(spans, tree, placements), 0 <= at < spans.size
  claim placements[tree.root].clipped.contains(placements[at].clipped)
  decreases tree.depths[at]

  if tree.parents[at] is some(parent) { is_inside_root(spans, tree, placements, parent) }
}

// Says that they're ordered by parent and then by end, and that of those which end together, the
// one that the rule prefers comes last. Comparing tuples here would pass the gate, but break an
// importer's release. See slow/release.sh.
spec fn are_in_order(candidates: [Candidate]) -> Bool {
  every later in 0..candidates.size {
    every earlier in 0..later {
      a = candidates[earlier]
      b = candidates[later]
      if a.parent != b.parent {
        a.parent < b.parent
      } else if a.during.end != b.during.end {
        a.during.end < b.during.end
      } else if a.during.start != b.during.start {
        b.during.start < a.during.start
      } else {
        b.span <= a.span
      }
    }
  }
}

// Says that these are just the awaited children that took any time, with their clipped times.
spec fn are_candidates(trace: Trace, candidates: [Candidate]) -> Bool {
  (every child in candidates {
    is_awaited_child(trace.spans, trace.tree, trace.placements, child.span, child.parent)
      and child.during == trace.placements[child.span].clipped
  })
    and every at, parent in trace.tree.parents {
      if parent is some(above)
          and is_awaited_child(trace.spans, trace.tree, trace.placements, at, above) {
        any child in candidates { child.span == at }
      }
    }
}

// Returns the awaited children that took any time, ordered by their parent and then by their end.
// Of those that end together, the last is the longest, and then the first that was listed.
fn find_candidates(spans: [Span], tree: Tree, placements: [Placement]) -> List<Candidate> {
  proved require spans.size == tree.parents.size == placements.size
  claim are_in_order(result)
  claim are_candidates(Trace { spans, tree, placements }, result)

  var candidates = List<Candidate>()
  for at, span in spans {
    during = placements[at].clipped
    if tree.parents[at] is some(parent) and span.is_awaited and during.start < during.end {
      candidates.push(Candidate { parent, span: at, during })
    }
  }

  candidates.sort_by(
    child => (child.parent, child.during.end, child.during.duration(), -child.span)
  )
  candidates
}

// Says that more of the child's time lies before `time` than after it, as it does once it has
// finished.
fn Candidate.is_over_half_done(self, time: Int) -> Bool {
  i128(time) - @during.start > i128(@during.end) - time
}

// Says that this child's end is nearer to `time` than the other's, or is as near and earlier.
fn Candidate.ends_nearer(self, other: Candidate, time: Int) -> Bool {
  ((i128(@during.end) - time).abs(), @during.end)
    < ((i128(other.during.end) - time).abs(), other.during.end)
}

// Of the children of `parent` that were over half done at `time`, returns the one that ended
// nearest to it, on either side. Of those that end together, it's the first to begin or be listed.
fn child_to_follow(candidates: [Candidate], parent: Size, time: Int) -> Candidate? {
  proved require are_in_order(candidates)
  proved require every child in candidates { child.during.start < child.during.end }
  claim if result is some(chosen) {
    candidates.has(chosen) and chosen.parent == parent and chosen.is_over_half_done(time)
  }

  claim every child in candidates {
    if child.parent == parent and child.is_over_half_done(time) {
      result is some(chosen)
        and not child.ends_nearer(chosen, time)
        and if child.during.end == chosen.during.end {
          (chosen.during.start, chosen.span) <= (child.during.start, child.span)
        }
    }
  }

  count = candidates.partition_point(child => (child.parent, child.during.end) <= (parent, time))
  var nearest: Candidate? = none
  if candidates[..count].last() is some(last) and last.parent == parent { nearest = last }

  // This looks no further ahead than the walk then moves back. So a child is at least twice as far
  // away each time that it's seen again, and can't be seen more than 64 times.
  for child in candidates[count..] {
    if child.parent != parent { break }
    if nearest is some(best) and best.ends_nearer(child, time) { break }
    if child.is_over_half_done(time) { nearest = child }
  }

  nearest
}

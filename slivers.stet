// Folds a timeline's short segments away. Each goes to the span before it if that was still
// running, or else to that span's nearest ancestor that was.
import ./interval { Interval, max_duration }
import ./placement { Placement }
import ./walk { Segment, covers_exactly, is_merged, is_unbroken }

// Returns the span that README.md's rule gives this segment of the original timeline to.
pub spec fn holder(
  timeline: [Segment],
  parents: [Size?],
  placements: [Placement],
  minimum: Int,
  at: Int,
) -> Size {
  decreases max(at, 0)

  segment = timeline.get(at) else return 0
  if at == 0 or segment.during.end - segment.during.start >= minimum { return segment.span }
  before = holder(timeline, parents, placements, minimum, at - 1)
  running_from(parents, placements, before, segment.during, parents.size) else segment.span
}

// Returns `span` if it was running throughout, or else its nearest ancestor that was, within this
// many steps.
pub spec fn running_from(
  parents: [Size?],
  placements: [Placement],
  span: Size,
  during: Interval,
  steps: Int,
) -> Size? {
  claim if result is some(found) { was_running(placements, found, during) }
  decreases max(steps, 0)

  if was_running(placements, span, during) { return span }
  if steps <= 0 or span >= parents.size { return none }
  parent = parents[span] else return none
  running_from(parents, placements, parent, during, steps - 1)
}

pub spec fn was_running(placements: [Placement], span: Int, during: Interval) -> Bool {
  placements.get(span) is some(placed)
    and placed.clipped.start <= during.start
    and during.end <= placed.clipped.end
}

pub spec fn all_were_running(timeline: [Segment], placements: [Placement]) -> Bool {
  every segment in timeline { was_running(placements, segment.span, segment.during) }
}

// Says that any of this time that the timeline covers is blamed on `span`.
pub spec fn blames(timeline: [Segment], during: Interval, span: Int) -> Bool {
  every segment in timeline {
    if segment.during.start < during.end and during.start < segment.during.end {
      segment.span == span
    }
  }
}

// Returns the timeline with each segment that's shorter than `minimum` given to the span before it,
// or else to that span's nearest ancestor that was running throughout.
pub fn fold(
  timeline: [Segment],
  parents: [Size?],
  placements: [Placement],
  minimum: Int,
) -> List<Segment> {
  proved require forms_timeline(timeline, placements.size)
  claim covers_exactly(result, extent(timeline)) and is_merged(result)
  claim every at, segment in timeline {
    blames(result, segment.during, holder(timeline, parents, placements, minimum, at))
  }

  claim every segment in result {
    segment.span < placements.size and any at in 0..timeline.size {
      holder(timeline, parents, placements, minimum, at) == segment.span
    }
  }

  claim if all_were_running(timeline, placements) { all_were_running(result, placements) }
  claim if minimum <= 1 and is_merged(timeline) { result == timeline }

  var folded = List<Segment>()
  for done, segment in timeline {
    // What's been folded so far already keeps each of the claims.
    invariant covers_exactly(folded, extent(timeline[..done])) and is_merged(folded)
    invariant if folded.last() is some(last) {
      last.span == holder(timeline, parents, placements, minimum, done - 1)
    }

    // All that's done lies before this segment, so its blame can't change.
    invariant every at in 0..done { timeline[at].during.end <= timeline[done - 1].during.end }
    invariant every kept in folded { kept.during.end <= timeline[done - 1].during.end }
    invariant every at in 0..done {
      blames(folded, timeline[at].during, holder(timeline, parents, placements, minimum, at))
    }

    // Only a holder is blamed, and only while it was running.
    invariant every kept in folded {
      kept.span < placements.size and any at in 0..done {
        holder(timeline, parents, placements, minimum, at) == kept.span
      }
    }

    invariant if all_were_running(timeline, placements) { all_were_running(folded, placements) }
    invariant if minimum <= 1 and is_merged(timeline) { folded == timeline[..done] }

    var span = segment.span
    if segment.during.duration() < minimum and folded.last() is some(last) {
      // Only an analysis that was built by hand can have no such span, as the root is always one.
      span = nearest_running(parents, placements, last.span, segment.during) else segment.span
    }

    prove span == holder(timeline, parents, placements, minimum, done)
    if edit folded.last() is some(last) and last.span == span {
      last.during.end = segment.during.end
    } else {
      folded.push(Segment { span, during: segment.during })
    }
  }

  folded
}

// Returns `from` if it was running throughout, or else its nearest ancestor that was. A span that's
// climbed past has ended, so no later segment's climb passes it again.
fn nearest_running(
  parents: [Size?],
  placements: [Placement],
  from: Size,
  during: Interval,
) -> Size? {
  claim result == running_from(parents, placements, from, during, parents.size)

  // A longer climb would be going around a cycle, in parents that were written by hand.
  var at = from
  for climbed in 0..=parents.size {
    invariant running_from(parents, placements, from, during, parents.size)
      == running_from(parents, placements, at, during, parents.size - climbed)

    if placements.get(at) is some(placed) and placed.clipped.contains(during) { return at }

    // Parents that were written by hand may have no entry for this span, and the root's is none.
    parent = try parents.get(at)
    at = try parent
  }

  none
}

// Says what `is_timeline` tests, for the claims that an importer's release relies on. That release
// fails if this builds an Interval to pass to `covers_exactly`. See slow/release.sh.
pub spec fn forms_timeline(segments: [Segment], span_count: Int) -> Bool {
  is_unbroken(segments)
    and (every segment in segments { segment.span < span_count })
    and if segments.size > 0 {
      0 < segments[segments.size - 1].during.end - segments[0].during.start <= max_duration
    }
}

// Says that the segments follow one another with no gaps or overlaps, for a time that fits in an
// Int, and that each takes some time and belongs to one of the spans.
pub fn is_timeline(segments: [Segment], span_count: Size) -> Bool {
  claim result == forms_timeline(segments, span_count)

  if segments.is_empty() { return true }
  length = i128(segments[segments.size - 1].during.end) - segments[0].during.start
  0 < length <= Int.max_value()
    and segments.all(segment => segment.span < span_count and segment.during.duration() > 0)
    and every i in 1..segments.size { segments[i - 1].during.end == segments[i].during.start }
}

// Returns the time that a timeline covers.
pub fn extent(timeline: [Segment]) -> Interval {
  proved require if timeline.size > 0 {
    0 <= timeline[timeline.size - 1].during.end - timeline[0].during.start <= Int.max_value()
  }

  if timeline.is_empty() { return Interval { start: 0, end: 0 } }
  Interval { start: timeline[0].during.start, end: timeline[timeline.size - 1].during.end }
}

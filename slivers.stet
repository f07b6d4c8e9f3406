// Folds a timeline's short segments into the ones before them.
import ./interval { Interval }
import ./placement { Placement }
import ./walk { Segment, covers_exactly, is_merged }

// Returns the span that README.md's rule gives this segment of the original timeline to.
pub spec fn holder(timeline: [Segment], placements: [Placement], minimum: Int, at: Int) -> Int {
  decreases max(at, 0)

  segment = timeline.get(at) else return 0
  if at == 0 or segment.during.end - segment.during.start >= minimum { return segment.span }
  before = holder(timeline, placements, minimum, at - 1)
  if was_running(placements, before, segment.during) { before } else { segment.span }
}

pub spec fn was_running(placements: [Placement], span: Int, during: Interval) -> Bool {
  placements.get(span) is some(placed)
    and placed.clipped.start <= during.start
    and during.end <= placed.clipped.end
}

pub spec fn all_were_running(timeline: [Segment], placements: [Placement]) -> Bool {
  every segment in timeline { was_running(placements, segment.span, segment.during) }
}

// Says that any of this time that the timeline covers is blamed on `span`.
pub spec fn blames(timeline: [Segment], during: Interval, span: Int) -> Bool {
  every segment in timeline {
    if segment.during.start < during.end and during.start < segment.during.end {
      segment.span == span
    }
  }
}

// Returns the timeline with each segment that's shorter than `minimum` joined to the one before it,
// if that one's span was running throughout.
pub fn fold(timeline: [Segment], placements: [Placement], minimum: Int) -> List<Segment> {
  proved require is_timeline(timeline, placements.size)
  claim covers_exactly(result, extent(timeline)) and is_merged(result)
  claim every at, segment in timeline {
    blames(result, segment.during, holder(timeline, placements, minimum, at))
  }

  claim every segment in result {
    any original in timeline { original.span == segment.span }
  }

  claim if all_were_running(timeline, placements) { all_were_running(result, placements) }
  claim if minimum <= 1 and is_merged(timeline) { result == timeline }

  var folded = List<Segment>()
  for done, segment in timeline {
    invariant covers_exactly(folded, extent(timeline[..done])) and is_merged(folded)
    invariant if folded.last() is some(last) {
      last.span == holder(timeline, placements, minimum, done - 1)
    }

    // All that's done lies before this segment, so its blame can't change.
    invariant every at in 0..done { timeline[at].during.end <= timeline[done - 1].during.end }
    invariant every kept in folded { kept.during.end <= timeline[done - 1].during.end }
    invariant every at in 0..done {
      blames(folded, timeline[at].during, holder(timeline, placements, minimum, at))
    }

    invariant every kept in folded {
      any original in timeline { original.span == kept.span }
    }

    invariant if all_were_running(timeline, placements) { all_were_running(folded, placements) }
    invariant if minimum <= 1 and is_merged(timeline) { folded == timeline[..done] }

    if edit folded.last() is some(last) and takes_over(placements, last.span, segment, minimum) {
      last.during.end = segment.during.end
    } else {
      folded.push(segment)
    }
  }

  folded
}

// Says that `before`, which has the time just before this segment, gets the segment's time too.
fn takes_over(placements: [Placement], before: Size, segment: Segment, minimum: Int) -> Bool {
  proved require before < placements.size

  // However short a segment is, nobody is blamed for a time when they weren't running.
  before == segment.span
    or (segment.during.duration() < minimum and placements[before].clipped.contains(segment.during))
}

// Says that the segments follow one another with no gaps or overlaps, for a time that fits in an
// Int, and that each takes some time and belongs to one of the spans.
pub fn is_timeline(segments: [Segment], span_count: Size) -> Bool {
  if segments.is_empty() { return true }
  length = i128(segments[segments.size - 1].during.end) - segments[0].during.start
  0 < length <= Int.max_value()
    and segments.all(segment => segment.span < span_count and segment.during.duration() > 0)
    and every i in 1..segments.size { segments[i - 1].during.end == segments[i].during.start }
}

// Returns the time that a timeline covers.
pub fn extent(timeline: [Segment]) -> Interval {
  proved require if timeline.size > 0 {
    0 <= timeline[timeline.size - 1].during.end - timeline[0].during.start <= Int.max_value()
  }

  if timeline.is_empty() { return Interval { start: 0, end: 0 } }
  Interval { start: timeline[0].during.start, end: timeline[timeline.size - 1].during.end }
}

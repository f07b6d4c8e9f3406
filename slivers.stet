// Folds a timeline's short segments into the ones before them.
import ./interval { Interval }
import ./placement { Placement }
import ./walk { Segment }

// Returns the timeline with each segment that's shorter than `minimum` joined to the one before it,
// if that one's span was running throughout.
pub fn fold(timeline: [Segment], placements: [Placement], minimum: Int) -> List<Segment> {
  var folded = List<Segment>()
  for segment in timeline {
    if edit folded.last() is some(last) and takes_over(placements, last.span, segment, minimum) {
      last.during.end = segment.during.end
    } else {
      folded.push(segment)
    }
  }

  folded
}

// Says that `holder`, which has the time just before this segment, gets the segment's time too.
fn takes_over(placements: [Placement], holder: Size, segment: Segment, minimum: Int) -> Bool {
  // However short a segment is, nobody is blamed for a time when they weren't running.
  holder == segment.span
    or (segment.during.duration() < minimum and placements[holder].clipped.contains(segment.during))
}

// Says that the segments follow one another with no gaps or overlaps, for a time that fits in an
// Int, and that each takes some time and belongs to one of the spans.
pub fn is_timeline(segments: [Segment], span_count: Size) -> Bool {
  if segments.is_empty() { return true }
  length = i128(segments[segments.size - 1].during.end) - segments[0].during.start
  0 < length <= Int.max_value()
    and segments.all(segment => segment.span < span_count and segment.during.duration() > 0)
    and every i in 1..segments.size { segments[i - 1].during.end == segments[i].during.start }
}

// Returns the time that a timeline covers.
pub fn extent(timeline: [Segment]) -> Interval {
  if timeline.is_empty() { return Interval { start: 0, end: 0 } }
  Interval { start: timeline[0].during.start, end: timeline[timeline.size - 1].during.end }
}

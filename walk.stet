// Walks backward from the root's finish, to find who was responsible for each moment.
import ./interval { Interval }
import ./placement { Placement }
import ./span { Span }
import ./tree { Tree }

// A stretch of the timeline, and the position of the span that's responsible for it.
pub data Segment { span: Size, during: Interval }

// A child that the walk may follow.
data Candidate { parent: Size, span: Size, during: Interval }

// Returns the timeline, earliest segment first.
pub fn find_timeline(spans: [Span], tree: Tree, placements: [Placement]) -> List<Segment> {
  candidates = find_candidates(spans, tree, placements)
  whole = placements[tree.root].clipped
  var latest_first = List<Segment>(), at = tree.root, cursor = whole.end
  while cursor > whole.start {
    if last_to_finish(candidates, at, cursor) is some(child) {
      if child.during.end < cursor {
        latest_first.push(Segment {
          span: at,
          during: Interval { start: child.during.end, end: cursor },
        })
      }

      cursor = child.during.end
      at = child.span
    } else {
      start = placements[at].clipped.start
      latest_first.push(Segment { span: at, during: Interval { start, end: cursor } })
      cursor = start
      while placements[at].clipped.start == cursor and tree.parents[at] is some(parent) {
        at = parent
      }
    }
  }

  latest_first.reverse()
  latest_first
}

// Returns the awaited children that took any time, ordered by their parent and then by their end.
// Of those that end together, the last is the longest, and then the first that was listed.
fn find_candidates(spans: [Span], tree: Tree, placements: [Placement]) -> List<Candidate> {
  var candidates = List<Candidate>()
  for at, span in spans {
    during = placements[at].clipped
    if tree.parents[at] is some(parent) and span.is_awaited and during.start < during.end {
      candidates.push(Candidate { parent, span: at, during })
    }
  }

  candidates.sort_by(
    child => (child.parent, child.during.end, child.during.duration(), -child.span)
  )
  candidates
}

// Returns the last child of `parent` that had finished by `time`. One that was still running then
// can't be what the parent was waiting for, since the parent carried on without it.
fn last_to_finish(candidates: [Candidate], parent: Size, time: Int) -> Candidate? {
  count = candidates.partition_point(child => (child.parent, child.during.end) <= (parent, time))
  last = try candidates[..count].last()
  if last.parent == parent { last } else { none }
}

// Finds the chain of operations that determined when a request or a build finished.

pub module

import ./interval
import ./placement
import ./span
import ./tree { Tree, is_parent }
import ./walk

pub type Span = span.Span
pub type Problem = span.Problem
pub type Interval = interval.Interval
pub type Placement = placement.Placement
pub type Segment = walk.Segment

// Everything here refers to a span by its position in the list that was passed to `analyze`.
pub data Analysis {
  // Who was responsible for each moment of the root's duration, earliest first.
  timeline: List<Segment>,
  // Where each span ended up, once it was corrected and clipped.
  placements: List<Placement>,
}

// Finds the critical path through one tree of spans, which may be listed in any order.
pub fn analyze(spans: [Span]) -> Analysis fails Problem {
  // The tree that the other claims speak of is the one that the ids describe.
  claim if succeeds {
    result.placements.size == spans.size
      and every at, recorded in spans { is_parent(spans, recorded, Tree(spans).parents[at]) }
  }

  claim if succeeds {
    every recorded in spans {
      if recorded.parent is none {
        walk.covers_exactly(result.timeline, Interval { start: recorded.start, end: recorded.end })
      }
    }
  }

  claim if succeeds {
    every segment in result.timeline {
      walk.is_fair(spans, Tree(spans), result.placements, segment)
    }
  }

  claim if succeeds {
    every at in 0..spans.size {
      placement.is_well_placed(spans, Tree(spans), result.placements, at)
    }
  }

  tree = Tree(spans)
  placements = placement.place_all(spans, tree)
  timeline = walk.find_timeline(spans, tree, placements)
  Analysis { timeline, placements }
}

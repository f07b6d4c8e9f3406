// Finds the chain of operations that determined when a request or a build finished.

pub module

import ./interval
import ./placement
import ./span
import ./tree { Tree }
import ./walk

pub type Span = span.Span
pub type Problem = span.Problem
pub type Interval = interval.Interval
pub type Placement = placement.Placement
pub type Segment = walk.Segment

// Everything here refers to a span by its position in the list that was passed to `analyze`.
pub data Analysis {
  // Who was responsible for each moment of the root's duration, earliest first.
  timeline: List<Segment>,
  // Where each span ended up, once it was corrected and clipped.
  placements: List<Placement>,
}

// Finds the critical path through one tree of spans, which may be listed in any order.
pub fn analyze(spans: [Span]) -> Analysis fails Problem {
  tree = Tree(spans)
  placements = placement.place_all(spans, tree)
  timeline = walk.find_timeline(spans, tree, placements)
  Analysis { timeline, placements }
}

// Finds the chain of operations that determined when a request or a build finished.

pub module

// An importer that rules out panics proves the guards again, and its release fails unless each
// `proved require` here is plain. So neither those nor the specs that they use should compare
// tuples or call ordinary code. The gate doesn't notice if one does, but slow/release.sh does.
must not panic

import ./clocks { Clocks }
import ./interval
import ./placement
import ./promises
import ./report
import ./shares
import ./slivers
import ./span
import ./steps { find_shifts }
import ./tree { Tree }
import ./walk

pub type Span = span.Span
pub type Problem = span.Problem
pub type Interval = interval.Interval
pub type Placement = placement.Placement
pub type Segment = walk.Segment
pub type Share = shares.Share
pub type Correction = report.Correction
pub type Clip = report.Clip
pub type ClockShift = report.ClockShift

// Everything here refers to a span by its position in the list that was passed to `analyze`.
pub data Analysis {
  // Who was responsible for each moment of the root's duration, earliest first.
  timeline: List<Segment>,
  // Each span's own time in the timeline, which leaves out its children's.
  shares: List<Int>,
  // The branches that were shifted, in the order that they were listed.
  corrections: List<Correction>,
  // The spans that were clipped, awaited or not, in the order that they were listed.
  clips: List<Clip>,
  // Where each span ended up, once it was corrected and clipped.
  placements: List<Placement>,
  // Each named clock with its shift, even if that's 0, in order of first mention. `analyze` always
  // sets it. The default is for programs that built an Analysis by hand before it was added.
  clocks: List<ClockShift> = [],
  // Each span's parent, which is none for the root. It has a default for the same reason. Without
  // it, `simplified` can't give a sliver to an ancestor.
  parents: List<Size?> = [],
}

// Finds the critical path through one tree of spans, which may be listed in any order.
pub fn analyze(spans: [Span]) -> Analysis fails Problem {
  claim terminates

  claim succeeds == promises.is_valid(spans)
  claim if fails problem { promises.has_fault(spans, problem) }
  claim if succeeds { promises.links_by_id(spans, Tree(spans), result) }
  claim if succeeds { promises.places_by_rule(spans, Tree(spans), result) }
  claim if succeeds { promises.covers_the_root(spans, result) }
  claim if succeeds { promises.blames_by_rule(spans, Tree(spans), result) }
  claim if succeeds { promises.blames_fairly(spans, Tree(spans), result) }
  claim if succeeds { promises.adds_up(spans, result) }
  claim if succeeds { promises.reports_every_change(spans, Tree(spans), result) }

  // This is how a caller that rules out panics knows that it can simplify the result.
  claim if succeeds {
    slivers.forms_timeline(result.timeline, result.placements.size)
  }

  tree = Tree(spans)
  on_clocks = Clocks(spans, tree)
  shifts = if on_clocks.named.is_empty() { none } else { find_shifts(spans, tree, on_clocks) }
  placements = placement.place_all(spans, tree, on_clocks, shifts)
  timeline = walk.find_timeline(spans, tree, placements)
  Analysis {
    shares: shares.add_up(timeline, spans.size, proof_only(placements[tree.root].clipped)),
    corrections: report.find_corrections(tree, placements),
    clips: report.find_clips(placements),
    clocks: report.find_clock_shifts(spans, on_clocks, placements),
    timeline,
    placements,
    parents: tree.parents,
  }
}

// Returns the spans that got any blame, largest share first.
pub fn Analysis.ranking(self) -> List<Share> {
  claim shares.is_ranking_of(result, @shares)
  claim every share in result {
    identical(share.fraction, F64(share.time) / F64(@shares.sum()))
  }

  shares.rank(@shares)
}

// Says that the timeline has no gap, overlap, empty segment or span with no placement, and that its
// length fits in an Int. That's true of whatever `analyze` or `simplified` returns.
pub fn Analysis.can_be_simplified(self) -> Bool { slivers.is_timeline(@timeline, @placements.size) }

// Returns this analysis with its slivers folded away. Each segment that's shorter than `minimum`
// goes to the span that by then has the time just before it, if that span was running throughout,
// or else to its nearest ancestor that was. The shares follow the new timeline, and everything else
// stays as it was.
pub fn Analysis.simplified(self, minimum: Int) -> Analysis {
  // Only an analysis that was built or edited by hand can break this.
  require @can_be_simplified()
  claim terminates
  claim slivers.forms_timeline(result.timeline, result.placements.size)

  // These two allow only one timeline.
  claim walk.covers_exactly(result.timeline, slivers.extent(@timeline))
  claim walk.is_merged(result.timeline) and every at, segment in @timeline {
    slivers.blames(
      result.timeline,
      segment.during,
      slivers.holder(@timeline, @parents, @placements, minimum, at),
    )
  }

  // Time in a segment that's at least the minimum stays with its span.
  claim every segment in @timeline {
    if segment.during.end - segment.during.start >= minimum {
      slivers.blames(result.timeline, segment.during, segment.span)
    }
  }

  // Nobody else gets the blame, and nobody gets it for a time when they weren't running.
  claim every segment in result.timeline {
    any at in 0..@timeline.size {
      slivers.holder(@timeline, @parents, @placements, minimum, at) == segment.span
    }
  }

  claim if slivers.all_were_running(@timeline, @placements) {
    slivers.all_were_running(result.timeline, @placements)
  }

  claim if minimum <= 1 and walk.is_merged(@timeline) { result.timeline == @timeline }
  claim result.shares.size == @placements.size
    and result.shares.sum() == slivers.extent(@timeline).duration()
    and every at, time in result.shares { time == shares.time_blamed_on(result.timeline, at) }
  claim result == Analysis { ..self, timeline: result.timeline, shares: result.shares }

  timeline = slivers.fold(@timeline, @parents, @placements, minimum)
  Analysis {
    ..self,
    shares: shares.add_up(timeline, @placements.size, proof_only(slivers.extent(@timeline))),
    timeline,
  }
}

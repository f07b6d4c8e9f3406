// Gives README.md's rule for the walk, as who is to blame for each tick. Only claims use this. It
// shares none of the walk's code, so that a slip there can't change the rule too.
import ./placement { Placement }
import ./span { Span }
import ./tree { Tree }

// What the rule looks at.
pub spec data Trace { spans: List<Span>, tree: Tree, placements: List<Placement> }

pub spec fn Trace.has(self, at: Int) -> Bool {
  0 <= at < @spans.size and @spans.size == @tree.parents.size == @placements.size
}

pub spec fn Trace.start(self, at: Int) -> Int {
  if @has(at) { @placements[at].clipped.start } else { 0 }
}

pub spec fn Trace.end(self, at: Int) -> Int {
  if @has(at) { @placements[at].clipped.end } else { 0 }
}

pub spec fn Trace.parent(self, at: Int) -> Int? {
  if @has(at) and @tree.parents[at] is some(parent) { Int(parent) } else { none }
}

pub spec fn Trace.depth(self, at: Int) -> Int { @tree.depths.get(at) else 0 }

// Says that this is an awaited child of `parent` which took some time, and that more of that time
// lies before `reached` than after it.
pub spec fn Trace.counts(self, child: Int, parent: Int, reached: Int) -> Bool {
  @parent(child) == some(parent)
    and @spans[child].is_awaited
    and @start(child) < @end(child)
    and reached - @start(child) > @end(child) - reached
}

// Orders the children that count, best first: the one that ended nearest, then one that had
// finished, then the one that began first, and then the one that's listed first.
pub spec fn Trace.is_preferred(self, child: Int, other: Int, reached: Int) -> Bool {
  distance = max(@end(child) - reached, reached - @end(child))
  other_distance = max(@end(other) - reached, reached - @end(other))
  if distance != other_distance { return distance < other_distance }
  if @end(child) != @end(other) { return @end(child) <= reached }
  if @start(child) != @start(other) { return @start(child) < @start(other) }
  child < other
}

pub spec fn Trace.is_best(self, child: Int, parent: Int, reached: Int) -> Bool {
  @counts(child, parent, reached) and every other in 0..@spans.size {
    if other != child and @counts(other, parent, reached) { @is_preferred(child, other, reached) }
  }
}

// Returns the child that's followed once the walk has reached this moment within `parent`.
pub spec fn Trace.followed(self, parent: Int, reached: Int) -> Int? {
  opaque

  claim if result is some(child) { @is_best(child, parent, reached) }
  claim every child in 0..@spans.size {
    if @is_best(child, parent, reached) { result == some(child) }
  }

  range_list(0, @spans.size).find_where(child => @is_best(child, parent, reached))
}

// Returns who is to blame for an earlier tick of `at`, once the walk has reached this moment in it.
pub spec fn Trace.culprit_from(self, at: Int, reached: Int, tick: Int) -> Int {
  decreases (Int.max_value() - @depth(at), max(reached - tick, 0))

  child = @followed(at, reached) else return at
  if tick >= @end(child) { return at }
  if tick >= @start(child) { return @culprit_from(child, @end(child), tick) }
  @culprit_from(at, @start(child), tick)
}

// Returns who is to blame for the time from `tick` to `tick + 1`.
pub spec fn Trace.culprit(self, tick: Int) -> Int {
  @culprit_from(@tree.root, @end(@tree.root), tick)
}

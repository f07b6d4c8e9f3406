// A slow model of the analysis, which tries shifts one by one and asks of each tick who was to
// blame. It calls none of the package's code.
import critpath { Problem, Span }

fn position_of(spans: [Span], id: Str) -> Int {
  spans.find_where(span => span.id == id) else panic("no span has this id")
}

pub fn parent_of(spans: [Span], at: Int) -> Int? {
  spans[at].parent.map(id => position_of(spans, id))
}

// Returns a span and its ancestors, nearest first.
pub fn lineage(spans: [Span], at: Int) -> List<Int> {
  above = parent_of(spans, at) else return [at]
  [at] + lineage(spans, above)
}

pub fn model_shift(spans: [Span], at: Int) -> Int {
  above = parent_of(spans, at) else return 0
  inherited = model_shift(spans, above)
  from = spans[above].start + inherited
  to = spans[above].end + inherited
  span = spans[at]
  is_too_long = span.is_awaited and span.end - span.start > to - from
  if is_too_long {
    for shift in [inherited, 0] {
      if from <= span.start + shift < to { return shift }
    }

    return from - span.start
  }

  if not span.is_awaited {
    if from <= span.start + inherited { return inherited }

    // Allow for more and more error, until one of the two clocks has it begin during its parent.
    for distance in 0..2000 {
      if span.start + inherited + distance == from { break }
      if from <= span.start <= to + distance { return 0 }
    }

    return from - span.start
  }

  var shifts = List<Int>()
  for distance in 0..2000 {
    shifts.extend([inherited - distance, inherited + distance, -distance, distance])
  }

  shifts.first_where(shift => from <= span.start + shift and span.end + shift <= to)
    else panic("the clocks aren't that far apart")
}

// Returns the ticks in which a span and all of its ancestors were running.
pub fn model_ticks(spans: [Span], shifts: [Int], at: Int) -> List<Int> {
  ticks = List.filled_by(spans[at].end - spans[at].start, n => spans[at].start + shifts[at] + n)
  above = parent_of(spans, at) else return ticks
  allowed = model_ticks(spans, shifts, above)
  ticks.filter(tick => allowed.has(tick))
}

// Returns the child that the walk follows, once it has reached this moment within `at`.
fn model_choice(spans: [Span], ticks: [List<Int>], at: Int, reached: Int) -> Int? {
  counting = List.filled_by(spans.size, other => other).filter(other => {
    spans[other].parent == some(spans[at].id)
      and spans[other].is_awaited
      and ticks[other].count(tick => tick < reached) > ticks[other].count(tick => tick >= reached)
  })

  counting.min_by(other => {
    end = ticks[other][0] + ticks[other].size
    ((end - reached).abs(), end > reached, ticks[other][0], other)
  })
}

// Returns who is to blame for each of a span's ticks, earliest first.
pub fn model_blame(spans: [Span], ticks: [List<Int>], at: Int) -> List<Int> {
  start = ticks[at].first() else return []
  var blame = List.filled(ticks[at].size, at), reached = start + ticks[at].size
  while model_choice(spans, ticks, at, reached) is some(child) {
    for n, culprit in model_blame(spans, ticks, child) {
      if ticks[child][n] < reached { blame[ticks[child][n] - start] = culprit }
    }

    reached = ticks[child][0]
  }

  blame
}

// Returns who is to blame for each of the root's ticks, once the slivers have been folded away.
pub fn model_simplified(
  spans: [Span],
  ticks: [List<Int>],
  root: Int,
  blame: [Int],
  minimum: Int,
) -> List<Int> {
  var simple = List<Int>()
  for run in blame.chunks_by(span => span) {
    var holder = run[0]
    if run.size < minimum and simple.last() is some(before) {
      during = ticks[root][simple.size..][..run.size]
      holder = lineage(spans, before).first_where(at => during.all(tick => ticks[at].has(tick)))
        else panic("the root is always running")
    }

    simple.grow_by(run.size, holder)
  }

  simple
}

// Says whether the list is one tree of spans that run forward.
pub fn is_valid(spans: [Span]) -> Bool {
  var reached = spans.filter(span => span.parent is none).map(span => span.id)
  if reached.size != 1 or spans.any(span => span.end < span.start) { return false }
  for _ in spans {
    for span in spans {
      if span.parent is some(id) and reached.has(id) { reached.push_unique(span.id) }
    }
  }

  reached.size == spans.size
}

// Returns every problem that the list has. Any one of them may be reported.
pub fn model_problems(spans: [Span]) -> List<Problem> {
  var problems = List<Problem>()
  roots = spans.filter(span => span.parent is none)
  if roots.is_empty() { problems.push(:no_root) }
  for n in 1..roots.size { problems.push(:second_root(roots[n].id)) }
  for span in spans {
    if spans.count(other => other.id == span.id) > 1 { problems.push(:duplicate_id(span.id)) }
    if span.end < span.start { problems.push(:ends_before_start(span.id)) }
    if span.parent is some(id) and not spans.any(other => other.id == id) {
      problems.push(:unknown_parent(span.id))
    }

    var above = span.parent
    for _ in spans {
      if above == some(span.id) { problems.push(:own_ancestor(span.id)) }
      above = spans.first_where(other => some(other.id) == above)?.parent
    }
  }

  problems
}

// Compares the package with a slow model, which tries shifts one by one and asks of each tick who
// was to blame. It calls none of the package's code.
import critpath { Analysis, Problem, Span, analyze }
import random
import ./clock_model { shifts_by_clock }

fn position_of(spans: [Span], id: Str) -> Int {
  spans.find_where(span => span.id == id) else panic("no span has this id")
}

fn parent_of(spans: [Span], at: Int) -> Int? { spans[at].parent.map(id => position_of(spans, id)) }

// Returns a span and its ancestors, nearest first.
pub fn lineage(spans: [Span], at: Int) -> List<Int> {
  above = parent_of(spans, at) else return [at]
  [at] + lineage(spans, above)
}

fn model_shift(spans: [Span], at: Int) -> Int {
  above = parent_of(spans, at) else return 0
  inherited = model_shift(spans, above)
  from = spans[above].start + inherited
  to = spans[above].end + inherited
  span = spans[at]
  is_too_long = span.is_awaited and span.end - span.start > to - from
  if is_too_long {
    for shift in [inherited, 0] {
      if from <= span.start + shift < to { return shift }
    }

    return from - span.start
  }

  if not span.is_awaited {
    if from <= span.start + inherited { return inherited }

    // Allow for more and more error, until one of the two clocks has it begin during its parent.
    for distance in 0..2000 {
      if span.start + inherited + distance == from { break }
      if from <= span.start <= to + distance { return 0 }
    }

    return from - span.start
  }

  var shifts = List<Int>()
  for distance in 0..2000 {
    shifts.extend([inherited - distance, inherited + distance, -distance, distance])
  }

  shifts.first_where(shift => from <= span.start + shift and span.end + shift <= to)
    else panic("the clocks aren't that far apart")
}

// Returns the ticks in which a span and all of its ancestors were running.
fn model_ticks(spans: [Span], shifts: [Int], at: Int) -> List<Int> {
  ticks = List.filled_by(spans[at].end - spans[at].start, n => spans[at].start + shifts[at] + n)
  above = parent_of(spans, at) else return ticks
  allowed = model_ticks(spans, shifts, above)
  ticks.filter(tick => allowed.has(tick))
}

// Returns the child that the walk follows, once it has reached this moment within `at`.
fn model_choice(spans: [Span], ticks: [List<Int>], at: Int, reached: Int) -> Int? {
  counting = List.filled_by(spans.size, other => other).filter(other => {
    spans[other].parent == some(spans[at].id)
      and spans[other].is_awaited
      and ticks[other].count(tick => tick < reached) > ticks[other].count(tick => tick >= reached)
  })

  counting.min_by(other => {
    end = ticks[other][0] + ticks[other].size
    ((end - reached).abs(), end > reached, ticks[other][0], other)
  })
}

// Returns who is to blame for each of a span's ticks, earliest first.
fn model_blame(spans: [Span], ticks: [List<Int>], at: Int) -> List<Int> {
  start = ticks[at].first() else return []
  var blame = List.filled(ticks[at].size, at), reached = start + ticks[at].size
  while model_choice(spans, ticks, at, reached) is some(child) {
    for n, culprit in model_blame(spans, ticks, child) {
      if ticks[child][n] < reached { blame[ticks[child][n] - start] = culprit }
    }

    reached = ticks[child][0]
  }

  blame
}

// Returns who is to blame for each of the root's ticks, once the slivers have been folded away.
fn model_simplified(
  spans: [Span],
  ticks: [List<Int>],
  root: Int,
  blame: [Int],
  minimum: Int,
) -> List<Int> {
  var simple = List<Int>()
  for run in blame.chunks_by(span => span) {
    var holder = run[0]
    if run.size < minimum and simple.last() is some(before) {
      during = ticks[root][simple.size..][..run.size]
      holder = lineage(spans, before).first_where(at => during.all(tick => ticks[at].has(tick)))
        else panic("the root is always running")
    }

    simple.grow_by(run.size, holder)
  }

  simple
}

// Checks the timeline, the shares and the ranking against who is to blame for each tick.
fn expect_blame(analysis: Analysis, blame: [Int], span_count: Size) {
  expect analysis.timeline.map(segment => (Int(segment.span), segment.during.duration()))
    == blame.chunks_by(span => span).map(run => (run[0], Int(run.size)))
  expect analysis.shares == List.filled_by(span_count, at => Int(blame.count(span => span == at)))

  var ranking = List<(Int, Int, F64)>()
  for time in reverse 1..=blame.size {
    for at in 0..span_count {
      if blame.count(span => span == at) == time {
        ranking.push((at, time, F64(time) / F64(blame.size)))
      }
    }
  }

  expect analysis.ranking().map(share => (Int(share.span), Int(share.time), share.fraction))
    == ranking
}

fn expect_agreement(spans: [Span]) {
  root = spans.find_where(span => span.parent is none) else panic("there's no root")
  shifts = if spans.any(span => span.clock is not none) {
    shifts_by_clock(spans).map(shift => Int(shift))
  } else {
    List.filled_by(spans.size, at => model_shift(spans, at))
  }

  ticks = List.filled_by(spans.size, at => model_ticks(spans, shifts, at))
  blame = model_blame(spans, ticks, root)

  analysis = analyze(spans)
  expect analysis.placements.map(placed => placed.shift) == shifts
  expect_blame(analysis, blame, spans.size)

  for minimum in [1, 2, 3, 6, Int.max_value()] {
    simple = analysis.simplified(minimum)
    expect_blame(simple, model_simplified(spans, ticks, root, blame, minimum), spans.size)
    expect Analysis { ..simple, timeline: analysis.timeline, shares: analysis.shares } == analysis
    expect simple.timeline.first()?.during.start == ticks[root].first()
  }

  var corrections = List<(Int, Int)>(), losses = List<(Int, Int)>(), clocks = List<(Text, Int)>()
  for at, span in spans {
    if span.clock is some(name) { clocks.push_unique((name, shifts[at])) }
    if parent_of(spans, at) is some(above) and shifts[at] != shifts[above] {
      corrections.push((at, shifts[at]))
    }

    lost = span.end - span.start - ticks[at].size
    if lost > 0 { losses.push((at, lost)) }
  }

  expect analysis.clocks.map(clock => (clock.name, clock.shift)) == clocks
  expect analysis.corrections.map(entry => (Int(entry.span), entry.shift)) == corrections
  expect analysis.clips.filter(clip => clip.lost > 0).map(clip => (Int(clip.span), clip.lost))
    == losses
}

// Most children are about inside their parents and on their clocks, so that paths are long.
pub fn random_trace(edit rng: random.Rng) -> List<Span> {
  var spans: List<Span> = [Span { id: "0", start: -10, end: rng.between(-10, 30) }]
  var skews: List<Int> = [0]
  for at in 1..rng.between(1, 16) {
    above = rng.below(at)
    parent = spans[above]
    skew = match rng.below(8) {
      0 => rng.between(-60, 60)
      1 => 0
      else => skews[above]
    }

    length = parent.end - parent.start
    start = parent.start - skews[above] + skew + rng.between(-1, length)
    end = start + rng.between(0, if rng.chance(0.1) { length + 5 } else { length / 2 + 1 })
    spans.push(Span { id: "{at}", parent: parent.id, start, end, is_awaited: rng.chance(0.85) })
    skews.push(skew)
  }

  rng.shuffle(edit spans)
  spans
}

test "random traces agree with the model" (seed: u64) {
  var rng = random.new(seed)
  expect_agreement(random_trace(edit rng))
}

// Each parent has several children in a few ticks, so that they overlap and tie at every level.
pub fn crowded_trace(edit rng: random.Rng) -> List<Span> {
  var spans: List<Span> = [Span { id: "0", start: 0, end: rng.between(8, 40) }]
  for at in 1..30 {
    parent = spans[rng.below(1 + at / 5)]
    start = rng.between(parent.start, parent.end)
    end = rng.between(start, parent.end)
    spans.push(Span { id: "{at}", parent: parent.id, start, end, is_awaited: rng.chance(0.9) })
  }

  rng.shuffle(edit spans)
  spans
}

test "crowded traces agree with the model" (seed: u64) {
  var rng = random.new(seed)
  for _ in 0..5 { expect_agreement(crowded_trace(edit rng)) }
}

// Records a trace on a few clocks, some of which are out. Not every span says which it's on.
pub fn on_clocks(edit rng: random.Rng, spans: [Span]) -> List<Span> {
  max_skew = [0, 2, 60][rng.below(3)]
  skews = List.filled_by(rng.between(1, 6), _ => rng.between(-max_skew, max_skew))
  spans.map(span => {
    host = rng.below(skews.size)
    Span {
      ..span,
      start: span.start + skews[host],
      end: span.end + skews[host],
      clock: if rng.chance(0.8) { "host {host}" } else { none },
    }
  })
}

test "traces that name their clocks agree with the model" (seed: u64) {
  var rng = random.new(seed)
  for spans in [random_trace(edit rng), crowded_trace(edit rng)] {
    expect_agreement(on_clocks(edit rng, spans))
  }
}

test "every small trace agrees with the model" {
  var intervals = List<(Int, Int)>()
  for start in -1..=4 {
    for end in start..=4 { intervals.push((start, end)) }
  }

  parent = each("root", "a")
  is_awaited = each(true, false)
  for (a_start, a_end) in intervals {
    for (start, end) in intervals {
      expect_agreement([
        Span { id: "root", start: 0, end: 3 },
        Span { id: "a", parent: "root", start: a_start, end: a_end },
        Span { id: "b", parent, start, end, is_awaited },
      ])
    }
  }
}

// Says whether the list is one tree of spans that run forward.
fn is_valid(spans: [Span]) -> Bool {
  var reached = spans.filter(span => span.parent is none).map(span => span.id)
  if reached.size != 1 or spans.any(span => span.end < span.start) { return false }
  for _ in spans {
    for span in spans {
      if span.parent is some(id) and reached.has(id) { reached.push_unique(span.id) }
    }
  }

  reached.size == spans.size
}

// Returns every problem that the list has. Any one of them may be reported.
fn model_problems(spans: [Span]) -> List<Problem> {
  var problems = List<Problem>()
  roots = spans.filter(span => span.parent is none)
  if roots.is_empty() { problems.push(:no_root) }
  for n in 1..roots.size { problems.push(:second_root(roots[n].id)) }
  for span in spans {
    if spans.count(other => other.id == span.id) > 1 { problems.push(:duplicate_id(span.id)) }
    if span.end < span.start { problems.push(:ends_before_start(span.id)) }
    if span.parent is some(id) and not spans.any(other => other.id == id) {
      problems.push(:unknown_parent(span.id))
    }

    var above = span.parent
    for _ in spans {
      if above == some(span.id) { problems.push(:own_ancestor(span.id)) }
      above = spans.first_where(other => some(other.id) == above)?.parent
    }
  }

  problems
}

test "every small list is accepted if it's a tree, or else refused for a problem that it has" {
  // Each of the four spans can have no parent, any of the four, or one that's missing.
  ids = ["a", "b", "c", each("d", "a")]
  last_end = each(1, -1)
  for choice in 0..6.pow(4) {
    spans = List.filled_by(4, at => Span {
      id: ids[at],
      parent: ["a", "b", "c", "d", "lost"].get(choice / 6.pow(at) % 6).map(id => "{id}"),
      start: 0,
      end: if at == 3 { last_end } else { 1 },
    })

    if is_valid(spans) {
      expect_agreement(spans)
    } else {
      expect analyze(spans) fails problem and model_problems(spans).has(problem)
    }
  }
}

// Compares the package with the slow models in model.tests and clock_model.tests.
import critpath { Analysis, Span, analyze }
import random
import ./clock_model { shifts_by_clock }
import ./generators { crowded_trace, on_clocks, random_trace }
import ./model {
  is_valid, model_blame, model_problems, model_shift, model_simplified, model_ticks, parent_of,
}

// Checks the timeline, the shares and the ranking against who is to blame for each tick.
fn expect_blame(analysis: Analysis, blame: [Int], span_count: Size) {
  expect analysis.timeline.map(segment => (Int(segment.span), segment.during.duration()))
    == blame.chunks_by(span => span).map(run => (run[0], Int(run.size)))
  expect analysis.shares == List.filled_by(span_count, at => Int(blame.count(span => span == at)))

  var ranking = List<(Int, Int, F64)>()
  for time in reverse 1..=blame.size {
    for at in 0..span_count {
      if blame.count(span => span == at) == time {
        ranking.push((at, time, F64(time) / F64(blame.size)))
      }
    }
  }

  expect analysis.ranking().map(share => (Int(share.span), Int(share.time), share.fraction))
    == ranking
}

fn expect_agreement(spans: [Span]) {
  root = spans.find_where(span => span.parent is none) else panic("there's no root")
  shifts = if spans.any(span => span.clock is not none) {
    shifts_by_clock(spans).map(shift => Int(shift))
  } else {
    List.filled_by(spans.size, at => model_shift(spans, at))
  }

  ticks = List.filled_by(spans.size, at => model_ticks(spans, shifts, at))
  blame = model_blame(spans, ticks, root)

  analysis = analyze(spans)
  expect analysis.placements.map(placed => placed.shift) == shifts
  expect_blame(analysis, blame, spans.size)

  for minimum in [1, 2, 3, 6, Int.max_value()] {
    simple = analysis.simplified(minimum)
    expect_blame(simple, model_simplified(spans, ticks, root, blame, minimum), spans.size)
    expect Analysis { ..simple, timeline: analysis.timeline, shares: analysis.shares } == analysis
    expect simple.timeline.first()?.during.start == ticks[root].first()
  }

  var corrections = List<(Int, Int)>(), losses = List<(Int, Int)>(), clocks = List<(Text, Int)>()
  for at, span in spans {
    if span.clock is some(name) { clocks.push_unique((name, shifts[at])) }
    if parent_of(spans, at) is some(above) and shifts[at] != shifts[above] {
      corrections.push((at, shifts[at]))
    }

    lost = span.end - span.start - ticks[at].size
    if lost > 0 { losses.push((at, lost)) }
  }

  expect analysis.clocks.map(clock => (clock.name, clock.shift)) == clocks
  expect analysis.corrections.map(entry => (Int(entry.span), entry.shift)) == corrections
  expect analysis.clips.filter(clip => clip.lost > 0).map(clip => (Int(clip.span), clip.lost))
    == losses
}

test "random traces agree with the model" (seed: u64) {
  var rng = random.new(seed)
  expect_agreement(random_trace(edit rng))
}

test "crowded traces agree with the model" (seed: u64) {
  var rng = random.new(seed)
  for _ in 0..5 { expect_agreement(crowded_trace(edit rng)) }
}

test "traces that name their clocks agree with the model" (seed: u64) {
  var rng = random.new(seed)
  for spans in [random_trace(edit rng), crowded_trace(edit rng)] {
    expect_agreement(on_clocks(edit rng, spans))
  }
}

test "every small trace agrees with the model" {
  var intervals = List<(Int, Int)>()
  for start in -1..=4 {
    for end in start..=4 { intervals.push((start, end)) }
  }

  parent = each("root", "a")
  is_awaited = each(true, false)
  for (a_start, a_end) in intervals {
    for (start, end) in intervals {
      expect_agreement([
        Span { id: "root", start: 0, end: 3 },
        Span { id: "a", parent: "root", start: a_start, end: a_end },
        Span { id: "b", parent, start, end, is_awaited },
      ])
    }
  }
}

test "every small list is accepted if it's a tree, or else refused for a problem that it has" {
  // Each of the four spans can have no parent, any of the four, or one that's missing.
  ids = ["a", "b", "c", each("d", "a")]
  last_end = each(1, -1)
  for choice in 0..6.pow(4) {
    spans = List.filled_by(4, at => Span {
      id: ids[at],
      parent: ["a", "b", "c", "d", "lost"].get(choice / 6.pow(at) % 6).map(id => "{id}"),
      start: 0,
      end: if at == 3 { last_end } else { 1 },
    })

    if is_valid(spans) {
      expect_agreement(spans)
    } else {
      expect analyze(spans) fails problem and model_problems(spans).has(problem)
    }
  }
}

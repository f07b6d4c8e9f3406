// Tries traces whose times reach the limits of an Int, where the tick-by-tick model can't go.
import critpath { Problem, Span, analyze }
import random
import ./clock_model { shifts_by_clock }
import ./generators { crowded_trace, on_clocks, random_trace }

const lowest = i128(Int.min_value())
const highest = i128(Int.max_value())

fn fits(number: i128) -> Bool { lowest <= number <= highest }

// Changes the unit so that the trace is as long as an Int allows, and puts it against each limit
// and across zero. The answers should change in just the same way.
fn expect_same_when_stretched(spans: [Span]) {
  small = analyze(spans)
  times = spans.flat_map(span => [span.start, span.end])
    + small.placements.flat_map(placed => [placed.corrected.start, placed.corrected.end])
  first = times.min() else panic("there's no span")
  length = (times.max() else panic("there's no span")) - first
  scale = Int.max_value() / max(length, 1)
  for base in [Int.min_value(), -scale * length / 2, Int.max_value() - scale * length] {
    large = analyze(spans.map(span => Span {
      ..span,
      start: base + scale * (span.start - first),
      end: base + scale * (span.end - first),
    }))

    expect large.timeline.map(segment => (segment.span, segment.during.start))
      == small.timeline.map(
        segment => (segment.span, base + scale * (segment.during.start - first))
      )
    expect large.shares == small.shares.map(time => scale * time)
    expect large.ranking().map(share => share.span) == small.ranking().map(share => share.span)
    expect large.corrections.map(entry => (entry.span, entry.shift))
      == small.corrections.map(entry => (entry.span, scale * entry.shift))
    expect large.clocks.map(clock => (clock.name, clock.shift))
      == small.clocks.map(clock => (clock.name, scale * clock.shift))
    expect large.clips.map(clip => (clip.span, clip.lost))
      == small.clips.map(clip => (clip.span, scale * clip.lost))

    minimum = min(length, 3)
    expect large.simplified(scale * minimum).shares
      == small.simplified(minimum).shares.map(time => scale * time)
  }
}

test "a trace that's stretched to the limits of an Int gets the same answers" (seed: u64) {
  var rng = random.new(seed)
  expect_same_when_stretched(random_trace(edit rng))
  expect_same_when_stretched(crowded_trace(edit rng))
}

test "a trace on named clocks gets the same answers when it's stretched too" (seed: u64) {
  var rng = random.new(seed)
  for spans in [random_trace(edit rng), crowded_trace(edit rng)] {
    expect_same_when_stretched(on_clocks(edit rng, spans))
  }
}

// Returns a time that's at or beside a limit, zero, or halfway between them.
fn edge_time(edit rng: random.Rng) -> Int {
  Int((lowest / 2 * rng.between(-2, 2) + rng.between(-2, 2)).clamp(lowest, highest))
}

// Returns the shift of a child whose parent moved by `inherited`, in numbers that can't overflow.
fn wide_shift(child: Span, parent: Span, inherited: i128) -> i128 {
  from = inherited + parent.start
  to = inherited + parent.end
  is_too_long = child.is_awaited and i128(child.end) - child.start > to - from
  plausible = [inherited, 0, from - child.start, to - child.end].filter(shift => {
    from <= shift + child.start
      and if is_too_long {
        shift + child.start < to
      } else {
        not child.is_awaited or shift + child.end <= to
      }
  })

  if plausible.has(inherited) { return inherited }
  is_too_late = not child.is_awaited and child.start - to >= from - (inherited + child.start)
  if plausible.has(0) and not is_too_late { return 0 }
  if is_too_long or not child.is_awaited { return from - child.start }
  plausible.min_by(shift => {
    from_parent = (shift - inherited).abs()
    (min(from_parent, shift.abs()), from_parent)
  }) else panic("the child fits somewhere")
}

// Checks a chain of spans, each the parent of the next.
fn expect_exact_range(chain: [Span]) {
  var shifts = List<i128>()
  for at, span in chain {
    shift = if at == 0 { i128(0) } else { wide_shift(span, chain[at - 1], shifts[at - 1]) }
    answers = [i128(span.end) - span.start, shift, shift + span.start, shift + span.end]
    if not answers.all(fits) {
      expect analyze(chain) fails problem and problem == Problem.out_of_range(span.id)
      return
    }

    shifts.push(shift)
  }

  expect analyze(chain).placements.map(placed => i128(placed.shift)) == shifts
}

test "a trace at the limits of an Int is refused just when an answer wouldn't fit" (seed: u64) {
  var rng = random.new(seed)
  for _ in 0..50 {
    var chain = List<Span>()
    for at in 0..rng.between(1, 4) {
      a = edge_time(edit rng)
      b = edge_time(edit rng)
      chain.push(Span {
        id: "{at}",
        parent: chain.last()?.id,
        start: min(a, b),
        end: max(a, b),
        is_awaited: rng.chance(0.7),
      })
    }

    expect_exact_range(chain)
  }
}

// Checks a trace that names a clock.
fn expect_exact_range_by_clock(spans: [Span]) {
  shifts = shifts_by_clock(spans)
  var problems = List<Problem>()
  for at, span in spans {
    shift = shifts[at]
    answers = [i128(span.end) - span.start, shift, shift + span.start, shift + span.end]
    if not answers.all(fits) { problems.push(:out_of_range(span.id)) }
  }

  if problems.is_empty() {
    expect analyze(spans).placements.map(placed => i128(placed.shift)) == shifts
  } else {
    expect analyze(spans) fails problem and problems.has(problem)
  }
}

test "named clocks are out of range just when a final answer wouldn't fit" (seed: u64) {
  var rng = random.new(seed)
  for _ in 0..5 {
    var spans = List<Span>()
    for at in 0..rng.between(2, 5) {
      start = edge_time(edit rng)
      length = [0, 2, highest / 2, highest][rng.below(4)]
      spans.push(Span {
        id: "{at}",
        parent: if at == 0 { none } else { "{rng.below(at)}" },
        start,
        end: Int(min(start + length, highest)),
        is_awaited: rng.chance(0.7),
        clock: if at == 1 or rng.chance(0.8) { "{rng.below(3)}" } else { none },
      })
    }

    expect_exact_range_by_clock(spans)
  }
}

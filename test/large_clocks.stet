// Analyzes large traces on up to 1,000 clocks, in the shapes that make the most work of choosing
// the shifts.
import critpath { Analysis, Span }
import random
import ./common { TooSlow, WrongAnswer, span, timed }

// This leaves room for a slow, busy machine.
const time_limit = 20s
const long = 1_000_000_000_000

fn check(shape: Str, spans: [Span], is_right: fn(Analysis) -> Bool) {
  (analysis, took) = timed(() => critpath.analyze(spans))
  Console.print("{shape}, {spans.size} spans on {analysis.clocks.size} clocks: {took.ms()} ms")
  if took > time_limit { fail TooSlow { shape } }

  shifts = Map.of(analysis.clocks, clock => (clock.name, clock.shift))
  for at, placed in analysis.placements {
    if shifts.get(spans[at].clock else "") != placed.shift { fail WrongAnswer { shape } }
  }

  if not is_right(analysis) { fail WrongAnswer { shape } }
}

// Returns a span for each clock, all children of the first, which leave their clocks very free.
fn one_each(clock_count: Int) -> List<Span> {
  var spans = List.filled_by(clock_count, at => span(at, 0, -long, long, clock: at))
  spans[0] = span(0, 0, -3 * long, 3 * long, clock: 0)
  spans
}

// Any clock calls any other at any time, so nearly every request is in conflict.
fn add_conflicts(edit spans: List<Span>, clock_count: Int, span_count: Int) {
  var rng = random.new(1)
  for at in spans.size..span_count {
    start = -long + rng.between(-1000, 1000)
    end = long + rng.between(-1000, 1000)
    spans.push(span(at, rng.below(clock_count), start, end, clock: rng.below(clock_count)))
  }
}

fn check_conflicts(span_count: Int, clock_count: Int) {
  var spans = one_each(clock_count)
  add_conflicts(edit spans, clock_count, span_count)
  check("conflicts", spans, analysis => analysis.clips.size > span_count / 2)
}

// Each call is to a higher clock, and sticks out further at both ends than the last. So every start
// can be met, and then hardly any end. This is the slowest shape that's known.
fn check_timeouts(span_count: Int, clock_count: Int) {
  var spans = one_each(clock_count), rng = random.new(1)
  for at in clock_count..span_count {
    a = rng.between(1, clock_count - 1)
    b = rng.between(1, clock_count - 1)
    reach = long + 1000 * at + rng.below(1000)
    spans.push(span(at, min(a, b), -reach, reach, clock: max(a, b)))
  }

  check("timeouts", spans, analysis => analysis.clips.size == span_count - clock_count)
}

// Each clock calls the next, around a ring, and every call leaves less room at both ends.
fn check_ring(span_count: Int, clock_count: Int) {
  var spans = one_each(clock_count)
  for at in clock_count..span_count {
    from = 1 + at % (clock_count - 1)
    to = 1 + from % (clock_count - 1)
    margin = span_count - at
    skew = if from == 1 { long / 2 } else if to == 1 { -long / 2 } else { 0 }
    spans.push(span(at, from, skew - long + margin, skew + long - margin, clock: to))
  }

  check("ring", spans, analysis => analysis.clips.is_empty())
}

// The clocks are tied together in a row, but for one in the middle, which drifts. So each call to
// that one moves half of the clocks.
fn check_row(span_count: Int, clock_count: Int) {
  var spans = List.filled_by(clock_count, at => span(at, at - 1, -long, long, clock: at))
  middle = clock_count / 2
  for at in middle..clock_count { spans[at] = span(at, at - 1, -long / 2, long / 2, clock: at) }
  for at in clock_count..span_count {
    spans.push(span(at, middle - 1, -long - at, -at, clock: middle))
  }

  check("row", spans, analysis => analysis.clocks[clock_count - 1].shift == span_count - 1)
}

// Conflicts tie all but one of the clocks together, and that one then drifts against them all.
fn check_drift(span_count: Int, clock_count: Int) {
  var spans = one_each(clock_count)
  last = clock_count - 1
  add_conflicts(edit spans, last, span_count / 5)
  for at in spans.size..span_count {
    spans.push(span(at, 1 + at % (last - 1), 0, long + 10_000 * at, clock: last))
  }

  check("drift", spans, analysis => analysis.clips.all(clip => clip.span < span_count / 5))
}

// Each span is inside the one before it, on a clock that's picked at random and is seconds out.
fn check_deep(span_count: Int, clock_count: Int) {
  var rng = random.new(1)
  skews = List.filled_by(clock_count, _ => rng.between(-5_000_000_000, 5_000_000_000))
  spans = List.filled_by(span_count, at => {
    clock = if at < clock_count { at } else { rng.below(clock_count) }
    margin = at * (2 * span_count - at)
    span(at, at - 1, skews[clock] - long + margin, skews[clock] + long - margin, clock)
  })

  check("deep", spans, analysis => analysis.clips.is_empty())
}

// Returns ten minutes of calls, in microseconds, each 50 ms long and four hosts deep. Each host's
// clock is up to 5 s out, and drifts by up to `ppm` parts in a million.
fn calls_between_hosts(span_count: Int, ppm: Int) -> List<Span> {
  host_count = 999
  var rng = random.new(1)
  skews = List.filled_by(host_count, _ => rng.between(-5_000_000, 5_000_000))
  drifts = List.filled_by(host_count, _ => rng.between(-ppm, ppm))
  var spans: List<Span> = [span(0, 0, 0, 601_000_000, clock: host_count)]
  for at in 1..span_count {
    host = rng.below(host_count)
    depth = (at - 1) % 4
    time = 600_000_000 * (at - depth) / span_count
    seen = time + skews[host] + drifts[host] * time / 1_000_000
    start = seen + 1000 * depth + rng.below(500)
    end = seen + 50_000 - 1000 * depth - rng.below(500)
    spans.push(span(at, if depth == 0 { 0 } else { at - 1 }, start, end, clock: host))
  }

  spans
}

// The answers were recorded from a solver that took minutes to find them.
fn check_drifting_hosts() {
  check("drifting hosts", calls_between_hosts(1_000_000, 20), analysis => {
    var digest = 0
    for clock in analysis.clocks {
      digest = (digest * 31 + clock.shift).floor_mod(1_000_000_007)
    }

    digest == 693_392_629 and analysis.timeline.size == 59_444 and analysis.clips.size == 565_353
  })
}

// How soon the hosts' requests conflict depends on the drift, and on the order of the list.
fn check_any_drift(ppm: Int) {
  var spans = calls_between_hosts(200_000, ppm), rng = random.new(1)
  can_fit = ppm == 0
  check("{ppm} ppm, by time", spans, analysis => analysis.clips.is_empty() == can_fit)
  spans.sort_by(span => span.clock else "")
  check("{ppm} ppm, by host", spans, analysis => analysis.clips.is_empty() == can_fit)
  rng.shuffle(edit spans)
  check("{ppm} ppm, shuffled", spans, analysis => analysis.clips.is_empty() == can_fit)
}

fn main() {
  for (span_count, clock_count) in [(1_000_000, 100), (10_000, 1000), (100_000, 1000)] {
    check_conflicts(span_count, clock_count)
    check_timeouts(span_count, clock_count)
    check_ring(span_count, clock_count)
    check_row(span_count, clock_count)
    check_drift(span_count, clock_count)
    check_deep(span_count, clock_count)
  }

  for ppm in [0, 5, 100] { check_any_drift(ppm) }
  check_drifting_hosts()
}

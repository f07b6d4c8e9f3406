// Analyzes and simplifies a million spans in the shapes that would show up a recursion or a
// quadratic step.
import critpath { Analysis, Span }
import random
import ./common { TooSlow, WrongAnswer, span, timed }

const span_count = 1_000_000

fn check(shape: Str, spans: [Span], segment_count: Int, correction_count: Int, folded_count: Int) {
  (analysis, took) = timed(() => critpath.analyze(spans))
  Console.print("{shape}: {took.ms()} ms")
  if analysis.timeline.size != segment_count or analysis.corrections.size != correction_count {
    fail WrongAnswer { shape }
  }

  if analysis.ranking().size != analysis.shares.count(time => time > 0) {
    fail WrongAnswer { shape }
  }

  // The first minimum keeps every segment, and the second folds all that it can.
  check_simplifying(shape, analysis, 1, segment_count, took)
  check_simplifying(shape, analysis, Int.max_value(), folded_count, took)
}

fn check_simplifying(shape: Str, analysis: Analysis, minimum: Int, count: Int, limit: Duration) {
  // The best of three counts, so that one pause on a busy machine doesn't fail the test.
  var best = 1h
  for _ in 0..3 {
    (simple, took) = timed(() => analysis.simplified(minimum))
    best = min(best, took)
    if simple.timeline.size != count or simple.shares.sum() != analysis.shares.sum() {
      fail WrongAnswer { shape }
    }

    if simple.placements != analysis.placements or simple.corrections != analysis.corrections {
      fail WrongAnswer { shape }
    }
  }

  Console.print("  simplified to {count} segments: {best.ms()} ms")
  if best > limit { fail TooSlow { shape } }
}

// Each span is just inside the one before it, and the deepest is listed first.
fn check_deep() {
  spans = List.filled_by(span_count, at => span(at, at - 1, at, 2 * span_count - at)).reversed()
  check("deep", spans, 2 * span_count - 1, 0, folded_count: 1)
}

// Each span is as long as its parent, on a clock of its own.
fn check_skewed() {
  spans = List.filled_by(span_count, at => span(at, at - 1, 100 * at, 100 * at + 10))
  check("skewed", spans, 1, span_count - 1, folded_count: 1)
}

// The root's children run one after another, and are listed in no order.
fn check_wide() {
  var spans = List.filled_by(span_count, at => span(at, 0, 2 * at - 1, 2 * at))
  spans[0] = span(0, 0, 0, 2 * span_count)
  var rng = random.new(1)
  rng.shuffle(edit spans)
  check("wide", spans, 2 * span_count - 1, 0, folded_count: 1)
}

// Each of the root's children runs into the next.
fn check_overlapping() {
  var spans = List.filled_by(span_count, at => span(at, 0, 10 * at, 10 * at + 14))
  spans[0] = span(0, 0, 10, 10 * span_count + 4)
  check("overlapping", spans, span_count - 1, 0, folded_count: 2)
}

// Nearly all of the children end with the root, and the gaps between the rest keep doubling. So at
// every step, the walk has to look through the whole crowd for a child that ended nearer.
fn check_crowded() {
  step_count = 59
  var spans = List.filled_by(span_count, at => span(at, 0, -1, 0))
  spans[0] = span(0, 0, -(1 << 61), 0)
  for at in 1..=step_count { spans[at] = span(at, 0, 2 - (3 << at), 3 - (3 << at)) }
  check("crowded", spans, 2 * step_count + 2, 0, folded_count: 1)
}

// Half of the spans are a chain that ends all at once, and the rest are a row of quick calls after
// it. The chain is only climbed for the first of those.
fn check_row() {
  half = span_count / 2
  var spans = List.filled_by(span_count, at => {
    if at < half { span(at, at - 1, 0, half) } else { span(at, 0, at, at + 1) }
  })

  spans[0] = span(0, 0, 0, span_count)
  check("row", spans, half + 1, 0, folded_count: 2)
}

// Every span but the root is on one cycle, which has to be found without a climb from each of them.
fn check_cycle() {
  spans = List.filled_by(span_count, at => span(at, at % (span_count - 1) + 1, 0, 1))
  _ = critpath.analyze(spans) catch :own_ancestor(_) { return }
  fail WrongAnswer { shape: "cycle" }
}

fn main() {
  check_deep()
  check_skewed()
  check_wide()
  check_overlapping()
  check_crowded()
  check_row()
  check_cycle()
}

// Simulates requests whose true story is known, and records them on clocks that are out. Times are
// in microseconds.
import critpath { Span, analyze }
import random

const max_skew = 1000
const max_pause = 200

// Returns calls that are made one after another from time 0, each recorded on a clock that's
// slightly out, and the time when their parent really ended.
fn make_calls(edit rng: random.Rng, parent: Str) -> (List<Span>, Int) {
  var calls = List<Span>(), now = 0
  for at in 0..rng.between(2, 8) {
    length = rng.between(10_000, 40_000)
    start = now + rng.between(-max_skew, max_skew)
    calls.push(Span { id: "{at}", parent, start, end: start + length })
    now += length + rng.between(0, max_pause)
  }

  (calls, now)
}

fn expect_shares_kept(calls: [Span], ancestors: [Span]) {
  shares = analyze(calls + ancestors).shares
  for at, call in calls {
    expect call.end - call.start - 2 * max_skew <= shares[at] <= call.end - call.start
  }
}

test "calls made one after another keep their shares, to within the clocks' error" (seed: u64) {
  var rng = random.new(seed)
  (calls, end) = make_calls(edit rng, "root")
  expect_shares_kept(calls, [Span { id: "root", start: 0, end }])
}

test "calls keep their shares when the host that makes them is seconds out" (seed: u64) {
  var rng = random.new(seed)
  (calls, end) = make_calls(edit rng, "host")
  skew = each(-1, 1) * rng.between(1_000_000, 10_000_000)
  expect_shares_kept(calls, [
    Span { id: "root", start: -rng.between(0, max_pause), end: end + rng.between(0, max_pause) },
    Span { id: "host", parent: "root", start: skew, end: end + skew },
  ])
}

// Adds a span on one of six hosts, along with the calls that it makes in turn, and returns when it
// ends. Its times are the true ones.
fn serve(
  edit rng: random.Rng,
  edit spans: List<Span>,
  parent: Text?,
  start: Int,
  depth: Int,
) -> Int {
  at = spans.size
  spans.push(Span { id: "{at}", parent, start, end: start, clock: "{rng.below(6)}" })
  var now = start
  if depth == 0 { now += rng.between(10_000, 40_000) }
  for _ in 0..if depth == 0 { 0 } else { rng.between(1, 3) } {
    now = serve(edit rng, edit spans, "{at}", now + rng.between(0, max_pause), depth - 1)
  }

  spans[at].end = now + rng.between(0, max_pause)
  spans[at].end
}

fn recorded_with(skews: [Int], span: Span) -> Span {
  skew = skews[span.clock?.to_int() else panic("every span names its host")]
  Span { ..span, start: span.start + skew, end: span.end + skew }
}

test "over six named hosts that are seconds out, no span is left outside its parent" (seed: u64) {
  var rng = random.new(seed), spans = List<Span>()
  _ = serve(edit rng, edit spans, none, 0, 3)
  skews = List.filled_by(6, _ => rng.between(-5_000_000, 5_000_000))
  expect analyze(spans.map(span => recorded_with(skews, span))).clips.is_empty()
}

test "calls in a row to one named host keep their whole shares, however far out it is" (seed: u64) {
  var rng = random.new(seed), calls = List<Span>(), now = 0
  skew = rng.between(-5_000_000, 5_000_000)
  for at in 0..rng.between(2, 8) {
    end = now + rng.between(10_000, 40_000)
    calls.push(Span { id: "{at}", parent: "root", start: now + skew, end: end + skew, clock: "db" })
    now = end + rng.between(0, max_pause)
  }

  shares = analyze(calls + [Span { id: "root", start: 0, end: now }]).shares
  expect shares[..calls.size] == calls.map(call => call.end - call.start)
}

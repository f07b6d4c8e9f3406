// Simulates requests whose true story is known, and records them on clocks that are out. Times are
// in microseconds.
import critpath { Span, analyze }
import random

const max_skew = 1000
const max_pause = 200

// Returns calls that are made one after another from time 0, each recorded on a clock that's
// slightly out, and the time when their parent really ended.
fn make_calls(edit rng: random.Rng, parent: Str) -> (List<Span>, Int) {
  var calls = List<Span>(), now = 0
  for at in 0..rng.between(2, 8) {
    length = rng.between(10_000, 40_000)
    start = now + rng.between(-max_skew, max_skew)
    calls.push(Span { id: "{at}", parent, start, end: start + length })
    now += length + rng.between(0, max_pause)
  }

  (calls, now)
}

fn expect_shares_kept(calls: [Span], ancestors: [Span]) {
  shares = analyze(calls + ancestors).shares
  for at, call in calls {
    expect call.end - call.start - 2 * max_skew <= shares[at] <= call.end - call.start
  }
}

test "calls made one after another keep their shares, to within the clocks' error" (seed: u64) {
  var rng = random.new(seed)
  (calls, end) = make_calls(edit rng, "root")
  expect_shares_kept(calls, [Span { id: "root", start: 0, end }])
}

test "calls keep their shares when the host that makes them is seconds out" (seed: u64) {
  var rng = random.new(seed)
  (calls, end) = make_calls(edit rng, "host")
  skew = each(-1, 1) * rng.between(1_000_000, 10_000_000)
  expect_shares_kept(calls, [
    Span { id: "root", start: -rng.between(0, max_pause), end: end + rng.between(0, max_pause) },
    Span { id: "host", parent: "root", start: skew, end: end + skew },
  ])
}

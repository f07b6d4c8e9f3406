// Simulates requests whose true story is known, and records them on clocks that are slightly out.
// Times are in microseconds.
import critpath { Span, analyze }
import random

const max_skew = 1000

test "calls made one after another keep their shares, to within the clocks' error" (seed: u64) {
  var rng = random.new(seed), spans = List<Span>(), now = 0
  for at in 0..rng.between(2, 8) {
    length = rng.between(10_000, 40_000)
    start = now + rng.between(-max_skew, max_skew)
    spans.push(Span { id: "{at}", parent: "root", start, end: start + length })
    now += length + rng.between(0, 200)
  }

  shares = analyze(spans + [Span { id: "root", start: 0, end: now }]).shares
  for at, call in spans {
    expect call.end - call.start - 2 * max_skew <= shares[at] <= call.end - call.start
  }
}

// Checks that work which nobody waited for has no say in who gets the blame.
import critpath { Span, analyze }
import random
import ./clock_model { is_background }
import ./generators { crowded_trace, on_clocks, random_trace }

// Gives some of the background spans other times, from a tick out to far outside the trace.
fn retimed(edit rng: random.Rng, spans: [Span]) -> List<Span> {
  spans.map(span => {
    if not is_background(spans, span) or rng.chance(0.3) { return span }
    reach = [1, 20, 5000][rng.below(3)]
    start = span.start + rng.between(-reach, reach)
    Span { ..span, start, end: start + rng.between(0, span.end - span.start + reach) }
  })
}

test "the times of background work never change the timeline or the shares" (seed: u64) {
  var rng = random.new(seed)
  for unnamed in [random_trace(edit rng), crowded_trace(edit rng)] {
    for spans in [copy unnamed, on_clocks(edit rng, unnamed)] {
      before = analyze(spans)
      after = analyze(retimed(edit rng, spans))
      expect after.timeline == before.timeline and after.shares == before.shares
    }
  }
}

// Draws small traces at random, for the tests that check a rule on many of them.
import critpath { Span }
import random

// Most children are about inside their parents and on their clocks, so that paths are long.
pub fn random_trace(edit rng: random.Rng) -> List<Span> {
  var spans: List<Span> = [Span { id: "0", start: -10, end: rng.between(-10, 30) }]
  var skews: List<Int> = [0]
  for at in 1..rng.between(1, 16) {
    above = rng.below(at)
    parent = spans[above]
    skew = match rng.below(8) {
      0 => rng.between(-60, 60)
      1 => 0
      else => skews[above]
    }

    length = parent.end - parent.start
    start = parent.start - skews[above] + skew + rng.between(-1, length)
    end = start + rng.between(0, if rng.chance(0.1) { length + 5 } else { length / 2 + 1 })
    spans.push(Span { id: "{at}", parent: parent.id, start, end, is_awaited: rng.chance(0.85) })
    skews.push(skew)
  }

  rng.shuffle(edit spans)
  spans
}

// Each parent has several children in a few ticks, so that they overlap and tie at every level.
pub fn crowded_trace(edit rng: random.Rng) -> List<Span> {
  var spans: List<Span> = [Span { id: "0", start: 0, end: rng.between(8, 40) }]
  for at in 1..30 {
    parent = spans[rng.below(1 + at / 5)]
    start = rng.between(parent.start, parent.end)
    end = rng.between(start, parent.end)
    spans.push(Span { id: "{at}", parent: parent.id, start, end, is_awaited: rng.chance(0.9) })
  }

  rng.shuffle(edit spans)
  spans
}

// Records a trace on a few clocks, some of which are out. Not every span says which it's on.
pub fn on_clocks(edit rng: random.Rng, spans: [Span]) -> List<Span> {
  max_skew = [0, 2, 60][rng.below(3)]
  skews = List.filled_by(rng.between(1, 6), _ => rng.between(-max_skew, max_skew))
  spans.map(span => {
    host = rng.below(skews.size)
    Span {
      ..span,
      start: span.start + skews[host],
      end: span.end + skews[host],
      clock: if rng.chance(0.8) { "host {host}" } else { none },
    }
  })
}

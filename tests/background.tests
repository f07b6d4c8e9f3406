// Tries work that nobody waited for, which has no say in who gets the blame.
import critpath { Interval, Span, analyze }
import random
import ./clock_model { is_background }
import ./generators { crowded_trace, on_clocks, random_trace }
import ./helpers { background, child, clips, clocks, corrections, path, root }

test "work that wasn't awaited isn't blamed, and nor is what it awaited" {
  spans = [
    root(0, 100),
    child("query", "root", 10, 40),
    background("mail", "root", 20, 100),
    child("smtp", "mail", 50, 100),
  ]

  expect path(spans) == "root 0..10, query 10..40, root 40..100"
}

test "a child that wasn't awaited isn't followed, however small its overlap" {
  spans = [root(0, 100), background("a", "root", 0, 61), child("b", "root", 60, 100)]
  expect path(spans) == "root 0..60, b 60..100"
}

test "unawaited work that begins a tick before its skewed parent stays with it, and isn't clipped" {
  skew = each(-5000, 5000)
  analysis = analyze([
    root(0, 100),
    child("api", "root", skew, skew + 100),
    background("mail", "api", skew - 1, skew + 30),
  ])

  expect analysis.placements[2].corrected == Interval { start: 0, end: 31 }
  expect analysis.clips.is_empty()
}

test "unawaited work asks nothing of its end, and an unnamed span is clipped and not corrected" {
  spans = [
    root(0, 100),
    child("api", "root", -500, -420, "api"),
    background("mail", "api", 50, 90, "m"),
    background("log", "api", -501, -490),
  ]

  expect clocks(spans) == "api 500, m 0"
  expect corrections(spans) == "api 500, mail 0"
  expect clips(spans) == "mail 10, log 1"
  expect path(spans) == "api 0..80, root 80..100"
}

test "an early span that wasn't awaited doesn't move the rest of its clock" {
  spans: List<Span> = [
    root(0, 1000, "web"),
    child("a", "root", 0, 400, "db"),
    child("b", "root", 400, 1000, "db"),
  ]
  pooled = spans + [background("connection", "root", -5000, -4990, "db")]
  expect clocks(pooled) == "web 0, db 0" and corrections(pooled) == ""
  expect path(pooled) == "a 0..400, b 400..1000"
  expect clips(pooled) == "connection 10"

  // One that was awaited still does, as README.md warns.
  expect clocks(spans + [child("connection", "root", -5000, -4990, "db")]) == "web 0, db 5000"
}

test "an awaited call is background too, if it's inside work that wasn't awaited" {
  spans = [
    root(0, 1000, "web"),
    child("a", "root", 0, 400),
    child("q", "root", 400, 1000, "db"),
    background("job", "root", 1000, 2000),
    child("call", "job", 1500, 2400, "db"),
  ]

  expect clocks(spans) == "web 0, db 0"
  expect path(spans) == "a 0..400, q 400..1000"
  expect clips(spans) == "job 1000, call 900"
}

test "implausible background work doesn't make a timeout pull its clock early" {
  spans = [
    root(0, 1000, "web"),
    child("a", "root", 0, 700),
    child("slow", "root", 700, 2000, "db"),
    background("log", "root", -1, 10, "logs"),
  ]

  expect clocks(spans) == "web 0, db 0, logs 1" and corrections(spans) == "log 1"
  expect path(spans) == "a 0..700, slow 700..1000"
  expect clips(spans) == "slow 1000"
}

test "a clock that only has background work moves, so that its parent's needn't" {
  spans = [
    root(0, 1000, "web"),
    child("api", "root", 5000, 5900, "app"),
    background("mail", "api", 20, 60, "smtp"),
  ]

  expect clocks(spans) == "web 0, app -4900, smtp 80"
  expect path(spans) == "root 0..100, api 100..1000"
  expect clips(spans) == ""
}

test "the second step judges what's plausible by the recorded times" {
  spans: List<Span> = [
    root(0, 1000, "web"),
    background("job", "root", 200, 400),
    child("call", "job", 300, 900, "smtp"),
  ]

  expect clocks(spans) == "web 0, smtp 0" and clips(spans) == "call 500"

  // The first step puts api inside the root, but as recorded it's still implausible.
  skewed = spans + [child("api", "root", 5000, 5900, "app")]
  expect clocks(skewed) == "web 0, smtp -100, app -4900" and clips(skewed) == "call 400"
  expect path(skewed) == "root 0..100, api 100..1000"
}

test "a background call back to the root's clock stays put, and its parent moves" {
  spans = [
    root(0, 1000, "web"),
    background("job", "root", 9000, 9100, "queue"),
    child("back", "job", 300, 350, "web"),
  ]

  expect clocks(spans) == "web 0, queue -8700" and corrections(spans) == "job -8700, back 0"
  expect clips(spans) == ""
  expect path(spans) == "root 0..1000"
}

test "the root isn't background, even if it's marked as not awaited" {
  spans = [
    Span { ..root(0, 1000, "web"), is_awaited: false },
    child("a", "root", 5000, 5400, "db"),
    background("pool", "root", -50, -40, "db"),
  ]

  expect clocks(spans) == "web 0, db -4400" and corrections(spans) == "a -4400, pool -4400"
  expect clips(spans) == "pool 10"
  expect path(spans) == "root 0..600, a 600..1000"
}

// Gives some of the background spans other times, from a tick out to far outside the trace.
fn retimed(edit rng: random.Rng, spans: [Span]) -> List<Span> {
  spans.map(span => {
    if not is_background(spans, span) or rng.chance(0.3) { return span }
    reach = [1, 20, 5000][rng.below(3)]
    start = span.start + rng.between(-reach, reach)
    Span { ..span, start, end: start + rng.between(0, span.end - span.start + reach) }
  })
}

test "the times of background work never change the timeline or the shares" (seed: u64) {
  var rng = random.new(seed)
  for unnamed in [random_trace(edit rng), crowded_trace(edit rng)] {
    for spans in [copy unnamed, on_clocks(edit rng, unnamed)] {
      before = analyze(spans)
      after = analyze(retimed(edit rng, spans))
      expect after.timeline == before.timeline and after.shares == before.shares
    }
  }
}

// Tries folding the slivers out of a timeline.
import critpath { Analysis, Interval, Span, analyze }
import random
import sim
import tasks
import ./generators { crowded_trace, random_trace }
import ./helpers { background, child, path, path_in, root }
import ./model { lineage }

fn simple_path(spans: [Span], minimum: Int = 5) -> Text {
  path_in(spans, analyze(spans).simplified(minimum))
}

test "a short segment goes to the span before it, and the shares and the ranking follow" {
  spans = [root(0, 100), child("a", "root", 10, 12), child("b", "root", 40, 90)]
  original = analyze(spans)
  simple = original.simplified(5)
  expect path_in(spans, simple) == "root 0..40, b 40..90, root 90..100"
  expect simple.shares == [50, 0, 50]
  expect simple.ranking().map(share => (share.span, share.fraction)) == [(0, 0.5), (2, 0.5)]
  expect original == analyze(spans)
}

test "nothing changes if no segment is under the minimum" {
  spans = [root(0, 100), child("a", "root", 10, 12), child("b", "root", 40, 90)]
  original = analyze(spans)
  expect path_in(spans, original) == "root 0..10, a 10..12, root 12..40, b 40..90, root 90..100"
  expect original.simplified(each(2, 1, 0, -3, Int.min_value())) == original
}

test "a run of short segments all goes to one span" {
  spans = [
    root(0, 100),
    child("a", "root", 10, 12),
    child("b", "root", 13, 15),
    child("c", "root", 16, 19),
  ]
  expect simple_path(spans) == "root 0..100"
  expect analyze(spans).simplified(5).ranking().map(share => share.span) == [0]
}

test "a sliver goes to whoever is before it, which can leave a parent with no share" {
  outer: List<Span> = [root(0, 100), child("api", "root", 20, 80)]
  expect simple_path(outer + [child("q", "api", 30, 33)]) == "root 0..20, api 20..80, root 80..100"

  spans = outer + [child("q", "api", 23, 80)]
  expect simple_path(spans) == "root 0..23, q 23..80, root 80..100"
  expect analyze(spans).simplified(5).shares == [43, 0, 57]
}

test "a segment is judged by its own length, and not by its span's share" {
  spans = [root(0, 100), child("p", "root", 10, 18), child("q", "p", 13, 15)]
  expect analyze(spans).shares[1] == 6
  expect simple_path(spans) == "root 0..100"
}

test "a sliver can go to a sibling that was still running" {
  spans = [
    root(0, 100),
    child("a", "root", 0, 54),
    child("b", "root", 50, 53),
    child("c", "root", 53, 100),
  ]
  expect path(spans) == "a 0..50, b 50..53, c 53..100"
  expect simple_path(spans) == "a 0..53, c 53..100"
}

test "the first segment keeps its span, however short it is" {
  expect simple_path([root(0, 100), child("a", "root", 2, 100)]) == "root 0..2, a 2..100"
  expect simple_path([root(0, 3)], Int.max_value()) == "root 0..3"
  expect simple_path([root(7, 7)]) == ""
}

test "corrections, clips, placements and clocks stay as they were" {
  spans = [
    root(0, 100, "web"),
    child("q", "root", 5000, 5003, "db"),
    child("r", "root", 5020, 5060, "db"),
    background("mail", "root", 90, 400),
  ]

  original = analyze(spans)
  simple = original.simplified(5)
  expect path_in(spans, simple) == "root 0..60, r 60..100"
  expect simple.clocks.map(clock => (clock.name, clock.shift)) == [("web", 0), ("db", -4960)]
  expect simple.corrections.map(moved => (moved.span, moved.shift)) == [(1, -4960), (2, -4960)]
  expect simple.placements[1].clipped == Interval { start: 40, end: 43 }
  expect simple.clips.map(clip => (clip.span, clip.lost)) == [(3, 300)]
  expect simple.placements == original.placements
}

test "a sliver goes to the parent if the span before it had ended, or ended partway through" {
  spans = [
    root(0, 100),
    child("a", "root", 0, each(50, 52)),
    child("b", "root", 50, 53),
    child("c", "root", 53, 100),
  ]
  expect simple_path(spans) == "a 0..50, root 50..53, c 53..100"
  expect simple_path([root(0, 100), child("a", "root", 0, 98)]) == "a 0..98, root 98..100"
}

test "a span that was clipped gets no sliver from after that" {
  spans = [root(0, 100), child("api", "root", 10, 98), child("slow", "api", 20, 300)]
  expect simple_path(spans) == "root 0..10, api 10..20, slow 20..98, root 98..100"
}

test "a sliver that stays with the parent can take the ones after it" {
  spans = [
    root(0, 100),
    child("query", "root", 0, 90),
    child("a", "root", 91, 93),
    child("b", "root", 93, 96),
  ]
  expect simple_path(spans) == "query 0..90, root 90..100"
}

test "short siblings with no gaps are folded whether or not the span before them has ended" {
  lookups = [child("a", "root", 50, 52), child("b", "root", 52, 54)]
  expect simple_path([root(0, 100)] + lookups) == "root 0..100"
  expect simple_path([root(0, 100), child("query", "root", 0, 50)] + lookups)
    == "query 0..50, root 50..100"
}

test "slivers can add up to the longest duration that there is" {
  analysis = analyze([root(Int.min_value(), -1), child("a", "root", -9, -5)])
  expect analysis.simplified(Int.max_value()).shares == [Int.max_value(), 0]
}

// Returns 200 lookups of 2 each, with no gaps between them.
fn lookups_from(start: Int) -> List<Span> {
  List.filled_by(200, n => child("lookup {n}", "root", start + 2 * n, start + 2 * n + 2))
}

test "a row of quick calls with no gaps goes to their parent" {
  spans = [root(0, 1000), child("query", "root", 10, 590)] + lookups_from(590)
  expect analyze(spans).timeline.size == 203
  expect simple_path(spans) == "root 0..10, query 10..590, root 590..1000"
  expect analyze(spans).simplified(5).ranking().map(share => (spans[share.span].id, share.time))
    == [("query", 580), ("root", 420)]

  expect simple_path([root(0, 1000), child("query", "root", 400, 990)] + lookups_from(0))
    == "lookup 0 0..2, root 2..400, query 400..990, root 990..1000"
}

test "a sliver goes to the nearest ancestor that was running, even one that had no blame" {
  spans = [
    root(0, 100),
    child("api", "root", 0, 80),
    child("w", "root", 80, 83),
    child("v", "root", 83, 100),
    child("p", "api", 0, 50),
    child("x", "api", 50, 52),
    child("y", "api", 52, 54),
    child("z", "api", 54, 80),
    child("q", "p", 0, 50),
  ]

  expect analyze(spans).shares[..2] == [0, 0]
  expect simple_path(spans) == "q 0..50, api 50..54, z 54..80, root 80..83, v 83..100"
}

test "a short gap between two long calls stays with their parent" {
  spans = [root(0, 2200)] + List.filled_by(200, n => child("{n}", "root", 11 * n, 11 * n + 10))
  analysis = analyze(spans)
  expect analysis.timeline.size == 400 and analysis.simplified(5) == analysis
}

test "a large minimum can change who ranks first, as README.md warns" {
  analysis = analyze([root(0, 500), child("query", "root", 0, 100)] + lookups_from(100))
  expect analysis.ranking()[0].span == 1 and analysis.shares[0] == 0
  expect analysis.simplified(5).ranking()[0].span == 0
}

test "if parents that were written by hand lead to nobody who was running, a sliver keeps its span" {
  spans = [
    root(0, 100),
    child("a", "root", 0, 50),
    child("b", "root", 50, 53),
    child("c", "root", 53, 100),
  ]
  missing: List<Size?> = []
  unknown: List<Size?> = [none, 9, 0, 0]
  cycle: List<Size?> = [none, 3, 0, 1]
  for parents in [missing, unknown, cycle] {
    edited = Analysis { ..analyze(spans), parents }
    expect edited.simplified(5) == edited
  }
}

test "a timeline that was broken by hand can't be simplified" {
  analysis = analyze([root(0, 100), child("a", "root", 10, 20)])
  expect analysis.can_be_simplified() and analysis.simplified(5).can_be_simplified()

  var broken = analysis
  _ = broken.timeline.remove(1)
  expect not broken.can_be_simplified()
  sim.allow_panics(1)
  expect tasks.isolated(() => broken.simplified(5)) fails tasks.StopReport { .. }
}

test "a row of slivers leaves no more segments than the tree is deep" (seed: u64) {
  var rng = random.new(seed)
  for spans in [random_trace(edit rng), crowded_trace(edit rng)] {
    original = analyze(spans)
    minimum = rng.between(2, 10)
    long = original.timeline.filter(segment => segment.during.duration() >= minimum)
    simple = original.simplified(minimum).timeline

    // Until the next long segment begins, the blame can only pass up the tree.
    for at in 1..simple.size {
      if not long.any(segment => segment.during.start == simple[at].during.start) {
        expect lineage(spans, simple[at - 1].span)[1..].has(simple[at].span)
      }
    }
  }
}

test "simplifying twice isn't the same as simplifying once, and neither changes the parents" {
  spans = [child("q", "a", 130, 133), root(0, 200), child("a", "root", 100, 160)]
  original = analyze(spans)
  twice = original.simplified(5).simplified(50)
  once = original.simplified(50)
  expect path_in(spans, twice) == "root 0..100, a 100..160, root 160..200"
  expect path_in(spans, once) == "root 0..200"

  expect original.parents == [some(2), none, some(1)]
  expect original.simplified(5).parents == original.parents
  expect twice.parents == original.parents and once.parents == original.parents
}

import ./tests/helpers { background, child, path, root }

test "a root with no children is to blame for all of its time" {
  expect path([root(-5, 5)]) == "root -5..5"
  expect path([Span { ..root(0, 5), is_awaited: false }]) == "root 0..5"
}

test "a root that takes no time has an empty timeline" {
  expect path([root(5, 5), child("a", "root", 5, 9)]) == ""
}

test "children in sequence are all followed, and the gaps go to the parent" {
  spans = [
    root(0, 100),
    child("a", "root", 10, 30),
    child("b", "root", 30, 50),
    child("c", "root", 60, 90),
  ]
  expect path(spans) == "root 0..10, a 10..30, b 30..50, root 50..60, c 60..90, root 90..100"
}

test "of children that mostly overlap, only the last to finish is followed" {
  spans = [root(0, 100), child("a", "root", 0, 60), child("b", "root", 10, 100)]
  expect path(spans) == "root 0..10, b 10..100"
}

test "a child keeps its blame when a correction makes the next one overlap it" {
  spans = [root(0, 1000), child("a", "root", 0, 900), child("b", "root", 900, 1002)]
  expect path(spans) == "a 0..898, b 898..1000"

  analysis = analyze(spans)
  expect analysis.corrections == [Correction { span: 2, shift: -2 }] and analysis.clips.is_empty()
}

test "a child that runs into the next loses just the overlap, which isn't a clip" {
  spans = [root(0, 1000), child("a", "root", 0, 901), child("b", "root", 900, 1000)]
  expect path(spans) == "a 0..900, b 900..1000"

  analysis = analyze(spans)
  expect analysis.shares == [0, 900, 100]
  expect analysis.corrections.is_empty() and analysis.clips.is_empty()
}

test "a child that's still running counts only if it's over half done" {
  b = child("b", "root", 30, 100)
  expect path([root(0, 100), child("a", "root", 0, 60), b]) == "root 0..30, b 30..100"
  expect path([root(0, 100), child("a", "root", 0, 59), b]) == "a 0..30, b 30..100"
}

test "the child with the nearest end is followed, and at equal distance the finished one" {
  others = [root(0, 100), child("a", "root", 0, 57), child("c", "root", 60, 100)]
  expect path(others + [child("b", "root", 10, 62)]) == "root 0..10, b 10..60, c 60..100"
  expect path(others + [child("b", "root", 10, 63)]) == "a 0..57, root 57..60, c 60..100"
}

test "children that each run into the next are all followed" {
  spans = [
    root(0, 100),
    child("a", "root", 0, 31),
    child("b", "root", 30, 62),
    child("c", "root", 60, 100),
  ]

  expect path(spans) == "a 0..30, b 30..60, c 60..100"
}

test "a child that runs into the next is walked from its own end, and then cut short" {
  spans = [
    root(0, 100),
    child("a", "root", 0, 70),
    child("b", "root", 60, 100),
    child("x", "a", 5, 58),
    child("y", "a", 40, 65),
    child("z", "a", 66, 69),
  ]

  expect path(spans) == "a 0..5, x 5..40, y 40..60, b 60..100"

  analysis = analyze(spans)
  expect analysis.clips.is_empty() and analysis.shares[5] == 0
}

test "the walk goes down into a child, and comes back up through several levels at once" {
  spans = [
    root(0, 100),
    child("first", "root", 0, 20),
    child("api", "root", 20, 100),
    child("pool", "api", 20, 70),
    child("query", "pool", 20, 60),
  ]

  expect path(spans) == "first 0..20, query 20..60, pool 60..70, api 70..100"
}

test "a tie goes to the child that began first, and then to the one that's listed first" {
  spans = [root(0, 9), child("a", "root", 5, 9), child("b", "root", 2, 9), child("c", "root", 2, 9)]
  expect path(spans) == "root 0..2, b 2..9"
}

test "children that run into the next break their ties in the same way" {
  spans = [
    root(0, 100),
    child("a", "root", 20, 62),
    child("b", "root", 10, 62),
    child("c", "root", 10, 62),
    child("next", "root", 60, 100),
  ]

  expect path(spans) == "root 0..10, b 10..60, next 60..100"
}

test "an overlap is measured rightly at either limit of an Int" {
  base = each(Int.min_value(), 1)
  last = base + (Int.max_value() - 1)
  spans = [root(base, last), child("a", "root", base, last - 1), child("b", "root", last - 5, last)]
  expect analyze(spans).shares == [0, Int.max_value() - 6, 5]
}

test "a child that takes no time doesn't split its parent's segment" {
  expect path([root(0, 9), child("mark", "root", 4, 4)]) == "root 0..9"
}

test "the walk uses times that have been corrected and clipped" {
  skewed = [root(0, 100), child("api", "root", 1000, 1080), child("query", "api", 1010, 1070)]
  expect path(skewed) == "root 0..20, api 20..30, query 30..90, api 90..100"

  abandoned = [root(0, 100), child("slow", "root", 60, 300), child("late", "slow", 200, 250)]
  expect path(abandoned) == "root 0..60, slow 60..100"
}

test "a skewed host's call that's a tick out on the root's clock keeps its place and its blame" {
  fast = [root(0, 100), child("api", "root", 5000, 5080), child("read", "api", 25, 70)]
  expect path(fast + [child("write", "api", 70, 101)])
    == "root 0..20, api 20..25, read 25..69, write 69..100"

  slow = [root(0, 100), child("api", "root", -5000, -4920), child("write", "api", 30, 75)]
  expect path(slow + [child("read", "api", -1, 30)])
    == "read 0..30, write 30..75, api 75..80, root 80..100"
}

test "a timeout, or siblings from one skewed host, misplace the blame as README.md warns" {
  expect path([root(0, 100), child("timed_out", "root", 60, 130)])
    == "root 0..30, timed_out 30..100"
  expect path([root(0, 100), child("a", "root", 1010, 1040), child("b", "root", 1040, 1090)])
    == "root 0..50, b 50..100"
}

test "a skewed child can be hidden by a sibling whose clock is right, as README.md warns" {
  expect path([root(0, 100), child("a", "root", 0, 60), child("b", "root", -940, -900)])
    == "a 0..60, root 60..100"
}

test "where the times fit two stories, the one that README.md gives is chosen" {
  expect path([root(0, 100), child("a", "root", 90, 190)]) == "a 0..100"
  expect path([root(0, 100), child("a", "root", 90, 191)]) == "root 0..90, a 90..100"

  fast = [root(0, 1000), child("api", "root", 500, 1500), child("b", "api", 900, 1500)]
  expect path(fast + [child("a", "api", 500, 900)]) == "a 0..400, b 400..1000"
  expect path(fast + [child("a", "api", 499, 900)]) == "api 0..400, b 400..1000"

  slow = [root(0, 100), child("api", "root", -5000, -4920), background("mail", "api", 50, 70)]
  expect analyze(slow).clips == [Clip { span: 2, lost: 20 }]
}

test "a share adds up a span's segments, and the ranking leaves out those with none" {
  analysis = analyze([
    child("query", "api", 30, 80),
    child("cache", "root", 0, 60),
    child("api", "root", 10, 85),
    root(0, 100),
  ])

  expect analysis.shares == [50, 0, 25, 25]
  expect analysis.ranking().map(share => (share.span, share.time, share.fraction))
    == [(0, 50, 0.5), (2, 25, 0.25), (3, 25, 0.25)]
}

test "nobody has a share of no delay" {
  analysis = analyze([root(5, 5)])
  expect analysis.shares == [0] and analysis.ranking().is_empty()
}

test "one span can have the longest duration that there is" {
  analysis = analyze([root(Int.min_value(), -1), child("a", "root", -9, -5)])
  expect analysis.shares == [Int.max_value() - 4, 4]
}

test "a shifted branch is reported once, at its top" {
  analysis = analyze([
    root(0, 100),
    child("api", "root", 1000, 1080),
    child("query", "api", 1010, 1070),
    child("disk", "query", 40, 50),
  ])

  expect analysis.corrections
    == [Correction { span: 1, shift: -980 }, Correction { span: 3, shift: 0 }]
  expect analysis.clips.is_empty()
}

test "everything that's clipped is reported, even if it wasn't awaited or took no time" {
  analysis = analyze([
    root(0, 100),
    child("slow", "root", -10, 290),
    child("late", "slow", 200, 250),
    background("mail", "root", 90, 130),
    background("mark", "root", 500, 500),
  ])

  expect analysis.corrections == [Correction { span: 1, shift: 10 }]
  expect analysis.clips.map(clip => (clip.span, clip.lost)) == [(1, 200), (2, 50), (3, 30), (4, 0)]
}

test "a tick of overlap can hand the blame to a sibling that ran alongside, as README.md warns" {
  others = [child("c", "root", 400, 900), child("b", "root", 900, 1000)]
  expect path([root(0, 1000), child("a", "root", 0, 901)] + others)
    == "root 0..400, c 400..900, b 900..1000"
  expect path([root(0, 1000), child("a", "root", 0, 900)] + others) == "a 0..900, b 900..1000"
}

test "a span that ends at the largest Int is refused once it has to move, as README.md warns" {
  above: List<Span> = [root(1000, 2000), child("api", "root", 999, 1900)]
  expect analyze(above + [background("job", "api", 1500, Int.max_value())]) fails :out_of_range(
    "job"
  )

  spans = above + [background("job", "api", 1500, 2500)]
  expect path(spans) == "api 1000..1901, root 1901..2000"

  analysis = analyze(spans)
  expect analysis.corrections == [Correction { span: 1, shift: 1 }]
  expect analysis.clips == [Clip { span: 2, lost: 600 }]
}

fn span(id: Str, parent: Text?, clock: Text?) -> Span {
  Span { id, parent, start: 0, end: 1, clock }
}

fn clocks_of(spans: [Span]) -> Clocks { Clocks(spans, Tree(spans)) }

test "clocks are numbered by first mention, and a span that names none is on its parent's" {
  clocks = clocks_of([
    span("disk", "query", none),
    span("query", "page", "db"),
    span("reply", "disk", "web"),
    span("page", none, "web"),
    span("render", "page", none),
  ])

  expect clocks.named == [Mention { name: "db", span: 1 }, Mention { name: "web", span: 2 }]
  expect clocks.numbers == [0, 0, 1, 1, 1]
}

test "a root that names no clock has one of its own, and names are compared exactly" {
  clocks = clocks_of([
    span("page", none, none),
    span("a", "page", ""),
    span("b", "page", "db"),
    span("c", "page", "DB"),
    span("d", "page", "db "),
    span("e", "page", none),
  ])

  expect clocks.named.map(first => first.name) == ["", "db", "DB", "db "]
  expect clocks.numbers == [4, 0, 1, 2, 3, 4]
}

test "only named clocks count toward the limit, and each counts once" {
  spans = [span("page", none, none)] + List.filled_by(2000, n => span("{n}", "page", "{n / 2}"))
  expect clocks_of(spans).named.size == 1000

  more = [span("a", "page", "new"), span("b", "page", "newer"), span("c", "page", "new")]
  expect clocks_of(spans + more) fails :too_many_clocks("a")
}

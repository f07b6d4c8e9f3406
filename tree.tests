fn span(id: Str, parent: Text? = none) -> Span { Span { id, parent, start: 0, end: 1 } }

test "a child can be listed before its parent" {
  tree = Tree([span("query", "api"), span("page"), span("api", "page"), span("ads", "page")])
  expect tree.root == 1
  expect tree.parents == [some(2), none, some(1), some(1)]
  expect tree.depths == [2, 0, 1, 1]
}

test "a list that isn't one tree is refused, and the span at fault is named" {
  expect Tree([]) fails :no_root
  expect Tree([span("a", "b"), span("b", "a")]) fails :no_root
  expect Tree([span("a"), span("b", "a"), span("c")]) fails :second_root("c")
  expect Tree([span("a"), span("b", "a"), span("b", "a")]) fails :duplicate_id("b")
  expect Tree([span("a"), span("b", "lost")]) fails :unknown_parent("b")
  expect Tree([span("a"), span("b", "b")]) fails :own_ancestor("b")
}

test "a cycle is blamed on one of its members, and not on a span that hangs from it" {
  spans = [span("leaf", "twig"), span("twig", "x"), span("x", "y"), span("y", "x"), span("root")]
  expect Tree(spans) fails :own_ancestor("x" | "y")
}

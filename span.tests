test "each problem's message says what's wrong, and names the span" {
  expect Problem.no_root.text() == "the trace has no root, which is a span without a parent"
  expect Problem.second_root("a").text() == "span a has no parent, but the trace already has a root"
  expect Problem.duplicate_id("a").text() == "more than one span has the id a"
  expect Problem.unknown_parent("a").text() == "the parent of span a isn't in the trace"
  expect Problem.own_ancestor("a").text() == "span a is its own ancestor"
  expect Problem.ends_before_start("a").text() == "span a ends before it starts"
  expect Problem.out_of_range("a").text()
    == "span a has a duration, shift or corrected time that exceeds 64 bits"
  expect Problem.too_many_clocks("a").text()
    == "span a names a new clock, but the trace already has 1000"
}

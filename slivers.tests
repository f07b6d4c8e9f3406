fn segment(span: Size, start: Int, end: Int) -> Segment {
  Segment { span, during: Interval { start, end } }
}

test "segments that were put together by hand have to make a timeline" {
  expect is_timeline([], 0)
  expect is_timeline([segment(0, 0, 5), segment(1, 5, 9)], 2)

  expect not is_timeline([segment(0, 0, 5), segment(2, 5, 9)], 2)
  expect not is_timeline([segment(0, 0, 5), segment(1, each(4, 6), 9)], 2)
  expect not is_timeline([segment(0, 0, 5), segment(1, 5, 5)], 2)
  expect not is_timeline([segment(0, Int.min_value(), -1), segment(1, -1, 0)], 2)
}

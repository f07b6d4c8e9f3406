// The claims on clips and segments are worded with `has` and `contains`, so they can't check them.
test "an interval has its start but not its end" {
  during = Interval { start: 3, end: 5 }
  expect [2, 3, 4, 5].map(time => during.has(time)) == [false, true, true, false]
}

test "an interval contains another only if neither end sticks out" {
  during = Interval { start: 3, end: 5 }
  expect during.contains(during) and during.contains(Interval { start: 5, end: 5 })
  expect not during.contains(Interval { start: 2, end: 5 })
  expect not during.contains(Interval { start: 3, end: 6 })
}

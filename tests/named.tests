// Tries traces that name their clocks.
import critpath { Span, analyze }
import ./helpers { child, clips, clocks, corrections, path, root }

test "calls in a row to one fast host move together, and each keeps its blame" {
  spans = [
    root(0, 1000, "web"),
    child("a", "root", 5000, 5290, "db"),
    child("b", "root", 5300, 5590, "db"),
    child("c", "root", 5600, 5890, "db"),
  ]

  expect clocks(spans) == "web 0, db -4890"
  expect path(spans)
    == "root 0..110, a 110..400, root 400..410, b 410..700, root 700..710, c 710..1000"
  expect corrections(spans) == "a -4890, b -4890, c -4890"
  expect clips(spans) == ""
}

test "a timeout moves nothing, if it's on its parent's clock or every crossing is plausible" {
  before: List<Span> = [root(0, 1000, "web"), child("a", "root", 0, 700)]
  unnamed = before + [child("slow", "root", 700, 1600)]
  expect clocks(unnamed) == "web 0" and corrections(unnamed) == ""
  expect path(unnamed) == "a 0..700, slow 700..1000"
  expect clips(unnamed) == "slow 600"

  named = before + [child("slow", "root", 700, 2000, "db")]
  expect clocks(named) == "web 0, db 0" and corrections(named) == ""
  expect path(named) == "a 0..700, slow 700..1000"
  expect clips(named) == "slow 1000"
}

test "all the clocks are considered together" {
  spans = [
    root(0, 1000, "web"),
    child("q", "root", 5000, 5100, "db"),
    child("call", "root", 200, 900),
    child("api", "call", -2790, -2110, "api"),
    child("r", "api", 5210, 5880, "db"),
  ]

  expect clocks(spans) == "web 0, db -5000, api 2990"
  expect path(spans)
    == "q 0..100, root 100..200, api 200..210, r 210..880, call 880..900, root 900..1000"
  expect clips(spans) == ""
}

test "if calls can't all fit, their starts do, and an end sticks out by the least that it can" {
  spans = [
    root(0, 1000, "web"),
    child("a", "root", 5010, 5690, "db"),
    child("slow", "root", 5700, 6600, "db"),
  ]

  expect clocks(spans) == "web 0, db -5010"
  expect path(spans) == "a 0..680, root 680..690, slow 690..1000"
  expect clips(spans) == "slow 590"
}

test "a parent's clock moves earlier, so that its child's needn't move later" {
  spans = [root(0, 100, "web"), child("api", "root", 10, 60, "api"), child("q", "api", 5, 30, "db")]
  expect clocks(spans) == "web 0, api -5, db 0"
  expect path(spans) == "root 0..5, q 5..30, api 30..55, root 55..100"
}

test "a call back to the root's clock stays put, and its parent moves" {
  spans = [
    root(0, 100, "web"),
    child("api", "root", 10, 60, "api"),
    child("back", "api", 40, 70, "web"),
  ]

  expect clocks(spans) == "web 0, api 10"
  expect path(spans) == "root 0..20, api 20..40, back 40..70, root 70..100"
}

test "a trace may name 1,000 clocks, and the span that names one more is refused" {
  spans = [root(0, 100, "web")] + List.filled_by(999, n => child("{n}", "root", 10, 20, "host {n}"))
  listed = analyze(spans).clocks
  expect listed.size == 1000 and listed.all(clock => clock.shift == 0)

  too_many = spans + [child("last", "root", 10, 20, "one more")]
  expect analyze(too_many) fails :too_many_clocks("last")
  expect analyze(too_many + [child("orphan", "lost", 10, 20)]) fails :unknown_parent("orphan")
  expect analyze([child("bad", "root", 20, 10)] + too_many) fails :too_many_clocks("last")
}

test "a trace that names no clock lists none" {
  expect clocks([root(0, 100), child("a", "root", 500, 510)]) == ""
}

test "list order settles a conflict, and a start that sticks out is clipped" {
  top: List<Span> = [root(0, 100, "web"), child("call", "root", 20, 90)]
  api = child("api", "call", 1000, 1050, "api")
  back = child("back", "api", 15, 30, "web")
  expect clocks(top + [api, back]) == "web 0, api -980" and clips(top + [api, back]) == "back 5"
  expect clocks(top + [back, api]) == "web 0, api -985"
  expect clips(top + [back, api]) == "back 5, api 5"
}

test "a timeout pulls its clock early once any crossing is implausible, as README.md warns" {
  spans: List<Span> = [root(0, 1000, "web"), child("slow", "root", 700, 2000, "db")]
  expect clocks(spans + [child("a", "root", 0, 700, "api")]) == "web 0, db 0, api 0"
  expect clocks(spans + [child("a", "root", -1, 700, "api")]) == "web 0, db -700, api 1"
}

test "a span's bad times are refused, and not blamed on another span that they would move" {
  high = Int.max_value()
  spans: List<Span> = [root(0, 100, "web"), child("a", "root", 10, 20, "db")]
  expect analyze(spans + [child("b", "a", 50 - high, -high, "web")]) fails :ends_before_start("b")
  expect analyze(spans + [child("b", "a", -high, high, "x")]) fails :out_of_range("b")
}

test "the empty text names a clock, which isn't that of a root that names none" {
  spans = [root(0, 100), child("a", "root", 500, 520, "")]
  expect analyze(spans).clocks.map(clock => (clock.name, clock.shift)) == [("", -420)]
  expect path(spans) == "root 0..80, a 80..100"
}

import ./tests/helpers { child, root }

fn place(spans: [Span]) -> List<Placement> {
  tree = Tree(spans)
  place_all(spans, tree, Clocks(spans, tree), none)
}

// Returns the shift of a child whose parent ran from 100 to 200.
fn child_shift(start: Int, end: Int, is_awaited: Bool = true) -> Int {
  place([root(100, 200), Span { id: "child", parent: "root", start, end, is_awaited }])[1].shift
}

test "a child that's inside its parent stays where it is" {
  expect child_shift(120, 180) == 0
  expect child_shift(100, 200) == 0
  expect child_shift(200, 200) == 0
}

test "a child that could fit is moved just far enough" {
  expect child_shift(99, 130) == 1
  expect child_shift(-900, -870) == 1000
  expect child_shift(170, 201) == -1
  expect child_shift(5000, 5030) == -4830
  expect child_shift(150, 250) == -50
}

test "a child that's too long to fit is only moved if it didn't begin during its parent" {
  expect child_shift(100, 201) == 0
  expect child_shift(199, 400) == 0
  expect child_shift(90, 300) == 10
  expect child_shift(200, 400) == -100
}

test "work that wasn't awaited may run late, but can't begin before its parent" {
  expect child_shift(190, 220, is_awaited: false) == 0
  expect child_shift(900, 950, is_awaited: false) == 0
  expect child_shift(60, 90, is_awaited: false) == 40
}

test "a branch moves as one, and a second skewed clock inside it is corrected too" {
  placements = place([
    child("disk", "query", 7000, 7005),
    child("query", "api", 1030, 1050),
    child("api", "root", 1000, 1080),
    root(0, 100),
  ])

  expect placements.map(placed => placed.shift) == [-6935, -980, -980, 0]
  expect placements[0].corrected == Interval { start: 65, end: 70 }
}

// Returns where a child begins, if its parent is moved from 1000..1080 to 20..100.
fn start_in_skewed_parent(start: Int, end: Int, is_awaited: Bool = true) -> Int {
  call = Span { id: "call", parent: "api", start, end, is_awaited }
  place([root(0, 100), child("api", "root", 1000, 1080), call])[2].corrected.start
}

test "a child goes by the clock that puts it nearer to its parent, and by its parent's in a tie" {
  // As it was recorded, each call is after where the api ends up. On the api's clock, it's before.
  expect start_in_skewed_parent(990, 995) == 20
  expect start_in_skewed_parent(550, 550) == 20
  expect start_in_skewed_parent(549, 550) == 99
  expect start_in_skewed_parent(96, 101) == 95
}

test "work that wasn't awaited keeps its recorded times only if they put its start nearer" {
  expect start_in_skewed_parent(50, 600, is_awaited: false) == 50
  expect start_in_skewed_parent(549, 600, is_awaited: false) == 549
  expect start_in_skewed_parent(550, 600, is_awaited: false) == 20
}

test "calls from a skewed host to one on the root's clock keep their times, and so their order" {
  placements = place([
    root(0, 100),
    child("api", "root", 1005, 1095),
    child("read", "api", 20, 50),
    child("write", "api", 55, 90),
  ])

  expect placements.map(placed => placed.shift) == [0, -995, 0, 0]
}

test "what still sticks out is clipped, along with the work inside that part" {
  placements = place([
    root(0, 100),
    child("slow", "root", 60, 300),
    child("early", "slow", 70, 80),
    child("across", "slow", 90, 120),
    child("late", "slow", 200, 250),
  ])

  expect placements.all(placed => placed.shift == 0)
  expect placements.map(placed => (placed.clipped.start, placed.clipped.end))
    == [(0, 100), (60, 100), (70, 80), (90, 100), (100, 100)]
}

test "a span that ends before it starts is refused" {
  expect place([root(5, 4)]) fails :ends_before_start("root")
  expect place([root(0, 9), child("a", "root", 5, 4)]) fails :ends_before_start("a")
}

test "times can use all 64 bits, and are refused only if an answer wouldn't fit" {
  low = Int.min_value()
  high = Int.max_value()
  expect place([root(low, -1), child("a", "root", low, low + 1)])[1].shift == 0
  expect place([root(0, 9), child("a", "root", high - 1, high)])[1].shift == 9 - high
  expect place([root(low, 0)]) fails :out_of_range("root")
  expect place([root(0, 9), child("a", "root", low, low + 1)]) fails :out_of_range("a")
  expect place([root(high - 1, high), child("a", "root", 0, 2)]) fails :out_of_range("a")
}

// Chooses a shift for each clock, given requests about the differences between those shifts.

// Asks that the shift of clock `to`, less that of clock `from`, be at least `gap`.
pub data Request { from: Size, to: Size, gap: i128 }

// What has been granted so far, and some shifts that respect it all. A request that those already
// meet needs no search.
type Solver {
  // `gaps[from][to]` is the least that `to`'s shift may exceed `from`'s by.
  gaps: List<Map<Size, i128>>,
  // These only ever rise, and only their differences matter.
  shifts: List<i128>,
}

// How much later a clock has to move.
data Push { clock: Size, amount: i128 }

// This only affects the speed. A larger batch saves more searches, unless it has a conflict.
const batch_size = 1000

// Meets each request as far as those before it allow. Of the shifts that are left, returns those
// that move no clock later than it must go, and then no clock earlier. The root's is 0.
pub fn choose_shifts(take requests: List<Request>, clock_count: Size, root: Size) -> List<i128> {
  for clock in 0..clock_count { requests.push(Request { from: clock, to: root, gap: 0 }) }
  for clock in 0..clock_count { requests.push(Request { from: root, to: clock, gap: 0 }) }

  var solver = Solver { gaps: List.filled(clock_count, Map()), shifts: List.filled(clock_count, 0) }
  for at, request in requests {
    if at % batch_size == 0 { solver.look_ahead(requests[at..].first_items(batch_size)) }
    solver.grant(request)
  }

  solver.shifts.map(shift => shift - solver.shifts[root])
}

// Finds shifts that are likely to meet these requests, without granting any. If a clock drifts,
// each request asks for a little more than the last, and would need a search of its own. Trying the
// largest first leaves few that do.
fn Solver.look_ahead(edit self, batch: [Request]) {
  var trial = copy self
  for request in batch.sorted_by(request => @spare(request)) { trial.grant(request) }
  @shifts = trial.shifts
}

// Returns how much more than it asks for a request has now, which is negative if it isn't met.
fn Solver.spare(self, request: Request) -> i128 {
  @shifts[request.to] - @shifts[request.from] - request.gap
}

// Grants as much of a request as can be met.
fn Solver.grant(edit self, request: Request) {
  Request { from, to, gap } = request
  wanted = if @gaps[to].get(from) is some(back) { min(gap, -back) } else { gap }
  if @shifts[to] - @shifts[from] < wanted {
    @widen(from, to, wanted)

    // After a conflict the two clocks are tied, which is noted so that the next needs no search.
    if @shifts[to] - @shifts[from] < wanted { @keep(to, from, @shifts[from] - @shifts[to]) }
  }

  @keep(from, to, min(gap, @shifts[to] - @shifts[from]))
}

fn Solver.keep(edit self, from: Size, to: Size, gap: i128) {
  @gaps[from][to] = max(gap, @gaps[from].get(to) else gap)
}

// Moves `to` later, with the clocks that it pushes, until it's `gap` after `from` or pushes that
// too.
fn Solver.widen(edit self, from: Size, to: Size, gap: i128) {
  // This is Dijkstra's search. A push only gets weaker as it's passed on, so the strongest is
  // final.
  var pushes = List<i128>.filled(@shifts.size, 0), is_final = List.filled(@shifts.size, false)
  var queue = Heap<Push>()
  pushes[to] = @shifts[from] + gap - @shifts[to]
  queue.push(Push { clock: to, amount: pushes[to] }, is_stronger)
  while queue.pop(is_stronger) is some(push) and push.amount > pushes[from] {
    if is_final[push.clock] { continue }
    is_final[push.clock] = true
    for next, least in @gaps[push.clock] {
      amount = @shifts[push.clock] + push.amount + least - @shifts[next]
      if amount > pushes[next] {
        pushes[next] = amount
        queue.push(Push { clock: next, amount }, is_stronger)
      }
    }
  }

  // Whatever part of the push came back around to `from` gains nothing.
  for clock, amount in pushes { @shifts[clock] += max(0, amount - pushes[from]) }
}

fn is_stronger(a: Push, b: Push) -> Bool { a.amount > b.amount }

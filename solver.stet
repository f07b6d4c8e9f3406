// Grants requests one at a time, by moving clocks later until each is met or can't be.
part proofs/search

import ./clocks { max_clock_count }
import ./requests { Request, difference, max_gap, meets_in_order, shortfall }

// One search raises the highest shift by at most this, so `max_searches` of them fit in an i128.
const max_rise = max_gap * (max_clock_count + 1)
const max_searches = 1 << 50
const max_shift = max_rise * max_searches

// What has been granted so far, and some shifts that respect it all. A request that those already
// meet needs no search.
type Solver {
  // `gaps[from][to]` is the least that `to`'s shift may exceed `from`'s by.
  gaps: List<Map<Size, i128>>,
  // Each clock's group, which is known by one of its clocks. Conflicts have left those in a group
  // no room to move against one another, so a request between two of them needs no search.
  groups: List<Size>,
  // These only ever rise, and only their differences matter.
  shifts: List<i128>,
  searches: ProofOnly<Int>,
}
  claim @gaps.size == @shifts.size <= max_clock_count and 0 <= @searches <= max_searches
  claim every shift in @shifts { 0 <= shift <= max_rise * @searches }
  claim every row in @gaps {
    every to, gap in row { to < @shifts.size and -max_shift <= gap <= max_gap }
  }
  claim respects(@gaps, @shifts)
  claim @groups.size == @shifts.size and every group in @groups { group < @shifts.size }
  claim every other: List<i128> {
    every clock, group in @groups {
      if respects(@gaps, other) {
        difference(other, group, clock) == difference(@shifts, group, clock)
      }
    }
  }

// How much later a clock has to move.
data Push { clock: Size, amount: i128 }

// This only affects the speed. A larger batch saves more searches, unless it has a conflict.
const batch_size = 1000

// Returns shifts that meet each request as far as those before it allow.
pub fn grant_all(requests: [Request], clock_count: Size) -> List<i128> {
  proved require clock_count <= max_clock_count
  proved require every request in requests {
    request.from < clock_count and request.to < clock_count
  }

  claim result.size == clock_count and every shift in result { 0 <= shift <= max_shift }
  claim meets_in_order(requests, result)

  var solver = Solver {
    gaps: List.filled(clock_count, Map()),
    groups: List.filled_by(clock_count, clock => clock),
    shifts: List.filled(clock_count, 0),
    searches: proof_only(0),
  }

  // This is how far short of each request its grant fell.
  spec var missed = List<Int>()
  for at, request in requests {
    invariant solver.shifts.size == clock_count and missed.size == at
    invariant solver.searches <= at + (at + batch_size - 1) / batch_size * batch_size
    invariant every other: List<i128> {
      if other.size == clock_count {
        respects(solver.gaps, other) == misses_no_more(requests, missed, at, other)
      }
    }

    invariant every other: List<i128> {
      every earlier in 0..at {
        if other.size == clock_count and misses_no_more(requests, missed, earlier, other) {
          missed[earlier] <= shortfall(requests[earlier], other)
        }
      }
    }

    if at % batch_size == 0 { solver.look_ahead(requests[at..].first_items(batch_size)) }
    solver.grant(request)
    spec missed = missed + [shortfall(request, solver.shifts)]
  }

  solver.shifts
}

// Finds shifts that are likely to meet these requests, without granting any. If a clock drifts,
// each request asks for a little more than the last, and would need a search of its own. Trying the
// largest first leaves few that do.
fn Solver.look_ahead(edit self, batch: [Request]) {
  proved require @searches + batch.size <= max_searches
  proved require every request in batch {
    request.from < @shifts.size and request.to < @shifts.size
  }

  claim identical(@gaps, old @gaps) and @searches <= old @searches + batch.size

  var by_need =
    batch.map(request => (@shifts[request.to] - @shifts[request.from] - request.gap, request))
  by_need.sort_by(((spare, _)) => spare)

  var trial = copy self
  for (_, request) in by_need {
    invariant every other: List<i128> {
      if respects(trial.gaps, other) { respects(@gaps, other) }
    }

    trial.grant(request)
  }

  (@shifts, @searches) = (trial.shifts, trial.searches)
}

// Grants as much of a request as can be met.
fn Solver.grant(edit self, request: Request) {
  proved require request.from < @shifts.size and request.to < @shifts.size
  proved require @searches < max_searches
  claim @shifts.size == old @shifts.size and @searches <= old @searches + 1
  claim every other: List<i128> {
    if respects(old @gaps, other) { shortfall(request, @shifts) <= shortfall(request, other) }
  }

  claim every other: List<i128> {
    respects(@gaps, other)
      == (respects(old @gaps, other) and shortfall(request, other) <= shortfall(request, @shifts))
  }

  Request { from, to, gap } = request
  if @groups[from] == @groups[to] { return }
  if @shifts[to] - @shifts[from] < gap { @widen(from, to, gap) }

  // A request that's still short gets the most that it ever can, and may never have less.
  granted = min(gap, @shifts[to] - @shifts[from])
  @keep(from, to, granted)
  if granted < gap { @join(from, to) }
}

// Makes one group of two, once a clock of each is a fixed distance from the other. Each conflict
// that needs a search ends here, so there are fewer of those than there are clocks.
fn Solver.join(edit self, a: Size, b: Size) {
  proved require a < @shifts.size and b < @shifts.size
  proved require every other: List<i128> {
    if respects(@gaps, other) { difference(other, a, b) == difference(@shifts, a, b) }
  }

  claim identical(@gaps, old @gaps) and @shifts == old @shifts and @searches == old @searches

  @groups = @groups.map(group => if group == @groups[b] { @groups[a] } else { group })
}

// Records a gap that the shifts already have, so that later searches respect it.
fn Solver.keep(edit self, from: Size, to: Size, gap: i128) {
  proved require from < @shifts.size and to < @shifts.size
  proved require -max_shift <= gap <= min(max_gap, @shifts[to] - @shifts[from])
  claim @shifts == old @shifts and @searches == old @searches
  claim every other: List<i128> {
    respects(@gaps, other) == (respects(old @gaps, other) and gap <= difference(other, from, to))
  }

  @gaps[from][to] = max(gap, @gaps[from].get(to) else gap)
}

// Moves `to` later, with the clocks that it pushes, until it's `gap` after `from` or pushes that
// too.
fn Solver.widen(edit self, from: Size, to: Size, gap: i128) {
  proved require from < @shifts.size and to < @shifts.size and @searches < max_searches
  proved require @shifts[to] - @shifts[from] < gap <= max_gap
  claim identical(@gaps, old @gaps) and @searches == old @searches + 1
  claim every other: List<i128> {
    if respects(@gaps, other) {
      min(gap, difference(other, from, to)) <= difference(@shifts, from, to)
    }
  }

  // Whatever part of the push comes back around to `from` gains nothing.
  pushes = @find_pushes(from, to, gap)
  @shifts =
    List.filled_by(pushes.size, clock => @shifts[clock] + max(0, pushes[clock] - pushes[from]))
  @searches = proof_only(@searches + 1)
}

// Returns how much later each clock has to be, if `to` is to be `gap` after where `from` is now. It
// doesn't follow pushes that are no stronger than the one which reaches `from`.
fn Solver.find_pushes(self, from: Size, to: Size, gap: i128) -> List<i128> {
  spec first = @shifts[from] + gap - @shifts[to]

  proved require from < @shifts.size and to < @shifts.size and @searches < max_searches
  proved require @shifts[to] - @shifts[from] < gap <= max_gap
  claim result.size == @shifts.size and result[to] == first
  claim every clock, amount in result {
    0 <= amount <= first and @shifts[clock] + amount <= max_rise * (@searches + 1)
  }

  claim @are_forced(result, to)
  claim every clock, amount in result {
    if amount > result[from] { @is_passed_on(result, clock) }
  }

  // This is Dijkstra's search. A push only gets weaker as it's passed on, so the strongest is
  // final.
  var pushes = List<i128>.filled(@shifts.size, 0), is_final = List.filled(@shifts.size, false)
  var queue = Heap<Push>()
  pushes[to] = @shifts[from] + gap - @shifts[to]
  queue.push(Push { clock: to, amount: pushes[to] }, is_stronger)
  spec var level = first
  while queue.peek() is some(next) and next.amount > pushes[from] {
    invariant pushes.size == is_final.size == @shifts.size and pushes[to] == first
    invariant every clock, amount in pushes {
      0 <= amount <= first
        and @shifts[clock] + amount
          <= max_rise * @searches + max_gap * (1 + is_final.count_of(true))
    }

    invariant @are_forced(pushes, to)
    invariant is_queued(queue.items(), pushes, is_final, level)
      and is_heap(queue.items(), is_stronger)
    invariant every clock, done in is_final {
      if done { pushes[clock] >= level and @is_passed_on(pushes, clock) }
    }

    decreases (is_final.count_of(false), queue.size)

    clock = next.clock
    spec level = next.amount
    queue.pop(is_stronger)
    if not is_final[clock] {
      is_final[clock] = true
      @pass_on(clock, proof_only(is_final), edit pushes, edit queue)
    }
  }

  pushes
}

// Passes a clock's push on to those that have to stay after it, and queues each that's pushed
// harder.
fn Solver.pass_on(
  self,
  clock: Size,
  is_final: ProofOnly<List<Bool>>,
  edit pushes: [i128],
  edit queue: Heap<Push>,
) {
  proved require clock < pushes.size == @shifts.size
  proved require every amount in pushes { 0 <= amount <= max_shift + max_gap }
  proved require is_queued(queue.items(), pushes, is_final, pushes[clock])
  claim is_queued(queue.items(), pushes, is_final, pushes[clock])
  claim @is_passed_on(pushes, clock)
  claim @only_pushed_by(clock, old pushes, pushes)

  onward = @gaps[clock]
  pushed_to = @shifts[clock] + pushes[clock]
  for next, gap in onward {
    invariant is_queued(queue.items(), pushes, is_final, pushes[clock])
    invariant @only_pushed_by(clock, old pushes, pushes)
    invariant every other, least in onward {
      _rest.has(other) or pushed_to + least <= @shifts[other] + pushes[other]
    }

    amount = pushed_to + gap - @shifts[next]
    if amount > pushes[next] {
      pushes[next] = amount
      queue.push(Push { clock: next, amount }, is_stronger)
    }
  }
}

fn is_stronger(a: Push, b: Push) -> Bool { a.amount > b.amount }

// The terms that the solver's invariants are worded with.
part of solver

// Says that these shifts keep every gap that has been granted.
spec fn respects(gaps: [Map<Size, i128>], shifts: [i128]) -> Bool {
  gaps.size == shifts.size and every from, row in gaps {
    every to, gap in row { gap <= difference(shifts, from, to) }
  }
}

// Says that these shifts miss each of the first `count` requests by no more than `missed` allows.
spec fn misses_no_more(requests: [Request], missed: [Int], count: Int, shifts: [i128]) -> Bool {
  count <= requests.size
    and count <= missed.size
    and every at in 0..count { shortfall(requests[at], shifts) <= missed[at] }
}

// Says that each push which changed is now just what the gap from `clock` calls for.
spec fn Solver.only_pushed_by(self, clock: Int, before: [i128], after: [i128]) -> Bool {
  0 <= clock < before.size
    and before.size == after.size == @shifts.size
    and every next, amount in after {
      amount == before[next]
        or (before[next] < amount <= before[clock]
          and @gaps[clock].get(next) is some(gap)
          and @shifts[next] + amount == @shifts[clock] + before[clock] + gap)
    }
}

// Says that the queue is a heap, that each push that isn't final is in it, and that none there is
// over `level`. Calling `is_heap` with `is_stronger` here would pass the gate, but break an
// importer's release. See slow/release.sh.
spec fn is_queued(queue: [Push], pushes: [i128], is_final: [Bool], level: Int) -> Bool {
  pushes.size == is_final.size
    and (every i in 1..queue.size { queue[i].amount <= queue[(i - 1) / 2].amount })
    and (every push in queue {
      push.clock < pushes.size and push.amount <= min(level, pushes[push.clock])
    })
    and every clock, amount in pushes {
      if amount > 0 and not is_final[clock] {
        any push in queue { push.clock == clock and push.amount == amount }
      }
    }
}

// Says that these pushes keep every gap from `clock`.
spec fn Solver.is_passed_on(self, pushes: [i128], clock: Int) -> Bool {
  0 <= clock < pushes.size == @shifts.size and every next, gap in @gaps[clock] {
    @shifts[clock] + pushes[clock] + gap <= @shifts[next] + pushes[next]
  }
}

// Says that no shifts which keep the gaps have a pushed clock any earlier, compared with `to`.
spec fn Solver.are_forced(self, pushes: [i128], to: Int) -> Bool {
  0 <= to < pushes.size == @shifts.size and every other: List<i128> {
    every clock, amount in pushes {
      if amount > 0 and respects(@gaps, other) {
        difference(@shifts, to, clock) + amount - pushes[to] <= difference(other, to, clock)
      }
    }
  }
}

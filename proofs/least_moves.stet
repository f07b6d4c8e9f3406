// Shows that asking each clock in turn not to move, after all the other requests, moves every one
// of them least. The order of the clocks doesn't matter, since two good choices can be merged.
part of requests

// Says that `all` is `requests`, then each clock's not to move later, and then not to move earlier.
spec fn ends_by_staying(requests: [Request], all: [Request], root: Int, count: Int) -> Bool {
  count >= 0
    and all.size == requests.size + 2 * count
    and (every at, request in requests { all[at] == request })
    and every at in requests.size..all.size {
      all[at].gap == 0
        and if at < requests.size + count {
          all[at].from == at - requests.size and all[at].to == root
        } else {
          all[at].from == root and all[at].to == at - requests.size - count
        }
    }
}

proof fn last_requests_move_least(requests: [Request], all: [Request], root: Int, shifts: [i128]) {
  require 0 <= root < shifts.size <= max_clock_count, shifts[root] == 0
  require ends_by_staying(requests, all, root, shifts.size), meets_in_order(all, shifts)
  claim meets_in_order(requests, shifts)
  claim moves_least(requests, root, shifts)

  prove every other: List<i128> {
    every clock in 0..shifts.size {
      if does_as_well(requests, requests.size, other, shifts) and other[root] == 0 {
        shifts[clock] <= max(0, other[clock])
          and if is_no_later(other, shifts) { other[clock] <= shifts[clock] }
      }
    }
  } by {
    if does_as_well(requests, requests.size, other, shifts) and other[root] == 0 {
      goes_no_later(requests, all, root, shifts, other, clock)
      if is_no_later(other, shifts) { goes_no_earlier(requests, all, root, shifts, other, clock) }
    }
  }
}

// Taking the earlier of each clock's two shifts does as well as either.
proof fn goes_no_later(
  requests: [Request],
  all: [Request],
  root: Int,
  shifts: [i128],
  other: [i128],
  clock: Int,
) {
  require 0 <= root < shifts.size <= max_clock_count, shifts[root] == 0, 0 <= clock < shifts.size
  require ends_by_staying(requests, all, root, shifts.size), meets_in_order(all, shifts)
  require does_as_well(requests, requests.size, other, shifts), other[root] == 0
  claim shifts[clock] <= max(0, other[clock])

  earlier = List<i128>.filled_by(shifts.size, at => min(shifts[at], other[at]))
  prove does_as_well(all, requests.size + clock, earlier, shifts)
}

// So does taking the later.
proof fn goes_no_earlier(
  requests: [Request],
  all: [Request],
  root: Int,
  shifts: [i128],
  other: [i128],
  clock: Int,
) {
  require 0 <= root < shifts.size <= max_clock_count, shifts[root] == 0, 0 <= clock < shifts.size
  require ends_by_staying(requests, all, root, shifts.size), meets_in_order(all, shifts)
  require does_as_well(requests, requests.size, other, shifts), other[root] == 0
  require is_no_later(other, shifts)
  claim other[clock] <= shifts[clock]

  later = List<i128>.filled_by(shifts.size, at => max(shifts[at], other[at]))
  at = requests.size + shifts.size + clock
  prove does_as_well(all, at, later, shifts)
}

// Chooses a shift for each clock, given requests about the differences between those shifts.
part proofs/held_clocks, proofs/least_moves

import ./clocks { max_clock_count }
import ./solver { grant_all }

// The most that a request can ask for. No two times are further apart than half of this, and the
// other half is room for `merged` to add a held clock's shift.
pub const max_gap = i128(1) << 65

// Asks that the shift of clock `to`, less that of clock `from`, be at least `gap`.
pub data Request { from: Size, to: Size, gap: i128 } where -max_gap <= gap <= max_gap

pub spec fn Request.has_room_for_shift(self) -> Bool { -max_gap <= 2 * @gap <= max_gap }

// Returns how far these shifts are from meeting a request.
pub spec fn shortfall(request: Request, shifts: [i128]) -> Int {
  max(0, request.gap - difference(shifts, request.from, request.to))
}

pub spec fn difference(shifts: [i128], from: Int, to: Int) -> Int {
  if 0 <= from < shifts.size and 0 <= to < shifts.size { shifts[to] - shifts[from] } else { 0 }
}

// Says that `other` does at least as well as `shifts` by each of the first `count` requests.
pub spec fn does_as_well(requests: [Request], count: Int, other: [i128], shifts: [i128]) -> Bool {
  other.size == shifts.size and every at, request in requests {
    if at < count { shortfall(request, other) <= shortfall(request, shifts) }
  }
}

// Says that `other` comes no nearer to meeting a request, except at the cost of an earlier one.
pub spec fn comes_no_nearer(requests: [Request], other: [i128], shifts: [i128]) -> Bool {
  every at, request in requests {
    if does_as_well(requests, at, other, shifts) {
      shortfall(request, shifts) <= shortfall(request, other)
    }
  }
}

// Says that if `other` does as well by every request, it moves no clock later by less than `shifts`
// does. If it also moves none later by more, then it moves none earlier by less.
pub spec fn moves_no_less(requests: [Request], other: [i128], shifts: [i128]) -> Bool {
  if does_as_well(requests, requests.size, other, shifts) {
    is_no_later(shifts, other)
      and if is_no_later(other, shifts) {
        every clock, shift in shifts { other[clock] <= shift }
      }
  }
}

// Says that `shifts` moves no clock later by more than `other` does.
pub spec fn is_no_later(shifts: [i128], other: [i128]) -> Bool {
  shifts.size == other.size and every clock, shift in shifts { shift <= max(0, other[clock]) }
}

// Says that these shifts meet each request as nearly as those before it allow.
pub spec fn meets_in_order(requests: [Request], shifts: [i128]) -> Bool {
  every other: List<i128> { comes_no_nearer(requests, other, shifts) }
}

// Says that, of the shifts which do as well by every request and leave the root's at 0, these move
// no clock later by more than it must. Subject to that, they move none earlier by more than it
// must.
pub spec fn moves_least(requests: [Request], root: Int, shifts: [i128]) -> Bool {
  0 <= root < shifts.size and shifts[root] == 0 and every other: List<i128> {
    if other.size == shifts.size and other[root] == 0 { moves_no_less(requests, other, shifts) }
  }
}

// Meets each request as far as those before it allow. Of the shifts that are left, returns those
// that move no clock later than it must go, and then no clock earlier. The root's is 0.
pub fn choose_shifts(requests: [Request], clock_count: Size, root: Size) -> List<i128> {
  proved require root < clock_count <= max_clock_count
  proved require every request in requests {
    request.from < clock_count and request.to < clock_count
  }

  claim result.size == clock_count
  claim meets_in_order(requests, result) and moves_least(requests, root, result)

  // Not to move later, and then not to move earlier, are just the last things that each clock asks.
  all = requests
    + List.filled_by(clock_count, clock => Request { from: clock, to: root, gap: 0 })
    + List.filled_by(clock_count, clock => Request { from: root, to: clock, gap: 0 })
  found = grant_all(all, clock_count)
  shifts = found.map(shift => shift - found[root])
  proof last_requests_move_least(requests, all, root, shifts)
  shifts
}

// Says that `shifts` leaves each clock that's held where `first` put it.
pub spec fn keeps_held(is_held: [Bool], first: [i128], shifts: [i128]) -> Bool {
  is_held.size == first.size == shifts.size and every clock, shift in shifts {
    if is_held[clock] { shift == first[clock] }
  }
}

// Says what `meets_in_order` and `moves_least` do, but only of the shifts that leave the held
// clocks where these have them.
pub spec fn is_best_around(requests: [Request], is_held: [Bool], shifts: [i128]) -> Bool {
  every other: List<i128> {
    if keeps_held(is_held, shifts, other) {
      comes_no_nearer(requests, other, shifts) and moves_no_less(requests, other, shifts)
    }
  }
}

// Chooses shifts as `choose_shifts` does, but with some clocks held where `first` put them.
pub fn choose_around(requests: [Request], is_held: [Bool], first: [Int], root: Size) -> List<i128> {
  proved require is_held.size == first.size
    and root < first.size <= max_clock_count
    and is_held[root]
    and first[root] == 0
  proved require every request in requests {
    request.from < first.size and request.to < first.size and request.has_room_for_shift()
  }

  claim result.size == first.size
  claim every clock, shift in result {
    if is_held[clock] { shift == first[clock] }
  }

  claim is_best_around(requests, is_held, result)

  merged = requests.map(request => request.merged(is_held, first, root))
  found = choose_shifts(merged, first.size, root)
  shifts = List.filled_by(first.size, clock => if is_held[clock] {
    i128(first[clock])
  } else {
    found[clock]
  })

  prove every other: List<i128> {
    if keeps_held(is_held, shifts, other) {
      comes_no_nearer(requests, other, shifts) and moves_no_less(requests, other, shifts)
    }
  } by {
    merging_keeps_the_best(requests, merged, is_held, root, found, shifts, other)
  }

  shifts
}

// A held clock is a known distance from the root's, so this asks the same of the root's instead.
fn Request.merged(self, is_held: [Bool], first: [Int], root: Size) -> Request {
  proved require @from < is_held.size == first.size and @to < first.size and @has_room_for_shift()

  match (is_held[@from], is_held[@to]) {
    (false, false) => self
    (true, false) => Request { from: root, to: @to, gap: @gap + first[@from] }
    (false, true) => Request { from: @from, to: root, gap: @gap - first[@to] }
    // No choice can change how near this one comes, so it asks for nothing.
    (true, true) => Request { from: root, to: root, gap: 0 }
  }
}

// Shows that holding clocks where they are is the same as merging them with the root's.
part of requests

// Says that `merged` asks of the root's clock whatever `request` asks of a held one.
spec fn is_merged_from(
  merged: Request,
  request: Request,
  is_held: [Bool],
  root: Int,
  shifts: [i128],
) -> Bool {
  is_held.size == shifts.size
    and request.from < is_held.size
    and request.to < is_held.size
    and merged.from == (if is_held[request.from] { root } else { request.from })
    and merged.to == (if is_held[request.to] { root } else { request.to })
    and merged.gap
      == if is_held[request.from] {
        if is_held[request.to] { 0 } else { request.gap + shifts[request.from] }
      } else {
        if is_held[request.to] { request.gap - shifts[request.to] } else { request.gap }
      }
}

proof fn merging_keeps_the_best(
  requests: [Request],
  merged: [Request],
  is_held: [Bool],
  root: Int,
  found: [i128],
  shifts: [i128],
  other: [i128],
) {
  require keeps_held(is_held, shifts, other),
    found.size == shifts.size,
    shifts.size <= max_clock_count
  require 0 <= root < shifts.size, is_held[root]
  require merged.size == requests.size
  require every at, request in requests {
    is_merged_from(merged[at], request, is_held, root, shifts)
  }

  require every clock, shift in shifts { is_held[clock] or shift == found[clock] }
  require meets_in_order(merged, found), moves_least(merged, root, found)
  claim comes_no_nearer(requests, other, shifts) and moves_no_less(requests, other, shifts)

  rival = List<i128>.filled_by(shifts.size, clock => if is_held[clock] {
    found[clock]
  } else {
    other[clock]
  })

  prove every at, request in requests {
    shortfall(request, other) - shortfall(request, shifts)
      == shortfall(merged[at], rival) - shortfall(merged[at], found)
  }

  prove every count in 0..=requests.size {
    if does_as_well(requests, count, other, shifts) { does_as_well(merged, count, rival, found) }
  }
}

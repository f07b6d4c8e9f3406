// Chooses a shift for each clock, given requests about the differences between those shifts.

// Asks that the shift of clock `to`, less that of clock `from`, be at least `gap`.
pub data Request { from: Size, to: Size, gap: Gap }

// This stands for "no limit". A request is for under 2^64, so those among a thousand clocks can't
// force a gap of even 2^85.
pub const widest = i128(1) << 120

pub type Gap = i128 where -widest <= it <= widest

// `least[from][to]` is the least that `to`'s shift can exceed `from`'s by, given the requests that
// have been granted. It takes in every chain of them, so one look says whether another can be met.
type Gaps { least: List<List<Gap>> }

// Meets each request as far as those before it allow. Of the shifts that are left, returns those
// that move no clock later than it must go, and then no clock earlier. The root's is 0.
pub fn choose_shifts(requests: [Request], clock_count: Size, root: Size) -> List<i128> {
  var gaps = Gaps(clock_count)
  for request in requests {
    most = -gaps.least[request.to][request.from]
    gaps.grant(Request { ..request, gap: min(request.gap, most) })
  }

  gaps.nearest_shifts(root)
}

fn Gaps.new(clock_count: Size) -> Gaps {
  Gaps {
    least: List.filled_by(
      clock_count,
      from => List<Gap>.filled_by(clock_count, to => if from == to { 0 } else { -widest }),
    ),
  }
}

// Raises the gap between each two clocks that have a better chain through this request.
fn Gaps.grant(edit self, request: Request) {
  if request.gap <= @least[request.from][request.to] { return }

  // A gap can only rise if the one to the same clock from `request.from` does, and so does the one
  // from the same clock to `request.to`. That leaves at most a quarter of the table.
  var onward = List<(Size, i128)>()
  for to, gap in @least[request.to] {
    if request.gap + gap > @least[request.from][to] { onward.push((to, request.gap + gap)) }
  }

  for edit row in @least {
    lead = row[request.from]
    if lead + request.gap > row[request.to] {
      for (to, gap) in onward { row[to] = max(i128(row[to]), lead + gap) }
    }
  }
}

fn Gaps.nearest_shifts(self, root: Size) -> List<i128> {
  // No clock goes later than this, and each then goes as late as the others let it.
  latest = @least[root].map(gap => max(i128(gap), 0))
  @least.map(row => {
    var shift = widest
    for to, gap in row { shift = min(shift, latest[to] - gap) }
    shift
  })
}

// A slow model of the rules for named clocks, which only ever asks whether some limits can all be
// kept at once. It calls none of the package's code, and its numbers can't overflow.
import critpath { Span }

// Keeps `early`'s clock, at time `first`, from being after `late`'s at time `second`.
data Limit { early: Text?, first: i128, late: Text?, second: i128 }

fn parent_of(spans: [Span], span: Span) -> Span? {
  spans.filter(other => some(other.id) == span.parent).pop()
}

// The clock of a root that names none is none.
fn clock_of(spans: [Span], span: Span) -> Text? {
  if span.clock is not none { return span.clock }
  clock_of(spans, try parent_of(spans, span))
}

// Moves clocks later until every limit is kept. If that takes too many rounds, it would never end.
fn can_keep(limits: [Limit], clock_count: Int) -> Bool {
  var shifts = Map<Text?, i128>()
  for _ in 0..=clock_count {
    var moved = false
    for limit in limits {
      needed = (shifts.get(limit.early) else 0) + limit.first - limit.second
      if (shifts.get(limit.late) else 0) < needed {
        shifts[limit.late] = needed
        moved = true
      }
    }

    if not moved { return true }
  }

  false
}

// Adds a limit, loosened by the least that lets it be kept with the others, and returns that.
fn impose(edit limits: List<Limit>, limit: Limit, clock_count: Int) -> i128 {
  var too_little = i128(-1), enough = i128(0)
  while not can_keep(limits + [Limit { ..limit, second: limit.second + enough }], clock_count) {
    too_little = enough
    enough = 2 * enough + 1
  }

  while too_little + 1 < enough {
    middle = (too_little + enough) / 2
    if can_keep(limits + [Limit { ..limit, second: limit.second + middle }], clock_count) {
      enough = middle
    } else {
      too_little = middle
    }
  }

  limits.push(Limit { ..limit, second: limit.second + enough })
  enough
}

fn is_plausible(child: Span, parent: Span) -> Bool {
  if not child.is_awaited { return parent.start <= child.start }
  is_longer = i128(child.end) - child.start > i128(parent.end) - parent.start
  if is_longer { return parent.start <= child.start < parent.end }
  parent.start <= child.start and child.end <= parent.end
}

pub fn is_background(spans: [Span], span: Span) -> Bool {
  parent = parent_of(spans, span) else return false
  not span.is_awaited or is_background(spans, parent)
}

// Applies the four rules to the crossings among `children`, with some clocks held where they are.
// Returns a shift for each child's clock.
fn apply_rules(spans: [Span], children: [Span], held: Map<Text?, i128>) -> Map<Text?, i128> {
  var starts = List<Limit>(), ends = List<Limit>(), is_skewed = false, root_clock: Text? = none
  for span in children {
    own = clock_of(spans, span)
    parent = parent_of(spans, span) else {
      root_clock = own
      continue
    }

    above = clock_of(spans, parent)
    if own == above { continue }
    if not is_plausible(span, parent) { is_skewed = true }
    starts.push(Limit { early: above, first: parent.start, late: own, second: span.start })
    if span.is_awaited {
      ends.push(Limit { early: own, first: span.end, late: above, second: parent.end })
    }
  }

  clocks = Set.of(children.map(span => clock_of(spans, span))).keys()
  if not is_skewed {
    return Map.of(clocks, clock => (clock, held.get(clock) else i128(0)))
  }

  var limits = List<Limit>(), shifts = Map<Text?, i128>()
  for clock, shift in held {
    limits.push(Limit { early: clock, first: 0, late: root_clock, second: shift })
    limits.push(Limit { early: root_clock, first: shift, late: clock, second: 0 })
  }

  for limit in starts + ends { _ = impose(edit limits, limit, clocks.size) }
  for clock in clocks {
    no_later = Limit { early: clock, first: 0, late: root_clock, second: 0 }
    shifts[clock] = impose(edit limits, no_later, clocks.size)
  }

  for clock in clocks {
    no_earlier = Limit { early: root_clock, first: 0, late: clock, second: 0 }
    shifts[clock] -= impose(edit limits, no_earlier, clocks.size)
  }

  shifts
}

// Returns each span's shift.
pub fn shifts_by_clock(spans: [Span]) -> List<i128> {
  held = apply_rules(spans, spans.filter(span => not is_background(spans, span)), Map())
  shifts = apply_rules(spans, spans, held)
  spans.map(span => shifts[clock_of(spans, span)])
}

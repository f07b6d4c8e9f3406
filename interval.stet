// A stretch of time, which includes its start but not its end.
pub data Interval { start: Int, end: Int } where 0 <= i128(end) - start <= Int.max_value()

// The longest that an Interval can last. Specs use this name because `Int.max_value()` is a call,
// and one in a `proved require` can break an importer's release. See slow/release.sh.
pub const max_duration = Int.max_value()

pub fn Interval.duration(self) -> Int {
  // Other claims call this as the code does, so a slip here would otherwise go unnoticed.
  claim @start + result == @end

  @end - @start
}

pub fn Interval.has(self, time: Int) -> Bool { @start <= time < @end }

pub fn Interval.contains(self, other: Interval) -> Bool {
  @start <= other.start and other.end <= @end
}

// Returns the part that's inside `bounds`. If there is none, the result is empty and at their
// nearer edge.
pub fn Interval.clipped_to(self, bounds: Interval) -> Interval {
  claim bounds.contains(result)
  claim if bounds.contains(self) { result == self }
  claim every time: Int { result.has(time) == (@has(time) and bounds.has(time)) }
  claim if @end <= bounds.start { result.end == bounds.start }
  claim if @start >= bounds.end { result.start == bounds.end }

  Interval {
    start: @start.clamp(bounds.start, bounds.end),
    end: @end.clamp(bounds.start, bounds.end),
  }
}

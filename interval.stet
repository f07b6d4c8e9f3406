// A stretch of time, which includes its start but not its end.
pub data Interval { start: Int, end: Int } where 0 <= i128(end) - start <= Int.max_value()

pub fn Interval.duration(self) -> Int { @end - @start }

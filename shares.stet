// Adds up each span's part of the timeline.
import ./interval { Interval }
import ./walk { Segment, covers_exactly }

// One span's part of the whole delay. The fraction is from 0 to 1.
pub data Share { span: Size, time: Int, fraction: F64 } where time > 0

pub spec fn time_blamed_on(timeline: [Segment], span: Int) -> Int {
  timeline.sum(segment => if segment.span == span {
    segment.during.end - segment.during.start
  } else {
    0
  })
}

// Returns the time that each span is responsible for, by its position.
pub fn add_up(timeline: [Segment], span_count: Size, whole: ProofOnly<Interval>) -> List<Int> {
  proved require covers_exactly(timeline, whole)
  proved require every segment in timeline { segment.span < span_count }
  claim result.size == span_count and result.sum() == whole.duration()
  claim every span, time in result { time == time_blamed_on(timeline, span) }

  var times = List.filled(span_count, 0)
  for done, segment in timeline {
    invariant every span, time in times { time == time_blamed_on(timeline[..done], span) }
    invariant times.sum() == if done == 0 { 0 } else { timeline[done - 1].during.end - whole.start }

    times[segment.span] += segment.during.duration()
  }

  times
}

// Says that each span that has any time is ranked once with that time, and that no other is. Larger
// shares come first, and equal ones are in the order that their spans were listed.
pub spec fn is_ranking_of(ranking: [Share], times: [Int]) -> Bool {
  ranking.strictly_sorted((a, b) => a.time > b.time or (a.time == b.time and a.span < b.span))
    and (every share in ranking {
      share.span < times.size and share.time == times[share.span] > 0
    })
    and every span, time in times {
      if time > 0 {
        any share in ranking { share.span == span }
      }
    }
}

// Returns the spans that have any time, largest share first, and then in the order they were
// listed.
pub fn rank(times: [Int]) -> List<Share> {
  claim is_ranking_of(result, times)
  claim every share in result {
    identical(share.fraction, F64(share.time) / F64(times.sum()))
  }

  total = times.sum(time => i128(time))
  var ranking = List<Share>()
  for span, time in times {
    invariant ranking.strictly_sorted((a, b) => a.span < b.span)
    invariant every share in ranking { share.span < span and share.time == times[share.span] }
    invariant every at in 0..span {
      if times[at] > 0 {
        any share in ranking { share.span == at }
      }
    }

    if time > 0 {
      ranking.push(Share { span, time, fraction: F64(time) / F64(total) })
    }
  }

  ranking.sort_by_int(share => -share.time)
  ranking
}

// Chooses the shifts of a trace that names its clocks, in the two steps that crossings.stet states.
part proofs/first_step

import ./background { find_foreground, is_foreground }
import ./clocks { Clocks }
import ./crossings {
  Step, all_plausible, all_requests, end_requests, follow_rules, has_foreground, heard_from,
  held_clocks, is_first_step, is_second_step, start_requests,
}
import ./inference { is_plausible }
import ./interval { Interval, max_duration }
import ./placement { recorded_interval }
import ./requests { Request, choose_around, choose_shifts, does_as_well }
import ./span { Problem, Span }
import ./tree { Tree }

// What both steps need to know about a trace.
type Survey { spans: [Span], tree: read Tree, clocks: read Clocks, foreground: List<Bool> }
  claim @spans.size == @tree.parents.size == @clocks.numbers.size == @foreground.size
  claim has_usable_durations(@spans)
  claim every at in 0..@spans.size { @foreground[at] == is_foreground(@spans, @tree, at) }

// Says that no span ends before it starts, or lasts longer than an Int can hold.
pub spec fn has_usable_durations(spans: [Span]) -> Bool {
  every span in spans { 0 <= span.end - span.start <= max_duration }
}

// Says that the recorded times of the span that this problem names are unusable, for this reason.
pub spec fn has_bad_duration(spans: [Span], problem: Problem) -> Bool {
  match problem {
    :ends_before_start(id) => any span in spans { span.id == id and span.end < span.start }
    :out_of_range(id) => any span in spans {
      span.id == id and span.end - span.start > Int.max_value()
    }
    else => false
  }
}

// Returns each clock's shift, which may not fit in an Int.
pub fn find_shifts(spans: [Span], tree: Tree, clocks: Clocks) -> List<i128> fails Problem {
  proved require spans.size == tree.parents.size == clocks.numbers.size
  claim succeeds == has_usable_durations(spans)
  claim if fails problem { has_bad_duration(spans, problem) }
  claim if succeeds { follow_rules(spans, tree, clocks, result) }
  claim if succeeds and all_plausible(spans, tree, clocks, :everything) {
    every shift in result { shift == 0 }
  }

  // One span's bad times can move any clock, so they're refused before they get another blamed.
  for span in spans { _ = recorded_interval(span) }

  survey = Survey { spans, tree, clocks, foreground: find_foreground(spans, tree) }
  survey.second_step(survey.first_step())
}

// Returns the shifts that the foreground's crossings call for.
fn Survey.first_step(self) -> List<i128> {
  claim is_first_step(@spans, @tree, @clocks, result)
  claim every clock, shift in result {
    has_foreground(@spans, @tree, @clocks, clock) or shift == 0
  } by {
    leaves_the_rest_alone(@spans, @tree, @clocks, result, clock)
  }

  if @are_plausible(:foreground) { return List.filled(@clocks.count, i128(0)) }
  choose_shifts(@requests(:foreground), @clocks.count, @root_clock())
}

// Returns the shifts that all the crossings call for, with the held clocks where `first` put them.
fn Survey.second_step(self, take first: List<i128>) -> List<i128> {
  // Requiring all of `is_first_step` would break an importer's release. See slow/release.sh.
  proved require first.size == @clocks.count and first[@clocks.numbers[@tree.root]] == 0
  proved require every clock, shift in first {
    has_foreground(@spans, @tree, @clocks, clock) or shift == 0
  }

  claim is_second_step(@spans, @tree, @clocks, first, result)

  is_held = @find_held()
  has_free_clock = is_held.has(false)

  // A shift that doesn't fit gets the trace refused, wherever the other clocks go.
  is_too_far = first.any(shift => Int.of(shift) is none)
  if is_too_far or not has_free_clock or @are_plausible(:everything) { return first }
  choose_around(@requests(:everything), is_held, first.map(shift => Int(shift)), @root_clock())
}

fn Survey.root_clock(self) -> Size { @clocks.numbers[@tree.root] }

// Returns the parent of the span at `at`, if that span is a crossing which has a say in this step.
fn Survey.parent_across(self, step: Step, at: Size) -> Size? {
  proved require at < @spans.size
  claim result == heard_from(@spans, @tree, @clocks, step, at)

  if step == :foreground and not @foreground[at] { return none }
  parent = try @tree.parents[at]
  if @clocks.numbers[at] == @clocks.numbers[parent] { none } else { parent }
}

// Says that each of a step's crossings is plausible, with it and its parent as recorded.
fn Survey.are_plausible(self, step: Step) -> Bool {
  claim result == all_plausible(@spans, @tree, @clocks, step)

  for at, span in @spans {
    parent = @parent_across(step, at) else continue
    child = Interval { start: span.start, end: span.end }
    around = Interval { start: @spans[parent].start, end: @spans[parent].end }
    if not is_plausible(child, 0, span.is_awaited, around) { return false }
  }

  true
}

// Returns what a step's crossings ask, in the order that it's granted.
fn Survey.requests(self, step: Step) -> List<Request> {
  claim result == all_requests(@spans, @tree, @clocks, step)
  claim every request in result {
    request.from < @clocks.count and request.to < @clocks.count and request.has_room_for_shift()
  }

  var starts = List<Request>(), ends = List<Request>()
  for at, span in @spans {
    invariant starts == start_requests(@spans, @tree, @clocks, step, at)
    invariant ends == end_requests(@spans, @tree, @clocks, step, at)

    parent = @parent_across(step, at) else continue
    own = @clocks.numbers[at]
    above = @clocks.numbers[parent]
    starts.push(Request { from: above, to: own, gap: i128(@spans[parent].start) - span.start })
    if span.is_awaited {
      ends.push(Request { from: own, to: above, gap: i128(span.end) - @spans[parent].end })
    }
  }

  starts + ends
}

// Says of each clock whether it's held in the second step.
fn Survey.find_held(self) -> List<Bool> {
  claim result == held_clocks(@spans, @tree, @clocks)

  var is_held = List.filled_by(@clocks.count, clock => clock == @clocks.unnamed)
  for at, number in @clocks.numbers {
    if @foreground[at] { is_held[number] = true }
  }

  is_held
}

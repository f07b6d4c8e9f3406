// Builds the spans of a test's trace, and describes its analysis as text.
import critpath { Analysis, Span, analyze }

pub fn root(start: Int, end: Int, clock: Text? = none) -> Span {
  Span { id: "root", start, end, clock }
}

pub fn child(id: Str, parent: Str, start: Int, end: Int, clock: Text? = none) -> Span {
  Span { id, parent, start, end, clock }
}

pub fn background(id: Str, parent: Str, start: Int, end: Int, clock: Text? = none) -> Span {
  Span { id, parent, start, end, clock, is_awaited: false }
}

pub fn path(spans: [Span]) -> Text { path_in(spans, analyze(spans)) }

pub fn path_in(spans: [Span], analysis: Analysis) -> Text {
  analysis.timeline
    .map(segment => "{spans[segment.span].id} {segment.during.start}..{segment.during.end}")
    .join(", ")
}

pub fn clocks(spans: [Span]) -> Text {
  analyze(spans).clocks.map(clock => "{clock.name} {clock.shift}").join(", ")
}

pub fn corrections(spans: [Span]) -> Text {
  analyze(spans).corrections.map(moved => "{spans[moved.span].id} {moved.shift}").join(", ")
}

pub fn clips(spans: [Span]) -> Text {
  analyze(spans).clips.map(clip => "{spans[clip.span].id} {clip.lost}").join(", ")
}

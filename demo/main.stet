// Explains a slow checkout, whose times are in milliseconds.
import critpath { Analysis, Span }

const chart_width = 50

fn checkout() -> List<Span> {
  [
    Span { id: "checkout", start: 0, end: 500 },
    Span { id: "sign-in", parent: "checkout", start: 10, end: 60 },
    Span { id: "prices", parent: "checkout", start: 70, end: 150 },
    Span { id: "stock", parent: "checkout", start: 70, end: 230 },
    Span { id: "stock-db", parent: "stock", start: 90, end: 210 },
    Span { id: "pay", parent: "checkout", start: 240, end: 470 },
    // The bank's clock is five seconds fast.
    Span { id: "bank", parent: "pay", start: 5250, end: 5460 },
    Span { id: "fraud-check", parent: "bank", start: 5270, end: 5430 },
    Span { id: "send-receipt", parent: "checkout", start: 480, end: 900, is_awaited: false },
  ]
}

// Draws when a span was running, with # where it's to blame.
fn bar(analysis: Analysis, span: Int, whole: Span) -> Text {
  var cells = ""
  for column in 0..chart_width {
    time = whole.start + (whole.end - whole.start) * column / chart_width
    is_blamed = analysis.timeline.any(segment => segment.span == span and segment.during.has(time))
    is_running = analysis.placements[span].clipped.has(time)
    cells.add(if is_blamed { "#" } else if is_running { "-" } else { " " })
  }

  cells
}

fn main() {
  spans = checkout()
  analysis = critpath.analyze(spans)
  for at, span in spans {
    Console.print("{span.id.pad_end(12)} |{bar(analysis, at, spans[0])}|")
  }

  Console.print("")
  for share in analysis.ranking() {
    time = "{share.time} ms".pad_start(6)
    percent = (share.fraction * 100.0).to_fixed(0).pad_start(3)
    Console.print("{spans[share.span].id.pad_end(12)} {time} {percent}%")
  }

  Console.print("")
  for correction in analysis.corrections {
    Console.print("{spans[correction.span].id} was shifted by {correction.shift} ms")
  }

  for clip in analysis.clips {
    Console.print("{spans[clip.span].id} had {clip.lost} ms clipped")
  }
}

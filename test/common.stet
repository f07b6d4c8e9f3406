// What the scripts that analyze large traces share. It has no main, so it isn't a script itself.
import critpath { Analysis, Span }

const epoch = 1_800_000_000_000_000_000  // This is in 2027, in nanoseconds.

pub data WrongAnswer { shape: Text }
pub data TooSlow { shape: Text }

// Returns a span whose id is its number. Span 0 is the root, so its `parent` is ignored. The
// times count from the epoch.
pub fn span(at: Int, parent: Int, start: Int, end: Int, clock: Int? = none) -> Span {
  Span {
    id: "{at}",
    parent: if at == 0 { none } else { "{parent}" },
    start: epoch + start,
    end: epoch + end,
    clock: clock.map(number => "{number}"),
  }
}

// Returns an analysis, and how long it took to make.
pub fn timed(make: fn() -> Analysis fails critpath.Problem) -> (Analysis, Duration) {
  began = Clock.monotonic()
  analysis = make()
  (analysis, Clock.monotonic() - began)
}

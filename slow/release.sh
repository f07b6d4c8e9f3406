#!/bin/sh
# Releases programs that import the package and rule out panics, and runs them. Run it from the
# package's folder after any change to a claim, a spec function or a `proved require`. With an empty
# cache it takes over a minute, so the gate leaves it out.
set -eu

package=$PWD
scratch=$(mktemp -d)
trap 'rm -rf "$scratch"' EXIT

cd "$scratch"
stet new example tool empty > /dev/null
cd example
stet add "$package" local/critpath > /dev/null

# Releases a program with this first line, whose other code is on standard input, and compares what
# it prints with the second argument.
check() {
  { printf '%s\n\nimport local/critpath\n\n' "$1"; cat; } > src/main.stet
  stet release
  test "$(out/main)" = "$2"
}

check 'must only panic explicitly' '1 1' << 'END'
fn main() {
  analysis = critpath.analyze([critpath.Span { id: "page", start: 0, end: 100 }])
  twice = analysis.simplified(5).simplified(50)
  Console.print("{analysis.simplified(5).timeline.size} {twice.timeline.size}")
}
END

check 'must not panic' 1 << 'END'
fn main() {
  analysis = critpath.analyze([critpath.Span { id: "page", start: 0, end: 100 }])
  Console.print("{analysis.timeline.size}")
}
END

# Whatever a caller can reach has to be releasable, on input that the prover knows nothing about.
for line in 'must only panic explicitly' 'must not panic'; do
  check "$line" 'no trace
1 1 1 true' << 'END'
fn describe(spans: [critpath.Span], minimum: Int) -> Text {
  analysis = critpath.analyze(spans) catch problem {
    return if "{problem}".is_empty() { "" } else { "no trace" }
  }

  simple = analysis.simplified(minimum).simplified(50)
  is_inside = simple.timeline.all(segment => {
    during = segment.during
    during.has(during.start) and during.contains(during) and during.clipped_to(during).duration() > 0
  })

  "{analysis.ranking().size} {simple.ranking().size} {simple.timeline.size} {is_inside}"
}

fn main() {
  Console.print(describe([], 5))
  Console.print(describe([critpath.Span { id: "page", start: 0, end: 100 }], Env.args().size))
}
END
done

# A function that's handed an analysis can't know where it came from, so it has to be able to ask.
check 'must not panic' '1 broken' << 'END'
fn describe(analysis: critpath.Analysis) -> Text {
  if analysis.can_be_simplified() { "{analysis.simplified(5).timeline.size}" } else { "broken" }
}

fn main() {
  analysis = critpath.analyze([critpath.Span { id: "page", start: 0, end: 100 }])
  edited = critpath.Analysis { ..analysis, placements: [] }
  Console.print("{describe(analysis)} {describe(edited)}")
}
END

# An analysis refers to spans by position, so a caller has to be able to prove that each is in range.
check 'must not panic' 'page page page 100 0' << 'END'
fn describe(spans: [critpath.Span]) -> Text {
  analysis = critpath.analyze(spans) catch _ { return "no trace" }
  var words = List<Text>()
  for segment in analysis.timeline { words.push(spans[segment.span].id) }
  for segment in analysis.simplified(5).timeline { words.push(spans[segment.span].id) }
  for share in analysis.ranking() { words.push(spans[share.span].id) }
  for moved in analysis.corrections { words.push(spans[moved.span].id) }
  for clip in analysis.clips { words.push(spans[clip.span].id) }
  for at in 0..spans.size {
    words.push("{analysis.shares[at]} {analysis.placements[at].shift}")
    if analysis.parents[at] is some(parent) { words.push(spans[parent].id) }
  }

  words.join(" ")
}

fn main() { Console.print(describe([critpath.Span { id: "page", start: 0, end: 100 }])) }
END

#!/bin/sh
# Releases programs that import the package and rule out panics, and runs them.
set -eu

package=$PWD
scratch=$(mktemp -d)
trap 'rm -rf "$scratch"' EXIT

cd "$scratch"
stet new example tool empty > /dev/null
cd example
stet add "$package" local/critpath > /dev/null

# Releases a program with this first line, whose other code is on standard input, and compares what
# it prints with the second argument.
check() {
  { printf '%s\n\nimport local/critpath\n\n' "$1"; cat; } > src/main.stet
  stet release
  test "$(out/main)" = "$2"
}

check 'must only panic explicitly' '1 1' << 'END'
fn main() {
  analysis = critpath.analyze([critpath.Span { id: "page", start: 0, end: 100 }])
  twice = analysis.simplified(5).simplified(50)
  Console.print("{analysis.simplified(5).timeline.size} {twice.timeline.size}")
}
END

check 'must not panic' 1 << 'END'
fn main() {
  analysis = critpath.analyze([critpath.Span { id: "page", start: 0, end: 100 }])
  Console.print("{analysis.timeline.size}")
}
END

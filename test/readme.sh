#!/bin/sh
# Adds the package to a new program as README.md says to, runs its example there, and compares what
# that prints with the output that README.md shows.
set -eu

package=$PWD
scratch=$(mktemp -d)
trap 'rm -rf "$scratch"' EXIT

# Prints what README.md has in its code blocks of this language.
blocks() {
  awk -v language="$1" '/^```/ { inside = ($0 == "```" language); next } inside' "$package/README.md"
}

cd "$scratch"
stet new example tool empty > /dev/null
cd example
stet add "$package" local/critpath > /dev/null
blocks stet > src/main.stet
stet run src/main.stet > ../printed
blocks text | diff -u - ../printed

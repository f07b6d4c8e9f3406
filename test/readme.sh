#!/bin/sh
# Adds the package to a new program as README.md says to, runs its examples there, and compares what
# they print with the output that README.md shows.
set -eu

package=$PWD
scratch=$(mktemp -d)
trap 'rm -rf "$scratch"' EXIT

# Prints what README.md has in the code block of this language and number.
block() {
  awk -v language="$1" -v number="$2" \
    '/^```/ { inside = ($0 == "```" language && ++seen == number); next } inside' "$package/README.md"
}

cd "$scratch"
stet new example tool empty > /dev/null
cd example
stet add "$package" local/critpath > /dev/null
count=$(grep -c '^```stet$' "$package/README.md")
for number in $(seq "$count"); do
  block stet "$number" > src/main.stet
  stet run src/main.stet > ../printed
  block text "$number" | diff -u - ../printed
done

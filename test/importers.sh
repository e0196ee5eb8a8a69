#!/bin/sh
# Adds the package to a program of its own, and releases that. A release proves the guards in generic
# code again for the importer's types, which nothing inside this project does.

set -eu
package=$PWD
program=$(mktemp -d)
trap 'rm -rf "$program"' EXIT

cd "$program"
stet new . tool empty > /dev/null
stet add "$package" logs/diverged > /dev/null

# Releases the program on standard input, and runs it.
release_and_run() {
  cat > src/main.stet
  stet release >&2
  out/main
}

# The nth example in README.md, and the output that's shown below it.
example() { awk -v n="$1" '/^```/ { inside = /stet/ && ++seen == n; next } inside' "$package/README.md"; }
shown() {
  awk -v n="$1" '/^```stet/ { seen++ } /^```/ { inside = !inside }
    seen == n && !inside && sub(/^    /, "")' "$package/README.md"
}

for n in 1 2; do
  example $n | release_and_run > printed
  shown $n | diff - printed
done

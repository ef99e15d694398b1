#!/bin/sh
# Adds the package to a new program, as a user would, and tries the README's examples there.
set -eu

package=$PWD
program=$(mktemp -d)
trap 'rm -rf "$program"' EXIT
cd "$program"
mkdir src
cp "$package/package.stet" .
stet add "$package" my/variety

example() {
  awk -v wanted="$1" '/^```/ { inside = /stet/ && ++seen == wanted; next } inside' "$package/README.md"
}

example 1 > src/main.stet
test "$(stet run src/main.stet)" = "1.5 bits, like 2.8 equally common keys (exact)"

example 2 > src/main.stet
test "$(stet run src/main.stet)" = "window 9 lost variety
free tickets came at least 10000 times"

# With this line, a user's release proves the package's guards again. That can fail even though the
# package's own proofs pass, as it did when a `proved require` was worded another way.
{ echo 'must only panic explicitly'; echo; example 2; } > src/main.stet
stet release

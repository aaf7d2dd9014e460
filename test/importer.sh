#!/bin/sh
# Releases README.md's examples in a project of their own. Their Node has no `refs`, so this fails if
# the package's proofs become its users' job, as with a `proved require` on a `pub` function.
set -eu

package=$PWD
project=$(mktemp -d)
trap 'rm -rf "$project"' EXIT
cd "$project"

# Prints one of README.md's blocks of Stet, counting from 1.
example() {
  awk -v wanted="$1" '/^```/ { inside = /stet/ && ++seen == wanted; next } inside' "$package/README.md"
}

stet new . tool empty
stet add "$package" local/cycles
rm -f src/*.tests test/*
{ example 1; example 3; } > src/main.stet
stet release
test "$(out/main)" = "$(printf '0\n2\nhen egg')"

# The second example is another `main` for the first.
{ example 1 | sed '/^fn main/,$d'; example 2; } > src/main.stet
stet release
test "$(out/main)" = "old theme: 1 dropped"

# proved.stet has the most general cleanup call, so a user has to be able to write all that it does.
sed 's#^import cycles#import local/cycles#' "$package/bench/shapes.stet" > src/shapes.stet
sed -e 's#\./cycles#local/cycles#' -e 's#\./bench/#./#' "$package/proved.stet" > src/scripted.stet
stet check src/scripted.stet

#!/bin/sh
# Releases README.md's example in a project of its own. Its Node has no `refs`, so this fails if the
# package's proofs become its users' job, as they would with a `proved require` on a `pub` function.
set -eu

package=$PWD
project=$(mktemp -d)
trap 'rm -rf "$project"' EXIT
cd "$project"

stet new . tool empty
stet add "$package" local/cycles
rm -f src/*.tests test/*
sed -n '/^```stet$/,/^```$/{/^```/!p;}' "$package/README.md" > src/main.stet
stet release
test "$(out/main)" = "$(printf '0\n2\nhen egg')"

# proved.stet has the most general cleanup call, so a user has to be able to write all that it does.
sed 's#^import cycles#import local/cycles#' "$package/bench/shapes.stet" > src/shapes.stet
sed -e 's#\./cycles#local/cycles#' -e 's#\./bench/#./#' "$package/proved.stet" > src/scripted.stet
stet check src/scripted.stet

#!/bin/sh
# Releases README.md's examples in a project of their own. Their Node has no `refs`, so this fails if
# the package's proofs become its users' job, as with a `proved require` on a `pub` function.
. test/support/project.sh

{ example Node; example run_frames; } > src/main.stet
stet release
test "$(out/main)" = "$(printf '0\n2\nhen egg')"

# This example has another `main` for the same Node.
{ example_without_main Node; example print_dropped; } > src/main.stet
stet release
test "$(out/main)" = "old theme: 1 dropped"

# proved.stet has the most general cleanup call, so a user has to be able to write all that it does.
sed 's#^import cycles#import local/cycles#' "$package/bench/shapes.stet" > src/shapes.stet
sed -e 's#\./cycles#local/cycles#' -e 's#\./bench/#./#' "$package/proved.stet" > src/scripted.stet
stet check src/scripted.stet

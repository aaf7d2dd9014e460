#!/bin/sh
# Runs README.md's own examples on large heaps, in a project of their own.
. test/support/project.sh

# Builds README.md's Node and one of its functions, followed by a program that calls that.
build_with() {
  { example_without_main Node; example_without_main "$1"; cat "$programs/$2.stet.in"; } > src/main.stet
  stet build
}

build_with run_frames frame_loop
tmp/main

build_with drop_head queue
tmp/main

# This has to take seconds at most.
build_with print_dropped dropped_reference
test "$(timeout 10 tmp/main)" = "654321: 1 dropped"

#!/bin/sh
# Proves a claim in a project of its own, by following "In your own proofs" in README.md. Its
# cleanup call runs a recursive interpreter, which the prover can't look inside.
. test/support/project.sh

cp "$programs/interpreter.stet.in" src/main.stet
stet prove

# The same has to hold if that cleanup call asks what's held.
sed 's/^  heap.release(frame)$/&; _ = heap.list_held()/' src/main.stet > asking.txt
grep -q list_held asking.txt
mv asking.txt src/main.stet
stet prove

#!/bin/sh
# Proves a claim in a project of its own, by following "In your own proofs" in README.md. Its
# cleanup call runs a recursive interpreter, which the prover can't look inside.
set -eu

package=$PWD
project=$(mktemp -d)
trap 'rm -rf "$project"' EXIT
cd "$project"

stet new . tool empty
stet add "$package" local/cycles
rm -f src/*.tests test/*
cat > src/main.stet <<'END'
import local/cycles { Heap, Id, Object, Ref }

data Node { links: List<Ref> = [], depth: Size = 0 }

Node is Object {
  Host = Int

  fn each_link(self, visit: fn(Ref)) {
    for link in @links { visit(link) }
  }

  spec fn refs(self) -> [Ref] { @links }

  fn clean_up(edit heap: Heap<Node>, id: Id) {
    claim heap.suits_cleanup(old heap)

    depth = heap.get(id).depth
    interpret(edit heap, depth)
  }
}

fn interpret(edit heap: Heap<Node>, depth: Size) {
  claim heap.suits_cleanup(old heap)

  if depth == 0 { return }
  frame = heap.insert(Node {})
  interpret(edit heap, depth - 1)
  heap.release(frame)
}

fn add(edit heap: Heap<Node>) -> Ref {
  claim heap.count(result.id) == 1

  heap.insert(Node { depth: 2 })
}

fn main() {
  var heap = Heap<Node>.new(0)
  node = add(edit heap)
  heap.release(node)
  Console.print("{heap.size()}")
}
END
stet prove

# The same has to hold if that cleanup call asks what's held.
sed 's/^  heap.release(frame)$/&; _ = heap.list_held()/' src/main.stet > asking.txt
grep -q list_held asking.txt
mv asking.txt src/main.stet
stet prove

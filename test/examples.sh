#!/bin/sh
# Runs README.md's own examples on large heaps, in a project of their own.
set -eu

package=$PWD
project=$(mktemp -d)
trap 'rm -rf "$project"' EXIT
cd "$project"

# Prints one of README.md's blocks of Stet, counting from 1, without any `main`.
example() {
  awk -v wanted="$1" '/^```/ { inside = /stet/ && ++seen == wanted; next } inside' "$package/README.md" |
    sed '/^fn main/,$d'
}

stet new . tool empty
stet add "$package" local/cycles
rm -f src/*.tests test/*

# The frame loop has to keep up with its garbage.
{ example 1; example 3; cat <<'END'; } > src/main.stet
fn add_ring(edit heap: Heap<Node>, size: Int) -> Ref {
  var head = heap.insert(Node { name: "" })
  tail = head.id
  for _ in 1..size { head = heap.insert(Node { name: "", links: [head] }) }
  back = heap.retain(head.id)
  heap.get(tail).links.push(back)
  head
}

// Beside one ring that stays, each frame makes some more, and releases those of the frame before.
data Game { lasting: Int, rings: Int, ring_size: Int = 10, frames: Int = 6000 }

fn expect_at_most(most_objects: Int, game: Game) {
  var heap = Heap<Node>.new([], none), scene = List<Ref>(), frames = 0
  _ = add_ring(edit heap, game.lasting)
  run_frames(edit heap, game.rings * game.ring_size, (edit playing) => {
    next = List.filled_by(game.rings, _ => add_ring(edit playing, game.ring_size))
    while scene.pop() is some(ring) { playing.release(ring) }
    scene = next
    if playing.size() > most_objects { panic("{game} has {playing.size()} objects") }
    playing.host.clear()
    frames += 1
    frames < game.frames
  })
}

fn main() {
  expect_at_most(2_000_000, Game { lasting: 1_000_000, rings: 100 })
  expect_at_most(2_000_000, Game { lasting: 1_000_000, rings: 300 })
  expect_at_most(100_000, Game { lasting: 1000, rings: 100 })

  // At any rate, the heap stays within three times what's alive while a frame has both scenes.
  for lasting in [1, 1000, 100_000] {
    for rings in [1, 30, 1000] {
      for ring_size in [1, 2, 20] {
        alive = lasting + 2 * rings * ring_size
        expect_at_most(3 * alive, Game { lasting, rings, ring_size, frames: 300 })
      }
    }
  }
}
END
stet build
tmp/main

# A queue whose head is kept in a held object has to keep its steps short.
{ example 1; example 4; cat <<'END'; } > src/main.stet
// Adds an object after the tail, and returns its id.
fn append(edit heap: Heap<Node>, tail: Id, name: Str) -> Id {
  added = heap.insert(Node { name })
  id = added.id
  heap.get(tail).links.push(added)
  id
}

fn drop_head_by_retaining(edit heap: Heap<Node>, holder: Id) {
  head = heap.get(holder).links.remove(0)
  second = heap.retain(heap.get(head.id).links[0].id)
  heap.get(holder).links.push(second)
  heap.release(head)
}

fn expect_short_steps(advance: fn(edit Heap<Node>, Id)) {
  var heap = Heap<Node>.new([], none)
  holder = heap.insert(Node { name: "holder" })
  var tail = holder.id
  for number in 0..1_000_000 { tail = append(edit heap, tail, "{number}") }
  for _ in 0..10_000 {
    tail = append(edit heap, tail, "new")
    advance(edit heap, holder.id)
    if heap.collect_step(10_000).work > 10_000 { panic("a step passed its budget") }
  }

  if heap.host != List.filled_by(10_000, number => "{number}") { panic("the calls were wrong") }
  if heap.size() != 1_000_001 { panic("the size is wrong") }
}

fn main() {
  expect_short_steps(drop_head)
  expect_short_steps(drop_head_by_retaining)
}
END
stet build
tmp/main

# Finding one dropped reference among a million has to take seconds at most.
{ example 1; example 2; cat <<'END'; } > src/main.stet
fn main() {
  var heap = Heap<Node>.new([])
  held = List.filled_by(1_000_000, number => heap.insert(Node { name: "{number}" }))
  _ = heap.retain(held[654_321].id)
  print_dropped(edit heap, held.map(reference => reference.id))
}
END
stet build
test "$(timeout 10 tmp/main)" = "654321: 1 dropped"

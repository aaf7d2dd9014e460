// README.md's `run_frames` has to keep up with its garbage.

fn add_ring(edit heap: Heap<Node>, size: Int) -> Ref {
  var head = heap.insert(Node { name: "" })
  tail = head.id
  for _ in 1..size { head = heap.insert(Node { name: "", links: [head] }) }
  back = heap.retain(head.id)
  heap.get(tail).links.push(back)
  head
}

// Beside one ring that stays, each frame makes some more, and releases those of the frame before.
data Game { lasting: Int, rings: Int, ring_size: Int = 10, frames: Int = 6000 }

fn expect_at_most(most_objects: Int, game: Game) {
  var heap = Heap<Node>.new([], none), scene = List<Ref>(), frames = 0
  _ = add_ring(edit heap, game.lasting)
  run_frames(edit heap, game.rings * game.ring_size, (edit playing) => {
    next = List.filled_by(game.rings, _ => add_ring(edit playing, game.ring_size))
    while scene.pop() is some(ring) { playing.release(ring) }
    scene = next
    if playing.size() > most_objects { panic("{game} has {playing.size()} objects") }
    playing.host.clear()
    frames += 1
    frames < game.frames
  })
}

fn main() {
  expect_at_most(2_000_000, Game { lasting: 1_000_000, rings: 100 })
  expect_at_most(2_000_000, Game { lasting: 1_000_000, rings: 300 })
  expect_at_most(100_000, Game { lasting: 1000, rings: 100 })

  // At any rate, the heap stays within three times what's alive while a frame has both scenes.
  for lasting in [1, 1000, 100_000] {
    for rings in [1, 30, 1000] {
      for ring_size in [1, 2, 20] {
        alive = lasting + 2 * rings * ring_size
        expect_at_most(3 * alive, Game { lasting, rings, ring_size, frames: 300 })
      }
    }
  }
}

// The schedule's collections do a fixed amount of work for each call, counted in the links they
// visit.
import cycles { Heap, Id, Ref, Schedule }
import random
import ../test/support/meter { Meter }
import ./nodes { Node, add, add_ring, link, lose_ring, new_heap }

fn fill(edit heap: Heap<Node>, array: Id, item: Id, times: Int) {
  for _ in 0..times { link(edit heap, array, item) }
}

// Fills an array with one shared item, and loses a cycle for each link that it adds.
fn visits_to_fill(size: Int) -> Int {
  before = Meter.links()
  var heap = new_heap(Schedule { young_limit: 10, ratio: 2 })
  item = add(edit heap)
  array = add(edit heap)
  for _ in 0..size {
    fill(edit heap, array.id, item.id, 1)
    _ = lose_ring(edit heap, 1)
  }

  Meter.links() - before
}

test "filling an array that's ten times as long takes about ten times the work" {
  expect visits_to_fill(20_000) <= 20 * visits_to_fill(2000)
}

// Each run has its own mix of arrays that stay, arrays that are lost young or old, and widths.
test "collections do a fixed amount of work for each insert and retain" (seed: u32) {
  var rng = random.new(seed)
  schedule = Schedule { young_limit: 1 + rng.below(4), ratio: 1 + rng.below(3) }
  var heap = new_heap(schedule)
  first = add_ring(edit heap, 1)
  var held: List<Id> = [first.id]
  var passing = Deque<Ref>()
  lifetime = rng.below(30)
  width = 1 << rng.below(7)
  staying = rng.float().powi(4)

  var inserts = 1, retains = 1
  for _ in 0..1000 {
    array = add_ring(edit heap, 1)
    owner = if rng.chance(0.5) { array.id } else { held[rng.below(held.size)] }
    times = rng.below(width + 1)
    fill(edit heap, owner, held[rng.below(held.size)], times)
    inserts += 1
    retains += 1 + times

    if rng.chance(staying) { held.push(array.id) } else { passing.push_back(array) }
    if passing.size > lifetime and passing.pop_front() is some(lost) { heap.release(lost) }
  }

  expect Meter.links() <= 64 * inserts + 16 * retains
}

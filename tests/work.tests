// Counts the links that automatic collections visit, which stands in for their time.
import cycles { Heap, Id, Object, Ref, Schedule }
import random

port Meter {
  add(links: Size)
}

type Tally { visits: Int = 0 }

Tally is Meter {
  fn add(edit self, links: Size) { @visits += links }
}

with Meter = Tally {}

data Array { links: List<Ref> = [] }

Array is Object {
  Host = Int

  fn each_link(self, visit: fn(Ref)) {
    Meter.add(@links.size)
    for link in @links { visit(link) }
  }

  fn clean_up(edit _heap: Heap<Array>, _id: Id) {}
}

fn fill(edit heap: Heap<Array>, array: Id, item: Id, times: Int) {
  for _ in 0..times {
    link = heap.retain(item)
    heap.get(array).links.push(link)
  }
}

fn add_loop(edit heap: Heap<Array>) -> Ref {
  array = heap.insert(Array {})
  fill(edit heap, array.id, array.id, 1)
  array
}

// Fills an array with one shared item, and loses a cycle at each step.
fn visits_to_fill(size: Int) -> Int {
  before = Meter.visits
  var heap = Heap<Array>.new(0, Schedule { young_limit: 10, ratio: 2 })
  item = heap.insert(Array {})
  array = heap.insert(Array {})
  for _ in 0..size {
    fill(edit heap, array.id, item.id, 1)
    lost = add_loop(edit heap)
    heap.release(lost)
  }

  Meter.visits - before
}

test "filling an array that's ten times as long takes about ten times the work" {
  expect visits_to_fill(20_000) <= 20 * visits_to_fill(2000)
}

// Each run has its own mix of arrays that stay, arrays that are lost young or old, and widths.
test "collections do a fixed amount of work for each insert and retain" (seed: u32) {
  var rng = random.new(seed)
  schedule = Schedule { young_limit: 1 + rng.below(4), ratio: 1 + rng.below(3) }
  var heap = Heap<Array>.new(0, schedule)
  first = add_loop(edit heap)
  var held: List<Id> = [first.id]
  var passing = Deque<Ref>()
  lifetime = rng.below(30)
  width = 1 << rng.below(7)
  staying = rng.float().powi(4)

  var inserts = 1, retains = 1
  for _ in 0..1000 {
    array = add_loop(edit heap)
    owner = if rng.chance(0.5) { array.id } else { held[rng.below(held.size)] }
    times = rng.below(width + 1)
    fill(edit heap, owner, held[rng.below(held.size)], times)
    inserts += 1
    retains += 1 + times

    if rng.chance(staying) { held.push(array.id) } else { passing.push_back(array) }
    if passing.size > lifetime and passing.pop_front() is some(lost) { heap.release(lost) }
  }

  expect Meter.visits <= 64 * inserts + 16 * retains
}

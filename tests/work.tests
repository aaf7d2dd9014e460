// Counts the links that automatic collections visit, which stands in for their time.
import cycles { Heap, Id, Object, Ref, Schedule }

port Meter {
  add(links: Size)
}

type Tally { visits: Int = 0 }

Tally is Meter {
  fn add(edit self, links: Size) { @visits += links }
}

with Meter = Tally {}

data Array { links: List<Ref> = [] }

Array is Object {
  Host = Int

  fn each_link(self, visit: fn(Ref)) {
    Meter.add(@links.size)
    for link in @links { visit(link) }
  }

  fn clean_up(edit _heap: Heap<Array>, _id: Id) {}
}

fn fill(edit heap: Heap<Array>, array: Id, item: Id, times: Int) {
  for _ in 0..times {
    link = heap.retain(item)
    heap.get(array).links.push(link)
  }
}

fn add_loop(edit heap: Heap<Array>) -> Ref {
  array = heap.insert(Array {})
  fill(edit heap, array.id, array.id, 1)
  array
}

// Fills an array with one shared item, and loses a cycle at each step.
fn visits_to_fill(size: Int) -> Int {
  before = Meter.visits
  var heap = Heap<Array>.new(0, Schedule { young_limit: 10, ratio: 2 })
  item = heap.insert(Array {})
  array = heap.insert(Array {})
  for _ in 0..size {
    fill(edit heap, array.id, item.id, 1)
    lost = add_loop(edit heap)
    heap.release(lost)
  }

  Meter.visits - before
}

test "filling an array that's ten times as long takes about ten times the work" {
  expect visits_to_fill(20_000) <= 20 * visits_to_fill(2000)
}

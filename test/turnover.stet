// Holds a million objects while five million more pass through, with full collections in steps.
import cycles { Heap, Id, Object, Ref, Schedule }

const ring_size = 200
const held_rings = 5000
const new_rings = 25_000

port Meter {
  count_look()
  take_looks() -> Int
}

type Tally { looks: Int = 0 }

Tally is Meter {
  fn count_look(edit self) { @looks += 1 }
  fn take_looks(edit self) -> Int { replace(edit @looks, 0) }
}

// Rings are numbered in the order that they're made, which is also the order of their release.
data Bead { ring: Int, next: Ref? = none }

data Findings {
  released_rings: Int = 0,
  most_looks: Int = 0,
  most_objects: Int = 0,
  calls_on_held: Int = 0,
}

Bead is Object {
  Host = Findings

  fn each_link(self, visit: fn(Ref)) {
    Meter.count_look()
    if @next is some(link) { visit(link) }
  }

  spec fn refs(self) -> [Ref] {
    if @next is some(link) { [link] } else { [] }
  }

  fn clean_up(edit heap: Heap<Bead>, id: Id) {
    if heap.get(id).ring >= heap.host.released_rings { heap.host.calls_on_held += 1 }
  }
}

fn add(edit heap: Heap<Bead>, take bead: Bead) -> Ref {
  added = heap.insert(bead)
  heap.host.most_looks = max(heap.host.most_looks, Meter.take_looks())
  heap.host.most_objects = max(heap.host.most_objects, heap.size())
  added
}

fn add_ring(edit heap: Heap<Bead>, ring: Int) -> Ref {
  var head = add(edit heap, Bead { ring })
  tail = head.id
  for _ in 1..ring_size { head = add(edit heap, Bead { ring, next: head }) }
  back = heap.retain(head.id)
  heap.get(tail).next = back
  head
}

fn turn_over() -> Findings {
  var heap = Heap<Bead>.new(Findings {}, Schedule { full_in_steps: true })
  var held = Deque<Ref>()
  for ring in 0..held_rings + new_rings {
    held.push_back(add_ring(edit heap, ring))
    if held.size > held_rings and held.pop_front() is some(oldest) {
      heap.host.released_rings += 1
      heap.release(oldest)
    }
  }

  heap.host
}

fn main() -> u8 {
  with Meter = Tally {} {
    found = turn_over()
    Console.print("{found}")
    is_right =
      found.most_looks <= 104_000 and found.most_objects <= 3_000_000 and found.calls_on_held == 0
    if is_right { 0 } else { 1 }
  }
}

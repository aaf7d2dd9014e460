// Rings of small objects, for the scripts that run millions of inserts and watch what each one
// does.
import cycles { Heap, Id, Object, Ref }
import ./meter { Meter }

// The rings that the host holds are numbered from 1, in the order of their release. A bead's
// cleanup call loses a ring of `size_to_lose`.
pub data Bead { ring: Int = 0, next: Ref? = none, size_to_lose: Size = 0 }

pub data Findings {
  released_rings: Int = 0,
  inserts: Int = 0,
  calls: Int = 0,
  calls_on_released: Int = 0,
  calls_on_held: Int = 0,
  most_looks: Int = 0,
  most_objects: Int = 0,
}

pub Bead is Object {
  Host = Findings

  fn each_link(self, visit: fn(Ref)) {
    Meter.count_look(Int(@next is not none))
    if @next is some(link) { visit(link) }
  }

  spec fn refs(self) -> [Ref] {
    if @next is some(link) { [link] } else { [] }
  }

  // allow(may-not-terminate): the heap never makes one cleanup call inside another.
  fn clean_up(edit heap: Heap<Bead>, id: Id) {
    claim heap.suits_cleanup(old heap)

    ring = heap.get(id).ring
    size = heap.get(id).size_to_lose
    heap.host.calls += 1
    if ring > heap.host.released_rings { heap.host.calls_on_held += 1 }
    if 1 <= ring <= heap.host.released_rings { heap.host.calls_on_released += 1 }
    if size == 0 { return }

    var head = heap.insert(Bead {})
    tail = head.id
    for _ in 1..size { head = heap.insert(Bead { next: head }) }
    heap.get(tail).next = head
  }
}

pub fn add(edit heap: Heap<Bead>, take bead: Bead) -> Ref {
  heap.host.most_objects = max(heap.host.most_objects, heap.size() + 1)
  before = Meter.looks()
  added = heap.insert(bead)
  heap.host.most_looks = max(heap.host.most_looks, Meter.looks() - before)
  heap.host.inserts += 1
  added
}

pub fn add_ring(edit heap: Heap<Bead>, size: Size, ring: Int = 0, size_to_lose: Size = 0) -> Ref {
  var head = add(edit heap, Bead { ring, size_to_lose })
  tail = head.id
  for _ in 1..size {
    head = add(edit heap, Bead { ring, next: head, size_to_lose })
  }

  back = heap.retain(head.id)
  heap.get(tail).next = back
  head
}

pub fn release_ring(edit heap: Heap<Bead>, take ring: Ref) {
  heap.host.released_rings += 1
  heap.release(ring)
}

// Returns README.md's limit on an insert's work with the default numbers, which is 100,000 units
// and 20 more for each object of one structure.
fn look_limit(largest_structure: Size) -> Int { 100_000 + 20 * largest_structure }

// Says whether a heap has kept to that limit and to a size, with no cleanup call on a held ring.
pub fn kept_to_limits(heap: Heap<Bead>, most_objects: Size, largest_structure: Size) -> Bool {
  Console.print("{heap.host}")
  max(heap.host.most_objects, heap.size()) <= most_objects
    and heap.host.most_looks <= look_limit(largest_structure)
    and heap.host.calls_on_held == 0
}
